import ./helpers { at, rules_of }

fn one_hop(lines: [Text], visitor: Str) -> Text? {
  start = at(visitor)
  all = rules_of(lines)
  rule = try all.winner(start.page)
  redirected(start, rule.target_for(start.page)).text()
}

test "an exact rule beats a prefix, and a longer prefix a shorter one, in any order" {
  var lines: List<Text> = ["/* /root", "/a/* /short", "/a/b/* /long", "/a/b/c /exact"]
  if each(false, true) { lines.reverse() }
  expect one_hop(lines, "/a/b/c") == "/exact"
  expect one_hop(lines, "/a/b/c/d/e/f") == "/long"
  expect one_hop(lines, "/a/b") == "/short"
  expect one_hop(lines, "/a") == "/root"
}

test "a prefix matches whole folders" {
  expect one_hop(["/a/* /b/*"], "/a/") == "/b/"
  expect one_hop(["/a/* /b/*"], "/a/x//y/") == "/b/x//y/"
  expect one_hop(["/a/* /b/*"], each("/a", "/ab/x", "/A/x")) is none
}

test "the first of two rules for one address wins" {
  expect one_hop(["/a /first", "/a /second"], "/a") == "/first"
}

test "a query and a fragment are carried along, unless the target has its own" {
  expect one_hop(["/a /b"], "/a?q#f") == "/b?q#f"
  expect one_hop(["/a /b?own"], "/a?q#f") == "/b?own#f"
  expect one_hop(["/a /b#own"], "/a?q#f") == "/b?q#own"
  expect one_hop(["/a/* /b/*?#"], "/a/x?q#f") == "/b/x?#"
}
