import ./circular
import ./helpers { at, lines_of, rules_of }
import ./model
import ./whole_model

fn route_of(all: Rules, prefix: Str) -> Route {
  var traced = Traced.new()
  rule = all.by_pattern[Pattern { page: at(prefix.trim_suffix("/*")).page, is_prefix: true }]
  Tracer.new(all, circular.find_all(all)).route_for(rule, edit traced)
}

fn target_in(route: Route, rest: Str) -> Text {
  (name, deeper) = rest.cut('/')
  if deeper is some(inner) { return target_in(route.inside(name), inner) }
  if route.pages.get(name) is some(target) { return target.text() }
  Address {
    ..route.to,
    page: if route.keeps_rest { route.to.page + [name] } else { route.to.page },
  }.text()
}

test "a rule that's met later applies under the earlier prefix" {
  lines: List<Text> = ["/weblog/* /blog/*?w", "/blog/* /news/*", "/news/hi /hello", "/news/1/* /1"]
  route = route_of(rules_of(lines), "/weblog/*")
  expect target_in(route, "a/b") == "/news/a/b?w"
  expect target_in(route, "hi") == "/hello?w" and target_in(route, "hi/") == "/news/hi/?w"
  expect target_in(route, "1/a") == "/1?w" and target_in(route, "1") == "/news/1?w"
}

test "a chain stops just before its second cut by a circular rule" {
  route = route_of(rules_of(["/en/* /*", "/english/* /en/*", "/about /team"]), "/english/*")
  expect target_in(route, "x") == "/x" and target_in(route, "about") == "/team"
  expect target_in(route, "en/x") == "/en/x" and target_in(route, "en/about") == "/en/about"
}

test "a cut by a rule that isn't circular doesn't count" {
  route = route_of(rules_of(["old/* /*", "/en/* /*", "/en/out/* new/*"]), "old/*")
  expect target_in(route, "en/x") == "/x" and target_in(route, "en/en/x") == "/en/x"
  expect target_in(route, "en/en/out/x") == "new/x"
}

test "a chain that has met a fixed target goes to its end" {
  route = route_of(rules_of(["/en/* /*", "/go/* /en/en/en/x"]), "/en/*")
  expect target_in(route, "go/y") == "/x"
}

test "addresses are sent where the model sends them" (generated: model.SampleInput) {
  redirects = whole_model.without_loops(each(generated, generated.at_home())).redirects
  all = rules_of(lines_of(redirects))
  circles = whole_model.circular_rules(redirects)
  for redirect in redirects.filter(redirect => redirect.kind != :exact) {
    route = route_of(all, redirect.source())
    for rest in whole_model.addresses_in("", 2) {
      expected = whole_model.send(redirects, circles, redirect.from.folder() + rest)
      expect target_in(route, rest) == expected.address
    }
  }
}
