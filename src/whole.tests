import ./helpers { at, lines_of, rules_of }
import ./model
import ./whole_model

fn rows_of(lines: [Text], others: [Text] = []) -> List<(Text, Text)>? {
  all = rules_of(lines)
  map = try build(all, flatten.flatten(all, others.map(url => at(url).page)).outcomes)
  map.redirects().map(row => (page_text(row.from), row.to.text()))
}

fn rows_for(input: model.SampleInput) -> List<(Text, Text)>? {
  rows_of(lines_of(input.redirects), input.others.map(spot => spot.url()))
}

test "a prefix row is printed unless the one around it does the same" {
  expect rows_of(["/a/* /b/*", "/a/x/* /b/x/*", "/a/x/y/* /b/x/y", "/a/x/y/z/* /b/x/y/z/*"])
    == [("/a/x/y/z/*", "/b/x/y/z/*"), ("/a/x/y/*", "/b/x/y"), ("/a/*", "/b/*")]
  expect rows_of(["/a/* /b", "/a/x/* /b", "/a/x/y /b", "/a/y/* /b?"])
    == [("/a/y/*", "/b?"), ("/a/*", "/b")]
}

test "a listed address goes past circular rules, and gets a row only if it needs one" {
  expect rows_of(["/en/* /*"], others: ["/en/en/x", "/en/x", "/x"])
    == [("/en/en/x", "/x"), ("/en/*", "/*")]
}

test "there's no map if only addresses that nobody listed loop" {
  expect rows_of(["/a/ /", each("/a/* /a/*", "/a/* /a/b/*", "/a/* /a/b")]) is none
}

test "the rows are the model's" (generated: model.SampleInput) {
  given = each(generated, generated.at_home())
  expect (rows_for(given) is none) == whole_model.has_loop(given.redirects)
  input = whole_model.without_loops(given)
  expect rows_for(input) == whole_model.rows_for(input)
}

// Returns where a visitor ends under a server that takes the first match.
fn visit(rows: [(Text, Text)], start: Str) -> model.Landing {
  var visitor = at("{start}?mine#mine")
  for hops in 0..200 {
    url = page_text(visitor.page)
    target = whole_model.first_match(rows, url)
    if target == url { return model.Landing { address: visitor.text(), hops } }
    visitor = rules.redirected(visitor, at(target))
  }

  panic("the map has a loop")
}

test "under the map alone, visitors end where the rules took them" (generated: model.SampleInput) {
  input = whole_model.without_loops(each(generated, generated.at_home()))
  rows = rows_for(input) else panic("there's no loop")
  is_circular = not whole_model.circular_rules(input.redirects).is_empty()
  listed = input.others.map(spot => spot.url())
    + input.redirects.map(redirect => "{redirect.source().trim_suffix("*")}")
  for url in model.Origin.all.flat_map(origin => whole_model.addresses_in("{origin.url()}/", 3)) {
    before = model.browse(input.redirects, url, "?mine", "#mine") else panic("there's no loop")
    now = visit(rows, url)
    expect now.address == before.address and now.hops <= before.hops
    expect now.hops <= 1 or (is_circular and not listed.has(url))
  }
}
