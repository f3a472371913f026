// All that the command should print, worked out from the plain browser in model.tests.
import ./model { SampleInput, SampleRedirect, browse, redirect_for }
import ./whole_model

pub data Printed { stdout: Text, stderr: Text, exit_code: Int }

pub fn printed_for(input: SampleInput, is_whole: Bool = false, as_paths: Bool = false) -> Printed {
  redirects = input.redirects
  named: List<Text> = redirects.map(redirect => redirect.source().trim_suffix("*"))
  listed = Set.of(named + input.others.map(spot => spot.url())).keys()
  prefixes = Set.of(redirects.map(redirect => redirect.source()).filter(url => url.has('*'))).keys()

  var stdout = "from,to\n", moved = 0, shortened = 0, unchecked = 0
  for url in listed {
    landing = browse(redirects, url) else continue
    if landing.hops > 0 {
      stdout.add(printed_row(url, landing.address, as_paths))
      moved += 1
    }

    if landing.hops > 1 { shortened += 1 }
    if not is_ours(input, landing.address) { unchecked += 1 }
  }

  loops = loop_entries(redirects, listed + prefixes)
  (dead_ends, indexes) = missing_entries(input, listed + prefixes)
  var stderr = (loops + dead_ends + indexes + warning_entries(input)).join("")
  if is_whole and loops.is_empty() {
    for at in whole_model.circular_rules(redirects) {
      stderr.add(
        "circular: some addresses may still take several hops\n" + rule_line(redirects, at)
      )
    }
  }

  stderr.add(listed.size.with_noun("old address", "old addresses"))
  stderr.add(", {moved.with_noun("redirect")} ({shortened} shortened)")
  stderr.add(", {loops.size.with_noun("loop")}, {dead_ends.size.with_noun("dead end")}\n")
  strays =
    prefixes.count(url => browse(redirects, url) is some(end) and not is_ours(input, end.address))
  if unchecked + strays > 0 {
    stderr.add("Not checked: b.test ({unchecked.with_noun("address", "addresses")}")
    stderr.add(", {strays.with_noun("prefix", "prefixes")})\n")
  }

  if is_whole and loops.is_empty() {
    rows = whole_model.rows_for(input)
    stdout = "from,to\n" + rows.map(((from, to)) => printed_row(from, to, as_paths)).join("")
    starred = rows.count(((from, _)) => from.has('*'))
    stderr.add("whole map: {(rows.size - starred).with_noun("exact row")}")
    stderr.add(", {starred.with_noun("prefix row")}\n")
  } else if is_whole {
    stdout = ""
    stderr.add("no whole map: mend the loops first\n")
  } else if prefixes.size > 0 {
    stderr.add("Addresses that weren't listed still need your prefix rules.\n")
  }

  Printed { stdout, stderr, exit_code: if loops.size + dead_ends.size > 0 { 1 } else { 0 } }
}

fn short(url: Str) -> Text { url.replace("https://a.test/", "/") }

// On a row that's from elsewhere, a path wouldn't lead to our site.
fn printed_row(from: Str, to: Str, as_paths: Bool) -> Text {
  if as_paths and from.starts_with("https://a.test/") {
    model.csv_row(short(from), short(to))
  } else {
    model.csv_row(from, to)
  }
}

// The first rule is on the line after the header.
fn rule_line(redirects: [SampleRedirect], at: Int) -> Text {
  redirect = redirects[at]
  target = if redirect.from.origin == :home { short(redirect.target()) } else { redirect.target() }
  "  line {at + 2}: {short(redirect.source())} -> {target}\n"
}

// Only b.test can be another site.
fn is_ours(input: SampleInput, url: Str) -> Bool {
  not url.starts_with("https://b.test/")
    or input.live.any(spot => spot.origin == :other)
    or input.redirects.any(redirect => redirect.from.origin == :other)
}

fn folder_of(url: Str) -> Text { url.cut_last('/').0 + "/" }

fn is_in_use(input: SampleInput, folder: Str) -> Bool {
  input.live.any(spot => spot.url().starts_with(folder))
    or input.redirects.any(redirect => redirect.source().starts_with(folder))
}

// Names the rules that a browser is still meeting long after it set out.
fn loop_heading(redirects: [SampleRedirect], start: Str) -> Text {
  var url: Text = start, visited = Set<Text>(), met = List<Int>()
  for _ in 0..150 {
    at = redirect_for(redirects, url) else panic("a loop never ends")
    visited.add(url)
    met.push(at)
    url = redirects[at].applied_to(url)
  }

  lowest = List.filled_by(50, skip => met[50 + skip..100 + skip]).min() else panic("there are 50")
  verb = if visited.has(url) { "go around" } else { "make an address longer" }
  "loop: these rules {verb} forever\n" + Set.of(lowest).map(at => rule_line(redirects, at)).join("")
}

fn loop_entries(redirects: [SampleRedirect], urls: [Text]) -> List<Text> {
  var entries = Map<Text, Text>()
  for url in urls {
    if browse(redirects, url) is not none { continue }
    heading = loop_heading(redirects, url)
    entries.get_or_insert(heading, heading).add("  catches {short(url)}\n")
  }

  entries.values()
}

// Returns the addresses that end at each page of ours that isn't live, or at a folder's /*.
fn stranded(input: SampleInput, urls: [Text]) -> Map<Text, List<Text>> {
  var by_end = Map<Text, List<Text>>()
  for url in urls {
    landing = browse(input.redirects, url) else continue
    end = landing.address.cut('#').0.cut('?').0
    if is_ours(input, end) and not input.live.any(spot => spot.url() == end) {
      by_end.get_or_insert(end, []).push(url)
    }
  }

  by_end
}

fn is_only_a_prefix(input: SampleInput, url: Str) -> Bool {
  input.redirects.any(redirect => redirect.source() == "{url}*")
    and not input.redirects.any(redirect => redirect.source() == url)
    and not input.others.any(spot => spot.url() == url)
}

// Returns the dead ends, and the warnings about index pages.
fn missing_entries(input: SampleInput, urls: [Text]) -> (List<Text>, List<Text>) {
  var pages = List<Text>(), folders = List<Text>(), indexes = List<Text>()
  for end, starts in stranded(input, urls) {
    from = starts.filter(url => url != end).map(url => "  reached from {short(url)}\n").join("")
    is_used = is_in_use(input, folder_of(end))
    if end.has('*') {
      problem = "has no live page, and no rule redirects anything in it"
      if not is_used { folders.push("dead end: {short(end)} {problem}\n{from}") }
    } else if not starts.all(url => is_only_a_prefix(input, url)) {
      pages.push("dead end: {short(end)} isn't live, and no rule redirects it\n{from}")
    } else if is_used {
      indexes.push("no index: {short(end)} isn't live, but its folder is in use\n{from}")
    }
  }

  (pages + folders, indexes)
}

fn warning_entries(input: SampleInput) -> List<Text> {
  redirects = input.redirects
  var lost = List<Text>(), conflicts = List<Text>(), hidden = List<Text>()
  for at, redirect in redirects {
    first = redirects.find_where(each => each.source() == redirect.source()) else at
    if first == at and redirect.extra.text.has('?') {
      verb = if redirect.extra == :bare_query { "discards" } else { "replaces" }
      lost.push("lost query: this rule {verb} the visitor's query\n" + rule_line(redirects, at))
    }

    if redirects[first].target() != redirect.target() {
      both = rule_line(redirects, first) + rule_line(redirects, at)
      conflicts.push("conflict: only the first of these rules applies\n" + both)
    }
  }

  for url in Set.of(input.live.map(spot => spot.url())) {
    at = redirect_for(redirects, url) else continue
    heading = "hidden page: {short(url)} is live, but this rule redirects it\n"
    hidden.push(heading + rule_line(redirects, at))
  }

  lost + conflicts + hidden
}
