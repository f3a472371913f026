// A slow, plain version of --whole, on text. It calls none of the program's code.
import ./model { SampleInput, SampleRedirect, browse, redirect_for }

fn leads_to(rule: SampleRedirect, other: SampleRedirect) -> Bool {
  (target, source) = (rule.to.folder(), other.from.folder())
  target.starts_with(source) or source.starts_with(target)
}

// Returns the positions of the circular rules.
pub fn circular_rules(redirects: [SampleRedirect]) -> List<Int> {
  var keepers = List<Int>()
  for at, rule in redirects {
    is_in_force = redirects.find_where(each => each.source() == rule.source()) == at
    if is_in_force and rule.kind == :prefix_to_prefix { keepers.push(at) }
  }

  keepers.filter(start => {
    var reached = keepers.filter(at => leads_to(redirects[start], redirects[at]))
    for _ in keepers {
      reached = keepers.filter(
        at => reached.has(at) or reached.any(from => leads_to(redirects[from], redirects[at]))
      )
    }

    reached.has(start)
  })
}

// Most generated maps have a loop. This leaves out each rule that would make one.
pub fn without_loops(input: SampleInput) -> SampleInput {
  var kept = List<SampleRedirect>()
  for redirect in input.redirects {
    if not has_loop(kept + [redirect]) { kept.push(redirect) }
  }

  SampleInput { ..input, redirects: kept }
}

pub fn has_loop(redirects: [SampleRedirect]) -> Bool {
  redirects.any(redirect => browse(redirects, redirect.source()) is none)
}

// Where an address is sent, and the pages that it's at on the way, from the first to the last.
pub data Trip { address: Text, pages: List<Text> }

// Sends an address that isn't listed, a hop at a time.
pub fn send(redirects: [SampleRedirect], circular: [Int], start: Str) -> Trip {
  var url: Text = start, query = "", fragment = "", pages: List<Text> = [start]
  var shortest_rest = Int.max_value(), circular_cuts = 0, goes_to_end = false
  while redirect_for(redirects, url) is some(at) {
    redirect = redirects[at]
    if redirect.kind != :prefix_to_prefix { goes_to_end = true }
    if not goes_to_end and url.size - redirect.from.folder().size < shortest_rest {
      shortest_rest = url.size - redirect.from.folder().size
      if circular.has(at) { circular_cuts += 1 }
      if circular_cuts == 2 { break }
    }

    url = redirect.applied_to(url)
    pages.push(url)
    (own_query, own_fragment) = redirect.extra.text.cut('#')
    if own_query != "" { query = own_query }
    if own_fragment is some(name) { fragment = "#{name}" }
  }

  Trip { address: url + query + fragment, pages }
}

// Lists every address in a folder that's at most this many folders further down, and is made of
// the generated names and one other.
pub fn addresses_in(folder: Str, depth: Int) -> List<Text> {
  names: List<Text> = ["a", "%C3%A9", "other"]
  pages: List<Text> = ([""] + names).map(name => "{folder}{name}")
  if depth == 0 { return pages }
  pages + names.flat_map(name => addresses_in("{folder}{name}/", depth - 1))
}

// Returns the printed map's rows, in order. The input can't have a loop.
pub fn rows_for(input: SampleInput) -> List<(Text, Text)> {
  redirects = input.redirects
  circular = circular_rules(redirects)
  named: List<Text> = redirects.map(redirect => redirect.source().trim_suffix("*"))
  listed = named + input.others.map(spot => spot.url())

  // A folder comes after those around it, so its row is judged after theirs.
  var folders = model.Origin.all.map(origin => "{origin.url()}/"), done = 0
  var prefixes = List<(Text, Text)>(), pages = Set.of(listed)
  while folders.get(done) is some(next) {
    folder = copy next
    done += 1
    trip = send(redirects, circular, "{folder}*")
    if trip.address != first_match(prefixes, "{folder}*") {
      prefixes.insert(0, ("{folder}*", trip.address))
    }

    // The addresses here all go the same way, unless they pass a folder that has a rule inside it.
    pages.extend(["", "a", "%C3%A9"].map(name => "{folder}{name}"))
    passed = trip.pages.filter_map(page => page.strip_suffix("*"))
    for name in ["a", "%C3%A9"] {
      if passed.any(at => named.any(source => source.starts_with("{at}{name}/"))) {
        folders.push("{folder}{name}/")
      }
    }
  }

  var exact = List<(Text, Text)>()
  for page in pages {
    end = browse(redirects, page) else panic("there's no loop")
    target = if listed.has(page) { end.address } else { send(redirects, circular, page).address }
    if target != first_match(prefixes, page) { exact.push((page, target)) }
  }

  exact.sorted() + prefixes.sorted_by(row => (-row.0.count("/"), row.0[..]))
}

// Returns where a server that takes the first match sends an address, or else the address itself.
pub fn first_match(rows: [(Text, Text)], url: Str) -> Text {
  for (from, to) in rows {
    if from == url { return to }
    if from.strip_suffix("*") is some(folder) and url.strip_prefix(folder) is some(rest) {
      return to.replace("*", rest)
    }
  }

  url
}
