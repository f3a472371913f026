import ./command_model
import ./flatten
import ./inputs
import ./model { FolderNames, Kind, Name, Origin, Spot }

const home: Page = ["https://a.test", ""]

fn rule_from(row: Str) -> Rule { inputs.read_rules("from,to\n{row}", home)[0] }

// Takes the text of each file.
fn report_for(rules_file: Str, live: Str, others: Str = "") -> Report {
  input = Input {
    home,
    written: inputs.read_rules(rules_file, home),
    live: inputs.read_pages(live, home),
    others: inputs.read_pages(others, home),
  }

  rules = Rules.of(input.written)
  listed = flatten.flatten(rules, input.others).outcomes
  Report.new(input, rules, Survey.new(input, rules, listed), :listed)
}

test "a rule that's copied from the report is the same rule" (redirect: model.SampleRedirect) {
  rule = rule_from(redirect.row())
  quoted = Writer { home, by_line: Map() }.rule(rule)
  (from, some(to)) = quoted.trim_prefix("  line 2: ").cut_text(" -> ") else panic("it has an arrow")
  expect rule_from(model.csv_row(from, to)) == rule
}

fn spot(folders: FolderNames, name: Name? = none, origin: Origin = :home) -> Spot {
  Spot { origin, folders, name, spelling: :full }
}

type Piece = rule(Kind, from: Spot, to: Spot) | live(Spot) | other(Spot)

// Generated maps seldom have several addresses that meet in one folder. These meet in /é/.
const pieces: List<Piece> = [
  :rule(:prefix_to_prefix, spot([:a]), spot([:accent])),
  :rule(:prefix_to_prefix, spot([], origin: :port), spot([:a])),
  :rule(:prefix_to_page, spot([:a, :a]), spot([:accent])),
  :rule(:exact, spot([:a]), spot([:accent])),
  :rule(:exact, spot([:a]), spot([])),
  :rule(:exact, spot([], :a), spot([:a])),
  :rule(:exact, spot([:accent]), spot([:accent, :a])),
  :rule(:prefix_to_prefix, spot([:accent, :accent]), spot([], origin: :other)),
  :live(spot([:accent])),
  :live(spot([:accent, :a], :a)),
  :live(spot([], :accent)),
  :live(spot([:accent], :a, :http)),
  :other(spot([:a])),
  :other(spot([:a], :a)),
  :other(spot([:accent])),
]

fn map_of(chosen: [Piece]) -> model.SampleInput {
  var map = model.SampleInput { redirects: [], others: [], live: [] }
  for piece in chosen {
    match piece {
      :rule(kind, from, to) =>
        map.redirects.push(model.SampleRedirect { kind, from, to, extra: :plain })
      :live(page) => map.live.push(page)
      :other(page) => map.others.push(page)
    }
  }

  map
}

// Returns every way to choose at most `count` of these pieces.
fn choices(from: [Piece], count: Int) -> List<List<Piece>> {
  if from.is_empty() or count == 0 { return [[]] }
  choices(from[1..], count) + choices(from[1..], count - 1).map(rest => [from[0]] + rest)
}

test "the report is the model's for every map of up to four pieces" {
  for chosen in choices(pieces, 4) {
    map = map_of(chosen)
    report = report_for(
      model.rules_file(map.redirects),
      model.list_file(map.live),
      model.list_file(map.others),
    )
    expected = command_model.printed_for(map)
    expect report.text() + "\n" == expected.stderr
    expect report.survey.is_broken == (expected.exit_code == 1)
  }
}

// The model has just one other host. These are in the order of their hosts' bytes.
table Elsewhere | origin: Str          | host: Str {
  ipv4          | "http://10.0.0.1:81" | "10.0.0.1"
  ipv6          | "https://[::1]:8"    | "[::1]"
  short         | "https://b"          | "b"
  short_by_http | "http://B:8080"      | "b"
  hyphen        | "http://b-c.test"    | "b-c.test"
  dot           | "https://b.test"     | "b.test"
}

// How many listed addresses and stand-ins each way takes to the other host.
table Way     | rule: Str              | addresses: Int | prefixes: Int {
  exact       | "/#,@/x"               | 1              | 0
  to_page     | "/#/*,@/x"             | 1              | 1
  to_folder   | "/#/*,@/*"             | 1              | 1
  index_stays | "/#/,/\n/#/*,@/*"      | 0              | 1
  in_two_hops | "/a#/*,/#/*\n/#/*,@/*" | 2              | 2
  overruled   | "/#/*,/\n/#/*,@/*"     | 0              | 0
}

test "each other host is named once, in order, with what ends there" (
  exits: List<(Way, Elsewhere)>,
) {
  var rows = "from,to\n"
  for at, (way, place) in exits {
    rows.add(way.rule.replace("#", "{at}").replace("@", place.origin) + "\n")
  }

  var expected = List<Text>()
  for host in Set.of(Elsewhere.all.map(place => "{place.host}")) {
    ways = exits.filter(exit => exit.1.host == host).map(exit => exit.0)
    addresses = ways.sum(way => way.addresses).with_noun("address", "addresses")
    prefixes = ways.sum(way => way.prefixes).with_noun("prefix", "prefixes")
    if ways.any(way => way != :overruled) {
      expected.push("Not checked: {host} ({addresses}, {prefixes})")
    }
  }

  report = report_for(rows, live: "/")
  expect report.closing.filter(line => line.starts_with("Not checked")) == expected
}
