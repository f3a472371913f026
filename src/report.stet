// Writes the findings for a person to read.
import ./address { Address, Page, host_of }
import ./chains { Outcome }
import ./findings { Finding, are_the_findings, ends_elsewhere }
import ./flatten { Redirect, are_listed_outcomes }
import ./inputs { Input }
import ./rules { Rule, Rules }
import ./site { Site, is_the_site }
import ./stand_ins { are_stand_in_outcomes, follow_stand_ins }
import ./survey
import ./whole { WholeMap }

// What goes to standard output.
pub type Output =
  | listed  // A redirect for each listed address.
  | whole(WholeMap)
  | withheld  // A whole map was asked for, but there's a loop.

pub data Report {
  findings: List<Finding>,
  entries: List<List<Text>>,  // For each finding, a heading and the lines below it.
  closing: List<Text>,        // Any circular rules, the totals, and the notes below them.
  is_broken: Bool,
}

// **The report has an entry for each problem that there is,** and for nothing else.
pub spec fn is_the_report(input: Input, rules: Rules, report: Report) -> Bool {
  are_the_findings(input, rules, report.findings)
    and report.entries.size == report.findings.size
    and every at, finding in report.findings { tells(report.entries[at], input.home, finding) }
    and names_other_hosts(input, rules, report.closing)
}

// **No chain leaves the site without its host being named.**
pub spec fn names_other_hosts(input: Input, rules: Rules, lines: [Text]) -> Bool {
  opaque
  every page: Page {
    every end: Page {
      if ends_elsewhere(input, rules, page, end) {
        any line in lines { line.starts_with("Not checked: " + host_of(end) + " (") }
      }
    }
  }
}

// The entry says what kind of finding this is, and names its pages and the lines of its rules.
pub spec fn tells(entry: [Text], home: Page, finding: Finding) -> Bool {
  opaque
  heading = entry.first() else return false
  below = entry[1..]
  match finding {
    :loops(found, caught) => heading.starts_with("loop: ")
      and heading.ends_with("longer forever") == found.grows
      and below.size == found.lines.size + caught.size
      and cites(below[..found.lines.size], found.lines)
      and lists(below[found.lines.size..], "  catches ", home, caught)
    :dead_end(end, stranded) => names(
      heading,
      "dead end: ",
      home,
      end,
      " isn't live, and no rule redirects it",
    ) and lists(below, "  reached from ", home, stranded.filter(page => page != end))
    :dead_folder(end, stand_ins) => names(
      heading,
      "dead end: ",
      home,
      end,
      " has no live page, and no rule redirects anything in it",
    ) and lists(below, "  reached from ", home, stand_ins)
    :no_index(end, stranded) => names(
      heading,
      "no index: ",
      home,
      end,
      " isn't live, but its folder is in use",
    ) and lists(below, "  reached from ", home, stranded)
    :lost_query(rule) => heading.starts_with("lost query: ") and cites(below, [rule.line])
    :conflict(pair) =>
      heading.starts_with("conflict: ") and cites(below, [pair.winner.line, pair.loser.line])
    :hidden(hidden) => names(
      heading,
      "hidden page: ",
      home,
      hidden.page,
      " is live, but this rule redirects it",
    ) and cites(below, [hidden.rule.line])
  }
}

pub spec fn cites(lines: [Text], numbers: [Int]) -> Bool {
  lines.size == numbers.size
    and every at, number in numbers { lines[at].starts_with("  line {number}: ") }
}

pub spec fn lists(lines: [Text], label: [u8], home: Page, pages: [Page]) -> Bool {
  lines.size == pages.size and every at, page in pages { names(lines[at], label, home, page, "") }
}

// The line has the page's whole URL, or all of it but the site's origin.
pub spec fn names(line: [u8], label: [u8], home: Page, page: Page, ending: [u8]) -> Bool {
  url = page.join("/")
  line == label + url + ending
    or (home.first() is some(origin)
      and url.starts_with(origin + "/")
      and line == label + url[origin.size..] + ending)
}

pub fn Report.new(input: Input, rules: Rules, listed: [Outcome], output: Output) -> Report {
  proved require are_listed_outcomes(rules, input.others, listed)
  claim terminates
  claim is_the_report(input, rules, result)
  claim result.is_broken == findings.is_broken(input, rules)

  site = Site.new(input.home, input.live, rules)
  stand_ins = follow_stand_ins(rules)
  found = survey.find_all(input, rules, site, listed, stand_ins)
  loops = found.count(finding => finding is :loops(_, _))
  dead_ends = found.count(finding => finding is :dead_end(_, _) | :dead_folder(_, _))
  proof findings.findings_show_breaks(input, rules, found)

  writer = Writer { home: input.home, by_line: Map.of(input.written, rule => (rule.line, rule)) }
  entries = found.map(finding => writer.entry(finding))
  closing = writer.circular_warnings(output)
    + [summary(listed, loops, dead_ends)]
    + not_checked(proof_only(input), proof_only(rules), site, listed, stand_ins)
    + output_notes(rules, output)
  Report { findings: found, entries, closing, is_broken: loops + dead_ends > 0 }
}

pub fn Report.text(self) -> Text {
  // Each entry is in the text, whole, and they all come before anything else.
  claim every entry in @entries { result.contains(entry.join("\n")) }
  claim result.starts_with(@entries.map(entry => entry.join("\n")).join("\n"))
  claim every line in @closing { result.contains(line) }

  paragraphs = @entries.map(entry => entry.join("\n")) + @closing
  paragraphs.join("\n")
}

fn summary(listed: [Outcome], loops: Int, dead_ends: Int) -> Text {
  redirects = listed.count(outcome => outcome.fate is :ends(_, hops) and hops > 0)
  chains = listed.count(outcome => outcome.fate is :ends(_, hops) and hops > 1)
  [
    listed.size.with_noun("old address", "old addresses"),
    "{redirects.with_noun("redirect")} ({chains.with_commas()} shortened)",
    loops.with_noun("loop"),
    dead_ends.with_noun("dead end"),
  ].join(", ")
}

fn not_checked(
  input: ProofOnly<Input>,
  rules: ProofOnly<Rules>,
  site: Site,
  listed: [Outcome],
  stand_ins: [Outcome],
) -> List<Text> {
  proved require is_the_site(input, rules, site), are_listed_outcomes(rules, input.others, listed)
  proved require are_stand_in_outcomes(rules, stand_ins)
  claim names_other_hosts(input, rules, result)

  by_address = survey.other_hosts(input, rules, site, listed)
  by_prefix = survey.other_hosts(input, rules, site, stand_ins)
  hosts = Set.of(by_address.keys() + by_prefix.keys()).keys().sorted()
  prove every name, _ in by_address { hosts.has(name) }
  prove every name, _ in by_prefix { hosts.has(name) }
  prove every page: Page {
    every end: Page {
      if ends_elsewhere(input, rules, page, end) {
        any host in hosts { host == host_of(end) }
      }
    }
  }

  hosts.map(host => host_line(host, by_address.get(host) else 0, by_prefix.get(host) else 0))
}

fn host_line(host: Str, addresses: Int, prefixes: Int) -> Text {
  claim result.starts_with("Not checked: " + host + " (")

  counts = [addresses.with_noun("address", "addresses"), prefixes.with_noun("prefix", "prefixes")]
  "Not checked: {host} ({counts.join(", ")})"
}

fn output_notes(rules: Rules, output: Output) -> List<Text> {
  var lines = List<Text>()
  match output {
    :listed => if rules.by_pattern.any((pattern, _) => pattern.is_prefix) {
      lines.push("Addresses that weren't listed still need your prefix rules.")
    }
    :whole(map) => {
      exact = map.rows.by_pattern.count((pattern, _) => not pattern.is_prefix)
      prefix = map.rows.by_pattern.size - exact
      lines.push("whole map: {exact.with_noun("exact row")}, {prefix.with_noun("prefix row")}")
    }
    :withheld => lines.push("no whole map: mend the loops first")
  }

  lines
}

type Writer { home: Page, by_line: Map<Int, Rule> }
  claim every line, rule in @by_line { rule.line == line }

fn Writer.entry(self, finding: Finding) -> List<Text> {
  claim tells(result, @home, finding)

  match finding {
    :loops(found, caught) => {
      verb = if found.grows { "make an address longer" } else { "go around" }
      ["loop: these rules {verb} forever"]
        + found.lines.map(line => @rule(@by_line[line]))
        + caught.map(page => "  catches {@page(page)}")
    }
    :dead_end(end, stranded) => ["dead end: {@page(end)} isn't live, and no rule redirects it"]
      + stranded.filter(page => page != end).map(page => "  reached from {@page(page)}")
    :dead_folder(end, stand_ins) => [
      "dead end: {@page(end)} has no live page, and no rule redirects anything in it",
    ] + stand_ins.map(page => "  reached from {@page(page)}")
    :no_index(end, stranded) => ["no index: {@page(end)} isn't live, but its folder is in use"]
      + stranded.map(page => "  reached from {@page(page)}")
    :lost_query(rule) => {
      verb = if rule.to.query == "" { "discards" } else { "replaces" }
      ["lost query: this rule {verb} the visitor's query", @rule(rule)]
    }
    :conflict(pair) => [
      "conflict: only the first of these rules applies",
      @rule(pair.winner),
      @rule(pair.loser),
    ]
    :hidden(hidden) => [
      "hidden page: {@page(hidden.page)} is live, but this rule redirects it",
      @rule(hidden.rule),
    ]
  }
}

fn Writer.circular_warnings(self, output: Output) -> List<Text> {
  :whole(map) = output else return []
  map.circular.values()
    .flat_map(rule => ["circular: some addresses may still take several hops", @rule(rule)])
}

fn Writer.page(self, page: Page) -> Text {
  claim names(result, "", @home, page, "")

  Address { page }.short_text(@home)
}

fn Writer.rule(self, rule: Rule) -> Text {
  claim result.starts_with("  line {rule.line}: ")

  (from, to) = Redirect { from: rule.written_from(), to: rule.written_to() }.short_texts(@home)
  "  line {rule.line}: {from} -> {to}"
}
