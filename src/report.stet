// Writes a survey for a person to read.
import ./address { Address, Page, host_of }
import ./findings { Finding, are_the_findings, ends_elsewhere }
import ./flatten { Redirect }
import ./inputs { Input }
import ./output { Output }
import ./rules { Rule, Rules }
import ./spelling { short_texts }
import ./survey { OtherHost, Survey, Totals, is_the_survey }

pub data Report {
  survey: Survey,
  entries: List<List<Text>>,  // For each finding, a heading and the lines below it.
  closing: List<Text>,        // Any circular rules, the totals, and the notes below them.
}

// **The report has an entry for each problem that there is,** and for nothing else.
pub spec fn is_the_report(input: Input, rules: Rules, report: Report) -> Bool {
  are_the_findings(input, rules, report.survey.findings)
    and report.entries.size == report.survey.findings.size
    and every at, finding in report.survey.findings {
      tells(report.entries[at], input.home, finding)
    }
    and names_other_hosts(input, rules, report.closing)
}

// **No chain leaves the site without its host being named.**
pub spec fn names_other_hosts(input: Input, rules: Rules, lines: [Text]) -> Bool {
  opaque
  every page: Page {
    every end: Page {
      if ends_elsewhere(input, rules, page, end) {
        any line in lines { line.starts_with("Not checked: " + host_of(end) + " (") }
      }
    }
  }
}

// The entry says what kind of finding this is, and names its pages and the lines of its rules.
pub spec fn tells(entry: [Text], home: Page, finding: Finding) -> Bool {
  opaque
  heading = entry.first() else return false
  below = entry[1..]
  match finding {
    :loops(found, caught) => heading.starts_with("loop: ")
      and heading.ends_with("longer forever") == found.grows
      and below.size == found.lines.size + caught.size
      and cites(below[..found.lines.size], found.lines)
      and lists(below[found.lines.size..], "  catches ", home, caught)
    :dead_end(end, stranded) => names(
      heading,
      "dead end: ",
      home,
      end,
      " isn't live, and no rule redirects it",
    ) and lists(below, "  reached from ", home, stranded.filter(page => page != end))
    :dead_folder(end, stand_ins) => names(
      heading,
      "dead end: ",
      home,
      end,
      " has no live page, and no rule redirects anything in it",
    ) and lists(below, "  reached from ", home, stand_ins)
    :no_index(end, stranded) => names(
      heading,
      "no index: ",
      home,
      end,
      " isn't live, but its folder is in use",
    ) and lists(below, "  reached from ", home, stranded)
    :lost_query(rule) => heading.starts_with("lost query: ") and cites(below, [rule.line])
    :conflict(pair) =>
      heading.starts_with("conflict: ") and cites(below, [pair.winner.line, pair.loser.line])
    :hidden(hidden) => names(
      heading,
      "hidden page: ",
      home,
      hidden.page,
      " is live, but this rule redirects it",
    ) and cites(below, [hidden.rule.line])
  }
}

pub spec fn cites(lines: [Text], numbers: [Int]) -> Bool {
  lines.size == numbers.size
    and every at, number in numbers { lines[at].starts_with("  line {number}: ") }
}

pub spec fn lists(lines: [Text], label: [u8], home: Page, pages: [Page]) -> Bool {
  lines.size == pages.size and every at, page in pages { names(lines[at], label, home, page, "") }
}

// The line has the page's whole URL, or all of it but the site's origin.
pub spec fn names(line: [u8], label: [u8], home: Page, page: Page, ending: [u8]) -> Bool {
  url = page.join("/")
  line == label + url + ending
    or (home.first() is some(origin)
      and url.starts_with(origin + "/")
      and line == label + url[origin.size..] + ending)
}

pub fn Report.new(input: Input, rules: Rules, take survey: Survey, output: Output) -> Report {
  proved require is_the_survey(input, rules, survey)
  claim terminates
  claim is_the_report(input, rules, result)
  claim result.survey.is_broken == old survey.is_broken

  writer = Writer { home: input.home, by_line: Map.of(input.written, rule => (rule.line, rule)) }
  entries = survey.findings.map(finding => writer.entry(finding))
  closing = writer.circular_warnings(output)
    + [summary(survey.totals)]
    + survey.other_hosts.map(host => host_line(host))
    + output_notes(rules, output)
  Report { survey, entries, closing }
}

pub fn Report.text(self) -> Text {
  // Each entry is in the text, whole, and they all come before anything else.
  claim every entry in @entries { result.contains(entry.join("\n")) }
  claim result.starts_with(@entries.map(entry => entry.join("\n")).join("\n"))
  claim every line in @closing { result.contains(line) }

  paragraphs = @entries.map(entry => entry.join("\n")) + @closing
  paragraphs.join("\n")
}

fn summary(totals: Totals) -> Text {
  [
    totals.addresses.with_noun("old address", "old addresses"),
    "{totals.redirects.with_noun("redirect")} ({totals.shortened.with_commas()} shortened)",
    totals.loops.with_noun("loop"),
    totals.dead_ends.with_noun("dead end"),
  ].join(", ")
}

fn host_line(host: OtherHost) -> Text {
  claim result.starts_with("Not checked: " + host.name + " (")

  addresses = host.addresses.with_noun("address", "addresses")
  prefixes = host.prefixes.with_noun("prefix", "prefixes")
  "Not checked: {host.name} ({addresses}, {prefixes})"
}

fn output_notes(rules: Rules, output: Output) -> List<Text> {
  var lines = List<Text>()
  match output {
    :listed => if rules.by_pattern.any((pattern, _) => pattern.is_prefix) {
      lines.push("Addresses that weren't listed still need your prefix rules.")
    }
    :whole(map) => {
      exact = map.rows.by_pattern.count((pattern, _) => not pattern.is_prefix)
      prefix = map.rows.by_pattern.size - exact
      lines.push("whole map: {exact.with_noun("exact row")}, {prefix.with_noun("prefix row")}")
    }
    :withheld => lines.push("no whole map: mend the loops first")
  }

  lines
}

type Writer { home: Page, by_line: Map<Int, Rule> }
  claim every line, rule in @by_line { rule.line == line }

fn Writer.entry(self, finding: Finding) -> List<Text> {
  claim tells(result, @home, finding)

  match finding {
    :loops(found, caught) => {
      verb = if found.grows { "make an address longer" } else { "go around" }
      ["loop: these rules {verb} forever"]
        + found.lines.map(line => @rule(@by_line[line]))
        + caught.map(page => "  catches {@page(page)}")
    }
    :dead_end(end, stranded) => ["dead end: {@page(end)} isn't live, and no rule redirects it"]
      + stranded.filter(page => page != end).map(page => "  reached from {@page(page)}")
    :dead_folder(end, stand_ins) => [
      "dead end: {@page(end)} has no live page, and no rule redirects anything in it",
    ] + stand_ins.map(page => "  reached from {@page(page)}")
    :no_index(end, stranded) => ["no index: {@page(end)} isn't live, but its folder is in use"]
      + stranded.map(page => "  reached from {@page(page)}")
    :lost_query(rule) => {
      verb = if rule.to.query == "" { "discards" } else { "replaces" }
      ["lost query: this rule {verb} the visitor's query", @rule(rule)]
    }
    :conflict(pair) => [
      "conflict: only the first of these rules applies",
      @rule(pair.winner),
      @rule(pair.loser),
    ]
    :hidden(hidden) => [
      "hidden page: {@page(hidden.page)} is live, but this rule redirects it",
      @rule(hidden.rule),
    ]
  }
}

fn Writer.circular_warnings(self, output: Output) -> List<Text> {
  :whole(map) = output else return []
  map.circular.values()
    .flat_map(rule => ["circular: some addresses may still take several hops", @rule(rule)])
}

fn Writer.page(self, page: Page) -> Text {
  claim names(result, "", @home, page, "")

  Address { page }.short_text(@home)
}

fn Writer.rule(self, rule: Rule) -> Text {
  claim result.starts_with("  line {rule.line}: ")

  (from, to) = short_texts(Redirect { from: rule.written_from(), to: rule.written_to() }, @home)
  "  line {rule.line}: {from} -> {to}"
}
