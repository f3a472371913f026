// Writes the findings for a person to read.
import ./address { Address, Page }
import ./chains { Outcome }
import ./findings { Site }
import ./inputs { Input }
import ./rules { Rule, Rules }
import ./survey { Finding, are_the_outcomes }

pub data Report {
  text: Text,
  is_broken: Bool,  // There's a loop or a dead end.
}

pub fn Report.new(input: Input, rules: Rules, listed: [Outcome]) -> Report {
  proved require are_the_outcomes(input, rules, listed)

  site = Site.new(input.home, input.live, rules)
  found = survey.find_all(input, rules, site, listed)
  loops = found.count(finding => finding is :loops(_, _))
  dead_ends = found.count(finding => finding is :dead_end(_, _))

  writer = Writer { home: input.home, by_line: Map.of(input.written, rule => (rule.line, rule)) }
  lines = found.flat_map(finding => writer.entry(finding))
    + [summary(listed, loops, dead_ends)]
    + caveats(listed, rules, site)
  Report { text: lines.join("\n"), is_broken: loops + dead_ends > 0 }
}

fn summary(listed: [Outcome], loops: Int, dead_ends: Int) -> Text {
  redirects = listed.count(outcome => outcome.fate is :ends(_, hops) and hops > 0)
  chains = listed.count(outcome => outcome.fate is :ends(_, hops) and hops > 1)
  [
    listed.size.with_noun("old address", "old addresses"),
    "{redirects.with_noun("redirect")} ({chains.with_commas()} shortened)",
    loops.with_noun("loop"),
    dead_ends.with_noun("dead end"),
  ].join(", ")
}

fn caveats(listed: [Outcome], rules: Rules, site: Site) -> List<Text> {
  var lines = List<Text>()
  elsewhere =
    listed.count(outcome => outcome.fate is :ends(target, _) and not site.owns(target.page))
  if elsewhere > 0 {
    lines.push(
      "Not checked: {elsewhere.with_noun("address ends", "addresses end")} on another site."
    )
  }

  if rules.by_pattern.any((pattern, _) => pattern.is_prefix) {
    lines.push("Addresses that weren't listed still need your prefix rules.")
  }

  lines
}

type Writer { home: Page, by_line: Map<Int, Rule> }

// Returns a heading, and the lines below it.
fn Writer.entry(self, finding: Finding) -> List<Text> {
  match finding {
    :loops(found, caught) => {
      verb = if found.grows { "make an address longer" } else { "go around" }
      ["loop: these rules {verb} forever"]
        + found.lines.map(line => @rule(@by_line[line]))
        + caught.map(page => "  catches {@page(page)}")
    }
    :dead_end(end, stranded) => ["dead end: {@page(end)} isn't live, and no rule redirects it"]
      + stranded.filter(page => page != end).map(page => "  reached from {@page(page)}")
    :lost_query(rule) => {
      verb = if rule.to.query == "" { "discards" } else { "replaces" }
      ["lost query: this rule {verb} the visitor's query", @rule(rule)]
    }
    :conflict(pair) => [
      "conflict: only the first of these rules applies",
      @rule(pair.winner),
      @rule(pair.loser),
    ]
    :hidden(hidden) => [
      "hidden page: {@page(hidden.page)} is live, but this rule redirects it",
      @rule(hidden.rule),
    ]
  }
}

// Leaves off the site's origin, unless what's left would look like a host.
fn Writer.address(self, shown: Address) -> Text {
  full = shown.text()
  if full.strip_prefix("{@home[0]}/") is some(path) and not path.starts_with("/") {
    "/{path}"
  } else {
    full
  }
}

fn Writer.page(self, page: Page) -> Text { @address(Address { page }) }

fn Writer.rule(self, rule: Rule) -> Text {
  from = if rule.from.is_prefix { rule.from.page + ["*"] } else { rule.from.page }
  to = if rule.keeps_rest { Address { ..rule.to, page: rule.to.page + ["*"] } } else { rule.to }
  "  line {rule.line}: {@page(from)} -> {@address(to)}"
}
