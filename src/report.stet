// Writes the findings for a person to read.
import ./address { Address, Page }
import ./chains { Loop, Outcome }
import ./findings { Site }
import ./rules { Rule, Rules }

pub data Report {
  text: Text,
  is_broken: Bool,  // There's a loop or a dead end.
}

// `written` is every rule of the file, and `rules` those that are in force.
pub fn Report.new(
  home: Page,
  written: [Rule],
  rules: Rules,
  live: [Page],
  listed: [Outcome],
) -> Report {
  site = Site.new(home, live, rules)
  outcomes = listed + findings.unlisted_outcomes(rules)
  loops = findings.loops(outcomes)
  dead_ends = findings.dead_ends(outcomes, site)
  by_line = Map.of(written, rule => (rule.line, rule))

  var out = Writer { home }
  for found, caught in loops { out.loop_found(found, caught, by_line) }
  for end, stranded in dead_ends { out.dead_end(end, stranded) }
  out.warnings(written, rules, site)
  out.line(summary(listed, loops.size, dead_ends.size))
  for caveat in caveats(listed, rules, site) { out.line(caveat) }
  Report { text: out.lines.join("\n"), is_broken: not loops.is_empty() or not dead_ends.is_empty() }
}

fn summary(listed: [Outcome], loops: Int, dead_ends: Int) -> Text {
  redirects = listed.count(outcome => outcome.fate is :ends(_, hops) and hops > 0)
  chains = listed.count(outcome => outcome.fate is :ends(_, hops) and hops > 1)
  [
    listed.size.with_noun("old address", "old addresses"),
    "{redirects.with_noun("redirect")} ({chains.with_commas()} shortened)",
    loops.with_noun("loop"),
    dead_ends.with_noun("dead end"),
  ].join(", ")
}

fn caveats(listed: [Outcome], rules: Rules, site: Site) -> List<Text> {
  var lines = List<Text>()
  elsewhere =
    listed.count(outcome => outcome.fate is :ends(target, _) and not site.owns(target.page))
  if elsewhere > 0 {
    lines.push(
      "Not checked: {elsewhere.with_noun("address ends", "addresses end")} on another site."
    )
  }

  if rules.by_pattern.any((pattern, _) => pattern.is_prefix) {
    lines.push("Addresses that weren't listed still need your prefix rules.")
  }

  lines
}

type Writer { home: Page, lines: List<Text> = [] }

fn Writer.line(edit self, take text: Text) { @lines.push(text) }

fn Writer.loop_found(edit self, found: Loop, caught: [Page], by_line: Map<Int, Rule>) {
  @line(
    if found.grows {
      "loop: these rules make an address longer forever"
    } else {
      "loop: these rules go around forever"
    }
  )

  for line in found.lines { @line("  {@rule(by_line[line])}") }
  for page in caught { @line("  catches {@page(page)}") }
}

fn Writer.dead_end(edit self, end: Page, stranded: [Page]) {
  @line("dead end: {@page(end)} isn't live, and no rule redirects it")
  for page in stranded {
    if page != end { @line("  reached from {@page(page)}") }
  }
}

// Each of these may be what the rule's author meant.
fn Writer.warnings(edit self, written: [Rule], rules: Rules, site: Site) {
  for rule in findings.query_losers(rules) {
    verb = if rule.to.query == "" { "discards" } else { "replaces" }
    @line("lost query: this rule {verb} the visitor's query")
    @line("  {@rule(rule)}")
  }

  for pair in findings.overruled(written, rules) {
    @line("conflict: only the first of these rules applies")
    @line("  {@rule(pair.winner)}")
    @line("  {@rule(pair.loser)}")
  }

  for hidden in findings.hidden_pages(rules, site) {
    @line("hidden page: {@page(hidden.page)} is live, but this rule redirects it")
    @line("  {@rule(hidden.rule)}")
  }
}

// Leaves off the site's origin, unless what's left would look like a host.
fn Writer.address(self, shown: Address) -> Text {
  full = shown.text()
  if full.strip_prefix("{@home[0]}/") is some(path) and not path.starts_with("/") {
    "/{path}"
  } else {
    full
  }
}

fn Writer.page(self, page: Page) -> Text { @address(Address { page }) }

fn Writer.rule(self, rule: Rule) -> Text {
  from = if rule.from.is_prefix { rule.from.page + ["*"] } else { rule.from.page }
  to = if rule.keeps_rest { Address { ..rule.to, page: rule.to.page + ["*"] } } else { rule.to }
  "line {rule.line}: {@page(from)} -> {@address(to)}"
}
