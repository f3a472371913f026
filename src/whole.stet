// Makes a whole map, which can replace the rules.
import ./address { Address, Page, page_text }
import ./chains { Outcome }
import ./circular
import ./findings
import ./flatten { Flattened, Redirect }
import ./folders { child }
import ./routes { Route }
import ./rules { Pattern, Rule, Rules }
import ./tracing { Traced, Tracer }

pub data WholeMap {
  rows: Rules,  // They come from no file, so their lines are 0.
  circular: Map<Pattern, Rule>,
}

// Returns none if there's a loop, since a prefix row can't leave an address out.
pub fn build(rules: Rules, flat: Flattened) -> WholeMap? {
  if has_loop(flat.outcomes) or has_loop(findings.unlisted_outcomes(rules)) { return none }

  circles = circular.find_all(rules)
  var draft = draft_for(Tracer.new(rules, circles))

  // A listed address goes to its end, even past circular rules.
  for redirect in flat.redirects { draft.pages[redirect.from] = redirect.to }
  WholeMap { rows: draft.into_rows(), circular: circles }
}

fn has_loop(outcomes: [Outcome]) -> Bool { outcomes.any(outcome => outcome.fate is :loops(_)) }

// The prefix rows, and the pages that may need an exact row.
data Draft { prefixes: Rules, pages: Map<Page, Address> }

fn draft_for(tracer: Tracer) -> Draft {
  rules = tracer.rules
  var draft = Draft { prefixes: Rules.new(), pages: Map() }, traced = Traced.new()
  for pattern, rule in rules.by_pattern {
    // A prefix that's inside another is part of that one's route.
    if pattern.is_prefix and rules.longest_prefix(pattern.page) is none {
      draft.add(pattern.page, tracer.route_for(rule, edit traced), around: none)
    }
  }

  draft
}

// Adds a folder and all that's in it. `around` is the longest prefix row around the folder.
fn Draft.add(edit self, folder: Page, route: Route, around: Rule?) {
  own = Rule {
    line: 0,
    from: Pattern { page: folder, is_prefix: true },
    to: route.to,
    keeps_rest: route.keeps_rest,
  }

  longest = if around is some(outer) and gives_the_same(outer, own) { outer } else { own }
  for name, target in route.pages { @pages[child(folder, name)] = target }
  for name, inner in route.folders { @add(child(folder, name), inner.value, longest) }
  if longest == own { @prefixes.add(own) }
}

fn gives_the_same(outer: Rule, inner: Rule) -> Bool {
  outer.keeps_rest == inner.keeps_rest and outer.target_for(inner.from.page) == inner.to
}

fn Draft.into_rows(take self) -> Rules {
  Draft { prefixes, pages } = take self
  var rows = prefixes
  for (page, to) in take pages.into_list() {
    if not (rows.longest_prefix(page) is some(around) and around.target_for(page) == to) {
      rows.add(Rule { line: 0, from: Pattern { page, is_prefix: false }, to, keeps_rest: false })
    }
  }

  rows
}

// Lists the rows as they're printed, so that the first one that matches is the one that applies.
pub fn WholeMap.redirects(self) -> List<Redirect> {
  rows = @rows.by_pattern
  var places = List.filled_by(rows.size, at => (place_of(rows.value_at(at)), at))
  places.sort()
  places.map(((_, at)) => redirect_for(rows.value_at(at)))
}

fn redirect_for(row: Rule) -> Redirect {
  Redirect { from: row.written_from(), to: row.written_to() }
}

// Exact rows come first, and then prefix rows from the deepest. Ties go by the bytes of `from`.
fn place_of(row: Rule) -> (Bool, Int, Text) {
  depth = if row.from.is_prefix { row.from.page.size } else { 0 }
  (row.from.is_prefix, -depth, page_text(row.written_from()))
}
