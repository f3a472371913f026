// Makes a whole map, which can replace the rules.
import ./address { Address, Page, page_text }
import ./browser { is_endless, next_page }
import ./chains { Outcome, are_true_outcomes, is_fate }
import ./circular
import ./flatten { Redirect, is_listed }
import ./folders { child }
import ./routes { Route }
import ./rules { Pattern, Rule, Rules, matches, rule_for }
import ./stand_ins { follow_stand_ins, is_stand_in, stand_in_for }
import ./tracing { Traced, Tracer }
import ./trips { Segments, hop, is_sent, visit_to }

part proofs/whole

pub data WholeMap {
  rows: Rules,  // They come from no file, so their lines are 0.
  circular: Map<Pattern, Rule>,
}

// **The map redirects the same addresses as the rules, each along its own chain.** That's to the
// chain's end, unless a rule is circular.
pub spec fn can_replace(rules: Rules, map: WholeMap) -> Bool {
  every page: Segments {
    if rule_for(map.rows, page.all) is some(row) {
      is_sent(rules, not map.circular.is_empty(), page.all, hop(row, page.all))
    } else {
      rule_for(rules, page.all) is none
    }
  }
}

// The map sends this page to one that no rule redirects.
pub spec fn is_sent_to_end(rules: Rules, rows: Rules, page: [Text]) -> Bool {
  rule_for(rows, page) is some(row) and rule_for(rules, next_page(row, page)) is none
}

// Neither an exact rule's address nor a stand-in is caught in a loop.
pub spec fn has_no_loop(rules: Rules) -> Bool {
  every pattern, _ in rules.by_pattern {
    not is_endless(rules, if pattern.is_prefix { stand_in_for(pattern.page) } else { pattern.page })
  }
}

// **There's only a map if nothing loops, and it takes each listed address straight to its end.**
pub spec fn is_the_map(rules: Rules, others: [Page], map: WholeMap) -> Bool {
  can_replace(rules, map) and has_no_loop(rules) and every page: Page {
    if is_listed(rules, others, page) and rule_for(rules, page) is not none {
      is_sent_to_end(rules, map.rows, page)
    }
  }
}

// Returns none if there's a loop, since a prefix row can't leave an address out.
pub fn build(rules: Rules, listed: [Outcome]) -> WholeMap? {
  proved require are_true_outcomes(rules, listed)
  proved require every pattern, _ in rules.by_pattern {
    pattern.is_prefix or any outcome in listed { outcome.page == pattern.page }
  }

  claim (result is none)
    == ((any outcome in listed { is_endless(rules, outcome.page) })
      or any page: Page { is_stand_in(rules, page) and is_endless(rules, page) })
  claim if result is some(map) { can_replace(rules, map) and has_no_loop(rules) }
  claim if result is some(map) {
    every outcome in listed {
      rule_for(rules, outcome.page) is none or is_sent_to_end(rules, map.rows, outcome.page)
    }
  }

  if has_loop(proof_only(rules), listed) { return none }
  if has_loop(proof_only(rules), follow_stand_ins(rules)) { return none }

  tracer = Tracer.new(rules, circular.find_all(rules))
  var rows = rows_under_prefixes(tracer)
  add_listed(edit rows, proof_only(tracer), listed)
  map = WholeMap { rows, circular: copy tracer.circular }
  proof sound_rows_can_replace(tracer, map)
  map
}

fn has_loop(rules: ProofOnly<Rules>, outcomes: [Outcome]) -> Bool {
  proved require are_true_outcomes(rules, outcomes)
  claim result == any outcome in outcomes { is_endless(rules, outcome.page) }

  proof chains.outcomes_are_sure(rules, outcomes)
  outcomes.any(outcome => outcome.fate is :loops(_))
}

fn rows_under_prefixes(tracer: Tracer) -> Rules {
  claim are_sound(tracer, result) and covers_prefixes(tracer.rules, result)

  var rows = Rules.new(), traced = Traced.new()
  for pattern, rule in tracer.rules.by_pattern {
    invariant every other, _ in tracer.rules.by_pattern {
      if not _rest.has(other) and is_outermost(tracer.rules, other) { rows.by_pattern.has(other) }
    }

    // A prefix that's inside another is part of that one's route.
    if pattern.is_prefix and tracer.rules.longest_prefix(pattern.page) is none {
      route = tracer.route_for(rule, edit traced)
      add_folder(edit rows, proof_only(tracer), pattern.page, route, around: none)
    }
  }

  proof outermost_cover_all(tracer.rules, rows)
  rows
}

// Adds the rows for a folder and all that's in it. `around` is the longest prefix row around it.
fn add_folder(
  edit rows: Rules,
  tracer: ProofOnly<Tracer>,
  folder: Page,
  route: Route,
  around: Rule?,
) {
  proved require are_sound(tracer, rows) and sends_all(tracer, folder, route)
  proved require if around is some(outer) { outer.from.page.size < folder.size }
  claim are_sound(tracer, rows) and has_all_of(rows, old rows)
  claim if around is some(outer) {
    is_sound_in(tracer, rows, outer, folder, folder.size)
  } else {
    rows.by_pattern.has(Pattern { page: folder, is_prefix: true })
  }

  own = Rule {
    line: 0,
    from: Pattern { page: folder, is_prefix: true },
    to: route.to,
    keeps_rest: route.keeps_rest,
  }

  longest = if around is some(outer) and gives_the_same(outer, own) { outer } else { own }
  prove every rest: Segments {
    hop(longest, folder + rest.all) == route.usually_sends(rest.all)
  }

  for name, target in route.pages {
    invariant every done, _ in route.pages {
      _rest.has(done) or has_row_from(rows, folder + [done], folder.size + 1)
    }

    page = child(folder, name)
    prove is_sent(tracer.rules, tracer.may_stop(), page, route.sends(Segments { all: [name] }.all))
    add_page(edit rows, tracer, page, target)
  }

  for name, inner in route.folders {
    invariant every rest: Segments {
      if rest.all.size > 0 and not (rest.all.size > 1 and _rest.has(rest.all[0])) {
        is_sound_at(tracer, rows, longest, folder + rest.all, folder.size + 1)
      }
    }

    subfolder = child(folder, name)
    proof sends_all_inside(tracer, folder, route, name, inner.value)
    add_folder(edit rows, tracer, subfolder, inner.value, longest)
    proof is_sound_from_outside(tracer, rows, longest, folder, name)
  }

  if longest == own {
    spec without_own = rows
    spec added = own
    rows.put(own)
    proof prefix_row_is_sound(tracer, without_own, rows, added)
  }
}

fn gives_the_same(outer: Rule, inner: Rule) -> Bool {
  outer.keeps_rest == inner.keeps_rest and outer.target_for(inner.from.page) == inner.to
}

fn add_page(edit rows: Rules, tracer: ProofOnly<Tracer>, page: Page, to: Address) {
  proved require are_sound(tracer, rows)
  proved require is_sent(tracer.rules, tracer.may_stop(), page, visit_to(to))
  claim are_sound(tracer, rows) and has_all_of(rows, old rows)
  claim rule_for(rows, page) is some(row)
    and not row.from.is_prefix
    and next_page(row, page) == to.page
  claim every other: Page {
    other == page or rule_for(rows, other) == rule_for(old rows, other)
  }

  rows.put(Rule { line: 0, from: Pattern { page, is_prefix: false }, to, keeps_rest: false })
  proof more_rows_do_no_harm(old rows, rows)
}

// A listed address goes to its end, even past circular rules.
fn add_listed(edit rows: Rules, tracer: ProofOnly<Tracer>, listed: [Outcome]) {
  proved require are_sound(tracer, rows)
  proved require every outcome in listed {
    is_fate(tracer.rules, outcome.page, outcome.fate) and not is_endless(tracer.rules, outcome.page)
  }

  claim are_sound(tracer, rows) and has_all_of(rows, old rows)
  claim every outcome in listed {
    rule_for(tracer.rules, outcome.page) is none or is_sent_to_end(tracer.rules, rows, outcome.page)
  }

  for at, outcome in listed {
    invariant every done in listed[..at] {
      rule_for(tracer.rules, done.page) is none or is_sent_to_end(tracer.rules, rows, done.page)
    }

    proof chains.fate_is_sure(tracer.rules, outcome.page, outcome.fate)
    :ends(end, hops) = outcome.fate else panic("there's no loop")
    proof chains.shortcut_ends(tracer.rules, outcome.page, end, hops)
    proof trips.shortcut_is_sent(tracer.rules, tracer.may_stop(), outcome.page, end, hops)
    if hops > 0 and rows.winner(outcome.page)?.target_for(outcome.page) != end {
      add_page(edit rows, tracer, outcome.page, end)
    }
  }
}

// Lists the rows as they're printed, so that the first one that matches is the one that applies.
pub fn WholeMap.redirects(self) -> List<Redirect> {
  claim result.size == @rows.by_pattern.size
  claim every _, row in @rows.by_pattern {
    any redirect in result { is_written_as(row, redirect) }
  }

  claim every redirect in result {
    any _, row in @rows.by_pattern { is_written_as(row, redirect) }
  }

  rows = @rows.by_pattern
  var places = List.filled_by(rows.size, at => (place_of(rows.value_at(at)), at))
  places.sort()
  places.map(((_, at)) => redirect_for(rows.value_at(at)))
}

pub spec fn is_written_as(row: Rule, redirect: Redirect) -> Bool {
  opaque
  redirect.from == (if row.from.is_prefix { row.from.page + ["*"] } else { row.from.page })
    and redirect.to.page == (if row.keeps_rest { row.to.page + ["*"] } else { row.to.page })
    and redirect.to.query == row.to.query
    and redirect.to.fragment == row.to.fragment
}

fn redirect_for(row: Rule) -> Redirect {
  claim is_written_as(row, result)

  Redirect { from: row.written_from(), to: row.written_to() }
}

// Exact rows come first, and then prefix rows from the deepest. Ties go by the bytes of `from`.
fn place_of(row: Rule) -> (Bool, Int, Text) {
  depth = if row.from.is_prefix { row.from.page.size } else { 0 }
  (row.from.is_prefix, -depth, page_text(row.written_from()))
}
