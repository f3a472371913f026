// Follows chains of redirects to their ends.
import ./address { Address, Page }
import ./browser {
  Hops, Visit, ends_at, is_endless, landing, lasts, line_at, next_page, page_at, step,
}
import ./memo { Memo }
import ./rules { Rules, matches, redirected, rule_for }
import ./trails { Hop, Verdict, is_trail, is_verdict, keeps_rest_above, page_after, stays_above }

part proofs/chains_laps, proofs/chains_ending

pub type Fate =
  // One redirect to `target` does what the chain's `hops` redirects did.
  | ends(target: Address, hops: Int)
  | loops(Frozen<Loop>)

pub data Loop {
  lines: List<Int>,  // Its rules, in the order that they're met, from the lowest line.
  grows: Bool,       // The address gets longer each time around.
}

pub data Outcome { page: Page, fate: Fate }

// **One hop to `target` ends at exactly the address that the chain reaches,** for every visitor.
pub spec fn is_shortcut(rules: Rules, page: [Text], target: Address, hops: Int) -> Bool {
  every query: Text? {
    every fragment: Text? {
      landing(rules, Visit { page, query, fragment }, hops) == Visit {
        page: target.page,
        query: target.query else query,
        fragment: target.fragment else fragment,
      }
    }
  }
}

// A chain that has an end isn't a loop, and no rule redirects its end.
pub proof fn shortcut_ends(rules: Rules, page: [Text], target: Address, hops: Int) {
  require is_shortcut(rules, page, target, hops)
  claim not is_endless(rules, page) and rule_for(rules, target.page) is none
  claim (hops == 0) == (rule_for(rules, page) is none)

  browser.landing_ends(rules, Visit { page, query: none, fragment: none }, hops)
}

// The `size` hops that follow the `first` ones.
pub spec data Lap { first: Int, size: Int }

// The visitor does this lap again and again, forever. The loop has all of its rules, and no others.
pub spec fn goes_around(rules: Rules, page: [Text], lap: Lap, found: Loop) -> Bool {
  lap.first >= 0
    and lap.size > 0
    and every at in lap.first..lap.first + lap.size {
      line_at(rules, page, at) is some(line) and found.lines.has(line)
    }
    and every line in found.lines {
      any at in lap.first..lap.first + lap.size { line_at(rules, page, at) == line }
    }
    and every hops: Hops {
      if hops.count >= lap.first {
        recurs(
          rules,
          page_at(rules, page, hops.count),
          page_at(rules, page, hops.count + lap.size),
          found.grows,
        )
      }
    }
}

// A lap later the same rule applies, to the same page, or in a loop that grows, to a longer one.
pub spec fn recurs(rules: Rules, page: [Text], later: [Text], grows: Bool) -> Bool {
  rule_for(rules, later) == rule_for(rules, page)
    and if grows { later.size > page.size } else { later == page }
}

// **A loop is blamed on exactly the rules that go around,** and not on those that lead into it.
pub spec fn is_to_blame(rules: Rules, page: [Text], found: Loop) -> Bool {
  opaque
  any lap: Lap { goes_around(rules, page, lap, found) }
}

pub spec fn is_fate(rules: Rules, page: [Text], fate: Fate) -> Bool {
  opaque
  match fate {
    :ends(target, hops) => hops >= 0 and is_shortcut(rules, page, target, hops)
    :loops(found) => is_endless(rules, page) and is_to_blame(rules, page, found)
  }
}

pub spec fn are_true_outcomes(rules: Rules, outcomes: [Outcome]) -> Bool {
  every outcome in outcomes { is_fate(rules, outcome.page, outcome.fate) }
}

// A page has just one fate: it loops, or it ends at one page.
pub proof fn fate_is_sure(rules: Rules, page: [Text], fate: Fate) {
  require is_fate(rules, page, fate)
  claim is_endless(rules, page) == (fate is :loops(_))
  claim every end: Page {
    ends_at(rules, page, end) == (fate is :ends(target, _) and target.page == end)
  }

  visit = Visit { page, query: none, fragment: none }
  if fate is :ends(target, hops) {
    shortcut_ends(rules, page, target, hops)
    prove every other: Hops {
      if landing(rules, visit, other.count) is not none { other.count == hops }
    } by {
      browser.lands_once(rules, visit, hops, other.count)
    }
  } else {
    prove every hops: Hops { landing(rules, visit, hops.count) is none } by {
      browser.landing_ends(rules, visit, hops.count)
    }
  }
}

// So each outcome says whether its page loops, and where it ends.
pub proof fn outcomes_are_sure(rules: Rules, outcomes: [Outcome]) {
  require are_true_outcomes(rules, outcomes)
  claim every outcome in outcomes {
    is_endless(rules, outcome.page) == (outcome.fate is :loops(_)) and every end: Page {
      ends_at(rules, outcome.page, end) == (outcome.fate is :ends(target, _) and target.page == end)
    }
  } by {
    fate_is_sure(rules, outcome.page, outcome.fate)
  }
}

// Each chain is only followed until the memo of the earlier ones knows the rest.
pub fn follow_all(rules: Rules, pages: [Page]) -> List<Outcome> {
  // **Following a chain always finishes,** though there's no limit on hops.
  claim terminates
  claim result.size == pages.size and every at, page in pages { result[at].page == page }
  claim are_true_outcomes(rules, result)

  var outcomes = List<Outcome>(), memo = Memo.new(rules)
  for page in pages {
    outcomes.push(Outcome { page, fate: follow(rules, page, edit memo) })
  }

  outcomes
}

fn follow(rules: Rules, start: Page, edit memo: Memo) -> Fate {
  proved require memo.is_from(rules)
  claim is_fate(rules, start, result) and memo.is_from(rules)

  var trail = List<Hop>()
  last = walk(rules, start, memo, edit trail)
  memo.learn(proof_only(rules), proof_only(start), trail, last)
}

// Adds the hops from `start` to `trail`, and returns the verdict on the page where it stopped.
//
// There's no limit on hops. Loops are found by Brent's method, which compares each page with a mark
// that moves up ever less often. The mark also moves to any page that's shorter than it.
fn walk(rules: Rules, start: Page, memo: Memo, edit trail: List<Hop>) -> Verdict {
  proved require trail.is_empty() and memo.is_from(rules)
  claim is_trail(rules, start, trail)
  claim is_verdict(rules, page_after(start, trail, trail.size), result)

  var page = copy start, mark = 0, patience = 1, used_lines = Set<Int>()
  loop {
    invariant is_trail(rules, start, trail) and page == page_after(start, trail, trail.size)
    invariant 0 <= mark <= trail.size and page == page_at(rules, start, trail.size)
    invariant every at, hop in trail { hop.from == page_at(rules, start, at) }

    // Since the mark, no page has been shorter than it.
    invariant stays_as_long(rules, start, mark, trail.size)

    // Patience only doubles until it's enough, and in between the mark only moves to shorter pages.
    // This measure comes from the rules alone. One that counted up to an overflow would also pass
    // `terminates`, but would say nothing.
    invariant trail.size - mark < patience <= mark + 1
      and patience <= 2 * lap_limit(rules, start) + 1
    invariant has_not_come_back(rules, start, mark, trail.size)
    decreases (
      2 * lap_limit(rules, start) + 1 - patience,
      page_at(rules, start, mark).size,
      patience - (trail.size - mark),
    )

    if memo.recall(proof_only(rules), page) is some(verdict) { return verdict }
    rule = rules.winner(page) else return Verdict { fate: :ends(Address { page }, 0) }
    to = rule.target_for(page)
    is_first_use = used_lines.add(rule.line)
    trail.push(Hop { from: page, to, line: rule.line, keeps_rest: rule.keeps_rest, is_first_use })
    page = to.page
    prove page == page_at(rules, start, trail.size)

    marked = trail[mark].from
    if repeats(marked, page, rules.depth) {
      lines = from_lowest(trail[mark..].map(hop => hop.line))
      found = Loop { lines, grows: page.size > marked.size }
      prove every at in mark..trail.size { found.lines.has(trail[at].line) }
      prove every line in found.lines {
        any at in mark..trail.size { trail[at].line == line }
      }

      proof lap_is_loop(rules, start, Lap { first: mark, size: trail.size - mark }, found)
      if not found.grows { return Verdict { fate: :loops(Frozen.of(found)) } }
      proof lap_stays_above(rules, start, Lap { first: mark, size: trail.size - mark })
      return Verdict { fate: :loops(Frozen.of(found)), floor: marked.size }
    }

    if trail.size - mark == patience {
      proof patience_is_limited(rules, start, mark, trail.size)
      patience *= 2
      mark = trail.size
    } else if page.size < marked.size {
      mark = trail.size
    }
  }
}

// Returns true if a chain that went from `mark` to `page`, and was never shorter than `mark`, has
// to do so forever. A rule such as /a/* to /a/b/* never comes back to the same page. But rules only
// look at a page's first `depth` segments, so it's enough that those come back.
fn repeats(mark: [Text], page: [Text], depth: Size) -> Bool {
  claim result == comes_back(mark, page, depth)

  page == mark or (depth < mark.size <= page.size and page[..depth] == mark[..depth])
}

// Describes a loop in the same way wherever it was entered.
fn from_lowest(lap: [Int]) -> List<Int> {
  claim every line: Int { result.has(line) == lap.has(line) }

  start = lowest_start(lap)
  Set.of(lap[start..] + lap[..start]).keys()
}

// Returns where to start the lap so that it reads lowest. That's at its lowest line, but a lap can
// have that line more than once. This takes linear time: if one start loses after some equal lines,
// so do the starts among those lines.
fn lowest_start(lap: [Int]) -> Int {
  var best = 0, rival = 1, equal = 0
  while rival < lap.size and equal < lap.size {
    decreases (lap.size - rival, lap.size - equal)

    (ours, theirs) = (lap[(best + equal) % lap.size], lap[(rival + equal) % lap.size])
    if ours == theirs {
      equal += 1
      continue
    }

    if ours > theirs { best = max(best + equal + 1, rival) }
    rival = if ours > theirs { best + 1 } else { rival + equal + 1 }
    equal = 0
  }

  best
}
