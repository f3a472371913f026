part of chains

spec fn is_hop(rules: Rules, hop: Hop) -> Bool {
  rule_for(rules, hop.from) is some(rule)
    and hop.to.page == next_page(rule, hop.from)
    and hop.to.query == rule.to.query
    and hop.to.fragment == rule.to.fragment
}

spec fn page_after(start: [Text], trail: [Hop], hops: Int) -> [Text] {
  if 0 < hops <= trail.size { trail[hops - 1].to.page } else { start }
}

spec fn is_trail(rules: Rules, start: [Text], trail: [Hop]) -> Bool {
  every at in 0..trail.size {
    is_hop(rules, trail[at]) and trail[at].from == page_after(start, trail, at)
  }
}

spec fn are_fates(rules: Rules, known: Map<Page, Fate>) -> Bool {
  every page, fate in known { is_fate(rules, page, fate) }
}

// ## Why a chain that `repeats` never ends

spec fn comes_back(mark: [Text], page: [Text], depth: Int) -> Bool {
  page == mark or (0 <= depth < mark.size <= page.size and page[..depth] == mark[..depth])
}

// The chain goes from `from` to `to` in this many hops, and no page has fewer segments than
// `floor`.
spec fn runs_to(rules: Rules, from: [Text], to: [Text], hops: Int, floor: Int) -> Bool {
  from.size >= floor
    and if hops <= 0 {
      from == to
    } else {
      rule_for(rules, from) is some(rule)
        and runs_to(rules, next_page(rule, from), to, hops - 1, floor)
    }
}

proof fn run_goes_on(rules: Rules, from: [Text], to: [Text], hops: Int, floor: Int) {
  require hops >= 0, runs_to(rules, from, to, hops, floor)
  claim if rule_for(rules, to) is some(rule) and next_page(rule, to).size >= floor {
    runs_to(rules, from, next_page(rule, to), hops + 1, floor)
  }

  decreases hops

  if hops > 0 and rule_for(rules, from) is some(rule) {
    run_goes_on(rules, next_page(rule, from), to, hops - 1, floor)
  }
}

// A run that never touches its tail does the same with any other tail.
proof fn same_run(rules: Rules, head: [Text], tail: [Text], other: [Text], to: [Text], hops: Int) {
  require head.size >= rules.depth, tail.size > 0, other.size > 0
  require runs_to(rules, head + tail, to, hops, rules.depth + tail.size)
  claim to.size >= rules.depth + tail.size
  claim runs_to(
    rules,
    head + other,
    to[..to.size - tail.size] + other,
    hops,
    rules.depth + other.size,
  )
  decreases hops

  if hops > 0 and rule_for(rules, head + tail) is some(rule) {
    // A rule that threw the tail away would have taken the run below its floor.
    prove rule.keeps_rest
    next = next_page(rule, head)
    prove next_page(rule, head + other) == next + other
    same_run(rules, next, tail, other, to, hops - 1)
  }
}

proof fn run_lasts(rules: Rules, from: [Text], to: [Text], hops: Int, floor: Int, total: Int) {
  require hops >= 0, runs_to(rules, from, to, hops, floor), lasts(rules, to, total - hops)
  claim lasts(rules, from, total)
  decreases hops

  if hops > 0 and rule_for(rules, from) is some(rule) {
    run_lasts(rules, next_page(rule, from), to, hops - 1, floor, total - 1)
  }
}

// Each lap is followed by another that comes back in the same way.
proof fn laps_last(rules: Rules, mark: [Text], page: [Text], lap: Int, total: Int) {
  require lap > 0, runs_to(rules, mark, page, lap, mark.size), comes_back(mark, page, rules.depth)
  claim lasts(rules, page, total)
  decreases total

  if total > 0 {
    if page == mark {
      laps_last(rules, mark, page, lap, max(total - lap, 0))
      run_lasts(rules, page, page, lap, page.size, total)
    } else {
      head = mark[..rules.depth]
      tail = mark[rules.depth..]
      other = page[rules.depth..]
      same_run(rules, head, tail, other, page, lap)
      next = page[..page.size - tail.size] + other
      laps_last(rules, page, next, lap, max(total - lap, 0))
      run_lasts(rules, page, next, lap, page.size, total)
    }
  }
}

proof fn repeats_forever(rules: Rules, mark: [Text], page: [Text], lap: Int) {
  require lap > 0, runs_to(rules, mark, page, lap, mark.size), comes_back(mark, page, rules.depth)
  claim is_endless(rules, page)
  prove every hops: Hops { lasts(rules, page, hops.count) } by {
    laps_last(rules, mark, page, lap, hops.count)
  }
}
