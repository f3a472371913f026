// Why pages with the same head are caught in the same loop.
part of memo

spec fn are_deepest(rules: Rules, deepest: Map<Text, Int>) -> Bool {
  every pattern, _ in rules.by_pattern {
    every at, name in pattern.page { deepest.get(name) is some(last) and at <= last }
  }
}

// No rule has the tail's first name, where it is after a head of this size, or any deeper.
spec fn is_out_of_sight(rules: Rules, tail: [Text], size: Int) -> Bool {
  tail.size > 0 and every pattern, _ in rules.by_pattern {
    every at, name in pattern.page { at < size or name != tail[0] }
  }
}

spec fn catches_all(rules: Rules, head: [Text], found: Frozen<Loop>) -> Bool {
  opaque
  every tail: Segments {
    if is_out_of_sight(rules, tail.all, head.size) {
      is_fate(rules, head + tail.all, :loops(found))
        and stays_above(rules, head + tail.all, head.size + tail.all.size)
    }
  }
}

// The pages are the same but for their tails.
spec fn are_twins(page: [Text], twin: [Text], tail: [Text], other: [Text]) -> Bool {
  size = page.size - tail.size
  size >= 0 and page == page[..size] + tail and twin == page[..size] + other
}

proof fn same_rule(rules: Rules, head: [Text], tail: [Text], other: [Text]) {
  require is_out_of_sight(rules, tail, head.size), is_out_of_sight(rules, other, head.size)
  claim rule_for(rules, head + other) == rule_for(rules, head + tail)
  claim if rule_for(rules, head + tail) is some(rule) { rule.from.page.size <= head.size }

  prove every pattern, _ in rules.by_pattern {
    if matches(pattern, head + tail) or matches(pattern, head + other) {
      pattern.is_prefix and pattern.page.size <= head.size
    }
  }
}

proof fn stay_twins(rules: Rules, head: [Text], tail: [Text], other: [Text], hops: Int) {
  require is_out_of_sight(rules, tail, head.size), is_out_of_sight(rules, other, head.size)
  require stays_above(rules, head + tail, head.size + tail.size), hops >= 0
  claim are_twins(
    page_at(rules, head + tail, hops),
    page_at(rules, head + other, hops),
    tail,
    other,
  )
  claim rule_for(rules, page_at(rules, head + other, hops))
    == rule_for(rules, page_at(rules, head + tail, hops))
  decreases hops

  page = page_at(rules, head + tail, hops)
  if hops > 0 {
    stay_twins(rules, head, tail, other, hops - 1)
    earlier = page_at(rules, head + tail, Hops { count: hops - 1 }.count)
    prove keeps_rest_above(rules, earlier, head.size + tail.size)
  }

  same_rule(rules, page[..page.size - tail.size], tail, other)
}

proof fn lasts_above(rules: Rules, start: [Text], floor: Int, at: Int, hops: Int) {
  require stays_above(rules, start, floor), at >= 0
  claim lasts(rules, page_at(rules, start, at), hops)
  decreases max(hops, 0)

  if hops > 0 { lasts_above(rules, start, floor, at + 1, hops - 1) }
}

proof fn twin_goes_around(
  rules: Rules,
  head: [Text],
  tail: [Text],
  other: [Text],
  lap: Lap,
  found: Loop,
) {
  require is_out_of_sight(rules, tail, head.size), is_out_of_sight(rules, other, head.size)
  require stays_above(rules, head + tail, head.size + tail.size)
  require goes_around(rules, head + tail, lap, found)
  claim goes_around(rules, head + other, lap, found)

  prove every at in lap.first..lap.first + lap.size {
    line_at(rules, head + other, at) == line_at(rules, head + tail, at)
  } by {
    stay_twins(rules, head, tail, other, at)
  }

  prove every hops: Hops {
    if hops.count >= lap.first {
      chains.recurs(
        rules,
        page_at(rules, head + other, hops.count),
        page_at(rules, head + other, hops.count + lap.size),
        found.grows,
      )
    }
  } by {
    stay_twins(rules, head, tail, other, hops.count)
    stay_twins(rules, head, tail, other, hops.count + lap.size)
  }
}

proof fn twin_is_caught(
  rules: Rules,
  head: [Text],
  tail: [Text],
  other: [Text],
  found: Frozen<Loop>,
) {
  require is_out_of_sight(rules, tail, head.size), is_out_of_sight(rules, other, head.size)
  require stays_above(rules, head + tail, head.size + tail.size)
  require is_fate(rules, head + tail, :loops(found))
  claim stays_above(rules, head + other, head.size + other.size)
  claim is_fate(rules, head + other, :loops(found))

  floor = head.size + other.size
  prove every hops: Hops {
    if hops.count >= 0 {
      keeps_rest_above(rules, page_at(rules, head + other, hops.count), floor)
    }
  } by {
    stay_twins(rules, head, tail, other, hops.count)
  }

  prove every hops: Hops { lasts(rules, head + other, hops.count) } by {
    lasts_above(rules, head + other, floor, 0, hops.count)
  }

  prove every lap: Lap {
    if goes_around(rules, head + tail, lap, found) { is_to_blame(rules, head + other, found) }
  } by {
    twin_goes_around(rules, head, tail, other, lap, found)
  }
}

proof fn head_is_caught(rules: Rules, head: [Text], tail: [Text], found: Frozen<Loop>) {
  require is_out_of_sight(rules, tail, head.size), is_fate(rules, head + tail, :loops(found))
  require stays_above(rules, head + tail, head.size + tail.size)
  claim catches_all(rules, head, found)

  prove every other: Segments {
    if is_out_of_sight(rules, other.all, head.size) {
      is_fate(rules, head + other.all, :loops(found))
        and stays_above(rules, head + other.all, head.size + other.all.size)
    }
  } by {
    twin_is_caught(rules, head, tail, other.all, found)
  }
}

proof fn tail_is_caught(rules: Rules, head: [Text], tail: Segments, found: Frozen<Loop>) {
  require catches_all(rules, head, found), is_out_of_sight(rules, tail.all, head.size)
  claim is_fate(rules, head + tail.all, :loops(found))
  claim stays_above(rules, head + tail.all, head.size + tail.all.size)
}
