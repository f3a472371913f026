// Why a chain that `repeats` does the same lap forever.
part of chains

spec fn comes_back(mark: [Text], page: [Text], depth: Int) -> Bool {
  page == mark or (0 <= depth < mark.size <= page.size and page[..depth] == mark[..depth])
}

// From hop `first` to hop `last`, no page is shorter than the first.
spec fn stays_as_long(rules: Rules, start: [Text], first: Int, last: Int) -> Bool {
  every at in first..=last {
    page_at(rules, start, at).size >= page_at(rules, start, first).size
  }
}

// This is what `walk` looks for.
spec fn closes(rules: Rules, start: [Text], lap: Lap) -> Bool {
  last = lap.first + lap.size
  lap.first >= 0
    and lap.size > 0
    and stays_as_long(rules, start, lap.first, last)
    and comes_back(page_at(rules, start, lap.first), page_at(rules, start, last), rules.depth)
}

spec fn gets_longer(rules: Rules, start: [Text], lap: Lap) -> Bool {
  page_at(rules, start, lap.first + lap.size).size > page_at(rules, start, lap.first).size
}

// The pages are the same but for their tails, which are too deep for any rule to look at.
spec fn differ_by(page: [Text], later: [Text], tail: [Text], other: [Text], depth: Int) -> Bool {
  size = page.size - tail.size
  0 <= depth <= size and page == page[..size] + tail and later == page[..size] + other
}

// A hop that leaves room for the tail doesn't touch it, so it does the same with any other tail.
proof fn same_hop(rules: Rules, page: [Text], later: [Text], tail: [Text], other: [Text]) {
  require tail.size > 0, other.size > 0, differ_by(page, later, tail, other, rules.depth)
  claim rule_for(rules, later) == rule_for(rules, page)
  claim if step(rules, page).size >= rules.depth + tail.size {
    differ_by(step(rules, page), step(rules, later), tail, other, rules.depth)
  }
}

// Each lap of a chain that changes its tail changes it in the same way.
proof fn tails_recur(rules: Rules, start: [Text], lap: Lap, tail: [Text], other: [Text], at: Int) {
  require closes(rules, start, lap), at >= lap.first, 0 < tail.size <= other.size
  require page_at(rules, start, lap.first).size == rules.depth + tail.size
  require differ_by(
    page_at(rules, start, lap.first),
    page_at(rules, start, lap.first + lap.size),
    tail,
    other,
    rules.depth,
  )
  claim differ_by(
    page_at(rules, start, at),
    page_at(rules, start, at + lap.size),
    tail,
    other,
    rules.depth,
  )
  decreases at

  if at > lap.first {
    tails_recur(rules, start, lap, tail, other, at - 1)
    if at > lap.first + lap.size { tails_recur(rules, start, lap, tail, other, at - lap.size) }
    same_hop(
      rules,
      page_at(rules, start, at - 1),
      page_at(rules, start, at - 1 + lap.size),
      tail,
      other,
    )
  }
}

// Once a lap has closed, each page comes back a lap later.
proof fn lap_recurs(rules: Rules, start: [Text], lap: Lap, at: Int) {
  require closes(rules, start, lap), at >= lap.first
  claim comes_back(page_at(rules, start, at), page_at(rules, start, at + lap.size), rules.depth)
  claim recurs(
    rules,
    page_at(rules, start, at),
    page_at(rules, start, at + lap.size),
    gets_longer(rules, start, lap),
  )

  first = page_at(rules, start, lap.first)
  last = page_at(rules, start, lap.first + lap.size)
  if first != last {
    tail = first[rules.depth..]
    other = last[rules.depth..]
    tails_recur(rules, start, lap, tail, other, lap.first + lap.size)

    // The last page ends in both tails, so if they were the same size, it would be the first page.
    prove other.size > tail.size
    tails_recur(rules, start, lap, tail, other, at)
    same_hop(rules, page_at(rules, start, at), page_at(rules, start, at + lap.size), tail, other)
  }
}

proof fn lap_lasts(rules: Rules, start: [Text], lap: Lap, at: Int, hops: Int) {
  require closes(rules, start, lap), at >= lap.first
  require every each in lap.first..lap.first + lap.size { line_at(rules, start, each) is not none }
  claim line_at(rules, start, at) is not none
  claim lasts(rules, page_at(rules, start, at), hops)
  decreases (max(hops, 0), at)

  if at >= lap.first + lap.size {
    lap_lasts(rules, start, lap, at - lap.size, 0)
    lap_recurs(rules, start, lap, at - lap.size)
  }

  if hops > 0 { lap_lasts(rules, start, lap, at + 1, hops - 1) }
}

// The page where a lap closes is caught in a loop of that lap's rules.
proof fn lap_is_loop(rules: Rules, start: [Text], lap: Lap, found: Loop) {
  require closes(rules, start, lap), found.grows == gets_longer(rules, start, lap)
  require every at in lap.first..lap.first + lap.size {
    line_at(rules, start, at) is some(line) and found.lines.has(line)
  }

  require every line in found.lines {
    any at in lap.first..lap.first + lap.size { line_at(rules, start, at) == line }
  }

  claim is_endless(rules, page_at(rules, start, lap.first + lap.size))
  claim is_to_blame(rules, page_at(rules, start, lap.first + lap.size), found)

  last = lap.first + lap.size
  page = page_at(rules, start, last)
  prove every hops: Hops { lasts(rules, page, hops.count) } by {
    lap_lasts(rules, start, lap, last, hops.count)
  }

  prove every at in 0..lap.size {
    line_at(rules, page, at) == line_at(rules, start, lap.first + at)
  } by {
    browser.hops_add_up(rules, start, last, at)
    lap_recurs(rules, start, lap, lap.first + at)
  }

  prove every hops: Hops {
    if hops.count >= 0 {
      recurs(
        rules,
        page_at(rules, page, hops.count),
        page_at(rules, page, hops.count + lap.size),
        found.grows,
      )
    }
  } by {
    lap_recurs(rules, start, lap, last + hops.count)
  }

  prove goes_around(rules, page, Lap { first: 0, size: lap.size }, found)
}

// A lap that makes the page longer can't have a fixed target, since that would start it afresh.
proof fn lap_keeps_rest(rules: Rules, start: [Text], lap: Lap, at: Int) {
  require closes(rules, start, lap), gets_longer(rules, start, lap), at >= lap.first
  require every each in lap.first..lap.first + lap.size { line_at(rules, start, each) is not none }
  claim keeps_rest_above(rules, page_at(rules, start, at), page_at(rules, start, lap.first).size)
  decreases at

  lap_recurs(rules, start, lap, at + 1)
  if at >= lap.first + lap.size {
    lap_keeps_rest(rules, start, lap, at - lap.size)
    lap_recurs(rules, start, lap, at - lap.size)
  }
}

proof fn lap_stays_above(rules: Rules, start: [Text], lap: Lap) {
  require closes(rules, start, lap), gets_longer(rules, start, lap)
  require every each in lap.first..lap.first + lap.size { line_at(rules, start, each) is not none }
  claim stays_above(
    rules,
    page_at(rules, start, lap.first + lap.size),
    page_at(rules, start, lap.first).size,
  )

  last = lap.first + lap.size
  floor = page_at(rules, start, lap.first).size
  prove every hops: Hops {
    if hops.count >= 0 {
      keeps_rest_above(rules, page_at(rules, page_at(rules, start, last), hops.count), floor)
    }
  } by {
    browser.hops_add_up(rules, start, last, hops.count)
    lap_keeps_rest(rules, start, lap, last + hops.count)
  }
}
