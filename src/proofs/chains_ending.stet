// Why `walk` always finishes. A chain's pages can start in only so many ways, so a lap closes
// within `lap_limit` hops, and from then on every page comes back. To these lemmas, a chain that
// has come to rest does a lap of one hop.
part of chains

// ## There are only so many heads

// All that `comes_back` reads of a page that's long enough.
spec fn head_of(rules: Rules, page: [Text]) -> [Text] { page[..min(page.size, rules.depth + 1)] }

// No page of the chain has any other segments.
spec fn segments(rules: Rules, start: [Text]) -> [Text] {
  start + rules.by_pattern.values().flat_map(rule => rule.to.page)
}

proof fn no_new_segments(rules: Rules, start: [Text], hops: Int) {
  claim every segment in page_at(rules, start, hops) { segments(rules, start).has(segment) }
  decreases hops

  if hops > 0 { no_new_segments(rules, start, hops - 1) }
}

// Lists every page that has at most `size` segments, all from `names`.
spec fn pages_of(names: [Text], size: Int) -> [[Text]] {
  if size <= 0 { return [[]] }
  shorter = pages_of(names, size - 1)
  [[]] + names.flat_map(name => shorter.map(rest => [name] + rest))
}

proof fn is_among_pages(names: [Text], size: Int, page: [Text]) {
  require page.size <= size, every segment in page { names.has(segment) }
  claim pages_of(names, size).has(page)
  decreases size

  if page.size > 0 {
    is_among_pages(names, size - 1, page[1..])
    prove page == [page[0]] + page[1..]
    prove pages_of(names, size - 1).map(rest => [page[0]] + rest).has(page)
  } else {
    prove pages_of(names, size)[0] == page
  }
}

spec fn all_heads(rules: Rules, start: [Text]) -> [[Text]] {
  pages_of(segments(rules, start), rules.depth + 1)
}

// ## So a lap closes

// How many hops a chain can take without closing a lap, if it has only this many heads to choose
// from, and can't get more than `height` segments shorter.
spec fn hop_limit(heads: Int, height: Int, depth: Int) -> Int {
  claim result >= 0
  decreases (max(heads, 0), max(height + 1, 0))

  if heads <= 0 or height < 0 { return 0 }
  1 + hop_limit(heads - 1, depth, depth) + hop_limit(heads, height - 1, depth)
}

spec fn lap_limit(rules: Rules, start: [Text]) -> Int {
  opaque

  claim result >= 0

  hop_limit(all_heads(rules, start).size, start.size, rules.depth)
}

spec fn has_lap_by(rules: Rules, start: [Text], last: Int) -> Bool {
  any lap: Lap { closes(rules, start, lap) and lap.first + lap.size <= last }
}

// Soon after hop `first`, either a page is shorter, and there's less height left, or its head comes
// back, which closes a lap, or else the chain has one head fewer to choose from.
proof fn lap_closes(
  rules: Rules,
  start: [Text],
  first: Int,
  last: Int,
  heads: [[Text]],
  height: Int,
) {
  require first >= 0, last >= first + hop_limit(heads.size, height, rules.depth)
  require every at in first..=last {
    heads.has(head_of(rules, page_at(rules, start, at)))
      and page_at(rules, start, at).size >= page_at(rules, start, first).size - height
  }

  claim has_lap_by(rules, start, last)
  decreases (heads.size, max(height + 1, 0))

  page = page_at(rules, start, first)
  head = head_of(rules, page)
  soon = first + 1 + hop_limit(heads.size - 1, rules.depth, rules.depth)
  prove every at in first..=soon {
    if page_at(rules, start, at).size < page.size { has_lap_by(rules, start, last) }
  } by {
    lap_closes(rules, start, at, last, heads, height - 1)
  }

  if stays_as_long(rules, start, first, soon) {
    prove every at in first + 1..=soon {
      if head_of(rules, page_at(rules, start, at)) == head { has_lap_by(rules, start, last) }
    } by {
      prove closes(rules, start, Lap { first, size: at - first })
    }

    if not has_lap_by(rules, start, last) and heads.find(head) is some(used) {
      lap_closes(rules, start, first + 1, soon, heads.without(used), rules.depth)
    }
  }
}

proof fn lap_closes_in_time(rules: Rules, start: [Text]) {
  claim has_lap_by(rules, start, lap_limit(rules, start))

  last = lap_limit(rules, start)
  prove every at in 0..=last {
    all_heads(rules, start).has(head_of(rules, page_at(rules, start, at)))
  } by {
    no_new_segments(rules, start, at)
    is_among_pages(
      segments(rules, start),
      rules.depth + 1,
      head_of(rules, page_at(rules, start, at)),
    )
  }

  lap_closes(rules, start, 0, last, all_heads(rules, start), start.size)
}

// ## So patience stops doubling

spec fn has_not_come_back(rules: Rules, start: [Text], mark: Int, last: Int) -> Bool {
  every at in mark + 1..=last {
    not comes_back(page_at(rules, start, mark), page_at(rules, start, at), rules.depth)
  }
}

// A mark that's late enough comes back soon enough.
proof fn patience_is_limited(rules: Rules, start: [Text], mark: Int, last: Int) {
  require has_not_come_back(rules, start, mark, last)
  claim mark < lap_limit(rules, start) or last - mark < lap_limit(rules, start)

  lap_closes_in_time(rules, start)
  prove every lap: Lap {
    if closes(rules, start, lap) and lap.first <= mark { last - mark < lap.size }
  } by {
    lap_recurs(rules, start, lap, mark)
  }
}
