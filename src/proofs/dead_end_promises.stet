// Why a prefix's own address never ends at a missing page alone.
part of dead_end_promises

// An exact rule's address ends there too, or the stand-in does, or the page is the index of the
// folder where the stand-in ends.
spec fn has_company(rules: Rules, folder: [Text], end: [Text]) -> Bool {
  (any pattern, _ in rules.by_pattern {
    not pattern.is_prefix and ends_at(rules, pattern.page, end)
  })
    or (ends_at(rules, stand_in_for(folder), end) and not stands_for_folder(end))
    or (end.last() == ""
      and ends_at(rules, stand_in_for(folder), stand_in_for(end[..end.size - 1])))
}

// A prefix's own address and its stand-in meet the same rules, until one of those is exact or has a
// fixed target.
proof fn keeps_company(rules: Rules, folder: [Text], hops: Int, end: [Text]) {
  require names_no_stand_in(rules), lands_at(rules, folder + [""], hops, end)
  claim has_company(rules, folder, end)
  decreases max(hops, 0)

  own = folder + [""]
  stand_in = stand_in_for(folder)
  if rule_for(rules, own) is some(rule) {
    if not rule.from.is_prefix { return }
    prove rule_for(rules, stand_in) == rule
    lands_later(rules, own, hops, end)
    if rule.keeps_rest {
      next = rule.to.page + folder[rule.from.page.size..]
      prove step(rules, own) == next + [""] and step(rules, stand_in) == stand_in_for(next)
      keeps_company(rules, next, hops - 1, end)
      ends_alike(rules, stand_in, end)
    } else {
      stays_one_page(rules, rule.to.page, hops - 1, end)
    }
  } else {
    prove rule_for(rules, stand_in) is none
  }
}

// Each kind of company is a dead end of its own.
proof fn company_breaks(input: Input, rules: Rules, prefix: Pattern, page: Page, end: Page) {
  require rules.by_pattern.has(prefix), prefix.is_prefix, page == own_address_of(prefix)
  require is_stranded(input, rules, page, end), not is_in_use(input.live, rules, folder_of(end))
  require has_company(rules, prefix.page, end)
  claim is_broken(input, rules)

  stand_in: Page = stand_in_for(prefix.page)
  prove is_stand_in(rules, stand_in) and not is_implied(input, rules, stand_in)
  if ends_at(rules, stand_in, end) and not stands_for_folder(end) {
    prove every other: Page {
      if ends_at(rules, stand_in, other) { other == end }
    } by {
      ends_once(rules, stand_in, end, other)
    }

    prove is_stranded(input, rules, stand_in, end)
  } else if end.last() == "" and ends_at(rules, stand_in, stand_in_for(end[..end.size - 1])) {
    // The page has no entry, but its folder does.
    in_folder: Page = stand_in_for(end[..end.size - 1])
    prove ends_in_unused_folder(input, rules, stand_in, in_folder)
  } else {
    prove every pattern, _ in rules.by_pattern {
      if not pattern.is_prefix and ends_at(rules, pattern.page, end) {
        is_stranded(input, rules, pattern.page, end) and not is_implied(input, rules, pattern.page)
      }
    }
  }
}

// ## Where chains end

spec fn lands_at(rules: Rules, page: [Text], hops: Int, end: [Text]) -> Bool {
  landing(rules, Visit { page, query: none, fragment: none }, hops) is some(last)
    and last.page == end
}

proof fn ends_once(rules: Rules, page: [Text], end: [Text], other: [Text]) {
  require ends_at(rules, page, end), ends_at(rules, page, other)
  claim end == other

  prove every first: Hops {
    every second: Hops {
      if lands_at(rules, page, first.count, end) and lands_at(rules, page, second.count, other) {
        end == other
      }
    }
  } by {
    browser.lands_once(
      rules,
      Visit { page, query: none, fragment: none },
      first.count,
      second.count,
    )
  }
}

proof fn stays_one_page(rules: Rules, page: [Text], hops: Int, end: [Text]) {
  require names_no_stand_in(rules), not stands_for_folder(page), lands_at(rules, page, hops, end)
  claim not stands_for_folder(end)
  decreases max(hops, 0)

  if rule_for(rules, page) is not none {
    lands_later(rules, page, hops, end)
    stays_one_page(rules, step(rules, page), hops - 1, end)
  }
}

proof fn ends_alike(rules: Rules, page: [Text], end: [Text]) {
  require rule_for(rules, page) is not none
  claim if ends_at(rules, step(rules, page), end) { ends_at(rules, page, end) }

  prove every hops: Hops {
    if lands_at(rules, step(rules, page), hops.count, end) { ends_at(rules, page, end) }
  } by {
    lands_later(rules, page, hops.count + 1, end)
  }
}

proof fn lands_later(rules: Rules, page: [Text], hops: Int, end: [Text]) {
  require rule_for(rules, page) is not none
  claim lands_at(rules, page, hops, end)
    == (hops > 0 and lands_at(rules, step(rules, page), hops - 1, end))

  if rule_for(rules, page) is some(rule) {
    next = Visit { page: step(rules, page), query: none, fragment: none }
    only_page_counts(
      rules,
      next,
      Visit { ..next, query: rule.to.query, fragment: rule.to.fragment },
      hops - 1,
    )
  }
}

proof fn only_page_counts(rules: Rules, visit: Visit, other: Visit, hops: Int) {
  require visit.page == other.page
  claim landing(rules, visit, hops)?.page == landing(rules, other, hops)?.page
}
