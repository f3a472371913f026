// Why what's known of a page's chain is also known one hop earlier.
part of trails

// A page that leads into a loop does the same lap, one hop later.
proof fn blame_leads_back(rules: Rules, page: [Text], found: Loop) {
  require is_to_blame(rules, step(rules, page), found)
  claim is_to_blame(rules, page, found)

  next = step(rules, page)
  prove every lap: Lap {
    if goes_around(rules, next, lap, found) { is_to_blame(rules, page, found) }
  } by {
    lap_leads_back(rules, page, lap, found)
  }
}

proof fn lap_leads_back(rules: Rules, page: [Text], lap: Lap, found: Loop) {
  require goes_around(rules, step(rules, page), lap, found)
  claim goes_around(rules, page, Lap { first: lap.first + 1, size: lap.size }, found)

  next = step(rules, page)
  prove every at in lap.first..lap.first + lap.size {
    line_at(rules, next, at) == line_at(rules, page, at + 1)
  } by {
    browser.hops_add_up(rules, page, 1, at)
  }

  prove every hops: Hops {
    if hops.count > lap.first {
      recurs(
        rules,
        page_at(rules, page, hops.count),
        page_at(rules, page, hops.count + lap.size),
        found.grows,
      )
    }
  } by {
    before = Hops { count: hops.count - 1 }
    browser.hops_add_up(rules, page, 1, before.count)
    browser.hops_add_up(rules, page, 1, before.count + lap.size)
  }
}

proof fn floor_leads_back(rules: Rules, page: [Text], floor: Int) {
  require stays_above(rules, step(rules, page), floor), keeps_rest_above(rules, page, 0)
  claim stays_above(rules, page, min(floor, page.size))

  prove every hops: Hops {
    if hops.count > 0 {
      keeps_rest_above(rules, page_at(rules, page, hops.count), floor)
    }
  } by {
    before = Hops { count: hops.count - 1 }
    browser.hops_add_up(rules, page, 1, before.count)
  }
}
