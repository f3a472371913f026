// What a user can rely on once a whole map has replaced the rules. Each follows from the claims in
// whole.stet.
import ./address { Page }
import ./browser { Hops, Visit, is_endless, landing, lasts, next_page }
import ./flatten { is_listed }
import ./rules { Rules, rule_for }
import ./stand_ins { names_no_stand_in, stand_in_for }
import ./trips { Segments, carried, hop, is_sent, trip }
import ./whole { WholeMap, can_replace, has_no_loop, is_the_map }

part proofs/whole_promises

// **Nobody else is redirected,** and nobody is left out.
pub proof fn redirects_the_same(rules: Rules, map: WholeMap, page: Segments) {
  require can_replace(rules, map)
  claim (rule_for(map.rows, page.all) is none) == (rule_for(rules, page.all) is none)
}

// **Under the map alone, every visitor ends exactly where the rules took them,** and no later.
pub proof fn ends_the_same(rules: Rules, map: WholeMap, visit: Visit, hops: Int) {
  require can_replace(rules, map), landing(rules, visit, hops) is not none
  claim any fewer: Hops {
    fewer.count <= hops and landing(map.rows, visit, fewer.count) == landing(rules, visit, hops)
  }

  decreases max(hops, 0)

  if rule_for(map.rows, visit.page) is some(row) {
    next = carried(visit, hop(row, visit.page))
    prove every first: Hops {
      if first.count > 0 and trip(rules, visit.page, first.count) == hop(row, visit.page) {
        lands_within(map.rows, visit, hops, landing(rules, visit, hops))
      }
    } by {
      trips.lands_by_way_of(rules, visit, first.count, hops)
      ends_the_same(rules, map, next, hops - first.count)
      lands_a_hop_later(
        map.rows,
        visit,
        next,
        hops - first.count,
        hops,
        landing(rules, visit, hops),
      )
    }
  }
}

spec fn lands_within(rows: Rules, visit: Visit, hops: Int, end: Visit?) -> Bool {
  any fewer: Hops {
    fewer.count <= hops and landing(rows, visit, fewer.count) == end
  }
}

proof fn lands_a_hop_later(
  rows: Rules,
  visit: Visit,
  next: Visit,
  left: Int,
  hops: Int,
  end: Visit?,
) {
  require rule_for(rows, visit.page) is some(row) and next == carried(visit, hop(row, visit.page))
  require end is not none, left < hops, lands_within(rows, next, left, end)
  claim lands_within(rows, visit, hops, end)

  prove every fewer: Hops {
    if fewer.count <= left and landing(rows, next, fewer.count) == end {
      lands_within(rows, visit, hops, end)
    }
  } by {
    more = Hops { count: fewer.count + 1 }
    prove landing(rows, visit, more.count) == end
  }
}

// **If no rule is circular, every redirect takes one hop. A listed address always takes at most
// one.**
pub proof fn takes_one_hop(rules: Rules, others: [Page], map: WholeMap, page: Segments) {
  require is_the_map(rules, others, map)
  require map.circular.is_empty()
    or any listed: Page { listed == page.all and is_listed(rules, others, listed) }
  claim if rule_for(map.rows, page.all) is some(row) {
    rule_for(map.rows, next_page(row, page.all)) is none
  }
}

// **If any address at all is caught in a loop, there's no map.**
pub proof fn nothing_loops(rules: Rules, others: [Page], map: WholeMap, page: [Text]) {
  require names_no_stand_in(rules), is_the_map(rules, others, map)
  claim not is_endless(rules, page)

  if rule_for(rules, page) is some(rule) {
    if not rule.from.is_prefix { return }
    rest = page[rule.from.page.size..]
    prove every hops: Hops {
      if not lasts(rules, stand_in_for(rule.from.page), hops.count) { not is_endless(rules, page) }
    } by {
      ends_like_stand_in(rules, rule.from.page, rest, hops.count)
    }
  } else {
    prove not lasts(rules, page, Hops { count: 1 }.count)
  }
}
