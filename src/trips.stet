// What it means to take a visitor part or all of the way along a chain in one hop. The claims about
// a whole map are stated in these terms.
import ./address { Address }
import ./browser { Hops, Visit, landing, next_page }
import ./chains { is_shortcut }
import ./rules { Rule, Rules, rule_for }

// Unlike a Page, this can have any size.
pub spec data Segments { all: [Text] }

pub spec fn visit_to(address: Address) -> Visit {
  Visit { page: address.page, query: address.query, fragment: address.fragment }
}

pub spec fn bare(page: [Text]) -> Visit { Visit { page, query: none, fragment: none } }

// Returns the target that one rule gives a page.
pub spec fn hop(rule: Rule, page: [Text]) -> Visit {
  Visit { page: next_page(rule, page), query: rule.to.query, fragment: rule.to.fragment }
}

// The earlier query and fragment are carried along, unless the later target has its own.
pub spec fn carried(earlier: Visit, later: Visit) -> Visit {
  Visit {
    page: later.page,
    query: later.query else earlier.query,
    fragment: later.fragment else earlier.fragment,
  }
}

// Returns one target that does what a chain's first hops do, if it has that many.
pub spec fn trip(rules: Rules, page: [Text], hops: Int) -> Visit? {
  if hops <= 0 { return bare(page) }
  rule = try rule_for(rules, page)
  carried(hop(rule, page), try trip(rules, next_page(rule, page), hops - 1))
}

// The target is at least one hop along the page's chain. It's the end, unless the trip `may_stop`.
pub spec fn is_sent(rules: Rules, may_stop: Bool, page: [Text], target: Visit) -> Bool {
  opaque
  (any hops: Hops { hops.count > 0 and trip(rules, page, hops.count) == target })
    and (may_stop or rule_for(rules, target.page) is none)
}

// The same, but the target may be the page itself.
pub spec fn is_sent_or_stays(rules: Rules, may_stop: Bool, page: [Text], target: Visit) -> Bool {
  is_sent(rules, may_stop, page, target)
    or (target == bare(page) and (may_stop or rule_for(rules, page) is none))
}

pub proof fn one_hop_earlier(rules: Rules, may_stop: Bool, page: [Text], rule: Rule, later: Visit) {
  require rule_for(rules, page) == rule
  require is_sent_or_stays(rules, may_stop, next_page(rule, page), later)
  claim is_sent(rules, may_stop, page, carried(hop(rule, page), later))

  target = carried(hop(rule, page), later)
  prove every hops: Hops {
    if hops.count >= 0 and trip(rules, next_page(rule, page), hops.count) == later {
      is_sent(rules, may_stop, page, target)
    }
  } by {
    longer = Hops { count: hops.count + 1 }
    prove trip(rules, page, longer.count) == target
  }

  prove trip(rules, next_page(rule, page), Hops { count: 0 }.count) == bare(next_page(rule, page))
}

// A chain passes through the target of each of its trips.
pub proof fn lands_by_way_of(rules: Rules, visit: Visit, first: Int, hops: Int) {
  require first >= 0
  claim if trip(rules, visit.page, first) is some(target) {
    landing(rules, visit, hops) == landing(rules, carried(visit, target), hops - first)
  }

  decreases first

  if first > 0 and rule_for(rules, visit.page) is some(rule) {
    lands_by_way_of(rules, carried(visit, hop(rule, visit.page)), first - 1, hops - 1)
  }
}

proof fn landing_is_a_trip(rules: Rules, visit: Visit, hops: Int) {
  claim if landing(rules, visit, hops) is some(end) {
    hops >= 0 and trip(rules, visit.page, hops) is some(target) and end == carried(visit, target)
  }

  decreases max(hops, 0)

  if hops > 0 and rule_for(rules, visit.page) is some(rule) {
    landing_is_a_trip(rules, carried(visit, hop(rule, visit.page)), hops - 1)
  }
}

pub proof fn shortcut_is_sent(rules: Rules, may_stop: Bool, page: [Text], end: Address, hops: Int) {
  require is_shortcut(rules, page, end, hops)
  claim is_sent_or_stays(rules, may_stop, page, visit_to(end))
  claim if hops != 0 { is_sent(rules, may_stop, page, visit_to(end)) }

  chains.shortcut_ends(rules, page, end, hops)
  landing_is_a_trip(rules, bare(page), hops)
}
