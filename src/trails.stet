// A *trail* is the hops that were followed along a chain, until its fate was plain. Going back over
// it gives a verdict on each page that it passed.
import ./address { Address, Page }
import ./browser { Hops, line_at, next_page, page_at, step }
import ./chains { Fate, Lap, Loop, goes_around, is_fate, is_to_blame, recurs }
import ./rules { Rules, redirected, rule_for }

part proofs/trails

pub data Hop {
  from: Page,
  to: Address,
  line: Int,
  keeps_rest: Bool,
  is_first_use: Bool,  // No earlier hop of the trail used this rule.
}

pub spec fn is_hop(rules: Rules, hop: Hop) -> Bool {
  rule_for(rules, hop.from) is some(rule)
    and hop.line == rule.line
    and hop.keeps_rest == rule.keeps_rest
    and hop.to.page == next_page(rule, hop.from)
    and hop.to.query == rule.to.query
    and hop.to.fragment == rule.to.fragment
}

pub spec fn page_after(start: [Text], trail: [Hop], hops: Int) -> [Text] {
  if 0 < hops <= trail.size { trail[hops - 1].to.page } else { start }
}

pub spec fn is_trail(rules: Rules, start: [Text], trail: [Hop]) -> Bool {
  every at in 0..trail.size {
    is_hop(rules, trail[at]) and trail[at].from == page_after(start, trail, at)
  }
}

// What's known of the chain from one page.
pub data Verdict {
  fate: Fate,

  // Only a growing loop that keeps the rest at every hop has this. From here on, none of its pages
  // has fewer segments.
  floor: Int? = none,
}

pub spec fn is_verdict(rules: Rules, page: [Text], verdict: Verdict) -> Bool {
  is_fate(rules, page, verdict.fate)
    and if verdict.floor is some(floor) { stays_above(rules, page, floor) } else { true }
}

// Every hop from this page keeps the rest, forever, and no page has fewer segments than `floor`.
pub spec fn stays_above(rules: Rules, page: [Text], floor: Int) -> Bool {
  opaque
  every hops: Hops {
    if hops.count >= 0 {
      keeps_rest_above(rules, page_at(rules, page, hops.count), floor)
    }
  }
}

pub spec fn keeps_rest_above(rules: Rules, page: [Text], floor: Int) -> Bool {
  page.size >= floor and rule_for(rules, page) is some(rule) and rule.keeps_rest
}

// Returns the verdict on the page that a hop is from, given the one on the page that it goes to.
pub fn verdict_before(rules: ProofOnly<Rules>, hop: Hop, take later: Verdict) -> Verdict {
  proved require is_hop(rules, hop), is_verdict(rules, hop.to.page, later)
  claim is_verdict(rules, hop.from, result)

  var floor: Int? = none
  if hop.keeps_rest and later.floor is some(size) {
    proof floor_leads_back(rules, hop.from, size)
    floor = min(size, hop.from.size)
  }

  Verdict { fate: fate_before(hop, take later.fate), floor }
}

fn fate_before(hop: Hop, take later: Fate) -> Fate {
  claim every rules: Rules {
    if is_hop(rules, hop) and is_fate(rules, hop.to.page, old later) {
      is_fate(rules, hop.from, result)
    }
  }

  prove every rules: Rules {
    if is_hop(rules, hop) and later is :loops(found) and is_to_blame(rules, hop.to.page, found) {
      is_to_blame(rules, hop.from, found)
    }
  } by {
    if later is :loops(found) { blame_leads_back(rules, hop.from, found) }
  }

  match take later {
    :ends(target, hops) => :ends(redirected(hop.to, target), hops + 1)
    :loops(found) => :loops(found)
  }
}
