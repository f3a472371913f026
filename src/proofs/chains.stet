part of chains

spec fn is_hop(rules: Rules, hop: Hop) -> Bool {
  rule_for(rules, hop.from) is some(rule)
    and hop.line == rule.line
    and hop.keeps_rest == rule.keeps_rest
    and hop.to.page == next_page(rule, hop.from)
    and hop.to.query == rule.to.query
    and hop.to.fragment == rule.to.fragment
}

spec fn page_after(start: [Text], trail: [Hop], hops: Int) -> [Text] {
  if 0 < hops <= trail.size { trail[hops - 1].to.page } else { start }
}

spec fn is_trail(rules: Rules, start: [Text], trail: [Hop]) -> Bool {
  every at in 0..trail.size {
    is_hop(rules, trail[at]) and trail[at].from == page_after(start, trail, at)
  }
}

spec fn are_fates(rules: Rules, known: Map<Page, Fate>) -> Bool {
  every page, fate in known { is_fate(rules, page, fate) }
}

spec fn is_stop(rules: Rules, page: [Text], stop: Stop) -> Bool {
  is_fate(rules, page, stop.fate)
    and if stop.floor is some(floor) { stays_above(rules, page, floor) } else { true }
}
