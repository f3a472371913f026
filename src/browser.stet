// What a browser does with the original rules, a hop at a time. The claims about chains are stated
// in these terms.
import ./rules { Rule, Rules, rule_for }

pub spec data Visit { page: [Text], query: Text?, fragment: Text? }
pub spec data Hops { count: Int }

pub spec fn next_page(rule: Rule, page: [Text]) -> [Text] {
  if rule.keeps_rest and rule.from.page.size <= page.size {
    rule.to.page + page[rule.from.page.size..]
  } else {
    rule.to.page
  }
}

// Returns where the visitor comes to rest, if that takes exactly this many hops.
pub spec fn landing(rules: Rules, visit: Visit, hops: Int) -> Visit? {
  rule = rule_for(rules, visit.page) else return if hops == 0 { visit } else { none }
  if hops <= 0 { return none }
  next = Visit {
    page: next_page(rule, visit.page),
    query: rule.to.query else visit.query,
    fragment: rule.to.fragment else visit.fragment,
  }

  landing(rules, next, hops - 1)
}

// Returns true if the visitor is redirected at least this many times.
pub spec fn lasts(rules: Rules, page: [Text], hops: Int) -> Bool {
  hops <= 0
    or (rule_for(rules, page) is some(rule) and lasts(rules, next_page(rule, page), hops - 1))
}

pub spec fn is_endless(rules: Rules, page: [Text]) -> Bool {
  every hops: Hops { lasts(rules, page, hops.count) }
}

pub proof fn landing_ends(rules: Rules, visit: Visit, hops: Int) {
  claim if landing(rules, visit, hops) is some(end) {
    rule_for(rules, end.page) is none and not lasts(rules, visit.page, hops + 1)
  }
}
