// What a browser does with the original rules, a hop at a time. The claims about chains are stated
// in these terms.
import ./rules { Rule, Rules, rule_for }

pub spec data Visit { page: [Text], query: Text?, fragment: Text? }
pub spec data Hops { count: Int }

pub spec fn next_page(rule: Rule, page: [Text]) -> [Text] {
  if rule.keeps_rest and rule.from.page.size <= page.size {
    rule.to.page + page[rule.from.page.size..]
  } else {
    rule.to.page
  }
}

// Returns where the visitor comes to rest, if that takes exactly this many hops.
pub spec fn landing(rules: Rules, visit: Visit, hops: Int) -> Visit? {
  rule = rule_for(rules, visit.page) else return if hops == 0 { visit } else { none }
  if hops <= 0 { return none }
  next = Visit {
    page: next_page(rule, visit.page),
    query: rule.to.query else visit.query,
    fragment: rule.to.fragment else visit.fragment,
  }

  landing(rules, next, hops - 1)
}

// Returns true if the visitor is redirected at least this many times.
pub spec fn lasts(rules: Rules, page: [Text], hops: Int) -> Bool {
  hops <= 0
    or (rule_for(rules, page) is some(rule) and lasts(rules, next_page(rule, page), hops - 1))
}

pub spec fn is_endless(rules: Rules, page: [Text]) -> Bool {
  every hops: Hops { lasts(rules, page, hops.count) }
}

// A visitor whom no rule redirects stays put.
pub spec fn step(rules: Rules, page: [Text]) -> [Text] {
  if rule_for(rules, page) is some(rule) { next_page(rule, page) } else { page }
}

// Returns where the visitor is after this many hops.
pub spec fn page_at(rules: Rules, start: [Text], hops: Int) -> [Text] {
  if hops <= 0 { start } else { step(rules, page_at(rules, start, hops - 1)) }
}

// Returns the line of the rule that redirects the visitor after this many hops.
pub spec fn line_at(rules: Rules, start: [Text], hops: Int) -> Int? {
  if rule_for(rules, page_at(rules, start, hops)) is some(rule) { some(rule.line) } else { none }
}

pub proof fn hops_add_up(rules: Rules, start: [Text], first: Int, more: Int) {
  require first >= 0, more >= 0
  claim page_at(rules, page_at(rules, start, first), more) == page_at(rules, start, first + more)
  decreases more

  if more > 0 { hops_add_up(rules, start, first, more - 1) }
}

pub proof fn landing_ends(rules: Rules, visit: Visit, hops: Int) {
  claim if landing(rules, visit, hops) is some(end) {
    rule_for(rules, end.page) is none and not lasts(rules, visit.page, hops + 1)
  }
}

pub spec fn ends_at(rules: Rules, page: [Text], end: [Text]) -> Bool {
  opaque
  any hops: Hops {
    landing(rules, Visit { page, query: none, fragment: none }, hops.count) is some(last)
      and last.page == end
  }
}

pub proof fn lands_once(rules: Rules, visit: Visit, hops: Int, other: Int) {
  require landing(rules, visit, hops) is not none, landing(rules, visit, other) is not none
  claim hops == other
}
