// Finds what's wrong with a redirect map.
import ./address { Address, Page }
import ./chains { Loop, Outcome }
import ./rules { Rule, Rules, redirected }

// Returns the addresses that each loop catches.
pub fn loops(outcomes: [Outcome]) -> Map<Frozen<Loop>, List<Page>> {
  // **Every address that's caught is reported,** and no other.
  claim every outcome in outcomes {
    if outcome.fate is :loops(found) {
      result.get(found) is some(pages) and pages.has(outcome.page)
    }
  }

  claim every _, pages in result {
    every page in pages {
      outcomes.any(outcome => outcome.page == page and outcome.fate is :loops(_))
    }
  }

  var caught = Map<Frozen<Loop>, List<Page>>()
  for outcome in outcomes {
    if outcome.fate is :loops(found) { caught.get_or_insert(found, []).push(outcome.page) }
  }

  caught
}

// What's known about which pages exist.
pub data Site { live: Set<Page>, hosts: Set<Text> }

// A host is the site's own if it has a live page or a rule. Nothing is known about the others.
pub fn Site.new(home: Page, live: [Page], rules: Rules) -> Site {
  var hosts = Set.of(live.map(page => address.host(page)))
  hosts.add(address.host(home))
  for pattern, _ in rules.by_pattern { hosts.add(address.host(pattern.page)) }
  Site { live: Set.of(live), hosts }
}

pub fn Site.owns(self, page: Page) -> Bool { @hosts.has(address.host(page)) }

// Returns the addresses that end at each missing page.
pub fn dead_ends(outcomes: [Outcome], site: Site) -> Map<Page, List<Page>> {
  claim every outcome in outcomes {
    if outcome.fate is :ends(target, _)
        and site.owns(target.page)
        and not site.live.has(target.page) {
      result.get(target.page) is some(pages) and pages.has(outcome.page)
    }
  }

  claim every end, _ in result { not site.live.has(end) }

  var stranded = Map<Page, List<Page>>()
  for outcome in outcomes {
    if outcome.fate is :ends(target, _)
        and site.owns(target.page)
        and not site.live.has(target.page) {
      stranded.get_or_insert(target.page, []).push(outcome.page)
    }
  }

  stranded
}

// Follows the addresses under each prefix that nobody listed, so that an exact rule for the
// prefix's own address can't hide a loop or a dead end. A page named * stands for them, since no
// input can name one. If it's still there at the end, each address has its own end, and nothing can
// be said.
pub fn unlisted_outcomes(rules: Rules) -> List<Outcome> {
  stand_ins = rules.by_pattern.filter_map((pattern, _) => {
    if pattern.is_prefix { some(pattern.page + ["*"]) } else { none }
  })

  chains.follow_all(rules, stand_ins)
    .filter(outcome => not (outcome.fate is :ends(target, _) and target.page.last() == "*"))
}

pub fn query_losers(rules: Rules) -> List<Rule> {
  // A rule that isn't reported passes on every visitor's query.
  claim every _, rule in rules.by_pattern {
    result.has(rule)
      or every visitor: Address { redirected(visitor, rule.to).query == visitor.query }
  }

  claim every rule in result { rule.to.query is not none }

  rules.by_pattern.values().filter(rule => rule.loses_query())
}

pub data Overruled { loser: Rule, winner: Rule }

// Returns the rules that never apply, because an earlier one sends the same addresses elsewhere.
pub fn overruled(written: [Rule], rules: Rules) -> List<Overruled> {
  written
    .map(loser => Overruled { loser, winner: rules.by_pattern[loser.from] })
    .filter(
      pair => pair.loser.to != pair.winner.to or pair.loser.keeps_rest != pair.winner.keeps_rest
    )
}
