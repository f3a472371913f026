// Finds what's wrong with a redirect map.
import ./address { Address, Page, host_of }
import ./chains { Loop, Outcome }
import ./rules { Rule, Rules, redirected, rule_for }

// Returns the addresses that each loop catches.
pub fn loops(outcomes: [Outcome]) -> Map<Frozen<Loop>, List<Page>> {
  // **Every address that's caught is reported,** and no other.
  claim every outcome in outcomes {
    if outcome.fate is :loops(found) {
      result.get(found) is some(pages) and pages.has(outcome.page)
    }
  }

  claim every found, pages in result {
    not pages.is_empty()
      and every page in pages { outcomes.has(Outcome { page, fate: :loops(found) }) }
  }

  var caught = Map<Frozen<Loop>, List<Page>>()
  for outcome in outcomes {
    if outcome.fate is :loops(found) { caught.get_or_insert(found, []).push(outcome.page) }
  }

  caught
}

// What's known about which pages exist.
pub data Site { live: Set<Page>, hosts: Set<Text> }

// A host is the site's own if it has a live page or a rule. Nothing is known about the others.
pub spec fn is_own_host(home: [Text], live: [Page], rules: Rules, host: [u8]) -> Bool {
  host == host_of(home)
    or any page in live { host == host_of(page) }
    or any pattern, _ in rules.by_pattern { host == host_of(pattern.page) }
}

pub fn Site.new(home: Page, live: [Page], rules: Rules) -> Site {
  claim every page: Page { result.live.has(page) == live.has(page) }
  claim every page: Page {
    result.hosts.has(host_of(page)) == is_own_host(home, live, rules, host_of(page))
  }

  hosts = [address.host(home)]
    + live.map(page => address.host(page))
    + rules.by_pattern.map((pattern, _) => address.host(pattern.page))
  Site { live: Set.of(live), hosts: Set.of(hosts) }
}

pub fn Site.owns(self, page: Page) -> Bool { @hosts.has(address.host(page)) }

spec fn is_missing(site: Site, page: Page) -> Bool {
  site.hosts.has(host_of(page)) and not site.live.has(page)
}

// Returns the addresses that end at each missing page.
pub fn dead_ends(outcomes: [Outcome], site: Site) -> Map<Page, List<Page>> {
  claim every outcome in outcomes {
    if outcome.fate is :ends(target, _) and is_missing(site, target.page) {
      result.get(target.page) is some(pages) and pages.has(outcome.page)
    }
  }

  // **There are no false alarms.** The page is missing from the site, and each address ends there.
  claim every end, pages in result {
    is_missing(site, end) and not pages.is_empty() and every page in pages {
      any outcome in outcomes {
        outcome.page == page and outcome.fate is :ends(target, _) and target.page == end
      }
    }
  }

  var stranded = Map<Page, List<Page>>()
  for outcome in outcomes {
    if outcome.fate is :ends(target, _)
        and site.owns(target.page)
        and not site.live.has(target.page) {
      stranded.get_or_insert(target.page, []).push(outcome.page)
    }
  }

  stranded
}

pub fn query_losers(rules: Rules) -> List<Rule> {
  // A rule that isn't reported passes on every visitor's query.
  claim every _, rule in rules.by_pattern {
    result.has(rule)
      or every visitor: Address { redirected(visitor, rule.to).query == visitor.query }
  }

  claim every rule: Rule {
    result.has(rule) == (rules.by_pattern.get(rule.from) == rule and rule.to.query is not none)
  }

  rules.by_pattern.values().filter(rule => rule.loses_query())
}

pub data Overruled { loser: Rule, winner: Rule }

pub spec fn is_overruled(written: [Rule], rules: Rules, pair: Overruled) -> Bool {
  written.has(pair.loser)
    and rules.by_pattern.get(pair.loser.from) == pair.winner
    and Rule { ..pair.loser, line: pair.winner.line } != pair.winner
}

// Returns the rules that never apply, because an earlier one sends the same addresses elsewhere.
pub fn overruled(written: [Rule], rules: Rules) -> List<Overruled> {
  claim every pair: Overruled { result.has(pair) == is_overruled(written, rules, pair) }

  written
    .map(loser => Overruled { loser, winner: rules.by_pattern[loser.from] })
    .filter(
      pair => pair.loser.to != pair.winner.to or pair.loser.keeps_rest != pair.winner.keeps_rest
    )
}

pub data Hidden { page: Page, rule: Rule }

// Returns the live pages that no visitor can reach, because a rule redirects them.
pub fn hidden_pages(rules: Rules, site: Site) -> List<Hidden> {
  claim every hidden: Hidden {
    result.has(hidden)
      == (site.live.has(hidden.page) and rule_for(rules, hidden.page) == hidden.rule)
  }

  site.live.keys().filter_map(page => Hidden { page, rule: try rules.winner(page) })
}
