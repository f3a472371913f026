// Lists the old addresses, and makes a single-hop redirect for each.
import ./address { Address, Page }
import ./browser { Hops, is_endless }
import ./chains { Outcome, are_true_outcomes, is_shortcut }
import ./rules { Rules, own_address_of, rule_for }

pub data Redirect { from: Page, to: Address }

pub data Flattened { outcomes: List<Outcome>, redirects: List<Redirect> }

// Flattens the address that each rule names, and then the others.
pub fn flatten(rules: Rules, others: [Page]) -> Flattened {
  claim terminates
  claim are_true_outcomes(rules, result.outcomes)

  // **A flattened redirect ends at exactly the address that the original chain reached.**
  claim every redirect in result.redirects {
    any hops: Hops {
      hops.count > 0 and is_shortcut(rules, redirect.from, redirect.to, hops.count)
    }
  }

  // **An address caught in a loop is never given a destination,** and nobody needs a second hop.
  claim every redirect in result.redirects {
    not is_endless(rules, redirect.from) and rule_for(rules, redirect.to.page) is none
  }

  // **No listed address is forgotten.**
  claim every page: Page {
    if is_listed(rules, others, page) {
      result.outcomes.any(outcome => outcome.page == page)
        and (rule_for(rules, page) is none
          or is_endless(rules, page)
          or result.redirects.any(redirect => redirect.from == page))
    }
  }

  // Nothing else is flattened, and nothing is flattened twice.
  claim every outcome in result.outcomes { is_listed(rules, others, outcome.page) }
  claim every redirect in result.redirects { is_listed(rules, others, redirect.from) }
  claim result.redirects.all_distinct(redirect => redirect.from)

  outcomes = chains.follow_all(rules, old_pages(rules, others))
  prove every outcome in outcomes {
    if outcome.fate is :ends(target, hops) {
      not is_endless(rules, outcome.page)
        and rule_for(rules, target.page) is none
        and (hops == 0) == (rule_for(rules, outcome.page) is none)
    }
  } by {
    if outcome.fate is :ends(target, hops) {
      chains.shortcut_ends(rules, outcome.page, target, hops)
    }
  }

  proof pages_stay_distinct(outcomes)
  Flattened { outcomes, redirects: outcomes.filter_map(outcome => redirect_for(outcome)) }
}

pub spec fn is_listed(rules: Rules, others: [Page], page: Page) -> Bool {
  others.has(page) or any pattern, _ in rules.by_pattern { page == own_address_of(pattern) }
}

// `outcomes` has the fate of each listed address.
pub spec fn are_listed_outcomes(rules: Rules, others: [Page], outcomes: [Outcome]) -> Bool {
  are_true_outcomes(rules, outcomes) and every page: Page {
    outcomes.any(outcome => outcome.page == page) == is_listed(rules, others, page)
  }
}

fn old_pages(rules: Rules, others: [Page]) -> List<Page> {
  claim every page: Page { result.has(page) == is_listed(rules, others, page) }
  claim result.all_distinct(page => page)

  var pages = Set<Page>()
  for pattern, _ in rules.by_pattern {
    // This makes the proof quicker.
    invariant every page in pages { is_listed(rules, others, page) }

    pages.add(pattern.own_address())
  }

  pages.extend(others)
  pages.keys()
}

fn redirect_for(outcome: Outcome) -> Redirect? {
  if outcome.fate is :ends(target, hops) and hops > 0 {
    Redirect { from: outcome.page, to: target }
  } else {
    none
  }
}

proof fn pages_stay_distinct(outcomes: [Outcome]) {
  require outcomes.all_distinct(outcome => outcome.page)
  claim outcomes
    .filter_map(outcome => redirect_for(outcome))
    .all_distinct(redirect => redirect.from)
  decreases outcomes.size

  if outcomes.last() is some(last) {
    earlier = outcomes[..outcomes.size - 1]
    pages_stay_distinct(earlier)
  }
}
