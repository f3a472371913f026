// Lists the old addresses, and makes a single-hop redirect for each.
import csv
import ./address { Address, Page, page_text }
import ./browser { Hops, is_endless }
import ./chains { Outcome, is_fate, is_shortcut }
import ./rules { Rules, rule_for }

pub data Redirect { from: Page, to: Address }

pub data Flattened { outcomes: List<Outcome>, redirects: List<Redirect> }

// Flattens the address that each rule names, and then the others.
pub fn flatten(rules: Rules, others: [Page]) -> Flattened {
  claim every outcome in result.outcomes { is_fate(rules, outcome.page, outcome.fate) }

  // **A flattened redirect ends at exactly the address that the original chain reached.**
  claim every redirect in result.redirects {
    any hops: Hops {
      hops.count > 0 and is_shortcut(rules, redirect.from, redirect.to, hops.count)
    }
  }

  // **An address caught in a loop is never given a destination,** and nobody needs a second hop.
  claim every redirect in result.redirects {
    not is_endless(rules, redirect.from) and rule_for(rules, redirect.to.page) is none
  }

  // **No listed address is forgotten.**
  claim every page: Page {
    if is_listed(rules, others, page) {
      result.outcomes.any(outcome => outcome.page == page)
        and (rule_for(rules, page) is none
          or is_endless(rules, page)
          or result.redirects.any(redirect => redirect.from == page))
    }
  }

  outcomes = chains.follow_all(rules, old_pages(rules, others))
  prove every outcome in outcomes {
    if outcome.fate is :ends(target, hops) {
      not is_endless(rules, outcome.page)
        and rule_for(rules, target.page) is none
        and (hops == 0) == (rule_for(rules, outcome.page) is none)
    }
  } by {
    if outcome.fate is :ends(target, hops) {
      chains.shortcut_ends(rules, outcome.page, target, hops)
    }
  }

  Flattened { outcomes, redirects: outcomes.filter_map(outcome => redirect_for(outcome)) }
}

pub spec fn is_listed(rules: Rules, others: [Page], page: Page) -> Bool {
  others.has(page) or any pattern, _ in rules.by_pattern {
    page == if pattern.is_prefix { pattern.page + [""] } else { pattern.page }
  }
}

fn old_pages(rules: Rules, others: [Page]) -> List<Page> {
  claim every page: Page { result.has(page) == is_listed(rules, others, page) }

  var pages = Set<Page>()
  for pattern, _ in rules.by_pattern {
    pages.add(if pattern.is_prefix { pattern.page + [""] } else { pattern.page })
  }

  pages.extend(others)
  pages.keys()
}

fn redirect_for(outcome: Outcome) -> Redirect? {
  if outcome.fate is :ends(target, hops) and hops > 0 {
    Redirect { from: outcome.page, to: target }
  } else {
    none
  }
}

// The result can be read back as rules.
pub fn as_csv(all: [Redirect]) -> Text {
  var writer = csv.Writer.for_programs(',', line_ending: :lf)
  writer.write_row(["from", "to"])
  for redirect in all {
    writer.write_row([page_text(redirect.from), redirect.to.text()])
  }

  writer.take_text()
}
