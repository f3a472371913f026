// What a user can rely on, though some missing pages aren't dead ends. Each follows from the
// definitions in findings.stet.
import ./address { Page, host_of }
import ./browser { Hops, Visit, ends_at, landing, next_page, step }
import ./findings {
  Finding, are_the_findings, ends_in_unused_folder, is_broken, is_dead_page, is_implied,
  is_stranded,
}
import ./folders { folder_of, is_in_use }
import ./inputs { Input }
import ./rules { Pattern, Rules, own_address_of, rule_for }
import ./site { is_own_host }
import ./stand_ins { is_stand_in, names_no_stand_in, stand_in_for, stands_for_folder }

part proofs/dead_end_promises

spec fn is_listed_as_old(input: Input, rules: Rules, page: Page) -> Bool {
  input.others.has(page) or rules.by_pattern.has(Pattern { page, is_prefix: false })
}

// **An address that's listed as old is always reported if it ends at a missing page of the site.**
pub proof fn listed_is_reported(input: Input, rules: Rules, all: [Finding], page: Page, end: Page) {
  require are_the_findings(input, rules, all)
  require is_listed_as_old(input, rules, page), ends_at(rules, page, end)
  require is_own_host(input.home, input.live, rules, host_of(end)), not input.live.has(end)
  claim is_broken(input, rules)
  claim any finding in all {
    finding is :dead_end(named, stranded) and named == end and stranded.has(page)
  }
}

// **A missing page that only prefixes' own addresses lead to is never a dead end.**
pub proof fn index_is_optional(input: Input, rules: Rules, all: [Finding], end: Page) {
  require are_the_findings(input, rules, all)
  require every page: Page {
    if ends_at(rules, page, end) {
      not is_listed_as_old(input, rules, page) and not is_stand_in(rules, page)
    }
  }

  claim not any finding in all { finding is :dead_end(named, _) and named == end }
}

// **A map never passes if an address ends at a missing page in a folder that isn't in use,** though
// that page may have no entry of its own.
pub proof fn nothing_is_hushed(input: Input, rules: Rules, page: Page, end: Page) {
  require names_no_stand_in(rules)
  require is_stranded(input, rules, page, end), not is_in_use(input.live, rules, folder_of(end))
  claim is_broken(input, rules)

  prove every pattern, _ in rules.by_pattern {
    if pattern.is_prefix and page == own_address_of(pattern) { is_broken(input, rules) }
  } by {
    prove every hops: Hops {
      if lands_at(rules, page, hops.count, end) { has_company(rules, pattern.page, end) }
    } by {
      keeps_company(rules, pattern.page, hops.count, end)
    }

    company_breaks(input, rules, pattern, page, end)
  }
}
