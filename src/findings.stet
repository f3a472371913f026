// Defines what can be wrong with a redirect map, in terms of the user's input. survey.stet has the
// code that finds it, and is proved against these definitions.
import ./address { Page, host_of }
import ./browser { ends_at, is_endless }
import ./chains { Loop, Outcome, are_true_outcomes, is_to_blame }
import ./flatten { is_listed }
import ./folders { folder_of, is_in_use }
import ./inputs { Input }
import ./rules { Pattern, Rule, Rules, own_address_of, rule_for }
import ./site { is_own_host }
import ./stand_ins { ends_in_folder, is_stand_in, stands_for_folder }

pub type Finding =
  | loops(found: Frozen<Loop>, caught: List<Page>)
  | dead_end(end: Page, stranded: List<Page>)
  | dead_folder(end: Page, stand_ins: List<Page>)
  | no_index(end: Page, stranded: List<Page>)
  | lost_query(Rule)
  | conflict(Overruled)
  | hidden(Hidden)

pub data Overruled { loser: Rule, winner: Rule }
pub data Hidden { page: Page, rule: Rule }

// ## What each finding means

// The addresses that the report speaks of.
pub spec fn is_checked(input: Input, rules: Rules, page: Page) -> Bool {
  opaque
  is_listed(rules, input.others, page)
    or (is_stand_in(rules, page) and not ends_in_folder(rules, page))
}

// `outcomes` has the fate of each of those.
pub spec fn are_checked_outcomes(input: Input, rules: Rules, outcomes: [Outcome]) -> Bool {
  are_true_outcomes(rules, outcomes) and every page: Page {
    outcomes.any(outcome => outcome.page == page) == is_checked(input, rules, page)
  }
}

pub spec fn is_caught(input: Input, rules: Rules, page: Page) -> Bool {
  is_checked(input, rules, page) and is_endless(rules, page)
}

pub spec fn is_stranded(input: Input, rules: Rules, page: Page, end: Page) -> Bool {
  is_checked(input, rules, page)
    and ends_at(rules, page, end)
    and is_own_host(input.home, input.live, rules, host_of(end))
    and not input.live.has(end)
}

// A prefix's own address, such as /images/, that no exact rule or --old file lists. It may never
// have been a page.
pub spec fn is_implied(input: Input, rules: Rules, page: Page) -> Bool {
  opaque
  (any pattern, _ in rules.by_pattern { pattern.is_prefix and page == own_address_of(pattern) })
    and not rules.by_pattern.has(Pattern { page, is_prefix: false })
    and not input.others.has(page)
}

// **A missing page is a dead end unless only implied addresses end there.**
pub spec fn is_dead_page(input: Input, rules: Rules, end: Page) -> Bool {
  any page: Page {
    is_stranded(input, rules, page, end) and not is_implied(input, rules, page)
  }
}

pub spec fn lacks_index(input: Input, rules: Rules, end: Page) -> Bool {
  not is_dead_page(input, rules, end) and is_in_use(input.live, rules, folder_of(end))
}

// The addresses under a prefix keep their rest, and end in a folder of the site that isn't in use.
// For the folder /news/, `end` is /news/*.
pub spec fn ends_in_unused_folder(input: Input, rules: Rules, stand_in: Page, end: Page) -> Bool {
  is_stand_in(rules, stand_in)
    and ends_at(rules, stand_in, end)
    and stands_for_folder(end)
    and is_own_host(input.home, input.live, rules, host_of(end))
    and not is_in_use(input.live, rules, folder_of(end))
}

// A listed address or a stand-in ends on a host that isn't the site's, at a page or in a folder.
pub spec fn ends_elsewhere(input: Input, rules: Rules, page: Page, end: Page) -> Bool {
  (is_listed(rules, input.others, page) or is_stand_in(rules, page))
    and ends_at(rules, page, end)
    and not is_own_host(input.home, input.live, rules, host_of(end))
}

pub spec fn is_overruled(written: [Rule], rules: Rules, pair: Overruled) -> Bool {
  written.has(pair.loser)
    and rules.by_pattern.get(pair.loser.from) == pair.winner
    and Rule { ..pair.loser, line: pair.winner.line } != pair.winner
}

pub spec fn is_true(input: Input, rules: Rules, finding: Finding) -> Bool {
  match finding {
    :loops(found, caught) => not caught.is_empty() and every page in caught {
      is_caught(input, rules, page) and is_to_blame(rules, page, found)
    }
    :dead_end(end, stranded) => (any page in stranded { not is_implied(input, rules, page) })
      and every page in stranded { is_stranded(input, rules, page, end) }
    :dead_folder(end, stand_ins) => not stand_ins.is_empty()
      and every page in stand_ins { ends_in_unused_folder(input, rules, page, end) }
    :no_index(end, stranded) => lacks_index(input, rules, end)
      and not stranded.is_empty()
      and every page in stranded { is_stranded(input, rules, page, end) }
    :lost_query(rule) => rules.by_pattern.get(rule.from) == rule and rule.to.query is not none
    :conflict(pair) => is_overruled(input.written, rules, pair)
    :hidden(hidden) => input.live.has(hidden.page) and rule_for(rules, hidden.page) == hidden.rule
  }
}

// ## What it means to miss none

pub spec fn has_every_loop(input: Input, rules: Rules, all: [Finding]) -> Bool {
  every page: Page {
    if is_caught(input, rules, page) {
      any finding in all { finding is :loops(_, caught) and caught.has(page) }
    }
  }
}

pub spec fn has_every_dead_end(input: Input, rules: Rules, all: [Finding]) -> Bool {
  every page: Page {
    every end: Page {
      if is_stranded(input, rules, page, end) and is_dead_page(input, rules, end) {
        any finding in all {
          finding is :dead_end(named, stranded) and named == end and stranded.has(page)
        }
      }
    }
  }
}

// **A prefix whose chain ends in a folder of the site that isn't in use is always reported.**
pub spec fn has_every_dead_folder(input: Input, rules: Rules, all: [Finding]) -> Bool {
  every page: Page {
    every end: Page {
      if ends_in_unused_folder(input, rules, page, end) {
        any finding in all {
          finding is :dead_folder(named, stand_ins) and named == end and stand_ins.has(page)
        }
      }
    }
  }
}

pub spec fn has_every_missing_index(input: Input, rules: Rules, all: [Finding]) -> Bool {
  every page: Page {
    every end: Page {
      if is_stranded(input, rules, page, end) and lacks_index(input, rules, end) {
        any finding in all {
          finding is :no_index(named, stranded) and named == end and stranded.has(page)
        }
      }
    }
  }
}

pub spec fn has_every_warning(input: Input, rules: Rules, all: [Finding]) -> Bool {
  every finding: Finding {
    if finding is :lost_query(_) | :conflict(_) | :hidden(_) and is_true(input, rules, finding) {
      all.has(finding)
    }
  }
}

// **Everything that's found is true, and nothing is missed.**
pub spec fn are_the_findings(input: Input, rules: Rules, all: [Finding]) -> Bool {
  (every finding in all { is_true(input, rules, finding) })
    and has_every_loop(input, rules, all)
    and has_every_dead_end(input, rules, all)
    and has_every_dead_folder(input, rules, all)
    and has_every_missing_index(input, rules, all)
    and has_every_warning(input, rules, all)
}

// There's a loop or a dead end.
pub spec fn is_broken(input: Input, rules: Rules) -> Bool {
  any page: Page {
    is_caught(input, rules, page) or any end: Page {
      is_dead_page(input, rules, end) or ends_in_unused_folder(input, rules, page, end)
    }
  }
}

pub proof fn findings_show_breaks(input: Input, rules: Rules, all: [Finding]) {
  require are_the_findings(input, rules, all)
  claim is_broken(input, rules)
    == all.any(finding => finding is :loops(_, _) | :dead_end(_, _) | :dead_folder(_, _))
}
