// Gathers all the findings in one list, and says what each of them means of the user's input.
import ./address { Page, host_of }
import ./browser { ends_at, is_endless }
import ./chains { Loop, Outcome, are_true_outcomes, is_to_blame }
import ./findings { Hidden, Overruled, Site, is_overruled, is_own_host }
import ./flatten { is_listed }
import ./folders { Folders, folder_of, is_in_use }
import ./inputs { Input }
import ./rules { Pattern, Rule, Rules, own_address_of, rule_for }
import ./stand_ins {
  are_stand_in_outcomes, ends_in_folder, is_folder, is_stand_in, stands_for_folder,
  without_folder_ends,
}

pub type Finding =
  | loops(found: Frozen<Loop>, caught: List<Page>)
  | dead_end(end: Page, stranded: List<Page>)
  | dead_folder(end: Page, stand_ins: List<Page>)
  | no_index(end: Page, stranded: List<Page>)
  | lost_query(Rule)
  | conflict(Overruled)
  | hidden(Hidden)

// The addresses that the report speaks of.
pub spec fn is_checked(input: Input, rules: Rules, page: Page) -> Bool {
  opaque
  is_listed(rules, input.others, page)
    or (is_stand_in(rules, page) and not ends_in_folder(rules, page))
}

pub spec fn is_caught(input: Input, rules: Rules, page: Page) -> Bool {
  is_checked(input, rules, page) and is_endless(rules, page)
}

pub spec fn is_stranded(input: Input, rules: Rules, page: Page, end: Page) -> Bool {
  is_checked(input, rules, page)
    and ends_at(rules, page, end)
    and is_own_host(input.home, input.live, rules, host_of(end))
    and not input.live.has(end)
}

// A prefix's own address, such as /images/, that no exact rule or --old file lists. It may never
// have been a page.
pub spec fn is_implied(input: Input, rules: Rules, page: Page) -> Bool {
  opaque
  (any pattern, _ in rules.by_pattern { pattern.is_prefix and page == own_address_of(pattern) })
    and not rules.by_pattern.has(Pattern { page, is_prefix: false })
    and not input.others.has(page)
}

// **A missing page is a dead end unless only implied addresses end there.**
pub spec fn is_dead_page(input: Input, rules: Rules, end: Page) -> Bool {
  any page: Page {
    is_stranded(input, rules, page, end) and not is_implied(input, rules, page)
  }
}

pub spec fn lacks_index(input: Input, rules: Rules, end: Page) -> Bool {
  not is_dead_page(input, rules, end) and is_in_use(input.live, rules, folder_of(end))
}

// The addresses under a prefix keep their rest, and end in a folder of the site that isn't in use.
// For the folder /news/, `end` is /news/*.
pub spec fn ends_in_unused_folder(input: Input, rules: Rules, stand_in: Page, end: Page) -> Bool {
  is_stand_in(rules, stand_in)
    and ends_at(rules, stand_in, end)
    and stands_for_folder(end)
    and is_own_host(input.home, input.live, rules, host_of(end))
    and not is_in_use(input.live, rules, folder_of(end))
}

// A listed address or a stand-in ends on a host that isn't the site's, at a page or in a folder.
pub spec fn ends_elsewhere(input: Input, rules: Rules, page: Page, end: Page) -> Bool {
  (is_listed(rules, input.others, page) or is_stand_in(rules, page))
    and ends_at(rules, page, end)
    and not is_own_host(input.home, input.live, rules, host_of(end))
}

pub spec fn is_true(input: Input, rules: Rules, finding: Finding) -> Bool {
  match finding {
    :loops(found, caught) => not caught.is_empty() and every page in caught {
      is_caught(input, rules, page) and is_to_blame(rules, page, found)
    }
    :dead_end(end, stranded) => (any page in stranded { not is_implied(input, rules, page) })
      and every page in stranded { is_stranded(input, rules, page, end) }
    :dead_folder(end, stand_ins) => not stand_ins.is_empty()
      and every page in stand_ins { ends_in_unused_folder(input, rules, page, end) }
    :no_index(end, stranded) => lacks_index(input, rules, end)
      and not stranded.is_empty()
      and every page in stranded { is_stranded(input, rules, page, end) }
    :lost_query(rule) => rules.by_pattern.get(rule.from) == rule and rule.to.query is not none
    :conflict(pair) => is_overruled(input.written, rules, pair)
    :hidden(hidden) => input.live.has(hidden.page) and rule_for(rules, hidden.page) == hidden.rule
  }
}

pub spec fn has_every_loop(input: Input, rules: Rules, all: [Finding]) -> Bool {
  every page: Page {
    if is_caught(input, rules, page) {
      any finding in all { finding is :loops(_, caught) and caught.has(page) }
    }
  }
}

pub spec fn has_every_dead_end(input: Input, rules: Rules, all: [Finding]) -> Bool {
  every page: Page {
    every end: Page {
      if is_stranded(input, rules, page, end) and is_dead_page(input, rules, end) {
        any finding in all {
          finding is :dead_end(named, stranded) and named == end and stranded.has(page)
        }
      }
    }
  }
}

// **A prefix whose chain ends in a folder of the site that isn't in use is always reported.**
pub spec fn has_every_dead_folder(input: Input, rules: Rules, all: [Finding]) -> Bool {
  every page: Page {
    every end: Page {
      if ends_in_unused_folder(input, rules, page, end) {
        any finding in all {
          finding is :dead_folder(named, stand_ins) and named == end and stand_ins.has(page)
        }
      }
    }
  }
}

pub spec fn has_every_missing_index(input: Input, rules: Rules, all: [Finding]) -> Bool {
  every page: Page {
    every end: Page {
      if is_stranded(input, rules, page, end) and lacks_index(input, rules, end) {
        any finding in all {
          finding is :no_index(named, stranded) and named == end and stranded.has(page)
        }
      }
    }
  }
}

pub spec fn has_every_warning(input: Input, rules: Rules, all: [Finding]) -> Bool {
  every finding: Finding {
    if finding is :lost_query(_) | :conflict(_) | :hidden(_) and is_true(input, rules, finding) {
      all.has(finding)
    }
  }
}

// **Everything that's found is true, and nothing is missed.**
pub spec fn are_the_findings(input: Input, rules: Rules, all: [Finding]) -> Bool {
  (every finding in all { is_true(input, rules, finding) })
    and has_every_loop(input, rules, all)
    and has_every_dead_end(input, rules, all)
    and has_every_dead_folder(input, rules, all)
    and has_every_missing_index(input, rules, all)
    and has_every_warning(input, rules, all)
}

// There's a loop or a dead end.
pub spec fn is_broken(input: Input, rules: Rules) -> Bool {
  any page: Page {
    is_caught(input, rules, page) or any end: Page {
      is_dead_page(input, rules, end) or ends_in_unused_folder(input, rules, page, end)
    }
  }
}

pub proof fn findings_show_breaks(input: Input, rules: Rules, all: [Finding]) {
  require are_the_findings(input, rules, all)
  claim is_broken(input, rules)
    == all.any(finding => finding is :loops(_, _) | :dead_end(_, _) | :dead_folder(_, _))
}

// `outcomes` has the fate of each listed address.
pub spec fn are_the_outcomes(input: Input, rules: Rules, outcomes: [Outcome]) -> Bool {
  are_true_outcomes(rules, outcomes) and every page: Page {
    outcomes.any(outcome => outcome.page == page) == is_listed(rules, input.others, page)
  }
}

pub spec fn is_the_site(input: Input, rules: Rules, site: Site) -> Bool {
  every page: Page {
    site.live.has(page) == input.live.has(page)
      and site.hosts.has(host_of(page)) == is_own_host(input.home, input.live, rules, host_of(page))
  }
}

spec fn are_the_folders(input: Input, rules: Rules, used: Folders) -> Bool {
  every folder: Page {
    used.has_page_in(folder) == is_in_use(input.live, rules, folder)
  }
}

pub fn find_all(
  input: Input,
  rules: Rules,
  site: Site,
  listed: [Outcome],
  stand_ins: [Outcome],
) -> List<Finding> {
  proved require is_the_site(input, rules, site), are_the_outcomes(input, rules, listed)
  proved require are_stand_in_outcomes(rules, stand_ins)
  claim are_the_findings(input, rules, result)

  used = Folders.new(input.live, rules)
  outcomes = listed + without_folder_ends(proof_only(rules), stand_ins)
  missing = missing_pages(input, rules, site, outcomes)
  loops(input, rules, outcomes)
    + dead_ends(input, rules, missing)
    + dead_folders(input, rules, site, used, stand_ins)
    + missing_indexes(input, rules, used, missing)
    + warnings(input, rules, site)
}

spec fn are_checked(input: Input, rules: Rules, outcomes: [Outcome]) -> Bool {
  are_true_outcomes(rules, outcomes) and every page: Page {
    outcomes.any(outcome => outcome.page == page) == is_checked(input, rules, page)
  }
}

fn loops(input: Input, rules: Rules, outcomes: [Outcome]) -> List<Finding> {
  proved require are_checked(input, rules, outcomes)
  claim has_every_loop(input, rules, result)
  claim every finding in result { is_true(input, rules, finding) }

  proof chains.outcomes_are_sure(rules, outcomes)
  findings.loops(outcomes).map((found, caught) => Finding.loops(found, caught))
}

// A page that isn't live, and the addresses that end there.
data Missing { end: Page, stranded: List<Page>, is_dead: Bool }

spec fn are_the_missing(input: Input, rules: Rules, all: [Missing]) -> Bool {
  (every each in all {
    not each.stranded.is_empty()
      and (every page in each.stranded { is_stranded(input, rules, page, each.end) })
      and each.is_dead == is_dead_page(input, rules, each.end)
      and each.is_dead == any page in each.stranded { not is_implied(input, rules, page) }
  })
    and every page: Page {
      every end: Page {
        if is_stranded(input, rules, page, end) {
          any each in all { each.end == end and each.stranded.has(page) }
        }
      }
    }
}

fn missing_pages(input: Input, rules: Rules, site: Site, outcomes: [Outcome]) -> List<Missing> {
  proved require is_the_site(input, rules, site), are_checked(input, rules, outcomes)
  claim are_the_missing(input, rules, result)

  proof chains.outcomes_are_sure(rules, outcomes)
  implied = implied_addresses(input, rules)
  findings.dead_ends(outcomes, site).map((end, stranded) => Missing {
    end,
    stranded,
    is_dead: stranded.any(page => not implied.has(page)),
  })
}

fn implied_addresses(input: Input, rules: Rules) -> Set<Page> {
  claim every page: Page { result.has(page) == is_implied(input, rules, page) }

  others = Set.of(input.others)
  own = rules.by_pattern.map((pattern, _) => pattern.own_address())
  Set.of(
    own.filter(
      page => not rules.by_pattern.has(Pattern { page, is_prefix: false }) and not others.has(page)
    )
  )
}

fn dead_ends(input: Input, rules: Rules, missing: [Missing]) -> List<Finding> {
  proved require are_the_missing(input, rules, missing)
  claim has_every_dead_end(input, rules, result)
  claim every finding in result { is_true(input, rules, finding) }

  missing.filter(each => each.is_dead).map(each => Finding.dead_end(each.end, each.stranded))
}

fn missing_indexes(input: Input, rules: Rules, used: Folders, missing: [Missing]) -> List<Finding> {
  proved require are_the_folders(input, rules, used), are_the_missing(input, rules, missing)
  claim has_every_missing_index(input, rules, result)
  claim every finding in result { is_true(input, rules, finding) }

  missing
    .filter(each => not each.is_dead and used.has(folder_of(each.end)))
    .map(each => Finding.no_index(each.end, each.stranded))
}

fn dead_folders(
  input: Input,
  rules: Rules,
  site: Site,
  used: Folders,
  stand_ins: [Outcome],
) -> List<Finding> {
  proved require is_the_site(input, rules, site), are_the_folders(input, rules, used)
  proved require are_stand_in_outcomes(rules, stand_ins)
  claim has_every_dead_folder(input, rules, result)
  claim every finding in result { is_true(input, rules, finding) }

  proof chains.outcomes_are_sure(rules, stand_ins)
  findings.dead_ends(stand_ins, site).filter_map((end, starts) => {
    if is_folder(end) and not used.has(folder_of(end)) {
      some(Finding.dead_folder(end, starts))
    } else {
      none
    }
  })
}

// Counts the chains that end on each host that isn't the site's.
pub fn other_hosts(
  input: ProofOnly<Input>,
  rules: ProofOnly<Rules>,
  site: Site,
  outcomes: [Outcome],
) -> Map<Text, Int> {
  proved require is_the_site(input, rules, site)
  proved require are_true_outcomes(rules, outcomes)
  claim every outcome in outcomes {
    every end: Page {
      if ends_at(rules, outcome.page, end)
          and not is_own_host(input.home, input.live, rules, host_of(end)) {
        any host, _ in result { host == host_of(end) }
      }
    }
  }

  proof chains.outcomes_are_sure(rules, outcomes)
  var counts = Map<Text, Int>()
  for at, outcome in outcomes {
    invariant every done in outcomes[..at] {
      if done.fate is :ends(target, _) and not site.hosts.has(host_of(target.page)) {
        any host, _ in counts { host == host_of(target.page) }
      }
    }

    if outcome.fate is :ends(target, _) and not site.owns(target.page) {
      counts.increment(address.host(target.page))
    }
  }

  counts
}

// Each of these may be what the rule's author meant.
fn warnings(input: Input, rules: Rules, site: Site) -> List<Finding> {
  proved require is_the_site(input, rules, site)
  claim has_every_warning(input, rules, result)
  claim every finding in result { is_true(input, rules, finding) }

  lost = findings.query_losers(rules).map(rule => Finding.lost_query(rule))
  conflicts = findings.overruled(input.written, rules).map(pair => Finding.conflict(pair))
  hidden = findings.hidden_pages(rules, site).map(each => Finding.hidden(each))

  // These make the proof quicker.
  prove every finding: Finding {
    if is_true(input, rules, finding) {
      match finding {
        :lost_query(_) => lost.has(finding)
        :conflict(_) => conflicts.has(finding)
        :hidden(_) => hidden.has(finding)
        else => true
      }
    }
  }

  lost + conflicts + hidden
}
