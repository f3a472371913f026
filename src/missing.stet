// Finds the chains that end at a missing page, or in a folder that isn't in use.
import ./address { Page, host_of }
import ./chains { Outcome }
import ./findings {
  Finding, are_checked_outcomes, has_every_dead_end, has_every_dead_folder, has_every_missing_index,
  is_dead_page, is_implied, is_stranded, is_true,
}
import ./folders { Folders, folder_of, is_in_use }
import ./inputs { Input }
import ./rules { Pattern, Rules }
import ./site { Site, is_the_site }
import ./stand_ins { are_stand_in_outcomes, is_folder }

// Returns the dead ends at pages, then those at folders, and then the missing index pages.
pub fn find_missing(
  input: Input,
  rules: Rules,
  site: Site,
  checked: [Outcome],
  stand_ins: [Outcome],
) -> List<Finding> {
  proved require is_the_site(input, rules, site), are_checked_outcomes(input, rules, checked)
  proved require are_stand_in_outcomes(rules, stand_ins)
  claim has_every_dead_end(input, rules, result)
  claim has_every_dead_folder(input, rules, result)
  claim has_every_missing_index(input, rules, result)
  claim every finding in result { is_true(input, rules, finding) }

  used = Folders.new(input.live, rules)
  missing = missing_pages(input, rules, site, checked)
  dead_ends(input, rules, missing)
    + dead_folders(input, rules, site, used, stand_ins)
    + missing_indexes(input, rules, used, missing)
}

// ## Where chains end

spec fn is_missing(site: Site, page: Page) -> Bool {
  site.hosts.has(host_of(page)) and not site.live.has(page)
}

// Groups the addresses by their end, if that's on the site and isn't live. A folder never is.
fn by_missing_end(outcomes: [Outcome], site: Site) -> Map<Page, List<Page>> {
  claim every outcome in outcomes {
    if outcome.fate is :ends(target, _) and is_missing(site, target.page) {
      result.get(target.page) is some(pages) and pages.has(outcome.page)
    }
  }

  // **There are no false alarms.** The page is missing from the site, and each address ends there.
  claim every end, pages in result {
    is_missing(site, end) and not pages.is_empty() and every page in pages {
      any outcome in outcomes {
        outcome.page == page and outcome.fate is :ends(target, _) and target.page == end
      }
    }
  }

  var stranded = Map<Page, List<Page>>()
  for outcome in outcomes {
    if outcome.fate is :ends(target, _)
        and site.owns(target.page)
        and not site.live.has(target.page) {
      stranded.get_or_insert(target.page, []).push(outcome.page)
    }
  }

  stranded
}

// A page that isn't live, and the addresses that end there.
data Missing { end: Page, stranded: List<Page>, is_dead: Bool }

spec fn are_the_missing(input: Input, rules: Rules, all: [Missing]) -> Bool {
  (every each in all {
    not each.stranded.is_empty()
      and (every page in each.stranded { is_stranded(input, rules, page, each.end) })
      and each.is_dead == is_dead_page(input, rules, each.end)
      and each.is_dead == any page in each.stranded { not is_implied(input, rules, page) }
  })
    and every page: Page {
      every end: Page {
        if is_stranded(input, rules, page, end) {
          any each in all { each.end == end and each.stranded.has(page) }
        }
      }
    }
}

fn missing_pages(input: Input, rules: Rules, site: Site, outcomes: [Outcome]) -> List<Missing> {
  proved require is_the_site(input, rules, site), are_checked_outcomes(input, rules, outcomes)
  claim are_the_missing(input, rules, result)

  proof chains.outcomes_are_sure(rules, outcomes)
  implied = implied_addresses(input, rules)
  by_missing_end(outcomes, site).map((end, stranded) => Missing {
    end,
    stranded,
    is_dead: stranded.any(page => not implied.has(page)),
  })
}

fn implied_addresses(input: Input, rules: Rules) -> Set<Page> {
  claim every page: Page { result.has(page) == is_implied(input, rules, page) }

  others = Set.of(input.others)
  own = rules.by_pattern.map((pattern, _) => pattern.own_address())
  Set.of(
    own.filter(
      page => not rules.by_pattern.has(Pattern { page, is_prefix: false }) and not others.has(page)
    )
  )
}

// ## Which of those ends are findings

spec fn are_the_folders(input: Input, rules: Rules, used: Folders) -> Bool {
  every folder: Page {
    used.has_page_in(folder) == is_in_use(input.live, rules, folder)
  }
}

fn dead_ends(input: Input, rules: Rules, missing: [Missing]) -> List<Finding> {
  proved require are_the_missing(input, rules, missing)
  claim has_every_dead_end(input, rules, result)
  claim every finding in result { is_true(input, rules, finding) }

  missing.filter(each => each.is_dead).map(each => Finding.dead_end(each.end, each.stranded))
}

fn dead_folders(
  input: Input,
  rules: Rules,
  site: Site,
  used: Folders,
  stand_ins: [Outcome],
) -> List<Finding> {
  proved require is_the_site(input, rules, site), are_the_folders(input, rules, used)
  proved require are_stand_in_outcomes(rules, stand_ins)
  claim has_every_dead_folder(input, rules, result)
  claim every finding in result { is_true(input, rules, finding) }

  proof chains.outcomes_are_sure(rules, stand_ins)
  by_missing_end(stand_ins, site).filter_map((end, starts) => {
    if is_folder(end) and not used.has(folder_of(end)) {
      some(Finding.dead_folder(end, starts))
    } else {
      none
    }
  })
}

fn missing_indexes(input: Input, rules: Rules, used: Folders, missing: [Missing]) -> List<Finding> {
  proved require are_the_folders(input, rules, used), are_the_missing(input, rules, missing)
  claim has_every_missing_index(input, rules, result)
  claim every finding in result { is_true(input, rules, finding) }

  missing
    .filter(each => not each.is_dead and used.has(folder_of(each.end)))
    .map(each => Finding.no_index(each.end, each.stranded))
}
