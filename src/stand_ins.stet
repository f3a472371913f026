// A *stand-in*, such as /blog/*, is a page named * that's followed in place of all the addresses
// under a prefix that nobody listed. Without it, an exact rule for the prefix's own address could
// hide a loop, or a missing page or folder that they all end at.
import ./address { Page }
import ./browser { ends_at }
import ./chains { Outcome, are_true_outcomes }
import ./rules { Rules }

pub spec fn stand_in_for(folder: [Text]) -> [Text] { folder + ["*"] }

pub spec fn stands_for_folder(page: [Text]) -> Bool { page.last() == "*" }

// Each prefix rule has one stand-in.
pub spec fn is_stand_in(rules: Rules, page: [Text]) -> Bool {
  any pattern, _ in rules.by_pattern { pattern.is_prefix and page == stand_in_for(pattern.page) }
}

// Every hop keeps the rest, so each address that it stands for has its own end, in one folder.
// Otherwise they all end at one page, or loop.
pub spec fn ends_in_folder(rules: Rules, stand_in: [Text]) -> Bool {
  any end: Page { ends_at(rules, stand_in, end) and stands_for_folder(end) }
}

// No rule is from or to a page that could be taken for a stand-in. Some proofs assume this. That
// inputs.stet refuses such a rule is only tested.
pub spec fn names_no_stand_in(rules: Rules) -> Bool {
  every pattern, rule in rules.by_pattern {
    not stands_for_folder(pattern.page) and not stands_for_folder(rule.to.page)
  }
}

// `outcomes` has the fate of each stand-in.
pub spec fn are_stand_in_outcomes(rules: Rules, outcomes: [Outcome]) -> Bool {
  are_true_outcomes(rules, outcomes) and every page: Page {
    outcomes.any(outcome => outcome.page == page) == is_stand_in(rules, page)
  }
}

const stand_in_name = "*"

pub fn follow_stand_ins(rules: Rules) -> List<Outcome> {
  claim are_stand_in_outcomes(rules, result)
  claim every pattern, _ in rules.by_pattern {
    if pattern.is_prefix {
      any outcome in result { outcome.page == stand_in_for(pattern.page) }
    }
  }

  pages = rules.by_pattern.filter_map((pattern, _) => {
    if pattern.is_prefix { some(pattern.page + [stand_in_name]) } else { none }
  })

  chains.follow_all(rules, pages)
}

// Returns true if a stand-in's chain ended in a folder, such as /news/*, and not at one page.
pub fn is_folder(end: Page) -> Bool {
  claim result == stands_for_folder(end)

  end.last() == stand_in_name
}

// Keeps the stand-ins that loop or end at one page, as a single address does.
pub fn without_folder_ends(rules: ProofOnly<Rules>, stand_ins: [Outcome]) -> List<Outcome> {
  proved require are_true_outcomes(rules, stand_ins)
  claim every outcome: Outcome {
    result.has(outcome) == (stand_ins.has(outcome) and not ends_in_folder(rules, outcome.page))
  }

  proof chains.outcomes_are_sure(rules, stand_ins)
  stand_ins.filter(outcome => not (outcome.fate is :ends(target, _) and is_folder(target.page)))
}
