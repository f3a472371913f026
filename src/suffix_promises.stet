// Why no redirect has a * in its query or fragment. Each of those comes from some rule's target,
// and no rule that's read has a * there.
import ./address { Page }
import ./browser { Hops }
import ./chains { is_shortcut }
import ./flatten { Redirect }
import ./rules { Rule, Rules, have_plain_suffixes, is_plain_suffix, rule_for }
import ./trips { Segments, hop, is_sent, trip, visit_to }
import ./whole { WholeMap, can_replace }

pub proof fn rules_in_force_are_plain(written: List<Rule>) {
  require have_plain_suffixes(written)
  claim have_plain_suffixes(Rules.of(written).by_pattern.values())
}

// **No flattened redirect has a * in its query or fragment.**
pub proof fn redirects_are_plain(rules: Rules, others: List<Page>) {
  require have_plain_suffixes(rules.by_pattern.values())
  claim if flatten.flatten(rules, others) returns flat {
    every redirect in flat.redirects { is_plain_suffix(redirect.to.query, redirect.to.fragment) }
  }

  prove every redirect: Redirect {
    every hops: Hops {
      if hops.count > 0 and is_shortcut(rules, redirect.from, redirect.to, hops.count) {
        is_plain_suffix(redirect.to.query, redirect.to.fragment)
      }
    }
  } by {
    trips.shortcut_is_sent(rules, false, redirect.from, redirect.to, hops.count)
    target_is_plain(rules, false, redirect.from, visit_to(redirect.to))
  }
}

// **Nor does a whole map send any address to one.**
pub proof fn rows_are_plain(rules: Rules, map: WholeMap, page: Segments) {
  require have_plain_suffixes(rules.by_pattern.values()), can_replace(rules, map)
  claim if rule_for(map.rows, page.all) is some(row) {
    is_plain_suffix(row.to.query, row.to.fragment)
  }

  if rule_for(map.rows, page.all) is some(row) {
    target_is_plain(rules, not map.circular.is_empty(), page.all, hop(row, page.all))
  }
}

proof fn target_is_plain(rules: Rules, may_stop: Bool, page: [Text], target: browser.Visit) {
  require have_plain_suffixes(rules.by_pattern.values()), is_sent(rules, may_stop, page, target)
  claim is_plain_suffix(target.query, target.fragment)

  prove every hops: Hops {
    if trip(rules, page, hops.count) == target { is_plain_suffix(target.query, target.fragment) }
  } by {
    trip_is_plain(rules, page, hops.count)
  }
}

proof fn trip_is_plain(rules: Rules, page: [Text], hops: Int) {
  require have_plain_suffixes(rules.by_pattern.values())
  claim if trip(rules, page, hops) is some(end) { is_plain_suffix(end.query, end.fragment) }
  decreases max(hops, 0)

  if hops > 0 { trip_is_plain(rules, browser.step(rules, page), hops - 1) }
}
