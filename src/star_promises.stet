// Why no redirect has a * in its query or fragment. Each of those comes from some rule's target,
// and no rule that's read has a * there.
import ./address { Page }
import ./browser { Hops }
import ./chains { is_shortcut }
import ./flatten { Redirect }
import ./rules { Rule, Rules, has_no_stray_star, has_stray_star, rule_for }
import ./trips { Segments, hop, is_sent, trip, visit_to }
import ./whole { WholeMap, can_replace }

spec fn are_starless(rules: Rules) -> Bool {
  every _, rule in rules.by_pattern { not has_stray_star(rule.to.query, rule.to.fragment) }
}

pub proof fn rules_are_starless(written: List<Rule>) {
  require has_no_stray_star(written)
  claim are_starless(Rules.of(written))
}

// **No flattened redirect has a * in its query or fragment.**
pub proof fn redirects_are_starless(rules: Rules, others: List<Page>) {
  require are_starless(rules)
  claim if flatten.flatten(rules, others) returns flat {
    every redirect in flat.redirects { not has_stray_star(redirect.to.query, redirect.to.fragment) }
  }

  prove every redirect: Redirect {
    every hops: Hops {
      if hops.count > 0 and is_shortcut(rules, redirect.from, redirect.to, hops.count) {
        not has_stray_star(redirect.to.query, redirect.to.fragment)
      }
    }
  } by {
    trips.shortcut_is_sent(rules, false, redirect.from, redirect.to, hops.count)
    target_is_starless(rules, false, redirect.from, visit_to(redirect.to))
  }
}

// **Nor does a whole map send any address to one.**
pub proof fn rows_are_starless(rules: Rules, map: WholeMap, page: Segments) {
  require are_starless(rules), can_replace(rules, map)
  claim if rule_for(map.rows, page.all) is some(row) {
    not has_stray_star(row.to.query, row.to.fragment)
  }

  if rule_for(map.rows, page.all) is some(row) {
    target_is_starless(rules, not map.circular.is_empty(), page.all, hop(row, page.all))
  }
}

proof fn target_is_starless(rules: Rules, may_stop: Bool, page: [Text], target: browser.Visit) {
  require are_starless(rules), is_sent(rules, may_stop, page, target)
  claim not has_stray_star(target.query, target.fragment)

  prove every hops: Hops {
    if trip(rules, page, hops.count) == target { not has_stray_star(target.query, target.fragment) }
  } by {
    trip_is_starless(rules, page, hops.count)
  }
}

proof fn trip_is_starless(rules: Rules, page: [Text], hops: Int) {
  require are_starless(rules)
  claim if trip(rules, page, hops) is some(end) { not has_stray_star(end.query, end.fragment) }
  decreases max(hops, 0)

  if hops > 0 { trip_is_starless(rules, browser.step(rules, page), hops - 1) }
}
