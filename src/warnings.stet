// Finds the rules that deserve a warning. Each of them may be what its author meant.
import ./address { Address }
import ./findings { Finding, Hidden, Overruled, has_every_warning, is_overruled, is_true }
import ./inputs { Input }
import ./rules { Rule, Rules, redirected, rule_for }
import ./site { Site, is_the_site }

pub fn find_warnings(input: Input, rules: Rules, site: Site) -> List<Finding> {
  proved require is_the_site(input, rules, site)
  claim has_every_warning(input, rules, result)
  claim every finding in result { is_true(input, rules, finding) }

  lost = query_losers(rules).map(rule => Finding.lost_query(rule))
  conflicts = overruled(input.written, rules).map(pair => Finding.conflict(pair))
  hidden = hidden_pages(rules, site).map(each => Finding.hidden(each))

  // These make the proof quicker.
  prove every finding: Finding {
    if is_true(input, rules, finding) {
      match finding {
        :lost_query(_) => lost.has(finding)
        :conflict(_) => conflicts.has(finding)
        :hidden(_) => hidden.has(finding)
        else => true
      }
    }
  }

  lost + conflicts + hidden
}

fn query_losers(rules: Rules) -> List<Rule> {
  // A rule that isn't reported passes on every visitor's query.
  claim every _, rule in rules.by_pattern {
    result.has(rule)
      or every visitor: Address { redirected(visitor, rule.to).query == visitor.query }
  }

  claim every rule: Rule {
    result.has(rule) == (rules.by_pattern.get(rule.from) == rule and rule.to.query is not none)
  }

  rules.by_pattern.values().filter(rule => rule.loses_query())
}

// Returns the rules that never apply, because an earlier one sends the same addresses elsewhere.
fn overruled(written: [Rule], rules: Rules) -> List<Overruled> {
  claim every pair: Overruled { result.has(pair) == is_overruled(written, rules, pair) }

  written
    .map(loser => Overruled { loser, winner: rules.by_pattern[loser.from] })
    .filter(
      pair => pair.loser.to != pair.winner.to or pair.loser.keeps_rest != pair.winner.keeps_rest
    )
}

// Returns the live pages that no visitor can reach, because a rule redirects them.
fn hidden_pages(rules: Rules, site: Site) -> List<Hidden> {
  claim every hidden: Hidden {
    result.has(hidden)
      == (site.live.has(hidden.page) and rule_for(rules, hidden.page) == hidden.rule)
  }

  site.live.keys().filter_map(page => Hidden { page, rule: try rules.winner(page) })
}
