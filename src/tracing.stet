// Follows the chains of all the addresses in a folder at once.
//
// Once a hop has brought them to a folder, a rule at or around that folder keeps at least as much
// of each address, so it doesn't cut. A prefix rule that's deeper inside the folder always does.
import ./address { Address, Page }
import ./browser { next_page }
import ./chains
import ./folders { Folders, child }
import ./routes { Route, staying_in }
import ./rules { Pattern, Rule, Rules, own_address_of, redirected, rule_for }
import ./trips { Segments, is_sent, is_sent_or_stays, visit_to }

part proofs/tracing

// The addresses in a folder, partway along their chains.
data Arrival {
  folder: Page,
  has_circled: Bool,  // A circular rule has cut them already.
}

pub type Tracer {
  pub readonly rules: Rules,
  pub readonly circular: Map<Pattern, Rule>,
  sources: Folders,          // Each rule's own address.
  ends: Map<Page, Address>,  // Where the chain ends from each target that's one page.
}
  claim every pattern, _ in @rules.by_pattern { @sources.pages.has(own_address_of(pattern)) }

  claim every page, end in @ends { is_sent_or_stays(@rules, false, page, visit_to(end)) }

pub spec fn Tracer.may_stop(self) -> Bool { not @circular.is_empty() }

// Chains merge, so each folder is traced just once.
pub type Traced { routes: Map<Arrival, Route> = Map() }

pub spec fn Traced.is_from(self, tracer: Tracer) -> Bool {
  every arrival, route in @routes { is_right(tracer, arrival, route) }
}

pub fn Traced.new() -> Traced {
  claim every tracer: Tracer { result.is_from(tracer) }

  Traced {}
}

// The rules can't have a loop, or tracing wouldn't finish.
pub fn Tracer.new(rules: Rules, circular: Map<Pattern, Rule>) -> Tracer {
  claim identical(result.rules, rules) and identical(result.circular, circular)

  Tracer { rules, circular, sources: Folders.new([], rules), ends: ends_of_targets(rules) }
}

fn ends_of_targets(rules: Rules) -> Map<Page, Address> {
  claim every page, end in result { is_sent_or_stays(rules, false, page, visit_to(end)) }

  targets = rules.by_pattern.values().filter(rule => not rule.keeps_rest).map(rule => rule.to.page)
  var ends = Map<Page, Address>()
  for outcome in chains.follow_all(rules, targets) {
    if outcome.fate is :ends(target, hops) {
      proof trips.shortcut_is_sent(rules, false, outcome.page, target, hops)
      ends[outcome.page] = target
    }
  }

  ends
}

// Returns where the addresses under a prefix rule are sent, if they aren't listed.
pub fn Tracer.route_for(self, rule: Rule, edit traced: Traced) -> Route {
  proved require @rules.by_pattern.get(rule.from) == rule and rule.from.is_prefix
  proved require traced.is_from(self)
  claim traced.is_from(self)
  claim every rest: Segments {
    if rest.all.size > 0 {
      is_sent(@rules, @may_stop(), rule.from.page + rest.all, result.sends(rest.all))
    }
  }

  start = Arrival { folder: rule.from.page, has_circled: false }
  route = @with_inner_rules(@cut_by(rule, start, edit traced), start, edit traced)
  prove every rest: Segments {
    if rest.all.size > 0 {
      is_sent(@rules, @may_stop(), rule.from.page + rest.all, route.sends(rest.all))
    }
  } by {
    rules.is_redirected(@rules, rule.from, rule.from.page + rest.all)
  }

  route
}

// Returns the route that they'd take if this prefix rule applied to all of them.
fn Tracer.sent_by(self, rule: Rule, arrival: Arrival, edit traced: Traced) -> Route {
  proved require rule.from.page.size <= arrival.folder.size and traced.is_from(self)
  claim traced.is_from(self)
  claim every rest: Segments {
    if rest.all.size > 0 and rule_for(@rules, arrival.folder + rest.all) == rule {
      is_sent(@rules, @may_stop(), arrival.folder + rest.all, result.sends(rest.all))
    }
  }

  if not rule.keeps_rest { return Route { to: @end_of(rule), keeps_rest: false } }
  next = arrival.moved_by(rule)
  later = @trace(next, edit traced)
  prove every rest: Segments {
    if rest.all.size > 0 and rule_for(@rules, arrival.folder + rest.all) == rule {
      is_sent(
        @rules,
        @may_stop(),
        arrival.folder + rest.all,
        trips.carried(visit_to(rule.to), later.sends(rest.all)),
      )
    }
  } by {
    trips.one_hop_earlier(
      @rules,
      @may_stop(),
      arrival.folder + rest.all,
      rule,
      later.sends(rest.all),
    )
  }

  later.after(rule.to)
}

// The same, for the folder's own rule. A chain stops just before its second cut by a circular rule.
fn Tracer.cut_by(self, rule: Rule, arrival: Arrival, edit traced: Traced) -> Route {
  proved require @rules.by_pattern.get(Pattern { page: arrival.folder, is_prefix: true }) == rule
  proved require traced.is_from(self)
  claim traced.is_from(self) and is_usually_right(self, arrival, result)

  prove every rest: Segments {
    if rest.all.size > 0 and not has_inner_rule(@rules, arrival.folder, rest.all) {
      rule_for(@rules, arrival.folder + rest.all) == rule
    }
  } by {
    rules.is_redirected(@rules, rule.from, arrival.folder + rest.all)
  }

  if not @circular.has(rule.from) { return @sent_by(rule, arrival, edit traced) }
  if arrival.has_circled { return staying_in(arrival.folder) }
  @sent_by(rule, Arrival { folder: arrival.folder, has_circled: true }, edit traced)
}

// A chain that meets an exact rule or a fixed target goes to its end.
fn Tracer.end_of(self, rule: Rule) -> Address {
  proved require not rule.keeps_rest or not rule.from.is_prefix
  claim every page: Segments {
    if rule_for(@rules, page.all) == rule {
      is_sent(@rules, @may_stop(), page.all, visit_to(result))
    }
  }

  end = @ends[rule.to.page]
  prove every page: Segments {
    if rule_for(@rules, page.all) == rule {
      is_sent(@rules, @may_stop(), page.all, trips.carried(visit_to(rule.to), visit_to(end)))
    }
  } by {
    trips.one_hop_earlier(@rules, false, page.all, rule, visit_to(end))
  }

  redirected(rule.to, end)
}

fn Arrival.moved_by(self, rule: Rule) -> Arrival {
  Arrival { folder: rule.target_for(@folder).page, has_circled: @has_circled }
}

fn Tracer.rule_around(self, arrival: Arrival) -> read Rule? {
  claim if result is some(rule) { rule.from.page.size <= arrival.folder.size }
  claim every rest: Segments {
    if rest.all.size > 0 and not has_inner_rule(@rules, arrival.folder, rest.all) {
      rule_for(@rules, arrival.folder + rest.all) == result
    }
  }

  around = @rules.longest_prefix(child(arrival.folder, ""))
  prove every rest: Segments {
    if rest.all.size > 0 and not has_inner_rule(@rules, arrival.folder, rest.all) {
      rule_for(@rules, arrival.folder + rest.all) == around
    }
  } by {
    if around is some(rule) {
      rules.is_redirected(@rules, rule.from, arrival.folder + rest.all)
    }
  }

  around
}

fn Tracer.trace(self, arrival: Arrival, edit traced: Traced) -> Route {
  proved require traced.is_from(self)
  claim traced.is_from(self) and is_right(self, arrival, result)

  if traced.routes.get(arrival) is some(route) { return route }

  // Starting at the far end keeps a long chain from overflowing the stack.
  for later in reverse @untraced_after(arrival, traced) { _ = @trace(later, edit traced) }

  usual = if @rule_around(arrival) is some(rule) {
    @sent_by(rule, arrival, edit traced)
  } else {
    staying_in(arrival.folder)
  }

  route = @with_inner_rules(usual, arrival, edit traced)
  traced.routes[arrival] = route
  route
}

// Lists the folders that the addresses go on to without a cut, up to one that has been traced.
fn Tracer.untraced_after(self, arrival: Arrival, traced: Traced) -> List<Arrival> {
  var trail = List<Arrival>(), next = copy arrival
  while @rule_around(next) is some(rule) and rule.keeps_rest {
    next = next.moved_by(rule)
    if traced.routes.has(next) { break }
    trail.push(next)
  }

  trail
}

// `route` is for the addresses that no rule deeper in the folder applies to. This adds the others.
fn Tracer.with_inner_rules(
  self,
  take route: Route,
  arrival: Arrival,
  edit traced: Traced,
) -> Route {
  proved require traced.is_from(self) and is_usually_right(self, arrival, route)
  claim traced.is_from(self) and is_right(self, arrival, result)

  sources = @sources.pages_in(arrival.folder)
  prove every rest: Segments {
    if rest.all.size > 0 and has_inner_rule(@rules, arrival.folder, rest.all) {
      any page in sources { stands_for(@rules, arrival.folder, page, rest.all) }
    }
  } by {
    inner_rule_has_source(@rules, arrival.folder, sources, rest.all)
  }

  var subfolders = Set<Text>()
  for at, page in sources {
    invariant every rest: Segments {
      if rest.all.size > 0 {
        is_right_at(self, arrival, rest.all, route.sends(rest.all))
          or (has_inner_rule(@rules, arrival.folder, rest.all)
            and rest.all.size > 1
            and subfolders.has(rest.all[0]))
          or (has_inner_rule(@rules, arrival.folder, rest.all) and any later in at..sources.size {
            stands_for(@rules, arrival.folder, sources[later], rest.all)
          })
      }
    }

    name = page[arrival.folder.size]
    if page.size > arrival.folder.size + 1 {
      subfolders.add(name)
    } else if @rules.by_pattern.get(Pattern { page, is_prefix: false }) is some(rule) {
      end = @end_of(rule)
      prove page == arrival.folder + [name] and rule_for(@rules, Segments { all: page }.all) == rule
      prove is_right_at(self, arrival, [name], visit_to(end))
      route.set_page(name, end)
    }
  }

  for name in subfolders {
    invariant traced.is_from(self)
    invariant every rest: Segments {
      if rest.all.size > 0 {
        is_right_at(self, arrival, rest.all, route.sends(rest.all))
          or (has_inner_rule(@rules, arrival.folder, rest.all)
            and rest.all.size > 1
            and _rest.has(rest.all[0]))
      }
    }

    inner = Arrival { folder: child(arrival.folder, name), has_circled: arrival.has_circled }
    usual = if @rules.by_pattern.get(Pattern { page: inner.folder, is_prefix: true })
        is some(rule) {
      @cut_by(rule, inner, edit traced)
    } else {
      inherited = route.inside(name)
      proof stays_usually_right(self, arrival, route, name, inner, inherited)
      inherited
    }

    deeper = @with_inner_rules(usual, inner, edit traced)
    proof is_right_from_outside(self, arrival, name, inner, deeper)
    route.set_folder(name, deeper)
  }

  route
}
