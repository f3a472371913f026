// Follows the chains of all the addresses in a folder at once.
//
// Once a hop has brought them to a folder, a rule at or around that folder keeps at least as much
// of each address, so it doesn't cut. A prefix rule that's deeper inside the folder always does.
import ./address { Address, Page }
import ./chains
import ./folders { Folders, child }
import ./routes { Route, staying_in }
import ./rules { Pattern, Rule, Rules, redirected }

// The addresses in a folder, partway along their chains.
data Arrival {
  folder: Page,
  has_circled: Bool,  // A circular rule has cut them already.
}

pub type Tracer {
  rules: Rules,
  circular: Map<Pattern, Rule>,
  sources: Folders,          // Each rule's own address.
  ends: Map<Page, Address>,  // Where the chain ends from each target that's one page.
}

// Chains merge, so each folder is traced just once.
pub type Traced { routes: Map<Arrival, Route> = Map() }

pub fn Traced.new() -> Traced { Traced {} }

// The rules can't have a loop, or tracing wouldn't finish.
pub fn Tracer.new(rules: Rules, circular: Map<Pattern, Rule>) -> Tracer {
  Tracer { rules, circular, sources: Folders.new([], rules), ends: ends_of_targets(rules) }
}

fn ends_of_targets(rules: Rules) -> Map<Page, Address> {
  targets = rules.by_pattern.values().filter(rule => not rule.keeps_rest).map(rule => rule.to.page)
  var ends = Map<Page, Address>()
  for outcome in chains.follow_all(rules, targets) {
    if outcome.fate is :ends(target, _) { ends[outcome.page] = target }
  }

  ends
}

// Returns where the addresses under a prefix rule are sent, if they aren't listed.
pub fn Tracer.route_for(self, rule: Rule, edit traced: Traced) -> Route {
  start = Arrival { folder: rule.from.page, has_circled: false }
  @with_inner_rules(@cut_by(rule, start, edit traced), start, edit traced)
}

// Returns the route that they'd take if this prefix rule applied to all of them.
fn Tracer.sent_by(self, rule: Rule, arrival: Arrival, edit traced: Traced) -> Route {
  if not rule.keeps_rest { return Route { to: @end_of(rule), keeps_rest: false } }
  @trace(arrival.moved_by(rule), edit traced).after(rule.to)
}

// The same, for the folder's own rule. A chain stops just before its second cut by a circular rule.
fn Tracer.cut_by(self, rule: Rule, arrival: Arrival, edit traced: Traced) -> Route {
  if not @circular.has(rule.from) { return @sent_by(rule, arrival, edit traced) }
  if arrival.has_circled { return staying_in(arrival.folder) }
  @sent_by(rule, Arrival { folder: arrival.folder, has_circled: true }, edit traced)
}

// A chain that meets an exact rule or a fixed target goes to its end.
fn Tracer.end_of(self, rule: Rule) -> Address { redirected(rule.to, @ends[rule.to.page]) }

fn Arrival.moved_by(self, rule: Rule) -> Arrival {
  Arrival { folder: rule.target_for(@folder).page, has_circled: @has_circled }
}

fn Tracer.rule_around(self, arrival: Arrival) -> read Rule? {
  @rules.longest_prefix(child(arrival.folder, ""))
}

fn Tracer.trace(self, arrival: Arrival, edit traced: Traced) -> Route {
  if traced.routes.get(arrival) is some(route) { return route }

  // Starting at the far end keeps a long chain from overflowing the stack.
  for later in reverse @untraced_after(arrival, traced) { _ = @trace(later, edit traced) }

  usual = if @rule_around(arrival) is some(rule) {
    @sent_by(rule, arrival, edit traced)
  } else {
    staying_in(arrival.folder)
  }

  route = @with_inner_rules(usual, arrival, edit traced)
  traced.routes[arrival] = route
  route
}

// Lists the folders that the addresses go on to without a cut, up to one that has been traced.
fn Tracer.untraced_after(self, arrival: Arrival, traced: Traced) -> List<Arrival> {
  var trail = List<Arrival>(), next = copy arrival
  while @rule_around(next) is some(rule) and rule.keeps_rest {
    next = next.moved_by(rule)
    if traced.routes.has(next) { break }
    trail.push(next)
  }

  trail
}

// `route` is for the addresses that no rule deeper in the folder applies to. This adds the others.
fn Tracer.with_inner_rules(
  self,
  take route: Route,
  arrival: Arrival,
  edit traced: Traced,
) -> Route {
  var subfolders = Set<Text>()
  for page in @sources.pages_in(arrival.folder) {
    name = page[arrival.folder.size]
    if page.size > arrival.folder.size + 1 {
      subfolders.add(name)
    } else if @rules.by_pattern.get(Pattern { page, is_prefix: false }) is some(rule) {
      route.set_page(name, @end_of(rule))
    }
  }

  for name in subfolders {
    inner = Arrival { folder: child(arrival.folder, name), has_circled: arrival.has_circled }
    usual = if @rules.by_pattern.get(Pattern { page: inner.folder, is_prefix: true })
        is some(rule) {
      @cut_by(rule, inner, edit traced)
    } else {
      route.inside(name)
    }

    route.set_folder(name, @with_inner_rules(usual, inner, edit traced))
  }

  route
}
