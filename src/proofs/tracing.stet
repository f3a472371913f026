// Why a route takes each address in its folder along that address's own chain.
part of tracing

// Only a chain that a circular rule has cut can stop where a rule would take it on.
spec fn is_right_at(tracer: Tracer, arrival: Arrival, rest: [Text], target: browser.Visit) -> Bool {
  page = arrival.folder + rest
  is_sent(tracer.rules, tracer.may_stop(), page, target)
    or (target == trips.bare(page)
      and (rule_for(tracer.rules, page) is none or (arrival.has_circled and tracer.may_stop())))
}

spec fn is_right(tracer: Tracer, arrival: Arrival, route: Route) -> Bool {
  every rest: Segments {
    if rest.all.size > 0 {
      is_right_at(tracer, arrival, rest.all, route.sends(rest.all))
    }
  }
}

// The rule that applies is an exact one, or is deeper than the folder.
spec fn has_inner_rule(all: Rules, folder: [Text], rest: [Text]) -> Bool {
  rule_for(all, folder + rest) is some(rule) and rule.from.page.size > folder.size
}

spec fn is_usually_right(tracer: Tracer, arrival: Arrival, route: Route) -> Bool {
  every rest: Segments {
    if rest.all.size > 0 and not has_inner_rule(tracer.rules, arrival.folder, rest.all) {
      is_right_at(tracer, arrival, rest.all, route.sends(rest.all))
    }
  }
}

// `source` is this very address and has an exact rule, or they're in the same subfolder.
spec fn stands_for(all: Rules, folder: [Text], source: Page, rest: [Text]) -> Bool {
  rest.size > 0
    and source.size > folder.size
    and source[folder.size] == rest[0]
    and if rest.size == 1 {
      source.size == folder.size + 1
        and all.by_pattern.has(Pattern { page: source, is_prefix: false })
    } else {
      source.size > folder.size + 1
    }
}

proof fn inner_rule_has_source(all: Rules, folder: [Text], sources: [Page], rest: [Text]) {
  require rest.size > 0, has_inner_rule(all, folder, rest)
  require every pattern, _ in all.by_pattern {
    own = own_address_of(pattern)
    if folders.is_inside(own, folder) { sources.has(own) }
  }

  claim any page in sources { stands_for(all, folder, page, rest) }
}

// A subfolder with no rule of its own has the same rules around it as its parent.
proof fn stays_usually_right(
  tracer: Tracer,
  outer: Arrival,
  route: Route,
  name: Text,
  inner: Arrival,
  inherited: Route,
) {
  require inner.folder == outer.folder + [name], inner.has_circled == outer.has_circled
  require not tracer.rules.by_pattern.has(Pattern { page: inner.folder, is_prefix: true })
  require is_usually_right(tracer, outer, route)
  require every rest: Segments {
    if rest.all.size > 0 { inherited.sends(rest.all) == route.sends([name] + rest.all) }
  }

  claim is_usually_right(tracer, inner, inherited)
}

proof fn is_right_from_outside(
  tracer: Tracer,
  outer: Arrival,
  name: Text,
  inner: Arrival,
  route: Route,
) {
  require inner.folder == outer.folder + [name], inner.has_circled == outer.has_circled
  require is_right(tracer, inner, route)
  claim every rest: Segments {
    if rest.all.size > 1 and rest.all[0] == name {
      is_right_at(tracer, outer, rest.all, route.sends(rest.all[1..]))
    }
  }
}
