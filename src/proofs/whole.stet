// Why the rows of a whole map do what the routes do. A row only has to be right where no deeper row
// matches, so adding a row never spoils another.
part of whole

spec fn has_all_of(rows: Rules, fewer: Rules) -> Bool {
  every pattern, _ in fewer.by_pattern { rows.by_pattern.has(pattern) }
}

// A row matches the page, and is exact or has at least this many segments.
spec fn has_row_from(rows: Rules, page: [Text], size: Int) -> Bool {
  opaque
  any pattern, _ in rows.by_pattern {
    matches(pattern, page) and (not pattern.is_prefix or pattern.page.size >= size)
  }
}

proof fn more_rows_do_no_harm(fewer: Rules, rows: Rules) {
  require has_all_of(rows, fewer)
  claim every page: Segments {
    every size: browser.Hops {
      if has_row_from(fewer, page.all, size.count) { has_row_from(rows, page.all, size.count) }
    }
  }
}

spec fn is_sound_at(tracer: Tracer, rows: Rules, row: Rule, page: [Text], size: Int) -> Bool {
  is_sent(tracer.rules, tracer.may_stop(), page, hop(row, page)) or has_row_from(rows, page, size)
}

spec fn is_sound_in(tracer: Tracer, rows: Rules, row: Rule, folder: [Text], size: Int) -> Bool {
  every rest: Segments {
    if rest.all.size > 0 { is_sound_at(tracer, rows, row, folder + rest.all, size) }
  }
}

spec fn are_sound(tracer: Tracer, rows: Rules) -> Bool {
  opaque
  every pattern, row in rows.by_pattern {
    if pattern.is_prefix {
      is_sound_in(tracer, rows, row, pattern.page, pattern.page.size + 1)
    } else {
      is_sent(tracer.rules, tracer.may_stop(), pattern.page, hop(row, pattern.page))
    }
  }
}

spec fn sends_all(tracer: Tracer, folder: [Text], route: Route) -> Bool {
  every rest: Segments {
    if rest.all.size > 0 {
      is_sent(tracer.rules, tracer.may_stop(), folder + rest.all, route.sends(rest.all))
    }
  }
}

proof fn sends_all_inside(tracer: Tracer, folder: [Text], route: Route, name: Text, inner: Route) {
  require sends_all(tracer, folder, route)
  require route.folders.get(name) is some(found) and identical(found.value, inner)
  claim sends_all(tracer, folder + [name], inner)

  prove every rest: Segments {
    if rest.all.size > 0 {
      is_sent(tracer.rules, tracer.may_stop(), folder + [name] + rest.all, inner.sends(rest.all))
    }
  } by {
    longer = Segments { all: [name] + rest.all }
    prove folder + longer.all == folder + [name] + rest.all and longer.all[1..] == rest.all
    prove route.sends(longer.all) == inner.sends(rest.all)
  }
}

proof fn is_sound_from_outside(tracer: Tracer, rows: Rules, row: Rule, folder: [Text], name: Text) {
  require is_sound_in(tracer, rows, row, folder + [name], folder.size + 1)
  claim every rest: Segments {
    if rest.all.size > 1 and rest.all[0] == name {
      is_sound_at(tracer, rows, row, folder + rest.all, folder.size + 1)
    }
  } by {
    shorter = Segments { all: rest.all[1..] }
    prove folder + rest.all == folder + [name] + shorter.all
  }
}

proof fn prefix_row_is_sound(tracer: Tracer, fewer: Rules, rows: Rules, row: Rule) {
  require are_sound(tracer, fewer), row.from.is_prefix
  require is_sound_in(tracer, fewer, row, row.from.page, row.from.page.size + 1)
  require rows.by_pattern.get(row.from) == row
  require every other: Pattern {
    other == row.from or rows.by_pattern.get(other) == fewer.by_pattern.get(other)
  }

  claim are_sound(tracer, rows) and has_all_of(rows, fewer)
  claim every rest: Segments {
    if rest.all.size > 0 {
      has_row_from(rows, row.from.page + rest.all, row.from.page.size)
    }
  }

  more_rows_do_no_harm(fewer, rows)
}

// ## Every address that a rule matches has a row

spec fn is_outermost(all: Rules, pattern: Pattern) -> Bool {
  pattern.is_prefix
    and every other, _ in all.by_pattern { not (other.is_prefix and matches(other, pattern.page)) }
}

spec fn is_covered(rows: Rules, folder: [Text]) -> Bool {
  any outer, _ in rows.by_pattern { outer.is_prefix and outer.page.is_prefix_of(folder) }
}

spec fn covers_prefixes(all: Rules, rows: Rules) -> Bool {
  every pattern, _ in all.by_pattern {
    if pattern.is_prefix { is_covered(rows, pattern.page) }
  }
}

proof fn outermost_cover_all(all: Rules, rows: Rules) {
  require every other, _ in all.by_pattern {
    if is_outermost(all, other) { rows.by_pattern.has(other) }
  }

  claim covers_prefixes(all, rows)

  prove every pattern, _ in all.by_pattern {
    if pattern.is_prefix { is_covered(rows, pattern.page) }
  } by {
    outermost_covers(all, rows, pattern)
  }
}

proof fn outermost_covers(all: Rules, rows: Rules, pattern: Pattern) {
  require every other, _ in all.by_pattern {
    if is_outermost(all, other) { rows.by_pattern.has(other) }
  }

  require all.by_pattern.has(pattern), pattern.is_prefix
  claim is_covered(rows, pattern.page)
  decreases pattern.page.size

  prove every other, _ in all.by_pattern {
    if other.is_prefix and matches(other, pattern.page) { is_covered(rows, pattern.page) }
  } by {
    outermost_covers(all, rows, other)
  }
}

proof fn sound_rows_can_replace(tracer: Tracer, map: WholeMap) {
  require are_sound(tracer, map.rows), covers_prefixes(tracer.rules, map.rows)
  require map.circular.is_empty() == tracer.circular.is_empty()
  require every pattern, _ in tracer.rules.by_pattern {
    pattern.is_prefix or rule_for(map.rows, pattern.page) is not none
  }

  claim can_replace(tracer.rules, map)

  prove every page: Segments {
    if rule_for(map.rows, page.all) is some(row) {
      is_sent(tracer.rules, tracer.may_stop(), page.all, hop(row, page.all))
    }
  } by {
    if rule_for(map.rows, page.all) is some(row) and row.from.is_prefix {
      rest = Segments { all: page.all[row.from.page.size..] }
      prove page.all == row.from.page + rest.all
      prove is_sound_in(tracer, map.rows, row, row.from.page, row.from.page.size + 1)
      prove not has_row_from(map.rows, page.all, row.from.page.size + 1)
    }
  }

  prove every page: Segments {
    if rule_for(tracer.rules, page.all) is not none { rule_for(map.rows, page.all) is not none }
  } by {
    prove every outer, _ in map.rows.by_pattern {
      if matches(outer, page.all) { rule_for(map.rows, page.all) is not none }
    } by {
      rules.is_redirected(map.rows, outer, page.all)
    }
  }
}
