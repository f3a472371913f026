// The redirect rules: which one applies to a page, and where it sends a visitor.
import ./address { Address, Page }

// A prefix is an origin and whole folders, and matches every page inside them.
pub data Pattern { page: Page, is_prefix: Bool }

// The address that a pattern names. For /blog/*, that's /blog/.
pub spec fn own_address_of(pattern: Pattern) -> [Text] {
  if pattern.is_prefix { pattern.page + [""] } else { pattern.page }
}

pub fn Pattern.own_address(self) -> Page {
  claim result == own_address_of(self)

  if @is_prefix { @page + [""] } else { @page }
}

pub data Rule {
  line: Int,
  from: Pattern,
  to: Address,
  keeps_rest: Bool,  // What follows the prefix is added to the target.
}

// Returns the rule's `from` as a rules file has it, with a * for a prefix.
pub fn Rule.written_from(self) -> Page {
  if @from.is_prefix { @from.page + ["*"] } else { @from.page }
}

pub fn Rule.written_to(self) -> Address {
  if @keeps_rest { Address { ..@to, page: @to.page + ["*"] } } else { @to }
}

pub type Rules {
  pub readonly by_pattern: Map<Pattern, Rule> = Map(),
  pub readonly depth: Size = 0,  // No pattern or target has more segments than this.
  prefix_sizes: Set<Int> = Set(),
}
  claim every pattern, rule in @by_pattern {
    rule.from == pattern and pattern.page.size <= @depth and rule.to.page.size <= @depth
  }

  claim every pattern, _ in @by_pattern {
    if pattern.is_prefix { @prefix_sizes.has(pattern.page.size) }
  }

pub spec fn matches(pattern: Pattern, page: [Text]) -> Bool {
  if pattern.is_prefix {
    pattern.page.size < page.size and page[..pattern.page.size] == pattern.page
  } else {
    page == pattern.page
  }
}

// **An exact rule beats a prefix rule, and a longer prefix beats a shorter one.**
pub spec fn beats(pattern: Pattern, other: Pattern) -> Bool {
  other.is_prefix and (not pattern.is_prefix or pattern.page.size > other.page.size)
}

pub spec fn wins(rules: Rules, pattern: Pattern, page: [Text]) -> Bool {
  matches(pattern, page) and every other, _ in rules.by_pattern {
    if other != pattern and matches(other, page) { beats(pattern, other) }
  }
}

pub spec fn rule_for(rules: Rules, page: [Text]) -> Rule? {
  opaque

  claim if result is some(rule) {
    rules.by_pattern.get(rule.from) == rule and wins(rules, rule.from, page)
  }

  claim every pattern, rule in rules.by_pattern {
    if wins(rules, pattern, page) { result == rule }
  }

  rules.by_pattern.values().first_where(rule => wins(rules, rule.from, page))
}

// If any rule matches a page, one of them applies.
pub proof fn is_redirected(rules: Rules, pattern: Pattern, page: [Text]) {
  require rules.by_pattern.has(pattern), matches(pattern, page)
  claim rule_for(rules, page) is some(rule) and (rule.from == pattern or beats(rule.from, pattern))
  decreases if pattern.is_prefix { page.size - pattern.page.size } else { 0 }

  prove every other, _ in rules.by_pattern {
    if other != pattern and matches(other, page) and not beats(pattern, other) {
      rule_for(rules, page) is some(rule) and beats(rule.from, pattern)
    }
  } by {
    is_redirected(rules, other, page)
  }
}

pub fn Rules.new() -> Rules { Rules {} }

// Returns the rules that are in force.
pub fn Rules.of(written: [Rule]) -> Rules {
  // Of the rules for one pattern, the first applies.
  claim every pattern: Pattern {
    result.by_pattern.get(pattern) == written.first_where(rule => rule.from == pattern)
  }

  var rules = Rules.new()
  for rule in written { rules.add(rule) }
  rules
}

// Adds a rule, unless an earlier one has the same pattern.
pub fn Rules.add(edit self, take rule: Rule) {
  claim @by_pattern.get(old rule.from) == ((old @by_pattern).get(old rule.from) else old rule)
  claim every other: Pattern {
    other == old rule.from or @by_pattern.get(other) == (old @by_pattern).get(other)
  }

  if not @by_pattern.has(rule.from) { @put(rule) }
}

// Adds a rule, in place of any that has the same pattern.
pub fn Rules.put(edit self, take rule: Rule) {
  claim @by_pattern.get(old rule.from) == old rule
  claim every other: Pattern {
    other == old rule.from or @by_pattern.get(other) == (old @by_pattern).get(other)
  }

  @depth = max(@depth, max(rule.from.page.size, rule.to.page.size))
  if rule.from.is_prefix { @prefix_sizes.add(rule.from.page.size) }
  @by_pattern[rule.from] = rule
}

// Returns the rule that redirects a page.
pub fn Rules.winner(self, page: [Text]) -> read Rule? {
  claim result == rule_for(self, page)
  claim (result is none) == every pattern, _ in @by_pattern { not matches(pattern, page) }

  if page.size <= @depth and @by_pattern.get(Pattern { page, is_prefix: false }) is some(rule) {
    return rule
  }

  @longest_prefix(page)
}

// Returns the rule that would redirect a page if it had no exact rule.
pub fn Rules.longest_prefix(self, page: [Text]) -> read Rule? {
  claim if result is some(rule) {
    @by_pattern.get(rule.from) == rule and rule.from.is_prefix and matches(rule.from, page)
  }

  claim every pattern, _ in @by_pattern {
    if pattern.is_prefix and matches(pattern, page) {
      result is some(rule) and pattern.page.size <= rule.from.page.size
    }
  }

  for size in reverse 0..min(page.size, @depth + 1) {
    invariant every pattern, _ in @by_pattern {
      if pattern.is_prefix and matches(pattern, page) { pattern.page.size < size }
    }

    if not @prefix_sizes.has(size) { continue }  // This saves copying and hashing each prefix.
    if @by_pattern.get(Pattern { page: copy page[..size], is_prefix: true }) is some(rule) {
      return rule
    }
  }

  none
}

// Returns where the rule points for a page that it matches.
pub fn Rule.target_for(self, page: [Text]) -> Address {
  require @from.page.size <= page.size

  var target = copy @to
  if @keeps_rest { target.page.extend(page[@from.page.size..]) }
  target
}

// Returns where a visitor lands who is sent to `target`. The visitor's query and fragment are
// carried along, unless the target has its own.
pub fn redirected(visitor: Address, take target: Address) -> Address {
  Address {
    page: target.page,
    query: target.query else visitor.query,
    fragment: target.fragment else visitor.fragment,
  }
}

pub fn Rule.loses_query(self) -> Bool { @to.query is not none }

// A target's *suffix* is its query and its fragment, and it's *plain* if neither has a *. Only a
// path can keep the rest, so a * in a suffix would reach the visitor as it is.
pub spec fn is_plain_suffix(query: Text?, fragment: Text?) -> Bool {
  not (query is some(text) and text.has('*')) and not (fragment is some(name) and name.has('*'))
}

pub spec fn have_plain_suffixes(all: [Rule]) -> Bool {
  every rule in all { is_plain_suffix(rule.to.query, rule.to.fragment) }
}
