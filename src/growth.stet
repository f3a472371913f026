// Lets the addresses in a growing loop share one long walk.
//
// Such a loop is only sure once an address has outgrown every rule, and no other address passes
// through the same pages. But a page's *head* may be all that the rules can see of it. That's what
// comes before the first name that no rule has at that depth or deeper. While a chain gets no
// shorter, the name stays out of sight, so every page with the same head meets the same rules.
import ./address { Page }
import ./browser { Hops, is_endless, lasts, line_at, page_at }
import ./chains { Lap, Loop, goes_around, is_fate, is_to_blame }
import ./rules { Rules, matches, rule_for }
import ./trails { keeps_rest_above, stays_above }
import ./trips { Segments }

part proofs/growth

pub type GrowingLoops {
  deepest: Map<Text, Int>,  // The last position that any rule's `from` has each name in.
  pub readonly by_head: Map<Page, Frozen<Loop>> = Map(),
}

pub spec fn GrowingLoops.are_from(self, rules: Rules) -> Bool {
  are_deepest(rules, @deepest) and every head, found in @by_head { catches_all(rules, head, found) }
}

pub fn GrowingLoops.new(rules: Rules) -> GrowingLoops {
  claim result.are_from(rules)

  var deepest = Map<Text, Int>()
  for pattern, _ in rules.by_pattern {
    for at, name in pattern.page { deepest[name] = max(at, deepest.get(name) else 0) }
  }

  GrowingLoops { deepest }
}

// Returns the loop that has caught a page with the same head.
pub fn GrowingLoops.loop_for(self, rules: ProofOnly<Rules>, page: [Text]) -> Frozen<Loop>? {
  proved require @are_from(rules)
  claim if result is some(found) {
    is_fate(rules, page, :loops(found)) and stays_above(rules, page, page.size)
  }

  if @by_head.is_empty() { return none }
  size = try @head_size(page)
  found = try @by_head.get(page[..size])
  prove page == page[..size] + page[size..]
  proof tail_is_caught(rules, page[..size], Segments { all: page[size..] }, found)
  found
}

// Records the loop of a page whose chain never gets shorter.
pub fn GrowingLoops.add(edit self, rules: ProofOnly<Rules>, page: [Text], found: Frozen<Loop>) {
  proved require @are_from(rules)
  proved require is_fate(rules, page, :loops(found)), stays_above(rules, page, page.size)
  claim @are_from(rules)

  size = @head_size(page) else return
  proof head_is_caught(rules, page[..size], page[size..], found)
  @by_head[copy page[..size]] = found
}

// Returns none if the rules may see all of the page.
fn GrowingLoops.head_size(self, page: [Text]) -> Int? {
  claim if result is some(size) {
    0 <= size < page.size and not (@deepest.get(page[size]) is some(last) and size <= last)
  }

  for at, name in page {
    if not (@deepest.get(name) is some(last) and at <= last) { return at }
  }

  none
}
