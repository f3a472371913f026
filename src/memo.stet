// What's remembered from one chain to the next, so that a walk can stop where an earlier one has
// been. It changes no answer, only how soon that comes. There are two kinds of memory.
//
// **The fates of pages,** since chains merge. Only the first page that each rule redirects in a
// chain is kept, because a loop that grows can pass very many that no other chain will.
//
// **The heads of growing loops.** Such a loop is only sure once an address has outgrown every rule,
// and no other address passes through the same pages. But a page's *head* may be all that the rules
// can see of it. That's what comes before the first name that no rule has at that depth or deeper.
// While a chain gets no shorter, the name stays out of sight, so every page with the same head
// meets the same rules. To save memory, each head that's kept is at most half as far along its
// trail as the one after it, which at most doubles a later walk.
import ./address { Page }
import ./browser { Hops, is_endless, lasts, line_at, page_at }
import ./chains { Fate, Lap, Loop, goes_around, is_fate, is_to_blame }
import ./rules { Rules, matches, rule_for }
import ./trails {
  Hop, Verdict, is_trail, is_verdict, keeps_rest_above, page_after, stays_above, verdict_before,
}
import ./trips { Segments }

part proofs/memo

pub type Memo {
  pub readonly fates: Map<Page, Fate> = Map(),
  pub readonly loops_by_head: Map<Page, Frozen<Loop>> = Map(),
  deepest: Map<Text, Int>,  // The last position that any rule's `from` has each name in.
}

// All that's remembered is true of these rules.
pub spec fn Memo.is_from(self, rules: Rules) -> Bool {
  (every page, fate in @fates { is_fate(rules, page, fate) })
    and (every head, found in @loops_by_head { catches_all(rules, head, found) })
    and are_deepest(rules, @deepest)
}

pub fn Memo.new(rules: Rules) -> Memo {
  claim result.is_from(rules)

  var deepest = Map<Text, Int>()
  for pattern, _ in rules.by_pattern {
    for at, name in pattern.page { deepest[name] = max(at, deepest.get(name) else 0) }
  }

  Memo { deepest }
}

// Returns what earlier chains have shown of this page's.
pub fn Memo.recall(self, rules: ProofOnly<Rules>, page: [Text]) -> Verdict? {
  proved require @is_from(rules)
  claim if result is some(verdict) { is_verdict(rules, page, verdict) }

  if @loop_for(rules, page) is some(found) {
    return Verdict { fate: :loops(found), floor: page.size }
  }

  Verdict { fate: try @fates.get(page) }
}

// Goes back over a trail from the verdict on its last page, and remembers what later chains can
// use. Returns the fate of its start.
pub fn Memo.learn(
  edit self,
  rules: ProofOnly<Rules>,
  start: ProofOnly<Page>,
  trail: [Hop],
  take last: Verdict,
) -> Fate {
  proved require @is_from(rules), is_trail(rules, start, trail)
  proved require is_verdict(rules, page_after(start, trail, trail.size), last)
  claim @is_from(rules) and is_fate(rules, start, result)

  var verdict = last, latest_for_head = trail.size
  for at, hop in reverse trail {
    invariant @is_from(rules) and is_verdict(rules, page_after(start, trail, at), verdict)

    verdict = verdict_before(rules, hop, verdict)
    if hop.is_first_use { @fates[hop.from] = verdict.fate }

    never_gets_shorter = verdict.floor == hop.from.size
    if verdict.fate is :loops(found) and never_gets_shorter and at <= latest_for_head {
      @add_head(rules, hop.from, found)
      latest_for_head = at / 2
    }
  }

  verdict.fate
}

// ## Heads

// Returns the loop that has caught a page with the same head.
fn Memo.loop_for(self, rules: ProofOnly<Rules>, page: [Text]) -> Frozen<Loop>? {
  proved require @is_from(rules)
  claim if result is some(found) {
    is_fate(rules, page, :loops(found)) and stays_above(rules, page, page.size)
  }

  if @loops_by_head.is_empty() { return none }
  size = try @head_size(page)
  found = try @loops_by_head.get(page[..size])
  prove page == page[..size] + page[size..]
  proof tail_is_caught(rules, page[..size], Segments { all: page[size..] }, found)
  found
}

// Records the loop of a page whose chain never gets shorter.
fn Memo.add_head(edit self, rules: ProofOnly<Rules>, page: [Text], found: Frozen<Loop>) {
  proved require @is_from(rules)
  proved require is_fate(rules, page, :loops(found)), stays_above(rules, page, page.size)
  claim @is_from(rules)

  size = @head_size(page) else return
  proof head_is_caught(rules, page[..size], page[size..], found)
  @loops_by_head[copy page[..size]] = found
}

// Returns none if the rules may see all of the page.
fn Memo.head_size(self, page: [Text]) -> Int? {
  claim if result is some(size) {
    0 <= size < page.size and not (@deepest.get(page[size]) is some(last) and size <= last)
  }

  for at, name in page {
    if not (@deepest.get(name) is some(last) and at <= last) { return at }
  }

  none
}
