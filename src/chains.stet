// Follows chains of redirects to their ends.
import ./address { Address, Page }
import ./rules { Rules, redirected }

pub type Fate =
  // One redirect to `target` does what the chain's `hops` redirects did.
  | ends(target: Address, hops: Int)
  | loops(Frozen<Loop>)

pub data Loop {
  lines: List<Int>,  // Its rules, in the order that they're met, from the lowest line.
  grows: Bool,       // The address gets longer each time around.
}

pub data Outcome { page: Page, fate: Fate }

// Chains that merge are only followed once from where they meet.
pub fn follow_all(rules: Rules, pages: [Page]) -> List<Outcome> {
  var outcomes = List<Outcome>(), known = Map<Page, Fate>()
  for page in pages {
    outcomes.push(Outcome { page, fate: follow(rules, page, edit known) })
  }

  outcomes
}

data Hop { from: Page, to: Address, line: Int }

// Walks the chain until its fate is plain, and then back, to record the fate of each page on it.
fn follow(rules: Rules, start: Page, edit known: Map<Page, Fate>) -> Fate {
  var trail = List<Hop>()
  var fate = walk(rules, start, known, edit trail)
  for hop in reverse trail {
    fate = fate_before(hop, fate)
    known[hop.from] = fate
  }

  fate
}

fn fate_before(hop: Hop, take later: Fate) -> Fate {
  match take later {
    :ends(target, hops) => :ends(redirected(hop.to, target), hops + 1)
    :loops(found) => :loops(found)
  }
}

// Adds the hops from `start` to `trail`, and returns the fate of the page where it stopped.
//
// There's no limit on hops. Loops are found by Brent's method, which compares each page with a mark
// that moves up ever less often. The mark also moves to any page that's shorter than it.
fn walk(rules: Rules, start: Page, known: Map<Page, Fate>, edit trail: List<Hop>) -> Fate {
  var page = copy start, mark = 0, patience = 1
  loop {
    if known.get(page) is some(fate) { return fate }
    rule = rules.winner(page) else return :ends(Address { page }, 0)
    to = rule.target_for(page)
    trail.push(Hop { from: page, to, line: rule.line })
    page = to.page

    marked = trail[mark].from
    if repeats(marked, page, rules.depth) {
      lines = from_lowest(trail[mark..].map(hop => hop.line))
      return :loops(Frozen.of(Loop { lines, grows: page.size > marked.size }))
    }

    if trail.size - mark == patience {
      patience *= 2
      mark = trail.size
    } else if page.size < marked.size {
      mark = trail.size
    }
  }
}

// Returns true if a chain that went from `mark` to `page`, and was never shorter than `mark`, has
// to do so forever. A rule such as /a/* to /a/b/* never comes back to the same page. But rules only
// look at a page's first `depth` segments, so it's enough that those come back.
fn repeats(mark: [Text], page: [Text], depth: Size) -> Bool {
  page == mark or (depth < mark.size <= page.size and page[..depth] == mark[..depth])
}

// Describes a loop in the same way wherever it was entered.
fn from_lowest(lap: [Int]) -> List<Int> {
  lowest = lap.find_min_by(line => line) else panic("a loop has a rule")
  Set.of(lap[lowest..] + lap[..lowest]).keys()
}
