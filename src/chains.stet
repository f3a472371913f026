// Follows chains of redirects to their ends.
import ./address { Address, Page }
import ./rules { Rules, redirected }

pub type Fate =
  // One redirect to `target` does what the chain's `hops` redirects did.
  | ends(target: Address, hops: Int)
  | loops(Loop)

pub data Loop {
  lines: List<Int>,  // Its rules, in the order that they're met, from the lowest line.
  grows: Bool,       // The address gets longer each time around.
}

// There's no limit on hops. Loops are found by Brent's method, which compares each page with a mark
// that moves up ever less often. The mark also moves to any page that's shorter than it.
pub fn follow(rules: Rules, start: Page) -> Fate {
  var here = Address { page: start }, hops = 0
  var mark = copy start, lap = List<Int>(), patience = 1
  while rules.winner(here.page) is some(rule) {
    here = redirected(here, rule.target_for(here.page))
    hops += 1
    lap.push(rule.line)
    if repeats(mark, here.page, rules.depth) {
      return :loops(Loop { lines: from_lowest(lap), grows: here.page.size > mark.size })
    }

    if here.page.size < mark.size or lap.size == patience {
      if lap.size == patience { patience *= 2 }
      mark = here.page
      lap.clear()
    }
  }

  :ends(here, hops)
}

// Returns true if a chain that went from `mark` to `page`, and was never shorter than `mark`, has
// to do so forever. A rule such as /a/* to /a/b/* never comes back to the same page. But rules only
// look at a page's first `depth` segments, so it's enough that those come back.
fn repeats(mark: [Text], page: [Text], depth: Size) -> Bool {
  page == mark or (depth < mark.size <= page.size and page[..depth] == mark[..depth])
}

// Describes a loop in the same way wherever it was entered.
fn from_lowest(lap: [Int]) -> List<Int> {
  lowest = lap.find_min_by(line => line) else panic("a loop has a rule")
  Set.of(lap[lowest..] + lap[..lowest]).keys()
}
