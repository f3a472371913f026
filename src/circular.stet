// Finds the circular rules, such as /en/* to /*, which one chain may meet any number of times.
import graph
import ./address { Page }
import ./rules { Pattern, Rule, Rules }

// A rule leads to its target folder, and that leads to every rule that's at it, inside it or around
// it. Edges straight from rule to rule could number the square of the rules.
type Node = rule(from: Page) | target(Page)

// Returns the rules that keep the rest and lead back to themselves, in line order.
pub fn find_all(rules: Rules) -> Map<Pattern, Rule> {
  keepers = rules.by_pattern.filter((_, rule) => rule.keeps_rest)

  // No node leads straight to itself, so those on a cycle are those that share a group.
  starts = keepers.map((pattern, _) => Node.rule(pattern.page))
  groups = graph.strongly_connected_components(starts, edges_of(keepers))
  on_cycle = Set.of(groups.filter(group => group.size > 1).flat_map(group => group))
  keepers.filter((pattern, _) => on_cycle.has(:rule(pattern.page)))
}

fn edges_of(keepers: Map<Pattern, Rule>) -> List<(Node, Node)> {
  var edges = List<(Node, Node)>(), sources = Set<Page>(), targets = Set<Page>()
  for pattern, rule in keepers {
    edges.push((:rule(pattern.page), :target(rule.to.page)))
    sources.add(pattern.page)
    targets.add(rule.to.page)
  }

  for target in targets {
    for source in at_or_around(target, sources) { edges.push((:target(target), :rule(source))) }
  }

  for source in sources {
    for target in at_or_around(source, targets) { edges.push((:target(target), :rule(source))) }
  }

  edges
}

// Returns those of `among` that are this folder, or that it's inside.
fn at_or_around(folder: Page, among: Set<Page>) -> List<Page> {
  var found = List<Page>(), outer = Page()
  for segment in folder {
    outer.push(segment)
    if among.has(outer) { found.push(outer) }
  }

  found
}
