// A slow, plain version of --whole, on text. It calls none of the program's code.
import ./model { Redirect }

fn leads_to(rule: Redirect, other: Redirect) -> Bool {
  (target, source) = (rule.to.folder(), other.from.folder())
  target.starts_with(source) or source.starts_with(target)
}

// Returns the positions of the circular rules.
pub fn circular_rules(redirects: [Redirect]) -> List<Int> {
  var keepers = List<Int>()
  for at, rule in redirects {
    is_in_force = redirects.find_where(each => each.source() == rule.source()) == at
    if is_in_force and rule.kind == :prefix_to_prefix { keepers.push(at) }
  }

  keepers.filter(start => {
    var reached = keepers.filter(at => leads_to(redirects[start], redirects[at]))
    for _ in keepers {
      reached = keepers.filter(
        at => reached.has(at) or reached.any(from => leads_to(redirects[from], redirects[at]))
      )
    }

    reached.has(start)
  })
}
