// Lists the old addresses, and makes a single-hop redirect for each.
import csv
import ./address { Address, Page, page_text }
import ./chains { Outcome }
import ./rules { Rules }

pub data Redirect { from: Page, to: Address }

// Returns the address that each rule names, and then the others, without repeats.
pub fn old_pages(rules: Rules, others: [Page]) -> List<Page> {
  var pages = Set<Page>()
  for pattern, _ in rules.by_pattern {
    pages.add(if pattern.is_prefix { pattern.page + [""] } else { pattern.page })
  }

  pages.extend(others)
  pages.keys()
}

pub fn redirects(all: [Outcome]) -> List<Redirect> {
  var found = List<Redirect>()
  for outcome in all {
    if outcome.fate is :ends(target, hops) and hops > 0 {
      found.push(Redirect { from: outcome.page, to: target })
    }
  }

  found
}

// The result can be read back as rules.
pub fn as_csv(all: [Redirect]) -> Text {
  var writer = csv.Writer.for_programs(',', line_ending: :lf)
  writer.write_row(["from", "to"])
  for redirect in all {
    writer.write_row([page_text(redirect.from), redirect.to.text()])
  }

  writer.take_text()
}
