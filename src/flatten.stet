// Lists the old addresses, and makes a single-hop redirect for each.
import csv
import ./address { Address, Page, page_text, shortened, url_of }
import ./browser { Hops, is_endless }
import ./chains { Outcome, are_true_outcomes, is_shortcut }
import ./rules { Rules, own_address_of, rule_for }

pub data Redirect { from: Page, to: Address }

pub data Flattened { outcomes: List<Outcome>, redirects: List<Redirect> }

// Flattens the address that each rule names, and then the others.
pub fn flatten(rules: Rules, others: [Page]) -> Flattened {
  claim terminates
  claim are_true_outcomes(rules, result.outcomes)

  // **A flattened redirect ends at exactly the address that the original chain reached.**
  claim every redirect in result.redirects {
    any hops: Hops {
      hops.count > 0 and is_shortcut(rules, redirect.from, redirect.to, hops.count)
    }
  }

  // **An address caught in a loop is never given a destination,** and nobody needs a second hop.
  claim every redirect in result.redirects {
    not is_endless(rules, redirect.from) and rule_for(rules, redirect.to.page) is none
  }

  // **No listed address is forgotten.**
  claim every page: Page {
    if is_listed(rules, others, page) {
      result.outcomes.any(outcome => outcome.page == page)
        and (rule_for(rules, page) is none
          or is_endless(rules, page)
          or result.redirects.any(redirect => redirect.from == page))
    }
  }

  // Nothing else is flattened, and nothing is flattened twice.
  claim every outcome in result.outcomes { is_listed(rules, others, outcome.page) }
  claim every redirect in result.redirects { is_listed(rules, others, redirect.from) }
  claim result.redirects.all_distinct(redirect => redirect.from)

  outcomes = chains.follow_all(rules, old_pages(rules, others))
  prove every outcome in outcomes {
    if outcome.fate is :ends(target, hops) {
      not is_endless(rules, outcome.page)
        and rule_for(rules, target.page) is none
        and (hops == 0) == (rule_for(rules, outcome.page) is none)
    }
  } by {
    if outcome.fate is :ends(target, hops) {
      chains.shortcut_ends(rules, outcome.page, target, hops)
    }
  }

  proof pages_stay_distinct(outcomes)
  Flattened { outcomes, redirects: outcomes.filter_map(outcome => redirect_for(outcome)) }
}

pub spec fn is_listed(rules: Rules, others: [Page], page: Page) -> Bool {
  others.has(page) or any pattern, _ in rules.by_pattern { page == own_address_of(pattern) }
}

// `outcomes` has the fate of each listed address.
pub spec fn are_listed_outcomes(rules: Rules, others: [Page], outcomes: [Outcome]) -> Bool {
  are_true_outcomes(rules, outcomes) and every page: Page {
    outcomes.any(outcome => outcome.page == page) == is_listed(rules, others, page)
  }
}

fn old_pages(rules: Rules, others: [Page]) -> List<Page> {
  claim every page: Page { result.has(page) == is_listed(rules, others, page) }
  claim result.all_distinct(page => page)

  var pages = Set<Page>()
  for pattern, _ in rules.by_pattern { pages.add(pattern.own_address()) }
  pages.extend(others)
  pages.keys()
}

fn redirect_for(outcome: Outcome) -> Redirect? {
  if outcome.fate is :ends(target, hops) and hops > 0 {
    Redirect { from: outcome.page, to: target }
  } else {
    none
  }
}

proof fn pages_stay_distinct(outcomes: [Outcome]) {
  require outcomes.all_distinct(outcome => outcome.page)
  claim outcomes
    .filter_map(outcome => redirect_for(outcome))
    .all_distinct(redirect => redirect.from)
  decreases outcomes.size

  if outcomes.last() is some(last) {
    earlier = outcomes[..outcomes.size - 1]
    pages_stay_distinct(earlier)
  }
}

// Returns `from` and `to`, each as a path on the site if that means the same in a rules file.
pub fn Redirect.short_texts(self, home: Page) -> (Text, Text) {
  // A target's path is read as being on its rule's origin, which may not be the site's.
  to = if @from[0] == home[0] { @to.short_text(home) } else { @to.text() }
  (Address { page: @from }.short_text(home), to)
}

pub spec fn is_row_of(row: [Text], redirect: Redirect, paths_on: Page?) -> Bool {
  opaque
  (from, to) = (redirect.from.join("/"), url_of(redirect.to))
  site = paths_on?.first() else return row == [from, to]
  target = if redirect.from.first() == site { shortened(to, site) } else { to }
  row == [shortened(from, site), target]
}

// A browser that's at `origin` takes the field for this URL. After //, it would look for a host.
pub spec fn is_read_as(field: [u8], origin: [u8], url: [u8]) -> Bool {
  field == url or (field.starts_with("/") and not field.starts_with("//") and origin + field == url)
}

// **A path never stands for another address,** when `from` is read on the site, and `to` at `from`.
pub proof fn paths_mean_the_same(row: [Text], redirect: Redirect, home: Page) {
  require home.size > 0, redirect.from.size > 0, is_row_of(row, redirect, home)
  claim row.size == 2 and is_read_as(row[0], home[0], redirect.from.join("/"))
  claim is_read_as(row[1], redirect.from[0], url_of(redirect.to))
}

// The rows are a header, and then each redirect in order, and nothing else.
pub spec fn are_rows_of(rows: [List<Text>], all: [Redirect], paths_on: Page?) -> Bool {
  rows.size == 1 + all.size
    and rows[0] == ["from", "to"]
    and every at, redirect in all { is_row_of(rows[1 + at], redirect, paths_on) }
}

fn Redirect.row(self, paths_on: Page?) -> [Text; 2] {
  claim is_row_of(result, self, paths_on)

  home = paths_on else return [page_text(@from), @to.text()]
  (from, to) = @short_texts(home)
  [from, to]
}

// The result can be read back as rules. `paths_on` is the site whose addresses are shortened.
pub fn as_csv(all: [Redirect], paths_on: Page?) -> Text {
  // **A CSV reader finds exactly these redirects,** whatever commas and quotes they have.
  claim are_rows_of(csv.rows(result, ','), all, paths_on)

  var writer = csv.Writer.for_programs(',', line_ending: :lf)
  writer.write_row(["from", "to"])
  spec var rows: List<List<Text>> = [["from", "to"]]
  proof csv.written_table_grows(writer.pending_text(), "", rows, 0, writer)
  for at, redirect in all {
    invariant has_written(writer, rows) and are_rows_of(rows, all[..at], paths_on)

    row = redirect.row(paths_on)
    spec before = writer.pending_text()
    writer.write_row(row)
    spec rows = rows + [row]
    proof csv.written_table_grows(writer.pending_text(), before, rows, 1 + at, writer)
  }

  proof csv.written_table_reads_back(writer.pending_text(), rows, ',', false)
  writer.take_text()
}

spec fn has_written(writer: csv.Writer, rows: [List<Text>]) -> Bool {
  writer.separator_byte() == ','
    and not writer.escapes_formulas()
    and csv.is_written_table(writer.pending_text(), rows, ',', false)
    and every row in rows { row.size == 2 }
}
