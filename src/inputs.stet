// Reads the rules and the lists of pages. A file with a mistake is refused whole, since skipping a
// rule would change where other chains end.
import csv
import ./address { Address, AddressError, Page }
import ./rules { Pattern, Rule, have_plain_suffixes, is_plain_suffix }

// All that the user gave the command.
pub data Input {
  home: Page,           // The root of --site.
  written: List<Rule>,  // Every rule of the file, even one that's overruled.
  live: List<Page>,
  others: List<Page>,  // The old addresses in --old.
}

pub data Mistake { line: Int, message: Text }
pub data Mistakes { all: List<Mistake> }

type Problem { message: Text }

// Passes a file's text to `parse`. A line that isn't UTF-8 is listed for that alone, among the
// mistakes on the other lines.
pub fn read_utf8<T: Owned>(bytes: [u8], parse: fn(Str) -> T fails Mistakes) -> T {
  if bytes.utf8() is some(text) { return parse(text) }

  var bad_lines = Set<Int>()
  for index, line in bytes.lines() {
    if line.utf8() is none { bad_lines.add(index + 1) }
  }

  var mistakes = bad_lines.map(line => Mistake { line, message: "the line isn't UTF-8 text" })
  _ = parse(bytes.utf8_lossy()) catch e {
    mistakes.append(e.all.filter(each => not bad_lines.has(each.line)))
  }

  fail Mistakes { all: mistakes.sorted_by(each => each.line) }
}

// Reads a CSV file with the columns `from` and `to`.
pub fn read_rules(text: Str, site: Page) -> List<Rule> {
  claim if succeeds { have_plain_suffixes(result) }

  var all = List<Rule>(), mistakes = List<Mistake>()
  {
    var rows = csv.named_reader(text, ',')
    if rows.names.map(name => name.lower_ascii()) != ["from", "to"] {
      fail Mistakes { all: [Mistake { line: 1, message: "the first line has to be from,to" }] }
    }

    while rows.next() {
      all.push(read_rule(rows.row[0], rows.row[1], rows.line, site)) catch problem {
        mistakes.push(Mistake { line: rows.line, message: problem.message })
      }
    }
  } catch csv.ParseError(e) {
    mistakes.push(Mistake { line: e.line, message: e.kind.message().text() })
  }

  if not mistakes.is_empty() { fail Mistakes { all: mistakes } }
  all
}

// Reads an address from each line. Rules don't look at queries or fragments, so those are left off.
pub fn read_pages(text: Str, site: Page) -> List<Page> {
  var pages = List<Page>(), mistakes = List<Mistake>()
  for index, line in text.lines() {
    if line.is_blank() { continue }
    pages.push(read_page(line, site)) catch problem {
      mistakes.push(Mistake { line: index + 1, message: problem.message })
    }
  }

  if not mistakes.is_empty() { fail Mistakes { all: mistakes } }
  pages
}

fn read_page(text: Str, site: Page) -> Page {
  listed = address.read_on_site(text, site) catch e { fail problem("the address", e) }
  if has_star_in_path(listed.page) {
    fail Problem { message: "only a rule can have a *. {star_advice}" }
  }

  listed.page
}

fn read_rule(from_text: Str, to_text: Str, line: Int, site: Page) -> Rule {
  claim if succeeds { is_plain_suffix(result.to.query, result.to.fragment) }

  source = address.read_on_site(from_text, site) catch e { fail problem("\"from\"", e) }
  if source.query is not none or source.fragment is not none {
    fail Problem { message: "\"from\" has a query or a fragment, but rules only match paths" }
  }

  target = address.read_relative(to_text, source.page) catch e { fail problem("\"to\"", e) }
  if (target.query else "").has('*') or (target.fragment else "").has('*') {
    reason = "the rest can only be kept in the path"
    fail Problem { message: "\"to\" has a * in its query or fragment, but {reason}. {star_advice}" }
  }

  from = pattern(source.page)
  to = pattern(target.page)
  if to.is_prefix and not from.is_prefix {
    fail Problem { message: "\"to\" ends in /*, but \"from\" doesn't" }
  }

  Rule { line, from, to: Address { ..target, page: to.page }, keeps_rest: to.is_prefix }
}

const star_advice = "For a star itself, write %2A"

fn pattern(page: [Text]) -> Pattern {
  is_prefix = page.last() == "*"
  fixed = if is_prefix { page[..page.size - 1] } else { page }
  if has_star_in_path(fixed) {
    fail Problem { message: "a * has to follow a / and end the path. {star_advice}" }
  }

  Pattern { page: fixed, is_prefix }
}

fn has_star_in_path(page: [Text]) -> Bool { page.any(segment => segment.has('*')) }

fn problem(subject: Str, error: AddressError) -> Problem {
  Problem { message: "{subject} {error.complaint()}" }
}
