// Chooses what goes to standard output, and writes it as CSV.
import csv
import ./address { Page }
import ./browser { is_endless }
import ./flatten { Flattened, Redirect, are_listed_outcomes }
import ./inputs { Input }
import ./rules { Rules }
import ./spelling { is_row_of, row_for }
import ./whole { WholeMap }

pub type Output =
  | listed  // A redirect for each listed address.
  | whole(WholeMap)
  | withheld  // A whole map was asked for, but there's a loop.

pub spec fn is_the_output(is_whole: Bool, input: Input, rules: Rules, output: Output) -> Bool {
  opaque
  match output {
    :listed => not is_whole
    :whole(map) => is_whole and whole.is_the_map(rules, input.others, map)
    :withheld => is_whole and any page: Page { is_endless(rules, page) }
  }
}

pub fn output_for(
  is_whole: Bool,
  input: ProofOnly<Input>,
  rules: Rules,
  flat: Flattened,
) -> Output {
  proved require are_listed_outcomes(rules, input.others, flat.outcomes)
  claim is_the_output(is_whole, input, rules, result)

  if not is_whole { return :listed }
  if whole.build(rules, flat.outcomes) is some(map) { :whole(map) } else { :withheld }
}

// ## CSV

pub fn csv_for(output: Output, flat: Flattened, paths_on: Page?) -> Text {
  match output {
    :listed => as_csv(flat.redirects, paths_on)
    :whole(map) => as_csv(map.redirects(), paths_on)
    :withheld => ""
  }
}

// The rows are a header, and then each redirect in order, and nothing else.
pub spec fn are_rows_of(rows: [List<Text>], all: [Redirect], paths_on: Page?) -> Bool {
  rows.size == 1 + all.size
    and rows[0] == ["from", "to"]
    and every at, redirect in all { is_row_of(rows[1 + at], redirect, paths_on) }
}

// The result can be read back as rules. `paths_on` is the site whose addresses are shortened.
pub fn as_csv(all: [Redirect], paths_on: Page?) -> Text {
  // **A CSV reader finds exactly these redirects,** whatever commas and quotes they have.
  claim are_rows_of(csv.rows(result, ','), all, paths_on)

  var writer = csv.Writer.for_programs(',', line_ending: :lf)
  writer.write_row(["from", "to"])
  spec var rows: List<List<Text>> = [["from", "to"]]
  proof csv.written_table_grows(writer.pending_text(), "", rows, 0, writer)
  for at, redirect in all {
    invariant has_written(writer, rows) and are_rows_of(rows, all[..at], paths_on)

    row = row_for(redirect, paths_on)
    spec before = writer.pending_text()
    writer.write_row(row)
    spec rows = rows + [row]
    proof csv.written_table_grows(writer.pending_text(), before, rows, 1 + at, writer)
  }

  proof csv.written_table_reads_back(writer.pending_text(), rows, ',', false)
  writer.take_text()
}

spec fn has_written(writer: csv.Writer, rows: [List<Text>]) -> Bool {
  writer.separator_byte() == ','
    and not writer.escapes_formulas()
    and csv.is_written_table(writer.pending_text(), rows, ',', false)
    and every row in rows { row.size == 2 }
}
