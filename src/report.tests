import ./inputs
import ./model

const home: Page = ["https://a.test", ""]

fn rule_from(row: Str) -> Rule { inputs.read_rules("from,to\n{row}", home)[0] }

test "a rule that's copied from the report is the same rule" (redirect: model.Redirect) {
  rule = rule_from(redirect.row())
  quoted = Writer { home, by_line: Map() }.rule(rule)
  (from, some(to)) = quoted.trim_prefix("  line 2: ").cut_text(" -> ") else panic("it has an arrow")
  expect rule_from(model.csv_row(from, to)) == rule
}
