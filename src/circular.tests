import ./helpers { lines_of, rules_of }
import ./model
import ./whole_model

fn circular_lines(lines: [Text]) -> List<Int> {
  find_all(rules_of(lines)).map((_, rule) => rule.line)
}

test "a rule is circular if its target is at, inside or around its own folder" {
  expect circular_lines([each("/en/* /*", "/en/* /en/*", "/en/* /en/gb/*")]) == [1]
  expect circular_lines([each("/en/* /english/*", "/en/a/* /en/b/*", "/en/* /")]) == []
}

test "a rule that only leads into a circle, or out of one, isn't circular" {
  expect circular_lines(["/in/* /a/*", "/a/* /b/*", "/b/* /c/*", "/b/k/* /a/*"]) == [2, 4]
  expect circular_lines(["/en/* /*", "/english/* /en/*", "/about /team"]) == [1, 2]
}

test "only rules that are in force and keep the rest lead anywhere" {
  expect circular_lines(["/a/* /b/*", each("/b/k/* /a/", "/b/k /a/", "/a/* /*")]) == []
}

test "the circular rules are the model's" (generated: model.SampleInput) {
  redirects = each(generated, generated.at_home()).redirects
  expect circular_lines(lines_of(redirects))
    == whole_model.circular_rules(redirects).map(at => at + 1)
}
