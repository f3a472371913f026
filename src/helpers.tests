// Builds rules from short text, without Python. A path's origin is the empty text.
import ./address { Address }
import ./model { SampleRedirect }
import ./rules { Pattern, Rule, Rules }

pub fn at(text: Str) -> Address {
  (before_fragment, fragment) = text.cut('#')
  (path, query) = before_fragment.cut('?')
  var parsed = Address { page: [], query, fragment }
  for segment in path.split('/') { parsed.page.push(segment) }
  parsed
}

// Each line is like "/old/* /new/*".
pub fn rules_of(lines: [Text]) -> Rules {
  var all = Rules.new()
  for index, line in lines {
    (from, some(to)) = line.cut(' ') else panic("a rule has two addresses")
    all.add(Rule {
      line: index + 1,
      from: Pattern { page: at(from.trim_suffix("/*")).page, is_prefix: from.has('*') },
      to: at(to.replace("/*", "")),
      keeps_rest: to.has('*'),
    })
  }

  all
}

// Writes a model's redirects as lines for `rules_of`.
pub fn lines_of(redirects: [SampleRedirect]) -> List<Text> {
  redirects.map(redirect => "{redirect.source()} {redirect.target()}")
}
