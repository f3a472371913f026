// Splits an address with urllib.parse, which drops some characters without a word: tabs, line
// breaks, leading spaces and delimiters with nothing after them. So its answer is put back together
// here, and compared with what it was given.
import ./url_parser { Split, UrlParser }

// An empty query isn't a missing one: a redirect to `/new?` discards the visitor's query.
pub data Parts { scheme: Text?, authority: Text?, path: Text, query: Text?, fragment: Text? }

pub type SplitError = dropped(Char) | rejected(reason: Text)

pub fn split(text: Str) -> Parts {
  // **Nothing is dropped.**
  claim if succeeds { result.joined() == text }

  answer = UrlParser.split(text) catch e { fail SplitError.rejected(e.reason) }
  parts = restored(answer, text)
  joined = parts.joined()
  if joined != text { fail SplitError.dropped(first_missing(text, joined)) }
  parts
}

pub fn Parts.joined(self) -> Text {
  var text = ""
  if @scheme is some(scheme) { text.add("{scheme}:") }
  if @authority is some(authority) { text.add("//{authority}") }
  text.add(@path)
  if @query is some(query) { text.add("?{query}") }
  if @fragment is some(fragment) { text.add("#{fragment}") }
  text
}

// Puts back what `urlsplit` loses from a valid address: a bare ? or #, and the scheme's capitals.
fn restored(answer: Split, text: Str) -> Parts {
  (before_fragment, fragment) = text.cut('#')
  written_scheme = text.first_bytes(answer.scheme.size)
  scheme = if written_scheme.lower_ascii() == answer.scheme {
    written_scheme
  } else {
    answer.scheme
  }

  Parts {
    scheme: if scheme.is_empty() { none } else { scheme },
    authority: if answer.netloc.is_empty() { none } else { answer.netloc },
    path: answer.path,
    query: if before_fragment.has('?') { answer.query } else { none },
    fragment: if fragment is none { none } else { answer.fragment },
  }
}

fn first_missing(text: Str, kept: Str) -> Char {
  kept_chars = kept.char_list()
  for at, char in text.char_list() {
    if kept_chars.get(at)?.lower_ascii() != char.lower_ascii() { return char }
  }

  panic("urlsplit only ever leaves characters out")
}
