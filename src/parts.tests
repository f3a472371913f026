// These tests call the real urllib.parse, unless they set its answer.

test "an address is split into its five parts" {
  expect split("HTTPS://Example.com:8/a/b;c?d=e?f#g#h") == Parts {
    scheme: "HTTPS",
    authority: "Example.com:8",
    path: "/a/b;c",
    query: "d=e?f",
    fragment: "g#h",
  }
}

test "a bare ? or # is kept" {
  expect split("/a").query is none and split("/a").fragment is none
  expect split("/a?").query == "" and split("/a#").fragment == ""
  expect split("/a#?").query is none
}

test "characters that urllib.parse drops are caught" {
  expect split("/a\tb") fails SplitError.dropped('\t')
  expect split("/a?b=\n") fails SplitError.dropped('\n')
  expect split("/é#\rb") fails SplitError.dropped('\r')
  expect split(" /a") fails SplitError.dropped(' ')
  expect split("\x01/a") fails SplitError.dropped('\x01')
  expect split("HT\tTP://example.com") fails SplitError.dropped('\t')
  expect split("///a") fails SplitError.dropped('/')
}

test "what urllib.parse rejects is reported in its words" {
  expect split("http://[::1/") fails SplitError.rejected("Invalid IPv6 URL")
}

test "a character that a later Python might drop is caught too" {
  UrlParser.split.answer_next(Split { scheme: "", netloc: "", path: "/a", query: "", fragment: "" })
  expect split("/a;") fails SplitError.dropped(';')
}

table Piece | text: Str {
  scheme    | "hTtp:"
  slash     | "/"
  question  | "?"
  hash      | "#"
  letter    | "a"
  accent    | "é"
  space     | " "
  tab       | "\t"
}

test "an address is either kept whole, or refused for a character that it has" (
  pieces: List<Piece>,
) {
  text = pieces.map(piece => piece.text).join("")
  parts = split(text) catch e {
    expect e is :dropped(char) and text.contains("{char}") and char is '\t' | ' ' | '/'
    return
  }

  expect parts.joined() == text and not text.has('\t')
}
