import ./model

const site: Page = ["https://a.test", ""]

fn rules_from(rows: Str) -> List<Rule> { read_rules("from,to\n{rows}", site) }

fn mistakes_in(text: Str) -> List<Text> {
  _ = read_rules(text, site) catch e { return e.all.map(each => "{each.line}: {each.message}") }
  []
}

fn mistake_in(row: Str) -> Text { mistakes_in("from,to\n{row}").join("\n") }

test "exact and prefix rules are read" {
  [exact, to_page, to_prefix] = rules_from("/a/b,c?q\n\n/a/*,/b/\nhttp://b.test/*,/x/*#f\n")[..]
    else panic("there are three rules")
  expect exact.from == Pattern { page: ["https://a.test", "a", "b"], is_prefix: false }
  expect exact.to.text() == "https://a.test/a/c?q" and not exact.keeps_rest
  expect to_page.from == Pattern { page: ["https://a.test", "a"], is_prefix: true }
  expect to_page.to.text() == "https://a.test/b/" and not to_page.keeps_rest
  expect to_prefix.from == Pattern { page: ["http://b.test"], is_prefix: true }
  expect to_prefix.to.text() == "http://b.test/x#f" and to_prefix.keeps_rest
  expect [exact.line, to_page.line, to_prefix.line] == [2, 4, 5]
}

test "a target's path is on its rule's scheme and host, and not the site's" {
  expect rules_from("https://x.test/q,/b")[0].to.text() == "https://x.test/b"
  expect rules_from("http://a.test:8/q,/b")[0].to.text() == "http://a.test:8/b"
  expect rules_from("http://x.test/q,//a.test/b")[0].to.text() == "http://a.test/b"
}

test "a spreadsheet's file is read" {
  expect read_rules("\u{feff}From,To\r\n\"/a,b\",/c\r\n", site)[0].from.page[1] == "a,b"
}

test "every mistake is listed with its line" {
  expect mistakes_in("from,to\n/a, /b\n/ok,/b\n\"/c\nd\",/e\n/f\t,/g\n/h\n") == [
    `2: "to" has a space that urllib.parse would silently drop`,
    `4: "from" has a line break that urllib.parse would silently drop`,
    `6: "from" has a tab that urllib.parse would silently drop`,
    "7: {csv.ErrorKind.wrong_cell_count.message()}",
  ]
}

test "a file with other columns is refused, since they might change what a rule means" {
  expect mistakes_in(each("", "/a,/b", "to,from", "from,to,type"))
    == ["1: the first line has to be from,to"]
}

test "a rule that can't be followed as it's written is refused" {
  expect mistake_in("/a,") == `2: "to" is blank`
  expect mistake_in("a,/b") == `2: "from" has to start with /, http:// or https://`
  expect mistake_in("/a,/b\x01")
    == `2: "to" has a character U+0001 that a browser would drop or change`
  expect mistake_in(each("/a?id=3,/b", "/a#f,/b"))
    == `2: "from" has a query or a fragment, but rules only match paths`
  expect mistake_in("/a,/b/*") == `2: "to" ends in /*, but "from" doesn't`
  expect mistake_in(each("/a*,/b", "/*/a,/b", "/a/*,/b/*.html"))
    == "2: a * has to follow a / and end the path. For a star itself, write %2A"
}

test "a list has an address on each line" {
  expect read_pages("\u{feff}/a?q#f\r\n\n \nhttps://b.test\n", site)
    == [["https://a.test", "a"], ["https://b.test", ""]]
}

test "a list's mistakes are listed" {
  expect read_pages("/a\r/b\n/ok\n/c/*", site) fails Mistakes {
    all: [
      Mistake {
        line: 1,
        message: "the address has a line break that urllib.parse would silently drop",
      },
      Mistake { line: 3, message: "only a rule can have a *. For a star itself, write %2A" },
    ],
  }
}

// Unicode's White_Space, and the three characters that have no width and join nothing.
fn cannot_be_seen(char: Char) -> Bool {
  Int(char) is 0x9..=0xD | 0x20 | 0x85 | 0xA0 | 0x1680 | 0x2000..=0x200B | 0x2028 | 0x2029
    or Int(char) is 0x202F | 0x205F | 0x2060 | 0x3000 | 0xFEFF
}

fn chars_where(test: fn(Char) -> Bool) -> List<Char> {
  List
    .filled_by(0x10000, code => code)
    .filter_map(code => Char.of(u32(code)))
    .filter(char => test(char))
}

type Place = from | to | list

// Returns what's said of an address that's written in this place.
fn complaints(place: Place, written: Str) -> Text {
  match place {
    :from => mistake_in("\"{written}\",/b")
    :to => mistake_in("/a/*,\"{written}\"")
    :list => {
      _ = read_pages("/a\n{written}", site) catch e {
        return e.all.map(each => each.message).join("\n")
      }

      ""
    }
  }
}

test "no address starts or ends with a character that can't be seen" (
  place: Place,
  redirect: model.SampleRedirect,
) {
  url = if place == :to { redirect.target() } else { redirect.source() }
  for char in chars_where(cannot_be_seen) {
    if place == :list and char == '\n' { continue }  // That just ends the line.
    name = match char {
      ' ' => "a space"
      '\t' => "a tab"
      '\n' | '\r' => "a line break"
      else => "U+{Int(char).hex(4).upper_ascii()}"
    }

    expect complaints(place, "{char}{url}").contains(name)
    expect complaints(place, "{url}{char}").contains(name)
  }
}

fn expect_same_as_inside(char: Char) {
  if cannot_be_seen(char) or char == '*' or char == '"' { return }
  for place in Place.all {
    expect complaints(place, "/x{char}") == complaints(place, "/x{char}x")
  }
}

test "a visible character may end an address, if it may be inside one" (char: Char) {
  expect_same_as_inside(char)
}

test "a joiner, or a neighbor of Unicode's spaces, may end an address if it may be inside one" {
  for char in chars_where(char => Int(char) is 0..=0xFF | 0x2000..=0x206F | 0xFE00..=0xFEFE) {
    expect_same_as_inside(char)
  }
}

test "a damaged file is read or refused, and never panics" (position: u16, char: Char?) {
  text = "from,to\nhttp://[::1]:8/a%20/*,../b/*?q#f\n\"/c\",//d.test\n"
  cut = Int(position) % text.size
  _ = mistakes_in(if char is some(new) { "{text[..cut]}{new}{text[cut..]}" } else { text[..cut] })
}
