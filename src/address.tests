fn resolve(text: Str, base: Str = "https://example.com/a/b") -> Text {
  read_relative(text, read_full(base).page).text()
}

test "a page is its origin and its segments" {
  expect read_full("https://example.com/docs/?a#b")
    == Address { page: ["https://example.com", "docs", ""], query: "a", fragment: "b" }
}

test "the examples of RFC 3986, 5.4" {
  for (reference, expected) in [
    ("g", "/b/c/g"),
    ("./g", "/b/c/g"),
    ("g/", "/b/c/g/"),
    ("/g", "/g"),
    ("?y", "/b/c/d;p?y"),
    ("g?y#s", "/b/c/g?y#s"),
    (";x", "/b/c/;x"),
    (".", "/b/c/"),
    ("..", "/b/"),
    ("../..", "/"),
    ("../../../g", "/g"),
    ("/./g", "/g"),
    ("g..", "/b/c/g.."),
    ("g;x=1/../y", "/b/c/y"),
    ("g?y/../x", "/b/c/g?y/../x"),
  ] {
    expect resolve(reference, "http://a/b/c/d;p") == "http://a{expected}"
  }

  expect resolve("//g", "http://a/b/c/d;p") == "http://g/"
}

test "what urljoin would drop is kept" {
  expect resolve("c;") == "https://example.com/a/c;"
  expect resolve("c//d") == "https://example.com/a/c//d"
  expect resolve("c", "https://example.com//a//b") == "https://example.com//a//c"
  expect resolve("/c?#") == "https://example.com/c?#"
}

test "each address has one spelling" {
  expect resolve("HTTPS://Example.COM:443") == "https://example.com/"
  expect resolve("http://example.com:443/x/../y") == "http://example.com:443/y"
  expect resolve("http://[::A]:80/") == "http://[::a]/"
  expect resolve("/café au lait") == "https://example.com/caf%C3%A9%20au%20lait"
  expect resolve("/caf%c3%a9/%7Ejo/%2e%2E/%41%2f%ff") == "https://example.com/caf%C3%A9/A%2F%FF"
  expect resolve("%61:b") == "https://example.com/a/a:b"
}

test "a query and a fragment are left as they're written" {
  expect resolve("/?é=%7e &%\\#É%") == "https://example.com/?é=%7e &%\\#É%"
}

test "an address that could be read in two ways is refused" {
  expect resolve("") fails AddressError.blank
  expect resolve("/a\tb") fails AddressError.dropped('\t')
  expect resolve("/a ") fails AddressError.misread(' ')
  expect resolve("/a\x00") fails AddressError.misread('\x00')
  expect resolve("/\\example.org") fails AddressError.misread('\\')
  expect resolve(each("/100%", "/%4", "/%%34%31")) fails AddressError.bad_escape
}

test "only a plain web host is accepted" {
  expect resolve(each("mailto:a@b", "ftp://b/", "https:a")) fails AddressError.not_web
  expect resolve(
    each("//a@a/", "//a:1@a/", "//x[::1]/", "//[::1]x/", "//:80/", "//é/", "//a b/")
  ) fails AddressError.bad_host
  expect resolve(each("//a:x/", "//a:65536/", "//[a]/")) fails AddressError.rejected(_)
}

test "brackets can only hold an IPv6 address" {
  expect resolve(each("//[::1%25é]/", "//[::1%a b]/", "//[v1.:\\x]/")) fails AddressError.bad_host
  expect resolve("//[::FFFF:1.2.3.4]/") == "https://[::ffff:1.2.3.4]/"
}

test "only a redirect's target can be relative" {
  site = read_full("https://example.com").page
  expect read_on_site("/a", site).text() == "https://example.com/a"
  expect read_on_site(each("example.com/a", "?a"), site) fails AddressError.relative
  expect read_full("/a") fails AddressError.not_web
}

table Segment | text: Str {
  name        | "a"
  empty       | ""
  here        | "."
  up          | ".."
  semicolon   | ";"
  dots_and_it | "..;"
}

// RFC 3986, 5.2.4, on a path's segments.
fn without_dots(segments: [Segment]) -> List<Segment> {
  var kept = List<Segment>()
  for segment in segments {
    if segment == :up { _ = kept.pop() } else if segment != :here { kept.push(segment) }
  }

  if segments.last() is some(:up | :here) { kept.push(:empty) }
  kept
}

fn path_of(segments: [Segment]) -> Text { segments.map(segment => segment.text).join("/") }

test "paths resolve as RFC 3986 says" (folders: List<Segment>, path: List<Segment>, last: Segment) {
  segments = path + [last]
  expected = "http://a/" + path_of(without_dots(folders + segments))
  base = "http://a/" + path_of(folders + [Segment.name])
  expect resolve("./" + path_of(segments), base) == expected
  expect resolve("http://a/" + path_of(folders + segments)) == expected
}

// The address is kept whole, or refused for a character that a browser or urllib.parse would
// change.
fn expect_nothing_lost(text: Str) {
  written = "/x{text}x"
  read = read_relative(written, ["https://a.test", ""]) catch e {
    expect match e {
      :dropped(char) | :misread(char) =>
        text.chars.any(each => each == char) and (char == '\\' or char.is_unsafe_to_print())
      :bad_escape => text.has('%')
      else => false
    }

    return
  }

  expect not read.text().chars.any(char => char.is_unsafe_to_print())
  (before_fragment, fragment) = written.cut('#')
  (path, query) = before_fragment.cut('?')
  expect read.query == query and read.fragment == fragment
  expect page_text(read.page).bytes.percent_decode()
    == "https://a.test{path}".bytes.percent_decode()
}

test "no ASCII character disappears when an address is resolved, raw or escaped" {
  for byte in u8(0)..128 {
    for text in [
      "{Char(byte)}",
      "%{byte.hex(2)}",
      "/x{Char(byte)}/",
      "?{Char(byte)}",
      "#{Char(byte)}",
    ] {
      expect_nothing_lost(text)
    }
  }
}

test "no placeholder of url_parser.py disappears when an address is resolved" {
  expect_nothing_lost(each("\u{2205}", "/\u{2205}/", "\u{ff1b}", "%E2%88%85", "%EF%BC%9B"))
}

// Dot segments are meant to disappear, and have their own test.
test "no character of any text disappears when an address is resolved" (text: Text) {
  expect_nothing_lost(text.replace("/", "/x"))
}

// Puts the text at each place in several hosts. Any that's accepted has only a host's characters.
fn expect_plain_hosts(text: Str) {
  for written in ["a.test:8", "[::1]:8", "[::1%25a]", "[v1.a:b]"] {
    for at in 0..=written.size {
      read = read_full("http://{written[..at]}{text}{written[at..]}/") catch _ { continue }
      name = host(read.page)
      expect if name.strip_prefix("[")?.strip_suffix("]") is some(ipv6) {
        ipv6.chars.all(char => char is '0'..='9' | 'a'..='f' | ':' | '.')
      } else {
        name.chars.all(char => char is '0'..='9' | 'a'..='z' | '-' | '.' | '_')
      }
    }
  }
}

test "no odd ASCII character gets into a host" {
  for byte in u8(0)..128 { expect_plain_hosts("{Char(byte)}") }
}

test "no text gets an odd character into a host" (text: Text) { expect_plain_hosts(text) }

test "a host has no scheme or port" {
  expect host(read_full(each("http://a.test/b:c", "https://a.test:8")).page) == "a.test"
  expect host(read_full(each("http://[::1]", "http://[::1]:8")).page) == "[::1]"
}

fn short(url: Str) -> Text { read_full(url).short_text(read_full("https://a.test").page) }

test "an address on the site is shortened to its path, query and fragment" {
  expect short("https://a.test") == "/"
  expect short("https://A.test:443?#") == "/?#"
  expect short("https://a.test/é//b?to=https://a.test/#top") == "/%C3%A9//b?to=https://a.test/#top"
}

test "an address stays whole if it's elsewhere, or its path would look like a host" {
  url = each(
    "http://a.test/x",
    "https://www.a.test/x",
    "https://a.test:8443/x",
    "https://a.test.example/x",
    "https://a.test//b.test/x",
    "https://a.test//",
  )
  expect short(url) == url
}
