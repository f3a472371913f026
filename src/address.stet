// Resolves an address as it's written to a form that has one spelling, so that addresses can be
// compared.
import ./parts { Parts }
import ./url_parser { UrlParser }

// An origin and then the segments of a path. https://example.com/docs/ is
// ["https://example.com", "docs", ""].
pub type Page = List<Text>

pub data Address { page: Page, query: Text? = none, fragment: Text? = none }

pub type AddressError =
  | blank
  | dropped(Char)
  | rejected(reason: Text)
  | misread(Char)    // Browsers and urllib.parse disagree about what it means.
  | invisible(Char)  // It's at the start or the end.
  | bad_escape
  | not_web
  | bad_host
  | relative

// Finishes a sentence that starts by naming the address.
pub fn AddressError.complaint(self) -> Text {
  match self {
    :blank => "is blank"
    :dropped(char) => "has {char_name(char)} that urllib.parse would silently drop"
    :rejected(reason) => "is rejected by urllib.parse: {reason}"
    :misread(char) => "has {char_name(char)} that a browser would drop or change"
    :invisible(char) => "has {char_name(char)} at its start or end, where it can't be seen"
    :bad_escape => "has a % without two hex digits after it. For a % itself, write %25"
    :not_web => "doesn't start with http:// or https://"
    :bad_host => "needs a plain ASCII host name or an IP address, with no user name"
    :relative => "has to start with /, http:// or https://"
  }
}

fn char_name(char: Char) -> Text {
  match char {
    '\t' => "a tab"
    '\n' | '\r' => "a line break"
    ' ' => "a space"
    '!'..='~' => "a {char}"
    else => "a character U+{Int(char).hex(4).upper_ascii()}"
  }
}

// Reads an address that has a scheme and a host.
pub fn read_full(text: Str) -> Address {
  written = checked_parts(text)
  (some(scheme), some(authority)) =
    (written.scheme, written.authority) else fail AddressError.not_web
  located(origin(scheme, authority), "/", written)
}

// Reads a full address, or a path from the root of `site`.
pub fn read_on_site(text: Str, site: Page) -> Address {
  written = checked_parts(text)
  if written.scheme is none and not text.starts_with("/") { fail AddressError.relative }
  resolved(written, site)
}

// Reads an address as a browser that's at `base` would.
pub fn read_relative(text: Str, base: Page) -> Address { resolved(checked_parts(text), base) }

pub fn page_text(page: [Text]) -> Text { page.join("/") }

pub spec fn host_of(page: [Text]) -> [u8] {
  opaque
  if page.is_empty() { return "" }
  authority = page[0].cut_text("://").1 else return ""
  if authority.ends_with("]") { authority } else { authority.cut_last(':').0 }
}

// Neither the scheme nor the port is part of the host.
pub proof fn host_is_the_name(page: [Text], scheme: Str, name: Str, port: Str) {
  require not scheme.has(':'), not port.has(':'), not port.has(']')
  require not name.has(':') or name.ends_with("]")
  require page.size > 0,
    page[0] == scheme + "://" + name or page[0] == scheme + "://" + name + ":" + port
  claim host_of(page) == name

  unfold host_of(page)
}

// Returns the page's host, without its scheme or port.
pub fn host(page: [Text]) -> Text {
  claim result == host_of(page)

  authority = page[0].cut_text("://").1 else panic("a page starts with its origin")
  if authority.ends_with("]") { authority } else { authority.cut_last(':').0 }
}

pub spec fn url_of(address: Address) -> [u8] {
  opaque
  query = if address.query is some(text) { "?" + text } else { "" }
  fragment = if address.fragment is some(text) { "#" + text } else { "" }
  address.page.join("/") + query + fragment
}

// Whoever cuts the URL up as a browser does gets the same page, query and fragment.
pub proof fn url_reads_back(address: Address) {
  require not address.page.join("/").has('?'), not address.page.join("/").has('#')
  require not (address.query is some(text) and text.has('#'))
  claim url_of(address).cut('#').1 == address.fragment
  claim url_of(address).cut('#').0.cut('?') == (address.page.join("/"), address.query)
}

pub fn Address.text(self) -> Text {
  claim result == url_of(self)

  Parts {
    scheme: none,
    authority: none,
    path: page_text(@page),
    query: @query,
    fragment: @fragment,
  }.joined()
}

pub spec fn shortened(url: [u8], site: [u8]) -> [u8] {
  if url.starts_with(site + "/") and not url.starts_with(site + "//") {
    url[site.size..]
  } else {
    url
  }
}

// Leaves off the site's origin, unless what's left would look like a host.
pub fn Address.short_text(self, home: Page) -> Text {
  claim home.first() is some(site) and result == shortened(url_of(self), site)

  full = @text()
  if full.strip_prefix("{home[0]}/") is some(path) and not path.starts_with("/") {
    "/{path}"
  } else {
    full
  }
}

fn checked_parts(text: Str) -> Parts {
  if text.is_empty() { fail AddressError.blank }
  written = parts.split(text) catch e {
    fail match e {
      :dropped(char) => AddressError.dropped(char)
      :rejected(reason) => AddressError.rejected(reason)
    }
  }

  for char in text.chars {
    if char.is_unsafe_to_print() { fail AddressError.misread(char) }
  }

  if text.ends_with(" ") { fail AddressError.misread(' ') }
  if text.chars.first() is some(char) and is_invisible(char) { fail AddressError.invisible(char) }
  if text.chars.last() is some(char) and is_invisible(char) { fail AddressError.invisible(char) }
  if written.path.has('\\') { fail AddressError.misread('\\') }
  if written.path.bytes.percent_decode() is none { fail AddressError.bad_escape }
  written
}

// This leaves out the joiners U+200C and U+200D, which can be part of a word.
fn is_invisible(char: Char) -> Bool {
  char.is_space() or char is '\u{200b}' | '\u{2060}' | '\u{feff}'
}

fn resolved(written: Parts, base: Page) -> Address {
  if written.authority is some(authority) {
    scheme = written.scheme else base[0].cut(':').0
    return located(origin(scheme, authority), "/", written)
  }

  if written.scheme is not none { fail AddressError.not_web }
  located(base[0], "/" + page_text(base[1..]), written)
}

fn located(origin: Str, base_path: Str, written: Parts) -> Address {
  var page: Page = [origin]
  for segment in UrlParser.resolve(base_path, written.path)[1..].split('/') { page.push(segment) }
  Address { page, query: written.query, fragment: written.fragment }
}

table Scheme | default_port: u16 {
  http       | 80
  https      | 443
}

const host_name_chars = ascii_set("abcdefghijklmnopqrstuvwxyz0123456789-._")
const ipv6_chars = ascii_set("0123456789abcdef:.")  // urllib.parse allows more than browsers do.

fn origin(written_scheme: Str, authority: Str) -> Text {
  scheme = Scheme.from_name(written_scheme.lower_ascii()) else fail AddressError.not_web
  host = UrlParser.host(authority) catch e { fail AddressError.rejected(e.reason) }
  is_ipv6 = host.name.has(':') and host.name.bytes.all(byte => ipv6_chars.has(byte))
  is_name = not host.name.is_empty() and host.name.bytes.all(byte => host_name_chars.has(byte))
  if not is_ipv6 and not is_name { fail AddressError.bad_host }

  // urllib.parse skips a user name, and anything around an IPv6 address's brackets.
  name = if is_ipv6 { "[{host.name}]" } else { host.name }
  lowered = authority.lower_ascii()
  if lowered.has('@') or not (lowered == name or lowered.starts_with("{name}:")) {
    fail AddressError.bad_host
  }

  port = host.port else scheme.default_port
  if port == scheme.default_port {
    "{scheme.name}://{name}"
  } else {
    "{scheme.name}://{name}:{port}"
  }
}
