// Python's urllib.parse. url_parser.py answers the port.

// What `urlsplit` returns. A part that's missing is empty.
pub data Split { scheme: Text, netloc: Text, path: Text, query: Text, fragment: Text }

// The name is in lower case, and an IPv6 address has no brackets.
pub data Host { name: Text, port: u16? }

pub type AbsolutePath = Text where it.starts_with("/")

// urllib.parse raised a ValueError with this message.
pub data Rejected { reason: Text }

pub port UrlParser {
  split(address: Str) readonly -> Split fails Rejected
  host(netloc: Str) readonly -> Host fails Rejected

  // Resolves `path` against `base`, and spells the result in the normal form of RFC 3986, 6.2.2.
  resolve(base: Str, path: Str) readonly -> AbsolutePath
}
