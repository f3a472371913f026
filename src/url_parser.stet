// Python's urllib.parse. url_parser.py answers the port.

// What `urlsplit` returns. A part that's missing is empty.
pub data Split { scheme: Text, netloc: Text, path: Text, query: Text, fragment: Text }

// urllib.parse raised a ValueError with this message.
pub data Rejected { reason: Text }

pub port UrlParser {
  split(address: Str) readonly -> Split fails Rejected
}
