"""The Python side of url_parser.stet."""
import re
from urllib.parse import SplitResult, quote, unquote_to_bytes, urljoin, urlsplit

from stet import Host, Rejected, Split

# urljoin drops empty segments and a last semicolon, though /a//b and /a; aren't /a/b and /a. These
# stand in for them while it works. They can't be in a normalized path, which is all ASCII.
EMPTY_SEGMENT = "\N{EMPTY SET}"
SEMICOLON = "\N{FULLWIDTH SEMICOLON}"

# urljoin only keeps a path absolute if the base has a host.
ORIGIN = "http://host"


def split(address):
    try:
        return Split(*urlsplit(address))
    except ValueError as error:
        raise Rejected(str(error))


def host(netloc):
    parts = SplitResult("", netloc, "", "", "")
    try:
        return Host(parts.hostname or "", parts.port)
    except ValueError as error:
        raise Rejected(str(error))


def resolve(base, path):
    reference = protected(normalized(path))
    if reference and not reference.startswith("/"):
        reference = "./" + reference  # Otherwise a colon in it could be taken for a scheme's.
    resolved = urljoin(ORIGIN + protected(normalized(base)), reference).removeprefix(ORIGIN)
    return resolved.replace(EMPTY_SEGMENT, "").replace(SEMICOLON, ";")


def normalized(path):
    """Escapes what a path can't hold, unescapes letters, digits and -._~, and writes other escapes in capitals."""
    escaped = quote(path, safe="/%!$&'()*+,;=:@")
    return re.sub("%[0-9A-Fa-f]{2}", lambda escape: quote(unquote_to_bytes(escape[0]), safe=""), escaped)


def protected(path):
    return re.sub("(?<=/)(?=/)", EMPTY_SEGMENT, path).replace(";", SEMICOLON)
