"""The Python side of url_parser.stet."""
from urllib.parse import urlsplit

from stet import Rejected, Split


def split(address):
    try:
        return Split(*urlsplit(address))
    except ValueError as error:
        raise Rejected(str(error))
