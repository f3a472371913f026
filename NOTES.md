# Notes

## Rules that must always hold
1. A flattened redirect takes a visitor to exactly the address that the original chain reached,
   whatever query and fragment the visitor came with. So does the whole map by itself, for every
   visitor, and it redirects nobody else.
2. An exact rule beats a prefix rule, and a longer prefix beats a shorter one.
3. An address caught in a loop is reported and never given a destination, so any loop leaves no
   whole map.
4. Every other listed address that a rule matches gets a redirect, which may be a whole map's prefix
   row, and it takes a single hop. If no rule is circular, so does every address under a whole map.
5. Following a chain always finishes.
6. No character of an address disappears unnoticed.
7. No printed redirect has a `*` in its query or fragment.
8. A dead end is reported when an address that an exact rule or `--old` lists ends at a missing page
   of the site, and when a prefix's chain ends in a folder of the site that isn't in use. A folder
   in use never fails a map for lacking an index page that only prefixes' own addresses lead to.
9. Every rule that loses a visitor's query is reported. So is every other site's host where a listed
   address or a stand-in ends, once.
10. The report raises no false alarm, and blames a loop on exactly the rules that go around.
11. Once the redirects and the report are printed, the exit code is 1 exactly when there's a loop or
    a dead end. If either couldn't be written, it's 3.
12. `--paths` only changes how a row is spelled. It never adds, drops or moves one, each still means
    the same as a rule, and the report and the exit code are the same.

## Other rules
**The input**
- The files are UTF-8. The rules file has the header `from,to` and no other columns.
- Every mistake in the first file that has any is listed with its line, up to a row that isn't valid
  CSV. A line that isn't UTF-8 is listed once, for that alone, even after such a row.
- A second `--site` is refused.
- In the lists of pages, queries and fragments are ignored, and so is a line with nothing visible.
- A `from` with a query or a fragment is refused.
- A prefix is whole folders: `/blog/*` matches `/blog/` and all below it, but not `/blog`. A `*`
  anywhere else in a path is refused.
- A prefix rule's relative target is resolved against the prefix, and not each visitor's address.

**Addresses**
- Addresses are compared and printed in the normal form of RFC 3986, so `/café` is `/caf%C3%A9`, and
  a host's capitals, a default port and dot segments don't count. The scheme, a path's capitals, a
  last slash, `//` and `;` do. Queries and fragments stay as they're written. That holds where
  browsers differ: `/b[1]` is `/b%5B1%5D`, and `example.com.` is another host than `example.com`.
- An address is refused if it has a control character, a backslash or a broken `%` escape in its
  path, a user name, a scheme other than http and https, or a host that's neither a plain ASCII name
  nor an IP address. An IPv6 address can't have a zone.
- An address is refused if it starts or ends with Unicode white space, U+200B, U+2060 or U+FEFF,
  even at the end of a query or a fragment. The character is named as in `U+00A0`, but a space, a
  tab and a line break are named in words.

**The report**
- A target that ends in a bare `?` discards the visitor's query, and is reported as losing it.
- A listed address that no rule matches is a dead end unless it's live, or on another site's host.
- Dead ends at folders are reported after those at pages, and "no index" before other warnings.
- If a folder isn't in use and its index page is a dead end too, both are reported and counted.
- A loop is reported once, wherever it's entered, with its rules in the order that they're met, from
  the lowest line.
- The report shows an address on `--site` as a path, but for the target of a rule that's on another
  scheme, host or port. So a rule that it quotes means what it would in the rules file.

**A whole map**
- An address that isn't listed stops before its second cut by circular rules, even if its chain has
  passed through a listed address.
- Each circular rule gets a warning of its own, even if every address takes one hop after all.
