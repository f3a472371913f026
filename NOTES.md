# Notes

## Open questions
None.

## Rules that must always hold
1. A flattened redirect takes a visitor to exactly the address that the original chain reached,
   whatever query and fragment the visitor came with.
2. An exact rule beats a prefix rule, and a longer prefix beats a shorter one.
3. An address caught in a loop is reported and never given a destination.
4. Every other listed old address that a rule matches gets a redirect, and it takes a single hop.
   With `--whole`, that may be a prefix row's, and there are none at all if there's a loop.
5. No character of an address disappears unnoticed.
6. An address that an exact rule or `--old` lists is reported as a dead end if it ends at a missing
   page of the site. Every rule that loses a visitor's query is reported.
7. The report raises no false alarm, and blames a loop on exactly the rules that go around.
8. Once the redirects and the report are printed, the exit code is 1 exactly when there's a loop or
   a dead end. If either couldn't be written, it's 3.
9. Following a chain always finishes.
10. A prefix whose chain ends in a folder of the site that isn't in use is reported as a dead end.
11. A folder in use never fails a map for lacking an index page, if only prefixes' own addresses
    lead to that page.
12. Under the whole map alone, every visitor ends exactly where the rules took them, and nobody else
    is redirected.
13. If no rule is circular, every redirect of the whole map takes one hop. A listed address always
    takes at most one.
14. If any address is caught in a loop, no whole map is printed.
15. `--paths` never adds, drops or moves a row, and each row still means the same as a rule.
16. The report and the exit code are the same with and without `--paths`.
17. No printed redirect has a `*` in its query or fragment.
18. Every other site's host where a listed address or a stand-in ends is named in the report, once.

## Other rules
- A prefix is whole folders: `/blog/*` matches `/blog/` and all below it, but not `/blog`. A `*`
  anywhere else in a path is refused.
- A `from` with a query or a fragment is refused.
- A prefix's own address, such as `/blog/`, gets a redirect. Others under it need `--old` or
  `--whole` for one.
- An address that ends at a missing page keeps its redirect.
- A rule beats a live page, which is reported as hidden.
- A prefix rule's relative target is resolved against the prefix, and not each visitor's address.
- A target that ends in a bare `?` discards the visitor's query, and is reported as losing it.
- Of two rules for the same address, the first applies. If they differ, that's reported.
- Addresses are compared and printed in the normal form of RFC 3986, so `/café` is `/caf%C3%A9`, and
  a host's capitals, a default port and dot segments don't count. The scheme, a path's capitals, a
  last slash, `//` and `;` do. Queries and fragments stay as they're written. That holds where
  browsers differ: `/b[1]` is `/b%5B1%5D`, and `example.com.` is another host than `example.com`.
- An address is refused if it has a control character, a backslash or a broken `%` escape in its
  path, a user name, a scheme other than http and https, or a host that's neither a plain ASCII name
  nor an IP address. An IPv6 address can't have a zone.
- An address is refused if it starts or ends with Unicode white space, U+200B, U+2060 or U+FEFF,
  even at the end of a query or a fragment. The character is named as in `U+00A0`, but a space, a
  tab and a line break are named in words. A list's line that has nothing visible is blank.
- The files are UTF-8. The rules file has the header `from,to` and no other columns. Every mistake
  in the first file that has any is listed with its line, up to a row that isn't valid CSV.
- A line that isn't UTF-8 is listed once, for that alone, even after a row that isn't valid CSV.
- A second `--site` is refused.
- In the lists of pages, blank lines, queries and fragments are ignored.
- The site's hosts are that of `--site`, and any with a live page or a rule. A chain that ends on
  another host gets its redirect.
- A listed old address that no rule matches gets no redirect. It's a dead end unless it's live, or
  on another host.
- Dead ends at folders are reported after those at pages, and "no index" before other warnings.
- If a folder isn't in use and its index page is a dead end too, both are reported and counted.
- A loop is reported once, wherever it's entered, with its rules in the order that they're met, from
  the lowest line.
- The report shows an address on `--site` as a path, but for the target of a rule that's on another
  scheme, host or port. So a rule that it quotes means what it would in the rules file.
- In the report, `/blog/*` stands for the addresses under a prefix that nobody listed.
- In a whole map, an address that isn't listed stops before the second of its cuts that circular
  rules make, whether one rule makes both or two do. A cut by any other rule isn't counted.
- An address that isn't listed stops there even if its chain has passed through a listed one.
- Each circular rule gets a warning of its own, even if every address takes one hop after all.
