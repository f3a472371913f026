# Reviews

## 2027-01-06, at f3dddc1
Two bugs were found, and neither is in `--paths`. Every run below has `--site https://a.test`.

### Bugs, worst first
**1. A `to` whose fragment or query ends in `/*` silently loses the rest of the path.** These rules
move a folder into a single-page app, and `/app/` is live:

    from,to
    /docs/*,/app/#/docs/*
    /manual,/docs/intro

- Right: `/manual` goes to `https://a.test/app/#/docs/intro`, since README.md says "If `to` ends in
  `/*` too, the rest of the path is kept". If that isn't meant to work, the rule should be refused,
  as one with a misplaced `*` in its path is.
- Seen: `https://a.test/manual,https://a.test/app/#/docs/*`, with no warning and exit code 0. Pages
  under `/docs/` in `--old` all go to that same address, star included. `--whole` prints the same
  row. With `/blog/*,/index.php?p=/*`, a chain through `/blog/x` likewise ends at `/index.php?p=/*`.

**2. A loop that grows takes minutes to report, if any one rule is very deep.** This is the map of
test/deep.sh, with a site's worth of old addresses in place of 250:

    printf 'from,to\n/*,/en/*\n%s/old,https://b.test/\n' "$(printf '/en%.0s' $(seq 500))" > rules
    seq -f '/shop/%g' 20000 > old
    : > live
    tmp/main --site https://a.test --old old rules live

- Right: the loop is reported in seconds. There are two rules, and README.md gives rules 500 folders
  deep as tested. Without the deep rule, the same run takes 0.5 s.
- Seen: it takes 145 s, with the right totals. A rule that's 100 deep, with 100,000 addresses, takes
  45 s. A deep rule on another host, which no chain meets, costs as much for each address.

### Gaps for the owner to decide
Each was tried. They look deliberate, but could hurt a user.
- **A query doesn't tell pages apart.** `/a,/p?id=9` isn't a dead end when only `/p?id=3` is live.
  `/?p=7` in `--old` gets no redirect and no warning if `/` is live.
- **A rule can put its own target folder in use.** `/shop/old/*,/shop/*`, with nothing live under
  `/shop/`, gets only "no index" and exit code 0, though every visitor ends at a missing page.
- **A mistyped host can pass without a word.** With `/blog/,/news/` and
  `/blog/*,https://a.tset/news/*`, there's not even a "Not checked" line, as that counts only listed
  addresses.
- **A prefix rule's relative target is resolved against the prefix.** `/docs/*,../help` sends
  `/docs/a/b` to `/help`. A browser that's given `../help` there goes to `/docs/help`.
- **Another site's address is respelled.** `https://b.test/b[1]|x` is printed as
  `https://b.test/b%5B1%5D%7Cx`, which that site may take for another page.
- **With `--whole`, exit code 1 can mean a full map or none,** for a dead end or a loop. A script
  that puts up with dead ends could install an empty file.
- **Memory has no limit.** 120 rules like `/2019/01/*,/*`, 3,000 exact rules and three rules for
  whole hosts give a whole map of 1.45 million rows, in 1.6 GB. Without `--whole`, 20,000 old
  addresses that each pass through 100 prefix rules take 880 MB, and 21 rules that each double a
  chain take 1.2 GB.
- **A chain of 60,000 cuts crashes `--whole`** with exit code 101, which README.md's table lacks.

### Tried, with nothing found
- 2,500 random maps on three origins, against a model written for this review: redirects, caught
  addresses, dead ends and exit codes. For the 2,121 with no loop, also the whole map: its order,
  needless rows, the number of circular rules, and the first hop and the end of over 800 addresses
  each. Read back as rules, each map gave the same answers with and without `--paths`.
- 39,000 targets with dots, empty segments, `;` and escapes, against a separate RFC 3986 resolver.
  150,000 targets of random delimiters and control characters caused no panic.
- Odd hosts and ports, byte-order marks, CR LF, empty files, files cut short or given twice, a link,
  slow pipes, the output piped back in, and closed or full outputs.
- A million live pages (21 s), a 20 MB address, 50,000 mistakes in one file, and `--whole` on 20,000
  rules under four rules for whole hosts (under 2 s). A contrived map of that size took 28 s:
  `/to/*,/new/*`, and 10,000 each of `/cN/*,/to/*?utm=old` and `/to/N,/new/N?utm=old`.

## 2027-01-06, a second review, at 6c57a9b
This looked where the first didn't. It found one small bug, and no wrong redirect. The code hasn't
changed, so the first review's two bugs are still open. Every run has `--site https://a.test`.

### Bug
**3. A byte that isn't UTF-8 is reported without its line, and hides the file's other mistakes.**
A spreadsheet that saves as Windows-1252 writes `é` this way:

    printf 'from,to\n/a\t,/b\n/caf\351,/b\n' > rules
    echo /b > live
    tmp/main --site https://a.test rules live

- Right: the tab is listed at `rules:2`, and the byte at `rules:3`. NOTES.md says "The files are
  UTF-8", and "Every mistake in the first file that has any is listed with its line".
- Seen: only `flatten-redirects: rules: it isn't UTF-8 text`, with the right exit code, 2. The lists
  of pages do the same, so one such byte among 60,000 old addresses is left for the user to find.

### Gaps for the owner to decide
Each was tried. They look deliberate, but could hurt a user.
- **An invisible character at the end of a `from` passes.** `/old ,/new` is refused for its space.
  With a no-break space there, as pasted from a web page, the row is for `/old%C2%A0`, so `/old` has
  no redirect. There's no warning, and the exit code is 0. A zero-width space does the same.
- **A doubled first slash makes a host of a folder.** `//old/about,https://a.test/about` gives a row
  for `https://old/about`, with no warning and exit code 0. `//blog/x` in `--old`, as an access log
  would have it, is only counted as ending on another site.
- **A list with a second column passes.** With `/blog/*,/news/`, the `--old` lines `/blog/x,2020`
  and `/blog/y 200` are each taken as one address. `/blog/x` and `/blog/y` get no row.
- **A map that passes can fail once it's flattened.** `/images/*,/assets/*`, with only
  `/assets/logo.png` live, gets "no index" and exit code 0. Its output, with the prefix rule kept
  beside it as README.md advises, gets a dead end and exit code 1, since `/images/` is now exact.
- **A `*` in a target's query is kept as a star.** `/tag/*,/search?q=*` sends `/tag/cats` to
  `/search?q=*`, with just the usual "lost query". It's worth deciding along with bug 1.
- **IP addresses are compared as text.** `http://[::1]/a,http://[0:0:0:0:0:0:0:1]/a` is a loop to a
  browser, but gets its row and exit code 0. So does a rule to `https://999.1.1.1/`, which is no URL
  to a browser. Both are counted as not checked.
- **If the Python process is killed during a run,** the command nearly always panics, with exit code
  101, which README.md's table lacks. It then prints no redirects, and it never printed wrong ones.

### Tried, with nothing found
- 44,000 accepted rules with random `from` and `to`, against Node's WHATWG `URL` as the browser:
  escaped dots, `//host`, ports, queries, fragments, emoji, and url_parser.py's two placeholders.
  All agreed, but for the spelling of escapes.
- 12,000 small random maps with 12,326 loops, against a model written for this review: each loop is
  listed once, with its rules in order, whether it grows, the addresses it catches, and the total.
- README.md's release command in a fresh clone, and its example, which prints what README.md shows.
- Running with an empty or misleading Python environment, among decoy Python modules, through a link
  on the PATH, from oddly named folders, with standard input closed, and without main.foreign.
- Pausing a run for 70 s, interrupting it, eight runs at once, one processor, and both outputs in
  one full, non-blocking pipe.
- Line numbers after blank lines and quoted line breaks, bare CRs, UTF-16, swapped files, a file
  name that isn't UTF-8, and the joiners that Persian text and emoji use.
- 20,000 separate loops, 40,000 conflicts, 100,000 hidden pages or rules to one dead end, and old
  addresses 600 folders deep. With `--whole`, 10,000 hosts, 10,000 circular rules, and a chain or a
  loop of 20,000 prefixes. Each took under 5 s. A contrived whole map took 24 s, or 1.5 s without
  its queries: 5,000 each of `/cN/*,/shop/*?c=N` and `/cN/p/*,/sale`, and 20,000 `/shop/p/N,/sale`.
