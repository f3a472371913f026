# Redirect Map Flattener

After a few redesigns, a website has redirects that lead to other redirects. This command reads
those rules and a list of the site's live pages, and prints redirects that each take a single hop.
It also reports loops, dead ends and rules that lose a visitor's query string.

## Running it
To build it, you need Stet, Python 3.11 or later and a C compiler. The command splits and resolves
addresses with Python's urllib.parse, which runs in a sandbox, so keep the files in out/ together.

    stet release -o out/flatten-redirects

The file example/rules.csv has these rules:

    from,to
    /about.html,/company/about
    /company/about,/about#team
    /blog/*,/news/*
    /launch,/blog/launch
    /promo,/news/?from=promo
    /jobs,/careers
    /faq,/help
    /help,/faq

The file example/live.txt lists the pages that exist:

    /about
    /news/
    /news/launch

This command flattens them:

    out/flatten-redirects --site https://example.com example/rules.csv example/live.txt > flat.csv

The single hops go to standard output, so flat.csv now has them, in the same format as the rules:

    from,to
    https://example.com/about.html,https://example.com/about#team
    https://example.com/company/about,https://example.com/about#team
    https://example.com/blog/,https://example.com/news/
    https://example.com/launch,https://example.com/news/launch
    https://example.com/promo,https://example.com/news/?from=promo
    https://example.com/jobs,https://example.com/careers

The report goes to standard error:

    loop: these rules go around forever
      line 8: /faq -> /help
      line 9: /help -> /faq
      catches /faq
      catches /help
    dead end: /careers isn't live, and no rule redirects it
      reached from /jobs
    lost query: this rule replaces the visitor's query
      line 6: /promo -> /news/?from=promo
    8 old addresses, 6 redirects (2 shortened), 1 loop, 1 dead end
    Addresses that weren't listed still need your prefix rules.

The exit code is 1, because the example has a loop and a dead end. This output has only exact
redirects. So mend any loops, and then install it beside your prefix rules, or else ask for
[a whole map](#a-whole-map), which replaces them.

### Options

    flatten-redirects --site URL [--old FILE]... [--whole] [--paths] RULES LIVE

| Argument | What it does |
|-|-|
| `RULES` | This CSV file has the redirect rules, in the columns `from` and `to`. |
| `LIVE` | This file lists the pages that exist, one on each line. |
| `--site URL` | This names the site that paths belong to, and is required. |
| `--old FILE` | This file lists more old addresses to flatten, such as those of an old sitemap, one on each line. Give the option once for each file. |
| `--whole` | This prints [a whole map](#a-whole-map), which can replace all of your rules. |
| `--paths` | This prints the site's addresses as [paths in place of URLs](#paths-in-place-of-urls). |

### Exit codes
| Exit code | Meaning |
|-|-|
| 0 | There are no loops or dead ends. There may be warnings, such as a lost query or no index. |
| 1 | There's a loop or a dead end. The redirects are still printed, but a loop leaves no whole map. |
| 2 | An input has a mistake, such as a tab that urllib.parse would silently drop. Nothing is flattened. |
| 3 | The redirects or the report couldn't be written. |
| 101 | The command crashed. |

## How rules work
A `from`, or an address in a list, is either a full URL or a path on `--site`. A `to` is read as a
browser that's at `from` would read it. So it can be relative, and a path stays on the scheme and
host of `from`: in the rule `https://x.test/q,/b`, the target is `https://x.test/b`, whatever
`--site` is.

A rule whose `from` ends in `/*`, such as `/blog/*`, is a *prefix rule*, and any other is *exact*.
If its `to` ends in `/*` too, a prefix rule *keeps the rest* of the path. The rest can only be kept
in the path, so a `*` in the query or fragment of `to` is refused. For a star itself, write `%2A`.

An exact rule beats a prefix rule, and a longer prefix beats a shorter one. A visitor's query and
fragment are carried along, unless `to` has its own.

A prefix covers too many addresses to follow them all, so the command follows these two kinds:
- A *listed* address is an exact rule's `from`, an address in `--old`, or a prefix's *own address*,
  such as `/blog/` for `/blog/*`. The totals call these "old addresses". Each one that a rule
  matches gets a redirect, even to a missing page, unless it's caught in a loop.
- A *stand-in*, which the report writes as `/blog/*`, takes the place of all the other addresses
  under a prefix. It ends at one page or in a folder such as `/news/*`, unless it loops. Those
  addresses get no redirects of their own and aren't checked one by one, so list any that matter in
  `--old`.

## Reading the report
Loops and dead ends make the exit code 1. The other entries are only warnings.

| Entry | What it means |
|-|-|
| `loop` | These rules send an address around forever, or make it longer forever. |
| `dead end` | A chain ends at a missing page, or in a folder that isn't in use. |
| `no index` | A prefix's own address ends at a missing page, but its folder is in use. |
| `lost query` | This rule's target has its own query, so the visitor's is lost. |
| `conflict` | Two rules send one address to different targets, and only the first applies. |
| `hidden page` | A page is live, but nobody can reach it, because a rule redirects it. |
| `circular` | With `--whole`, this rule may leave some addresses several hops to take. |
| `Not checked` | Some chains end on this host, which isn't the site's. |

The site's hosts are that of `--site`, and any that has a live page or a rule. A page is *missing*
if it's on one of those and isn't live. A query doesn't count, so `/p?id=9` is live if `/p?id=3` is.

A prefix rule that keeps the rest is judged by the folder that its chain ends in. A folder is *in
use* if a live page, or any rule's `from`, is inside it at any depth. `/news/` is inside the folder
`/news/`. `/news` and `/newsletter/1` aren't, nor is anything on another scheme, host or port. A
folder of the site that isn't in use is a dead end:

    dead end: /nwes/* has no live page, and no rule redirects anything in it
      reached from /blog/*

One live page or rule makes a folder pass, so only `--old` finds single missing pages in it.

A folder needn't have an index page. A missing page isn't a dead end if only prefixes' own
addresses, such as `/images/` for `/images/*`, end there, and no exact rule or `--old` file lists
any of them. If its folder is in use, it gets a warning, and otherwise only the folder is reported:

    no index: /assets/img/ isn't live, but its folder is in use
      reached from /images/

Nothing is known about a host that isn't the site's. Each one where a chain ends gets a line below
the totals, in the order of their bytes, so look there for a mistyped host. The line counts the
listed addresses that end there, on any scheme or port, and the prefixes whose stand-ins do. It
changes no row or exit code.

    Not checked: b.test (1 address, 0 prefixes)
    Not checked: exmaple.com (0 addresses, 1 prefix)

## A whole map
With `--whole`, the output has prefix rows too, and is one file to install in place of your rules.
It sends every address, listed or not, to the end of its old chain in one hop, with the same query
and fragment, and it redirects nothing else. The rules `/weblog/*,/blog/*`, `/blog/*,/news/*` and
`/news/hi,/hello` give:

    from,to
    https://example.com/blog/hi,https://example.com/hello
    https://example.com/news/hi,https://example.com/hello
    https://example.com/weblog/hi,https://example.com/hello
    https://example.com/blog/*,https://example.com/news/*
    https://example.com/weblog/*,https://example.com/news/*

- A row is left out if the longest prefix row around it gives the same target, query and fragment.
- Exact rows come first, by the bytes of `from`. Prefix rows follow, from those with the most
  slashes, so a server that takes the first match gives the same answers.
- If there's any loop, nothing is printed, not even the header. A dead end keeps its rows.

The findings, the totals and the exit code are the same as without `--whole`. The report ends with a
line such as `whole map: 3 exact rows, 2 prefix rows`, or else `no whole map: mend the loops first`.

**Circular rules** are the one exception to single hops. `/en/*,/*` applies any number of times to
`/en/en/en/x`, which no finite map can do in one. Among the rules in force that keep the rest, one
*leads to* another if its target folder and the other's `from` folder are the same, or either is
inside the other. A rule that leads back to itself, directly or through others, gets a warning:

    circular: some addresses may still take several hops
      line 2: /en/* -> /*

A hop *cuts* if it keeps a shorter rest than every earlier hop of its chain. An address that isn't
listed is sent as far as it gets just before its second cut by any circular rule, and the map takes
it on from there. So with `/english/*,/en/*` as well, `/english/x` goes straight to `/x`, but
`/english/en/x` goes to `/en/x`. A chain that has met an exact rule or a fixed target by then goes
to its end, and so does a listed address.

## Paths in place of URLs
With `--paths`, an address that has the scheme, host and port of `--site` is printed as a path, with
its query and fragment. It works with `--old` and `--whole`. The rows, their order, the report and
the exit code stay the same, so a whole map is still ordered by its full URLs. Rows look like these:

    from,to
    /old,/new?a=1#top
    /shop,https://shop.example.com/
    /blog/*,/news/*
    http://example.com/*,https://example.com/*

An address on `--site` stays a full URL in the two cases where its path would mean another address:
- It's the `to` of a row whose `from` isn't on `--site`, as in the last row above. A path there
  stays on the scheme, host and port of `from`, so `http://example.com/*,/*` would be a loop.
- Its path starts with `//`, as in `https://example.com//x`. By itself, `//x` names the host `x`.

## Limits
- A list's whole line is one address, even with a comma or a space. `/blog/x,2020` isn't `/blog/x`.
- A leading `//` names a host, so `//blog/x` is the page `/x` on the host `blog`.
- IP addresses are compared as text, so `[::1]` and `[0:0:0:0:0:0:0:1]` are two hosts.
- "No index" becomes a dead end once its row is an exact rule. So a map that passes can fail when
  its output is read back as rules.
- With `--whole`, exit code 1 can mean an empty output, so check before installing it.

There's no limit on the number of rules, hops or rows, but large maps take time and memory:
- A whole map of 20,000 rules, half of them prefixes, under three rules for whole hosts, takes about
  3 seconds and 140 MB.
- **A whole map's rows can far outnumber the rules.** A rule gives rows under every prefix that
  leads to it, so 1,000 prefixes that lead to 1,000 exact rules give a million, in about 1 GB.
- A whole map's memory also grows with the square of a rule's depth, to about 350 MB for one that's
  2,000 folders deep.
- A whole map can have one chain of 20,000 cuts, but one of 60,000 overflows the stack. That's a
  crash, with exit code 101.
- A loop that grows is followed until an address is longer than the deepest rule, and its other
  addresses share that walk. Beside a rule that's 500 folders deep, each separate loop takes about
  20 ms, and an address whose chain really has 500 hops takes about 10 ms.
- Prefix rules can be made to double a chain's length with each rule, and about 25 of those could
  use up the memory.

## What's proved
Stet's prover has checked these things for every possible set of rules, and not just for examples:
- **Visitors end up where they did before.** The printed redirects take them to the same page as
  your old rules did, with the same query and fragment. A whole map does that for every address.
- **No listed address is forgotten.** If your rules redirect it, it gets a single hop, unless it's
  caught in a loop. Then it's reported, it gets no redirect, and no whole map is printed.
- **Each loop, dead end and lost query in the report is real, and none is left out.** But the pages
  under a prefix that you didn't list are only checked together, so a single one can still be
  missing. Exit code 0 means that no loop or dead end was found.

Reading your files, and working out which address each line means, is only tested. The proofs start
from the rules and pages as they've been read, whatever those are, and end at the text that's
printed and the exit code. So they don't show that a rule was read as you meant it, and they take
each address in its normal spelling, such as `/b%5B1%5D` for `/b[1]`. They don't rule out a crash,
or running out of memory. src/browser.stet says what they take a browser to do.

The rest of this section gives each proof in full.

**The redirects,** without `--whole`
- A flattened redirect ends at exactly the address that its chain reached, whatever query and
  fragment the visitor has, and no rule redirects that address again.
- At every hop, an exact rule beats a prefix rule, and a longer prefix beats a shorter one. Of two
  rules for one address, the first applies.
- An address caught in a loop is never given a destination. Every other listed address that a rule
  matches gets one redirect, and nothing else gets any.
- A CSV reader finds a header and exactly those redirects in what's printed, each as a whole URL
  unless you gave `--paths`.

**The whole map,** for every address, listed or not
- Under the map alone, every visitor ends at exactly the address, query and fragment that the rules
  took them to, in no more hops. It redirects just the addresses that the rules do.
- A listed address takes at most one hop. If no circular rule was found, so does every other.
  Finding the circular rules, and warning you of them, is only tested.
- If any address is caught in a loop, no map is printed. If none is, the map is printed.
- A CSV reader finds a header and exactly the map's rows in what's printed, with a `*` for a prefix.

**Stars in queries and fragments**
- No rule that's accepted has a `*` in its target's query or fragment. So no flattened redirect has
  one there, and a whole map sends no address to one.

**With `--paths`**
- The rows and their order, the report and the exit code are the same as without it, unless the
  output can't be written.
- Every address on `--site` is printed as a path, except in
  [the two cases above](#paths-in-place-of-urls). Every other address is printed as a full URL.
- Each path stands for the URL that it replaces, when a `from` is read on `--site`, and a `to` on
  the scheme, host and port of its `from`. That this command reads them back so is only tested.

**The report,** for the listed addresses and the stand-ins
- An address is reported as caught in a loop exactly when its chain never ends, including one that
  grows without repeating.
- A loop names the lines of exactly the rules that go around forever, and not those that lead into
  it. It's said to make an address longer if every lap does, and otherwise the addresses repeat.
- A missing page is reported as a dead end exactly when an exact rule's `from`, an address in
  `--old` or a stand-in ends there. If only prefixes' own addresses do, it gets "no index" exactly
  when its folder is in use. Either entry has exactly the addresses that end there.
- A prefix is reported under a folder's dead end exactly when its stand-in ends in that folder, the
  folder isn't in use, and its host is the site's.
- A map never passes if a listed address ends at a missing page in a folder that isn't in use.
- A rule that applies is reported as losing the query exactly when its target has its own. Every
  other one passes on every visitor's query.
- A rule is reported as a conflict exactly when the first rule with its `from` has another target.
  A live page is reported as hidden exactly when a rule redirects it.
- Each of these is printed, with its pages and its rules' line numbers.
- Every other host where a listed address or a stand-in ends is named in a "Not checked" line.

**The command**
- The exit code is 3 exactly when writing the redirects or the report fails. Otherwise, once the
  input is read, it's 1 if there's such a loop or dead end, and 0 if there's none. If a file or
  `--site` is refused, it's 2, and no redirect is printed.
- Flattening the listed addresses and reporting always finish, though there's no limit on hops.
  That doesn't say how soon.

One more rule is **checked on every call:** the parts that urllib.parse splits an address into join
up to exactly what was written, or the address is refused.

## What's only tested
- The command line and the files are read correctly: good input is accepted, mistakes are refused,
  and each rule has the right line, is a prefix or not, and keeps the rest or not.
- No rule can name a page called `*`, which would be taken for a stand-in. Two proofs assume this:
  that a loop leaves no whole map, and that a missing page in an unused folder fails the map.
- Addresses are resolved and normalized correctly. That loses no character, and leaves no `?` or `#`
  in a path, which a printed URL needs to be read back.
- In the report, the text of a rule after its line number, the order, the totals and the notes below
  them are right, and each loop, missing page and folder is listed just once. The counts in the "Not
  checked" lines are right, a host has just one such line, and no host has one needlessly.
- In a whole map, the right rules are called circular and warned of, and an address stops short just
  where it should. No row is needless, the rows are in order, and they can be read back as rules.
  Making the map always finishes.

All that the command prints, with and without `--whole` and `--paths`, is compared with a plain
model's, on generated maps with several schemes, hosts and ports, relative targets and escapes. So
is the report of every small map from a set of pieces that meet in one folder. It's also run on maps
of up to 40,000 rules, on 10,000 prefix rules with 100,000 live pages, on 20,000 addresses in a
growing loop beside a rule that's 500 folders deep, and on whole maps of 20,000 rules in several
shapes, which take a few seconds.
