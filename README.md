# Redirect Map Flattener

Collapses chains of website redirects into single hops, and reports loops, dead ends and rules that
lose a visitor's query string. Addresses are split and resolved by Python's urllib.parse, which runs
in a sandbox.

Building it needs Python 3.11 or later and a C compiler. Keep the files in out/ together.

    stet release -o out/flatten-redirects

## Running it

    out/flatten-redirects --site https://example.com example/rules.csv example/live.txt > flat.csv

The rules are a CSV file. The second file lists the live pages, one on each line. A listed page or a
`from` is a full URL, or a path on `--site`. A `to` is read as a browser that's at `from` would read
it. So it can be relative, and a path stays on the scheme and host of `from`: in the rule
`https://x.test/q,/b`, the target is `https://x.test/b`, whatever `--site` is.

    from,to
    /about.html,/company/about
    /company/about,/about#team
    /blog/*,/news/*
    /launch,/blog/launch
    /promo,/news/?from=promo
    /jobs,/careers
    /faq,/help
    /help,/faq

`/blog/*` is a prefix rule. If `to` ends in `/*` too, the rest of the path is kept. A visitor's query
and fragment are carried along, unless `to` has its own. An exact rule beats a prefix rule, and a
longer prefix beats a shorter one.

The single hops go to standard output, in the same format:

    from,to
    https://example.com/about.html,https://example.com/about#team
    https://example.com/company/about,https://example.com/about#team
    https://example.com/blog/,https://example.com/news/
    https://example.com/launch,https://example.com/news/launch
    https://example.com/promo,https://example.com/news/?from=promo
    https://example.com/jobs,https://example.com/careers

The report goes to standard error:

    loop: these rules go around forever
      line 8: /faq -> /help
      line 9: /help -> /faq
      catches /faq
      catches /help
    dead end: /careers isn't live, and no rule redirects it
      reached from /jobs
    lost query: this rule replaces the visitor's query
      line 6: /promo -> /news/?from=promo
    8 old addresses, 6 redirects (2 shortened), 1 loop, 1 dead end
    Addresses that weren't listed still need your prefix rules.

The old addresses are those in the `from` column. To flatten more, such as the pages under a prefix
that an old sitemap has, list them in a file and add `--old FILE`. The output has only exact
redirects, so mend any loops, and keep your prefix rules beside it.

| Exit code | Meaning |
|-|-|
| 0 | There are no loops or dead ends. There may be warnings, such as a lost query. |
| 1 | There's a loop or a dead end. The redirects are still printed. |
| 2 | An input has a mistake, such as a tab that urllib.parse would silently drop. Nothing is flattened. |
| 3 | The output couldn't be written. |

## What's proved
These hold of the functions that flatten the rules and find the problems, for any rules.
- A flattened redirect ends at exactly the address that its chain reached, whatever query and
  fragment the visitor has, and no rule redirects that address again.
- At every hop, an exact rule beats a prefix rule, and a longer prefix beats a shorter one.
- An address caught in a loop is never given a destination, and is among the loops that are found.
  Every chain that's called a loop really never ends, including one that grows without repeating.
- A loop is blamed on exactly the rules that the visitor goes around forever, and not on those that
  lead into it. It's said to make the address longer only if every lap does.
- Following a chain always finishes, though there's no limit on hops. That doesn't say how soon.
- Every other listed address that a rule matches gets a redirect.
- An address is among the dead ends exactly when it ends at a page that isn't live, on one of the
  site's hosts. Those are the host of `--site`, and any that has a live page or a rule.
- Each prefix's stand-in, such as `/blog/*`, is followed too, and is left out only if its end keeps
  the `*`.
- A CSV reader finds a header and exactly those redirects in the text that's written: one for each
  such address, and none for any other.
- A rule that applies, and isn't among those that lose a query, passes on every visitor's query.
- Of two rules for one address, the first applies. The conflicts and hidden pages that are found are
  exactly those that there are.

**Checked on every call:** the parts that urllib.parse splits an address into join up to exactly what
was written, or the address is refused.

**Only tested:** reading the files, resolving and normalizing addresses, handing the results from one
step to the next, and writing the report.
The whole command is compared with a plain
model on generated maps, and run on maps of up to 40,000 rules, which take a few seconds.
