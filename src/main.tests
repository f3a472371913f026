// These tests run the real main, with the real urllib.parse, on a simulated machine.
import csv
import server/scenarios { CommandResult, run_command, start_command, write_file }
import ./command_model
import ./model
import ./whole_model

const arguments = "--site https://a.test --old old rules live"

fn flattened(
  rules: Str,
  old_addresses: Str = "",
  live: Str = "",
  flags: Str = "",
) -> CommandResult {
  write_file("rules", "from,to\n{rules}")
  write_file("old", old_addresses)
  write_file("live", live)
  run_command("{flags} {arguments}".trim())
}

fn whole_map(rules: Str, old_addresses: Str = "", live: Str = "") -> CommandResult {
  flattened(rules, old_addresses, live, flags: "--whole")
}

fn with_tool(scene: fn()) { scenarios.run(main, autostart: false, scene) }

// Writes the site's addresses as paths.
fn short(text: Str) -> Text { text.replace("https://a.test/", "/") }

test "every listed old address gets a single hop" with scenarios {
  with_tool(() => {
    result = flattened(
      "/a,b\n/b,https://A.test/blog/x#top\n/blog/*,/news/*\n",
      old_addresses: "/blog/y?utm=1\n/blog/y\n/a\n/unmatched\n",
    )
    expect result.stdout == """
      from,to
      https://a.test/a,https://a.test/news/x#top
      https://a.test/b,https://a.test/news/x#top
      https://a.test/blog/,https://a.test/news/
      https://a.test/blog/y,https://a.test/news/y

      """
  })
}

test "an address in a loop, or leading into one, gets no destination" with scenarios {
  with_tool(() => {
    result = flattened("/in,/café\n/café,/b\n/b,/caf%c3%a9\n/ok,/\n")
    expect short(result.stdout) == "from,to\n/ok,/\n"
  })
}

test "flattening the output changes nothing" with scenarios {
  with_tool(() => {
    once = flattened("/a,\"/b?x,\"\"y\"\n/b,//b.test//c;#\n/d/*,/e%2a/*?\n", "/d/f g").stdout
    expect once.lines().size == 5
    expect flattened(once.trim_prefix("from,to\n")).stdout == once
  })
}

test "a sound map exits with 0" with scenarios {
  with_tool(() => {
    result = flattened("/a,/b\n/b,/c#top\n", old_addresses: "/c", live: "/c")
    expect result.exit_code == 0
    expect result.stderr == "3 old addresses, 2 redirects (1 shortened), 0 loops, 0 dead ends\n"
    expect flattened("").exit_code == 0
  })
}

test "--old can be left out, and --site can't" with scenarios {
  with_tool(() => {
    _ = flattened("/a,/b\n", old_addresses: "/gone", live: "/b")
    expect run_command("--site https://a.test rules live").exit_code == 0
    result = run_command("rules live")
    expect result.exit_code == 2 and result.stdout == "" and result.stderr.contains("--site")
  })
}

test "every --old file is flattened" with scenarios {
  with_tool(() => {
    _ = flattened("/b/*,/n/*\n", old_addresses: "/b/1", live: "/n/\n/n/2")
    write_file("more", "/b/2")
    result = run_command("--site https://a.test --old old --old more rules live")
    expect short(result.stdout) == "from,to\n/b/,/n/\n/b/1,/n/1\n/b/2,/n/2\n"
    expect result.exit_code == 1 and result.stderr.starts_with("dead end: /n/1 ")
  })
}

test "a second --site is refused" with scenarios {
  with_tool(() => {
    _ = flattened("/a,/b\n")
    result = run_command("--site https://a.test --site https://www.a.test rules live")
    expect result.exit_code == 2 and result.stdout == "" and result.stderr.contains("--site")
  })
}

test "each loop is reported once, with the addresses that it catches" with scenarios {
  with_tool(() => {
    result = flattened("/in,/b\n/a,/b\n/b,/a\n/docs/*,v2/*\n", old_addresses: "/docs/x")
    expect result.exit_code == 1
    expect result.stderr == """
      loop: these rules go around forever
        line 3: /a -> /b
        line 4: /b -> /a
        catches /in
        catches /a
        catches /b
      loop: these rules make an address longer forever
        line 5: /docs/* -> /docs/v2/*
        catches /docs/
        catches /docs/x
        catches /docs/*
      5 old addresses, 0 redirects (0 shortened), 2 loops, 0 dead ends
      Addresses that weren't listed still need your prefix rules.

      """
  })
}

test "a chain that ends at a missing page of the site is a dead end" with scenarios {
  with_tool(() => {
    result = flattened(
      "/a,/b\n/b,/gone#top\n/c,http://a.test/here\n/d,//shop.test/x\n/e,//other.test/\n/f,/here\n"
        + "//former.test/a,/b\n",
      old_addresses: "/forgotten",
      live: "/here\nhttps://shop.test/",
    )
    expect result.exit_code == 1
    expect result.stderr == """
      dead end: /gone isn't live, and no rule redirects it
        reached from /a
        reached from /b
      dead end: http://a.test/here isn't live, and no rule redirects it
        reached from /c
      dead end: https://shop.test/x isn't live, and no rule redirects it
        reached from /d
      dead end: https://former.test/b isn't live, and no rule redirects it
        reached from https://former.test/a
      dead end: /forgotten isn't live, and no rule redirects it
      8 old addresses, 7 redirects (1 shortened), 0 loops, 5 dead ends
      Not checked: other.test (1 address, 0 prefixes)

      """
  })
}

test "an exact rule for a prefix's own address doesn't hide what the prefix does" with scenarios {
  with_tool(() => {
    expect flattened("/a/,/\n/a/*,/b/*\n/b/*,/a/*\n", live: "/").stderr.contains("catches /a/*")
    expect flattened("/a/,/\n/a/*,/gone\n", live: "/").stderr.contains("reached from /a/*")
    expect flattened("/a/,/\n/a/*,/b/*\n", live: "/").stderr.contains("reached from /a/*")
    expect flattened("/a/,/\n/a/*,/b/*\n", live: "/\n/b/x").exit_code == 0
  })
}

test "a prefix that leads to a folder that isn't in use is a dead end" with scenarios {
  with_tool(() => {
    result = flattened("/blog/,/news/\n/blog/*,/nwes/*\n", live: "/news/\n/news/hello\n")
    expect result.exit_code == 1 and short(result.stdout) == "from,to\n/blog/,/news/\n"
    expect result.stderr == """
      dead end: /nwes/* has no live page, and no rule redirects anything in it
        reached from /blog/*
      1 old address, 1 redirect (0 shortened), 0 loops, 1 dead end
      Addresses that weren't listed still need your prefix rules.

      """
  })
}

test "a folder is reported once, and pages that only look alike aren't in it" with scenarios {
  with_tool(() => {
    result = flattened(
      "/weblog/*,/blog/*\n/blog/,/news\n/blog/*,/news/*\n",
      live: "/news\n/newsletter/1\nhttp://a.test/news/hello\n//a.test:8/news/a\n//b.test/news/a\n",
    )
    expect result.exit_code == 1
    expect short(result.stdout) == "from,to\n/weblog/,/news\n/blog/,/news\n"
    expect result.stderr == """
      dead end: /news/* has no live page, and no rule redirects anything in it
        reached from /weblog/*
        reached from /blog/*
      2 old addresses, 2 redirects (1 shortened), 0 loops, 1 dead end
      Addresses that weren't listed still need your prefix rules.

      """
  })
}

test "one live page or one rule, at any depth, puts a folder in use" with scenarios {
  with_tool(() => {
    rules = "/blog/,/\n/blog/*,/news/*\n"
    for page in ["/news/", "/news/a", "/news/a/b/c", "/news//"] {
      expect flattened(rules, live: "/\n{page}").exit_code == 0
      expect flattened("{rules}{page},/\n", live: "/").exit_code == 0
    }

    expect flattened("{rules}/news/a/*,/\n", live: "/").exit_code == 0
    expect flattened("{rules}/news,/\n", live: "/").exit_code == 1
  })
}

test "a folder on another site isn't judged" with scenarios {
  with_tool(() => {
    result = flattened(
      "/blog/,/articles/\n/blog/*,/news/*\n/news/2019/a,/articles/a\n/shop/*,https://shop.test/*\n",
      live: "/articles/\n/articles/a\n",
    )
    expect result.exit_code == 0 and result.stderr.contains("0 dead ends")
    expect short(result.stdout)
      == "from,to\n/blog/,/articles/\n/news/2019/a,/articles/a\n/shop/,https://shop.test/\n"
  })
}

const logo = "/assets/img/logo.png"

test "a folder in use that only lacks an index page gets a warning" with scenarios {
  with_tool(() => {
    result = flattened("/images/*,/assets/img/*\n", live: logo)
    expect result.exit_code == 0 and short(result.stdout) == "from,to\n/images/,/assets/img/\n"
    expect result.stderr == """
      no index: /assets/img/ isn't live, but its folder is in use
        reached from /images/
      1 old address, 1 redirect (0 shortened), 0 loops, 0 dead ends
      Addresses that weren't listed still need your prefix rules.

      """
  })
}

test "a folder that isn't in use is one dead end, and its index isn't another" with scenarios {
  with_tool(() => {
    result = flattened("/blog/*,/nwes/*\n", live: "/news/\n/news/hello\n")
    expect result.exit_code == 1 and short(result.stdout) == "from,to\n/blog/,/nwes/\n"
    expect result.stderr == """
      dead end: /nwes/* has no live page, and no rule redirects anything in it
        reached from /blog/*
      1 old address, 1 redirect (0 shortened), 0 loops, 1 dead end
      Addresses that weren't listed still need your prefix rules.

      """
  })
}

test "a missing index page is a dead end if any other address ends there" with scenarios {
  with_tool(() => {
    images = "/images/*,/assets/img/*\n"
    for (rules, old_addresses, from) in [
      ("", "/images/", ""),
      ("", "/assets/img/", ""),
      ("/images/,/assets/img/\n", "", ""),
      ("/gallery,/assets/img/\n", "", "  reached from /gallery\n"),
      ("/gallery/,/images/\n", "", "  reached from /gallery/\n"),
      ("/pics/*,/images/\n", "", "  reached from /pics/\n  reached from /pics/*\n"),
    ] {
      result = flattened(images + rules, old_addresses, live: logo)
      expect result.exit_code == 1 and not result.stderr.contains("no index")
      expect short(result.stdout).starts_with("from,to\n/images/,/assets/img/\n")
      expect result.stderr.starts_with(
        "dead end: /assets/img/ isn't live, and no rule redirects it\n  reached from /images/\n{from}"
      )
    }

    result = flattened("/docs/*,/help/\n", live: "/help/start")
    expect result.exit_code == 1 and short(result.stdout) == "from,to\n/docs/,/help/\n"
    expect result.stderr.starts_with("dead end: /help/ isn't live")
  })
}

test "missing index pages come after the dead ends, and aren't counted" with scenarios {
  with_tool(() => {
    result = flattened(
      "/img/*,/images/*\n/images/*,/assets/img/*?v=2\n/blog/*,/nwes/*\n/weblog,/blog/\n",
      live: logo,
    )
    expect result.exit_code == 1
    expect result.stderr == """
      dead end: /nwes/ isn't live, and no rule redirects it
        reached from /blog/
        reached from /weblog
      dead end: /nwes/* has no live page, and no rule redirects anything in it
        reached from /blog/*
      no index: /assets/img/ isn't live, but its folder is in use
        reached from /img/
        reached from /images/
      lost query: this rule replaces the visitor's query
        line 3: /images/* -> /assets/img/*?v=2
      4 old addresses, 4 redirects (2 shortened), 0 loops, 2 dead ends
      Addresses that weren't listed still need your prefix rules.

      """
  })
}

test "a rule that loses the visitor's query is reported, and its effect is kept" with scenarios {
  with_tool(() => {
    result = flattened("/a,/b\n/b,/c?from=b\n/c,/end\n/d,/end?\n", live: "/end")
    expect result.exit_code == 0
    expect short(result.stdout) == "from,to\n/a,/end?from=b\n/b,/end?from=b\n/c,/end\n/d,/end?\n"
    expect result.stderr == """
      lost query: this rule replaces the visitor's query
        line 3: /b -> /c?from=b
      lost query: this rule discards the visitor's query
        line 5: /d -> /end?
      4 old addresses, 4 redirects (2 shortened), 0 loops, 0 dead ends

      """
  })
}

test "conflicting rules and hidden pages are reported" with scenarios {
  with_tool(() => {
    result = flattened("/a,/b\n/a,/b\n/%61,https://a.test//c\n", live: "/a\n/b")
    expect result.exit_code == 0 and short(result.stdout) == "from,to\n/a,/b\n"
    expect result.stderr == """
      conflict: only the first of these rules applies
        line 2: /a -> /b
        line 4: /a -> https://a.test//c
      hidden page: /a is live, but this rule redirects it
        line 2: /a -> /b
      1 old address, 1 redirect (0 shortened), 0 loops, 0 dead ends

      """
  })
}

test "two rules conflict if only one keeps the rest of the path" with scenarios {
  with_tool(() => {
    expect flattened("/a/*,/b/*\n/a/*,/b\n").stderr
      .contains("these rules applies\n  line 2: /a/* -> /b/*\n  line 3: /a/* -> /b\n")
  })
}

test "a rule on another origin is quoted with its whole target" with scenarios {
  with_tool(() => {
    report = flattened(
      "http://a.test/*,https://a.test/*\n/z,http://a.test/z\n"
        + "https://x.test/q,/b\nhttps://x.test/q,https://a.test/b\n"
    ).stderr
    expect report.contains("  line 2: http://a.test/* -> https://a.test/*\n")
    expect report.contains("  line 4: https://x.test/q -> https://x.test/b\n")
    expect report.contains("  line 5: https://x.test/q -> https://a.test/b\n")
  })
}

test "a rule that's met later gives rows under each earlier prefix" with scenarios {
  with_tool(() => {
    result =
      whole_map("/weblog/*,/blog/*\n/blog/*,/news/*\n/news/hi,/hello\n", live: "/news/\n/hello\n")
    expect result.exit_code == 0
    expect short(result.stdout) == """
      from,to
      /blog/hi,/hello
      /news/hi,/hello
      /weblog/hi,/hello
      /blog/*,/news/*
      /weblog/*,/news/*

      """
    expect result.stderr.ends_with("\nwhole map: 3 exact rows, 2 prefix rows\n")
  })
}

test "a whole map has the deepest prefixes first, across schemes and hosts" with scenarios {
  with_tool(() => {
    result = whole_map(
      "http://a.test/*,https://a.test/*\n/docs/*,/help/*\n/help/v1/*,/archive\n/help/v1/faq,/help/faq\n/docs/api/*,https://api.test/*\n",
      live: "/\n/help/\n/help/faq\n/archive\n",
    )
    expect result.exit_code == 0
    expect short(result.stdout) == """
      from,to
      http://a.test/docs/v1/faq,/help/faq
      http://a.test/help/v1/faq,/help/faq
      /docs/v1/faq,/help/faq
      /help/v1/faq,/help/faq
      http://a.test/docs/api/*,https://api.test/*
      http://a.test/docs/v1/*,/archive
      http://a.test/help/v1/*,/archive
      /docs/api/*,https://api.test/*
      /docs/v1/*,/archive
      /help/v1/*,/archive
      http://a.test/docs/*,/help/*
      /docs/*,/help/*
      http://a.test/*,/*

      """
    expect result.stderr.ends_with("\nwhole map: 4 exact rows, 9 prefix rows\n")
  })
}

test "a row is left out only if its query and fragment are the same too" with scenarios {
  with_tool(() => {
    result = whole_map(
      "/shop/*,/store/*?src=shop\n/store/*,/buy/*#top\n/store/cart,/buy/cart\n/store/hat,/buy/hat#top\n/shop/sale/*,/buy/sale/*?src=shop#top\n",
      old_addresses: "/shop/sock\n",
      live: "/buy/\n/buy/cart\n/buy/hat\n/buy/sale/\n/buy/sock\n",
    )
    expect result.exit_code == 0
    expect short(result.stdout) == """
      from,to
      /shop/cart,/buy/cart?src=shop
      /store/cart,/buy/cart
      /shop/*,/buy/*?src=shop#top
      /store/*,/buy/*#top

      """
    expect result.stderr.ends_with("\nwhole map: 2 exact rows, 2 prefix rows\n")
  })
}

test "a dead end keeps its rows, and a rule that's shadowed gives none" with scenarios {
  with_tool(() => {
    result = whole_map(
      "/a/*,/b/*\n/a/x/*,/c/*\n/a/y,/c/y\n/b/x/1,/d\n/b/y,/d\n/b/z,/gone\n/a-b,/d\n",
      live: "/b/\n/c/\n/c/y\n/d\n",
    )
    expect result.exit_code == 1
    expect short(result.stdout) == """
      from,to
      /a-b,/d
      /a/y,/c/y
      /a/z,/gone
      /b/x/1,/d
      /b/y,/d
      /b/z,/gone
      /a/x/*,/c/*
      /a/*,/b/*

      """
    expect result.stderr.contains("dead end: /gone isn't live")
  })
}

test "a loop leaves no whole map, not even a header" with scenarios {
  with_tool(() => {
    result = whole_map(
      "/blog/*,/news/*\n/news/a,/news/b\n/news/b,/news/a\n/jobs,/careers\n",
      live: "/news/\n/careers\n",
    )
    expect result.exit_code == 1
    expect result.stdout == ""
    expect result.stderr.ends_with("\nno whole map: mend the loops first\n")
  })
}

test "circular rules are warned of, and listed addresses go past them" with scenarios {
  with_tool(() => {
    result = whole_map(
      "/en/*,/*\n/english/*,/en/*\n/about,/team\n",
      old_addresses: "/en/en/x\n",
      live: "/\n/team\n/x\n",
    )
    expect result.exit_code == 0
    expect short(result.stdout) == """
      from,to
      /about,/team
      /en/about,/team
      /en/en/x,/x
      /english/about,/team
      /en/*,/*
      /english/*,/*

      """
    expect result.stderr == """
      circular: some addresses may still take several hops
        line 2: /en/* -> /*
      circular: some addresses may still take several hops
        line 3: /english/* -> /en/*
      4 old addresses, 4 redirects (2 shortened), 0 loops, 0 dead ends
      whole map: 4 exact rows, 2 prefix rows

      """
  })
}

test "a row can stop an address short of where the row around it would send it" with scenarios {
  with_tool(() => {
    result = whole_map("/a/*,/b/*\n/b/*,/c/*\n/b/k/*,/a/*\n", live: "/c/\n")
    expect result.exit_code == 0
    expect short(result.stdout) == """
      from,to
      /b/k/k/*,/b/k/*
      /a/k/*,/b/k/*
      /b/k/*,/c/*
      /a/*,/c/*
      /b/*,/c/*

      """
    expect result.stderr.ends_with("\nwhole map: 0 exact rows, 5 prefix rows\n")
  })
}

test "a whole map may have only exact rows" with scenarios {
  with_tool(() => {
    result = whole_map("/old,/new\n", live: "/new\n")
    expect result.exit_code == 0
    expect short(result.stdout) == """
      from,to
      /old,/new

      """
    expect result.stderr.ends_with("\nwhole map: 1 exact row, 0 prefix rows\n")
  })
}

test "a whole map of a whole map is the same, if no rule is circular" with scenarios {
  with_tool(() => {
    once = whole_map(
      "/a/*,\"/b//*?x,\"\"y\"\n/b//*,//b.test/*#\n//b.test/é,c;\n//b.test//*,/d/\n"
    ).stdout
    expect once.lines().size == 9
    expect whole_map(once.trim_prefix("from,to\n")).stdout == once
    expect whole_map("").stdout == "from,to\n"
  })
}

test "--paths prints the site's addresses as paths, in both columns" with scenarios {
  with_tool(() => {
    result = flattened(
      "/old,/mid?a=1\n/mid,https://a.test/new#top\n/index.html,/\n/start,https://a.test?from=start\n",
      live: "/\n/new\n",
      flags: "--paths",
    )
    expect result.exit_code == 0
    expect result.stdout
      == "from,to\n/old,/new?a=1#top\n/mid,/new#top\n/index.html,/\n/start,/?from=start\n"
    expect result.stderr.contains(
      "4 old addresses, 4 redirects (1 shortened), 0 loops, 0 dead ends"
    )
  })
}

test "--paths leaves another scheme, host or port whole, even if it's live" with scenarios {
  with_tool(() => {
    rules = "/a,http://a.test/x\n/b,https://www.a.test/x\n/c,https://a.test:8443/x\n"
      + "/d,https://a.test.example/x\n/e,https://sso.test/in?next=https://a.test/x\n"
    live = "https://www.a.test/x\nhttp://a.test/x\nhttps://a.test:8443/x\n"
    result = flattened(rules, "", live, flags: "--paths")
    expect result.exit_code == 0 and result.stdout == "from,to\n{rules}"
    expect result.stderr.contains("0 dead ends")
  })
}

test "--paths keeps a prefix row's star" with scenarios {
  with_tool(() => {
    result = flattened(
      "/weblog/*,/blog/*\n/blog/*,/news/*\n/news/hi,/hello\n",
      live: "/news/\n/hello\n",
      flags: "--paths --whole",
    )
    expect result.exit_code == 0
    expect result.stdout == """
      from,to
      /blog/hi,/hello
      /news/hi,/hello
      /weblog/hi,/hello
      /blog/*,/news/*
      /weblog/*,/news/*

      """
    expect result.stderr.ends_with("\nwhole map: 3 exact rows, 2 prefix rows\n")
  })
}

test "with --paths, a whole map is still ordered by its full URLs" with scenarios {
  with_tool(() => {
    result = flattened(
      "https://b.test/cart,https://shop.test/cart\n/en/*,/*\n/z,/\nhttp://a.test/shop,https://shop.test/\n",
      live: "/\n",
      flags: "--paths --whole",
    )
    expect result.exit_code == 0
    expect result.stdout == """
      from,to
      http://a.test/shop,https://shop.test/
      /en/z,/
      /z,/
      https://b.test/cart,https://shop.test/cart
      /en/*,/*

      """
    expect result.stderr.contains("circular: some addresses may still take several hops")
  })
}

test "--paths goes by the port of --site, and keeps quotes and escapes" with scenarios {
  with_tool(() => {
    write_file(
      "rules",
      "from,to\n/blog/*,/news/*\n/list,\"/news/?tags=a,b\"\n/out,https://a.test/x\n",
    )
    write_file("live", "/news/\n/news/café\nhttps://a.test/x\n")
    write_file("old", "/blog/café\n")
    result = run_command("--site https://A.test:8443/ --paths --old old rules live")
    expect result.exit_code == 0 and result.stderr.contains("lost query")
    expect result.stdout == """
      from,to
      /blog/,/news/
      /list,"/news/?tags=a,b"
      /out,https://a.test/x
      /blog/caf%C3%A9,/news/caf%C3%A9

      """
  })
}

test "--paths gives a loop no row, and no whole map" with scenarios {
  with_tool(() => {
    rules = "/faq,/help\n/help,/faq\n/jobs,/careers\n"
    listed = flattened(rules, live: "/\n", flags: "--paths")
    expect listed.exit_code == 1 and listed.stdout == "from,to\n/jobs,/careers\n"
    expect listed.stderr.contains("1 loop, 1 dead end")

    withheld = flattened(rules, live: "/careers\n", flags: "--paths --whole")
    expect withheld.exit_code == 1 and withheld.stdout == ""
    expect withheld.stderr.ends_with("\nno whole map: mend the loops first\n")
  })
}

test "--paths keeps a target whole if its row is on another origin" with scenarios {
  with_tool(() => {
    origin = each("http://a.test", "https://www.a.test", "https://a.test:8443")
    exact = "{origin}/x,https://a.test/x\n"
    expect flattened(exact, flags: "--paths").stdout == "from,to\n{exact}"
    prefix = "{origin}/*,https://a.test/*\n"
    expect flattened(prefix, flags: "--paths --whole").stdout == "from,to\n{prefix}"
  })
}

test "--paths keeps an address whole if its path would look like a host" with scenarios {
  with_tool(() => {
    rules = "https://a.test//b.test/x,/x//y\n/a,https://a.test//b.test/y\n"
    expect flattened(rules, flags: each("--paths", "--paths --whole")).stdout == "from,to\n{rules}"
    expect flattened("/en/*,/*\n", "/en//b.test", flags: "--paths").stdout
      == "from,to\n/en/,/\n/en//b.test,https://a.test//b.test\n"
  })
}

const odd_addresses: List<Text> = [
  "https://a.test/",
  "https://a.test//",
  "https://a.test///",
  "https://a.test//b.test/",
  "https://a.test/http://b.test/",
  "https://a.test/%2F,;/",
  "http://a.test/",
  "https://a.test.example/",
]

test "read back as rules, the rows mean the same with and without --paths" with scenarios {
  home = address.read_full("https://a.test").page
  flags = each("", "--whole")
  with_tool(() => {
    for from in odd_addresses {
      for to in odd_addresses {
        rules = "\"{from}\",\"{to}new?//\"\"#\"\n\"{from}old/*\",\"{to}*\"\n"
        listed = "{from}old//b.test"
        full = flattened(rules, listed, "", flags)
        paths = flattened(rules, listed, "", "--paths {flags}")
        meant = inputs.read_rules(full.stdout, home)
        expect inputs.read_rules(paths.stdout, home) == meant
        expect paths.stderr == full.stderr and paths.exit_code == full.exit_code

        // A whole map only has a third row if the prefix leads to the exact rule.
        expect meant.size == if flags == "" or from.starts_with(to) { 3 } else { 2 }
      }
    }
  })
}

test "--help describes --paths" with scenarios {
  with_tool(() => {
    expect run_command("--help").stdout.contains("--paths     print addresses on --site as paths")
  })
}

test "a mistyped host is named, even if only a prefix ends there" with scenarios {
  with_tool(() => {
    result = flattened("/blog/,/news/\n/blog/*,https://a.tset/news/*\n", live: "/news/\n")
    expect result.exit_code == 0 and short(result.stdout) == "from,to\n/blog/,/news/\n"
    expect result.stderr == """
      1 old address, 1 redirect (0 shortened), 0 loops, 0 dead ends
      Not checked: a.tset (0 addresses, 1 prefix)
      Addresses that weren't listed still need your prefix rules.

      """
  })
}

test "each other host has one line, in order, whatever its scheme and port" with scenarios {
  with_tool(() => {
    result = flattened(
      "/store/*,/shop/*\n/shop/*,https://shop.test/*\n/cart/*,http://SHOP.test:8080/cart\n"
        + "/help,https://b.test/help\n",
      old_addresses: "/store/hat\n//blog/x\n",
      live: "/\n",
      flags: "--whole --paths",
    )
    expect result.exit_code == 0
    expect result.stdout == """
      from,to
      /help,https://b.test/help
      /cart/*,http://shop.test:8080/cart
      /shop/*,https://shop.test/*
      /store/*,https://shop.test/*

      """
    expect result.stderr == """
      6 old addresses, 5 redirects (2 shortened), 0 loops, 0 dead ends
      Not checked: b.test (1 address, 0 prefixes)
      Not checked: blog (1 address, 0 prefixes)
      Not checked: shop.test (4 addresses, 3 prefixes)
      whole map: 1 exact row, 3 prefix rows

      """
  })
}

fn refusal(message: Str) -> CommandResult {
  CommandResult { exit_code: 2, stderr: "flatten-redirects: {message}\n" }
}

test "nothing is flattened if an input has a mistake" with scenarios {
  with_tool(() => {
    expect flattened("/a,/b\n/c,/d\te\n")
      == refusal(`rules:3: "to" has a tab that urllib.parse would silently drop`)
    expect flattened("/a,/b\n", "a")
      == refusal("old:1: the address has to start with /, http:// or https://")
    expect run_command("--site https://a.test nothing live")
      == refusal("nothing: no such file or folder")
    expect run_command("--site a.test rules live")
      == refusal("--site doesn't start with http:// or https://")
    expect run_command("--site https://a.test/blog rules live")
      == refusal("--site can't have a path, a query or a fragment")
  })
}

test "a star in a target's query or fragment is refused" with scenarios {
  message = `"to" has a * in its query or fragment, but the rest can only be kept in the path. `
    + "For a star itself, write %2A"
  with_tool(() => {
    expect flattened("/docs/*,/app/#/docs/*\n/manual,/docs/intro\n", live: "/app/\n")
      == refusal("rules:2: {message}")
    expect flattened("/tag/*,/search?q=*\n") == refusal("rules:2: {message}")
    expect whole_map("/everything/*,/all\n/all,/search?q=*&page=1\n", live: "/search\n")
      == refusal("rules:3: {message}")
  })
}

test "a star may be escaped in a target, or be in a listed query or fragment" with scenarios {
  with_tool(() => {
    result = flattened("/all,/search?q=%2A\n", "/all#*\n", "/search?q=*\n", "--paths")
    expect result.exit_code == 0 and result.stdout == "from,to\n/all,/search?q=%2A\n"
  })
}

test "an invisible character at the end of an address is refused" with scenarios {
  advice = "at its start or end, where it can't be seen"
  with_tool(() => {
    expect flattened("/old\u{a0},/new\n", live: "/new\n")
      == refusal("rules:2: \"from\" has a character U+00A0 {advice}")
    expect flattened("/blog/*,/news/\n", "/blog/x\n/blog/y\u{200b}\n", "/news/\n")
      == refusal("old:2: the address has a character U+200B {advice}")
  })
}

test "an invisible character may be escaped or inside an address, and a joiner may end one"
    with scenarios {
  with_tool(() => {
    rules = "/old%C2%A0,/search\n/a\u{a0}b,/search\n/c\u{200c},/search\n"
    result = flattened(rules, "", "\u{feff}/search\n\u{a0}\n\u{200b}\n", "--paths")
    expect result.exit_code == 0
    expect result.stdout == "from,to\n/old%C2%A0,/search\n/a%C2%A0b,/search\n/c%E2%80%8C,/search\n"
  })
}

// Runs the command with these bytes in one of its files, each ~ standing for a bad one.
fn with_bad_bytes(file: Str, text: Str, bad: [u8] = [0xE9]) -> CommandResult {
  _ = flattened("")
  write_file(file, text.bytes.replace("~", bad))
  run_command(arguments)
}

fn refusals(messages: [Text]) -> CommandResult { refusal(messages.join("\nflatten-redirects: ")) }

test "a line that isn't UTF-8 is listed among the other mistakes" with scenarios {
  with_tool(() => {
    expect with_bad_bytes("rules", "from,to\n/a\t,/b\n/caf~,/b\n") == refusals([
      `rules:2: "from" has a tab that urllib.parse would silently drop`,
      "rules:3: the line isn't UTF-8 text",
    ])
  })
}

test "a line that isn't UTF-8 is listed inside quotes, as the header, and after invalid CSV"
    with scenarios {
  with_tool(() => {
    expect with_bad_bytes("rules", "from,to\n/a,\"/b\n~\"\n/c\n/~,/d\n") == refusals([
      `rules:2: "to" has a line break that urllib.parse would silently drop`,
      "rules:3: the line isn't UTF-8 text",
      "rules:4: {csv.ErrorKind.wrong_cell_count.message()}",
      "rules:5: the line isn't UTF-8 text",
    ])
    expect with_bad_bytes("rules", "~from,to\n/a,/b\n")
      == refusal("rules:1: the line isn't UTF-8 text")
  })
}

// A real U+FFFD is no mistake, though a lossy decoder writes one for each bad byte.
table Line    | address: Str | complaint: Str {
  good        | "/é\u{fffd}" | ""
  blank       | ""           | ""
  tab         | "/a\t"       | "has a tab"
  bad         | "/caf~"      | "isn't UTF-8"
  bad_twice   | "~/~"        | "isn't UTF-8"
  tab_and_bad | "/\t~"       | "isn't UTF-8"
}

// Windows-1252, a stray tail, two that are cut short, an overlong slash, a surrogate and UTF-16.
const bad_bytes: List<List<u8>> = [
  [0xE9],
  [0x80],
  [0xE2, 0x82],
  [0xF0, 0x9F, 0x98],
  [0xC0, 0xAF],
  [0xED, 0xA0, 0x80],
  [0xFF, 0xFE],
]

type File = rules | live | old_list

test "every line with a mistake is listed once, in order" (
  file: File,
  lines: List<Line>,
  kind: u8,
  is_from_windows: Bool,
) with scenarios {
  name = if file == :old_list { "old" } else { file.name }
  var rows: List<Text> = if file == :rules { ["from,to"] } else { [] }
  var expected = List<(Int, Line)>()
  for line in lines {
    rows.push(if file == :rules and line != :blank { "{line.address},/b" } else { line.address })
    if line.complaint != "" { expected.push((rows.size, line)) }
  }

  text = if is_from_windows { "\u{feff}" + rows.join("\r\n") } else { rows.join("\n") }
  with_tool(() => {
    result = with_bad_bytes(name, text, bad_bytes[Int(kind) % bad_bytes.size])
    expect (result.exit_code == 2) == not expected.is_empty()
    if expected.is_empty() { return }

    messages = result.stderr.lines()
    expect result.stdout == "" and messages.size == expected.size
    for at, (number, line) in expected {
      expect messages[at].starts_with("flatten-redirects: {name}:{number}: ")
      expect messages[at].contains(line.complaint)
    }
  })
}

test "a growing loop doesn't catch the addresses that a deep rule lets out" with scenarios {
  deep = "{"/en".repeat(40)}/old"
  with_tool(() => {
    listed = "/shop/1\n/old\n/shop/old\n/en/old\n"
    result = flattened("/*,/en/*\n{deep},https://b.test/\n", listed, "", "--paths")
    expect result.exit_code == 1
    expect result.stdout
      == "from,to\n{deep},https://b.test/\n/old,https://b.test/\n/en/old,https://b.test/\n"
    expect result.stderr.contains("6 old addresses, 3 redirects (2 shortened), 1 loop, 0 dead ends")
  })
}

test "output that's lost is a failure" with scenarios {
  with_tool(() => {
    _ = flattened("/a,/b\n")
    process = start_command(arguments)
    process.close_output()
    expect process.wait_for_exit(1m) == 3
  })
}

// Spreads the old addresses over as many --old files as it takes.
fn run_on(input: model.Input, is_whole: Bool, as_paths: Bool, old_per_file: Int) -> CommandResult {
  write_file("rules", "from,to\n" + input.redirects.map(redirect => redirect.row()).join(""))
  write_file("live", model.list_file(input.live))
  var command = ""
  if as_paths { command.add("--paths ") }
  if is_whole { command.add("--whole ") }
  command.add("--site https://a.test rules live")
  for index, spots in input.others.chunks(old_per_file) {
    write_file("old{index}", model.list_file(spots))
    command.add(" --old old{index}")
  }

  run_command(command)
}

type PerFile = Int where 1 <= it <= 20

fn expect_as_in_model(
  input: model.Input,
  is_whole: Bool = false,
  as_paths: Bool = false,
  old_per_file: PerFile = 20,
) {
  expected = command_model.printed_for(input, is_whole, as_paths)
  with_tool(() => {
    result = run_on(input, is_whole, as_paths, old_per_file)
    expect result.stdout == expected.stdout
    expect result.stderr == expected.stderr
    expect result.exit_code == expected.exit_code
  })
}

test "all that's printed, and the exit code, are the model's" (
  generated: model.Input,
  old_per_file: PerFile,
) with scenarios {
  expect_as_in_model(each(generated, generated.at_home()), old_per_file: old_per_file)
}

test "all that --whole prints, and the exit code, are the model's" (generated: model.Input)
    with scenarios {
  given = each(generated, generated.at_home())
  expect_as_in_model(each(given, whole_model.without_loops(given)), is_whole: true)
}

test "all that --paths prints, and the exit code, are the model's" (
  generated: model.Input,
  is_whole: Bool,
) with scenarios {
  input = each(generated, whole_model.without_loops(generated))
  expect_as_in_model(input, is_whole, as_paths: true)
}
