// What the command reports, and the exit code that goes with it.
import server/scenarios
import ../main { flattened, short, with_tool }

const logo = "/assets/img/logo.png"

// ## Loops

test "each loop is reported once, with the addresses that it catches" with scenarios {
  with_tool(() => {
    result = flattened("/in,/b\n/a,/b\n/b,/a\n/docs/*,v2/*\n", old_addresses: "/docs/x")
    expect result.exit_code == 1
    expect result.stderr == """
      loop: these rules go around forever
        line 3: /a -> /b
        line 4: /b -> /a
        catches /in
        catches /a
        catches /b
      loop: these rules make an address longer forever
        line 5: /docs/* -> /docs/v2/*
        catches /docs/
        catches /docs/x
        catches /docs/*
      5 old addresses, 0 redirects (0 shortened), 2 loops, 0 dead ends
      Addresses that weren't listed still need your prefix rules.

      """
  })
}

test "loops are reported beside the redirects that they don't catch" with scenarios {
  with_tool(() => {
    result = flattened("/in,/b\n/a,/b\n/b,/a\n/docs/*,/docs/v2/*\n/ok,/\n", live: "/\n")
    expect result.exit_code == 1 and result.stdout == "from,to\nhttps://a.test/ok,https://a.test/\n"
    expect result.stderr.starts_with("""
      loop: these rules go around forever
        line 3: /a -> /b
        line 4: /b -> /a
        catches /in
        catches /a
        catches /b
      loop: these rules make an address longer forever
        line 5: /docs/* -> /docs/v2/*

      """)
  })
}

test "an exact rule for a prefix's own address doesn't hide what the prefix does" with scenarios {
  with_tool(() => {
    expect flattened("/a/,/\n/a/*,/b/*\n/b/*,/a/*\n", live: "/").stderr.contains("catches /a/*")
    expect flattened("/a/,/\n/a/*,/gone\n", live: "/").stderr.contains("reached from /a/*")
    expect flattened("/a/,/\n/a/*,/b/*\n", live: "/").stderr.contains("reached from /a/*")
    expect flattened("/a/,/\n/a/*,/b/*\n", live: "/\n/b/x").exit_code == 0
  })
}

// ## Dead ends

test "a chain that ends at a missing page of the site is a dead end" with scenarios {
  with_tool(() => {
    result = flattened(
      "/a,/b\n/b,/gone#top\n/c,http://a.test/here\n/d,//shop.test/x\n/e,//other.test/\n/f,/here\n"
        + "//former.test/a,/b\n",
      old_addresses: "/forgotten",
      live: "/here\nhttps://shop.test/",
    )
    expect result.exit_code == 1
    expect result.stderr == """
      dead end: /gone isn't live, and no rule redirects it
        reached from /a
        reached from /b
      dead end: http://a.test/here isn't live, and no rule redirects it
        reached from /c
      dead end: https://shop.test/x isn't live, and no rule redirects it
        reached from /d
      dead end: https://former.test/b isn't live, and no rule redirects it
        reached from https://former.test/a
      dead end: /forgotten isn't live, and no rule redirects it
      8 old addresses, 7 redirects (1 shortened), 0 loops, 5 dead ends
      Not checked: other.test (1 address, 0 prefixes)

      """
  })
}

test "a prefix that leads to a folder that isn't in use is a dead end" with scenarios {
  with_tool(() => {
    result = flattened("/blog/,/news/\n/blog/*,/nwes/*\n", live: "/news/\n/news/hello\n")
    expect result.exit_code == 1 and short(result.stdout) == "from,to\n/blog/,/news/\n"
    expect result.stderr == """
      dead end: /nwes/* has no live page, and no rule redirects anything in it
        reached from /blog/*
      1 old address, 1 redirect (0 shortened), 0 loops, 1 dead end
      Addresses that weren't listed still need your prefix rules.

      """
  })
}

test "a folder is reported once, and pages that only look alike aren't in it" with scenarios {
  with_tool(() => {
    result = flattened(
      "/weblog/*,/blog/*\n/blog/,/news\n/blog/*,/news/*\n",
      live: "/news\n/newsletter/1\nhttp://a.test/news/hello\n//a.test:8/news/a\n//b.test/news/a\n",
    )
    expect result.exit_code == 1
    expect short(result.stdout) == "from,to\n/weblog/,/news\n/blog/,/news\n"
    expect result.stderr == """
      dead end: /news/* has no live page, and no rule redirects anything in it
        reached from /weblog/*
        reached from /blog/*
      2 old addresses, 2 redirects (1 shortened), 0 loops, 1 dead end
      Addresses that weren't listed still need your prefix rules.

      """
  })
}

test "one live page or one rule, at any depth, puts a folder in use" with scenarios {
  with_tool(() => {
    rules = "/blog/,/\n/blog/*,/news/*\n"
    for page in ["/news/", "/news/a", "/news/a/b/c", "/news//"] {
      expect flattened(rules, live: "/\n{page}").exit_code == 0
      expect flattened("{rules}{page},/\n", live: "/").exit_code == 0
    }

    expect flattened("{rules}/news/a/*,/\n", live: "/").exit_code == 0
    expect flattened("{rules}/news,/\n", live: "/").exit_code == 1
  })
}

test "a folder on another site isn't judged" with scenarios {
  with_tool(() => {
    result = flattened(
      "/blog/,/articles/\n/blog/*,/news/*\n/news/2019/a,/articles/a\n/shop/*,https://shop.test/*\n",
      live: "/articles/\n/articles/a\n",
    )
    expect result.exit_code == 0 and result.stderr.contains("0 dead ends")
    expect short(result.stdout)
      == "from,to\n/blog/,/articles/\n/news/2019/a,/articles/a\n/shop/,https://shop.test/\n"
  })
}

// ## Missing index pages

test "a folder in use that only lacks an index page gets a warning" with scenarios {
  with_tool(() => {
    result = flattened("/images/*,/assets/img/*\n", live: logo)
    expect result.exit_code == 0 and short(result.stdout) == "from,to\n/images/,/assets/img/\n"
    expect result.stderr == """
      no index: /assets/img/ isn't live, but its folder is in use
        reached from /images/
      1 old address, 1 redirect (0 shortened), 0 loops, 0 dead ends
      Addresses that weren't listed still need your prefix rules.

      """
  })
}

test "a folder that isn't in use is one dead end, and its index isn't another" with scenarios {
  with_tool(() => {
    result = flattened("/blog/*,/nwes/*\n", live: "/news/\n/news/hello\n")
    expect result.exit_code == 1 and short(result.stdout) == "from,to\n/blog/,/nwes/\n"
    expect result.stderr == """
      dead end: /nwes/* has no live page, and no rule redirects anything in it
        reached from /blog/*
      1 old address, 1 redirect (0 shortened), 0 loops, 1 dead end
      Addresses that weren't listed still need your prefix rules.

      """
  })
}

test "a missing index page is a dead end if any other address ends there" with scenarios {
  with_tool(() => {
    images = "/images/*,/assets/img/*\n"
    for (rules, old_addresses, from) in [
      ("", "/images/", ""),
      ("", "/assets/img/", ""),
      ("/images/,/assets/img/\n", "", ""),
      ("/gallery,/assets/img/\n", "", "  reached from /gallery\n"),
      ("/gallery/,/images/\n", "", "  reached from /gallery/\n"),
      ("/pics/*,/images/\n", "", "  reached from /pics/\n  reached from /pics/*\n"),
    ] {
      result = flattened(images + rules, old_addresses, live: logo)
      expect result.exit_code == 1 and not result.stderr.contains("no index")
      expect short(result.stdout).starts_with("from,to\n/images/,/assets/img/\n")
      expect result.stderr.starts_with(
        "dead end: /assets/img/ isn't live, and no rule redirects it\n  reached from /images/\n{from}"
      )
    }

    result = flattened("/docs/*,/help/\n", live: "/help/start")
    expect result.exit_code == 1 and short(result.stdout) == "from,to\n/docs/,/help/\n"
    expect result.stderr.starts_with("dead end: /help/ isn't live")
  })
}

test "missing index pages come after the dead ends, and aren't counted" with scenarios {
  with_tool(() => {
    result = flattened(
      "/img/*,/images/*\n/images/*,/assets/img/*?v=2\n/blog/*,/nwes/*\n/weblog,/blog/\n",
      live: logo,
    )
    expect result.exit_code == 1
    expect result.stderr == """
      dead end: /nwes/ isn't live, and no rule redirects it
        reached from /blog/
        reached from /weblog
      dead end: /nwes/* has no live page, and no rule redirects anything in it
        reached from /blog/*
      no index: /assets/img/ isn't live, but its folder is in use
        reached from /img/
        reached from /images/
      lost query: this rule replaces the visitor's query
        line 3: /images/* -> /assets/img/*?v=2
      4 old addresses, 4 redirects (2 shortened), 0 loops, 2 dead ends
      Addresses that weren't listed still need your prefix rules.

      """
  })
}

// ## Warnings about rules

test "a rule that loses the visitor's query is reported, and its effect is kept" with scenarios {
  with_tool(() => {
    result = flattened("/a,/b\n/b,/c?from=b\n/c,/end\n/d,/end?\n", live: "/end")
    expect result.exit_code == 0
    expect short(result.stdout) == "from,to\n/a,/end?from=b\n/b,/end?from=b\n/c,/end\n/d,/end?\n"
    expect result.stderr == """
      lost query: this rule replaces the visitor's query
        line 3: /b -> /c?from=b
      lost query: this rule discards the visitor's query
        line 5: /d -> /end?
      4 old addresses, 4 redirects (2 shortened), 0 loops, 0 dead ends

      """
  })
}

test "a bare ? discards an earlier rule's query, but not its fragment" with scenarios {
  with_tool(() => {
    result = flattened("/a,/b?from=a#top\n/b,/c?\n", live: "/c\n")
    expect result.exit_code == 0
    expect result.stdout
      == "from,to\nhttps://a.test/a,https://a.test/c?#top\nhttps://a.test/b,https://a.test/c?\n"
    expect result.stderr.contains(
      "lost query: this rule discards the visitor's query\n  line 3: /b -> /c?\n"
    )
  })
}

test "conflicting rules and hidden pages are reported" with scenarios {
  with_tool(() => {
    result = flattened("/a,/b\n/a,/b\n/%61,https://a.test//c\n", live: "/a\n/b")
    expect result.exit_code == 0 and short(result.stdout) == "from,to\n/a,/b\n"
    expect result.stderr == """
      conflict: only the first of these rules applies
        line 2: /a -> /b
        line 4: /a -> https://a.test//c
      hidden page: /a is live, but this rule redirects it
        line 2: /a -> /b
      1 old address, 1 redirect (0 shortened), 0 loops, 0 dead ends

      """
  })
}

test "two spellings of one address conflict, and the first rule hides its page" with scenarios {
  with_tool(() => {
    result = flattened("/a,/b\n/%61,/c\n", live: "/a\n/b\n")
    expect result.exit_code == 0 and result.stdout == "from,to\nhttps://a.test/a,https://a.test/b\n"
    expect result.stderr.contains(
      "conflict: only the first of these rules applies\n  line 2: /a -> /b\n  line 3: /a -> /c\n"
        + "hidden page: /a is live, but this rule redirects it\n"
    )
  })
}

test "two rules conflict if only one keeps the rest of the path" with scenarios {
  with_tool(() => {
    expect flattened("/a/*,/b/*\n/a/*,/b\n").stderr
      .contains("these rules applies\n  line 2: /a/* -> /b/*\n  line 3: /a/* -> /b\n")
  })
}

test "a rule on another origin is quoted with its whole target" with scenarios {
  with_tool(() => {
    report = flattened(
      "http://a.test/*,https://a.test/*\n/z,http://a.test/z\n"
        + "https://x.test/q,/b\nhttps://x.test/q,https://a.test/b\n"
    ).stderr
    expect report.contains("  line 2: http://a.test/* -> https://a.test/*\n")
    expect report.contains("  line 4: https://x.test/q -> https://x.test/b\n")
    expect report.contains("  line 5: https://x.test/q -> https://a.test/b\n")
  })
}

// ## Other hosts

test "a mistyped host is named, even if only a prefix ends there" with scenarios {
  with_tool(() => {
    result = flattened("/blog/,/news/\n/blog/*,https://a.tset/news/*\n", live: "/news/\n")
    expect result.exit_code == 0 and short(result.stdout) == "from,to\n/blog/,/news/\n"
    expect result.stderr == """
      1 old address, 1 redirect (0 shortened), 0 loops, 0 dead ends
      Not checked: a.tset (0 addresses, 1 prefix)
      Addresses that weren't listed still need your prefix rules.

      """
  })
}

test "each other host has one line, in order, whatever its scheme and port" with scenarios {
  with_tool(() => {
    result = flattened(
      "/store/*,/shop/*\n/shop/*,https://shop.test/*\n/cart/*,http://SHOP.test:8080/cart\n"
        + "/help,https://b.test/help\n",
      old_addresses: "/store/hat\n//blog/x\n",
      live: "/\n",
      flags: "--whole --paths",
    )
    expect result.exit_code == 0
    expect result.stdout == """
      from,to
      /help,https://b.test/help
      /cart/*,http://shop.test:8080/cart
      /shop/*,https://shop.test/*
      /store/*,https://shop.test/*

      """
    expect result.stderr == """
      6 old addresses, 5 redirects (2 shortened), 0 loops, 0 dead ends
      Not checked: b.test (1 address, 0 prefixes)
      Not checked: blog (1 address, 0 prefixes)
      Not checked: shop.test (4 addresses, 3 prefixes)
      whole map: 1 exact row, 3 prefix rows

      """
  })
}
