// What the command prints with --whole.
import server/scenarios
import ../main { short, whole_map, with_tool }

// ## Rows

test "a rule that's met later gives rows under each earlier prefix" with scenarios {
  with_tool(() => {
    result =
      whole_map("/weblog/*,/blog/*\n/blog/*,/news/*\n/news/hi,/hello\n", live: "/news/\n/hello\n")
    expect result.exit_code == 0
    expect short(result.stdout) == """
      from,to
      /blog/hi,/hello
      /news/hi,/hello
      /weblog/hi,/hello
      /blog/*,/news/*
      /weblog/*,/news/*

      """
    expect result.stderr.ends_with("\nwhole map: 3 exact rows, 2 prefix rows\n")
  })
}

test "a whole map has the deepest prefixes first, across schemes and hosts" with scenarios {
  with_tool(() => {
    result = whole_map(
      "http://a.test/*,https://a.test/*\n/docs/*,/help/*\n/help/v1/*,/archive\n/help/v1/faq,/help/faq\n/docs/api/*,https://api.test/*\n",
      live: "/\n/help/\n/help/faq\n/archive\n",
    )
    expect result.exit_code == 0
    expect short(result.stdout) == """
      from,to
      http://a.test/docs/v1/faq,/help/faq
      http://a.test/help/v1/faq,/help/faq
      /docs/v1/faq,/help/faq
      /help/v1/faq,/help/faq
      http://a.test/docs/api/*,https://api.test/*
      http://a.test/docs/v1/*,/archive
      http://a.test/help/v1/*,/archive
      /docs/api/*,https://api.test/*
      /docs/v1/*,/archive
      /help/v1/*,/archive
      http://a.test/docs/*,/help/*
      /docs/*,/help/*
      http://a.test/*,/*

      """
    expect result.stderr.ends_with("\nwhole map: 4 exact rows, 9 prefix rows\n")
  })
}

test "a row is left out only if its query and fragment are the same too" with scenarios {
  with_tool(() => {
    result = whole_map(
      "/shop/*,/store/*?src=shop\n/store/*,/buy/*#top\n/store/cart,/buy/cart\n/store/hat,/buy/hat#top\n/shop/sale/*,/buy/sale/*?src=shop#top\n",
      old_addresses: "/shop/sock\n",
      live: "/buy/\n/buy/cart\n/buy/hat\n/buy/sale/\n/buy/sock\n",
    )
    expect result.exit_code == 0
    expect short(result.stdout) == """
      from,to
      /shop/cart,/buy/cart?src=shop
      /store/cart,/buy/cart
      /shop/*,/buy/*?src=shop#top
      /store/*,/buy/*#top

      """
    expect result.stderr.ends_with("\nwhole map: 2 exact rows, 2 prefix rows\n")
  })
}

test "a dead end keeps its rows, and a rule that's shadowed gives none" with scenarios {
  with_tool(() => {
    result = whole_map(
      "/a/*,/b/*\n/a/x/*,/c/*\n/a/y,/c/y\n/b/x/1,/d\n/b/y,/d\n/b/z,/gone\n/a-b,/d\n",
      live: "/b/\n/c/\n/c/y\n/d\n",
    )
    expect result.exit_code == 1
    expect short(result.stdout) == """
      from,to
      /a-b,/d
      /a/y,/c/y
      /a/z,/gone
      /b/x/1,/d
      /b/y,/d
      /b/z,/gone
      /a/x/*,/c/*
      /a/*,/b/*

      """
    expect result.stderr.contains("dead end: /gone isn't live")
  })
}

test "a whole map may have only exact rows" with scenarios {
  with_tool(() => {
    result = whole_map("/old,/new\n", live: "/new\n")
    expect result.exit_code == 0
    expect short(result.stdout) == """
      from,to
      /old,/new

      """
    expect result.stderr.ends_with("\nwhole map: 1 exact row, 0 prefix rows\n")
  })
}

test "a whole map of a whole map is the same, if no rule is circular" with scenarios {
  with_tool(() => {
    once = whole_map(
      "/a/*,\"/b//*?x,\"\"y\"\n/b//*,//b.test/*#\n//b.test/é,c;\n//b.test//*,/d/\n"
    ).stdout
    expect once.lines().size == 9
    expect whole_map(once.trim_prefix("from,to\n")).stdout == once
    expect whole_map("").stdout == "from,to\n"
  })
}

// ## Loops and circular rules

test "a loop leaves no whole map, not even a header" with scenarios {
  with_tool(() => {
    result = whole_map(
      "/blog/*,/news/*\n/news/a,/news/b\n/news/b,/news/a\n/jobs,/careers\n",
      live: "/news/\n/careers\n",
    )
    expect result.exit_code == 1
    expect result.stdout == ""
    expect result.stderr.ends_with("\nno whole map: mend the loops first\n")
  })
}

test "circular rules are warned of, and listed addresses go past them" with scenarios {
  with_tool(() => {
    result = whole_map(
      "/en/*,/*\n/english/*,/en/*\n/about,/team\n",
      old_addresses: "/en/en/x\n",
      live: "/\n/team\n/x\n",
    )
    expect result.exit_code == 0
    expect short(result.stdout) == """
      from,to
      /about,/team
      /en/about,/team
      /en/en/x,/x
      /english/about,/team
      /en/*,/*
      /english/*,/*

      """
    expect result.stderr == """
      circular: some addresses may still take several hops
        line 2: /en/* -> /*
      circular: some addresses may still take several hops
        line 3: /english/* -> /en/*
      4 old addresses, 4 redirects (2 shortened), 0 loops, 0 dead ends
      whole map: 4 exact rows, 2 prefix rows

      """
  })
}

test "a row can stop an address short of where the row around it would send it" with scenarios {
  with_tool(() => {
    result = whole_map("/a/*,/b/*\n/b/*,/c/*\n/b/k/*,/a/*\n", live: "/c/\n")
    expect result.exit_code == 0
    expect short(result.stdout) == """
      from,to
      /b/k/k/*,/b/k/*
      /a/k/*,/b/k/*
      /b/k/*,/c/*
      /a/*,/c/*
      /b/*,/c/*

      """
    expect result.stderr.ends_with("\nwhole map: 0 exact rows, 5 prefix rows\n")
  })
}
