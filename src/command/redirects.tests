// The single hops that the command prints, without --whole.
import server/scenarios { run_command, write_file }
import ../main { flattened, short, with_tool }

test "every listed old address gets a single hop" with scenarios {
  with_tool(() => {
    result = flattened(
      "/a,b\n/b,https://A.test/blog/x#top\n/blog/*,/news/*\n",
      old_addresses: "/blog/y?utm=1\n/blog/y\n/a\n/unmatched\n",
    )
    expect result.stdout == """
      from,to
      https://a.test/a,https://a.test/news/x#top
      https://a.test/b,https://a.test/news/x#top
      https://a.test/blog/,https://a.test/news/
      https://a.test/blog/y,https://a.test/news/y

      """
  })
}

test "a relative target is resolved against its rule's from, or its prefix" with scenarios {
  with_tool(() => {
    result = flattened(
      "/docs/v1/intro,../start\nHTTPS://A.test:443/x/../%7eann,docs/v1/./intro\n/docs/old/*,../help\n",
      old_addresses: "/docs/old/a/b\n",
      live: "/docs/start\n/docs/help\n",
    )
    expect result.exit_code == 0
    expect result.stdout == """
      from,to
      https://a.test/docs/v1/intro,https://a.test/docs/start
      https://a.test/~ann,https://a.test/docs/start
      https://a.test/docs/old/,https://a.test/docs/help
      https://a.test/docs/old/a/b,https://a.test/docs/help

      """
    expect result.stderr.contains(
      "4 old addresses, 4 redirects (1 shortened), 0 loops, 0 dead ends"
    )
  })
}

test "a spreadsheet's file is flattened, and a comma is quoted again" with scenarios {
  with_tool(() => {
    write_file("rules", "\u{feff}From,To\r\n\"/a,b\",/c\r\n\r\n/c,/d\r\n")
    write_file("live", "/d\r\n")
    result = run_command("--site https://a.test rules live")
    expect result.exit_code == 0
    expect result.stdout
      == "from,to\n\"https://a.test/a,b\",https://a.test/d\nhttps://a.test/c,https://a.test/d\n"
    expect result.stderr.contains(
      "2 old addresses, 2 redirects (1 shortened), 0 loops, 0 dead ends"
    )
  })
}

test "an address in a loop, or leading into one, gets no destination" with scenarios {
  with_tool(() => {
    result = flattened("/in,/café\n/café,/b\n/b,/caf%c3%a9\n/ok,/\n")
    expect short(result.stdout) == "from,to\n/ok,/\n"
  })
}

test "a growing loop doesn't catch the addresses that a deep rule lets out" with scenarios {
  deep = "{"/en".repeat(40)}/old"
  with_tool(() => {
    listed = "/shop/1\n/old\n/shop/old\n/en/old\n"
    result = flattened("/*,/en/*\n{deep},https://b.test/\n", listed, "", "--paths")
    expect result.exit_code == 1
    expect result.stdout
      == "from,to\n{deep},https://b.test/\n/old,https://b.test/\n/en/old,https://b.test/\n"
    expect result.stderr.contains("6 old addresses, 3 redirects (2 shortened), 1 loop, 0 dead ends")
  })
}

test "flattening the output changes nothing" with scenarios {
  with_tool(() => {
    once = flattened("/a,\"/b?x,\"\"y\"\n/b,//b.test//c;#\n/d/*,/e%2a/*?\n", "/d/f g").stdout
    expect once.lines().size == 5
    expect flattened(once.trim_prefix("from,to\n")).stdout == once
  })
}
