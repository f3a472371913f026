// The single hops that the command prints, without --whole.
import server/scenarios
import ../main { flattened, short, with_tool }

test "every listed old address gets a single hop" with scenarios {
  with_tool(() => {
    result = flattened(
      "/a,b\n/b,https://A.test/blog/x#top\n/blog/*,/news/*\n",
      old_addresses: "/blog/y?utm=1\n/blog/y\n/a\n/unmatched\n",
    )
    expect result.stdout == """
      from,to
      https://a.test/a,https://a.test/news/x#top
      https://a.test/b,https://a.test/news/x#top
      https://a.test/blog/,https://a.test/news/
      https://a.test/blog/y,https://a.test/news/y

      """
  })
}

test "an address in a loop, or leading into one, gets no destination" with scenarios {
  with_tool(() => {
    result = flattened("/in,/café\n/café,/b\n/b,/caf%c3%a9\n/ok,/\n")
    expect short(result.stdout) == "from,to\n/ok,/\n"
  })
}

test "a growing loop doesn't catch the addresses that a deep rule lets out" with scenarios {
  deep = "{"/en".repeat(40)}/old"
  with_tool(() => {
    listed = "/shop/1\n/old\n/shop/old\n/en/old\n"
    result = flattened("/*,/en/*\n{deep},https://b.test/\n", listed, "", "--paths")
    expect result.exit_code == 1
    expect result.stdout
      == "from,to\n{deep},https://b.test/\n/old,https://b.test/\n/en/old,https://b.test/\n"
    expect result.stderr.contains("6 old addresses, 3 redirects (2 shortened), 1 loop, 0 dead ends")
  })
}

test "flattening the output changes nothing" with scenarios {
  with_tool(() => {
    once = flattened("/a,\"/b?x,\"\"y\"\n/b,//b.test//c;#\n/d/*,/e%2a/*?\n", "/d/f g").stdout
    expect once.lines().size == 5
    expect flattened(once.trim_prefix("from,to\n")).stdout == once
  })
}
