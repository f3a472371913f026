// What the command prints with --paths.
import server/scenarios { run_command, write_file }
import ../address
import ../inputs
import ../main { flattened, with_tool }

// ## What becomes a path

test "--paths prints the site's addresses as paths, in both columns" with scenarios {
  with_tool(() => {
    result = flattened(
      "/old,/mid?a=1\n/mid,https://a.test/new#top\n/index.html,/\n/start,https://a.test?from=start\n",
      live: "/\n/new\n",
      flags: "--paths",
    )
    expect result.exit_code == 0
    expect result.stdout
      == "from,to\n/old,/new?a=1#top\n/mid,/new#top\n/index.html,/\n/start,/?from=start\n"
    expect result.stderr.contains(
      "4 old addresses, 4 redirects (1 shortened), 0 loops, 0 dead ends"
    )
  })
}

test "--paths keeps a prefix row's star" with scenarios {
  with_tool(() => {
    result = flattened(
      "/weblog/*,/blog/*\n/blog/*,/news/*\n/news/hi,/hello\n",
      live: "/news/\n/hello\n",
      flags: "--paths --whole",
    )
    expect result.exit_code == 0
    expect result.stdout == """
      from,to
      /blog/hi,/hello
      /news/hi,/hello
      /weblog/hi,/hello
      /blog/*,/news/*
      /weblog/*,/news/*

      """
    expect result.stderr.ends_with("\nwhole map: 3 exact rows, 2 prefix rows\n")
  })
}

test "--paths goes by the port of --site, and keeps quotes and escapes" with scenarios {
  with_tool(() => {
    write_file(
      "rules",
      "from,to\n/blog/*,/news/*\n/list,\"/news/?tags=a,b\"\n/out,https://a.test/x\n",
    )
    write_file("live", "/news/\n/news/café\nhttps://a.test/x\n")
    write_file("old", "/blog/café\n")
    result = run_command("--site https://A.test:8443/ --paths --old old rules live")
    expect result.exit_code == 0 and result.stderr.contains("lost query")
    expect result.stdout == """
      from,to
      /blog/,/news/
      /list,"/news/?tags=a,b"
      /out,https://a.test/x
      /blog/caf%C3%A9,/news/caf%C3%A9

      """
  })
}

// ## What stays a full URL

test "--paths leaves another scheme, host or port whole, even if it's live" with scenarios {
  with_tool(() => {
    rules = "/a,http://a.test/x\n/b,https://www.a.test/x\n/c,https://a.test:8443/x\n"
      + "/d,https://a.test.example/x\n/e,https://sso.test/in?next=https://a.test/x\n"
    live = "https://www.a.test/x\nhttp://a.test/x\nhttps://a.test:8443/x\n"
    result = flattened(rules, "", live, flags: "--paths")
    expect result.exit_code == 0 and result.stdout == "from,to\n{rules}"
    expect result.stderr.contains("0 dead ends")
  })
}

test "--paths keeps a target whole if its row is on another origin" with scenarios {
  with_tool(() => {
    origin = each("http://a.test", "https://www.a.test", "https://a.test:8443")
    exact = "{origin}/x,https://a.test/x\n"
    expect flattened(exact, flags: "--paths").stdout == "from,to\n{exact}"
    prefix = "{origin}/*,https://a.test/*\n"
    expect flattened(prefix, flags: "--paths --whole").stdout == "from,to\n{prefix}"
  })
}

test "--paths keeps an address whole if its path would look like a host" with scenarios {
  with_tool(() => {
    rules = "https://a.test//b.test/x,/x//y\n/a,https://a.test//b.test/y\n"
    expect flattened(rules, flags: each("--paths", "--paths --whole")).stdout == "from,to\n{rules}"
    expect flattened("/en/*,/*\n", "/en//b.test", flags: "--paths").stdout
      == "from,to\n/en/,/\n/en//b.test,https://a.test//b.test\n"
  })
}

test "--paths keeps both kinds of full URL in one whole map" with scenarios {
  with_tool(() => {
    result = flattened(
      "http://a.test/*,https://a.test/*\n/a,https://a.test//x\n",
      live: "/\nhttps://a.test//x\n",
      flags: "--whole --paths",
    )
    expect result.exit_code == 0
    expect result.stdout == """
      from,to
      http://a.test/a,https://a.test//x
      /a,https://a.test//x
      http://a.test/*,https://a.test/*

      """
    expect result.stderr.contains("whole map: 2 exact rows, 1 prefix row")
  })
}

// ## What stays the same

test "with --paths, a whole map is still ordered by its full URLs" with scenarios {
  with_tool(() => {
    result = flattened(
      "https://b.test/cart,https://shop.test/cart\n/en/*,/*\n/z,/\nhttp://a.test/shop,https://shop.test/\n",
      live: "/\n",
      flags: "--paths --whole",
    )
    expect result.exit_code == 0
    expect result.stdout == """
      from,to
      http://a.test/shop,https://shop.test/
      /en/z,/
      /z,/
      https://b.test/cart,https://shop.test/cart
      /en/*,/*

      """
    expect result.stderr.contains("circular: some addresses may still take several hops")
  })
}

test "--paths gives a loop no row, and no whole map" with scenarios {
  with_tool(() => {
    rules = "/faq,/help\n/help,/faq\n/jobs,/careers\n"
    listed = flattened(rules, live: "/\n", flags: "--paths")
    expect listed.exit_code == 1 and listed.stdout == "from,to\n/jobs,/careers\n"
    expect listed.stderr.contains("1 loop, 1 dead end")

    withheld = flattened(rules, live: "/careers\n", flags: "--paths --whole")
    expect withheld.exit_code == 1 and withheld.stdout == ""
    expect withheld.stderr.ends_with("\nno whole map: mend the loops first\n")
  })
}

const odd_addresses: List<Text> = [
  "https://a.test/",
  "https://a.test//",
  "https://a.test///",
  "https://a.test//b.test/",
  "https://a.test/http://b.test/",
  "https://a.test/%2F,;/",
  "http://a.test/",
  "https://a.test.example/",
]

test "read back as rules, the rows mean the same with and without --paths" with scenarios {
  home = address.read_full("https://a.test").page
  flags = each("", "--whole")
  with_tool(() => {
    for from in odd_addresses {
      for to in odd_addresses {
        rules = "\"{from}\",\"{to}new?//\"\"#\"\n\"{from}old/*\",\"{to}*\"\n"
        listed = "{from}old//b.test"
        full = flattened(rules, listed, "", flags)
        paths = flattened(rules, listed, "", "--paths {flags}")
        meant = inputs.read_rules(full.stdout, home)
        expect inputs.read_rules(paths.stdout, home) == meant
        expect paths.stderr == full.stderr and paths.exit_code == full.exit_code

        // A whole map only has a third row if the prefix leads to the exact rule.
        expect meant.size == if flags == "" or from.starts_with(to) { 3 } else { 2 }
      }
    }
  })
}
