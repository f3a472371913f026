// These tests run the real main, with the real urllib.parse, on a simulated machine.
import server/scenarios { CommandResult, run_command, start_command, write_file }

const arguments = "--site https://a.test --old old rules"

fn flattened(rules: Str, old_addresses: Str = "") -> CommandResult {
  write_file("rules", "from,to\n{rules}")
  write_file("old", old_addresses)
  run_command(arguments)
}

fn with_tool(scene: fn()) { scenarios.run(main, autostart: false, scene) }

// Writes the site's addresses as paths.
fn short(text: Str) -> Text { text.replace("https://a.test/", "/") }

test "every listed old address gets a single hop" with scenarios {
  with_tool(() => {
    result = flattened(
      "/a,b\n/b,https://A.test/blog/x#top\n/blog/*,/news/*\n",
      old_addresses: "/blog/y?utm=1\n/blog/y\n/a\n/unmatched\n",
    )
    expect result.stdout == """
      from,to
      https://a.test/a,https://a.test/news/x#top
      https://a.test/b,https://a.test/news/x#top
      https://a.test/blog/,https://a.test/news/
      https://a.test/blog/y,https://a.test/news/y

      """
  })
}

test "an address in a loop, or leading into one, gets no destination" with scenarios {
  with_tool(() => {
    result = flattened("/in,/café\n/café,/b\n/b,/caf%c3%a9\n/ok,/\n")
    expect short(result.stdout) == "from,to\n/ok,/\n"
  })
}

test "flattening the output changes nothing" with scenarios {
  with_tool(() => {
    once = flattened("/a,\"/b?x,\"\"y\"\n/b,//b.test//c;#\n/d/*,/e%2a/*?\n", "/d/f g").stdout
    expect once.lines().size == 5
    expect flattened(once.trim_prefix("from,to\n")).stdout == once
  })
}

fn refusal(message: Str) -> CommandResult {
  CommandResult { exit_code: 2, stderr: "flatten-redirects: {message}\n" }
}

test "nothing is flattened if an input has a mistake" with scenarios {
  with_tool(() => {
    expect flattened("/a,/b\n/c,/d\te\n")
      == refusal(`rules:3: "to" has a tab that urllib.parse would silently drop`)
    expect flattened("/a,/b\n", "a")
      == refusal("old:1: the address has to start with /, http:// or https://")
    expect run_command("--site https://a.test nothing")
      == refusal("nothing: no such file or folder")
    expect run_command("--site a.test rules")
      == refusal("--site doesn't start with http:// or https://")
    expect run_command("--site https://a.test/blog rules")
      == refusal("--site can't have a path, a query or a fragment")
  })
}

test "output that's lost is a failure" with scenarios {
  with_tool(() => {
    _ = flattened("/a,/b\n")
    process = start_command(arguments)
    process.close_output()
    expect process.wait_for_exit(1m) == 3
  })
}
