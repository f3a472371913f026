// These tests, and those in command/, run the real main, with the real urllib.parse, on a simulated
// machine.
import server/scenarios { CommandResult, run_command, start_command, write_file }

// ## Helpers, which command/ shares

pub const arguments = "--site https://a.test --old old rules live"

pub fn with_tool(scene: fn()) { scenarios.run(main, autostart: false, scene) }

// Runs the command on these files. `rules` is without its header.
pub fn flattened(
  rules: Str,
  old_addresses: Str = "",
  live: Str = "",
  flags: Str = "",
) -> CommandResult {
  write_file("rules", "from,to\n{rules}")
  write_file("old", old_addresses)
  write_file("live", live)
  run_command("{flags} {arguments}".trim())
}

pub fn whole_map(rules: Str, old_addresses: Str = "", live: Str = "") -> CommandResult {
  flattened(rules, old_addresses, live, flags: "--whole")
}

// Writes the site's addresses as paths.
pub fn short(text: Str) -> Text { text.replace("https://a.test/", "/") }

// ## The command line

test "--old can be left out, and --site can't" with scenarios {
  with_tool(() => {
    _ = flattened("/a,/b\n", old_addresses: "/gone", live: "/b")
    expect run_command("--site https://a.test rules live").exit_code == 0
    result = run_command("rules live")
    expect result.exit_code == 2 and result.stdout == "" and result.stderr.contains("--site")
  })
}

test "every --old file is flattened" with scenarios {
  with_tool(() => {
    _ = flattened("/b/*,/n/*\n", old_addresses: "/b/1", live: "/n/\n/n/2")
    write_file("more", "/b/2")
    result = run_command("--site https://a.test --old old --old more rules live")
    expect short(result.stdout) == "from,to\n/b/,/n/\n/b/1,/n/1\n/b/2,/n/2\n"
    expect result.exit_code == 1 and result.stderr.starts_with("dead end: /n/1 ")
  })
}

test "an address in two --old files is flattened once, where it's first listed" with scenarios {
  with_tool(() => {
    _ = flattened("/blog/*,/news/*\n", "/blog/2?utm=x\n\n/blog\n", "/news/\n/news/1\n/news/2\n")
    write_file("more", "/blog/1\n/blog/2\n")
    result = run_command("--site https://a.test --old old --old more rules live")
    expect result.exit_code == 1
    expect result.stdout == """
      from,to
      https://a.test/blog/,https://a.test/news/
      https://a.test/blog/2,https://a.test/news/2
      https://a.test/blog/1,https://a.test/news/1

      """
    expect result.stderr.contains(
      "dead end: /blog isn't live, and no rule redirects it\n"
        + "4 old addresses, 3 redirects (0 shortened), 0 loops, 1 dead end"
    )
  })
}

test "a second --site is refused" with scenarios {
  with_tool(() => {
    _ = flattened("/a,/b\n")
    result = run_command("--site https://a.test --site https://www.a.test rules live")
    expect result.exit_code == 2 and result.stdout == "" and result.stderr.contains("--site")
  })
}

test "--help describes --paths" with scenarios {
  with_tool(() => {
    expect run_command("--help").stdout.contains("--paths     print addresses on --site as paths")
  })
}

// ## Exit codes

test "a sound map exits with 0" with scenarios {
  with_tool(() => {
    result = flattened("/a,/b\n/b,/c#top\n", old_addresses: "/c", live: "/c")
    expect result.exit_code == 0
    expect result.stderr == "3 old addresses, 2 redirects (1 shortened), 0 loops, 0 dead ends\n"
    expect flattened("").exit_code == 0
  })
}

test "output that's lost is a failure" with scenarios {
  with_tool(() => {
    _ = flattened("/a,/b\n")
    process = start_command(arguments)
    process.close_output()
    expect process.wait_for_exit(1m) == 3
  })
}
