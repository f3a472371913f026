// The input that the command refuses, and how it says so.
import csv
import server/scenarios { CommandResult, run_command, write_file }
import ../main { arguments, flattened, whole_map, with_tool }

fn refusal(message: Str) -> CommandResult {
  CommandResult { exit_code: 2, stderr: "flatten-redirects: {message}\n" }
}

fn refusals(messages: [Text]) -> CommandResult { refusal(messages.join("\nflatten-redirects: ")) }

test "nothing is flattened if an input has a mistake" with scenarios {
  with_tool(() => {
    expect flattened("/a,/b\n/c,/d\te\n")
      == refusal(`rules:3: "to" has a tab that urllib.parse would silently drop`)
    expect flattened("/a,/b\n", "a")
      == refusal("old:1: the address has to start with /, http:// or https://")
    expect run_command("--site https://a.test nothing live")
      == refusal("nothing: no such file or folder")
    expect run_command("--site a.test rules live")
      == refusal("--site doesn't start with http:// or https://")
    expect run_command("--site https://a.test/blog rules live")
      == refusal("--site can't have a path, a query or a fragment")
  })
}

test "each mistake in a file gets a line of its own" with scenarios {
  with_tool(() => {
    expect flattened("/a,/b\tc\n/p?id=3,/b\n", live: "/b\n") == refusals([
      `rules:2: "to" has a tab that urllib.parse would silently drop`,
      `rules:3: "from" has a query or a fragment, but rules only match paths`,
    ])
  })
}

// ## Stars

test "a star in a target's query or fragment is refused" with scenarios {
  message = `"to" has a * in its query or fragment, but the rest can only be kept in the path. `
    + "For a star itself, write %2A"
  with_tool(() => {
    expect flattened("/docs/*,/app/#/docs/*\n/manual,/docs/intro\n", live: "/app/\n")
      == refusal("rules:2: {message}")
    expect flattened("/tag/*,/search?q=*\n") == refusal("rules:2: {message}")
    expect whole_map("/everything/*,/all\n/all,/search?q=*&page=1\n", live: "/search\n")
      == refusal("rules:3: {message}")
  })
}

test "a star may be escaped in a target, or be in a listed query or fragment" with scenarios {
  with_tool(() => {
    result = flattened("/all,/search?q=%2A\n", "/all#*\n", "/search?q=*\n", "--paths")
    expect result.exit_code == 0 and result.stdout == "from,to\n/all,/search?q=%2A\n"
  })
}

// ## Invisible characters

test "an invisible character at the end of an address is refused" with scenarios {
  advice = "at its start or end, where it can't be seen"
  with_tool(() => {
    expect flattened("/old\u{a0},/new\n", live: "/new\n")
      == refusal("rules:2: \"from\" has a character U+00A0 {advice}")
    expect flattened("/blog/*,/news/\n", "/blog/x\n/blog/y\u{200b}\n", "/news/\n")
      == refusal("old:2: the address has a character U+200B {advice}")
  })
}

test "an invisible character may be escaped or inside an address, and a joiner may end one"
    with scenarios {
  with_tool(() => {
    rules = "/old%C2%A0,/search\n/a\u{a0}b,/search\n/c\u{200c},/search\n"
    result = flattened(rules, "", "\u{feff}/search\n\u{a0}\n\u{200b}\n", "--paths")
    expect result.exit_code == 0
    expect result.stdout == "from,to\n/old%C2%A0,/search\n/a%C2%A0b,/search\n/c%E2%80%8C,/search\n"
  })
}

// ## Bytes that aren't UTF-8

// Runs the command with these bytes in one of its files, each ~ standing for a bad one.
fn with_bad_bytes(file: Str, text: Str, bad: [u8] = [0xE9]) -> CommandResult {
  _ = flattened("")
  write_file(file, text.bytes.replace("~", bad))
  run_command(arguments)
}

test "a line that isn't UTF-8 is listed among the other mistakes" with scenarios {
  with_tool(() => {
    expect with_bad_bytes("rules", "from,to\n/a\t,/b\n/caf~,/b\n") == refusals([
      `rules:2: "from" has a tab that urllib.parse would silently drop`,
      "rules:3: the line isn't UTF-8 text",
    ])
  })
}

test "a line that isn't UTF-8 is listed inside quotes, as the header, and after invalid CSV"
    with scenarios {
  with_tool(() => {
    expect with_bad_bytes("rules", "from,to\n/a,\"/b\n~\"\n/c\n/~,/d\n") == refusals([
      `rules:2: "to" has a line break that urllib.parse would silently drop`,
      "rules:3: the line isn't UTF-8 text",
      "rules:4: {csv.ErrorKind.wrong_cell_count.message()}",
      "rules:5: the line isn't UTF-8 text",
    ])
    expect with_bad_bytes("rules", "~from,to\n/a,/b\n")
      == refusal("rules:1: the line isn't UTF-8 text")
  })
}

// A real U+FFFD is no mistake, though a lossy decoder writes one for each bad byte.
table Line    | address: Str | complaint: Str {
  good        | "/é\u{fffd}" | ""
  blank       | ""           | ""
  tab         | "/a\t"       | "has a tab"
  bad         | "/caf~"      | "isn't UTF-8"
  bad_twice   | "~/~"        | "isn't UTF-8"
  tab_and_bad | "/\t~"       | "isn't UTF-8"
}

// Windows-1252, a stray tail, two that are cut short, an overlong slash, a surrogate and UTF-16.
const bad_bytes: List<List<u8>> = [
  [0xE9],
  [0x80],
  [0xE2, 0x82],
  [0xF0, 0x9F, 0x98],
  [0xC0, 0xAF],
  [0xED, 0xA0, 0x80],
  [0xFF, 0xFE],
]

type File = rules | live | old_list

test "every line with a mistake is listed once, in order" (
  file: File,
  lines: List<Line>,
  kind: u8,
  is_from_windows: Bool,
) with scenarios {
  name = if file == :old_list { "old" } else { file.name }
  var rows: List<Text> = if file == :rules { ["from,to"] } else { [] }
  var expected = List<(Int, Line)>()
  for line in lines {
    rows.push(if file == :rules and line != :blank { "{line.address},/b" } else { line.address })
    if line.complaint != "" { expected.push((rows.size, line)) }
  }

  text = if is_from_windows { "\u{feff}" + rows.join("\r\n") } else { rows.join("\n") }
  with_tool(() => {
    result = with_bad_bytes(name, text, bad_bytes[Int(kind) % bad_bytes.size])
    expect (result.exit_code == 2) == not expected.is_empty()
    if expected.is_empty() { return }

    messages = result.stderr.lines()
    expect result.stdout == "" and messages.size == expected.size
    for at, (number, line) in expected {
      expect messages[at].starts_with("flatten-redirects: {name}:{number}: ")
      expect messages[at].contains(line.complaint)
    }
  })
}
