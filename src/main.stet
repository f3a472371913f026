// flatten-redirects --site URL [--old FILE] RULES LIVE
//
// Prints a single-hop redirect for every listed old address, and a report on standard error.
import cli
import io
import system
import ./address { Page }
import ./flatten
import ./inputs { Input, Mistakes }
import ./report { Report }
import ./rules { Rules }

// Collapses chains of redirects into single hops.
data Options {
  rules: cli.File,  // a CSV file with the columns from,to. End a path with /* for a prefix
  live: cli.File,   // the pages that exist, one on each line
  site: Text,       // the site that paths belong to, such as https://example.com
  old: cli.File?,   // more old addresses to flatten, one on each line
}

Options is cli.Cli {
  rules as "RULES", live as "LIVE", site as "--site URL", old as "--old FILE"
}

type BadInput { messages: List<Text> }

fn read_site(text: Str) -> Page {
  site = address.read_full(text) catch e { fail BadInput { messages: ["--site {e.complaint()}"] } }
  if site.text() != "{site.page[0]}/" {
    fail BadInput { messages: ["--site can't have a path, a query or a fragment"] }
  }

  site.page
}

fn read_file<T: Owned>(file: cli.File, parse: fn(Str) -> T fails Mistakes) -> T {
  text = io.read_text(file.path()) catch e { fail BadInput { messages: ["{e.unquoted()}"] } }
  parse(text) catch e {
    fail BadInput { messages: e.all.map(each => "{file.text()}:{each.line}: {each.message}") }
  }
}

fn read_input(options: Options) -> Input {
  home = read_site(options.site)
  written = read_file(options.rules, text => inputs.read_rules(text, home))
  live = read_file(options.live, text => inputs.read_pages(text, home))
  others = if options.old is some(file) {
    read_file(file, text => inputs.read_pages(text, home))
  } else {
    List<Page>()
  }

  Input { home, written, live, others }
}

fn run(options: Options) -> u8 {
  input = read_input(options)
  rules = Rules.of(input.written)
  flat = flatten.flatten(rules, input.others)
  io.write_stdout(flatten.as_csv(flat.redirects)) catch e {
    return io.report(3, "flatten-redirects: the output is incomplete: {e}")
  }

  found = Report.new(input, rules, flat.outcomes)
  io.print_error(found.text())
  if found.is_broken { 1 } else { 0 }
}

fn main() -> u8 {
  options = cli.read<Options>("flatten-redirects") catch e { return cli.report(e) }
  run(options) catch e {
    for message in e.messages {
      Log.line("flatten-redirects: {system.unquoted_line(message)}")
    }

    2
  }
}
