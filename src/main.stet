// flatten-redirects --site URL [--old FILE]... [--whole] [--paths] RULES LIVE
//
// Prints a single-hop redirect for every listed old address, or a whole map that can replace the
// rules, and a report on standard error.
import cli
import io
import system
import unix { Stderr }
import ./address { Page }
import ./findings
import ./flatten
import ./inputs { Input, Mistakes }
import ./output { as_csv, csv_for, is_the_output, output_for }
import ./report { Report, is_the_report }
import ./rules { Rules, have_plain_suffixes }
import ./survey { Survey }

// Collapses chains of redirects into single hops.
data Options {
  rules: cli.File,      // a CSV file with the columns from,to. End a path with /* for a prefix
  live: cli.File,       // the pages that exist, one on each line
  site: Text,           // the site that paths belong to, such as https://example.com
  old: List<cli.File>,  // more old addresses to flatten, one on each line
  is_whole: Bool,       // print a map that can replace the rules, with prefix rows too
  as_paths: Bool,       // print addresses on --site as paths, wherever that means the same
}

Options is cli.Cli {
  rules as "RULES",
  live as "LIVE",
  site as "--site URL",
  old as "--old FILE",
  is_whole as "--whole",
  as_paths as "--paths"
}

type BadInput { messages: List<Text> }

fn read_site(text: Str) -> Page {
  site = address.read_full(text) catch e { fail BadInput { messages: ["--site {e.complaint()}"] } }
  if site.text() != "{site.page[0]}/" {
    fail BadInput { messages: ["--site can't have a path, a query or a fragment"] }
  }

  site.page
}

fn read_file<T: Owned>(file: cli.File, parse: fn(Str) -> T fails Mistakes) -> T {
  bytes = io.read(file.path()) catch e { fail BadInput { messages: ["{e.unquoted()}"] } }
  inputs.read_utf8(bytes, parse) catch e {
    fail BadInput { messages: e.all.map(each => "{file.text()}:{each.line}: {each.message}") }
  }
}

fn read_input(options: Options) -> Input {
  claim if succeeds { have_plain_suffixes(result.written) }

  home = read_site(options.site)
  written = read_file(options.rules, text => inputs.read_rules(text, home))
  live = read_file(options.live, text => inputs.read_pages(text, home))
  others = options.old.flat_map(file => read_file(file, text => inputs.read_pages(text, home)))
  Input { home, written, live, others }
}

fn run(options: Options) -> u8 {
  claim read_input.calls.size <= 1 and Stderr.write.calls.size <= 1

  // **What's printed is the proved redirects and the proved report,** unless the output is lost.
  claim if succeeds and result != 3 {
    any read_input(_) returned input {
      rules = Rules.of(input.written)
      paths_on = if options.as_paths { some(input.home) } else { none }
      (any output_for(_, _, _, _) returned output {
        is_the_output(options.is_whole, input, rules, output) and match output {
          :listed =>
            io.printed() == as_csv(flatten.flatten(rules, input.others).redirects, paths_on).bytes
          :whole(map) => io.printed() == as_csv(map.redirects(), paths_on).bytes
          :withheld => io.printed() == ""
        }
      })
        and any Report.new(_, _, _, _) returned found {
          is_the_report(input, rules, found) and Stderr.write(found.text() + "\n") returned :done
        }
    }
  }

  // **--paths has no say in the rows, their order or the report,** but only in how a row is
  // spelled.
  claim if succeeds and result != 3 {
    any read_input(_) returned input {
      rules = Rules.of(input.written)
      flat = flatten.flatten(rules, input.others)
      output = output_for(options.is_whole, proof_only(input), rules, flat)
      paths_on = if options.as_paths { some(input.home) } else { none }
      io.printed() == csv_for(output, flat, paths_on).bytes
        and Stderr.write(
          Report.new(input, rules, Survey.new(input, rules, flat.outcomes), output).text() + "\n"
        ) returned :done
    }
  }

  // **The exit code is 1 exactly when there's a loop or a dead end.**
  claim if succeeds and result != 3 {
    any read_input(_) returned input {
      result == if findings.is_broken(input, Rules.of(input.written)) { 1 } else { 0 }
    }
  }

  claim (succeeds and result == 3) == (io.write_stdout failed _ or Stderr.write returned :failed(_))

  // Only a mistake in the input is refused, and then nothing is printed.
  claim if fails { read_input failed _ and io.printed() == "" }

  input = read_input(options)
  rules = Rules.of(input.written)
  flat = flatten.flatten(rules, input.others)
  output = output_for(options.is_whole, proof_only(input), rules, flat)
  paths_on = if options.as_paths { some(input.home) } else { none }
  io.write_stdout(csv_for(output, flat, paths_on)) catch e {
    return io.report(3, "flatten-redirects: the output is incomplete: {e}")
  }

  found = Report.new(input, rules, Survey.new(input, rules, flat.outcomes), output)

  // io.print_error would ignore a failure. There's nothing for it to escape, since an address with
  // a control character is refused.
  if Stderr.write(found.text() + "\n") is :failed(_) { return 3 }
  if found.survey.is_broken { 1 } else { 0 }
}

fn main() -> u8 {
  claim run.calls.size <= 1
  claim every run(_) returned code { result == code }
  claim if run failed _ { result == 2 }
  claim if result == 1 { run returned 1 }

  // A valid command line is always acted on, and with the options that it gave.
  claim cli.read<Options> called
  claim after cli.read<Options>(_) returned given { run(given) called }

  // Nothing else writes to standard output, but for --help.
  claim never uses Stdout except [run, cli.read, cli.report]

  options = cli.read<Options>("flatten-redirects", reject_repeats: true) catch e {
    return cli.report(e)
  }

  run(options) catch e {
    for message in e.messages {
      Log.line("flatten-redirects: {system.unquoted_line(message)}")
    }

    2
  }
}
