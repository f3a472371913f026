// Compares all that the command prints with the model's, on generated input.
import server/scenarios { CommandResult, run_command, write_file }
import ../command_model
import ../main { with_tool }
import ../model
import ../whole_model

type PerFile = Int where 1 <= it <= 20

// Spreads the old addresses over as many --old files as it takes.
fn run_on(
  input: model.SampleInput,
  is_whole: Bool,
  as_paths: Bool,
  old_per_file: Int,
) -> CommandResult {
  write_file("rules", model.rules_file(input.redirects))
  write_file("live", model.list_file(input.live))
  var command = ""
  if as_paths { command.add("--paths ") }
  if is_whole { command.add("--whole ") }
  command.add("--site https://a.test rules live")
  for index, spots in input.others.chunks(old_per_file) {
    write_file("old{index}", model.list_file(spots))
    command.add(" --old old{index}")
  }

  run_command(command)
}

fn expect_as_in_model(
  input: model.SampleInput,
  is_whole: Bool = false,
  as_paths: Bool = false,
  old_per_file: PerFile = 20,
) {
  expected = command_model.printed_for(input, is_whole, as_paths)
  with_tool(() => {
    result = run_on(input, is_whole, as_paths, old_per_file)
    expect result.stdout == expected.stdout
    expect result.stderr == expected.stderr
    expect result.exit_code == expected.exit_code
  })
}

test "all that's printed, and the exit code, are the model's" (
  generated: model.SampleInput,
  old_per_file: PerFile,
) with scenarios {
  expect_as_in_model(each(generated, generated.at_home()), old_per_file: old_per_file)
}

test "all that --whole prints, and the exit code, are the model's" (generated: model.SampleInput)
    with scenarios {
  given = each(generated, generated.at_home())
  expect_as_in_model(each(given, whole_model.without_loops(given)), is_whole: true)
}

test "all that --paths prints, and the exit code, are the model's" (
  generated: model.SampleInput,
  is_whole: Bool,
) with scenarios {
  input = each(generated, whole_model.without_loops(generated))
  expect_as_in_model(input, is_whole, as_paths: true)
}
