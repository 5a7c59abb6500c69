// These tests run the real main on a simulated machine. This file has the helpers for that, and the
// tests of the options. Each other subject has a file of its own, such as main_stages.tests.
import server/scenarios { CommandResult, run_command }
import ./sample_files { example }

with scenarios

pub fn with_file(file: Str, scene: fn()) {
  files: [(Str, [u8])] = [("j.json", file)]
  scenarios.run(main, autostart: false, files: files, scene)
}

// Runs the command on a machine whose only file is this one, named j.json.
pub fn greenend(command: Str, file: Str) -> CommandResult {
  var result = CommandResult {}
  with_file(file, () => { result = run_command(command) })
  result
}

pub fn printed(output: Str) -> CommandResult { CommandResult { stdout: output } }

pub fn refusal(message: Str) -> CommandResult {
  CommandResult { exit_code: 2, stderr: "greenend: {message}\n" }
}

fn given_twice(option: Str) -> CommandResult { refusal("{option} was given twice (see --help)") }

test "a run tries just what its options say" {
  extension: Interval = each(0, 1.5, 30)
  junction = junction_file.parse(example)
  trial = Trial { placement: junction.placements[2], extension, failed: 3 }
  outcome = simulate_trial(junction, trial, Conditions { duration: 600, seed: 5 })
  options = "--placement pair --extension {extension} --failed walk --duration 10m --seed 5"
  expect greenend("run j.json {options}", example) == printed(run_report.summary(junction, outcome))
}

test "bad input is refused" {
  expect greenend("run x.json --placement far --extension 2", example)
    == refusal("x.json: no such file or folder")
  expect greenend("run j.json --placement far --extension 2", "[")
    == refusal("j.json: must be JSON, but ends too soon")
  expect greenend("run j.json --placement fra --extension 2", example)
    == refusal("no placement is named fra. The file has near, far, pair")
  expect greenend("run j.json --placement far --extension 2 --failed south", example)
    == refusal("no movement is named south. The file has east, west, north, walk")
  expect greenend("run j.json --placement far --extension -1", example).exit_code == 2
  expect greenend("run j.json --placement far --extension 2 --duration 0s", example).exit_code == 2
}

test "an option that takes a value is refused a second one, even the same, but a flag isn't" {
  options: List<Text> = [
    "--placement near", "--extension 2.5", "--failed east", "--duration 60s", "--seed 1",
  ]
  run = "run j.json {options.join(" ")} --greens"
  for again in options + ["--failed north", "--placement far"] {
    refused = given_twice(again.cut(' ').0)
    expect greenend("{run} {again}", example) == refused
    expect greenend("{run} {again.replace(" ", "=")}", example) == refused
  }

  expect greenend("--seed 1 compare j.json --duration 60s --seed 2", example)
    == given_twice("--seed")
  expect greenend("{run} --greens", example) == printed(greenend(run, example).stdout)
}
