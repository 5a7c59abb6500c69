// The command line. This is the only module that reads files or prints.
import cli
import io
import system
import ./comparison
import ./comparison_report
import ./junction { Junction }
import ./junction_file
import ./run_report
import ./seconds { Interval, Seconds }
import ./simulation { Conditions, Trial, simulate_trial }

// Drives simulated vehicles over a junction's detectors, and counts the drivers whom a yellow light
// traps: too close to stop comfortably, and too far away to clear the junction.
data Options {
  command: Command,
  duration: RunLength = 8h,  // how much traffic to simulate in each run
  seed: Int = 1,             // another seed gives other traffic
}

type RunLength = Duration where it >= 1s, "must be at least 1s"

type Command =
  | compare(file: cli.File, Compare)  // try every placement and extension time
  | run(file: cli.File, Run)          // try one placement and extension time

data Compare {
  csv: Bool,  // print a row for each run, as CSV
}

data Run {
  placement: Text,      // one of the file's detector placements
  extension: Interval,  // how long each pulse extends the green
  failed: Text?,        // the movement that has a failed detector
  greens: Bool,         // list every green and why it ended, as CSV
}

Options is cli.Cli { command as "COMMAND" }

Run is cli.Cli {
  placement as "--placement NAME"
  extension as "--extension SECONDS"
  failed as "--failed MOVEMENT"
}

data BadInput { message: Text }

fn load(file: cli.File) -> Junction {
  source = io.read(file.path()) catch e { fail BadInput { message: "{e.unquoted()}" } }
  junction_file.parse(source) catch e { fail BadInput { message: "{file.text()}: {e.message}" } }
}

fn find_name(names: [Text], name: Str, kind: Str) -> Size {
  names.find(name)
    else fail BadInput { message: "no {kind} is named {name}. The file has {names.join(", ")}" }
}

fn compare_all(junction: Junction, compare: Compare, conditions: Conditions) -> Text {
  candidates = comparison.compare(junction, conditions)
  if compare.csv { return comparison_report.as_csv(junction, candidates) }
  comparison_report.text(junction, candidates)
}

fn run_one(junction: Junction, run: Run, conditions: Conditions) -> Text {
  placement = find_name(junction.placements.map(each => each.name), run.placement, "placement")
  var trial = Trial { placement: junction.placements[placement], extension: run.extension }
  if run.failed is some(name) {
    trial.failed = find_name(junction.movements.map(each => each.name), name, "movement")
  }

  outcome = simulate_trial(junction, trial, conditions)
  if run.greens {
    run_report.greens(junction, outcome)
  } else {
    run_report.summary(junction, outcome)
  }
}

fn output(options: Options) -> Text {
  duration = Seconds.units(options.duration.ms().ceil_div(100))
  conditions = Conditions { duration, seed: options.seed }
  match options.command {
    :compare(file, compare) => compare_all(load(file), compare, conditions)
    :run(file, run) => run_one(load(file), run, conditions)
  }
}

fn main() -> u8 {
  options = cli.read<Options>("greenend", reject_repeats: true) catch e { return cli.report(e) }
  text = output(options) catch e {
    return io.report(2, "greenend: {system.unquoted_line(e.message)}")
  }

  io.with_stdout(add => add(text)) catch e {
    return io.report(3, "greenend: the output is incomplete: {e}")
  }

  0
}
