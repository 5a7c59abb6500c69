// Describes a single run.
import csv
import ./junction { Junction }
import ./signals { Ending, Green, Reason }
import ./simulation { Outcome, mean_delay }
import ./tables { delay_cell, number_table }

fn ending_of(green: Green) -> Ending { green.ending else panic("a run ends all of its greens") }

// Returns how many drivers were trapped by the yellow after this green.
fn trapped_by(outcome: Outcome, green: Green) -> Int {
  // A crossing has no yellow, and a run may stop before its last ones.
  outcome.tallies[green.movement].trapped.get(ending_of(green).at) else 0
}

pub fn summary(junction: Junction, outcome: Outcome) -> Text {
  stages = junction.plan.stages()
  var movements: List<List<Text>> = [
    ["Movement", "Stage", "Greens", "Arrived", "Unfinished", "Trapped", "Delay (s)"],
  ]
  for movement, tally in outcome.tallies {
    movements.push([
      junction.movements[movement].name,
      stages[movement].map(stage => "{stage + 1}").join("+"),
      "{outcome.signals.greens.count(green => green.movement == movement)}",
      "{tally.arrived}",
      "{tally.unfinished}",
      if tally.kind == :approach { "{tally.trapped_count()}" } else { "-" },
      delay_cell(mean_delay([tally])),
    ])
  }

  var reasons: List<List<Text>> = [["Ended by", "Greens", "Trapped"]]
  for reason in Reason.all {
    ended = outcome.signals.greens.filter(green => ending_of(green).reason == reason)
    reasons.push([reason.name, "{ended.size}", "{ended.sum(green => trapped_by(outcome, green))}"])
  }

  "{number_table(movements)}\n{number_table(reasons)}"
}

// Lists the greens in the order that they start. Each lasts until its flashing is over.
pub fn greens(junction: Junction, outcome: Outcome) -> Text {
  var out = csv.Writer.for_people(',', line_ending: :lf)
  out.write_row(["movement", "start", "end", "reason", "trapped"])
  for green in outcome.signals.greens.sorted_by(green => green.start) {
    ending = ending_of(green)
    out.write_row([
      junction.movements[green.movement].name,
      "{green.start}",
      "{ending.at}",
      ending.reason.name,
      "{trapped_by(outcome, green)}",
    ])
  }

  out.take_text()
}
