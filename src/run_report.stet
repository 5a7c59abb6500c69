// Describes a single run.
import csv
import unicode { Align }
import ./junction { Junction }
import ./signals { Ending, Green, Reason }
import ./simulation { Outcome }

// Returns none if nobody arrived.
pub fn mean_delay(delay: F64, arrived: Int) -> F64? {
  if arrived > 0 { delay / F64(arrived) } else { none }
}

pub fn delay_text(delay: F64?) -> Text { delay.map(seconds => seconds.to_fixed(1)) else "-" }

// Lines up a table whose first column has names, and whose others have numbers.
pub fn number_table(rows: [List<Text>]) -> Text {
  alignments =
    List.filled_by(rows[0].size, column => if column == 0 { Align.left } else { Align.right })
  unicode.format_table(rows, alignments)
}

fn ending_of(green: Green) -> Ending { green.ending else panic("a run ends all of its greens") }

// Returns how many drivers were trapped by the yellow after this green.
fn trapped_by(outcome: Outcome, green: Green) -> Int {
  // A crossing has no yellow, and a run may stop before its last ones.
  outcome.tallies[green.movement].trapped.get(ending_of(green).at) else 0
}

pub fn summary(junction: Junction, outcome: Outcome) -> Text {
  stages = junction.plan.stages()
  var movements: List<List<Text>> = [
    ["Movement", "Stage", "Greens", "Arrived", "Unfinished", "Trapped", "Delay (s)"],
  ]
  for movement, tally in outcome.tallies {
    movements.push([
      junction.movements[movement].name,
      "{stages[movement] + 1}",
      "{outcome.signals.greens.count(green => green.movement == movement)}",
      "{tally.arrived}",
      "{tally.unfinished}",
      if tally.kind == :approach { "{tally.trapped_count()}" } else { "-" },
      delay_text(mean_delay(tally.delay, tally.arrived)),
    ])
  }

  var reasons: List<List<Text>> = [["Ended by", "Greens", "Trapped"]]
  for reason in Reason.all {
    ended = outcome.signals.greens.filter(green => ending_of(green).reason == reason)
    reasons.push([reason.name, "{ended.size}", "{ended.sum(green => trapped_by(outcome, green))}"])
  }

  "{number_table(movements)}\n{number_table(reasons)}"
}

// Lists the greens in the order that they start. Each lasts until its flashing is over.
pub fn greens(junction: Junction, outcome: Outcome) -> Text {
  var out = csv.Writer.for_people(',', line_ending: :lf)
  out.write_row(["movement", "start", "end", "reason", "trapped"])
  for green in outcome.signals.greens.sorted_by(green => green.start) {
    ending = ending_of(green)
    out.write_row([
      junction.movements[green.movement].name,
      "{green.start}",
      "{ending.at}",
      ending.reason.name,
      "{trapped_by(outcome, green)}",
    ])
  }

  out.take_text()
}
