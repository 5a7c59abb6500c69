// Describes a comparison, as tables to read or as CSV.
import csv
import ./comparison { Candidate, Score }
import ./junction { Junction }
import ./tables { delay_cell, number_table }

pub fn text(junction: Junction, candidates: [Candidate]) -> Text {
  vehicles = candidates[0].working.vehicles
  """
    Every run meets the same {vehicles.with_noun("vehicle", "vehicles")}.

    With all detectors working
    {working_table(candidates)}
    * No other row is better on trapped drivers or on delay without being worse on the other.

    With a failed detector on one movement: trapped / delay (s) / unfinished
    {failed_table(junction, candidates)}
    """
}

fn working_table(candidates: [Candidate]) -> Text {
  var rows: List<List<Text>> = [
    [
      "Placement", "Extension (s)", "Trapped", "Delay (s)", "Crossing wait (s)", "Max-outs",
      "Unfinished",
    ],
  ]
  for candidate in candidates {
    score = candidate.working
    var row: List<Text> = [
      candidate.placement,
      "{candidate.extension}",
      "{score.trapped}",
      delay_cell(score.vehicle_delay),
      delay_cell(score.pedestrian_delay),
      "{score.max_outs}",
      "{score.unfinished}",
    ]
    if candidate.is_unbeaten(candidates) { row.push("*") }
    rows.push(row)
  }

  number_table(rows)
}

fn failed_table(junction: Junction, candidates: [Candidate]) -> Text {
  var rows: List<List<Text>> = [["Placement", "Extension (s)"]]
  for movement in junction.movements { rows[0].push(movement.name) }
  for candidate in candidates {
    var row: List<Text> = [candidate.placement, "{candidate.extension}"]
    for score in candidate.failed {
      delay = delay_cell(score.vehicle_delay).pad_start(4)
      unfinished = "{score.unfinished}".pad_start(3)
      row.push("{score.trapped} / {delay} / {unfinished}")
    }

    rows.push(row)
  }

  number_table(rows)
}

// Writes a row for each run.
pub fn as_csv(junction: Junction, candidates: [Candidate]) -> Text {
  var out = csv.Writer.for_people(',', line_ending: :lf)
  out.write_row([
    "placement", "extension", "failed", "vehicles", "trapped", "delay", "crossing_wait", "max_outs",
    "unfinished",
  ])
  for candidate in candidates {
    out.write_row(csv_row(candidate, "", candidate.working))
    for movement, score in candidate.failed {
      out.write_row(csv_row(candidate, junction.movements[movement].name, score))
    }
  }

  out.take_text()
}

fn csv_row(candidate: Candidate, failed: Str, score: Score) -> List<Text> {
  [
    candidate.placement,
    "{candidate.extension}",
    failed,
    "{score.vehicles}",
    "{score.trapped}",
    delay_cell(score.vehicle_delay, missing: ""),
    delay_cell(score.pedestrian_delay, missing: ""),
    "{score.max_outs}",
    "{score.unfinished}",
  ]
}
