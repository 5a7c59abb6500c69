// Reads a junction's JSON file, and refuses one that's unsafe or doesn't make sense. Each step of
// `parse` has a part: the shape that's decoded, the checks, and building the junction.
part junction_file_shape, junction_file_checks, junction_file_building, junction_file_spec

import json { Json }
import ./driver { Deadlines, Population, Spread }
import ./junction { Junction, Movement, Placement }
import ./plan { Plan, Timing }
import ./seconds { Interval, Seconds, to_float }
import ./traffic { Footpath, Road }

pub data Invalid { message: Text }

fn invalid(take message: Text) -> Invalid { Invalid { message } }

pub fn parse(source: [u8]) -> Junction {
  // The plan is the file's own, under the names that the reports print.
  claim if succeeds and json.decode_strict<File>(source) returns written {
    named = result.movements.map(movement => movement.name)
    written.has_names(named)
      and are_distinct(named)
      and written.has_times_of(result.plan)
      and written.has_clearances_of(result.plan, named)
      and written.has_conflicts_among(named)
      and written.has_stages_of(result.plan, named)
  }

  // No movement is taken to conflict with nothing just because the table forgot it.
  claim if succeeds and json.decode_strict<File>(source) returns written {
    every movement in result.movements { written.clearances.has(movement.name) }
  }

  // Each approach's drivers, and the deadlines that they're judged by, are the file's own too.
  claim if succeeds and json.decode_strict<File>(source) returns written {
    every at, entry in written.approaches { written.has_road_of(entry, result.movements[at]) }
  }

  // Each road is 50 m longer than its drivers' longest stop, and than each of its detectors.
  claim if succeeds {
    every at, movement in result.movements { has_room_for(movement, at, result.placements) }
  }

  // Each approach's maximum green is at least 1 s longer than anyone's reaction.
  claim if succeeds and json.decode_strict<File>(source) returns written {
    every entry in written.approaches {
      written.drivers.reaction.high <= F64(entry.max_green.units - 10) / 10.0
    }
  }

  file = json.decode_strict<File>(source) catch e { fail invalid(describe(e, source)) }
  names = file.movement_names()
  file.check(names)
  junction = file.junction(names)
  check_lengths(junction)  // This check has to wait until each road has its default length.
  junction
}

// Words a refusal by the decoder, whose paths count from 0, as in "approaches[2].yellow".
fn describe(error: json.Error, source: [u8]) -> Text {
  if error.path.is_empty() { return "{error.reason}" }
  place = reworded_path(error.path, source) catch _ { none }
  "{place else error.path}: {error.reason}"
}

// A refusal of one of these names its approach. Every other field keeps the decoder's wording.
const fields_that_name_their_approach: List<Text> = ["length_m", "queue_gap", "call_delay"]

// Gives a stage its number from 1, or an approach its name. Returns none to keep the path as it is.
fn reworded_path(path: Str, source: [u8]) -> Text? {
  if path.strip_prefix("stages[") is some(rest) {
    at = try rest.cut(']').0.to_int()
    return "stages: stage {at + 1}"
  }

  document = json.parse(source)
  for at, entry in document.at("approaches").items().list() {
    for field in fields_that_name_their_approach {
      if path == "approaches[{at}].{field}" {
        return "approaches: {entry.at("name").text()}: {field}"
      }
    }
  }

  none
}
