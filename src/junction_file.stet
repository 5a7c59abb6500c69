// Reads a junction's JSON file, and refuses one that's unsafe or doesn't make sense.
part junction_file_shape, junction_file_spec

import json { Json }
import ./crossing { Footpath }
import ./driver { Deadlines, Population, Spread }
import ./junction { Junction, Movement, Placement }
import ./lane { Road }
import ./plan { Plan, Stages, Timing }
import ./seconds { Interval, Seconds, to_float }

// Vehicles appear at least this far before the first thing that concerns them.
const lead_in = 50.0
const usual_length = 400.0

// Distances are floats, so a road that's exactly long enough can come out short by this much.
const rounding_error = 1e-9

// After reacting to a green, whoever is first needs this long to get over the stop line.
const moving_off: Seconds = 1

pub data Invalid { message: Text }

fn invalid(take message: Text) -> Invalid { Invalid { message } }

pub fn parse(source: [u8]) -> Junction {
  // The plan is the file's own, under the names that the reports print.
  claim if succeeds and json.decode_strict<File>(source) returns written {
    named = result.movements.map(movement => movement.name)
    written.has_names(named)
      and are_distinct(named)
      and written.has_times_of(result.plan)
      and written.has_clearances_of(result.plan, named)
      and written.has_conflicts_among(named)
      and written.has_stages_of(result.plan, named)
  }

  // No movement is taken to conflict with nothing just because the table forgot it.
  claim if succeeds and json.decode_strict<File>(source) returns written {
    every movement in result.movements { written.clearances.has(movement.name) }
  }

  // Each approach's drivers, and the deadlines that they're judged by, are the file's own too.
  claim if succeeds and json.decode_strict<File>(source) returns written {
    every at, entry in written.approaches { written.has_road_of(entry, result.movements[at]) }
  }

  // Each road is 50 m longer than its drivers' longest stop, and than each of its detectors.
  claim if succeeds {
    every at, movement in result.movements { has_room_for(movement, at, result.placements) }
  }

  // Each approach's maximum green is at least 1 s longer than anyone's reaction.
  claim if succeeds and json.decode_strict<File>(source) returns written {
    every entry in written.approaches {
      written.drivers.reaction.high <= F64(entry.max_green.units - 10) / 10.0
    }
  }

  file = json.decode_strict<File>(source) catch e { fail invalid(describe(e, source)) }
  if file.approaches.is_empty() { fail invalid("approaches: there has to be at least one") }
  if file.placements.is_empty() { fail invalid("placements: there has to be at least one") }
  if file.extensions.is_empty() { fail invalid("extensions: there has to be at least one") }
  for at, extension in file.extensions {
    if file.extensions[..at].has(extension) {
      fail invalid("extensions: {extension} is there twice")
    }
  }

  if file.approaches.first_where(entry => not file.moves_a_queue(entry.max_green)) is some(entry) {
    rule = "max_green has to be at least 1 s longer than the drivers' highest reaction"
    fail invalid("approaches: {entry.name}: {rule} of {file.drivers.reaction.high} s")
  }

  names = file.movement_names()
  left_out = names.filter(name => not file.clearances.has(name))
  if not left_out.is_empty() {
    fail invalid("clearances: there's no row for {left_out.join(" or ")}")
  }

  plan = file.plan(names)
  placements = file.read_placements(names)

  var movements = List<Movement>()
  for at, approach in file.approaches {
    invariant movements.map(movement => movement.name) == names[..at]
    invariant every done in 0..at { file.has_road_of(file.approaches[done], movements[done]) }

    clearance = plan.shortest_clearance(at)
    road = file.road(approach, clearance)
    check_length(approach.name, road, at, placements)
    proof shortest_is_in_row(file, plan, names, at, clearance, road.deadlines.clearance)
    movements.push(Movement { name: approach.name, traffic: :vehicles(road) })
  }

  for done, entry in file.crossings {
    invariant movements.map(movement => movement.name) == names[..file.approaches.size + done]

    requests_at = entry.requests_at.map(at => Seconds(at)).sorted()
    footpath = Footpath { per_hour: entry.per_hour, requests_at }
    movements.push(Movement { name: entry.name, traffic: :pedestrians(footpath) })
  }

  Junction { plan, movements, placements, extensions: file.extensions }
}

fn describe(error: json.Error, source: [u8]) -> Text {
  if error.path.is_empty() { return "{error.reason}" }
  place = named_field(error.path, source) catch _ { none }
  "{place else error.path}: {error.reason}"
}

// The decoder knows only positions, which it counts from 0. These fields' refusals have to give an
// approach's name, or a stage's number from 1.
fn named_field(path: Str, source: [u8]) -> Text? {
  if path.strip_prefix("stages[") is some(rest) {
    at = try rest.cut(']').0.to_int()
    return "stages: stage {at + 1}"
  }

  document = json.parse(source)
  for at, entry in document.at("approaches").items().list() {
    for field in ["length_m", "queue_gap", "call_delay"] {
      if path == "approaches[{at}].{field}" {
        return "approaches: {entry.at("name").text()}: {field}"
      }
    }
  }

  none
}

// Says whether this much green gets any driver over the line from a standstill. The second
// comes off the exact time, since adding it to a float could round.
fn File.moves_a_queue(self, green: Seconds) -> Bool {
  @drivers.reaction.high <= to_float(green - moving_off)
}

// The approaches come first, and then the crossings.
fn File.movement_names(self) -> List<Text> {
  claim if succeeds { @has_names(result) and are_distinct(result) }

  names = @approaches.map(entry => Text(entry.name)) + @crossings.map(entry => Text(entry.name))
  for at, name in names {
    if names[..at].has(name) { fail invalid("two movements are named {name}") }
  }

  names
}

fn File.timings(self) -> List<Timing> {
  approaches = @approaches.map(entry => Timing {
    kind: :approach,
    red_yellow: @red_yellow,
    min_green: entry.min_green,
    max_green: entry.max_green,
    flashing: @flashing_green,
    yellow: entry.yellow,
    queue_gap: entry.queue_gap,
    call_delay: entry.call_delay,
  })

  crossings = @crossings.map(entry => Timing {
    kind: :crossing,
    red_yellow: 0,
    min_green: entry.green,
    max_green: entry.green,
    flashing: @flashing_green,
    yellow: 0,
    queue_gap: 0,
  })

  approaches + crossings
}

fn File.plan(self, names: [Text]) -> Plan {
  proved require are_distinct(names)
  claim if succeeds { @has_times_of(result) and @has_stages_of(result, names) }
  claim if succeeds {
    @has_clearances_of(result, names) and @has_conflicts_among(names)
  }

  timings = @timings()
  var clearances = Map<(Size, Size), Interval>()
  for ending, row in @clearances {
    invariant every a, first in names {
      every b, second in names {
        clearances.get((a, b))
          == if _rest.has(first) { none } else { @clearances.get(first)?.get(second) }
      }
    }

    invariant every first, given in @clearances {
      _rest.has(first) or (names.has(first) and every second, _ in given { names.has(second) })
    }

    spec before = clearances
    from = names.find(ending) else fail invalid("clearances: no movement is named {ending}")
    for starting, clearance in row {
      invariant every a in 0..names.size {
        every b, second in names {
          clearances.get((a, b))
            == if a == from and not _rest.has(second) {
              row.get(second)
            } else {
              before.get((a, b))
            }
        }
      }

      invariant every second, _ in row { _rest.has(second) or names.has(second) }

      to = names.find(starting) else fail invalid("clearances: no movement is named {starting}")
      if from == to {
        fail invalid("clearances: {ending} can't conflict with itself")
      }

      if @clearances.get(starting)?.has(ending) != true {
        fail invalid("clearances: {ending} to {starting} is given, but not {starting} to {ending}")
      }

      yellow = timings[from].yellow
      if clearance < yellow {
        fail invalid("clearances: {ending} to {starting} is shorter than its yellow of {yellow} s")
      }

      clearances[(from, to)] = clearance
    }
  }

  listed = @stages else return Plan { timings, clearances }
  Plan { timings, clearances, listed_stages: read_stages(listed, names, clearances) }
}

fn read_stages(
  listed: [List<Text>],
  names: [Text],
  clearances: Map<(Size, Size), Interval>,
) -> Stages {
  claim if succeeds { has_stages(listed, result, names) }

  if listed.is_empty() { fail invalid("stages: there has to be at least one") }
  for stage, members in listed { check_stage(stage + 1, members, names, clearances) }

  left_out = names.filter(name => not listed.any(members => members.has(name)))
  if not left_out.is_empty() { fail invalid("stages: no stage has {left_out.join(" or ")}") }
  names.map(name => stages_of(name, listed))
}

fn check_stage(
  number: Int,
  members: [Text],
  names: [Text],
  clearances: Map<(Size, Size), Interval>,
) {
  place = "stages: stage {number}"
  if members.is_empty() {
    fail invalid("{place}: there has to be at least one movement")
  }

  var earlier = List<Size>()
  for name in members {
    movement = names.find(name) else fail invalid("{place}: no movement is named {name}")
    if earlier.has(movement) { fail invalid("{place}: {name} is there twice") }
    if earlier.first_where(other => clearances.has((other, movement))) is some(other) {
      fail invalid("{place}: {names[other]} conflicts with {name}")
    }

    earlier.push(movement)
  }
}

fn stages_of(name: Text, listed: [List<Text>]) -> List<Size> {
  claim are_stages_of(name, listed, result)

  var own = List<Size>()
  for stage, members in listed {
    if members.has(name) { own.push(stage) }
  }

  own
}

fn File.read_placements(self, names: [Text]) -> List<Placement> {
  var placements = List<Placement>()
  for name, positions in @placements {
    if name.is_blank() { fail invalid("placements: a name can't be blank") }
    var detectors = List.filled(names.size, List<F64>())
    for approach, meters in positions {
      at = names[..@approaches.size].find(approach)
        else fail invalid("placements: {name}: no approach is named {approach}")
      detectors[at] = meters.map(distance => F64(distance))
    }

    placements.push(Placement { name, detectors })
  }

  placements
}

fn File.road(self, entry: ApproachEntry, clearance: Seconds?) -> Road {
  claim @has_numbers_of(entry, result)
  claim is_deadline_for(result.deadlines.clearance, clearance)

  drivers = Population {
    speed: Spread { low: entry.speed_kmh.low / 3.6, high: entry.speed_kmh.high / 3.6 },
    reaction: Spread { low: @drivers.reaction.low, high: @drivers.reaction.high },
    braking: Spread { low: @drivers.braking.low, high: @drivers.braking.high },
    heeding_share: @drivers.heed_flashing_percent / 100.0,
  }

  length: F64 = entry.length_m else max(usual_length, drivers.longest_stop() + lead_in)
  deadlines = Deadlines {
    yellow: to_float(entry.yellow),
    clearance: clearance.map(time => to_float(time)),
    junction_width: entry.junction_width_m,
  }

  Road { length, per_hour: entry.per_hour, drivers, flashing: to_float(@flashing_green), deadlines }
}

fn needed_for(distance: F64) -> F64 { distance + lead_in - rounding_error }

// Every placement has to fit, since they're all tried on the same road.
fn check_length(name: Str, road: Road, at: Size, placements: [Placement]) {
  claim if succeeds { is_long_enough(road, at, placements) }

  stop = road.drivers.longest_stop()
  fits =
    placements.all(each => each.detectors[at].all(distance => road.length >= needed_for(distance)))
  if fits and road.length >= needed_for(stop) { return }

  var farthest = stop
  for distance in placements.flat_map(each => each.detectors[at]) {
    farthest = max(farthest, distance)
  }

  enough = needed_for(farthest).ceil()
  rule = "length_m has to be 50 m more than each detector's distance and the drivers' longest stop"
  advice = if enough <= longest_given_length {
    "{enough} would do"
  } else {
    "Leave it out, and its default of about {enough} will do"
  }

  fail invalid("approaches: {name}: {rule}. {advice}")
}
