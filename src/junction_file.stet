// Reads a junction's JSON file, and refuses one that's unsafe or doesn't make sense. The ranges
// here are far wider than any real junction needs, and are there to catch slips.
import json { Json }
import ./crossing { Footpath }
import ./driver { Deadlines, Population, Spread }
import ./junction { Junction, Movement, Placement }
import ./lane { Road }
import ./plan { Plan, Timing }
import ./seconds { Interval, Seconds, to_float }

// Vehicles appear at least this far out, and this far before the first thing that concerns them.
const shortest_road = 400.0
const lead_in = 50.0

type Name = Text where not it.is_blank(), "can't be blank"
type Positive = Seconds where 0 < it <= 3600, "must be 0.1 to 3600"
type Offset = Seconds where it >= 0, "can't be negative"
type PerHour = F64 where 0.0 <= it <= 3600.0, "must be 0 to 3600"
type Meters = F64 where 0.0 <= it <= 2000.0, "must be 0 to 2000"
type Percent = F64 where 0.0 <= it <= 100.0, "must be 0 to 100"

data Range { low: F64, high: F64 } where low <= high, "low can't be above high"
type Speeds = Range where 5.0 <= it.low and it.high <= 200.0, "must be within 5 to 200"
type Reactions = Range where 0.2 <= it.low and it.high <= 5.0, "must be within 0.2 to 5"
type Brakings = Range where 0.5 <= it.low and it.high <= 10.0, "must be within 0.5 to 10"

data ApproachEntry {
  name: Name,
  per_hour: PerHour,
  speed_kmh: Speeds,
  junction_width_m: Meters,
  min_green: Positive,
  max_green: Positive,
  yellow: Positive,
} where min_green <= max_green, "min_green can't be above max_green"

data CrossingEntry {
  name: Name,
  green: Positive,
  per_hour: PerHour = 0.0,
  requests_at: List<Offset> = [],
}

data DriversEntry {
  reaction: Reactions = Range { low: 0.6, high: 1.6 },
  braking: Brakings = Range { low: 2.4, high: 3.6 },
  heed_flashing_percent: Percent = 50.0,
}

data File {
  approaches: List<ApproachEntry>,
  crossings: List<CrossingEntry> = [],
  clearances: Map<Text, Map<Text, Interval>>,
  placements: Map<Text, Map<Text, List<Meters>>>,
  extensions: List<Interval>,
  drivers: DriversEntry = DriversEntry {},
  flashing_green: Interval = 4,
  red_yellow: Interval = 2,
}

File is Json

pub data Invalid { message: Text }

fn invalid(take message: Text) -> Invalid { Invalid { message } }

pub fn parse(source: [u8]) -> Junction {
  file = json.decode_strict<File>(source) catch e {
    fail invalid(if e.path.is_empty() { "{e.reason}" } else { "{e.path}: {e.reason}" })
  }

  if file.approaches.is_empty() { fail invalid("approaches: there has to be at least one") }
  if file.placements.is_empty() { fail invalid("placements: there has to be at least one") }
  if file.extensions.is_empty() { fail invalid("extensions: there has to be at least one") }
  for at, extension in file.extensions {
    if file.extensions[..at].has(extension) {
      fail invalid("extensions: {extension} is there twice")
    }
  }

  names = file.movement_names()
  plan = file.plan(names)
  placements = file.read_placements(names)

  var movements = List<Movement>()
  for at, approach in file.approaches {
    road =
      file.road(approach, plan.shortest_clearance(at), placements.flat_map(p => p.detectors[at]))
    movements.push(Movement { name: approach.name, traffic: :vehicles(road) })
  }

  for entry in file.crossings {
    requests_at = entry.requests_at.map(at => Seconds(at)).sorted()
    footpath = Footpath { per_hour: entry.per_hour, requests_at }
    movements.push(Movement { name: entry.name, traffic: :pedestrians(footpath) })
  }

  Junction { plan, movements, placements, extensions: file.extensions }
}

// The approaches come first, and then the crossings.
fn File.movement_names(self) -> List<Text> {
  names = @approaches.map(entry => Text(entry.name)) + @crossings.map(entry => Text(entry.name))
  for at, name in names {
    if names[..at].has(name) { fail invalid("two movements are named {name}") }
  }

  names
}

fn File.timings(self) -> List<Timing> {
  approaches = @approaches.map(entry => Timing {
    kind: :approach,
    red_yellow: @red_yellow,
    min_green: entry.min_green,
    max_green: entry.max_green,
    flashing: @flashing_green,
    yellow: entry.yellow,
  })

  crossings = @crossings.map(entry => Timing {
    kind: :crossing,
    red_yellow: 0,
    min_green: entry.green,
    max_green: entry.green,
    flashing: @flashing_green,
    yellow: 0,
  })

  approaches + crossings
}

fn File.plan(self, names: [Text]) -> Plan {
  timings = @timings()
  var clearances = Map<(Size, Size), Interval>()
  for ending, row in @clearances {
    from = names.find(ending) else fail invalid("clearances: no movement is named {ending}")
    for starting, clearance in row {
      to = names.find(starting) else fail invalid("clearances: no movement is named {starting}")
      if from == to {
        fail invalid("clearances: {ending} can't conflict with itself")
      }

      if @clearances.get(starting)?.has(ending) != true {
        fail invalid("clearances: {ending} to {starting} is given, but not {starting} to {ending}")
      }

      yellow = timings[from].yellow
      if clearance < yellow {
        fail invalid("clearances: {ending} to {starting} is shorter than its yellow of {yellow} s")
      }

      clearances[(from, to)] = clearance
    }
  }

  Plan { timings, clearances }
}

fn File.read_placements(self, names: [Text]) -> List<Placement> {
  var placements = List<Placement>()
  for name, positions in @placements {
    if name.is_blank() { fail invalid("placements: a name can't be blank") }
    var detectors = List.filled(names.size, List<F64>())
    for approach, meters in positions {
      at = names[..@approaches.size].find(approach)
        else fail invalid("placements: {name}: no approach is named {approach}")
      detectors[at] = meters.map(distance => F64(distance))
    }

    placements.push(Placement { name, detectors })
  }

  placements
}

// `detectors` are those of every placement, since they all have to be tried on the same road.
fn File.road(self, entry: ApproachEntry, clearance: Seconds?, detectors: [F64]) -> Road {
  drivers = Population {
    speed: Spread { low: entry.speed_kmh.low / 3.6, high: entry.speed_kmh.high / 3.6 },
    reaction: Spread { low: @drivers.reaction.low, high: @drivers.reaction.high },
    braking: Spread { low: @drivers.braking.low, high: @drivers.braking.high },
    heeding_share: @drivers.heed_flashing_percent / 100.0,
  }

  var length = max(shortest_road, drivers.longest_stop() + lead_in)
  for distance in detectors { length = max(length, distance + lead_in) }

  deadlines = Deadlines {
    yellow: to_float(entry.yellow),
    clearance: clearance.map(time => to_float(time)),
    junction_width: entry.junction_width_m,
  }

  Road { length, per_hour: entry.per_hour, drivers, flashing: to_float(@flashing_green), deadlines }
}
