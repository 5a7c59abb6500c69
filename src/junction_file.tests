import ./comparison { compare }
import ./sample_files { Change, changed, example, set, without }
import ./simulation { Conditions }

fn verdict_on(source: Str) -> Text {
  _ = parse(source) catch e { return e.message }
  "accepted"
}

fn verdict(file: File) -> Text { verdict_on(json.encode(file)) }

// Returns the complaint about the example, once a piece of it has been replaced.
fn complaint(piece: Str, replacement: Str) -> Text {
  expect example.contains(piece)
  verdict_on(example.replace(piece, replacement))
}

fn road_of(junction: Junction, movement: Size) -> Road {
  :vehicles(road) = junction.movements[movement].traffic else panic("that's an approach")
  road
}

test "the example is read as it's written" {
  junction = parse(example)
  expect junction.movements.map(movement => movement.name) == ["east", "west", "north", "walk"]
  expect junction.plan.clearances == Map.of_pairs([
    ((0, 2), 6),
    ((0, 3), 7),
    ((1, 2), 6),
    ((1, 3), 6),
    ((2, 0), 6),
    ((2, 1), 6),
    ((3, 0), 9),
    ((3, 1), 9),
  ])
  expect junction.plan.timings[2] == Timing {
    kind: :approach,
    red_yellow: 2,
    min_green: 5,
    max_green: 20,
    flashing: 4,
    yellow: 3,
    queue_gap: 2,
  }

  expect junction.plan.timings[3] == Timing {
    kind: :crossing,
    red_yellow: 0,
    min_green: 6,
    max_green: 6,
    flashing: 4,
    yellow: 0,
    queue_gap: 0,
  }

  expect junction.placements[2].detectors == [[215.0, 175.0], [215.0, 175.0], [115.0], []]
  expect junction.extensions == [1.5, 2.5, 4]
  expect road_of(junction, 2) == Road {
    length: 400.0,
    per_hour: 140.0,
    drivers: Population {
      speed: Spread { low: 40.0 / 3.6, high: 56.0 / 3.6 },
      reaction: Spread { low: 0.6, high: 1.6 },
      braking: Spread { low: 2.4, high: 3.6 },
      heeding_share: 0.5,
    },
    flashing: 4.0,
    deadlines: Deadlines { yellow: 3.0, clearance: 6.0, junction_width: 16.0 },
  }
}

test "a road has the file's own drivers and deadlines, where those aren't the usual ones" {
  unusual = """
    "flashing_green": 0.5,
    "drivers": \{
      "reaction": \{"low": 2, "high": 3}, "braking": \{"low": 7, "high": 9},
      "heed_flashing_percent": 90
    },
    "extensions"
    """
  source = example
    .replace(`"extensions"`, unusual)
    .replace(`"north": {"east": 6, "west": 6}`, `"north": {"east": 5, "west": 3.5}`)
  road = road_of(parse(source), 2)
  expect road.drivers.reaction == Spread { low: 2.0, high: 3.0 }
  expect road.drivers.braking == Spread { low: 7.0, high: 9.0 }
  expect road.drivers.heeding_share == 0.9 and road.flashing == 0.5
  expect road.deadlines == Deadlines { yellow: 3.0, clearance: 3.5, junction_width: 16.0 }
}

test "detectors, extensions and crossings are read as they're written" (
  detectors: List<Meters>,
  extension: Interval,
  entry: CrossingEntry,
) {
  var file = json.decode_strict<File>(example)
  file.approaches[1].length_m = 2050.0
  file.placements["far"]["west"] = detectors
  file.extensions = [extension]
  file.crossings = [CrossingEntry { ..entry, name: "walk" }]

  junction = parse(json.encode(file))
  expect junction.placements[1].detectors == [[190.0], detectors.map(at => F64(at)), [110.0], []]
  expect detectors.all(distance => distance < road_of(junction, 1).length)
  expect junction.extensions == [extension]
  expect junction.movements[3].traffic is :pedestrians(footpath)
    and footpath.per_hour == entry.per_hour
    and footpath.requests_at == entry.requests_at.map(at => Seconds(at)).sorted()
}

test "crossing requests may come in any order" {
  junction = parse(example.replace("[90, 600]", "[600, 0.5, 90, 90]"))
  expect junction.movements[3].traffic
    == :pedestrians(Footpath { per_hour: 20.0, requests_at: [0.5, 90, 90, 600] })
}

test "a road is 400 m long, unless its drivers need more or the file says otherwise" {
  expect road_of(parse(example.replace("[110]", "[350]")), 2).length == 400.0

  // At 50 m/s, they need 80 m to react and 520.8 m to brake.
  fast = parse(example.replace(`"high": 56`, `"high": 180`))
  expect (road_of(fast, 2).length - 650.8).abs() < 0.1 and road_of(fast, 1).length == 400.0

  given = parse(example.replace(`"yellow": 3`, `"yellow": 3, "length_m": 165.5`))
  expect road_of(given, 2).length == 165.5 and road_of(given, 1).length == 400.0
}

fn too_short(advice: Str) -> Text {
  "approaches: north: length_m has to be 50 m more than each detector's distance and the "
    + "drivers' longest stop. {advice}"
}

test "a road that's too short is refused, with a length that would do for every placement" {
  expect complaint("[110]", "[350.1]") == too_short("401 would do")
  expect complaint("[25]", "[900, 2000, 25]") == too_short("2050 would do")
  expect complaint(`"yellow": 3`, "\"yellow\": 3, \"length_m\": {each(164.9, 60.0, 0.0, -1.0)}")
    == too_short("165 would do")
}

test "a length that's out of range is refused" {
  expect complaint(`"yellow": 3`, `"yellow": 3, "length_m": 2050`) == "accepted"
  expect complaint(`"yellow": 3`, "\"yellow\": 3, \"length_m\": {each("2050.1", `"NaN"`)}")
    == "approaches: north: length_m: can't be above 2050"
}

test "drivers who need more than the longest length that can be given still get their default" {
  var file = json.decode_strict<File>(example)
  file.drivers.braking = Range { low: 0.5, high: 1.0 }
  file.approaches[2].speed_kmh = Range { low: 200.0, high: 200.0 }
  expect verdict(file) == "accepted"

  file.approaches[2].length_m = 2050.0
  expect verdict(file) == too_short("Leave it out, and its default of about 3226 will do")
}

// In floats, some of these sums come out a little above the length that's written.
test "exactly 50 m beyond a detector is enough, and a centimeter less isn't" {
  var file = json.decode_strict<File>(example)
  from = each(20_600, 46_200, 97_400, 199_901)
  for centimeters in from..from + 100 {
    file.placements["far"]["north"] = [F64(centimeters) / 100.0]
    file.approaches[2].length_m = F64(centimeters + 5000) / 100.0
    expect verdict(file) == "accepted"

    file.approaches[2].length_m = F64(centimeters + 4999) / 100.0
    expect verdict(file) == too_short("{(centimeters + 5000).ceil_div(100)} would do")
  }
}

test "exactly 50 m beyond the longest stop is enough, and a centimeter less isn't" {
  var file = json.decode_strict<File>(example)
  file.drivers.braking = Range { low: 2.5, high: 3.0 }
  file.placements["near"] = Map()
  file.placements.retain((name, _) => name == "near")
  for meters_a_second in 2..=55 {
    kmh = F64(36 * meters_a_second) / 10.0
    centimeters = 160 * meters_a_second + 20 * meters_a_second * meters_a_second + 5000
    file.approaches[2].speed_kmh = Range { low: 5.0, high: kmh }
    file.approaches[2].length_m = F64(centimeters) / 100.0
    expect verdict(file) == "accepted"

    file.approaches[2].length_m = F64(centimeters - 1) / 100.0
    expect verdict(file) == too_short("{centimeters.ceil_div(100)} would do")
  }
}

test "a max_green of exactly 1 s over the highest reaction is enough, and a tenth less isn't" {
  reaction = Seconds.units(each(2..=50))
  var file = json.decode_strict<File>(example)
  file.drivers.reaction = Range { low: 0.2, high: to_float(reaction) }
  file.approaches[2].min_green = 0.1
  file.crossings[0].green = 0.1
  file.approaches[2].max_green = reaction + 1
  expect verdict(file) == "accepted"

  file.approaches[2].max_green = reaction + 0.9
  expect verdict(file).starts_with("approaches: north: max_green has to be")
}

test "max_green has to outlast the default reaction too, and one that's finer than a tenth" {
  greens = `"min_green": 5, "max_green": 20`
  expect complaint(greens, `"min_green": 1, "max_green": 2.6`) == "accepted"
  expect complaint(greens, `"min_green": 1, "max_green": 2.5`).ends_with("reaction of 1.6 s")

  var file = json.decode_strict<File>(example.replace(greens, `"min_green": 1, "max_green": 2.6`))
  file.drivers.reaction = Range { low: 1.0, high: 1.601 }
  expect verdict(file).ends_with("reaction of 1.601 s")
}

test "a queue_gap is 1 to 10 s, to a tenth, and any other is refused" {
  (value, reason) = each(
    ("0.9", "must be 1 to 10"),
    ("10.1", "must be 1 to 10"),
    ("-2", "must be 1 to 10"),
    ("2.55", "must have at most 1 digits after the point"),
    ("null", "is null"),
    (`"long"`, "must be a number"),
  )
  expect complaint(`"yellow": 3`, "\"yellow\": 3, \"queue_gap\": {value}")
    == "approaches: north: queue_gap: {reason}"
  expect complaint(`"yellow": 3`, `"yellow": 3, "queue_gap": 1`) == "accepted"
  expect complaint(`"yellow": 3`, `"yellow": 3, "queue_gap": 10`) == "accepted"
}

test "a call_delay is its own approach's, and 0 isn't the same as none" {
  (value, delay): (Str, Interval?) = each(("0", 0), ("12.5", 12.5), ("120", 120), ("null", none))
  plan = parse(example.replace(`"yellow": 3`, "\"yellow\": 3, \"call_delay\": {value}")).plan
  expect plan.timings.map(timing => timing.call_delay) == [none, none, delay, none]
}

test "a call_delay is 0 to 120 s, to a tenth, and any other is refused" {
  (value, reason) = each(
    ("-0.1", "must be 0 to 120"),
    ("120.1", "must be 0 to 120"),
    ("3601", "must be 0 to 120"),
    ("2.55", "must have at most 1 digits after the point"),
    (`"long"`, "must be a number"),
  )
  expect complaint(`"yellow": 3`, "\"yellow\": 3, \"call_delay\": {value}")
    == "approaches: north: call_delay: {reason}"
}

type Layouts = List<[List<Meters>; 3]> where 2 <= it.size <= 3

test "in any file that's accepted, a placement's numbers are those that it gets alone" (
  layouts: Layouts,
  has_long_roads: Bool,
  seed: u8,
) {
  var file = json.decode_strict<File>(example)
  if has_long_roads {
    for edit approach in file.approaches { approach.length_m = 2050.0 }
  }

  file.extensions = [2.5]
  file.placements = Map()
  for at, [east, west, north] in layouts {
    file.placements["p{at}"] = Map.of_pairs([("east", east), ("west", west), ("north", north)])
  }

  conditions = Conditions { duration: 90, seed }
  together = parse(json.encode(file)) catch _ {
    expect not has_long_roads
      and layouts.any(layout => layout.any(row => row.any(at => at > 350.0)))
    return
  }

  for candidate in compare(together, conditions) {
    var alone = copy file
    alone.placements.retain((name, _) => name == candidate.placement)
    expect compare(parse(json.encode(alone)), conditions) == [candidate]
  }
}

test "an unsafe table of conflicts is refused" {
  expect complaint(`"north": {"east": 6, "west": 6}`, `"north": {"east": 6}`)
    == "clearances: west to north is given, but not north to west"
  expect complaint(`"walk": 7`, `"walk": 3.9`)
    == "clearances: east to walk is shorter than its yellow of 4.0 s"
  expect complaint(`"walk": 7`, `"walk": 4`) == "accepted"
  expect complaint(`"walk": 7`, `"walk": 7, "east": 7`)
    == "clearances: east can't conflict with itself"
  expect complaint(`"walk": 7`, `"wlak": 7`) == "clearances: no movement is named wlak"
  expect complaint(`"clearances": {`, `"clearances": {"south": {},`)
    == "clearances: no movement is named south"
}

// The rows that are kept may still name a movement whose own row is gone.
test "a table is refused just if it lacks a row, and the message names every one that it lacks" (
  has_row: [Bool; 4],
  has_conflicts: Bool,
  has_stages: Bool,
) {
  var file = json.decode_strict<File>(example), left_out = List<Text>()
  if has_stages { file.stages = [["east", "west"], ["north", "walk"]] }
  for at, name in ["east", "west", "north", "walk"] {
    if not has_conflicts { file.clearances[name] = Map() }
    if not has_row[at] { left_out.push(name) }
  }

  file.clearances.retain((name, _) => not left_out.has(name))
  refusal = "clearances: there's no row for {left_out.join(" or ")}"
  expect verdict(file) == if left_out.is_empty() { "accepted" } else { refusal }
}

test "a clearance is never rounded, or replaced by a second one" {
  expect complaint(`"walk": 7`, `"walk": 7.04`)
    == "clearances.east.walk: must have at most 1 digits after the point"
  expect complaint(`"walk": 7`, `"walk": 7, "walk": 5`) == "clearances.east.walk: appears twice"
}

test "a clearance is kept as it's written, however long" {
  clearance: Interval = each(4, 12.1, 60, 3600)
  junction = parse(example.replace(`"walk": 7`, "\"walk\": {clearance}"))
  expect junction.plan.clearances.get((0, 3)) == clearance
}

test "stages are read in the file's order, and one may repeat another" {
  stages = `[["walk", "north"], ["east"], ["west", "east"], ["walk"], ["east"]]`
  expect parse(changed(example, [set("stages", stages)])).plan.stages()
    == [[1, 2, 4], [2], [0], [0, 3]]
}

test "bad stages are refused, and the message names the stage and the movements" {
  (stages, message) = each(
    (`[]`, "there has to be at least one"),
    (`[["east", "west"], [], ["north", "walk"]]`, "stage 2: there has to be at least one movement"),
    (`[["east", "west"], ["north", "walk", "south"]]`, "stage 2: no movement is named south"),
    (`[["east", "west", "east"], ["north", "walk"]]`, "stage 1: east is there twice"),
    (
      `[["east", "west"], ["north", "walk"], ["walk", "west"]]`,
      "stage 3: walk conflicts with west",
    ),
    (`[["east", "west", "north"], ["walk"]]`, "stage 1: east conflicts with north"),
    (`[["east", "west"], ["north"]]`, "no stage has walk"),
    (`[["east"], ["north"]]`, "no stage has west or walk"),
    (`[["east", "west"], "north"]`, "stage 2: must be a list"),
    (`[["east", 2]]`, "stage 1: must be a string"),
  )
  expect verdict_on(changed(example, [set("stages", stages)])) == "stages: {message}"
}

type Pick = Int where 0 <= it <= 4
type Picks = List<Pick> where it.size <= 3

// The claims on `parse` would also hold if it refused all stages.
test "stages are accepted just if they keep the rules" (picks: List<Picks>, has_usual: Bool) {
  names: List<Text> = ["east", "west", "north", "walk", "south"]
  var stages = picks.map(stage => stage.map(pick => names[pick]))
  if has_usual { stages += [["east", "west"], ["north", "walk"]] }

  // Both of the main road's approaches conflict with both of the others.
  is_valid = names[..4].all(name => stages.any(stage => stage.has(name))) and stages.all(stage => {
    Set.of(stage).size == stage.size > 0
      and (stage.all(name => names[..2].has(name)) or stage.all(name => names[2..4].has(name)))
  })

  message = verdict(File { ..json.decode_strict<File>(example), stages })
  expect if is_valid { message == "accepted" } else { message.starts_with("stages: ") }
}

type Movements = List<(ApproachEntry, CrossingEntry)> where 1 <= it.size <= 4

fn slowest_stop(entry: ApproachEntry, drivers: DriversEntry) -> F64 {
  speed = entry.speed_kmh.high / 3.6
  speed * (drivers.reaction.high + speed / drivers.braking.low / 2.0)
}

// The claims on `parse` would also hold if it refused every file.
test "any file that keeps the rules is accepted" (
  entries: Movements,
  conflicts: List<(u8, u8, Interval, Interval)>,
  drivers: DriversEntry,
  flashing_green: Interval,
) {
  approaches = List.filled_by(entries.size, at => {
    var entry = ApproachEntry { ..entries[at].0, name: "a{at}" }
    if entry.length_m is some(length) and length < slowest_stop(entry, drivers) + 50.0 {
      entry.length_m = none
    }

    while to_float(entry.max_green - 1) < drivers.reaction.high { entry.max_green += 0.1 }

    entry
  })

  crossings = List.filled_by(entries.size, at => CrossingEntry { ..entries[at].1, name: "c{at}" })
  yellows = approaches.map(entry => (Text(entry.name), Interval(entry.yellow)))
    + crossings.map(entry => (Text(entry.name), Interval(0)))

  var clearances = Map.of(yellows, ((name, _)) => (name, Map<Text, Interval>()))
  for (a, b, there, back) in conflicts {
    (first, first_yellow) = yellows[Int(a) % yellows.size]
    (second, second_yellow) = yellows[Int(b) % yellows.size]
    if first == second { continue }
    clearances[first].put(second, max(there, first_yellow))
    clearances[second].put(first, max(back, second_yellow))
  }

  var file = File {
    approaches,
    crossings,
    clearances,
    placements: Map(),
    extensions: [2],
    drivers,
    flashing_green,
  }

  file.placements["none"] = Map()
  junction = parse(json.encode(file))
  expect junction.plan.clearances.size == clearances.values().sum(row => row.size)

  // Nobody is counted before they're on the road, so the trap mustn't reach beyond it.
  for at, entry in approaches {
    expect road_of(junction, at).length > slowest_stop(entry, drivers)
  }
}

test "other mistakes are refused, and the message says where" {
  expect complaint(`"name": "west"`, `"name": "east"`) == "two movements are named east"
  expect complaint(`"north": [25]`, `"walk": [25]`) == "placements: near: no approach is named walk"
  expect complaint("[1.5, 2.5, 4]", "[]") == "extensions: there has to be at least one"
  expect complaint("[1.5, 2.5, 4]", "[4, 4.0]") == "extensions: 4.0 is there twice"
  expect complaint(`"min_green": 5`, `"min_green": 21`)
    == "approaches[2]: min_green can't be above max_green"
  expect complaint(`"yellow": 3`, `"yellow": 0`) == "approaches[2].yellow: must be 0.1 to 3600"
  expect complaint(`"low": 40`, `"low": 0`) == "approaches[2].speed_kmh: must be within 5 to 200"
  expect complaint(`"low": 40`, `"low": 57`) == "approaches[2].speed_kmh: low can't be above high"
  expect complaint(`"per_hour": 140`, `"per_hour": "NaN"`)
    == "approaches[2].per_hour: must be 0 to 3600"
  expect complaint("[25]", "[-25]") == "placements.near.north[0]: must be 0 to 2000"
  expect complaint(`"crossings"`, `"crosings"`)
    == "crosings: line 16: crosings isn't allowed here. Did you mean crossings?"
}

test "of several faults, the one that's reported is the first in this order" {
  faults: List<(Change, Text)> = [
    (set("approaches.north.yellow", 0), "approaches[2].yellow: must be"),
    (set("extensions", "[4, 4]"), "extensions: 4.0 is there twice"),
    (set("drivers.reaction", `{"low": 1, "high": 5}`), "approaches: north: max_green has to be"),
    (set("crossings.walk.name", `"east"`), "two movements are named east"),
    (without("clearances.north"), "clearances: there's no row for north"),
    (set("clearances.east.walk", 1), "clearances: east to walk is shorter"),
    (set("clearances.south", `{}`), "clearances: no movement is named south"),
    (set("stages", "[]"), "stages: there has to be at least one"),
    (set("placements.pair.walk", "[1]"), "placements: pair: no approach is named walk"),
    (set("placements.near.east", "[900]"), "approaches: east: length_m has to be"),
  ]
  first = each(0..faults.size)
  short_green = changed(example, [set("approaches.north.max_green", 5)])
  source = changed(short_green, faults[first..].map(fault => fault.0))
  expect verdict_on(source).starts_with(faults[first].1)
}

test "a damaged file is read or refused, and never panics" (position: u16, new_byte: u8?) {
  var source = copy example.bytes
  at = Int(position) % source.size
  if new_byte is some(byte) { source[at] = byte } else { source.truncate(at) }
  _ = parse(source) catch _ { return }
}
