import ./junction_file
import ./sample_files { changed, example, set }
import ./sample_plans {
  east, footpath, north, road, t_junction, t_junction_with, walk, west, with_stages,
}
import ./sample_times { Brief, QueueGap, RedYellow, Tenths }
import ./seconds { tick }
import ./signals { Green }

const pulse = Reading { has_pulse: true }
const occupied = Reading { is_occupied: true }
const fault = Reading { has_fault: true }

// A movement's detectors give this reading from one moment to another, including both.
data Spell { movement: Size, reading: Reading, from: Seconds, to: Seconds }

fn pulse_at(movement: Size, at: Seconds) -> Spell {
  Spell { movement, reading: pulse, from: at, to: at }
}

fn lasting(movement: Size, reading: Reading) -> Spell {
  Spell { movement, reading, from: 0, to: 200 }
}

// Runs the T junction with an extension of 3 s, and describes its greens. Each ends 4 s after the
// decision, since it flashes first.
fn greens(spells: [Spell], until: Seconds, plan: Plan = t_junction()) -> List<Text> {
  var controller = Controller.new(plan, 3)
  while controller.signals.now < until {
    var readings = [Reading {}; 4]
    for spell in spells {
      if spell.from <= controller.signals.now <= spell.to {
        readings[spell.movement] = spell.reading
      }
    }

    controller.decide(readings)
    controller.advance()
  }

  controller.finish().greens.map(green => {
    ending = green.ending else panic("a finished run has no open green")
    "{["east", "west", "north", "walk"][green.movement]} {green.start}-{ending.at} {ending.reason}"
  })
}

test "nothing turns green until someone asks" { expect greens([], 60).is_empty() }

test "a green rests while nobody else is waiting" {
  expect greens([pulse_at(east, 0)], 200) == ["east 2.0-204.0 end_of_run"]
}

test "a green with no traffic gets its minimum" {
  expect greens([pulse_at(east, 0), pulse_at(north, 1)], 30)
    == ["east 2.0-11.0 gap", "north 17.0-34.0 end_of_run"]
}

test "each pulse extends the green, and one that comes too late is a request" {
  spells = [pulse_at(east, 0), pulse_at(north, 1), pulse_at(east, 6), pulse_at(east, 9)]
  expect greens(spells, 30) == ["east 2.0-16.0 gap", "north 22.0-34.0 end_of_run"]
  expect greens(spells + [pulse_at(east, 12.1)], 50) == [
    "east 2.0-16.0 gap",
    "north 22.0-31.0 gap",
    "east 36.0-54.0 end_of_run",
    "west 36.0-54.0 end_of_run",
  ]
}

type LongExtension = Seconds where 0 <= it <= 30
type Lead = Seconds where 0.1 <= it <= 11  // How long before a green something happens.

// East's minimum is over at 7 s, and north's green begins 6 s after the flashing that follows.
test "a pulse that comes before a green extends it for what's left of its time" (
  extension: LongExtension,
  before_green: Lead,
) {
  pulse_time = 17 - before_green
  var controller = Controller.new(t_junction(), extension)
  while controller.signals.now < 50 {
    now = controller.signals.now
    var readings = [Reading {}; 4]
    readings[east].is_occupied = now == 0 or now == 18
    readings[north] = Reading { is_occupied: now == 1, has_pulse: now == pulse_time }
    controller.decide(readings)
    controller.advance()
  }

  green = controller.finish().greens[1]
  expect green.movement == north and green.start == 17
  expect green.ending?.at == (pulse_time + extension).clamp(22, 38) + 4
}

test "the maximum is counted from the rival's request" {
  stream = lasting(east, pulse)
  expect greens([stream, pulse_at(north, 100)], 130)[0] == "east 2.0-124.0 max_green"
}

test "a later request doesn't put off the maximum, whichever movement it's from" {
  (first, second) = each((north, walk), (walk, north), (north, north))
  stream = lasting(east, pulse)
  expect greens([stream, pulse_at(first, 10), pulse_at(second, 25)], 60)[0]
    == "east 2.0-34.0 max_green"
}

test "a stage's greens wait for each other's gap, and each has its own reason" {
  start = [pulse_at(east, 0), pulse_at(west, 0), pulse_at(north, 1)]
  expect greens(start + [pulse_at(west, 6)], 14) == ["east 2.0-13.0 gap", "west 2.0-13.0 gap"]
  expect greens(start + [Spell { movement: west, reading: pulse, from: 0, to: 60 }], 23)
    == ["east 2.0-26.0 gap", "west 2.0-26.0 max_green"]
}

test "a green waits for one of its stage that's still to start" {
  // After the crossing, west has to wait 12 s longer than east, whose minimum is only 5 s.
  var plan = t_junction()
  plan.clearances[(walk, west)] = 21
  spells = [pulse_at(walk, 0), pulse_at(east, 1), pulse_at(north, 20)]
  expect greens(spells, 42, plan)[2..] == ["east 19.0-40.0 gap", "west 31.0-40.0 gap"]
}

test "the loop at the stop line asks for green, and holds it only until the queue has gone" {
  queue = Spell { movement: east, reading: occupied, from: 0, to: 10 }
  expect greens([queue, pulse_at(north, 1)], 14) == ["east 2.0-16.0 gap"]

  latecomer = Spell { movement: east, reading: occupied, from: 15, to: 22 }
  expect greens([queue, latecomer, pulse_at(north, 16)], 60)
    == ["east 2.0-20.1 gap", "north 26.1-64.0 end_of_run"]
}

type Headway = Seconds where 0.1 <= it <= 11
type BeforeGreen = Seconds where 0.1 <= it <= 2
type Headways = List<Headway> where it.size <= 6

// North's green begins at 2 s, and then vehicles are on its loop for a tick each. Those who were on
// it before then make no difference.
test "a loop holds the green until the first gap that's as long as its own approach's queue_gap" (
  queue_gap: QueueGap,
  gap_of_east: QueueGap,
  headways: Headways,
  stragglers: List<BeforeGreen>,
) {
  source = changed(example, [
    set("approaches.north.min_green", 0.1),
    set("approaches.north.max_green", 99),
    set("approaches.north.queue_gap", queue_gap),
    set("approaches.east.queue_gap", gap_of_east),
  ])
  plan = junction_file.parse(source).plan

  var spells: List<Spell> = [pulse_at(north, 0), pulse_at(east, 1)], at: Seconds = 2
  for early in stragglers {
    spells.push(Spell { movement: north, reading: occupied, from: early, to: early })
  }

  for headway in headways {
    at += headway
    spells.push(Spell { movement: north, reading: occupied, from: at, to: at })
  }

  var last_of_queue: Seconds = 2
  for headway in headways {
    if headway >= queue_gap { break }
    last_of_queue += headway
  }

  // The pulse that asked for the green extends it until 3 s, which is never the later time.
  expect greens(spells, 80, plan)[0] == "north 2.0-{last_of_queue + queue_gap + 4} gap"
}

test "a gap during red and yellow doesn't count" {
  var plan = t_junction()
  plan.timings[east] = Timing { ..road, red_yellow: 10 }
  straggler = Spell { movement: east, reading: occupied, from: 0, to: 1 }
  queue = Spell { movement: east, reading: occupied, from: 8, to: 20 }
  expect greens([straggler, queue, pulse_at(north, 1)], 23, plan)[0] == "east 10.0-26.0 gap"
}

type MinGreen = Seconds where 0.1 <= it <= 11
type Moments = List<RedYellow> where it.size <= 4

// The example's drivers take up to 1.6 s to react, and a second more to get over the line.
test "whatever a loop saw earlier, a vehicle that's waiting on it gets time to move off" (
  red_yellow: RedYellow,
  min_green: MinGreen,
  flashing: Brief,
  queue_gap: QueueGap,
  stragglers: Moments,
  waited: Lead,
) {
  source = changed(example, [
    set("approaches.north.min_green", min_green),
    set("approaches.north.queue_gap", queue_gap),
    set("red_yellow", red_yellow),
    set("flashing_green", flashing),
  ])
  var controller = Controller.new(junction_file.parse(source).plan, 0)
  while controller.signals.now < red_yellow + 2.6 {
    now = controller.signals.now
    var readings = [Reading {}; 4]
    is_passing = now == 0 or stragglers.any(at => at == now)
    readings[north].is_occupied = is_passing or now >= red_yellow - waited
    readings[east].has_pulse = now > 0
    controller.decide(readings)
    expect (controller.signals.aspect(north) is :green | :flashing_green) == (now >= red_yellow)
    controller.advance()
  }
}

test "a crossing gets its fixed time, and only when it's asked for" {
  expect greens([pulse_at(east, 0), pulse_at(walk, 1)], 40)
    == ["east 2.0-11.0 gap", "north 17.0-44.0 end_of_run", "walk 16.0-26.0 walk_time"]
}

test "a failed detector brings its approach back every cycle, for its maximum" {
  broken = lasting(north, fault)
  stream = lasting(east, occupied)
  expect greens([broken, stream], 130).filter(green => green.starts_with("north")) == [
    "north 2.0-26.0 detector_fault",
    "north 62.0-86.0 detector_fault",
    "north 122.0-134.0 end_of_run",
  ]
}

test "listed stages take their turns in the order of the list" {
  plan = t_junction_with([[east], [walk], [west], [north]])
  spells = [pulse_at(east, 0), pulse_at(north, 1), pulse_at(west, 2), pulse_at(walk, 3)]
  expect greens(spells, 60, plan) == [
    "east 2.0-11.0 gap",
    "walk 16.0-26.0 walk_time",
    "west 35.0-44.0 gap",
    "north 51.0-64.0 end_of_run",
  ]
}

test "a crossing that's in two stages gets its fixed time in each" {
  plan = t_junction_with([[walk], [north, walk], [east, west]])
  spells = [Spell { movement: walk, reading: fault, from: 0, to: 15 }, pulse_at(north, 1)]
  expect greens(spells, 17, plan)
    == ["walk 0.0-10.0 walk_time", "north 8.0-21.0 end_of_run", "walk 10.0-20.0 walk_time"]
}

test "a request from the present stage doesn't give another of its stages a turn" {
  plan = t_junction_with([[walk], [north, walk], [east, west]])
  spells = [pulse_at(walk, 0), pulse_at(east, 1), pulse_at(walk, 6)]
  expect greens(spells, 20, plan)
    == ["walk 0.0-10.0 walk_time", "east 19.0-28.0 end_of_run", "west 19.0-28.0 end_of_run"]
}

// East goes with west, and then with the crossing, which here is only over west's road.
fn with_shared_east() -> Plan {
  var plan = t_junction()
  plan.clearances.retain((pair, _) => pair != (east, walk) and pair != (walk, east))
  with_stages(plan, [[east, west], [east, walk], [north]])
}

test "a green that the next stage has too goes on as one, past its maximum, and holds nothing up" {
  held = lasting(east, each(pulse, occupied, fault))
  expect greens([held, pulse_at(west, 0), pulse_at(walk, 1)], 60, with_shared_east())
    == ["east 2.0-64.0 end_of_run", "west 2.0-11.0 gap", "walk 19.0-29.0 walk_time"]
}

test "a green that stays doesn't hold the stage by its minimum, which isn't restarted" {
  var plan = with_shared_east()
  plan.timings[east] = Timing { ..road, min_green: 30, max_green: 30 }
  expect greens([pulse_at(east, 0), pulse_at(walk, 1), pulse_at(north, 2)], 45, plan)
    == ["east 2.0-36.0 gap", "walk 1.0-11.0 walk_time", "north 42.0-51.0 end_of_run"]
}

test "a change of stage doesn't restart the loop of a green that stays" {
  latecomer = Spell { movement: east, reading: occupied, from: 10, to: 60 }
  spells = [pulse_at(east, 0), latecomer, pulse_at(walk, 10), pulse_at(north, 11)]
  expect greens(spells, 20, with_shared_east()) == ["east 2.0-20.0 gap", "walk 10.0-20.0 walk_time"]
}

// East and west would both end at 7 s, for north.
test "a request at the very moment that a green would end can still make it stay" {
  (asked_at, green): (Seconds, Str) = each((7, "east 2.0-29.0 gap"), (7.1, "east 2.0-11.0 gap"))
  spells = [pulse_at(east, 0), pulse_at(west, 0), pulse_at(north, 1), pulse_at(walk, asked_at)]
  var plan = with_shared_east()
  plan.timings[east] = Timing { ..road, max_green: 40 }
  expect greens(spells, 30, plan)[0] == green
}

test "a shared green that doesn't stay holds the stage up to its maximum" {
  (reading, reason) = each((pulse, "max_green"), (fault, "detector_fault"))
  spells = [lasting(east, reading), pulse_at(west, 0), pulse_at(north, 10)]
  var plan = with_shared_east()
  plan.timings[west] = Timing { ..road, max_green: 40 }
  expect greens(spells, 31, plan) == ["east 2.0-34.0 {reason}", "west 2.0-34.0 gap"]
}

test "a shared green never ends alone at its maximum, but 0.1 s after the last other's" {
  (spell, reason) = each(
    (lasting(east, pulse), "max_green"),
    (lasting(east, fault), "detector_fault"),
    (Spell { movement: east, reading: pulse, from: 0, to: 35 }, "gap"),
  )
  var plan = with_shared_east()
  plan.timings[west] = Timing { ..road, max_green: 40 }
  expect greens([spell, lasting(west, pulse), pulse_at(north, 10)], 51, plan)
    == ["east 2.0-54.1 {reason}", "west 2.0-54.0 max_green"]
}

// The crossing asks at 1 s, and has its turn from 7 s. North asks at 15 s.
test "a shared green's maximum is counted from a movement that's still waiting" {
  spells = [lasting(east, pulse), pulse_at(west, 0), pulse_at(walk, 1), pulse_at(north, 15)]
  expect greens(spells, 40, with_shared_east())[0] == "east 2.0-39.0 max_green"
}

fn with_call_delay(delay: Interval, plan: Plan = t_junction()) -> Plan {
  var delayed = plan
  delayed.timings[north].call_delay = delay
  delayed
}

fn on_north_loop(from: Seconds, to: Seconds) -> Spell {
  Spell { movement: north, reading: occupied, from, to }
}

test "with a call_delay, pulses never ask for green" {
  expect greens([pulse_at(east, 0), lasting(north, pulse)], 200, with_call_delay(each(0, 20)))
    == ["east 2.0-204.0 end_of_run"]
}

// A request ends a green 0.1 s later, and then it flashes for 4 s.
test "the loop asks as its call_delay ends, and the request stands even if the loop then empties" {
  delay: Interval = each(0, 0.1, 12.5, 120)
  plan = with_call_delay(delay)
  expect greens([pulse_at(east, 0), on_north_loop(10, 10 + delay)], 200, plan)
    == ["east 2.0-{delay + 14.1} gap", "north {delay + 20.1}-204.0 end_of_run"]
  expect greens([pulse_at(east, 0), on_north_loop(10, 9.9 + delay)], 200, plan)
    == ["east 2.0-204.0 end_of_run"]
}

test "a call_delay starts afresh after the shortest break" {
  spells = [pulse_at(east, 0), on_north_loop(10, 29.8), on_north_loop(30, 200)]
  expect greens(spells, 60, with_call_delay(20))[0] == "east 2.0-54.1 gap"
}

// North is green from 12 s, and back at red at 24 s.
test "time on the loop before red doesn't count toward a call_delay" {
  spells = [on_north_loop(0, 10), pulse_at(east, 13), on_north_loop(15, 200)]
  expect greens(spells, 39, with_call_delay(10))[..2]
    == ["north 12.0-21.0 gap", "east 26.0-38.1 gap"]
}

test "a maximum is counted from the end of the rival's call_delay" {
  expect greens([lasting(east, pulse), on_north_loop(10, 200)], 60, with_call_delay(15))[0]
    == "east 2.0-49.0 max_green"
}

// North is green from 17 s, for the crossing's sake, and its minimum is over at 22 s.
test "an approach with a call_delay goes with its stage unasked, and pulses extend its green" {
  start = [pulse_at(east, 0), pulse_at(walk, 1), pulse_at(east, 18)]
  plan = with_call_delay(120)
  expect greens(start, 25, plan)[1] == "north 17.0-26.0 gap"
  expect greens(start + [pulse_at(north, 21)], 25, plan)[1] == "north 17.0-28.0 gap"
}

test "with a call_delay, a pulse that comes before the green still extends it" {
  var plan = t_junction()
  plan.timings[north] = Timing { ..road, red_yellow: 0, min_green: 0.1, call_delay: 5 }
  follower = Spell { ..pulse_at(north, 4.9), reading: Reading { ..occupied, has_pulse: true } }
  spells = [on_north_loop(0, 5), follower, pulse_at(east, 5.1)]
  expect greens(spells, 10, plan)[0] == "north 5.0-11.9 gap"
}

test "a failed detector asks at once, whatever its call_delay" {
  spells = [lasting(north, fault), lasting(east, occupied)]
  expect greens(spells, 130, with_call_delay(each(0, 20, 120))) == greens(spells, 130)
}

// East's minimum is over at 7 s. It stays if north's stage, which has it too, is next by then.
test "a call_delay that ends at the very moment that a shared green would can still make it stay" {
  (delay, green): (Interval, Str) =
    each((6, "east 2.0-19.0 end_of_run"), (6.1, "east 2.0-11.0 gap"))
  var plan = t_junction()
  plan.clearances.retain((pair, _) => pair != (east, north) and pair != (north, east))
  staged = with_stages(plan, [[east, west], [east, north], [walk]])
  spells = [pulse_at(east, 0), pulse_at(west, 0), pulse_at(walk, 1), on_north_loop(1, 200)]
  expect greens(spells, 15, with_call_delay(delay, staged))[0] == green
}

// The movements' readings, and how long they last. A movement that has none gets pulses.
type Period = (List<Reading>, Tenths)
type Periods = List<Period> where it.size <= 8

// Returns the readings for each tick. The periods are repeated until they've lasted long enough.
fn ticks_in(periods: [Period], size: Size, at_least: Seconds = tick) -> List<List<Reading>> {
  var ticks = List<List<Reading>>()
  while ticks.size < at_least.units {
    for (given, tenths) in periods {
      ticks.grow_by(tenths, List.filled_by(size, movement => given.get(movement) else pulse))
    }
  }

  ticks
}

const busy: Period = ([], 1)

fn quiet(size: Size, tenths: Tenths) -> Period { (List.filled(size, Reading {}), tenths) }

// The same, for readings that go from busy to quiet and back.
fn ticks_of(periods: Periods, size: Size, at_least: Seconds = 200) -> List<List<Reading>> {
  ticks_in(periods + [busy, quiet(size, 100)], size, at_least)
}

fn with_fault(take ticks: List<List<Reading>>, failed: Size) -> List<List<Reading>> {
  for edit readings in ticks { readings[failed] = fault }
  ticks
}

// This looks at the lamps, and times each wait from the first pulse or fault.
fn expect_greens_within(limit: Seconds, plan: Plan, ticks: [List<Reading>]) {
  var controller = Controller.new(plan, 3)
  var asked_at: List<Seconds?> = List.filled(plan.size(), none)
  for readings in ticks {
    controller.decide(readings)
    for movement, reading in readings {
      if controller.signals.aspect(movement) is :red_yellow | :green {
        asked_at[movement] = none
      } else if asked_at[movement] is some(at) {
        expect controller.signals.now - at <= limit
      } else if reading.has_pulse or reading.has_fault {
        asked_at[movement] = controller.signals.now
      }
    }

    controller.advance()
  }
}

// A stage's turn is at most 4 s of the last one's flashing, 9 s of clearance and 20 s of green, and
// a request may have just missed its own stage's turn. This is worked out from the plan alone.
const longest_wait: Seconds = 2 * 33 + 4 + 9

test "whatever the detectors say, everyone who asks gets a green in time" (
  drawn: List<([Reading; 4], Tenths)>,
) {
  var periods: List<Period> = drawn.map(((readings, tenths)) => (copy readings[..], tenths))
  periods.grow_by(3, quiet(4, 300))
  expect_greens_within(longest_wait, t_junction(), ticks_in(periods, 4))
}

type Movement = Int where 0 <= it < 4
type Clearance = Seconds where 3 <= it <= 9

// Four movements may need four stages. The worst case is that every detector has failed.
test "under any table of conflicts, a failed detector's movement keeps getting greens" (
  conflicts: List<(Movement, Movement, Clearance, Clearance)>,
  is_crossing: [Bool; 4],
  has_fault: [Bool; 4],
) {
  var clearances = Map<(Size, Size), Interval>()
  for (a, b, there, back) in conflicts {
    if a == b { continue }
    clearances[(a, b)] = there
    clearances[(b, a)] = back
  }

  plan = Plan { timings: is_crossing.map(yes => if yes { footpath } else { road }), clearances }
  readings = has_fault.map(yes => Reading { has_fault: yes })
  var controller = Controller.new(plan, 3), last_green: [Seconds; 4] = [0; 4]
  while controller.signals.now < 300 {
    controller.decide(readings)
    for movement in 0..4 {
      if controller.signals.aspect(movement) == :green {
        last_green[movement] = controller.signals.now
      }

      expect not has_fault[movement] or controller.signals.now - last_green[movement] <= 4 * 33
    }

    controller.advance()
  }
}

data Times {
  is_crossing: Bool,
  red_yellow: Brief,
  min_green: Tenths,
  extra_green: Brief,
  flashing: Brief,
  yellow: Brief,
  queue_gap: QueueGap,
}

type AnyTimes = List<Times> where 2 <= it.size <= 7

fn Times.timing(self) -> Timing {
  min_green = Seconds.units(@min_green)
  Timing {
    kind: if @is_crossing { :crossing } else { :approach },
    red_yellow: @red_yellow,
    min_green,
    max_green: min_green + @extra_green,
    flashing: @flashing,
    yellow: @yellow,
    queue_gap: @queue_gap,
  }
}

fn any_plan(times: AnyTimes, conflicts: [(u8, u8, Brief, Brief)]) -> Plan {
  timings = times.map(each => each.timing())
  var clearances = Map<(Size, Size), Interval>()
  for (first, second, there, back) in conflicts {
    (a, b) = (Int(first) % times.size, Int(second) % times.size)
    if a == b { continue }
    clearances[(a, b)] = timings[a].yellow + there
    clearances[(b, a)] = timings[b].yellow + back
  }

  Plan { timings, clearances }
}

// Returns the time for a turn of each stage, and one more change.
fn turn_of_each_stage(plan: Plan) -> Seconds {
  // A change takes at most 6 s of flashing, 12 s of clearance and 6 s of red and yellow.
  change: Seconds = 24.2
  var longest_greens = Map<Size, Seconds>()
  for movement, stages in plan.stages() {
    for stage in stages {
      longest_greens[stage] =
        max(longest_greens.get(stage) else 0, plan.timings[movement].max_green)
    }
  }

  var total = change
  for _, green in longest_greens { total += change + green }
  total
}

// This looks at the lamps, and its limit is tighter than the proved one, since it has each stage's
// own times.
test "with any times, a failed detector's lamp is green again within a turn of each stage" (
  times: AnyTimes,
  conflicts: List<(u8, u8, Brief, Brief)>,
  failed_at: u8,
  periods: Periods,
) {
  plan = any_plan(times, conflicts)
  limit = turn_of_each_stage(plan)
  failed = Int(failed_at) % times.size
  var controller = Controller.new(plan, 3), last_green: Seconds = 0
  for readings in with_fault(ticks_in(periods + [busy], times.size, 2 * limit), failed) {
    controller.decide(readings)
    if controller.signals.aspect(failed) == :green { last_green = controller.signals.now }
    expect controller.signals.now - last_green <= limit
    controller.advance()
  }
}

// This looks only at the record. A turn is a series of greens that all belong to one stage.
test "with any times, only its maximum ends an approach's green ahead of the rest of its turn" (
  times: AnyTimes,
  conflicts: List<(u8, u8, Brief, Brief)>,
  periods: Periods,
) {
  plan = any_plan(times, conflicts)
  var controller = Controller.new(plan, 3)
  for readings in ticks_of(periods, times.size) {
    controller.decide(readings)
    controller.advance()
  }

  stages = plan.stages()
  record = controller.finish()
  for turn in record.greens.chunks_by(green => stages[green.movement][0]) {
    for green in turn {
      timing = plan.timings[green.movement]
      is_early = steady_until(plan, green) < green.start + timing.max_green
      if green.ending?.reason == :gap and is_early {
        expect turn.all(other => steady_until(plan, other) <= steady_until(plan, green))
      }
    }
  }
}

fn steady_until(plan: Plan, green: Green) -> Seconds {
  ending = green.ending else panic("a finished run has no open green")
  ending.at - plan.timings[green.movement].flashing
}

type Wishes = List<List<u8>> where it.size <= 6

// Each wish becomes a stage, less any movement that would conflict. Whoever is left gets their own.
fn with_any_stages(plan: Plan, wishes: Wishes) -> Plan {
  var stages = List<List<Size>>()
  for wish in wishes {
    var stage = List<Size>()
    for pick in wish {
      movement = Int(pick) % plan.size()
      if not stage.any(other => plan.conflicts(movement, other)) { stage.push_unique(movement) }
    }

    if not stage.is_empty() { stages.push(stage) }
  }

  for movement in 0..plan.size() {
    if not stages.any(stage => stage.has(movement)) { stages.push([movement]) }
  }

  with_stages(plan, stages)
}

// This looks at the lamps, from an approach's green until a turn that doesn't have it.
test "under any stages, an approach doesn't flash between two turns that both have it" (
  times: AnyTimes,
  conflicts: List<(u8, u8, Brief, Brief)>,
  wishes: Wishes,
  periods: Periods,
) {
  plan = with_any_stages(any_plan(times, conflicts), wishes)
  stages = plan.stages()
  var controller = Controller.new(plan, 3), has_gone = List.filled(times.size, false)
  for readings in ticks_of(periods, times.size) {
    controller.decide(readings)
    for movement, own in stages {
      if times[movement].is_crossing or own.size == 1 { continue }
      aspect = controller.signals.aspect(movement)
      has_gone[movement] = own.has(controller.stage) and (has_gone[movement] or aspect == :green)
      expect aspect == :green or not has_gone[movement]
    }

    controller.advance()
  }
}

// As above, the limit has each stage's own times, so it's tighter than the proved one.
test "under any stages, everyone who asks is granted a green within a turn of each" (
  times: AnyTimes,
  conflicts: List<(u8, u8, Brief, Brief)>,
  wishes: Wishes,
  failed_at: u8,
  periods: Periods,
) {
  plan = with_any_stages(any_plan(times, conflicts), wishes)
  limit = turn_of_each_stage(plan)
  ticks = ticks_of(periods, times.size, at_least: 200 + 2 * limit)
  expect_greens_within(limit, plan, with_fault(ticks, Int(failed_at) % times.size))
}

type CallDelays = List<Brief?> where it.size <= 7

fn with_any_delays(plan: Plan, delays: CallDelays) -> Plan {
  var delayed = plan
  for movement, timing in plan.timings {
    if timing.kind == :approach and delays.get(movement) is some(delay) {
      delayed.timings[movement].call_delay = delay
    }
  }

  delayed
}

// This looks only at the lamps and the readings, and counts the ticks that each loop is occupied.
// The yellows are at least 0.1 s, as a file's are.
test "under any stages, an approach with a call_delay asks just when its loop or a fault says" (
  times: AnyTimes,
  conflicts: List<(u8, u8, Brief, Brief)>,
  wishes: Wishes,
  delays: CallDelays,
  periods: Periods,
) {
  with_yellows = times.map(each => Times { ..each, yellow: max(each.yellow, 0.1) })
  plan = with_any_delays(with_any_stages(any_plan(with_yellows, conflicts), wishes), delays)
  var controller = Controller.new(plan, 3), ticks_at_red = List.filled(times.size, 0)
  var asked_at: List<Seconds?> = List.filled(times.size, none)
  for readings in ticks_of(periods, times.size) {
    were_red = List.filled_by(times.size, movement => controller.signals.aspect(movement) == :red)
    controller.decide(readings)
    for movement, reading in readings {
      delay = plan.timings[movement].call_delay else continue
      is_waiting = reading.is_occupied and were_red[movement]
      ticks_at_red[movement] = if is_waiting { ticks_at_red[movement] + 1 } else { 0 }
      if controller.signals.is_open(movement) {
        asked_at[movement] = none
      } else if reading.has_fault or ticks_at_red[movement] > delay.units {
        asked_at[movement] = asked_at[movement] else controller.signals.now
      }

      expect controller.demands[movement].requested_at == asked_at[movement]
    }

    controller.advance()
  }
}

// This looks at the record until the turn first passes. One movement's detectors report at a time,
// since a busy junction would leave the first stage at once.
test "in a run's first turn, those with a call_delay go with whoever is first, and others if they ask" (
  times: AnyTimes,
  conflicts: List<(u8, u8, Brief, Brief)>,
  wishes: Wishes,
  delays: CallDelays,
  reports: List<(u8, Reading, Tenths)>,
) {
  plan = with_any_delays(with_any_stages(any_plan(times, conflicts), wishes), delays)
  stages = plan.stages()
  var controller = Controller.new(plan, 3), has_reported = List.filled(times.size, false)
  for (pick, reading, tenths) in reports {
    var readings = List.filled(times.size, Reading {})
    readings[Int(pick) % times.size] = reading
    if reading != Reading {} { has_reported[Int(pick) % times.size] = true }
    for _ in 0..tenths {
      controller.decide(readings)
      if controller.stage != 0 { return }

      has_begun = not controller.signals.greens.is_empty()
      expect not has_begun or has_reported.has(true)
      for movement, timing in plan.timings {
        has_gone = controller.signals.latest_green(movement) is not none
        if timing.call_delay is none {
          expect not has_gone or has_reported[movement]
        } else {
          expect has_gone == (has_begun and stages[movement].has(0))
        }
      }

      controller.advance()
    }
  }
}
