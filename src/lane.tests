import ./driver { Population, Spread }
import ./sample_times { Brief, Tenths }

const steady = Driver { cruising_speed: 20.0, reaction: 1.0, braking: 2.5, heeds_flashing: false }

const main_road = Road {
  length: 400.0,
  per_hour: 900.0,
  drivers: Population {
    speed: Spread { low: 12.0, high: 25.0 },
    reaction: Spread { low: 0.7, high: 1.5 },
    braking: Spread { low: 2.5, high: 3.5 },
    heeding_share: 0.5,
  },
  flashing: 4.0,
  deadlines: Deadlines { yellow: 4.0, clearance: 7.0, junction_width: 20.0 },
}

// These are the widest spreads that a junction's file may give.
const anyone = Population {
  speed: Spread { low: 5.0 / 3.6, high: 200.0 / 3.6 },
  reaction: Spread { low: 0.2, high: 5.0 },
  braking: Spread { low: 0.5, high: 10.0 },
  heeding_share: 0.5,
}

// An empty road, apart from one driver who's cruising at this distance.
fn lone(driver: Driver, distance: F64, detectors: List<F64> = []) -> Lane {
  var lane = Lane.new(Road { ..main_road, per_hour: 0.0 }, detectors, random.new(1))
  lane.vehicles.push_back(Vehicle { driver, distance, speed: driver.cruising_speed })
  lane.arrived = 1
  lane
}

fn Lane.show(edit self, aspect: Aspect, from: Seconds, to: Seconds) -> List<Reading> {
  var readings = List<Reading>(), now = from
  while now < to {
    readings.push(@step(aspect, now))
    now += tick
  }

  readings
}

test "a vehicle gives each detector one pulse, and loses no time at a green" {
  var lane = lone(steady, 201.0, [100.0, 40.0])
  readings = lane.show(:green, 0, 30)
  expect readings.count(reading => reading.has_pulse) == 2
  expect readings[50].has_pulse and readings[80].has_pulse
  expect readings.find_where(reading => reading.is_occupied) == 96
  expect readings.count(reading => reading.is_occupied) == 6
  expect lane.departed == 1 and lane.delay == 0.0
}

test "each of any number of detectors sends a pulse, in whatever order they're listed" (
  positions: List<u8>,
) {
  // The vehicle covers 2 m in a tick.
  var lane = lone(steady, 300.5, positions.map(meters => F64(meters)))
  for tenths, reading in lane.show(:green, 0, 20) {
    expect reading.has_pulse == positions.any(meters => (300 - Int(meters)) / 2 == tenths)
  }
}

test "a vehicle waits on the loop at a red, and moves off after its driver's reaction time" {
  var lane = lone(steady, 200.0)
  expect lane.show(:red, 0, 60).last()?.is_occupied == true
  _ = lane.show(:green, 60, 61)
  expect lane.vehicles[0].speed == 0.0 and 0.0 <= lane.vehicles[0].distance < 0.1

  // It would have passed the line after 10 s, and getting back to 20 m/s loses another 5 s.
  _ = lane.show(:green, 61, 90)
  expect lane.departed == 1 and (lane.delay - 56.0).abs() < 0.1
}

test "a driver who's still reacting to the green doesn't begin again when it flashes" {
  var lane = lone(Driver { ..steady, reaction: 2.5 }, 200.0)
  _ = lane.show(:red, 0, 90) + lane.show(:green, 90, 92) + lane.show(:flashing_green, 92, 94)
  expect lane.vehicles[0].distance < 0.0
}

// This judges by what the vehicle goes on to do, and not by the formulas.
test "a driver counts as trapped just when they go on to run the red" {
  var lane = lone(steady, F64(each(-10..130)) + 0.5)
  _ = lane.show(:yellow, 0, 4)
  was_short_of_the_line = lane.vehicles[0].distance > 0.0

  var hardest_braking = 0.0
  for tenths in 40..300 {
    before = lane.vehicles.first()?.speed else break
    _ = lane.step(:red, Seconds.units(tenths))
    after = lane.vehicles.first()?.speed else break
    hardest_braking = max(hardest_braking, (before - after) / step_time)
  }

  ran_the_red = was_short_of_the_line and lane.departed == 1
  expect lane.trapped.values() == [if ran_the_red { 1 } else { 0 }]
  expect hardest_braking <= steady.braking
}

test "a yellow counts all of the drivers that it traps" {
  // With a yellow of 1 s, the trap is from 20 m to 100 m out.
  var lane = lone(steady, 15.0)
  lane.road.deadlines.yellow = 1.0
  for distance in [55.0, 95.0, 135.0] {
    lane.vehicles.push_back(Vehicle { driver: steady, distance, speed: 20.0 })
    lane.arrived += 1
  }

  _ = lane.show(:yellow, 0, 1) + lane.show(:red, 1, 60)
  expect lane.trapped.values() == [2]
  expect lane.departed == 3
}

// The second driver would cover 96 m of free road during the yellow, and covers 80 m behind the
// first. From 90 m they run the red, and from 70 m they're late out of a wide junction.
test "a driver who's held up by a slower one is trapped too" {
  (distance, junction_width) = each((90.0, 20.0), (70.0, 75.0))
  var lane = lone(steady, distance - 37.0)
  lane.road.deadlines.junction_width = junction_width
  hasty = Driver { ..steady, cruising_speed: 28.0 }
  lane.vehicles.push_back(Vehicle { driver: hasty, distance, speed: 20.0 })
  lane.arrived += 1

  _ = lane.show(:yellow, 0, 4)
  ran_the_red = lane.vehicles[1].distance > 0.0
  _ = lane.show(:red, 4, 7)
  is_still_inside = lane.vehicles[1].distance > -junction_width - vehicle_length
  expect not lane.vehicles[1].is_stopping and (ran_the_red or is_still_inside)
  expect lane.trapped.values() == [1]
}

// The clearance of 7 s covers 140 m, and the vehicle's rear is out 155 m past the line.
test "a driver who's over the line is trapped just if they won't be out in time" {
  distance = each(-149.0, -20.0, -15.1, -14.9, -9.0, -0.1, 0.0)
  has_conflict = each(true, false)
  var lane = lone(steady, distance)
  lane.road.deadlines.junction_width = 150.0
  if not has_conflict { lane.road.deadlines.clearance = none }
  _ = lane.step(:yellow, 0)
  expect lane.trapped.values() == [if has_conflict and distance > -15.0 { 1 } else { 0 }]
}

test "however wide the junction, a driver is followed only to 150 m past the line" {
  (distance, trapped) = each((-147.9, 1), (-148.1, 0))
  var lane = lone(steady, distance)
  lane.road.deadlines.junction_width = 2000.0
  _ = lane.step(:green, 0)  // This takes them 2 m further.
  _ = lane.step(:yellow, 0.1)
  expect lane.trapped.values() == [trapped]
}

test "heeding the flashing green keeps a driver out of the trap" {
  heeds_flashing = each(false, true)
  var lane = lone(Driver { ..steady, heeds_flashing }, 170.0)
  _ = lane.show(:flashing_green, 0, 4) + lane.show(:yellow, 4, 8) + lane.show(:red, 8, 40)
  expect lane.trapped.get(4) == if heeds_flashing { 0 } else { 1 }
  expect lane.departed == if heeds_flashing { 0 } else { 1 }
}

test "a queue leaves at about one vehicle in two seconds" {
  var lane = Lane.new(Road { ..main_road, per_hour: 3600.0 }, [], random.new(1))
  _ = lane.show(:red, 0, 120) + lane.show(:green, 120, 180) + lane.show(:red, 180, 220)
  expect 27 <= lane.departed <= 40
}

test "vehicles that can't get onto the road are delayed too" {
  var lane = Lane.new(Road { ..main_road, per_hour: 3600.0 }, [], random.new(1))
  _ = lane.show(:red, 0, 300)
  waiting = lane.arrived
  delay = lane.delay
  expect lane.backlog > 200

  _ = lane.step(:red, 300)
  expect F64(waiting) - 0.001 < (lane.delay - delay) / step_time < F64(lane.arrived) + 0.001
}

// When each vehicle came, and the drivers in the order that they got onto the road.
data Visitors { moments: List<Seconds> = [], drivers: List<Driver> = [] }

// Runs a busy lane for 10 minutes, with a red until this moment and a green after it.
fn visitors(detectors: List<F64>, red_until: Seconds) -> Visitors {
  var lane = Lane.new(main_road, detectors, random.new(7)), seen = Visitors {}
  for tenths in 0..6000 {
    now = Seconds.units(tenths)
    _ = lane.step(if now < red_until { :red } else { :green }, now)
    if lane.arrived > seen.moments.size { seen.moments.push(now) }
    if lane.arrived - lane.backlog > seen.drivers.size {
      seen.drivers.push(lane.vehicles[lane.vehicles.size - 1].driver)
    }
  }

  seen
}

test "the same drivers come at the same moments, however long the backlog gets" {
  free = visitors([], 0)
  jammed = visitors([100.0], 400)
  expect jammed.moments == free.moments and 120 < free.moments.size < 180
  expect jammed.drivers.size > 100 and jammed.drivers == free.drivers[..jammed.drivers.size]
}

test "everyone in a long queue is delayed, on the road or not" {
  var lane = Lane.new(Road { ..main_road, per_hour: 3600.0, length: 2050.0 }, [], random.new(1))
  _ = lane.show(:red, 0, 1200)
  delay = lane.delay
  expect lane.vehicles.size > 280 and lane.backlog > 800  // Each takes a little over 7 m.

  _ = lane.step(:red, 1200)
  expect ((lane.delay - delay) / step_time - F64(lane.arrived)).abs() < 0.001
}

// The lane adds up delay from speeds. This works it out from when each came and how far they got.
test "under any signals, the delay is everyone's time less the time that their distance needed" (
  seed: u8,
  spells: List<(Aspect, Tenths)>,
) {
  // The road is short, so that a backlog soon forms.
  road = Road { ..main_road, per_hour: 3600.0, length: 60.0 }
  var lane = Lane.new(road, [], random.new(seed)), now: Seconds = 0
  var time_taken = 0.0, time_needed_by_departed = 0.0
  for (aspect, tenths) in spells
      + [(:red, 200), (:red, 200), (:red, 200), (:green, 200), (:green, 200)] {
    for _ in 0..tenths {
      departed = lane.departed
      front_speed = lane.vehicles.first()?.driver.cruising_speed else 0.0
      _ = lane.step(aspect, now)
      now += tick
      time_taken += F64(lane.arrived - departed) / 10.0
      if lane.departed > departed { time_needed_by_departed += (60.0 + 150.0) / front_speed }
    }

    var time_needed = time_needed_by_departed
    for vehicle in lane.vehicles {
      time_needed += (60.0 - vehicle.distance) / vehicle.driver.cruising_speed
    }

    // Each one who departed went up to a tick's travel beyond the 150 m.
    expect -0.001 < time_taken - time_needed - lane.delay < F64(lane.departed) / 10.0 + 0.001
  }

  expect lane.departed > 0
}

test "under any signals, vehicles keep apart and never reverse" (
  seed: u8,
  spells: List<(Aspect, Tenths)>,
) {
  road = Road { ..main_road, per_hour: 3600.0, length: 60.0, drivers: anyone }
  var lane = Lane.new(road, [], random.new(seed)), now: Seconds = 0
  for (aspect, tenths) in spells {
    for _ in 0..tenths {
      _ = lane.step(aspect, now)
      now += tick
      for at, vehicle in lane.vehicles {
        expect 0.0 <= vehicle.speed <= vehicle.driver.cruising_speed
        expect at == 0 or vehicle.distance - lane.vehicles[at - 1].distance > vehicle_length
        expect not vehicle.is_stopping or vehicle.distance >= 0.0
      }
    }
  }
}

// Returns the numbers of the vehicles that pass this test. The first to arrive is number 0.
fn Lane.numbers_where(self, is_wanted: fn(Vehicle) -> Bool) -> Set<Int> {
  var numbers = Set<Int>()
  for at, vehicle in @vehicles {
    if is_wanted(vehicle) { numbers.add(@departed + at) }
  }

  numbers
}

type Width = Int where 0 <= it <= 100

// This judges by what the vehicles go on to do, whatever is ahead of them.
test "in any traffic, a yellow traps just those who can't stop and then don't clear" (
  seed: u8,
  is_anyone: Bool,
  flashing: Brief,
  extra_yellow: Brief,
  all_red: Brief,
  width: Width,
) {
  yellow = tick + extra_yellow
  road = Road {
    ..main_road,
    drivers: if is_anyone { anyone } else { main_road.drivers },
    flashing: to_float(flashing),
    deadlines: Deadlines {
      yellow: to_float(yellow),
      clearance: to_float(yellow + all_red),
      junction_width: F64(width),
    },
  }

  var lane = Lane.new(road, [], random.new(seed)), start: Seconds = 0
  for _ in 0..10 {
    end = start + 40
    _ = lane.show(:green, start, end - flashing) + lane.show(:flashing_green, end - flashing, end)
    cannot_stop = lane.numbers_where(vehicle => {
      is_over_the_line = vehicle.distance < 0.0
      is_over_the_line
        or (not vehicle.is_stopping
          and not vehicle.driver.can_stop(vehicle.distance, vehicle.speed))
    })

    _ = lane.show(:yellow, end, end + yellow)
    short_of_the_line = lane.numbers_where(vehicle => vehicle.distance > 0.0)
    start = end + yellow + all_red
    _ = lane.show(:red, end + yellow, start)
    not_out = lane.numbers_where(vehicle => vehicle.distance > -F64(width) - vehicle_length)
    late = cannot_stop.intersection(short_of_the_line.union(not_out))

    // Someone who's slowed by the vehicle ahead may find that they can stop after all. Then we
    // don't see how they, or those behind them, would have fared by driving on.
    stopping = lane.numbers_where(vehicle => vehicle.is_stopping)
    first_to_relent = cannot_stop.intersection(stopping).keys().min() else lane.arrived
    seen_late = late.count(number => number < first_to_relent)
    expect lane.trapped.get(end) is some(trapped) and seen_late <= trapped <= late.size
  }
}

type Reaction = Int where 2 <= it <= 50

test "whoever is first in a queue moves off one reaction into a green, however much of it flashes" (
  reaction: Reaction,
  heeds_flashing: Bool,
  steady_tenths: Tenths,
  red_yellow: Brief,
) {
  var lane = lone(Driver { ..steady, reaction: F64(reaction) / 10.0, heeds_flashing }, 200.0)
  _ = lane.show(:red, 0, 200 - red_yellow) + lane.show(:red_yellow, 200 - red_yellow, 200)

  // The green outlasts their reaction by at least a second.
  flashing_tenths = max(reaction + 10 - steady_tenths, 0)
  lane.road.flashing = F64(flashing_tenths) / 10.0
  for tenths in 0..reaction + 10 {
    aspect: Aspect = if tenths < steady_tenths { :green } else { :flashing_green }
    _ = lane.step(aspect, 200 + Seconds.units(tenths))
    expect (lane.vehicles[0].speed > 0.0) == (tenths >= reaction)
  }

  expect lane.vehicles[0].distance < 0.0
}

// whole_junction.tests can't see a lane's vehicles, so it asks these.
pub fn numbers_standing_at_line(lane: Lane) -> Set<Int> {
  lane.numbers_where(vehicle => vehicle.speed == 0.0 and 0.0 <= vehicle.distance < 0.5)
}

pub fn numbers_before_line(lane: Lane) -> Set<Int> {
  lane.numbers_where(vehicle => vehicle.distance >= 0.0)
}

// Says whether the first vehicle before the stop line has stopped for the signal.
pub fn is_first_standing(lane: Lane) -> Bool {
  for vehicle in lane.vehicles {
    if vehicle.distance >= 0.0 { return vehicle.speed == 0.0 and vehicle.is_stopping }
  }

  false
}
