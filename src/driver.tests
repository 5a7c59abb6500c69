// At 20 m/s, this driver needs 20 m to react and 80 m to brake.
const steady = Driver { cruising_speed: 20.0, reaction: 1.0, braking: 2.5, heeds_flashing: false }
const usual = Deadlines { yellow: 4.0, clearance: 7.0, junction_width: 20.0 }

// Says whether they're trapped with nobody ahead of them.
fn Driver.is_trapped_alone(self, distance: F64, speed: F64, deadlines: Deadlines) -> Bool {
  outlook = Outlook {
    at_red: distance - @reach(speed, deadlines.yellow),
    at_clearance: deadlines.clearance.map(time => distance - @reach(speed, time)),
  }

  @is_trapped(distance, speed, outlook, deadlines.junction_width)
}

test "the trap lies between reaching the line on yellow and stopping comfortably" {
  expect not steady.is_trapped_alone(each(0.0, 79.9, 80.0, 100.0, 100.1, 400.0), 20.0, usual)
  expect steady.is_trapped_alone(each(80.1, 90.0, 99.9), 20.0, usual)
}

test "a junction that's too wide for its clearance time lengthens the trap" {
  // 7 s covers 140 m, of which the junction takes 75 m and the vehicle 5 m.
  wide = Deadlines { ..usual, junction_width: 75.0 }
  expect not steady.is_trapped_alone(60.0, 20.0, wide)
  expect steady.is_trapped_alone(60.1, 20.0, wide)
  expect not steady.is_trapped_alone(60.1, 20.0, Deadlines { ..wide, clearance: none })
}

test "a long enough yellow traps nobody" {
  expect not steady.is_trapped_alone(F64(each(0..200)), 20.0, Deadlines { ..usual, yellow: 5.0 })
}

test "someone who's pulling away from a queue isn't trapped" {
  expect not steady.is_trapped_alone(each(0.0, 0.5, 3.0), each(0.0, 1.0, 4.0), usual)
}

const instant = 0.001

// Returns how far they go before they stand still, an instant at a time.
fn brake(driver: Driver, from_speed: F64) -> F64 {
  var speed = from_speed, covered = from_speed * driver.reaction
  while speed > 0.0 {
    covered += speed * instant
    speed -= driver.braking * instant
  }

  covered
}

// Returns how far they go in this time, an instant at a time.
fn drive_on(driver: Driver, from_speed: F64, tenths: Int) -> F64 {
  var speed = from_speed, covered = 0.0
  for _ in 0..tenths * 100 {
    covered += speed * instant
    speed = min(speed + 2.0 * instant, driver.cruising_speed)
  }

  covered
}

// This acts out both choices, where the code and its claim use formulas.
test "a driver is trapped just where braking overshoots the line and driving on is too late" {
  var rng = random.new(each(0..60))
  driver = Population {
    speed: Spread { low: 2.0, high: 55.0 },
    reaction: Spread { low: 0.2, high: 5.0 },
    braking: Spread { low: 0.5, high: 10.0 },
    heeding_share: 0.0,
  }.draw(edit rng)

  speed = driver.cruising_speed * min(1.0, 1.5 * rng.float())
  yellow = rng.between(1, 60)
  clearance = yellow + rng.between(0, 60)
  deadlines = Deadlines {
    yellow: F64(yellow) / 10.0,
    clearance: F64(clearance) / 10.0,
    junction_width: 60.0 * rng.float(),
  }

  stops_from = brake(driver, speed)
  clears_from = min(
    drive_on(driver, speed, yellow),
    drive_on(driver, speed, clearance) - deadlines.junction_width - 5.0,
  )

  // Acting them out is good to 0.1 m, so these are the nearest distances that it can settle.
  for distance in [clears_from - 0.1, clears_from + 0.1, stops_from - 0.1, stops_from + 0.1] {
    expect driver.is_trapped_alone(distance, speed, deadlines)
      == (clears_from < distance < stops_from)
  }
}

test "reach allows for speeding up, as far as the cruising speed" {
  expect steady.reach(0.0, 3.0) == 9.0
  expect steady.reach(16.0, 5.0) == 36.0 + 60.0
  expect steady.reach(20.0, 5.0) == 100.0
}

test "a safe speed leaves just enough room" {
  expect steady.stopping_speed(100.0) == 20.0
  expect steady.stopping_speed(0.0) == 0.0
  expect steady.following_speed(30.0, 20.0) == 20.0  // That's 1.5 s behind.
}

test "drivers vary across the whole of their spreads, and no further" {
  population = Population {
    speed: Spread { low: 10.0, high: 20.0 },
    reaction: Spread { low: 0.5, high: 1.5 },
    braking: Spread { low: 3.0, high: 3.0 },
    heeding_share: 0.25,
  }

  var rng = random.new(1), drivers = List<Driver>()
  for _ in 0..4000 { drivers.push(population.draw(edit rng)) }

  expect drivers.all(d => 10.0 <= d.cruising_speed <= 20.0 and 0.5 <= d.reaction <= 1.5)
  expect drivers.all(d => d.braking == 3.0)
  expect drivers.any(d => d.reaction < 0.6) and drivers.any(d => d.reaction > 1.4)
  expect 1900 < drivers.count(d => d.cruising_speed < 15.0) < 2100
  expect 900 < drivers.count(d => d.heeds_flashing) < 1100
}
