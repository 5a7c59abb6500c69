// One approach, as a single lane of vehicles that follow each other over its detectors.
import random
import ./driver {
  Deadlines, Driver, Outlook, acceleration, has_no_good_choice, has_room_to_stop, vehicle_length,
}
import ./reading { Reading }
import ./seconds { Seconds, tick, to_float }
import ./signals { Aspect }
import ./traffic { Road, Ticks, arrivals, draw_arrival, driver_at }

const step_time = to_float(tick)
const queue_spacing = vehicle_length + 2.0
const loop_length = 8.0

// Vehicles are followed this far past the stop line, so that their delay includes speeding up
// again. A yellow can't count anyone who's further on.
const run_out = 150.0

// Anything slower is a standstill. Without it, a vehicle would creep toward the line forever.
const crawl = 0.05

data Vehicle {
  driver: Driver,
  distance: F64,  // From its front to the stop line. It's negative once it's past.
  speed: F64,
  is_stopping: Bool = false,
}

pub type Lane {
  pub readonly road: Road,
  pub readonly seed: ProofOnly<random.Rng>,
  pub readonly ticks: ProofOnly<Ticks> = proof_only(Ticks { count: 0 }),
  pub readonly detectors: List<F64>,
  // Arrivals and drivers are drawn apart, so that the signals can't change who comes, or when.
  arrival_rng: random.Rng,
  driver_rng: random.Rng,
  next_driver: Driver,
  aspect: Aspect = :red,
  aspect_since: Seconds = 0,
  green_since: Seconds = 0,  // When the latest green began. Its flashing doesn't begin another.
  vehicles: Deque<Vehicle> = Deque(),  // The front one is first.
  backlog: Size = 0,  // Vehicles that have arrived, and found no room on the road yet.
  pub readonly arrived: Size = 0,
  pub readonly departed: Size = 0,
  pub readonly delay: F64 = 0.0,  // The time that all of them have lost so far, backlog included.
  pub readonly trapped: Map<Seconds, Int> = Map(),  // By the moment when the yellow began.
}
  // No vehicle is lost or made up.
  claim @arrived == @backlog + @vehicles.size + @departed

  // The signals can't change when vehicles come, or who drives them.
  claim @ticks.count >= 0
  claim identical(@arrival_rng, arrivals(arrival_seed(@seed), @road.per_hour, @ticks.count).rng)
  claim @arrived == arrivals(arrival_seed(@seed), @road.per_hour, @ticks.count).count
  claim every at, vehicle in @vehicles {
    identical(vehicle.driver, driver_at(driver_seed(@seed), @road.drivers, @departed + at).driver)
  }
  claim identical(
    @next_driver,
    driver_at(driver_seed(@seed), @road.drivers, @departed + @vehicles.size).driver,
  )
  claim identical(
    @driver_rng,
    driver_at(driver_seed(@seed), @road.drivers, @departed + @vehicles.size).rng,
  )

  claim every method { identical(@road, old @road) and identical(@seed, old @seed) }

pub spec fn arrival_seed(seed: random.Rng) -> random.Rng {
  var rng = seed
  _ = rng.next()
  rng
}

spec fn driver_seed(seed: random.Rng) -> random.Rng {
  var rng = seed
  first = rng.next()
  random.new(first)
}

pub fn Lane.new(road: Road, take detectors: List<F64>, take rng: random.Rng) -> Lane {
  claim identical(result.road, road) and identical(result.detectors, old detectors)
  claim result.trapped.is_empty()
  claim identical(result.seed, old rng) and result.ticks.count == 0

  spec seed = rng
  var driver_rng = random.new(rng.next())
  next_driver = road.drivers.draw(edit driver_rng)
  Lane { road, seed: proof_only(seed), detectors, arrival_rng: rng, driver_rng, next_driver }
}

// This holds on either side of the stop line. Whoever is over it has no room left to stop.
spec fn is_caught(vehicle: Vehicle, outlook: Outlook, junction_width: F64) -> Bool {
  not vehicle.is_stopping
    and has_no_good_choice(vehicle.driver, vehicle.distance, vehicle.speed, outlook, junction_width)
}

spec fn caught_among(vehicles: Deque<Vehicle>, outlooks: [Outlook], junction_width: F64) -> Int {
  range_list(0, vehicles.size).count(at => is_caught(vehicles[at], outlooks[at], junction_width))
}

spec fn may_be_stopping(vehicle: Vehicle) -> Bool {
  vehicle.is_stopping or has_room_to_stop(vehicle.driver, vehicle.distance, vehicle.speed)
}

// Moves everyone on by one tick under this aspect, and returns what the detectors saw.
pub fn Lane.step(edit self, aspect: Aspect, now: Seconds) -> Reading {
  claim @ticks.count == old @ticks.count + 1

  // A yellow counts every driver that it traps and nobody else, once, as it begins.
  claim @aspect == aspect
  claim if aspect == :yellow and old @aspect != :yellow {
    outlooks = look_ahead(old @vehicles, @road.deadlines)
    @trapped.get(now) == caught_among(old @vehicles, outlooks, @road.deadlines.junction_width)
      and every other: Seconds {
        other == now or @trapped.get(other) == (old @trapped).get(other)
      }
  } else {
    identical(@trapped, old @trapped)
  }

  // Those who are stopping aren't counted as trapped, so nobody may choose to unless they can.
  claim every at, vehicle in @vehicles {
    if vehicle.is_stopping and (old @vehicles).get(at + @departed - old @departed) is some(before) {
      may_be_stopping(before)
    }
  }

  if aspect != @aspect {
    @aspect = aspect
    @aspect_since = now
    if aspect == :green { @green_since = now }
    if aspect == :yellow { @trapped[now] = @count_trapped() }
  }

  @admit()
  reading = @drive(now)
  @release()
  reading
}

// Someone who has already chosen to stop, at the flashing green, has no choice left to make.
fn Lane.count_trapped(self) -> Int {
  claim result == caught_among(
    @vehicles,
    look_ahead(@vehicles, @road.deadlines),
    @road.deadlines.junction_width,
  )

  outlooks = look_ahead(@vehicles, @road.deadlines)
  width = @road.deadlines.junction_width
  var count = 0
  for at, vehicle in @vehicles {
    if not vehicle.is_stopping
        and vehicle.driver.is_trapped(vehicle.distance, vehicle.speed, outlooks[at], width) {
      count += 1
    }
  }

  count
}

// Plays out a yellow that begins now. A formula for one driver wouldn't do, since a slower vehicle
// ahead can keep them from clearing the junction.
fn look_ahead(vehicles: Deque<Vehicle>, deadlines: Deadlines) -> List<Outlook> {
  claim result.size == vehicles.size

  at_red = distances_after(vehicles, deadlines.yellow)
  at_clearance = deadlines.clearance.map(time => distances_after(vehicles, time))
  List.filled_by(vehicles.size, at => {
    Outlook { at_red: at_red[at], at_clearance: at_clearance.map(distances => distances[at]) }
  })
}

// Returns where each vehicle will be, if those who can stop now do so and the others drive on.
fn distances_after(vehicles: Deque<Vehicle>, time: F64) -> List<F64> {
  var imagined = vehicles.map(vehicle => Vehicle {
    ..vehicle,
    is_stopping: vehicle.is_stopping or vehicle.driver.can_stop(vehicle.distance, vehicle.speed),
  })

  var elapsed: Seconds = 0
  while to_float(elapsed) < time {
    var ahead: Vehicle? = none
    for edit vehicle in imagined {
      has_left = vehicle.has_left()
      vehicle.move(ahead)
      ahead = if has_left { none } else { vehicle }
    }

    elapsed += tick
  }

  imagined.map(vehicle => vehicle.distance)
}

fn Lane.admit(edit self) {
  @ticks = proof_only(Ticks { count: @ticks.count + 1 })
  if draw_arrival(edit @arrival_rng, @road.per_hour) {
    @arrived += 1
    @backlog += 1
  }

  if @backlog > 0 and @entry_speed() is some(speed) {
    @vehicles.push_back(Vehicle { driver: @next_driver, distance: @road.length, speed })
    @backlog -= 1
    @next_driver = @road.drivers.draw(edit @driver_rng)
  }

  @delay += F64(@backlog) * step_time
}

// Returns none if the next driver can't join at the speed of the traffic yet.
fn Lane.entry_speed(self) -> F64? {
  wanted = @next_driver.cruising_speed
  ahead = @vehicles.last() else return wanted
  room = @road.length - ahead.distance - queue_spacing
  if room < 0.0 { return none }
  safe = @next_driver.following_speed(room, ahead.speed)
  if safe >= min(wanted, ahead.speed) { min(wanted, safe) } else { none }
}

spec fn passes_a_detector(before: Vehicle, after: Vehicle, detectors: [F64]) -> Bool {
  any detector in detectors { after.distance < detector and detector <= before.distance }
}

fn Lane.drive(edit self, now: Seconds) -> Reading {
  claim @vehicles.size == old @vehicles.size
  claim every at, vehicle in @vehicles {
    if vehicle.is_stopping { may_be_stopping((old @vehicles)[at]) }
  }

  // Every detector sends a pulse as a vehicle passes it, and nothing else does.
  claim result.has_pulse
    == any at, vehicle in @vehicles { passes_a_detector((old @vehicles)[at], vehicle, @detectors) }

  green_age = to_float(now - @green_since)
  flashing_left = @road.flashing - to_float(now - @aspect_since)
  var reading = Reading {}, ahead: Vehicle? = none
  for at in 0..@vehicles.size {
    invariant every later in at..@vehicles.size {
      identical(@vehicles[later], (old @vehicles)[later])
    }

    edit vehicle = @vehicles[at]
    before = vehicle.distance
    vehicle.watch_signal(@aspect, green_age, flashing_left)
    vehicle.move(ahead)

    @delay += (1.0 - vehicle.speed / vehicle.driver.cruising_speed) * step_time
    if @detectors.any(detector => vehicle.distance < detector <= before) {
      reading.has_pulse = true
    }

    if -vehicle_length < vehicle.distance < loop_length { reading.is_occupied = true }
    ahead = vehicle
  }

  reading
}

fn Lane.release(edit self) {
  claim @departed >= old @departed
  claim every at, vehicle in @vehicles {
    identical(vehicle, (old @vehicles)[at + @departed - old @departed])
  }

  while @vehicles.first() is some(vehicle) and vehicle.has_left() {
    _ = @vehicles.pop_front()
    @departed += 1
  }
}

fn Vehicle.has_left(self) -> Bool { @distance < -run_out }

// A driver stops if the signal calls for it and they can do so comfortably. Otherwise they drive
// on.
fn Vehicle.watch_signal(edit self, aspect: Aspect, green_age: F64, flashing_left: F64) {
  claim if @is_stopping { may_be_stopping(old self) }

  wants_to_stop = match aspect {
    :green => false
    :flashing_green => @driver.heeds_flashing and @driver.reach(@speed, flashing_left) < @distance
    :yellow | :red | :red_yellow => true
  }

  if wants_to_stop {
    if @driver.can_stop(@distance, @speed) { @is_stopping = true }
  } else if green_age >= @driver.reaction {
    @is_stopping = false
  }
}

// The vehicle ahead has already moved.
fn Vehicle.move(edit self, ahead: Vehicle?) {
  var speed = min(@speed + acceleration * step_time, @driver.cruising_speed)
  if ahead is some(leader) {
    room = @distance - leader.distance - queue_spacing
    speed = min(speed, @driver.following_speed(room, leader.speed))
  }

  if @is_stopping { speed = min(speed, @driver.stopping_speed(@distance)) }
  @speed = if speed < crawl { 0.0 } else { speed }
  @distance -= @speed * step_time
}
