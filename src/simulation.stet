// One run: the traffic and the controller take turns, a tick at a time.
import random
import ./controller { Controller, wait_for_green }
import ./crossing { Crossing }
import ./junction { Junction, Placement }
import ./lane { Lane, arrival_seed }
import ./plan { Kind }
import ./reading { Reading }
import ./seconds { Interval, Seconds, to_float }
import ./signals { Aspect, Reason, Signals }
import ./traffic { Traffic, arrivals }

// What's being tried. The controller treats all of a movement's detectors alike when one fails, so
// `failed` only names the movement.
pub data Trial { placement: Placement, extension: Interval, failed: Size? = none }

// What all the trials of a comparison share.
pub data Conditions { duration: Seconds, seed: Int }

// How one movement's traffic fared.
pub data Tally {
  kind: Kind,
  arrived: Int,
  unfinished: Int,  // Those still on the road, or waiting, when the run stopped.
  delay: F64,
  trapped: Map<Seconds, Int> = Map(),  // By the moment when the yellow began.
}

pub data Outcome { signals: Signals, tallies: List<Tally> }

type Stream = lane(Lane) | crossing(Crossing)

// How many come to a movement in this many ticks.
spec fn expected_arrivals(traffic: Traffic, seed: random.Rng, ticks: Int) -> Int {
  match traffic {
    :vehicles(road) => arrivals(arrival_seed(seed), road.per_hour, ticks).count
    :pedestrians(footpath) => footpath.arrivals_in(seed, ticks)
  }
}

// Says whether the stream has carried this traffic for this many ticks. A Lane's and a Crossing's
// own claims then say who has come, and when.
spec fn Stream.carries(self, traffic: Traffic, seed: random.Rng, ticks: Int) -> Bool {
  match self {
    :lane(lane) => traffic is :vehicles(road)
      and identical(lane.road, road)
      and identical(lane.seed, seed)
      and lane.ticks.count == ticks
    :crossing(crossing) => traffic is :pedestrians(footpath)
      and identical(crossing.footpath, footpath)
      and identical(crossing.seed, seed)
      and crossing.ticks.count == ticks
  }
}

pub fn simulate_trial(junction: Junction, trial: Trial, conditions: Conditions) -> Outcome {
  claim identical(result.signals.plan, junction.plan)
  claim every green in result.signals.greens { green.ending is not none }

  // At every moment until near the end, a failed detector's movement is green or soon will be.
  claim if trial.failed is some(movement) and junction.plan.stages() returns stages {
    wait = wait_for_green(junction.plan, stages, movement)
    result.signals.serves_until(movement, conditions.duration.units - wait, wait)
  }

  // The trial has no say in the traffic.
  claim result.tallies.size == junction.movements.size
  claim every at, movement in junction.movements {
    seed = random.stream(conditions.seed, at)
    result.tallies[at].arrived
      == expected_arrivals(movement.traffic, seed, max(conditions.duration.units, 0))
  }

  // What's tried is the trial's own extension time, and each approach's own detectors.
  claim before Controller.new(_, extension) { extension == trial.extension }
  claim before new_streams(_, placement, _) { identical(placement, trial.placement) }

  // Only the trial's own failed detector ever reports a fault.
  claim before Controller.decide(_, given) {
    every movement, reading in given { reading.has_fault == (trial.failed == movement) }
  }

  var controller = Controller.new(junction.plan, trial.extension)
  var streams = new_streams(junction, trial.placement, conditions.seed)
  var readings = List.filled(streams.size, Reading {})
  while controller.signals.now < conditions.duration {
    invariant 0 <= controller.signals.now <= max(conditions.duration, 0)
    invariant if trial.failed is some(movement) { controller.has_served(movement) }
    invariant every reading in readings { not reading.has_fault }
    invariant every at, stream in streams {
      stream.carries(
        junction.movements[at].traffic,
        random.stream(conditions.seed, at),
        controller.signals.now.units,
      )
    }

    if trial.failed is some(movement) { readings[movement] = Reading { has_fault: true } }
    controller.decide(readings)
    for movement, edit stream in streams {
      invariant every at, reading in readings {
        not reading.has_fault or (at >= movement and trial.failed == at)
      }

      invariant every at, each in streams {
        ticks = controller.signals.now.units + if at < movement { 1 } else { 0 }
        each.carries(junction.movements[at].traffic, random.stream(conditions.seed, at), ticks)
      }

      readings[movement] = stream.step(controller.signals.aspect(movement), controller.signals.now)
    }

    spec stepped = controller.signals.now.units + 1
    controller.advance()
    prove controller.signals.now.units == stepped
  }

  Outcome { signals: controller.finish(), tallies: streams.map(stream => stream.tally()) }
}

// Each movement has its own random numbers, so its traffic is the same in every trial.
fn new_streams(junction: Junction, placement: Placement, seed: Int) -> List<Stream> {
  claim result.size == junction.movements.size
  claim every at, stream in result {
    stream.carries(junction.movements[at].traffic, random.stream(seed, at), 0)
  }

  claim every at, stream in result {
    if stream is :lane(lane) { identical(lane.detectors, placement.detectors[at]) }
  }

  List.filled_by(junction.movements.size, movement => {
    rng = random.stream(seed, movement)
    match junction.movements[movement].traffic {
      :vehicles(road) => Stream.lane(Lane.new(road, placement.detectors[movement], rng))
      :pedestrians(footpath) => Stream.crossing(Crossing.new(footpath, rng))
    }
  })
}

fn Stream.step(edit self, aspect: Aspect, now: Seconds) -> Reading {
  proved require if self is :crossing(crossing) { crossing.ticks.count == now.units }
  claim not result.has_fault

  match edit self {
    :lane(lane) => lane.step(aspect, now)
    :crossing(crossing) => crossing.step(aspect, now)
  }
}

fn Stream.tally(self) -> Tally {
  claim match self {
    :lane(lane) => result.kind == :approach
      and result.arrived == expected_arrivals(:vehicles(lane.road), lane.seed, lane.ticks.count)
      and result.unfinished == lane.arrived - lane.departed
      and identical(result.delay, lane.delay)
      and identical(result.trapped, lane.trapped)
    :crossing(crossing) => result.kind == :crossing
      and result.arrived == crossing.footpath.arrivals_in(crossing.seed, crossing.ticks.count)
      and result.unfinished == crossing.waiting
      and identical(result.delay, F64(crossing.delay.units) / 10.0)
  }

  match self {
    :lane(lane) => Tally {
      kind: :approach,
      arrived: lane.arrived,
      unfinished: lane.arrived - lane.departed,
      delay: lane.delay,
      trapped: lane.trapped,
    }
    :crossing(crossing) => Tally {
      kind: :crossing,
      arrived: crossing.arrived,
      unfinished: crossing.waiting,
      delay: to_float(crossing.delay),
    }
  }
}

pub fn Tally.trapped_count(self) -> Int { @trapped.values().sum() }

// Returns the delay for each one who arrived at these movements, or none if nobody did.
pub fn mean_delay(tallies: [Tally]) -> Seconds? {
  arrived = tallies.sum(tally => tally.arrived)
  if arrived == 0 { return none }
  mean = tallies.sum(tally => tally.delay) / F64(arrived)
  Seconds.from_float(mean, :half_up) else panic("nobody is delayed for longer than the run")
}
