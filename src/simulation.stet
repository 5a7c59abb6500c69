// One run: the traffic and the controller take turns, a tick at a time.
import random
import ./controller { Controller, Reading }
import ./crossing { Crossing }
import ./junction { Junction, Placement }
import ./lane { Lane }
import ./plan { Kind }
import ./seconds { Interval, Seconds, to_float }
import ./signals { Aspect, Reason, Signals }

// What's being tried. The controller treats all of a movement's detectors alike when one fails, so
// `failed` only names the movement.
pub data Trial { placement: Placement, extension: Interval, failed: Size? = none }

// What all the trials of a comparison share.
pub data Conditions { duration: Seconds, seed: Int }

// How one movement's traffic fared.
pub data Tally {
  kind: Kind,
  arrived: Int,
  unfinished: Int,  // Those still on the road, or waiting, when the run stopped.
  delay: F64,
  trapped: Map<Seconds, Int> = Map(),  // By the moment when the yellow began.
}

pub data Outcome { signals: Signals, tallies: List<Tally> }

type Stream = lane(Lane) | crossing(Crossing)

pub fn simulate_trial(junction: Junction, trial: Trial, conditions: Conditions) -> Outcome {
  claim identical(result.signals.plan, junction.plan)
  claim every green in result.signals.greens { green.ending is not none }

  var controller = Controller.new(junction.plan, trial.extension)
  var streams = new_streams(junction, trial.placement, conditions.seed)
  var readings = List.filled(streams.size, Reading {})
  while controller.signals.now < conditions.duration {
    if trial.failed is some(movement) { readings[movement] = Reading { has_fault: true } }
    controller.decide(readings)
    for movement, edit stream in streams {
      readings[movement] = stream.step(controller.signals.aspect(movement), controller.signals.now)
    }

    controller.advance()
  }

  Outcome { signals: controller.finish(), tallies: streams.map(stream => stream.tally()) }
}

// Each movement has its own random numbers, so its traffic is the same in every trial.
fn new_streams(junction: Junction, placement: Placement, seed: Int) -> List<Stream> {
  List.filled_by(junction.movements.size, movement => {
    rng = random.stream(seed, movement)
    match junction.movements[movement].traffic {
      :vehicles(road) => Stream.lane(Lane.new(road, placement.detectors[movement], rng))
      :pedestrians(footpath) => Stream.crossing(Crossing.new(footpath, rng))
    }
  })
}

fn Stream.step(edit self, aspect: Aspect, now: Seconds) -> Reading {
  match edit self {
    :lane(lane) => lane.step(aspect, now)
    :crossing(crossing) => crossing.step(aspect, now)
  }
}

fn Stream.tally(self) -> Tally {
  match self {
    :lane(lane) => Tally {
      kind: :approach,
      arrived: lane.arrived,
      unfinished: lane.arrived - lane.departed,
      delay: lane.delay,
      trapped: lane.trapped,
    }
    :crossing(crossing) => Tally {
      kind: :crossing,
      arrived: crossing.arrived,
      unfinished: crossing.waiting,
      delay: to_float(crossing.delay),
    }
  }
}

pub fn Tally.trapped_count(self) -> Int { @trapped.values().sum() }

// Returns the delay for each one who arrived at these movements, or none if nobody did.
pub fn mean_delay(tallies: [Tally]) -> Seconds? {
  arrived = tallies.sum(tally => tally.arrived)
  if arrived == 0 { return none }
  mean = tallies.sum(tally => tally.delay) / F64(arrived)
  Seconds.from_float(mean, :half_up) else panic("nobody is delayed for longer than the run")
}
