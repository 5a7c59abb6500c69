import ./driver { Deadlines, Population, Spread }
import ./junction { Movement }
import ./plan { Plan, Timing }
import ./sample_plans { east, north, t_junction, walk, west }
import ./traffic { Footpath, Road }

// Everyone drives at 20 m/s and needs 100 m to stop, so a yellow of 3 s traps them from 60 m to
// there.
fn road(name: Str, per_hour: F64, flashing: Interval) -> Movement {
  drivers = Population {
    speed: Spread { low: 20.0, high: 20.0 },
    reaction: Spread { low: 1.0, high: 1.0 },
    braking: Spread { low: 2.5, high: 2.5 },
    heeding_share: 0.0,
  }

  deadlines = Deadlines { yellow: 3.0, clearance: 5.0, junction_width: 10.0 }
  traffic = Road { length: 400.0, per_hour, drivers, flashing: to_float(flashing), deadlines }
  Movement { name, traffic: :vehicles(traffic) }
}

fn sample(flashing: Interval = 4) -> Junction {
  timings = t_junction().timings.map(timing => Timing { ..timing, flashing })
  Junction {
    plan: Plan { ..t_junction(), timings },
    movements: [
      road("east", 300.0, flashing),
      road("west", 200.0, flashing),
      road("north", 100.0, flashing),
      Movement {
        name: "walk",
        traffic: :pedestrians(Footpath { per_hour: 30.0, requests_at: [] }),
      },
    ],
    placements: [],
    extensions: [],
  }
}

fn trial(detectors: List<F64>, extension: Interval, failed: Size? = none) -> Trial {
  placement = Placement { name: "test", detectors: [detectors, detectors, detectors, []] }
  Trial { placement, extension, failed }
}

const half_hour = Conditions { duration: 1800, seed: 1 }

// Counts the drivers who were trapped by greens that ended for this reason.
fn Outcome.trapped_by(self, reason: Reason) -> Int {
  @signals.greens.sum(green => {
    ending = green.ending else panic("every green has ended")
    if ending.reason == reason { @tallies[green.movement].trapped.get(ending.at) else 0 } else { 0 }
  })
}

test "a detector that's placed for the flashing green protects drivers, and a nearer one doesn't" {
  // The decision comes 4 s before yellow, when the trap is 140 m to 180 m out.
  far = simulate_trial(sample(), trial([185.0], 2.5), half_hour)
  near = simulate_trial(sample(), trial([105.0], 2.5), half_hour)
  expect far.trapped_by(:gap) == 0
  expect near.trapped_by(:gap) > 5
}

test "with no flashing, it's the nearer detector that protects them" {
  far = simulate_trial(sample(0), trial([185.0], 2.5), half_hour)
  near = simulate_trial(sample(0), trial([105.0], 2.5), half_hour)
  expect far.trapped_by(:gap) > 5
  expect near.trapped_by(:gap) == 0
}

test "drivers see each yellow begin at the moment that's recorded" {
  outcome = simulate_trial(sample(each(0, 4)), trial([], 2), half_hour)
  for movement in [east, west, north] {
    recorded = outcome.signals.greens
      .filter_map(green => if green.movement == movement { green.ending?.at } else { none })
      .filter(at => at < half_hour.duration)
    expect outcome.tallies[movement].trapped.keys() == recorded
  }
}

test "every trial meets the same traffic, and another seed doesn't" {
  arrivals = simulate_trial(sample(), trial([], 1), half_hour).tallies.map(tally => tally.arrived)
  other = simulate_trial(sample(), trial([185.0, 60.0], 5, north), half_hour)
  expect other.tallies.map(tally => tally.arrived) == arrivals

  reseeded = simulate_trial(sample(), trial([], 1), Conditions { ..half_hour, seed: 2 })
  expect reseeded.tallies.map(tally => tally.arrived) != arrivals
}

test "everyone is still served when a detector has failed" {
  failed = each(east, west, north, walk)
  outcome = simulate_trial(sample(), trial([185.0], 2.5, failed), half_hour)
  for tally in outcome.tallies {
    expect tally.arrived > 5 and tally.unfinished < 12 and tally.delay / F64(tally.arrived) < 40.0
  }

  for green in outcome.signals.greens {
    if green.ending?.reason is some(reason) and reason != :end_of_run {
      expect (reason == :detector_fault) == (green.movement == failed and failed != walk)
    }
  }
}

test "a mean delay counts everyone once, however busy their movement" {
  busy = Tally { kind: :approach, arrived: 90, unfinished: 0, delay: 900.0 }
  quiet = Tally { kind: :approach, arrived: 10, unfinished: 5, delay: 306.0 }
  expect mean_delay([busy, quiet]) == 12.1
  expect mean_delay([Tally { ..quiet, arrived: 0, delay: 0.0 }]) is none
}

test "a mean delay has no upper limit" (minutes: u16) {
  jammed = Tally { kind: :approach, arrived: 4, unfinished: 4, delay: 240.0 * F64(minutes) }
  expect mean_delay([jammed]) == Seconds.units(600 * Int(minutes))
}
