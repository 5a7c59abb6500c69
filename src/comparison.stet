// Tries every placement with every extension time, with all detectors working and then with a
// failure on each movement in turn.
import parallel
import ./junction { Junction }
import ./seconds { Interval, Seconds }
import ./simulation { Conditions, Outcome, Trial, mean_delay, simulate_trial }

// The delays are means, and are none if nobody came.
pub data Score {
  vehicles: Int,
  trapped: Int,
  vehicle_delay: Seconds?,
  pedestrian_delay: Seconds?,
  max_outs: Int,    // Greens that were ended while traffic was still extending them.
  unfinished: Int,  // Vehicles that were still on the road, or waiting, when the run stopped.
}

pub data Candidate {
  placement: Text,
  extension: Interval,
  working: Score,
  failed: List<Score>,  // For each movement, the run in which one of its detectors has failed.
}

// Returns the candidates with the fewest trapped drivers first, and among those, the least delay.
pub fn compare(junction: Junction, conditions: Conditions) -> List<Candidate> {
  working = junction.placements.flat_map(placement => {
    junction.extensions.map(extension => Trial { placement, extension })
  })

  // All of the runs go in one list, so that every core has work however few candidates there are.
  // The scores come back in that order, and so are cut into one group for each candidate.
  movements = junction.movements.size
  trials = working.flat_map(trial => with_each_failure(trial, movements))
  scores = parallel.map(trials, trial => score(simulate_trial(junction, trial, conditions)))

  var candidates = List<Candidate>()
  for at, group in scores.chunks(1 + movements).list() {
    candidates.push(Candidate {
      placement: working[at].placement.name,
      extension: working[at].extension,
      working: group[0],
      failed: copy group[1..],
    })
  }

  candidates.sorted_by(candidate => candidate.working.costs())
}

// Returns a candidate's group: the working trial, and then one with a failure on each movement.
fn with_each_failure(working: Trial, movements: Size) -> List<Trial> {
  [working] + List.filled_by(movements, movement => Trial { ..working, failed: movement })
}

fn score(outcome: Outcome) -> Score {
  // Every driver whom any yellow trapped is in the score.
  claim result.trapped == outcome.tallies.sum(tally => {
    if tally.kind == :approach { tally.trapped.values().sum() } else { 0 }
  })

  // So is every unfinished vehicle, and nobody who's waiting at a crossing.
  claim result.unfinished
    == outcome.tallies.sum(tally => if tally.kind == :approach { tally.unfinished } else { 0 })

  approaches = outcome.tallies.filter(tally => tally.kind == :approach)
  Score {
    vehicles: approaches.sum(tally => tally.arrived),
    trapped: approaches.sum(tally => tally.trapped_count()),
    vehicle_delay: mean_delay(approaches),
    pedestrian_delay: mean_delay(outcome.tallies.filter(tally => tally.kind == :crossing)),
    max_outs: outcome.signals.greens.count(green => green.ending?.reason == :max_green),
    unfinished: approaches.sum(tally => tally.unfinished),
  }
}

// With no vehicles, no time is lost.
fn Score.costs(self) -> (Int, Seconds) { (@trapped, @vehicle_delay else 0) }

// Says whether this is better on trapped drivers or on their delay, and no worse on the other.
fn Score.beats(self, other: Score) -> Bool {
  (trapped, delay) = @costs()
  (other_trapped, other_delay) = other.costs()
  trapped <= other_trapped and delay <= other_delay and @costs() != other.costs()
}

pub fn Candidate.is_unbeaten(self, candidates: [Candidate]) -> Bool {
  not candidates.any(other => other.working.beats(@working))
}
