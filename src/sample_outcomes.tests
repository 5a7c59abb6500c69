// An outcome that's made by hand, so that what's reported of it can be worked out by hand too.
import ./sample_plans { east, north, t_junction, west }
import ./signals { Signals }
import ./simulation { Outcome, Tally }

// East and west are green from 2 s to 11 s, and north from 18 s to 27 s.
pub fn busy_minute() -> Outcome {
  var signals = Signals.new(t_junction())
  expect signals.try_start(east) and signals.try_start(west)
  signals.end(east, :gap)
  signals.end(west, :max_green)
  while not signals.try_start(north) { signals.advance() }
  signals.end(north, :gap)

  tallies: List<Tally> = [
    Tally {
      kind: :approach,
      arrived: 60,
      unfinished: 40,
      delay: 7200.0,
      trapped: Map.of_pairs([(11, 2)]),
    },
    Tally {
      kind: :approach,
      arrived: 30,
      unfinished: 3,
      delay: 300.0,
      trapped: Map.of_pairs([(11, 3)]),
    },
    Tally {
      kind: :approach,
      arrived: 10,
      unfinished: 0,
      delay: 55.0,
      trapped: Map.of_pairs([(27, 1)]),
    },
    Tally { kind: :crossing, arrived: 2, unfinished: 2, delay: 50.0 },
  ]
  Outcome { signals, tallies }
}
