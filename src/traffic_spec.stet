// Who comes, and when, for the claims that every run meets the same traffic. Nothing here knows
// about signals or detectors, so neither can change what it says.
part of traffic

pub spec data Ticks { count: Int }

// How many have come at random, and the generator that decides about the next tick.
pub spec data Arrivals { count: Int, rng: random.Rng }

// This has its own copy of `draw_arrival`'s formula, so that a slip there can't change it too.
pub spec fn arrivals(seed: random.Rng, per_hour: F64, ticks: Int) -> Arrivals {
  if ticks <= 0 { return Arrivals { count: 0, rng: seed } }
  before = arrivals(seed, per_hour, ticks - 1)
  var rng = before.rng
  has_come = rng.chance(per_hour / 3600.0 * 0.1)
  Arrivals { count: before.count + if has_come { 1 } else { 0 }, rng }
}

pub spec fn Footpath.arrivals_in(self, seed: random.Rng, ticks: Int) -> Int {
  arrivals(seed, @per_hour, ticks).count + @requests_at.count(at => at.units < ticks)
}

// A driver, and the generator that decides about the one behind them.
pub spec data Drawn { driver: Driver, rng: random.Rng }

// The first driver's position is 0.
pub spec fn driver_at(seed: random.Rng, drivers: Population, position: Int) -> Drawn {
  var rng = if position <= 0 { seed } else { driver_at(seed, drivers, position - 1).rng }
  driver = drivers.draw(edit rng)
  Drawn { driver, rng }
}
