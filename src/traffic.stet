// The traffic that comes to a movement. lane.stet and crossing.stet take it from there.
part traffic_spec

import random
import ./driver { Deadlines, Driver, Population }
import ./seconds { Seconds, tick, to_float }

pub type Traffic = vehicles(Road) | pedestrians(Footpath)

pub data Road {
  length: F64,  // How far before the stop line vehicles appear. Anyone can stop in this.
  per_hour: F64,
  drivers: Population,
  flashing: F64,
  deadlines: Deadlines,
}

// People come at random, and also at each of the listed moments.
pub data Footpath { per_hour: F64, requests_at: List<Seconds> }
  where requests_at.is_sorted(), requests_at.all(at => at >= 0)

// Draws whether someone comes at random during one tick.
pub fn draw_arrival(edit rng: random.Rng, per_hour: F64) -> Bool {
  rng.chance(per_hour / 3600.0 * to_float(tick))
}
