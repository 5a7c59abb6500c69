// One pedestrian crossing, whose people press the button and wait for a steady green.
import random
import ./controller { Reading }
import ./seconds { Seconds, tick, to_float }
import ./signals { Aspect }

// People come at random, and also at each of the listed moments.
pub data Footpath { per_hour: F64, requests_at: List<Seconds> } where requests_at.is_sorted()

pub type Crossing {
  footpath: Footpath,
  rng: random.Rng,
  next_request: Size = 0,
  pub readonly waiting: Size = 0,
  pub readonly arrived: Size = 0,
  pub readonly delay: Seconds = 0,  // The time that all of them have waited so far.
}

pub fn Crossing.new(take footpath: Footpath, take rng: random.Rng) -> Crossing {
  Crossing { footpath, rng }
}

pub fn Crossing.step(edit self, aspect: Aspect, now: Seconds) -> Reading {
  if @rng.chance(@footpath.per_hour / 3600.0 * to_float(tick)) { @arrive() }
  while @footpath.requests_at.get(@next_request) is some(at) and at <= now {
    @next_request += 1
    @arrive()
  }

  if aspect == :green { @waiting = 0 }
  @delay += tick * @waiting
  Reading { has_pulse: @waiting > 0 }
}

fn Crossing.arrive(edit self) {
  @arrived += 1
  @waiting += 1
}
