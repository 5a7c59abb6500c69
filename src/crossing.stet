// One pedestrian crossing, whose people press the button and wait for a steady green.
import random
import ./reading { Reading }
import ./seconds { Seconds, tick }
import ./signals { Aspect }
import ./traffic { Footpath, Ticks, arrivals, draw_arrival }

pub type Crossing {
  pub readonly footpath: Footpath,
  pub readonly seed: ProofOnly<random.Rng>,
  pub readonly ticks: ProofOnly<Ticks> = proof_only(Ticks { count: 0 }),
  rng: random.Rng,
  next_request: Size = 0,
  pub readonly waiting: Size = 0,
  pub readonly arrived: Size = 0,
  pub readonly delay: Seconds = 0,  // The time that all of them have waited so far.
}
  // The signals can't change when people come.
  claim @ticks.count >= 0 and @next_request <= @footpath.requests_at.size
  claim identical(@rng, arrivals(@seed, @footpath.per_hour, @ticks.count).rng)
  claim @arrived == arrivals(@seed, @footpath.per_hour, @ticks.count).count + @next_request
  claim every position, at in @footpath.requests_at {
    (position < @next_request) == (at.units < @ticks.count)
  }

  claim every method {
    identical(@footpath, old @footpath) and identical(@seed, old @seed)
  }

pub fn Crossing.new(take footpath: Footpath, take rng: random.Rng) -> Crossing {
  claim identical(result.footpath, old footpath)
  claim identical(result.seed, old rng) and result.ticks.count == 0

  Crossing { footpath, seed: proof_only(rng), rng }
}

pub fn Crossing.step(edit self, aspect: Aspect, now: Seconds) -> Reading {
  proved require now.units == @ticks.count
  claim @ticks.count == old @ticks.count + 1

  // Nobody stops waiting until a steady green, and everyone who waits adds to the delay.
  claim @waiting == if aspect == :green { 0 } else { old @waiting + @arrived - old @arrived }
  claim @delay.units == old @delay.units + @waiting
  claim result.has_pulse == (@waiting > 0)

  @ticks = proof_only(Ticks { count: @ticks.count + 1 })
  var newcomers = if draw_arrival(edit @rng, @footpath.per_hour) { 1 } else { 0 }
  while @footpath.requests_at.get(@next_request) is some(at) and at <= now {
    @next_request += 1
    newcomers += 1
  }

  @arrived += newcomers
  @waiting = if aspect == :green { 0 } else { @waiting + newcomers }
  @delay += tick * @waiting
  Reading { has_pulse: @waiting > 0 }
}
