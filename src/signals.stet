// The signal heads, with the interlock that keeps them safe whatever a controller asks of them.
// What a head shows is worked out from the record of greens, so the two can't disagree.
import ./plan { Plan, Timing }
import ./seconds { Seconds, tick }

pub type Aspect = red | red_yellow | green | flashing_green | yellow

pub type Reason =
  | gap             // The detectors had stopped extending it.
  | max_green       // Traffic was still extending it when its time ran out.
  | detector_fault  // A failed detector held it until its time ran out.
  | walk_time       // A crossing's fixed time was over.
  | end_of_run      // It was still going when the run stopped.

// `at` is when the flashing is over, so it's a little ahead when the ending is decided.
pub data Ending { at: Seconds, reason: Reason }
pub data Green { movement: Size, start: Seconds, ending: Ending? = none }

pub type Signals {
  pub readonly plan: Plan,
  pub readonly now: Seconds = 0,
  pub readonly greens: List<Green> = [],  // Every green so far, in the order they were granted.
  latest: List<Size?>,                    // Where each movement's latest green is in `greens`.
}
  // No green starts until every earlier one that conflicts with it has ended and been cleared.
  claim every later in 0..@greens.size {
    every earlier in 0..later { leaves_room(@plan, @greens[earlier], @greens[later]) }
  }

  // No green is shorter than its minimum.
  claim every green in @greens {
    green.movement < @plan.timings.size and is_long_enough(@plan, green)
  }

  // No green is dropped or moved, and a recorded ending is never replaced.
  claim every method { @follows(old self) and identical(@plan, old @plan) }

  // A green is granted only a red and yellow ahead of its start.
  claim every green in @greens {
    @plan.timings.get(green.movement) is some(timing)
      and green.start.units <= @now.units + timing.red_yellow.units
  }

  claim @latest.size == @plan.timings.size
  claim every movement, position in @latest {
    if position is some(at) { at < @greens.size and @greens[at].movement == movement }
  }
  claim every at, green in @greens { @latest[green.movement] is some(last) and at <= last }

  // A movement's next green never cuts into its last one's yellow.
  claim every at, green in @greens {
    @latest[green.movement] == at
      or (green.ending is some(ending)
        and ending.at.units + @plan.timings[green.movement].yellow.units <= @now.units)
  }

spec fn leaves_room(plan: Plan, earlier: Green, later: Green) -> Bool {
  if earlier.movement == later.movement {
    return earlier.ending is some(ending) and ending.at <= later.start
  }

  clearance = plan.clearances.get((earlier.movement, later.movement)) else return true
  earlier.ending is some(ending) and ending.at + clearance <= later.start
}

spec fn is_long_enough(plan: Plan, green: Green) -> Bool {
  ending = green.ending else return true
  timing = plan.timings.get(green.movement) else return false
  ending.at >= green.start + timing.min_green + timing.flashing
}

spec fn keeps_record(before: [Green], after: [Green]) -> Bool {
  before.size <= after.size and every at, green in before {
    after[at].movement == green.movement
      and after[at].start == green.start
      and (green.ending is none or after[at].ending == green.ending)
  }
}

// Says whether these signals carry on from the earlier ones, with no green cut short in hindsight.
pub spec fn Signals.follows(self, before: Signals) -> Bool {
  before.now <= @now and keeps_record(before.greens, @greens) and every at, green in before.greens {
    if green.ending is none and @greens[at].ending is some(ending) { before.now <= ending.at }
  }
}

// Says whether the movement is green at this moment, or will be within `wait`. Both are in ticks.
pub spec fn Signals.serves(self, movement: Int, moment: Int, wait: Int) -> Bool {
  any green in @greens {
    green.movement == movement
      and green.start.units <= moment + wait
      and (green.ending is none or (green.ending is some(ending) and moment < ending.at.units))
  }
}

pub spec fn Signals.serves_until(self, movement: Int, until: Int, wait: Int) -> Bool {
  every moment in 0..until { @serves(movement, moment, wait) }
}

pub fn Signals.new(take plan: Plan) -> Signals {
  claim result.greens.is_empty() and identical(result.plan, old plan)

  latest: List<Size?> = List.filled(plan.size(), none)
  Signals { plan, latest }
}

pub fn Signals.advance(edit self) { @now += tick }

// This is `latest_green` for claims, which need an answer even for a movement that doesn't exist.
pub spec fn Signals.last_of(self, movement: Int) -> Green? {
  position = try @latest.get(movement)
  @greens.get(try position)
}

pub spec fn Signals.has_open(self, movement: Int) -> Bool {
  @last_of(movement) is some(green) and green.ending is none
}

pub fn Signals.latest_green(self, movement: Size) -> Green? {
  claim result == @last_of(movement)

  @greens[try @latest[movement]]
}

// Says whether the movement has been granted a green whose end hasn't been decided.
pub fn Signals.is_open(self, movement: Size) -> Bool {
  @latest_green(movement) is some(green) and green.ending is none
}

pub fn Signals.aspect(self, movement: Size) -> Aspect {
  // A head is green only during a recorded green, so the claims on the record cover the lamps.
  claim if result is :green | :flashing_green {
    any green in @greens {
      green.movement == movement
        and green.start <= @now
        and (green.ending is none or (green.ending is some(ending) and @now < ending.at))
    }
  }

  // And each recorded green is shown in full: steady, then flashing, then its whole yellow.
  claim every green in @greens {
    if green.movement == movement and green.start <= @now {
      timing = @plan.timings[movement]
      if green.ending is some(ending) {
        left = ending.at.units - @now.units
        if left > timing.flashing.units {
          result == :green
        } else if left > 0 {
          result == :flashing_green
        } else if -left < timing.yellow.units {
          result == :yellow
        }
      } else {
        result == :green
      }
    }
  }

  green = @latest_green(movement) else return :red
  green.aspect(@plan.timings[movement], @now)
}

fn Green.aspect(self, timing: Timing, now: Seconds) -> Aspect {
  if now < @start { return :red_yellow }
  ending = @ending else return :green
  if now < ending.at - timing.flashing { return :green }
  if now < ending.at { return :flashing_green }
  if now < ending.at + timing.yellow { :yellow } else { :red }
}

// While one movement is green, flashing or yellow, none that conflicts with it is any of those.
pub proof fn conflicting_movements_never_go_together(signals: Signals, a: Size, b: Size) {
  require signals.plan.conflicts(a, b)

  claim signals.aspect(a) is :red | :red_yellow or signals.aspect(b) is :red | :red_yellow
}

// Says whether `ending` leaves the junction clear for a green of `starting` that begins at `start`.
fn Signals.is_clear_of(self, ending: Size, starting: Size, start: Seconds) -> Bool {
  clearance = @plan.clearances.get((ending, starting)) else return true
  green = @latest_green(ending) else return true
  green.ending is some(end) and end.at + clearance <= start
}

pub spec fn Signals.is_back_at_red(self, movement: Int) -> Bool {
  green = @last_of(movement) else return true
  timing = @plan.timings.get(movement) else return false
  green.ending is some(ending) and ending.at.units + timing.yellow.units <= @now.units
}

// Shows red and yellow now, and green after that. Returns false if it's too early to be safe.
pub fn Signals.try_start(edit self, movement: Size) -> Bool {
  claim if result { @is_open(movement) } else { @greens == old @greens }

  // It refuses only for a reason: the head isn't back at red, or the green would be unsafe.
  spec wanted = Green { movement, start: old @now + (old @plan).timings[movement].red_yellow }
  claim if result {
    @greens == old @greens + [wanted]
  } else {
    @aspect(movement) != :red or any green in @greens { not leaves_room(@plan, green, wanted) }
  }

  // The same again, in terms of each movement's latest green.
  claim every other in 0..@plan.timings.size {
    @last_of(other) == if result and other == movement { wanted } else { (old self).last_of(other) }
  }

  claim result or not @is_back_at_red(movement) or any other in 0..@plan.timings.size {
    other != movement and @last_of(other) is some(green) and not leaves_room(@plan, green, wanted)
  }

  start = @now + @plan.timings[movement].red_yellow
  if @aspect(movement) is not :red { return false }
  for other in 0..@plan.size() {
    if not @is_clear_of(other, movement, start) { return false }
  }

  @latest[movement] = @greens.size
  @greens.push(Green { movement, start })
  true
}

// Begins the flashing now, or as soon as the minimum green is over.
pub fn Signals.end(edit self, movement: Size, reason: Reason) {
  require @is_open(movement)
  claim @latest_green(movement)?.ending is some(ending) and ending.reason == reason
  claim @greens.size == old @greens.size

  // An ending is never backdated, which would start the clearance time early. Nor is it put off
  // beyond the minimum, and nothing else changes.
  claim (old self).last_of(movement) is some(before)
    and @last_of(movement) is some(after)
    and after.start == before.start
    and after.ending is some(ending)
    and ending.at
      == max(@now, before.start + @plan.timings[movement].min_green)
        + @plan.timings[movement].flashing
  claim every other in 0..@plan.timings.size {
    other == movement or @last_of(other) == (old self).last_of(other)
  }

  timing = @plan.timings[movement]
  edit green = @greens[@latest[movement] else panic("an open movement has a green")]
  steady_until = max(@now, green.start + timing.min_green)
  green.ending = Ending { at: steady_until + timing.flashing, reason }
}

// Ends the greens that are still going when a run stops.
pub fn Signals.end_all(edit self) {
  claim every green in @greens { green.ending is not none }

  for movement in 0..@plan.size() {
    invariant every done in 0..movement { not @is_open(done) }

    if @is_open(movement) { @end(movement, :end_of_run) }
  }
}
