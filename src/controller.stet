// The controller, which decides from its detectors when each green ends and whose turn is next. It
// never sees a vehicle, and it can change the lamps only through the interlock in signals.stet.
//
// `decide` is one tick, and its steps follow it in the order that they run. The two parts have only
// spec functions and proofs.
part controller_spec, controller_deadlines

import ./plan { Kind, Plan, Stages, Timing, are_workable }
import ./reading { Reading }
import ./seconds { Interval, Seconds }
import ./signals { Reason, Signals }
import ./waits

// What the controller remembers about one movement.
data Demand {
  requested_at: Seconds? = none,
  is_due: Bool = false,  // Its turn has come, and it's waiting for the junction to clear.
  extended_until: Seconds = 0,
  queue_until: Seconds = 0,
  occupied_since: Seconds? = none,  // At red, with no break. It's kept only for a `call_delay`.
}

pub type Controller {
  pub readonly signals: Signals,
  demands: List<Demand>,
  extension: Interval,
  pub readonly stages: Stages,
  stage: Size = 0,
  // When the turn was last passed or kept, or when it first kept someone waiting if that's later.
  turn_given_at: ProofOnly<Seconds> = proof_only(0),
}
  claim @demands.size == @signals.plan.timings.size and @stages.size == @demands.size

  // No request waits for longer than a turn of every stage, whatever the detectors say.
  claim every demand in @demands {
    if demand.requested_at is some(at) {
      @signals.now.units - at.units <= waits.longest_wait(@signals.plan, @stages)
    }
  }

  // These are the reasons why, and controller_deadlines.stet explains them.
  claim @keeps_to_stages()
  claim @greens_are_on_time()
  claim @starts_are_on_time()
  claim @requests_are_on_time()
  claim @turn_is_on_time()

  claim every method { @signals.follows(old @signals) and @stages == old @stages }

pub fn Controller.new(plan: Plan, extension: Interval) -> Controller {
  claim result.stages == plan.stages() and result.extension == extension
  claim every demand in result.demands { demand.occupied_since is none }

  demands = List.filled(plan.size(), Demand {})
  Controller { signals: Signals.new(plan), demands, extension, stages: plan.stages() }
}

pub fn Controller.is_requested(self, movement: Size) -> Bool {
  @demands[movement].requested_at is not none
}

// Sets the signals for this tick, given each movement's reading from the last.
pub fn Controller.decide(edit self, readings: [Reading]) {
  require readings.size == @demands.size

  // A movement with a failed detector always has a green or a request for one.
  claim every movement, reading in readings {
    if reading.has_fault { @is_requested(movement) or @signals.is_open(movement) }
  }

  // So it goes on being served in time.
  claim every movement, reading in readings {
    if reading.has_fault and (old self).has_served(movement) { @has_served(movement) }
  } by {
    deciding_keeps_serving(old self, self, movement)
  }

  // Only a green clears a request. It keeps its date until then, so no wait is counted afresh.
  claim @keeps_requests_of(old self)

  // A pulse, or a vehicle on the loop at a red, asks for green too. With a `call_delay`, only the
  // vehicle does, once that time is up.
  claim every movement, reading in readings {
    if (old self).spec_is_asking(reading, movement) { @is_in_hand(movement) }
  }

  // That time starts when the loop is first occupied at red, and afresh after any break.
  claim @has_loop_times_after(old self, readings)

  // So nobody is stopped for a vehicle that only passes a detector, and no request is backdated.
  claim every movement, reading in readings {
    if @signals.plan.timings[movement].call_delay is some(delay)
        and (old self).requested_at(movement) is none
        and @requested_at(movement) is some(at) {
      // A plan with no yellow, which no file has, can go from green to red within this call.
      is_just_red = reading.is_occupied and delay == 0 and (old self).signals.has_open(movement)
      at == @signals.now
        and (reading.has_fault or @has_been_occupied_for(movement, delay) or is_just_red)
    }
  }

  // A pulse extends the green by the time that's being tried, and nothing else moves that timer.
  // So one that comes before its green still extends it, for what's left of that time.
  claim @has_extensions_after(old self, readings)

  // Each green ends just when it has to, once this tick's pulses have had their effect.
  claim every at, green in old @signals.greens {
    if green.ending is none {
      @signals.greens[at].ending?.reason
        == (old self).after_pulses(readings).spec_ending_reason(readings, green.movement)
    }
  }

  // The turn passes only to the next stage, counting the requests in these readings.
  claim @stage == old @stage or (old self).is_next(readings, @stage)

  // In any turn, even a run's first, nobody goes without the stage's approaches that have a delay.
  claim if @has_sent_anyone_since(old self) { @leaves_no_call_delay_behind() }

  // A shared approach's green ends only as the turn passes to a stage that doesn't have it.
  claim every movement in 0..readings.size {
    if @spec_is_shared(movement)
        and @is_in(movement, @stage)
        and (old self).signals.has_open(movement) {
      @signals.last_of(movement) == (old self).signals.last_of(movement)
    }
  }

  claim @has_decided()

  @extend_greens(readings)
  @time_loops(readings)

  // Greens end and the turn passes by the same answer, so none ends for a stage that doesn't come.
  next = @next_stage(readings)
  spec extended = self
  proof next_is_the_same(extended, readings, old self, readings, next)
  @end_greens(readings, next)
  @take_requests(readings)
  prove every movement in 0..@stages.size {
    @is_waiting([], movement) == extended.is_waiting(readings, movement)
  }

  if next is some(stage) { @pass_turn(stage) } else { @keep_turn() }
  @start_greens()
}

// Each tick needs its own decision, or a deadline could pass with nothing done.
pub fn Controller.advance(edit self) {
  proved require @has_decided()
  claim @has_loop_times_of(old self)
  claim every movement in 0..@demands.size {
    if (old self).has_served(movement) and (old self).is_in_hand(movement) { @has_served(movement) }
  }

  @signals.advance()
}

// Stops the run, and returns its record.
pub fn Controller.finish(take self) -> Signals {
  claim every green in result.greens { green.ending is not none }
  claim result.follows(old @signals)

  var signals = take @signals
  signals.end_all()
  signals
}

fn Controller.extend_greens(edit self, readings: [Reading]) {
  claim @has_requests_of(old self) and identical(@signals, old @signals)
  claim @has_extensions_after(old self, readings) and @has_loop_times_of(old self)

  now = @signals.now
  for movement, reading in readings {
    edit demand = @demands[movement]
    if reading.has_pulse { demand.extended_until = now + @extension }

    // The loop holds the green only for the queue. After one gap, it's ignored until the next
    // green. The timer is first set from the green's start, and no earlier vehicle shortens it.
    if reading.is_occupied and now < demand.queue_until {
      demand.queue_until = max(demand.queue_until, now + @signals.plan.timings[movement].queue_gap)
    }
  }
}

fn Controller.time_loops(edit self, readings: [Reading]) {
  claim @has_requests_of(old self) and identical(@signals, old @signals)
  claim @has_extensions_of(old self) and @has_loop_times_after(old self, readings)

  for movement, reading in readings {
    if @signals.plan.timings[movement].call_delay is none { continue }
    since = @demands[movement].occupied_since else @signals.now
    @demands[movement].occupied_since = if @is_occupied_at_red(movement, reading) {
      since
    } else {
      none
    }
  }
}

// A vehicle that's on the loop before red is only driving over it.
fn Controller.is_occupied_at_red(self, movement: Size, reading: Reading) -> Bool {
  reading.is_occupied and @signals.aspect(movement) == :red
}

// Returns the first stage after this one, going round, in which a movement is waiting.
fn Controller.next_stage(self, readings: [Reading]) -> Size? {
  require readings.size == @demands.size
  claim @is_next_or_none(readings, result)

  var next: Size? = none
  for movement, own in @stages {
    invariant every done in 0..movement {
      if @is_waiting(readings, done) { @is_no_later(next, @stages[done]) }
    }

    if not @is_requested(movement) and not @is_asking(movement, readings[movement]) { continue }
    if own.has(@stage) { continue }

    for at, stage in own {
      invariant if next is some(first) { @is_wanted(readings, first) }
      invariant every done in 0..movement {
        if @is_waiting(readings, done) { @is_no_later(next, @stages[done]) }
      }

      invariant at == 0 or @is_no_later(next, own[..at])

      if next is some(first) and not @comes_sooner(stage, first) { continue }
      next = stage
    }
  }

  next
}

// Turns go on from the present stage to the end of the list, and then start again from its top.
fn Controller.comes_sooner(self, stage: Size, other: Size) -> Bool {
  if (stage > @stage) == (other > @stage) { stage < other } else { stage > @stage }
}

fn Controller.is_asking(self, movement: Size, reading: Reading) -> Bool {
  claim result == @spec_is_asking(reading, movement)

  // A failed detector is a standing request, which no `call_delay` puts off.
  if reading.has_fault { return true }

  delay = @signals.plan.timings[movement].call_delay
    else return reading.has_pulse or @is_occupied_at_red(movement, reading)
  since = @demands[movement].occupied_since else @signals.now
  @is_occupied_at_red(movement, reading) and @signals.now >= since + delay
}

fn Controller.end_greens(edit self, readings: [Reading], next: Size?) {
  require readings.size == @demands.size
  proved require @is_next_or_none(readings, next)

  // A green ends just when it has to, and records the reason why.
  claim every movement in 0..readings.size {
    if (old self).signals.has_open(movement) {
      @signals.last_of(movement)?.ending?.reason
        == (old self).spec_ending_reason(readings, movement)
    }
  }

  // A shared green ends only if the turn can then pass, to a stage that doesn't have it.
  claim every movement in 0..readings.size {
    if @spec_is_shared(movement)
        and @signals.last_of(movement) != (old self).signals.last_of(movement) {
      next is some(stage) and @spec_is_ready_for(stage) and not @is_in(movement, stage)
    }
  }

  claim @greens_can_go_on(next) and @has_requests_of(old self)
  claim every movement in 0..readings.size {
    (old self).signals.has_open(movement)
      or @signals.last_of(movement) == (old self).signals.last_of(movement)
  }

  proof shared_greens_end_with_the_stage(self, readings, next)
  rival_since = @oldest_rival_request()
  is_any_held = any movement, reading in readings {
    @holds_stage(movement, reading, next, rival_since)
  }

  prove is_any_held == any movement in 0..readings.size { @spec_holds_stage(readings, movement) }

  // A green that's still waiting for its clearance time holds the stage too.
  is_stage_held = is_any_held or @demands.any(demand => demand.is_due)
  prove @is_stage_over(readings) == (@has_rival() and not is_stage_held)
  proof stage_is_over_in_time(self, readings)
  for movement, reading in readings {
    invariant every later in movement..readings.size {
      @signals.last_of(later) == (old self).signals.last_of(later)
    }

    invariant every done in 0..movement {
      if (old self).spec_ending_reason(readings, done) is none {
        @signals.last_of(done) == (old self).signals.last_of(done)
      } else {
        not @signals.has_open(done)
      }
    }

    green = @signals.latest_green(movement) else continue
    if green.ending is not none or @stays(movement, next) { continue }

    timing = @signals.plan.timings[movement]
    hold = @hold(movement, reading)
    reason: Reason? = match timing.kind {
      :crossing => if hold is none { :walk_time } else { none }
      :approach => {
        waited = rival(timing, green.start, rival_since, @signals.now)
        ending_reason(hold, waited, @is_shared(movement), is_stage_held)
      }
    }

    prove reason == (old self).spec_ending_reason(readings, movement)
    if reason is some(why) { @signals.end(movement, why) }
  }
}

// The rule for an approach's green that doesn't stay. A stage's greens wait for a gap on all of
// them at once, since the next stage couldn't start any sooner. A shared one waits even past its
// maximum, since a stage that has it could still become the next.
table ending_reason(hold: Hold?, rival: Rival, is_shared: Bool, is_stage_held: Bool) -> Reason? {
  some(:minimum) | _                   | _    | _     => none
  _              | :nobody             | _    | _     => none
  _              | _                   | true | true  => none
  some(:fault)   | :waited_for_maximum | _    | _     => :detector_fault
  some(:traffic) | :waited_for_maximum | _    | _     => :max_green
  none           | :waited_for_maximum | _    | _     => :gap
  none           | :waiting            | _    | false => :gap
  _              | :waiting            | _    | _     => none
}

// Why a green wants to go on.
type Hold = minimum | traffic | fault

fn Controller.hold(self, movement: Size, reading: Reading) -> Hold? {
  claim (result is not none) == @spec_has_hold(movement, reading)

  green = try @signals.latest_green(movement)
  timing = @signals.plan.timings[movement]
  demand = @demands[movement]
  now = @signals.now
  if green.ending is not none { return none }
  if now < green.start + timing.min_green { return :minimum }
  if timing.kind == :crossing { return none }
  if reading.has_fault { return :fault }
  if now < max(demand.extended_until, demand.queue_until) { :traffic } else { none }
}

// How long a green has kept another stage waiting.
type Rival = nobody | waiting | waited_for_maximum

// The maximum is counted from the rival's request. If it were counted from the start of the green,
// a long quiet green would end the moment that someone asked, whoever was approaching.
fn rival(timing: Timing, start: Seconds, requested_at: Seconds?, now: Seconds) -> Rival {
  since = requested_at else return :nobody
  if now >= max(start, since) + timing.max_green { :waited_for_maximum } else { :waiting }
}

fn Controller.oldest_rival_request(self) -> Seconds? {
  claim (result is not none) == @has_rival()
  claim if result is some(at) {
    @has_rival_since(at.units) and not @has_rival_since(at.units - 1)
  }

  var oldest: Seconds? = none
  for movement, demand in @demands {
    if demand.requested_at is some(at) and not @stages[movement].has(@stage) {
      oldest = min(at, oldest else at)
    }
  }

  oldest
}

fn Controller.is_shared(self, movement: Size) -> Bool {
  @signals.plan.timings[movement].kind == :approach and @stages[movement].size > 1
}

fn Controller.stays(self, movement: Size, next: Size?) -> Bool {
  stage = next else return false
  @signals.plan.timings[movement].kind == :approach and @stages[movement].has(stage)
}

// Says whether this green keeps the rest of its stage going. A shared one stops at its maximum.
fn Controller.holds_stage(
  self,
  movement: Size,
  reading: Reading,
  next: Size?,
  rival_since: Seconds?,
) -> Bool {
  hold = @hold(movement, reading) else return false
  if @stays(movement, next) { return false }
  if hold == :minimum or not @is_shared(movement) { return true }

  green = @signals.latest_green(movement) else panic("only a green has a hold")
  timing = @signals.plan.timings[movement]
  rival(timing, green.start, rival_since, @signals.now) != :waited_for_maximum
}

fn Controller.take_requests(edit self, readings: [Reading]) {
  claim if @has_rival_since(@signals.now.units - 1) {
    (old self).has_rival_since(@signals.now.units - 1)
  }

  claim identical(@signals, old @signals) and @keeps_requests_of(old self)
  claim @has_extensions_of(old self) and @has_loop_times_of(old self)
  claim every movement, reading in readings {
    if @spec_is_asking(reading, movement) { @is_in_hand(movement) }
  }

  claim every movement, reading in readings {
    (@spec_is_asking(reading, movement) and @requested_at(movement) == @signals.now)
      or @requested_at(movement) == (old self).requested_at(movement)
  }

  for movement, reading in readings {
    if @signals.is_open(movement) or @is_requested(movement) { continue }
    if @is_asking(movement, reading) { @demands[movement].requested_at = @signals.now }
  }
}

// Gives the next stage its turn, unless it has to wait for the present one.
fn Controller.pass_turn(edit self, next: Size) {
  proved require @greens_can_go_on(next) and @is_next([], next)
  claim @turn_can_go_on() and @has_requests_of(old self) and identical(@signals, old @signals)
  claim @has_extensions_of(old self) and @has_loop_times_of(old self)
  claim if @has_sent_anyone_since(old self) { @leaves_no_call_delay_behind() }
  claim @stage == if (old self).spec_is_ready_for(next) { next } else { old @stage }

  if not @is_ready_for(next) {
    // The turn's deadline is counted from the first request that it keeps waiting.
    spec is_newly_opposed = not @has_rival_since(@signals.now.units - 1)
    @turn_given_at = proof_only(if is_newly_opposed { @signals.now } else { @turn_given_at })
    return
  }

  proof turn_comes_nearer(self, next)
  @stage = next
  @turn_given_at = proof_only(@signals.now)
  pick_who_goes(edit @demands, :passed, @stage, @stages, @signals)
}

// Says whether all who were due have started, and every green that's left stays.
fn Controller.is_ready_for(self, next: Size) -> Bool {
  claim result == @spec_is_ready_for(next)

  every movement, demand in @demands {
    not demand.is_due and (not @signals.is_open(movement) or @stays(movement, next))
  }
}

// While nobody else is waiting, the present stage's requests are served at once.
fn Controller.keep_turn(edit self) {
  proved require @is_next_or_none([], none)
  claim @turn_can_go_on() and @has_requests_of(old self) and identical(@signals, old @signals)
  claim @has_extensions_of(old self) and @has_loop_times_of(old self)
  claim if @has_sent_anyone_since(old self) { @leaves_no_call_delay_behind() }
  claim @stage == old @stage

  @turn_given_at = proof_only(@signals.now)
  if @demands.any(demand => demand.requested_at is not none) {
    pick_who_goes(edit @demands, :kept, @stage, @stages, @signals)
  }
}

// How a stage comes to have the turn.
type Turn =
  | passed  // Another stage had it until now.
  | kept    // It had it already, as the first stage does when a run starts, and someone has asked.

// Which of a stage's movements go in its turn.
table goes(turn: Turn, kind: Kind, is_requested: Bool, has_call_delay: Bool) -> Bool {
  _       | _         | true  | _    => true
  :passed | :approach | false | _    => true
  :kept   | :approach | false | true => true
  _       | _         | false | _    => false
}

// This isn't a method, since the Controller's claims don't hold again until it has returned.
fn pick_who_goes(
  edit demands: List<Demand>,
  turn: Turn,
  stage: Size,
  stages: Stages,
  signals: Signals,
) {
  for movement, timing in signals.plan.timings {
    if not stages[movement].has(stage) or signals.is_open(movement) { continue }
    edit demand = demands[movement]
    if goes(turn, timing.kind, demand.requested_at is not none, timing.call_delay is not none) {
      demand.is_due = true
    }
  }
}

fn Controller.start_greens(edit self) {
  proved require @turn_can_go_on()
  claim every at, green in old @signals.greens { @signals.greens[at] == green }
  claim @has_decided() and @keeps_requests_of(old self) and @has_extensions_of(old self)
  claim @has_loop_times_of(old self)
  claim every movement in 0..@demands.size { @is_going(movement) == (old self).is_going(movement) }
  claim every movement in 0..@demands.size {
    if (old self).signals.has_open(movement) { @signals.has_open(movement) }
  }

  claim every movement in 0..@demands.size {
    @requested_at(movement) is none or @requested_at(movement) == (old self).requested_at(movement)
  }

  for movement in 0..@demands.size {
    invariant every done in 0..movement { @start_can_wait(@demands[done]) }
    invariant @turn_can_go_on()

    if @demands[movement].is_due and @signals.try_start(movement) {
      timing = @signals.plan.timings[movement]
      queue_until = @signals.now + timing.red_yellow + timing.queue_gap
      edit demand = @demands[movement]
      demand = Demand { ..demand, requested_at: none, is_due: false, queue_until }
    }
  }
}
