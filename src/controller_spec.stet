// The terms in which the controller's claims are written. Nothing here ever runs.
//
// `spec_stays` says what `stays` has to answer, and so on for each name that begins with `spec_`.
// However alike two of those look, don't merge them, or one slip would change both.
part of controller

// Requests.

pub spec fn Controller.requested_at(self, movement: Int) -> Seconds? {
  @demands.get(movement)?.requested_at
}

// Says whether the movement has a green or a request for one.
pub spec fn Controller.is_in_hand(self, movement: Int) -> Bool {
  @requested_at(movement) is not none or @signals.has_open(movement)
}

spec fn Controller.occupied_since(self, movement: Int) -> Seconds? {
  @demands.get(movement)?.occupied_since
}

// Says whether the loop has been occupied at red, with no break, for this long.
spec fn Controller.has_been_occupied_for(self, movement: Int, time: Interval) -> Bool {
  @occupied_since(movement) is some(since) and since.units + time.units <= @signals.now.units
}

spec fn Controller.spec_is_asking(self, reading: Reading, movement: Int) -> Bool {
  is_occupied_at_red = reading.is_occupied and @signals.is_back_at_red(movement)
  if @signals.plan.timings.get(movement)?.call_delay is some(delay) {
    waited = @signals.now.units - (@occupied_since(movement) else @signals.now).units
    reading.has_fault or (is_occupied_at_red and waited >= delay.units)
  } else {
    reading.has_fault or reading.has_pulse or is_occupied_at_red
  }
}

// Whose turn is next.

spec fn Controller.is_in(self, movement: Int, stage: Int) -> Bool {
  @stages.get(movement) is some(own) and any each in own { each == stage }
}

// A request that's made in these very readings counts too.
spec fn Controller.is_waiting(self, readings: [Reading], movement: Int) -> Bool {
  is_asking = readings.get(movement) is some(reading) and @spec_is_asking(reading, movement)
  (@requested_at(movement) is not none or is_asking) and not @is_in(movement, @stage)
}

spec fn Controller.is_wanted(self, readings: [Reading], stage: Size) -> Bool {
  any movement in 0..@stages.size { @is_waiting(readings, movement) and @is_in(movement, stage) }
}

// Says whether going round from `from` reaches `stage` before it reaches `to`.
spec fn is_between(from: Size, stage: Size, to: Size) -> Bool {
  if from < to { from < stage < to } else { stage > from or stage < to }
}

spec fn Controller.is_no_later(self, next: Size?, others: [Size]) -> Bool {
  next is some(stage) and every other in others { not is_between(@stage, other, stage) }
}

// Someone is waiting in this stage, and no stage in which someone is waiting comes before it.
spec fn Controller.is_next(self, readings: [Reading], stage: Size) -> Bool {
  @is_wanted(readings, stage) and every movement, own in @stages {
    if @is_waiting(readings, movement) { @is_no_later(stage, own) }
  }
}

spec fn Controller.is_next_or_none(self, readings: [Reading], next: Size?) -> Bool {
  stage = next else return every movement in 0..@stages.size { not @is_waiting(readings, movement) }
  @is_next(readings, stage)
}

// When a green ends.

spec fn Controller.has_rival(self) -> Bool {
  any movement, demand in @demands {
    not @is_in(movement, @stage) and demand.requested_at is not none
  }
}

// Says whether a movement outside this stage has been waiting since this moment, or for longer.
spec fn Controller.has_rival_since(self, moment: Int) -> Bool {
  any movement, demand in @demands {
    not @is_in(movement, @stage) and demand.requested_at is some(at) and at.units <= moment
  }
}

spec fn Controller.spec_has_hold(self, movement: Size, reading: Reading) -> Bool {
  green = @signals.last_of(movement) else return false
  timing = @signals.plan.timings.get(movement) else return false
  demand = @demands.get(movement) else return false
  now = @signals.now.units
  is_extended =
    reading.has_fault or now < demand.extended_until.units or now < demand.queue_until.units
  green.ending is none
    and (now < green.start.units + timing.min_green.units
      or (timing.kind == :approach and is_extended))
}

// An approach's green stays while the next stage has it too.
spec fn Controller.spec_stays(self, readings: [Reading], movement: Int) -> Bool {
  @signals.plan.timings.get(movement)?.kind == :approach
    and @stages.get(movement) is some(own)
    and any stage in own { @is_next(readings, stage) }
}

spec fn Controller.spec_is_shared(self, movement: Int) -> Bool {
  @signals.plan.timings.get(movement)?.kind == :approach
    and @stages.get(movement) is some(own)
    and own.size > 1
}

spec fn Controller.has_had_maximum(self, movement: Int) -> Bool {
  green = @signals.last_of(movement) else return false
  timing = @signals.plan.timings.get(movement) else return false
  counted_from = @signals.now.units - timing.max_green.units
  timing.kind == :approach
    and green.start.units + timing.min_green.units <= @signals.now.units
    and green.start.units <= counted_from
    and @has_rival_since(counted_from)
}

spec fn Controller.spec_holds_stage(self, readings: [Reading], movement: Size) -> Bool {
  reading = readings.get(movement) else return false
  @spec_has_hold(movement, reading)
    and not @spec_stays(readings, movement)
    and not (@spec_is_shared(movement) and @has_had_maximum(movement))
}

spec fn Controller.is_stage_over(self, readings: [Reading]) -> Bool {
  is_held = any movement in 0..readings.size { @spec_holds_stage(readings, movement) }
  has_all_started = every demand in @demands { not demand.is_due }
  @has_rival() and has_all_started and not is_held
}

// README.md's table of reasons: why this green has to end now, or none if it has to go on.
spec fn Controller.spec_ending_reason(self, readings: [Reading], movement: Size) -> Reason? {
  green = try @signals.last_of(movement)
  timing = try @signals.plan.timings.get(movement)
  reading = try readings.get(movement)
  if @signals.now.units < green.start.units + timing.min_green.units { return none }
  if timing.kind == :crossing { return :walk_time }
  if @spec_stays(readings, movement) { return none }

  ends_alone = @has_had_maximum(movement) and not @spec_is_shared(movement)
  if not ends_alone and not @is_stage_over(readings) { return none }
  if reading.has_fault { return :detector_fault }
  if @spec_has_hold(movement, reading) { :max_green } else { :gap }
}

// When the turn passes, and who goes in it.

spec fn Controller.spec_is_ready_for(self, stage: Size) -> Bool {
  every movement, demand in @demands {
    not demand.is_due
      and (not @signals.has_open(movement)
        or (@signals.plan.timings.get(movement)?.kind == :approach and @is_in(movement, stage)))
  }
}

// Says whether the movement has a green, or will once the junction has cleared.
spec fn Controller.is_going(self, movement: Int) -> Bool {
  @signals.has_open(movement) or @demands.get(movement)?.is_due == true
}

spec fn Controller.has_sent_anyone_since(self, before: Controller) -> Bool {
  any movement in 0..@demands.size { @is_going(movement) and not before.is_going(movement) }
}

spec fn Controller.leaves_no_call_delay_behind(self) -> Bool {
  every movement, timing in @signals.plan.timings {
    if timing.kind == :approach and timing.call_delay is not none and @is_in(movement, @stage) {
      @is_going(movement)
    }
  }
}

// What a step of a tick changes, and what it leaves alone.

pub spec fn Controller.keeps_requests_of(self, before: Controller) -> Bool {
  every movement in 0..before.demands.size {
    if before.requested_at(movement) is some(at) {
      @requested_at(movement) == at or @signals.has_open(movement)
    }
  }
}

spec fn Controller.has_requests_of(self, before: Controller) -> Bool {
  every movement in 0..before.demands.size {
    @requested_at(movement) == before.requested_at(movement)
  }
}

spec fn Controller.has_extensions_of(self, before: Controller) -> Bool {
  every movement, demand in before.demands {
    @demands.get(movement)?.extended_until == demand.extended_until
  }
}

spec fn Controller.has_extensions_after(self, before: Controller, readings: [Reading]) -> Bool {
  every movement, reading in readings {
    until = @demands.get(movement)?.extended_until
    if reading.has_pulse {
      until is some(at) and at.units == before.signals.now.units + before.extension.units
    } else {
      until == before.demands.get(movement)?.extended_until
    }
  }
}

spec fn Controller.has_loop_times_of(self, before: Controller) -> Bool {
  every movement in 0..before.demands.size {
    @occupied_since(movement) == before.occupied_since(movement)
  }
}

spec fn Controller.has_loop_times_after(self, before: Controller, readings: [Reading]) -> Bool {
  every movement, reading in readings {
    if before.signals.plan.timings.get(movement)?.call_delay is not none {
      if reading.is_occupied and before.signals.is_back_at_red(movement) {
        @occupied_since(movement) == (before.occupied_since(movement) else before.signals.now)
      } else {
        @occupied_since(movement) is none
      }
    }
  }
}

spec fn Controller.after_pulses(self, readings: [Reading]) -> Controller {
  var controller = self
  controller.extend_greens(readings)
  controller.time_loops(readings)
  controller
}
