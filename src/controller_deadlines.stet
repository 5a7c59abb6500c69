// Why no request waits for longer than `longest_wait`. Each step toward its green has a deadline,
// and `decide` takes that step before the clock can move past it. All times here are in ticks.
part of controller

// Movements that conflict are in different stages, and only the current stage has greens.
spec fn Controller.keeps_to_stages(self) -> Bool {
  @stage < waits.stage_count(@stages)
    and are_workable(@stages, @signals.plan.clearances)
    and every movement, demand in @demands {
      (not demand.is_due or @is_in(movement, @stage))
        and (not @signals.has_open(movement)
          or (@is_in(movement, @stage) and not demand.is_due and demand.requested_at is none))
    }
}

// How many turns may begin before a stage's, counting its own.
spec fn turns_until(from: Int, to: Int, count: Int) -> Int {
  if to > from { to - from } else { to - from + count }
}

// The same for a movement that's in these stages. If it's in the present one then it isn't waiting
// yet, so its others may be passed over.
spec fn turns_until_any(from: Size, own: [Size], count: Int) -> Int {
  opaque

  claim if own.has(from) or own.is_empty() {
    result == count
  } else {
    (any stage in own { result == turns_until(from, stage, count) })
      and every stage in own { result <= turns_until(from, stage, count) }
  }

  if own.has(from) { return count }
  last = own.last() else return count
  turns = turns_until(from, last, count)
  if own.size == 1 {
    turns
  } else {
    min(turns, turns_until_any(from, own[..own.size - 1], count))
  }
}

spec fn Controller.turns_away(self, movement: Int, from: Size) -> Int {
  own = @stages.get(movement) else return 0
  turns_until_any(from, own, waits.stage_count(@stages))
}

// The moment by which a movement that's due had been given its turn.
spec fn Controller.due_by(self, demand: Demand) -> Int {
  at = demand.requested_at else return @turn_given_at.units
  min(@turn_given_at.units, at.units + waits.longest_cycle(@signals.plan, @stages))
}

// Says whether the movement has no green, apart from one that was told to end by this moment.
spec fn has_ended_by(signals: Signals, movement: Int, moment: Int) -> Bool {
  green = signals.last_of(movement) else return true
  timing = signals.plan.timings.get(movement) else return false
  green.ending is some(ending) and ending.at.units <= moment + timing.flashing.units
}

// A green starts once the junction has cleared, and its flashing is never put off.
spec fn Controller.greens_are_on_time(self) -> Bool {
  cleared = @turn_given_at.units + waits.longest_change(@signals.plan)
  every movement, timing in @signals.plan.timings {
    if @signals.last_of(movement) is some(green) and green.ending is none {
      green.start.units <= cleared + timing.red_yellow.units
    } else {
      has_ended_by(@signals, movement, @signals.now.units)
    }
  }
}

// A movement that's due waits only for greens that had been ended when it got its turn.
spec fn Controller.starts_are_on_time(self) -> Bool {
  every movement, demand in @demands {
    if demand.is_due {
      @signals.now.units <= @due_by(demand) + waits.longest_change(@signals.plan)
        and every other in 0..@stages.size {
          if other == movement or not @is_in(other, @stage) {
            has_ended_by(@signals, other, @due_by(demand))
          }
        }
    }
  }
}

// Any other request has time left for each turn that may come before its own.
spec fn Controller.requests_are_on_time(self) -> Bool {
  turn = waits.longest_turn(@signals.plan)
  every movement, demand in @demands {
    if demand.requested_at is some(at) {
      at <= @signals.now
        and (demand.is_due
          or @turn_given_at.units + @turns_away(movement, @stage) * turn
            <= at.units + waits.longest_cycle(@signals.plan, @stages))
    }
  }
}

// Only shared greens are left for a turn's last tick, since they end a tick after another's
// max-out.
spec fn Controller.leaves_time_for_shared(self, moment: Int) -> Bool {
  every movement in 0..@demands.size {
    if @signals.has_open(movement) and not @spec_is_shared(movement) {
      moment < @turn_given_at.units + waits.longest_turn(@signals.plan)
    }
  }
}

// A request that was made by this moment is due, unless a movement was waiting by then.
spec fn Controller.only_rivals_delay(self, moment: Int) -> Bool {
  @has_rival_since(moment) or every demand in @demands {
    if demand.requested_at is some(at) { demand.is_due or moment < at.units }
  }
}

// While nobody else is waiting, the current stage is given its turn again at each tick.
spec fn Controller.turn_is_on_time(self) -> Bool {
  given = @turn_given_at.units
  given <= @signals.now.units <= given + waits.longest_turn(@signals.plan)
    and (@signals.now.units <= given + 1 or @has_rival_since(given))
    and @only_rivals_delay(@signals.now.units - 1)
    and @leaves_time_for_shared(@signals.now.units)
}

spec fn Controller.turn_can_go_on(self) -> Bool {
  given = @turn_given_at.units
  @signals.now.units < given + waits.longest_turn(@signals.plan)
    and (@signals.now.units == given or @has_rival_since(given))
    and @only_rivals_delay(@signals.now.units)
    and @leaves_time_for_shared(@signals.now.units + 1)
}

spec fn Controller.start_can_wait(self, demand: Demand) -> Bool {
  not demand.is_due or @signals.now.units < @due_by(demand) + waits.longest_change(@signals.plan)
}

// When a turn's time is up, any green that's left stays, so the next stage can have its turn.
spec fn Controller.greens_can_go_on(self, next: Size?) -> Bool {
  if not @has_rival_since(@signals.now.units - 1) { return true }
  @leaves_time_for_shared(@signals.now.units + 1)
    and (@signals.now.units < @turn_given_at.units + waits.longest_turn(@signals.plan)
      or (next is some(stage) and @spec_is_ready_for(stage)))
}

// Says whether all that had to be done at this tick has been.
pub spec fn Controller.has_decided(self) -> Bool {
  @turn_can_go_on() and every demand in @demands { @start_can_wait(demand) }
}

// From a request until the lamp is green.
pub spec fn wait_for_green(plan: Plan, stages: [List<Size>], movement: Int) -> Int {
  waits.longest_wait(plan, stages) + (plan.timings.get(movement)?.red_yellow.units else 0)
}

// Says whether the movement was served in time at every moment before its present request.
pub spec fn Controller.has_served(self, movement: Int) -> Bool {
  until = @requested_at(movement) else @signals.now
  @signals.serves_until(movement, until.units, wait_for_green(@signals.plan, @stages, movement))
}

// A movement that always has a green or a request is always served in time.
proof fn deciding_keeps_serving(before: Controller, after: Controller, movement: Size) {
  require movement < before.demands.size, before.has_served(movement)
  require identical(after.signals.plan, before.signals.plan), after.stages == before.stages
  require after.signals.follows(before.signals), after.signals.now == before.signals.now
  require after.keeps_requests_of(before), after.is_in_hand(movement)

  claim after.has_served(movement)
}

// Which stage is next depends only on who is waiting.
proof fn next_is_the_same(
  a: Controller,
  read_by_a: [Reading],
  b: Controller,
  read_by_b: [Reading],
  next: Size?,
) {
  require a.stage == b.stage, a.stages == b.stages, a.is_next_or_none(read_by_a, next)
  require every movement in 0..a.stages.size {
    a.is_waiting(read_by_a, movement) == b.is_waiting(read_by_b, movement)
  }

  claim b.is_next_or_none(read_by_b, next)
}

// Each change of stage serves a request, or brings it at least a turn nearer.
proof fn turn_comes_nearer(controller: Controller, next: Size) {
  require controller.is_next([], next)

  claim every movement, demand in controller.demands {
    if demand.requested_at is not none and not controller.is_in(movement, next) {
      controller.turns_away(movement, next) < controller.turns_away(movement, controller.stage)
    }
  }
}

// When a shared green has to end, so does every other that the next stage doesn't have.
proof fn shared_greens_end_with_the_stage(
  controller: Controller,
  readings: [Reading],
  next: Size?,
) {
  require readings.size == controller.demands.size, controller.is_next_or_none(readings, next)

  claim if controller.has_rival() { next is not none }
  claim every movement in 0..readings.size {
    controller.spec_stays(readings, movement)
      == (next is some(stage)
        and controller.signals.plan.timings[movement].kind == :approach
        and controller.is_in(movement, stage))
  }

  claim every movement in 0..readings.size {
    if controller.spec_is_shared(movement)
        and controller.spec_ending_reason(readings, movement) is not none {
      controller.is_stage_over(readings) and not controller.spec_stays(readings, movement)
    }
  }

  claim every movement in 0..readings.size {
    if controller.is_stage_over(readings) and controller.signals.has_open(movement) {
      controller.spec_stays(readings, movement)
        or controller.spec_ending_reason(readings, movement) is not none
    }
  }
}

// Greens that aren't shared end a tick before the turn's time is up, and then nothing holds the
// stage.
proof fn stage_is_over_in_time(controller: Controller, readings: [Reading]) {
  require readings.size == controller.demands.size

  spec now = controller.signals.now.units
  spec deadline = controller.turn_given_at.units + waits.longest_turn(controller.signals.plan)
  claim every movement in 0..readings.size {
    if controller.signals.has_open(movement)
        and controller.has_rival_since(now - 1)
        and now + 1 >= deadline
        and not controller.spec_is_shared(movement) {
      controller.spec_ending_reason(readings, movement) is not none
    }
  }

  claim if now >= deadline { controller.is_stage_over(readings) }
}
