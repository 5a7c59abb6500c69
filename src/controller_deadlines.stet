// Why no request waits for longer than `longest_wait`. Each step toward its green has a deadline,
// and `decide` takes that step before the clock can move past it. All times here are in ticks.
part of controller

// Movements that conflict are in different stages, and only the current stage has greens.
spec fn Controller.keeps_to_stages(self) -> Bool {
  @stage < waits.stage_count(@stages)
    and are_workable(@stages, @signals.plan.clearances)
    and every movement, demand in @demands {
      (not demand.is_due or @is_in(movement, @stage))
        and (not @signals.has_open(movement)
          or (@is_in(movement, @stage) and not demand.is_due and demand.requested_at is none))
    }
}

// How many turns may begin before this stage's, counting its own.
spec fn Controller.turns_until(self, stage: Int) -> Int {
  ahead = stage - @stage
  if ahead > 0 { ahead } else { ahead + waits.stage_count(@stages) }
}

// The same for a movement. One that's in the present stage isn't waiting yet, so its other stages
// may be passed over.
spec fn Controller.turns_away(self, movement: Int) -> Int {
  if @is_in(movement, @stage) { return waits.stage_count(@stages) }
  own = @stages.get(movement) else return 0
  own.map(stage => @turns_until(stage)).min() else 0
}

// The moment by which a movement that's due had been given its turn.
spec fn Controller.due_by(self, demand: Demand) -> Int {
  at = demand.requested_at else return @turn_given_at.units
  min(@turn_given_at.units, at.units + waits.longest_cycle(@signals.plan, @stages))
}

// Says whether the movement has no green, apart from one that was told to end by this moment.
spec fn has_ended_by(signals: Signals, movement: Int, moment: Int) -> Bool {
  green = signals.last_of(movement) else return true
  timing = signals.plan.timings.get(movement) else return false
  green.ending is some(ending) and ending.at.units <= moment + timing.flashing.units
}

// A green starts once the junction has cleared, and its flashing is never put off.
spec fn Controller.greens_are_on_time(self) -> Bool {
  cleared = @turn_given_at.units + waits.longest_change(@signals.plan)
  every movement, timing in @signals.plan.timings {
    if @signals.last_of(movement) is some(green) and green.ending is none {
      green.start.units <= cleared + timing.red_yellow.units
    } else {
      has_ended_by(@signals, movement, @signals.now.units)
    }
  }
}

// A movement that's due waits only for greens that had been ended when it got its turn.
spec fn Controller.starts_are_on_time(self) -> Bool {
  every movement, demand in @demands {
    if demand.is_due {
      @signals.now.units <= @due_by(demand) + waits.longest_change(@signals.plan)
        and every other in 0..@stages.size {
          if other == movement or not @is_in(other, @stage) {
            has_ended_by(@signals, other, @due_by(demand))
          }
        }
    }
  }
}

// Any other request has time left for each turn that may come before its own.
spec fn Controller.requests_are_on_time(self) -> Bool {
  turn = waits.longest_turn(@signals.plan)
  every movement, demand in @demands {
    if demand.requested_at is some(at) {
      at <= @signals.now
        and (demand.is_due
          or @turn_given_at.units + @turns_away(movement) * turn
            <= at.units + waits.longest_cycle(@signals.plan, @stages))
    }
  }
}

// While nobody else is waiting, the current stage is given its turn again at each tick.
spec fn Controller.turn_is_on_time(self) -> Bool {
  given = @turn_given_at.units
  given <= @signals.now.units <= given + waits.longest_turn(@signals.plan)
    and (@signals.now.units <= given + 1 or @has_rival_since(given + 1))
}

spec fn Controller.turn_can_go_on(self) -> Bool {
  given = @turn_given_at.units
  @signals.now.units < given + waits.longest_turn(@signals.plan)
    and (@signals.now.units == given or @has_rival_since(given + 1))
}

spec fn Controller.start_can_wait(self, demand: Demand) -> Bool {
  not demand.is_due or @signals.now.units < @due_by(demand) + waits.longest_change(@signals.plan)
}

spec fn Controller.greens_can_go_on(self) -> Bool {
  every movement in 0..@demands.size {
    if @signals.has_open(movement) {
      @signals.now.units < @turn_given_at.units + waits.longest_turn(@signals.plan)
    }
  }
}

// Says whether all that had to be done at this tick has been.
pub spec fn Controller.has_decided(self) -> Bool {
  @turn_can_go_on() and every demand in @demands { @start_can_wait(demand) }
}

// From a request until the lamp is green.
pub spec fn wait_for_green(plan: Plan, stages: [List<Size>], movement: Int) -> Int {
  waits.longest_wait(plan, stages) + (plan.timings.get(movement)?.red_yellow.units else 0)
}

// Says whether the movement was served in time at every moment before its present request.
pub spec fn Controller.has_served(self, movement: Int) -> Bool {
  until = @requested_at(movement) else @signals.now
  @signals.serves_until(movement, until.units, wait_for_green(@signals.plan, @stages, movement))
}

// A movement that always has a green or a request is always served in time.
proof fn deciding_keeps_serving(before: Controller, after: Controller, movement: Size) {
  require movement < before.demands.size, before.has_served(movement)
  require identical(after.signals.plan, before.signals.plan), after.stages == before.stages
  require after.signals.follows(before.signals), after.signals.now == before.signals.now
  require after.keeps_requests_of(before), after.is_in_hand(movement)

  claim after.has_served(movement)
}
