// The longest that a request can wait, worked out from the plan alone. These are for claims, and
// all of their times are in ticks.
import ./plan { Plan }

spec fn longest(times: [Int]) -> Int {
  claim result >= 0 and every time in times { time <= result }

  last = times.last() else return 0
  max(longest(times[..times.size - 1]), last)
}

// From the decision to end a green until any other may be granted.
pub spec fn longest_change(plan: Plan) -> Int {
  opaque

  claim result >= 0
  claim every timing in plan.timings { timing.flashing.units + timing.yellow.units <= result }
  claim every pair, clearance in plan.clearances {
    plan.timings[pair.0].flashing.units + clearance.units <= result
  }

  longest(plan.timings.map(timing => timing.flashing.units)) + max(
    longest(plan.timings.map(timing => timing.yellow.units)),
    longest(plan.clearances.entry_list().map(entry => entry.value.units)),
  )
}

// How long a stage can keep another waiting. It takes up to two ticks to notice a request and act.
pub spec fn longest_turn(plan: Plan) -> Int {
  opaque

  claim result >= longest_change(plan) + 2
  claim every timing in plan.timings {
    longest_change(plan)
        + timing.red_yellow.units
        + max(timing.min_green.units, timing.max_green.units)
        + 2
      <= result
  }

  longest_change(plan) + 2 + longest(plan.timings.map(timing => {
    timing.red_yellow.units + max(timing.min_green.units, timing.max_green.units)
  }))
}

pub spec fn stage_count(stages: [List<Size>]) -> Int {
  opaque

  claim result >= 1 and every own in stages {
    every stage in own { stage < result }
  }

  longest(stages.map(own => longest(own.map(stage => Int(stage))))) + 1
}

pub spec fn longest_cycle(plan: Plan, stages: [List<Size>]) -> Int {
  stage_count(stages) * longest_turn(plan)
}

// From a request until its green is granted. It may have just missed its own stage's turn.
pub spec fn longest_wait(plan: Plan, stages: [List<Size>]) -> Int {
  longest_cycle(plan, stages) + longest_change(plan)
}
