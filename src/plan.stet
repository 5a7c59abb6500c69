// The signal plan: each movement's times, and the table of conflicts. A movement is known by its
// position in the plan.
import ./seconds { Interval, Seconds }

pub type Kind = approach | crossing

pub data Timing {
  kind: Kind,
  red_yellow: Interval,
  min_green: Interval,  // Steady green. The flashing comes on top.
  // How long steady green may hold its stage while another is waiting. A green that isn't shared
  // then ends. A shared one goes on while it stays, or while something else holds the stage.
  max_green: Interval,
  flashing: Interval,
  yellow: Interval,
  queue_gap: Interval,  // A queue has gone once the loop at the stop line is empty for this long.
  // If there is one, pulses don't ask for green, and the loop asks only after this long at red.
  call_delay: Interval? = none,
}

// For each movement, the stages that it's in. They're numbered from 0, in the order of their turns.
pub type Stages = List<List<Size>>

// `clearances` holds a pair `(ending, starting)` if those movements conflict. Its value is the time
// from the end of the one's green to the start of the other's, so it includes the yellow.
pub data Plan {
  timings: List<Timing>,
  clearances: Map<(Size, Size), Interval>,
  listed_stages: Stages? = none,
}
  where listed_stages is none
      or (listed_stages is some(stages)
        and stages.size == timings.size
        and are_workable(stages, clearances)),
    every pair, clearance in clearances {
      pair.0 < timings.size
        and pair.1 < timings.size
        and pair.0 != pair.1
        and clearances.has((pair.1, pair.0))
        and clearance >= timings[pair.0].yellow
    }

// Says whether every movement is in a stage, and no stage has two that conflict.
pub fn are_workable(stages: [List<Size>], clearances: Map<(Size, Size), Interval>) -> Bool {
  stages.all(own => not own.is_empty()) and every pair, _ in clearances {
    pair.0 < stages.size
      and pair.1 < stages.size
      and stages[pair.0].all(stage => not stages[pair.1].has(stage))
  }
}

pub fn Plan.size(self) -> Size { @timings.size }

pub fn Plan.conflicts(self, a: Size, b: Size) -> Bool { @clearances.has((a, b)) }

pub spec fn Plan.is_shortest_clearance(self, ending: Size, time: Seconds?) -> Bool {
  shortest = time else return every pair, _ in @clearances { pair.0 != ending }
  (any pair, clearance in @clearances { pair.0 == ending and clearance == shortest })
    and every pair, clearance in @clearances { pair.0 != ending or shortest <= clearance }
}

// Returns how soon after this movement's green a conflicting one may begin, or none if nothing
// conflicts with it.
pub fn Plan.shortest_clearance(self, ending: Size) -> Seconds? {
  claim @is_shortest_clearance(ending, result)

  @clearances.filter_map((pair, clearance) => if pair.0 == ending { clearance } else { none }).min()
}

pub fn Plan.stages(self) -> Stages {
  claim result.size == @timings.size and are_workable(result, @clearances)
  claim if @listed_stages is some(listed) { result == listed }

  @listed_stages else @form_stages().map(stage => [stage])
}

// Groups the movements into stages, and returns each movement's stage. A movement joins the first
// stage in which it conflicts with nothing.
fn Plan.form_stages(self) -> List<Size> {
  claim result.size == @timings.size
  claim every a in 0..result.size {
    every b in 0..a {
      if @conflicts(a, b) { result[a] != result[b] }
    }
  }

  var stages = List<Size>()
  for movement in 0..@timings.size {
    var stage: Size = 0
    while any other in 0..movement { stages[other] == stage and @conflicts(movement, other) } {
      stage += 1
    }

    stages.push(stage)
  }

  stages
}
