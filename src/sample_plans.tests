// Plans that the tests of several modules share.
import ./plan { Plan, Timing }
import ./seconds { Interval }

pub const east = 0
pub const west = 1
pub const north = 2
pub const walk = 3

pub const road = Timing {
  kind: :approach,
  red_yellow: 2,
  min_green: 5,
  max_green: 20,
  flashing: 4,
  yellow: 3,
  queue_gap: 2,
}

pub const footpath = Timing {
  kind: :crossing,
  red_yellow: 0,
  min_green: 6,
  max_green: 6,
  flashing: 4,
  yellow: 0,
  queue_gap: 0,
}

// The T junction with its own stages, each of which is a list of movements.
pub fn t_junction_with(stages: [List<Size>]) -> Plan { with_stages(t_junction(), stages) }

pub fn with_stages(plan: Plan, stages: [List<Size>]) -> Plan {
  var listed = List.filled(plan.size(), List<Size>())
  for stage, movements in stages {
    for movement in movements { listed[movement].push(stage) }
  }

  Plan { ..plan, listed_stages: listed }
}

// A main road that runs east and west, a side road, and a crossing over the main road.
pub fn t_junction() -> Plan {
  clearances: List<((Size, Size), Interval)> = [
    ((east, north), 6),
    ((north, east), 5),
    ((west, north), 7),
    ((north, west), 5),
    ((east, walk), 5),
    ((walk, east), 9),
    ((west, walk), 8),
    ((walk, west), 9),
  ]
  Plan { timings: [road, road, road, footpath], clearances: Map.of_pairs(clearances) }
}
