// A junction, and the detector placements and extension times that are to be tried on it.
import ./plan { Plan }
import ./seconds { Interval }
import ./traffic { Traffic }

pub data Movement { name: Text, traffic: Traffic }

// `detectors` has each movement's advance detectors, in meters before the stop line.
pub data Placement { name: Text, detectors: List<List<F64>> }

pub data Junction {
  plan: Plan,
  movements: List<Movement>,
  placements: List<Placement>,
  extensions: List<Interval>,
} where movements.size == plan.size(), placements.all(each => each.detectors.size == movements.size)
