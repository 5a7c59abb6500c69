import ./junction_file
import ./sample_files { example }
import ./sample_outcomes { busy_minute }

const ten_minutes = Conditions { duration: 600, seed: 3 }

fn candidate(trapped: Int, delay: Seconds) -> Candidate {
  working = Score {
    vehicles: 100,
    trapped,
    vehicle_delay: delay,
    pedestrian_delay: none,
    max_outs: 0,
    unfinished: 0,
  }

  Candidate { placement: "any", extension: 2, working, failed: [] }
}

test "a candidate is beaten only by one that's no worse on either count" {
  all = [candidate(0, 12), candidate(0, 12), candidate(0, 12.1), candidate(3, 9), candidate(4, 9)]
  expect all.map(one => one.is_unbeaten(all)) == [true, true, false, true, false]
}

test "a score has all of the approaches, and keeps people's waits apart" {
  expect score(busy_minute()) == Score {
    vehicles: 100,
    trapped: 6,
    vehicle_delay: 75.6,
    pedestrian_delay: 25,
    max_outs: 1,
    unfinished: 43,
  }
}

test "each score is that of its own trial, run alone" {
  extensions: List<Interval> = each([1.5, 4], [0, 3600])
  junction = Junction { ..junction_file.parse(example), extensions }
  candidates = compare(junction, ten_minutes)
  expect candidates.size == 6
  expect candidates.map(one => (one.working.trapped, one.working.vehicle_delay else 0)).is_sorted()

  for placement in junction.placements {
    for extension in junction.extensions {
      found = candidates.first_where(
        one => one.placement == placement.name and one.extension == extension
      ) else panic("every pair is tried")
      trial = Trial { placement, extension }
      expect found.working == score(simulate_trial(junction, trial, ten_minutes))
      expect found.failed == List.filled_by(4, movement => {
        score(simulate_trial(junction, Trial { ..trial, failed: movement }, ten_minutes))
      })

      expect found.failed.all(failed => failed.vehicles == candidates[0].working.vehicles)
    }
  }
}
