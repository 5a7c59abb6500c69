// Builds the junction from a file that has passed its checks. Nothing here refuses one.
part of junction_file

// Vehicles appear at least this far before the first thing that concerns them.
const lead_in = 50.0
const usual_length = 400.0

fn File.junction(self, names: [Text]) -> Junction {
  proved require @has_names(names) and @has_conflicts_among(names)
  claim result.movements.map(movement => movement.name) == names
  claim @has_times_of(result.plan) and @has_stages_of(result.plan, names)
  claim @has_clearances_of(result.plan, names)
  claim every at, entry in @approaches { @has_road_of(entry, result.movements[at]) }

  plan = @plan(names)
  var movements = List<Movement>()
  for at, approach in @approaches {
    invariant movements.map(movement => movement.name) == names[..at]
    invariant every done in 0..at { @has_road_of(@approaches[done], movements[done]) }

    clearance = plan.shortest_clearance(at)
    road = @road(approach, clearance)
    proof shortest_is_in_row(self, plan, names, at, clearance, road.deadlines.clearance)
    movements.push(Movement { name: approach.name, traffic: :vehicles(road) })
  }

  for done, entry in @crossings {
    invariant movements.map(movement => movement.name) == names[..@approaches.size + done]

    requests_at = entry.requests_at.map(at => Seconds(at)).sorted()
    footpath = Footpath { per_hour: entry.per_hour, requests_at }
    movements.push(Movement { name: entry.name, traffic: :pedestrians(footpath) })
  }

  placements = @placements.map((name, positions) => placement(name, positions, names))
  Junction { plan, movements, placements, extensions: @extensions }
}

fn File.plan(self, names: [Text]) -> Plan {
  claim @has_times_of(result) and @has_stages_of(result, names)
  claim @has_clearances_of(result, names)

  Plan {
    timings: @timings(),
    clearances: @clearances_by_position(names),
    listed_stages: @stages.map(listed => names.map(name => stages_of(name, listed))),
  }
}

fn File.timings(self) -> List<Timing> {
  approaches = @approaches.map(entry => Timing {
    kind: :approach,
    red_yellow: @red_yellow,
    min_green: entry.min_green,
    max_green: entry.max_green,
    flashing: @flashing_green,
    yellow: entry.yellow,
    queue_gap: entry.queue_gap,
    call_delay: entry.call_delay,
  })

  crossings = @crossings.map(entry => Timing {
    kind: :crossing,
    red_yellow: 0,
    min_green: entry.green,
    max_green: entry.green,
    flashing: @flashing_green,
    yellow: 0,
    queue_gap: 0,
  })

  approaches + crossings
}

fn File.clearances_by_position(self, names: [Text]) -> Map<(Size, Size), Interval> {
  claim every a, ending in names {
    every b, starting in names { result.get((a, b)) == @clearances.get(ending)?.get(starting) }
  }

  var clearances = Map<(Size, Size), Interval>()
  for from, ending in names {
    invariant every a, first in names {
      every b, second in names {
        clearances.get((a, b)) == if a < from { @clearances.get(first)?.get(second) } else { none }
      }
    }

    spec before = clearances
    row = @clearances.get(ending) else panic("every movement has a row")
    for to, starting in names {
      invariant every a in 0..names.size {
        every b, second in names {
          clearances.get((a, b))
            == if a == from and b < to { row.get(second) } else { before.get((a, b)) }
        }
      }

      if row.get(starting) is some(clearance) { clearances[(from, to)] = clearance }
    }
  }

  clearances
}

fn stages_of(name: Text, listed: [List<Text>]) -> List<Size> {
  claim are_stages_of(name, listed, result)

  var own = List<Size>()
  for stage, members in listed {
    if members.has(name) { own.push(stage) }
  }

  own
}

fn File.road(self, entry: ApproachEntry, clearance: Seconds?) -> Road {
  claim @has_numbers_of(entry, result)
  claim is_deadline_for(result.deadlines.clearance, clearance)

  drivers = Population {
    speed: Spread { low: entry.speed_kmh.low / 3.6, high: entry.speed_kmh.high / 3.6 },
    reaction: Spread { low: @drivers.reaction.low, high: @drivers.reaction.high },
    braking: Spread { low: @drivers.braking.low, high: @drivers.braking.high },
    heeding_share: @drivers.heed_flashing_percent / 100.0,
  }

  length: F64 = entry.length_m else max(usual_length, drivers.longest_stop() + lead_in)
  deadlines = Deadlines {
    yellow: to_float(entry.yellow),
    clearance: clearance.map(time => to_float(time)),
    junction_width: entry.junction_width_m,
  }

  Road { length, per_hour: entry.per_hour, drivers, flashing: to_float(@flashing_green), deadlines }
}

// A movement that the placement leaves out has no detectors.
fn placement(name: Str, positions: Map<Text, List<Meters>>, names: [Text]) -> Placement {
  var detectors = List.filled(names.size, List<F64>())
  for approach, meters in positions {
    at = names.find(approach) else panic("a placement names only approaches")
    detectors[at] = meters.map(distance => F64(distance))
  }

  Placement { name, detectors }
}
