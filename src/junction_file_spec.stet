// What it means for a junction to be the one that its file describes. Nothing here ever runs. It
// has its own numbers, so that a slip in the code's can't change them too.
part of junction_file

spec fn are_distinct(names: [Text]) -> Bool {
  every a in 0..names.size {
    every b in 0..a { names[a] != names[b] }
  }
}

// The plan has a conflict just where the file's table has one, with exactly the file's clearance.
spec fn File.has_clearances_of(self, plan: Plan, names: [Text]) -> Bool {
  every a, ending in names {
    every b, starting in names {
      plan.clearances.get((a, b)) == @clearances.get(ending)?.get(starting)
    }
  }
}

// No line of the file's table is left out for naming an unknown movement.
spec fn File.has_conflicts_among(self, names: [Text]) -> Bool {
  every ending, row in @clearances {
    names.has(ending) and every starting, _ in row { names.has(starting) }
  }
}

// A movement is in just the stages that name it, and each of those is there once.
spec fn are_stages_of(name: Text, listed: [List<Text>], own: [Size]) -> Bool {
  (every at, stage in own { stage < listed.size and (at == 0 or own[at - 1] < stage) })
    and every stage, members in listed { own.has(stage) == members.has(name) }
}

spec fn has_stages(listed: [List<Text>], stages: [List<Size>], names: [Text]) -> Bool {
  stages.size == names.size
    and every movement, own in stages { are_stages_of(names[movement], listed, own) }
}

spec fn File.has_stages_of(self, plan: Plan, names: [Text]) -> Bool {
  listed = @stages else return plan.listed_stages is none
  plan.listed_stages is some(stages) and has_stages(listed, stages, names)
}

spec fn File.has_times_of(self, plan: Plan) -> Bool {
  if plan.timings.size != @approaches.size + @crossings.size { return false }
  are_approaches_kept = every at, entry in @approaches {
    timing = plan.timings[at]
    timing.kind == :approach
      and timing.red_yellow == @red_yellow
      and timing.min_green == entry.min_green
      and timing.max_green == entry.max_green
      and timing.flashing == @flashing_green
      and timing.yellow == entry.yellow
      and timing.queue_gap == entry.queue_gap
      and timing.call_delay == entry.call_delay
  }

  are_approaches_kept and every at, entry in @crossings {
    timing = plan.timings[@approaches.size + at]
    timing.kind == :crossing
      and timing.red_yellow == 0
      and timing.min_green == entry.green
      and timing.max_green == entry.green
      and timing.flashing == @flashing_green
      and timing.yellow == 0
      and timing.call_delay is none
  }
}

spec fn File.has_names(self, names: [Text]) -> Bool {
  names.size == @approaches.size + @crossings.size
    and (every at, entry in @approaches { names[at] == entry.name })
    and (every at, entry in @crossings { names[@approaches.size + at] == entry.name })
}

spec fn is_in_seconds(float: F64, time: Seconds) -> Bool { float == F64(time.units) / 10.0 }

// A driver has to be out by the shortest clearance in their approach's row of the table.
spec fn File.is_deadline_of(self, name: Text, deadline: F64?) -> Bool {
  row = @clearances.get(name) else return deadline is none
  seconds = deadline else return row.is_empty()
  any _, shortest in row {
    is_in_seconds(seconds, shortest) and every _, other in row { shortest <= other }
  }
}

spec fn is_deadline_for(deadline: F64?, clearance: Seconds?) -> Bool {
  time = clearance else return deadline is none
  deadline is some(seconds) and is_in_seconds(seconds, time)
}

// No placement has a say in any of these.
spec fn File.has_numbers_of(self, entry: ApproachEntry, road: Road) -> Bool {
  default_length = max(400.0, road.drivers.longest_stop() + 50.0)
  identical(road.length, if entry.length_m is some(given) { F64(given) } else { default_length })
    and road.per_hour == entry.per_hour
    and road.drivers.speed.low == entry.speed_kmh.low / 3.6
    and road.drivers.speed.high == entry.speed_kmh.high / 3.6
    and road.drivers.reaction.low == @drivers.reaction.low
    and road.drivers.reaction.high == @drivers.reaction.high
    and road.drivers.braking.low == @drivers.braking.low
    and road.drivers.braking.high == @drivers.braking.high
    and road.drivers.heeding_share == @drivers.heed_flashing_percent / 100.0
    and is_in_seconds(road.flashing, @flashing_green)
    and is_in_seconds(road.deadlines.yellow, entry.yellow)
    and road.deadlines.junction_width == entry.junction_width_m
}

spec fn File.has_road_of(self, entry: ApproachEntry, movement: Movement) -> Bool {
  movement.traffic is :vehicles(road)
    and @has_numbers_of(entry, road)
    and @is_deadline_of(entry.name, road.deadlines.clearance)
}

spec fn starts_well_before(road: Road, distance: F64) -> Bool {
  road.length >= distance + 50.0 - 1e-9
}

spec fn is_long_enough(road: Road, at: Int, placements: [Placement]) -> Bool {
  starts_well_before(road, road.drivers.longest_stop()) and every placement in placements {
    placement.detectors.get(at) is some(detectors)
      and every distance in detectors { starts_well_before(road, distance) }
  }
}

spec fn has_room_for(movement: Movement, at: Int, placements: [Placement]) -> Bool {
  :vehicles(road) = movement.traffic else return true
  is_long_enough(road, at, placements)
}

// The plan's shortest clearance is the shortest in the file's row.
proof fn shortest_is_in_row(
  file: File,
  plan: Plan,
  names: [Text],
  at: Size,
  shortest: Seconds?,
  deadline: F64?,
) {
  require at < names.size, names.size == plan.size()
  require file.has_clearances_of(plan, names), file.has_conflicts_among(names)
  require plan.is_shortest_clearance(at, shortest), is_deadline_for(deadline, shortest)

  claim file.is_deadline_of(names[at], deadline)

  if file.clearances.get(names[at]) is some(row) {
    prove every starting, clearance in row {
      names.find(starting) is some(to) and plan.clearances.get((at, to)) == clearance
    }

    prove every pair, clearance in plan.clearances {
      if pair.0 == at { row.get(names[pair.1]) == clearance }
    }

    if shortest is some(time) {
      prove every _, other in row { time <= other }
    }

    if row.size > 0 { prove row.has(row.entry_list()[0].key) }
  }
}
