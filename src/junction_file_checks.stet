// The rules that a file has to keep, beyond its shape. Only its first fault is reported, so the
// order of these checks shows in the messages.
part of junction_file

// After reacting to a green, whoever is first needs this long to get over the stop line.
const moving_off: Seconds = 1

// Distances are floats, so a road that's exactly long enough can come out short by this much.
const rounding_error = 1e-9

fn File.check(self, names: [Text]) {
  claim if succeeds { are_distinct(names) and @has_conflicts_among(names) }
  claim if succeeds {
    every name in names { @clearances.has(name) }
  }

  @check_lists()
  @check_max_greens()
  check_names(names)
  @check_clearances(names)
  @check_stages(names)
  @check_placements()
}

fn File.check_lists(self) {
  if @approaches.is_empty() { fail invalid("approaches: there has to be at least one") }
  if @placements.is_empty() { fail invalid("placements: there has to be at least one") }
  if @extensions.is_empty() { fail invalid("extensions: there has to be at least one") }
  for at, extension in @extensions {
    if @extensions[..at].has(extension) { fail invalid("extensions: {extension} is there twice") }
  }
}

fn File.check_max_greens(self) {
  if @approaches.first_where(entry => not @moves_a_queue(entry.max_green)) is some(entry) {
    rule = "max_green has to be at least 1 s longer than the drivers' highest reaction"
    fail invalid("approaches: {entry.name}: {rule} of {@drivers.reaction.high} s")
  }
}

// Says whether this much green gets any driver over the line from a standstill. The second
// comes off the exact time, since adding it to a float could round.
fn File.moves_a_queue(self, green: Seconds) -> Bool {
  @drivers.reaction.high <= to_float(green - moving_off)
}

fn check_names(names: [Text]) {
  claim if succeeds { are_distinct(names) }

  for at, name in names {
    if names[..at].has(name) { fail invalid("two movements are named {name}") }
  }
}

fn File.conflicts(self, ending: Str, starting: Str) -> Bool {
  @clearances.get(ending)?.has(starting) == true
}

fn File.check_clearances(self, names: [Text]) {
  claim if succeeds { @has_conflicts_among(names) }
  claim if succeeds {
    every name in names { @clearances.has(name) }
  }

  left_out = names.filter(name => not @clearances.has(name))
  if not left_out.is_empty() {
    fail invalid("clearances: there's no row for {left_out.join(" or ")}")
  }

  for ending, row in @clearances { @check_row(ending, row, names) }
}

fn File.check_row(self, ending: Text, row: Map<Text, Interval>, names: [Text]) {
  claim if succeeds {
    names.has(ending) and every starting, _ in row { names.has(starting) }
  }

  if not names.has(ending) { fail invalid("clearances: no movement is named {ending}") }
  approach = @approaches.first_where(entry => entry.name == ending)  // A crossing has no yellow.
  for starting, clearance in row {
    if not names.has(starting) { fail invalid("clearances: no movement is named {starting}") }
    if starting == ending {
      fail invalid("clearances: {ending} can't conflict with itself")
    }

    if not @conflicts(starting, ending) {
      fail invalid("clearances: {ending} to {starting} is given, but not {starting} to {ending}")
    }

    if approach?.yellow is some(yellow) and clearance < yellow {
      fail invalid("clearances: {ending} to {starting} is shorter than its yellow of {yellow} s")
    }
  }
}

fn File.check_stages(self, names: [Text]) {
  listed = @stages else return
  if listed.is_empty() { fail invalid("stages: there has to be at least one") }
  for stage, members in listed { @check_stage(stage + 1, members, names) }

  left_out = names.filter(name => not listed.any(members => members.has(name)))
  if not left_out.is_empty() { fail invalid("stages: no stage has {left_out.join(" or ")}") }
}

fn File.check_stage(self, number: Int, members: [Text], names: [Text]) {
  place = "stages: stage {number}"
  if members.is_empty() {
    fail invalid("{place}: there has to be at least one movement")
  }

  for at, name in members {
    if not names.has(name) { fail invalid("{place}: no movement is named {name}") }
    if members[..at].has(name) { fail invalid("{place}: {name} is there twice") }
    if members[..at].first_where(other => @conflicts(other, name)) is some(other) {
      fail invalid("{place}: {other} conflicts with {name}")
    }
  }
}

fn File.check_placements(self) {
  for name, positions in @placements {
    if name.is_blank() { fail invalid("placements: a name can't be blank") }
    for approach, _ in positions {
      if not @approaches.any(entry => entry.name == approach) {
        fail invalid("placements: {name}: no approach is named {approach}")
      }
    }
  }
}

fn check_lengths(junction: Junction) {
  claim if succeeds {
    every at, movement in junction.movements { has_room_for(movement, at, junction.placements) }
  }

  for at, movement in junction.movements {
    if movement.traffic is :vehicles(road) {
      check_length(movement.name, road, at, junction.placements)
    }
  }
}

fn needed_for(distance: F64) -> F64 { distance + lead_in - rounding_error }

// Every placement has to fit, since they're all tried on the same road.
fn check_length(name: Str, road: Road, at: Size, placements: [Placement]) {
  claim if succeeds { is_long_enough(road, at, placements) }

  distances = placements.flat_map(each => each.detectors[at]) + [road.drivers.longest_stop()]
  too_far = distances.filter(distance => not (road.length >= needed_for(distance)))
  farthest = too_far.max() else return

  enough = needed_for(farthest).ceil()
  rule = "length_m has to be 50 m more than each detector's distance and the drivers' longest stop"
  advice = if enough <= longest_given_length {
    "{enough} would do"
  } else {
    "Leave it out, and its default of about {enough} will do"
  }

  fail invalid("approaches: {name}: {rule}. {advice}")
}
