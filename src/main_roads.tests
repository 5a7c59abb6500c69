// How long a road is, and that no placement has a say in it.
import json
import server/scenarios { CommandResult }
import ./main { greenend, printed, refusal }
import ./sample_files { Change, changed, example, set }

with scenarios

// Adds a placement named x ahead of the example's own, so that each of those changes its position.
fn first_placement(detectors: Str) -> Change {
  others = json.parse(example).at("placements").json()
  set("placements", "\{\"x\": {detectors}, {others.trim_prefix("\{")}")
}

fn too_short(approach: Str, enough: Int) -> CommandResult {
  rule = "length_m has to be 50 m more than each detector's distance and the drivers' longest stop"
  refusal("j.json: approaches: {approach}: {rule}. {enough} would do")
}

test "a placement that's far out doesn't change the others' rows" {
  distant = first_placement(`{"east": [2000], "west": [2000]}`)
  long_roads = ["east", "west"].map(name => set("approaches.{name}.length_m", 2050))
  compare = "compare j.json --duration 2m --csv"
  expect greenend(compare, changed(example, [distant])) == too_short("east", 2050)

  before = greenend(compare, changed(example, long_roads)).stdout
  after = greenend(compare, changed(example, long_roads + [distant])).stdout
  expect before.lines().size == 46
  expect after.lines().filter(row => not row.starts_with("x,")) == before.lines()
}

test "a road that's too short for a detector, or for its drivers to stop, is refused" {
  compare = "compare j.json --duration 60s"
  expect greenend(compare, changed(example, [first_placement(`{"east": [351]}`)]))
    == too_short("east", 401)

  only_near = changed(example, [
    set("placements.far.east", "[40]"),
    set("placements.pair.east", "[40]"),
    set("approaches.east.length_m", 203),
  ])
  expect greenend(compare, only_near) == too_short("east", 204)
}

test "each road has its own length" {
  file = changed(example, [
    set("approaches.east.length_m", 850),
    set("approaches.west.length_m", 265),
    first_placement(`{"east": [800]}`),
  ])
  expect greenend("run j.json --placement pair --extension 4 --duration 1h", file) == printed("""
    Movement  Stage  Greens  Arrived  Unfinished  Trapped  Delay (s)
    east          1      61      534          10        0        9.0
    west          1      61      411           5        0        6.8
    north         2      60      155           2        0       17.2
    walk          2       5        9           0        -       35.0

    Ended by        Greens  Trapped
    gap                178        0
    max_green            2        0
    detector_fault       0        0
    walk_time            5        0
    end_of_run           2        0

    """)
}
