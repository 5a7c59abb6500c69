// What `run` and `compare` print.
import server/scenarios { start_command }
import ./main { greenend, printed, with_file }
import ./sample_files { changed, example, set, without }

with scenarios

// With no vehicles and two known requests, every number can be worked out by hand.
const deserted = """
  \{
    "approaches": [\{
      "name": "road", "per_hour": 0, "speed_kmh": \{"low": 50, "high": 50},
      "junction_width_m": 10, "min_green": 5, "max_green": 20, "yellow": 3
    }],
    "crossings": [\{"name": "walk", "green": 6, "requests_at": [10, 30]}],
    "clearances": \{"road": \{"walk": 5}, "walk": \{"road": 8}},
    "placements": \{"none": \{}},
    "extensions": [2]
  }
  """

const broken_road = "run j.json --placement none --extension 2 --failed road --duration 100s"

type PerHour = Int where 0 <= it <= 3600

test "a run lists its greens, and a failed detector keeps asking" {
  expect greenend("{broken_road} --greens", deserted) == printed("""
    movement,start,end,reason,trapped
    road,2.0,34.1,detector_fault,0
    walk,39.1,49.1,walk_time,0
    road,57.1,104.0,end_of_run,0

    """)
}

test "a run's summary" {
  expect greenend(broken_road, deserted) == printed("""
    Movement  Stage  Greens  Arrived  Unfinished  Trapped  Delay (s)
    road          1       2        0           0        0          -
    walk          2       1        2           0        -       19.1

    Ended by        Greens  Trapped
    gap                  0        0
    max_green            0        0
    detector_fault       1        0
    walk_time            1        0
    end_of_run           1        0

    """)
}

// The people who ask at 10 s and 30 s wait 0.1 s each at an idle junction. When the button has
// failed, the crossing is green again every 10 s, just as they come.
test "a comparison" {
  expect greenend("compare j.json --duration 100s", deserted) == printed("""
    Every run meets the same 0 vehicles.

    With all detectors working
    Placement  Extension (s)  Trapped  Delay (s)  Crossing wait (s)  Max-outs  Unfinished
    none                 2.0        0          -                0.1         0           0  *

    * No other row is better on trapped drivers or on delay without being worse on the other.

    With a failed detector on one movement: trapped / delay (s) / unfinished
    Placement  Extension (s)            road            walk
    none                 2.0  0 /    - /   0  0 /    - /   0

    """)

  expect greenend("compare j.json --duration 100s --csv", deserted) == printed("""
    placement,extension,failed,vehicles,trapped,delay,crossing_wait,max_outs,unfinished
    none,2.0,,0,0,,0.1,0,0
    none,2.0,road,0,0,,19.1,0,0
    none,2.0,walk,0,0,,0.0,0,0

    """)
}

test "rows that tie keep the file's order, and each has a star" {
  file = changed(example, [
    set("approaches.east.per_hour", 0),
    set("approaches.west.per_hour", 0),
    set("approaches.north.per_hour", 0),
    without("placements.pair"),
    set("extensions", "[4, 1.5]"),
  ])
  expect greenend("compare j.json --duration 700s", file) == printed("""
    Every run meets the same 0 vehicles.

    With all detectors working
    Placement  Extension (s)  Trapped  Delay (s)  Crossing wait (s)  Max-outs  Unfinished
    near                 4.0        0          -                0.1         0           0  *
    near                 1.5        0          -                0.1         0           0  *
    far                  4.0        0          -                0.1         0           0  *
    far                  1.5        0          -                0.1         0           0  *

    * No other row is better on trapped drivers or on delay without being worse on the other.

    With a failed detector on one movement: trapped / delay (s) / unfinished
    Placement  Extension (s)            east            west           north            walk
    near                 4.0  0 /    - /   0  0 /    - /   0  0 /    - /   0  0 /    - /   0
    near                 1.5  0 /    - /   0  0 /    - /   0  0 /    - /   0  0 /    - /   0
    far                  4.0  0 /    - /   0  0 /    - /   0  0 /    - /   0  0 /    - /   0
    far                  1.5  0 /    - /   0  0 /    - /   0  0 /    - /   0  0 /    - /   0

    """)
}

test "in CSV, a name that a spreadsheet could take for a formula gets a ' in front" {
  file = changed(example, [
    set("placements", `{"-40 m": {"east": [40], "west": [40], "north": [25]}}`),
    set("extensions", "[2.5]"),
  ])
  expect greenend("compare j.json --duration 600s --seed 3 --csv", file) == printed("""
    placement,extension,failed,vehicles,trapped,delay,crossing_wait,max_outs,unfinished
    "'-40 m","2.5","","159","1","8.3","9.8","0","11"
    "'-40 m","2.5","east","159","0","10.6","31.5","1","8"
    "'-40 m","2.5","west","159","0","10.6","31.5","1","8"
    "'-40 m","2.5","north","159","0","15.3","34.4","0","8"
    "'-40 m","2.5","walk","159","1","10.6","23.1","0","8"

    """)
}

test "a comparison shows the vehicles that an overloaded road leaves unfinished" {
  file = changed(example, [
    set("approaches.north.per_hour", 700),
    without("placements.near"),
    without("placements.far"),
    set("extensions", "[1.5, 4]"),
  ])
  expect greenend("compare j.json --duration 1h", file) == printed("""
    Every run meets the same 1,646 vehicles.

    With all detectors working
    Placement  Extension (s)  Trapped  Delay (s)  Crossing wait (s)  Max-outs  Unfinished
    pair                 4.0        0       67.0               26.6        60          53  *
    pair                 1.5        3       29.0               37.0        50          26  *

    * No other row is better on trapped drivers or on delay without being worse on the other.

    With a failed detector on one movement: trapped / delay (s) / unfinished
    Placement  Extension (s)             east             west           north            walk
    pair                 4.0  0 / 226.1 / 198  0 / 226.1 / 198  0 / 67.1 /  53  0 / 67.1 /  53
    pair                 1.5  0 / 226.1 / 198  0 / 226.1 / 198  1 / 27.2 /  21  4 / 28.9 /  26

    """)
}

// This reads both commands' reports as a user would. The crossing is busy, so that people are often
// left waiting too.
test "each run of a comparison has the sums of what `run` shows for the approaches" (
  east: PerHour,
  north: PerHour,
  seed: u8,
) {
  file = changed(example, [
    set("approaches.east.per_hour", east),
    set("approaches.north.per_hour", north),
    set("crossings.walk.per_hour", 600),
    set("extensions", "[2.5]"),
  ])
  options = "j.json --duration 2m --seed {seed}"
  compared = greenend("compare {options} --csv", file).stdout
  rows = compared.lines().map(line => line.split(',').list())
  expect rows.size == 16
  for row in rows[1..] {
    failure = if row[2].is_empty() { "" } else { "--failed {row[2]}" }
    summary = greenend("run {options} --placement {row[0]} --extension 2.5 {failure}", file).stdout
    table = summary.lines().map(line => line.words().list())
    for (field, heading) in [
      ("vehicles", "Arrived"),
      ("trapped", "Trapped"),
      ("unfinished", "Unfinished"),
    ] {
      expect rows[0].find(field) is some(at)
        and table[0].find(heading) is some(column)
        and row[at].to_int()
          == table[1..4].sum(cells => cells[column].to_int() else panic("a count"))
    }
  }
}

test "a reader that goes away ends the tool with 141" {
  with_file(deserted, () => {
    process = start_command(broken_road)
    process.close_output()
    expect process.wait_for_exit(1m) == 141
  })
}
