// These tests run the real main on a simulated machine.
import json
import server/scenarios { CommandResult, run_command, start_command }
import ./sample_files { Change, changed, example, four_stages, set, without }

with scenarios

fn with_file(file: Str, scene: fn()) {
  files: [(Str, [u8])] = [("j.json", file)]
  scenarios.run(main, autostart: false, files: files, scene)
}

// Runs the command on a machine whose only file is this one, named j.json.
fn greenend(command: Str, file: Str) -> CommandResult {
  var result = CommandResult {}
  with_file(file, () => { result = run_command(command) })
  result
}

fn printed(output: Str) -> CommandResult { CommandResult { stdout: output } }

fn refusal(message: Str) -> CommandResult {
  CommandResult { exit_code: 2, stderr: "greenend: {message}\n" }
}

// With no vehicles and two known requests, every number can be worked out by hand.
const deserted = """
  \{
    "approaches": [\{
      "name": "road", "per_hour": 0, "speed_kmh": \{"low": 50, "high": 50},
      "junction_width_m": 10, "min_green": 5, "max_green": 20, "yellow": 3
    }],
    "crossings": [\{"name": "walk", "green": 6, "requests_at": [10, 30]}],
    "clearances": \{"road": \{"walk": 5}, "walk": \{"road": 8}},
    "placements": \{"none": \{}},
    "extensions": [2]
  }
  """

const broken_road = "run j.json --placement none --extension 2 --failed road --duration 100s"

fn given_twice(option: Str) -> CommandResult { refusal("{option} was given twice (see --help)") }

type PerHour = Int where 0 <= it <= 3600

// Adds a placement named x ahead of the example's own, so that each of those changes its position.
fn first_placement(detectors: Str) -> Change {
  others = json.parse(example).at("placements").json()
  set("placements", "\{\"x\": {detectors}, {others.trim_prefix("\{")}")
}

fn too_short(approach: Str, enough: Int) -> CommandResult {
  rule = "length_m has to be 50 m more than each detector's distance and the drivers' longest stop"
  refusal("j.json: approaches: {approach}: {rule}. {enough} would do")
}

// Everyone takes 2.5 s to react, and north has a short green.
fn slow_starters(max_green: Seconds, flashing: Seconds) -> Text {
  changed(example, [
    set("drivers.reaction", `{"low": 2.5, "high": 2.5}`),
    set("approaches.north.min_green", 2),
    set("approaches.north.max_green", max_green),
    set("flashing_green", flashing),
  ])
}

const broken_north = "run j.json --placement pair --extension 2.5 --duration 1h --failed north"

const no_conflicts_with_walk: List<Change> = [
  without("clearances.east.walk"),
  without("clearances.west.walk"),
]

const list_greens = "run j.json --placement near --extension 2.5 --duration 200s --greens"

const run_pair = "run j.json --placement pair --extension 2.5"

const run_near = "run j.json --placement near --extension 2.5"

test "a run lists its greens, and a failed detector keeps asking" {
  expect greenend("{broken_road} --greens", deserted) == printed("""
    movement,start,end,reason,trapped
    road,2.0,34.1,detector_fault,0
    walk,39.1,49.1,walk_time,0
    road,57.1,104.0,end_of_run,0

    """)
}

test "a run's summary" {
  expect greenend(broken_road, deserted) == printed("""
    Movement  Stage  Greens  Arrived  Unfinished  Trapped  Delay (s)
    road          1       2        0           0        0          -
    walk          2       1        2           0        -       19.1

    Ended by        Greens  Trapped
    gap                  0        0
    max_green            0        0
    detector_fault       1        0
    walk_time            1        0
    end_of_run           1        0

    """)
}

// The people who ask at 10 s and 30 s wait 0.1 s each at an idle junction. When the button has
// failed, the crossing is green again every 10 s, just as they come.
test "a comparison" {
  expect greenend("compare j.json --duration 100s", deserted) == printed("""
    Every run meets the same 0 vehicles.

    With all detectors working
    Placement  Extension (s)  Trapped  Delay (s)  Crossing wait (s)  Max-outs  Unfinished
    none                 2.0        0          -                0.1         0           0  *

    * No other row is better on trapped drivers or on delay without being worse on the other.

    With a failed detector on one movement: trapped / delay (s) / unfinished
    Placement  Extension (s)            road            walk
    none                 2.0  0 /    - /   0  0 /    - /   0

    """)

  expect greenend("compare j.json --duration 100s --csv", deserted) == printed("""
    placement,extension,failed,vehicles,trapped,delay,crossing_wait,max_outs,unfinished
    none,2.0,,0,0,,0.1,0,0
    none,2.0,road,0,0,,19.1,0,0
    none,2.0,walk,0,0,,0.0,0,0

    """)
}

test "a run and a comparison meet the same traffic, which only the seed changes" {
  run = "run j.json --placement far --extension 4 --duration 10m"
  arrivals = List.filled_by(2, seed => {
    summary = greenend("{run} --seed {seed}", example).stdout.lines().map(line => Text(line))
    summary[1..4].sum(row => row.words().get(3)?.to_int() else panic("that's the arrivals"))
  })

  expect arrivals[0] != arrivals[1]
  compared = greenend("compare j.json --duration 10m --seed 0 --csv", example).stdout
  expect compared.lines().size == 46
  for row in compared.lines()[1..] { expect row.split(',').get(3)?.to_int() == arrivals[0] }
}

test "a run tries just what its options say" {
  extension: Interval = each(0, 1.5, 30)
  junction = junction_file.parse(example)
  trial = Trial { placement: junction.placements[2], extension, failed: 3 }
  outcome = simulate_trial(junction, trial, Conditions { duration: 600, seed: 5 })
  options = "--placement pair --extension {extension} --failed walk --duration 10m --seed 5"
  expect greenend("run j.json {options}", example) == printed(run_report.summary(junction, outcome))
}

test "bad input is refused" {
  expect greenend("run x.json --placement far --extension 2", example)
    == refusal("x.json: no such file or folder")
  expect greenend("run j.json --placement far --extension 2", "[")
    == refusal("j.json: must be JSON, but ends too soon")
  expect greenend("run j.json --placement fra --extension 2", example)
    == refusal("no placement is named fra. The file has near, far, pair")
  expect greenend("run j.json --placement far --extension 2 --failed south", example)
    == refusal("no movement is named south. The file has east, west, north, walk")
  expect greenend("run j.json --placement far --extension -1", example).exit_code == 2
  expect greenend("run j.json --placement far --extension 2 --duration 0s", example).exit_code == 2
}

test "a reader that goes away ends the tool with 141" {
  with_file(deserted, () => {
    process = start_command(broken_road)
    process.close_output()
    expect process.wait_for_exit(1m) == 141
  })
}

test "a placement that's far out doesn't change the others' rows" {
  distant = first_placement(`{"east": [2000], "west": [2000]}`)
  long_roads = ["east", "west"].map(name => set("approaches.{name}.length_m", 2050))
  compare = "compare j.json --duration 2m --csv"
  expect greenend(compare, changed(example, [distant])) == too_short("east", 2050)

  before = greenend(compare, changed(example, long_roads)).stdout
  after = greenend(compare, changed(example, long_roads + [distant])).stdout
  expect before.lines().size == 46
  expect after.lines().filter(row => not row.starts_with("x,")) == before.lines()
}

test "a road that's too short for a detector, or for its drivers to stop, is refused" {
  compare = "compare j.json --duration 60s"
  expect greenend(compare, changed(example, [first_placement(`{"east": [351]}`)]))
    == too_short("east", 401)

  only_near = changed(example, [
    set("placements.far.east", "[40]"),
    set("placements.pair.east", "[40]"),
    set("approaches.east.length_m", 203),
  ])
  expect greenend(compare, only_near) == too_short("east", 204)
}

test "each road has its own length" {
  file = changed(example, [
    set("approaches.east.length_m", 850),
    set("approaches.west.length_m", 265),
    first_placement(`{"east": [800]}`),
  ])
  expect greenend("run j.json --placement pair --extension 4 --duration 1h", file) == printed("""
    Movement  Stage  Greens  Arrived  Unfinished  Trapped  Delay (s)
    east          1      61      534          10        0        9.0
    west          1      61      411           5        0        6.8
    north         2      60      155           2        0       17.2
    walk          2       5        9           0        -       35.0

    Ended by        Greens  Trapped
    gap                178        0
    max_green            2        0
    detector_fault       0        0
    walk_time            5        0
    end_of_run           2        0

    """)
}

test "a green that's too short to move anyone is refused, whatever its flashing" {
  rule = "max_green has to be at least 1 s longer than the drivers' highest reaction of 2.5 s"
  refused = refusal("j.json: approaches: north: {rule}")
  expect greenend(broken_north, slow_starters(2, flashing: 0)) == refused
  expect greenend("compare j.json --duration 60s", slow_starters(3.4, flashing: 4)) == refused
}

test "a green that's just 1 s longer than the reaction serves a failed detector" {
  expect greenend(broken_north, slow_starters(3.5, flashing: 0)) == printed("""
    Movement  Stage  Greens  Arrived  Unfinished  Trapped  Delay (s)
    east          1     101      534           6       19        8.7
    west          1     101      411           6       22        6.0
    north         2     101      155          44        0      518.1
    walk          2       6        9           0        -       30.4

    Ended by        Greens  Trapped
    gap                191       39
    max_green            9        2
    detector_fault     101        0
    walk_time            6        0
    end_of_run           2        0

    """)
}

test "a longer queue_gap holds the green for a jam of slow drivers" {
  file = changed(example, [
    set("drivers.reaction", `{"low": 1.5, "high": 2.5}`),
    set("approaches.east.per_hour", 1800),
    set("approaches.east.queue_gap", 3),
    set("approaches.west.per_hour", 0),
    set("placements.none", `{}`),
  ])
  expect greenend("run j.json --placement none --extension 2.5 --duration 1h", file) == printed("""
    Movement  Stage  Greens  Arrived  Unfinished  Trapped  Delay (s)
    east          1      39     1789         732        1      721.7
    west          1      38        0           0        0          -
    north         2      38      155           2        3       37.1
    walk          2       5        9           0        -       34.6

    Ended by        Greens  Trapped
    gap                 73        2
    max_green           40        2
    detector_fault       0        0
    walk_time            5        0
    end_of_run           2        0

    """)
}

test "a placement's third detector counts too" {
  file = changed(example, [
    set("placements.three", `{"east": [215, 175, 130], "west": [215, 175, 130]}`),
  ])
  expect greenend("run j.json --placement three --extension 2 --duration 1h", file) == printed("""
    Movement  Stage  Greens  Arrived  Unfinished  Trapped  Delay (s)
    east          1      65      534           5        1        8.1
    west          1      65      411           8        1        7.8
    north         2      64      155           2        0       18.9
    walk          2       5        9           0        -       22.2

    Ended by        Greens  Trapped
    gap                192        2
    max_green            0        0
    detector_fault       0        0
    walk_time            5        0
    end_of_run           2        0

    """)
}

test "a long extension carries a pulse from the red into the green" {
  expect greenend("run j.json --placement far --extension 15 --duration 1h", example) == printed("""
    Movement  Stage  Greens  Arrived  Unfinished  Trapped  Delay (s)
    east          1      41      534           6        0        9.4
    west          1      41      411           6        0        8.5
    north         2      40      155           2        0       28.7
    walk          2       6        9           0        -       38.9

    Ended by        Greens  Trapped
    gap                 50        0
    max_green           70        0
    detector_fault       0        0
    walk_time            6        0
    end_of_run           2        0

    """)
}

test "a loop's gap is counted from the start of the green, however long red and yellow is" {
  file = """
    \{
      "approaches": [\{
        "name": "a", "per_hour": 300, "speed_kmh": \{"low": 10, "high": 20},
        "junction_width_m": 10, "yellow": 2, "min_green": 3, "max_green": 4, "queue_gap": 5
      }],
      "crossings": [\{"name": "w", "green": 0.5, "per_hour": 600}],
      "clearances": \{"a": \{"w": 2}, "w": \{"a": 1}},
      "placements": \{"p": \{"a": [40]}},
      "extensions": [1],
      "flashing_green": 0,
      "red_yellow": 4
    }
    """
  expect greenend("run j.json --placement p --extension 1 --duration 300s --greens", file)
    == printed("""
      movement,start,end,reason,trapped
      w,6.7,7.2,walk_time,0
      w,8.4,8.9,walk_time,0
      w,25.4,25.9,walk_time,0
      w,34.5,35.0,walk_time,0
      w,37.2,37.7,walk_time,0
      w,39.5,40.0,walk_time,0
      w,42.1,42.6,walk_time,0
      w,43.0,43.5,walk_time,0
      w,46.3,46.8,walk_time,0
      w,49.2,49.7,walk_time,0
      w,51.5,52.0,walk_time,0
      w,73.7,74.2,walk_time,0
      w,90.0,90.5,walk_time,0
      w,109.9,110.4,walk_time,0
      w,113.3,113.8,walk_time,0
      w,115.0,115.5,walk_time,0
      w,116.3,116.8,walk_time,0
      w,137.4,137.9,walk_time,0
      w,138.7,139.2,walk_time,0
      w,145.0,145.5,walk_time,0
      a,149.9,176.4,gap,1
      w,178.4,178.9,walk_time,0
      w,180.3,180.8,walk_time,0
      w,184.1,184.6,walk_time,0
      w,191.5,192.0,walk_time,0
      a,201.5,211.5,max_green,0
      w,213.5,214.0,walk_time,0
      a,218.0,232.4,gap,0
      w,234.4,234.9,walk_time,0
      a,239.8,243.8,max_green,1
      w,245.8,246.3,walk_time,0
      a,250.3,254.3,max_green,1
      w,256.3,256.8,walk_time,0
      a,260.8,269.4,gap,1
      w,271.4,271.9,walk_time,0
      a,275.9,280.3,max_green,1
      w,282.3,282.8,walk_time,0
      a,286.8,290.8,max_green,1
      w,292.8,293.3,walk_time,0
      a,297.3,300.3,end_of_run,0

      """)
}

test "a junction runs under its own stages, and a shared green is counted once" {
  expect greenend("{run_pair} --duration 3600s", four_stages) == printed("""
    Movement   Stage  Greens  Arrived  Unfinished  Trapped  Delay (s)
    W          1+2+4      38      682           6        2        6.6
    E              1      50      564          12        0       23.2
    W-left         2      46       87           1        0       29.1
    S-left         3      37      112           5        1       35.3
    S-right      2+3      48      183           4        2       22.9
    side-walk      4      24       32           0        -       37.0

    Ended by        Greens  Trapped
    gap                203        3
    max_green           14        2
    detector_fault       0        0
    walk_time           24        0
    end_of_run           2        0

    """)
}

test "a failed detector's green that stays keeps nobody from being served" {
  lane = """
    "per_hour": 0, "speed_kmh": \{"low": 40, "high": 60},
    "junction_width_m": 18, "min_green": 8, "max_green": 30, "yellow": 4
    """
  file = """
    \{
      "approaches": [\{"name": "main", {lane}}, \{"name": "opposite", {lane}}],
      "crossings": [
        \{"name": "beside", "green": 6, "requests_at": [30, 115]},
        \{"name": "across", "green": 6, "requests_at": [20, 90]}
      ],
      "clearances": \{
        "main": \{"across": 6}, "opposite": \{"beside": 6, "across": 6},
        "beside": \{"opposite": 9}, "across": \{"main": 9, "opposite": 9}
      },
      "stages": [["main", "opposite"], ["main", "beside"], ["across"]],
      "placements": \{"none": \{}},
      "extensions": [2]
    }
    """
  options = "--placement none --extension 2 --duration 180s --failed main --greens"
  expect greenend("run j.json {options}", file) == printed("""
    movement,start,end,reason,trapped
    main,2.0,54.1,detector_fault,0
    beside,30.1,40.1,walk_time,0
    across,60.1,70.1,walk_time,0
    main,79.1,135.1,detector_fault,0
    opposite,79.1,119.1,gap,0
    beside,125.1,135.1,walk_time,0
    across,141.1,151.1,walk_time,0
    main,160.1,184.0,end_of_run,0
    opposite,160.1,184.0,end_of_run,0

    """)
}

test "in heavy traffic, a shared green ends just after the other's max-out" {
  file = changed(four_stages, [
    set("approaches.W.per_hour", 900),
    set("approaches.E.per_hour", 900),
    set("approaches.W.max_green", 20),
    set("approaches.E.max_green", 20),
    set("stages.0", `["W", "W-left", "S-right"]`),
    set("stages.1", `["W", "E"]`),
  ])
  expect greenend("{run_pair} --duration 300s --greens", file) == printed("""
    movement,start,end,reason,trapped
    side-walk,8.7,18.7,walk_time,0
    W,10.7,63.0,max_green,0
    E,27.7,62.9,max_green,0
    S-right,68.9,80.3,gap,0
    S-left,69.0,80.3,gap,0
    W,86.3,125.8,max_green,0
    W-left,86.4,95.7,gap,0
    S-right,86.4,95.7,gap,0
    E,101.7,125.7,max_green,0
    S-right,131.7,146.7,gap,0
    S-left,131.8,146.7,gap,0
    side-walk,150.7,160.7,walk_time,0
    W,152.7,215.2,gap,0
    W-left,168.7,185.1,gap,0
    S-right,170.7,185.1,gap,0
    E,191.1,215.1,max_green,0
    S-right,221.1,232.3,gap,0
    S-left,221.2,232.3,gap,0
    side-walk,236.3,246.3,walk_time,0
    W,238.3,279.4,max_green,0
    E,255.3,279.3,max_green,0
    S-right,285.3,301.9,gap,0
    S-left,285.4,301.9,gap,0

    """)
}

test "a stage may repeat another, and a crossing that's in two never stays" {
  file = changed(example, [
    set("stages", `[["north", "walk"], ["east", "west"], ["walk"], ["east", "west"]]`),
  ])
  expect greenend("{run_pair} --duration 240s --failed walk --greens", file) == printed("""
    movement,start,end,reason,trapped
    walk,0.0,10.0,walk_time,0
    walk,10.0,20.0,walk_time,0
    east,29.0,50.6,gap,0
    west,29.0,50.6,gap,0
    walk,57.6,67.6,walk_time,0
    east,76.6,99.4,gap,0
    west,76.6,99.4,gap,0
    north,105.4,117.7,gap,0
    walk,106.4,116.4,walk_time,0
    east,125.4,137.4,gap,0
    west,125.4,137.4,gap,0
    walk,144.4,154.4,walk_time,0
    east,163.4,179.9,gap,0
    west,163.4,179.9,gap,0
    north,185.9,200.9,gap,0
    walk,186.9,196.9,walk_time,0
    east,206.9,225.9,gap,0
    west,206.9,225.9,gap,0
    walk,232.9,242.9,walk_time,0

    """)
}

test "a comparison uses the junction's own stages" {
  file = changed(four_stages, [without("placements.three"), set("extensions", "[2.5]")])
  expect greenend("compare j.json --duration 900s --csv", file) == printed("""
    placement,extension,failed,vehicles,trapped,delay,crossing_wait,max_outs,unfinished
    pair,2.5,,424,2,19.4,34.0,4,17
    pair,2.5,W,424,0,23.9,24.4,2,26
    pair,2.5,E,424,3,22.1,53.7,1,24
    pair,2.5,W-left,424,1,20.9,38.6,8,22
    pair,2.5,S-left,424,2,22.7,40.9,4,23
    pair,2.5,S-right,424,2,19.3,39.5,2,15
    pair,2.5,side-walk,424,0,22.0,44.8,6,17
    near,2.5,,424,2,20.0,29.6,2,17
    near,2.5,W,424,0,25.2,24.5,2,26
    near,2.5,E,424,0,22.5,55.4,3,17
    near,2.5,W-left,424,1,21.9,30.4,4,22
    near,2.5,S-left,424,1,23.1,43.0,3,21
    near,2.5,S-right,424,1,20.4,31.7,2,16
    near,2.5,side-walk,424,1,20.0,41.9,5,22

    """)
}

test "stages that have a conflict, or leave a movement out, are refused" {
  compare = "compare j.json --duration 60s"
  expect greenend(compare, changed(four_stages, [set("stages.2", `["S-left", "S-right", "W"]`)]))
    == refusal("j.json: stages: stage 3: S-left conflicts with W")
  expect greenend(compare, changed(four_stages, [without("stages.3")]))
    == refusal("j.json: stages: no stage has side-walk")
}

test "a side road's call_delay gives the main road fewer greens" {
  file = changed(example, [set("approaches.north.call_delay", 20)])
  expect greenend("{run_near} --duration 3600s", file) == printed("""
    Movement  Stage  Greens  Arrived  Unfinished  Trapped  Delay (s)
    east          1      53      534           4        1        8.7
    west          1      53      411           6        2        8.1
    north         2      53      155           4        0       23.1
    walk          2       6        9           0        -       31.6

    Ended by        Greens  Trapped
    gap                158        3
    max_green            0        0
    detector_fault       0        0
    walk_time            6        0
    end_of_run           1        0

    """)
}

test "a call_delay may have a tenth" {
  file = changed(example, [set("approaches.north.call_delay", 12.5)])
  expect greenend("run j.json --placement far --extension 4 --duration 300s --greens", file)
    == printed("""
      movement,start,end,reason,trapped
      east,17.1,71.9,gap,0
      west,19.4,71.9,gap,0
      north,77.9,87.2,gap,0
      east,93.2,110.8,gap,0
      west,93.2,110.8,gap,0
      north,116.8,133.8,gap,0
      walk,117.8,127.8,walk_time,0
      east,139.8,203.9,gap,0
      west,139.8,203.9,gap,0
      north,209.9,221.3,gap,0
      east,227.3,273.7,gap,0
      west,227.3,273.7,gap,0
      north,279.7,298.3,gap,0

      """)
}

test "with a call_delay of 0, the loop asks but a far detector doesn't" {
  file = changed(example, [set("approaches.north.call_delay", 0)])
  expect greenend("run j.json --placement far --extension 2.5 --duration 300s --greens", file)
    == printed("""
      movement,start,end,reason,trapped
      east,17.1,70.4,gap,0
      west,19.4,70.4,gap,0
      north,76.4,85.7,gap,0
      east,91.7,108.7,gap,0
      west,91.7,108.7,gap,0
      north,114.7,132.1,gap,0
      walk,115.7,125.7,walk_time,0
      east,138.1,179.0,gap,0
      west,138.1,179.0,gap,0
      north,185.0,196.4,gap,0
      east,202.4,249.3,gap,0
      west,202.4,249.3,gap,0
      north,255.3,264.3,gap,0
      east,270.3,290.9,gap,0
      west,270.3,290.9,gap,0
      north,296.9,305.9,end_of_run,0

      """)
}

test "an approach goes with its stage, however long its call_delay" {
  file = changed(example, [set("approaches.west.call_delay", 120)])
  expect greenend("run j.json --placement pair --extension 2.5 --duration 300s --greens", file)
    == printed("""
      movement,start,end,reason,trapped
      east,15.7,50.6,gap,0
      west,15.7,50.6,gap,0
      north,56.6,65.9,gap,0
      east,71.9,99.4,gap,0
      west,71.9,99.4,gap,0
      north,105.4,123.9,gap,0
      walk,106.4,116.4,walk_time,0
      east,129.9,147.4,gap,0
      west,129.9,147.4,gap,0
      north,153.4,164.4,gap,0
      walk,154.4,164.4,walk_time,0
      east,173.4,203.3,gap,0
      west,173.4,203.3,gap,0
      north,209.3,220.7,gap,0
      east,226.7,241.2,gap,0
      west,226.7,241.2,gap,0
      north,247.2,256.2,gap,0
      east,262.2,304.0,end_of_run,0
      west,262.2,304.0,end_of_run,0

      """)
}

test "every approach may have a call_delay" {
  var changes: List<Change> = [set("flashing_green", 0)]
  for name in ["east", "west", "north"] {
    changes += [
      set("approaches.{name}.per_hour", 400),
      set("approaches.{name}.min_green", 5),
      set("approaches.{name}.max_green", 10),
      set("approaches.{name}.yellow", 3),
      set("approaches.{name}.call_delay", 15),
    ]
  }

  command = "run j.json --placement far --extension 4 --duration 1800s --seed 2"
  expect greenend(command, changed(example, changes)) == printed("""
    Movement  Stage  Greens  Arrived  Unfinished  Trapped  Delay (s)
    east          1      33      203           5        8       13.4
    west          1      33      195           3        2       14.1
    north         2      32      215           7        1       14.4
    walk          2      12       12           0        -       10.3

    Ended by        Greens  Trapped
    gap                 84        9
    max_green           12        2
    detector_fault       0        0
    walk_time           12        0
    end_of_run           2        0

    """)
}

test "a shared approach may have a call_delay" {
  stages = """
    [["W", "E"], ["W", "side-walk"], ["W", "W-left", "S-right"], ["S-left", "S-right"],
    ["W", "side-walk"]]
    """
  file = changed(four_stages, [
    set("approaches.W-left.call_delay", 5),
    set("approaches.S-right.call_delay", 10),
    set("crossings.side-walk.per_hour", 60),
    set("stages", stages),
  ])
  expect greenend("run j.json --placement pair --extension 2.5 --duration 1800s", file)
    == printed("""
      Movement     Stage  Greens  Arrived  Unfinished  Trapped  Delay (s)
      W          1+2+3+5      19      325           4        0        7.3
      E                1      21      264           2        0       25.1
      W-left           3      21       45           3        0       41.1
      S-left           4      18       61           1        1       40.8
      S-right        3+4      21       87           2        1       27.9
      side-walk      2+5      19       35           1        -       25.0

      Ended by        Greens  Trapped
      gap                 90        2
      max_green            7        0
      detector_fault       0        0
      walk_time           19        0
      end_of_run           3        0

      """)
}

test "a call_delay that's out of range is refused" {
  file = changed(example, [set("approaches.north.call_delay", each("120.1", "-1"))])
  expect greenend(run_near, file)
    == refusal("j.json: approaches: north: call_delay: must be 0 to 120")
}

test "a movement that the table of conflicts leaves out is refused" {
  file = changed(example, no_conflicts_with_walk + [without("clearances.walk")])
  expect greenend(list_greens, file) == refusal("j.json: clearances: there's no row for walk")
}

test "a movement with an empty row conflicts with nothing" {
  file = changed(example, no_conflicts_with_walk + [set("clearances.walk", `{}`)])
  expect greenend(list_greens, file) == printed("""
    movement,start,end,reason,trapped
    east,26.0,51.4,gap,0
    west,27.6,51.4,gap,0
    north,57.4,66.7,gap,0
    east,72.7,107.6,gap,0
    west,72.7,107.6,gap,0
    walk,90.1,100.1,walk_time,0
    north,113.6,131.3,gap,0
    walk,127.3,137.3,walk_time,0
    east,137.3,173.4,gap,0
    west,137.3,173.4,gap,0
    north,179.4,190.8,gap,0
    east,196.8,208.8,end_of_run,0
    west,196.8,208.8,end_of_run,0

    """)
}

test "a comparison shows the vehicles that an overloaded road leaves unfinished" {
  file = changed(example, [
    set("approaches.north.per_hour", 700),
    without("placements.near"),
    without("placements.far"),
    set("extensions", "[1.5, 4]"),
  ])
  expect greenend("compare j.json --duration 1h", file) == printed("""
    Every run meets the same 1,646 vehicles.

    With all detectors working
    Placement  Extension (s)  Trapped  Delay (s)  Crossing wait (s)  Max-outs  Unfinished
    pair                 4.0        0       67.0               26.6        60          53  *
    pair                 1.5        3       29.0               37.0        50          26  *

    * No other row is better on trapped drivers or on delay without being worse on the other.

    With a failed detector on one movement: trapped / delay (s) / unfinished
    Placement  Extension (s)             east             west           north            walk
    pair                 4.0  0 / 226.1 / 198  0 / 226.1 / 198  0 / 67.1 /  53  0 / 67.1 /  53
    pair                 1.5  0 / 226.1 / 198  0 / 226.1 / 198  1 / 27.2 /  21  4 / 28.9 /  26

    """)
}

// This reads both commands' reports as a user would. The crossing is busy, so that people are often
// left waiting too.
test "each run of a comparison has the sums of what `run` shows for the approaches" (
  east: PerHour,
  north: PerHour,
  seed: u8,
) {
  file = changed(example, [
    set("approaches.east.per_hour", east),
    set("approaches.north.per_hour", north),
    set("crossings.walk.per_hour", 600),
    set("extensions", "[2.5]"),
  ])
  options = "j.json --duration 2m --seed {seed}"
  compared = greenend("compare {options} --csv", file).stdout
  rows = compared.lines().map(line => line.split(',').list())
  expect rows.size == 16
  for row in rows[1..] {
    failure = if row[2].is_empty() { "" } else { "--failed {row[2]}" }
    summary = greenend("run {options} --placement {row[0]} --extension 2.5 {failure}", file).stdout
    table = summary.lines().map(line => line.words().list())
    for (field, heading) in [
      ("vehicles", "Arrived"),
      ("trapped", "Trapped"),
      ("unfinished", "Unfinished"),
    ] {
      expect rows[0].find(field) is some(at)
        and table[0].find(heading) is some(column)
        and row[at].to_int()
          == table[1..4].sum(cells => cells[column].to_int() else panic("a count"))
    }
  }
}

// At north's yellow at 5,980.8 s, a driver is 5 m over the line, and has 30 m to go in 6 s.
test "a slow driver who's over the line, and won't be out in time, is trapped" {
  file = changed(example, [
    set("approaches.north.speed_kmh", `{"low": 15, "high": 25}`),
    set("approaches.north.junction_width_m", 30),
  ])
  expect greenend("run j.json --placement near --extension 2.5 --duration 2h", file) == printed("""
    Movement  Stage  Greens  Arrived  Unfinished  Trapped  Delay (s)
    east          1     139     1081           5        2       11.1
    west          1     139      833           3        2        9.7
    north         2     138      272           3        4       17.2
    walk          2      26       32           1        -       19.6

    Ended by        Greens  Trapped
    gap                412        8
    max_green            2        0
    detector_fault       0        0
    walk_time           26        0
    end_of_run           2        0

    """)
}

test "an option that takes a value is refused a second one, even the same, but a flag isn't" {
  options: List<Text> = [
    "--placement near", "--extension 2.5", "--failed east", "--duration 60s", "--seed 1",
  ]
  run = "run j.json {options.join(" ")} --greens"
  for again in options + ["--failed north", "--placement far"] {
    refused = given_twice(again.cut(' ').0)
    expect greenend("{run} {again}", example) == refused
    expect greenend("{run} {again.replace(" ", "=")}", example) == refused
  }

  expect greenend("--seed 1 compare j.json --duration 60s --seed 2", example)
    == given_twice("--seed")
  expect greenend("{run} --greens", example) == printed(greenend(run, example).stdout)
}

test "an approach with a call_delay goes with its stage in a run's first turn too" {
  file = changed(example, [
    set("approaches.west.call_delay", 120),
    set("approaches.north.per_hour", 5),
    set("crossings.walk.per_hour", 0),
    set("crossings.walk.requests_at", "[]"),
  ])
  expect greenend("{run_near} --duration 300s --greens", file) == printed("""
    movement,start,end,reason,trapped
    east,26.0,304.0,end_of_run,0
    west,26.0,304.0,end_of_run,0

    """)
}

test "a failed detector's first turn takes along its own stage's call_delay, and no other's" {
  file = changed(example, [
    set("approaches.west.call_delay", 20),
    set("approaches.north.call_delay", 20),
  ])
  expect greenend("{run_near} --duration 200s --failed east --greens", file) == printed("""
    movement,start,end,reason,trapped
    east,2.0,118.4,detector_fault,0
    west,2.0,118.4,gap,0
    north,124.4,142.5,gap,0
    walk,125.4,135.4,walk_time,0
    east,148.5,204.0,end_of_run,0
    west,148.5,204.0,end_of_run,0

    """)
}
