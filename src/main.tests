// These tests run the real main on a simulated machine.
import server/scenarios { CommandResult, run_command, start_command, write_file }
import ./sample_files { example, four_stages }

// With no vehicles and two known requests, every number can be worked out by hand.
const deserted = """
  \{
    "approaches": [\{
      "name": "road", "per_hour": 0, "speed_kmh": \{"low": 50, "high": 50},
      "junction_width_m": 10, "min_green": 5, "max_green": 20, "yellow": 3
    }],
    "crossings": [\{"name": "walk", "green": 6, "requests_at": [10, 30]}],
    "clearances": \{"road": \{"walk": 5}, "walk": \{"road": 8}},
    "placements": \{"none": \{}},
    "extensions": [2]
  }
  """

fn with_tool(scene: fn()) {
  files: [(Str, [u8])] = [("b1.json", example), ("deserted.json", deserted), ("bad.json", "[")]
  scenarios.run(main, autostart: false, files: files, scene)
}

fn refusal(message: Str) -> CommandResult {
  CommandResult { exit_code: 2, stderr: "greenend: {message}\n" }
}

const broken_road = "run deserted.json --placement none --extension 2 --failed road --duration 100s"

test "a run lists its greens, and a failed detector keeps asking" with scenarios {
  with_tool(() => {
    expect run_command("{broken_road} --greens") == CommandResult {
      stdout: """
        movement,start,end,reason,trapped
        road,2.0,34.1,detector_fault,0
        walk,39.1,49.1,walk_time,0
        road,57.1,104.0,end_of_run,0

        """,
    }
  })
}

test "a run's summary" with scenarios {
  with_tool(() => {
    expect run_command(broken_road) == CommandResult {
      stdout: """
        Movement  Stage  Greens  Arrived  Unfinished  Trapped  Delay (s)
        road          1       2        0           0        0          -
        walk          2       1        2           0        -       19.1

        Ended by        Greens  Trapped
        gap                  0        0
        max_green            0        0
        detector_fault       1        0
        walk_time            1        0
        end_of_run           1        0

        """,
    }
  })
}

// The people who ask at 10 s and 30 s wait 0.1 s each at an idle junction. When the button has
// failed, the crossing is green again every 10 s, just as they come.
test "a comparison" with scenarios {
  with_tool(() => {
    expect run_command("compare deserted.json --duration 100s") == CommandResult {
      stdout: """
        Every run meets the same 0 vehicles.

        With all detectors working
        Placement  Extension (s)  Trapped  Delay (s)  Crossing wait (s)  Max-outs  Unfinished
        none                 2.0        0          -                0.1         0           0  *

        * No other row is better on trapped drivers or on delay without being worse on the other.

        With a failed detector on one movement: trapped / delay (s) / unfinished
        Placement  Extension (s)            road            walk
        none                 2.0  0 /    - /   0  0 /    - /   0

        """,
    }

    expect run_command("compare deserted.json --duration 100s --csv") == CommandResult {
      stdout: """
        placement,extension,failed,vehicles,trapped,delay,crossing_wait,max_outs,unfinished
        none,2.0,,0,0,,0.1,0,0
        none,2.0,road,0,0,,19.1,0,0
        none,2.0,walk,0,0,,0.0,0,0

        """,
    }
  })
}

test "a run and a comparison meet the same traffic, which only the seed changes" with scenarios {
  with_tool(() => {
    run = "run b1.json --placement far --extension 4 --duration 10m"
    arrivals = List.filled_by(2, seed => {
      summary = run_command("{run} --seed {seed}").stdout.lines().map(line => Text(line))
      summary[1..4].sum(row => row.words().get(3)?.to_int() else panic("that's the arrivals"))
    })

    expect arrivals[0] != arrivals[1]
    compared = run_command("compare b1.json --duration 10m --seed 0 --csv").stdout
    expect compared.lines().size == 46
    for row in compared.lines()[1..] { expect row.split(',').get(3)?.to_int() == arrivals[0] }
  })
}

test "a run tries just what its options say" with scenarios {
  extension: Interval = each(0, 1.5, 30)
  junction = junction_file.parse(example)
  trial = Trial { placement: junction.placements[2], extension, failed: 3 }
  outcome = simulate_trial(junction, trial, Conditions { duration: 600, seed: 5 })
  with_tool(() => {
    options = "--placement pair --extension {extension} --failed walk --duration 10m --seed 5"
    expect run_command("run b1.json {options}").stdout == run_report.summary(junction, outcome)
  })
}

test "bad input is refused" with scenarios {
  with_tool(() => {
    expect run_command("run x.json --placement far --extension 2")
      == refusal("x.json: no such file or folder")
    expect run_command("run bad.json --placement far --extension 2")
      == refusal("bad.json: must be JSON, but ends too soon")
    expect run_command("run b1.json --placement fra --extension 2")
      == refusal("no placement is named fra. The file has near, far, pair")
    expect run_command("run b1.json --placement far --extension 2 --failed south")
      == refusal("no movement is named south. The file has east, west, north, walk")
    expect run_command("run b1.json --placement far --extension -1").exit_code == 2
    expect run_command("run b1.json --placement far --extension 2 --duration 0s").exit_code == 2
  })
}

test "a reader that goes away ends the tool with 141" with scenarios {
  with_tool(() => {
    process = start_command(broken_road)
    process.close_output()
    expect process.wait_for_exit(1m) == 141
  })
}

// Returns an example, with each of these pieces replaced.
fn example_with(changes: [(Text, Text)], original: Str) -> Text {
  var source = Text(original)
  for (piece, replacement) in changes {
    expect source.contains(piece)
    source = source.replace(piece, replacement)
  }

  source
}

// Runs a command on j.json, which is an example with these changes.
fn run_changed(command: Str, changes: [(Text, Text)], original: Str = example) -> CommandResult {
  write_file("j.json", example_with(changes, original))
  run_command(command)
}

fn adding_field(approach: Str, field: Str) -> (Text, Text) {
  ("\"name\": \"{approach}\",", "\"name\": \"{approach}\", {field},")
}

fn adding_placement(placement: Str) -> (Text, Text) { (`"near":`, "{placement}, \"near\":") }

test "a placement that's far out doesn't change the others' rows" with scenarios {
  distant = adding_placement(`"x": {"east": [2000], "west": [2000]}`)
  long_roads = ["east", "west"].map(name => adding_field(name, `"length_m": 2050`))
  compare = "compare j.json --duration 2m --csv"
  with_tool(() => {
    expect run_changed(compare, [distant]) == too_short("east", 2050)

    before = run_changed(compare, long_roads).stdout
    after = run_changed(compare, long_roads + [distant]).stdout
    expect before.lines().size == 46
    expect after.lines().filter(row => not row.starts_with("x,")) == before.lines()
  })
}

fn too_short(approach: Str, enough: Int) -> CommandResult {
  rule = "length_m has to be 50 m more than each detector's distance and the drivers' longest stop"
  refusal("j.json: approaches: {approach}: {rule}. {enough} would do")
}

test "a road that's too short for a detector, or for its drivers to stop, is refused"
    with scenarios {
  compare = "compare j.json --duration 60s"
  with_tool(() => {
    expect run_changed(compare, [adding_placement(`"x": {"east": [351]}`)])
      == too_short("east", 401)

    only_near: List<(Text, Text)> = [("[190]", "[40]"), ("[215, 175]", "[40]")]
    expect run_changed(compare, only_near + [adding_field("east", `"length_m": 203`)])
      == too_short("east", 204)
  })
}

test "each road has its own length" with scenarios {
  changes = [
    adding_field("east", `"length_m": 850`),
    adding_field("west", `"length_m": 265`),
    adding_placement(`"x": {"east": [800]}`),
  ]
  summary = """
    Movement  Stage  Greens  Arrived  Unfinished  Trapped  Delay (s)
    east          1      61      534          10        0        9.0
    west          1      61      411           5        0        6.8
    north         2      60      155           2        0       17.2
    walk          2       5        9           0        -       35.0

    Ended by        Greens  Trapped
    gap                178        0
    max_green            2        0
    detector_fault       0        0
    walk_time            5        0
    end_of_run           2        0

    """
  with_tool(() => {
    expect run_changed("run j.json --placement pair --extension 4 --duration 1h", changes)
      == CommandResult { stdout: summary }
  })
}

// Everyone takes 2.5 s to react, and north has a short green.
fn slow_starters(max_green: Seconds) -> List<(Text, Text)> {
  [
    (`"extensions"`, `"drivers": {"reaction": {"low": 2.5, "high": 2.5}}, "extensions"`),
    (`"min_green": 5, "max_green": 20`, "\"min_green\": 2, \"max_green\": {max_green}"),
  ]
}

const no_flashing: (Text, Text) = (`"crossings"`, `"flashing_green": 0, "crossings"`)
const broken_north = "run j.json --placement pair --extension 2.5 --duration 1h --failed north"

test "a green that's too short to move anyone is refused, whatever its flashing" with scenarios {
  rule = "max_green has to be at least 1 s longer than the drivers' highest reaction of 2.5 s"
  refused = refusal("j.json: approaches: north: {rule}")
  with_tool(() => {
    expect run_changed(broken_north, slow_starters(2) + [no_flashing]) == refused
    expect run_changed("compare j.json --duration 60s", slow_starters(3.4)) == refused
  })
}

test "a green that's just 1 s longer than the reaction serves a failed detector" with scenarios {
  summary = """
    Movement  Stage  Greens  Arrived  Unfinished  Trapped  Delay (s)
    east          1     101      534           6       19        8.7
    west          1     101      411           6       22        6.0
    north         2     101      155          44        0      518.1
    walk          2       6        9           0        -       30.4

    Ended by        Greens  Trapped
    gap                191       39
    max_green            9        2
    detector_fault     101        0
    walk_time            6        0
    end_of_run           2        0

    """
  with_tool(() => {
    expect run_changed(broken_north, slow_starters(3.5) + [no_flashing])
      == CommandResult { stdout: summary }
  })
}

test "a longer queue_gap holds the green for a jam of slow drivers" with scenarios {
  changes: List<(Text, Text)> = [
    (`"extensions"`, `"drivers": {"reaction": {"low": 1.5, "high": 2.5}}, "extensions"`),
    (`"per_hour": 520`, `"per_hour": 1800`),
    (`"per_hour": 440`, `"per_hour": 0`),
    adding_field("east", `"queue_gap": 3`),
    adding_placement(`"none": {}`),
  ]
  summary = """
    Movement  Stage  Greens  Arrived  Unfinished  Trapped  Delay (s)
    east          1      39     1789         732        1      721.7
    west          1      38        0           0        0          -
    north         2      38      155           2        3       37.1
    walk          2       5        9           0        -       34.6

    Ended by        Greens  Trapped
    gap                 73        2
    max_green           40        2
    detector_fault       0        0
    walk_time            5        0
    end_of_run           2        0

    """
  with_tool(() => {
    expect run_changed("run j.json --placement none --extension 2.5 --duration 1h", changes)
      == CommandResult { stdout: summary }
  })
}

test "a placement's third detector counts too" with scenarios {
  three = adding_placement(`"three": {"east": [215, 175, 130], "west": [215, 175, 130]}`)
  summary = """
    Movement  Stage  Greens  Arrived  Unfinished  Trapped  Delay (s)
    east          1      65      534           5        1        8.1
    west          1      65      411           8        1        7.8
    north         2      64      155           2        0       18.9
    walk          2       5        9           0        -       22.2

    Ended by        Greens  Trapped
    gap                192        2
    max_green            0        0
    detector_fault       0        0
    walk_time            5        0
    end_of_run           2        0

    """
  with_tool(() => {
    expect run_changed("run j.json --placement three --extension 2 --duration 1h", [three])
      == CommandResult { stdout: summary }
  })
}

test "a long extension carries a pulse from the red into the green" with scenarios {
  summary = """
    Movement  Stage  Greens  Arrived  Unfinished  Trapped  Delay (s)
    east          1      41      534           6        0        9.4
    west          1      41      411           6        0        8.5
    north         2      40      155           2        0       28.7
    walk          2       6        9           0        -       38.9

    Ended by        Greens  Trapped
    gap                 50        0
    max_green           70        0
    detector_fault       0        0
    walk_time            6        0
    end_of_run           2        0

    """
  with_tool(() => {
    expect run_command("run b1.json --placement far --extension 15 --duration 1h")
      == CommandResult { stdout: summary }
  })
}

test "a loop's gap is counted from the start of the green, however long red and yellow is"
    with scenarios {
  junction = """
    \{
      "approaches": [\{
        "name": "a", "per_hour": 300, "speed_kmh": \{"low": 10, "high": 20},
        "junction_width_m": 10, "yellow": 2, "min_green": 3, "max_green": 4, "queue_gap": 5
      }],
      "crossings": [\{"name": "w", "green": 0.5, "per_hour": 600}],
      "clearances": \{"a": \{"w": 2}, "w": \{"a": 1}},
      "placements": \{"p": \{"a": [40]}},
      "extensions": [1],
      "flashing_green": 0,
      "red_yellow": 4
    }
    """
  greens = """
    movement,start,end,reason,trapped
    w,6.7,7.2,walk_time,0
    w,8.4,8.9,walk_time,0
    w,25.4,25.9,walk_time,0
    w,34.5,35.0,walk_time,0
    w,37.2,37.7,walk_time,0
    w,39.5,40.0,walk_time,0
    w,42.1,42.6,walk_time,0
    w,43.0,43.5,walk_time,0
    w,46.3,46.8,walk_time,0
    w,49.2,49.7,walk_time,0
    w,51.5,52.0,walk_time,0
    w,73.7,74.2,walk_time,0
    w,90.0,90.5,walk_time,0
    w,109.9,110.4,walk_time,0
    w,113.3,113.8,walk_time,0
    w,115.0,115.5,walk_time,0
    w,116.3,116.8,walk_time,0
    w,137.4,137.9,walk_time,0
    w,138.7,139.2,walk_time,0
    w,145.0,145.5,walk_time,0
    a,149.9,176.4,gap,1
    w,178.4,178.9,walk_time,0
    w,180.3,180.8,walk_time,0
    w,184.1,184.6,walk_time,0
    w,191.5,192.0,walk_time,0
    a,201.5,211.5,max_green,0
    w,213.5,214.0,walk_time,0
    a,218.0,232.4,gap,0
    w,234.4,234.9,walk_time,0
    a,239.8,243.8,max_green,1
    w,245.8,246.3,walk_time,0
    a,250.3,254.3,max_green,1
    w,256.3,256.8,walk_time,0
    a,260.8,269.4,gap,1
    w,271.4,271.9,walk_time,0
    a,275.9,280.3,max_green,1
    w,282.3,282.8,walk_time,0
    a,286.8,290.8,max_green,1
    w,292.8,293.3,walk_time,0
    a,297.3,300.3,end_of_run,0

    """
  with_tool(() => {
    write_file("j.json", junction)
    expect run_command("run j.json --placement p --extension 1 --duration 300s --greens")
      == CommandResult { stdout: greens }
  })
}

const run_pair = "run j.json --placement pair --extension 2.5"

test "a junction runs under its own stages, and a shared green is counted once" with scenarios {
  summary = """
    Movement   Stage  Greens  Arrived  Unfinished  Trapped  Delay (s)
    W          1+2+4      38      682           6        2        6.6
    E              1      50      564          12        0       23.2
    W-left         2      46       87           1        0       29.1
    S-left         3      37      112           5        1       35.3
    S-right      2+3      48      183           4        2       22.9
    side-walk      4      24       32           0        -       37.0

    Ended by        Greens  Trapped
    gap                203        3
    max_green           14        2
    detector_fault       0        0
    walk_time           24        0
    end_of_run           2        0

    """
  with_tool(() => {
    expect run_changed("{run_pair} --duration 3600s", [], four_stages)
      == CommandResult { stdout: summary }
  })
}

test "a failed detector's green that stays keeps nobody from being served" with scenarios {
  lane = """
    "per_hour": 0, "speed_kmh": \{"low": 40, "high": 60},
    "junction_width_m": 18, "min_green": 8, "max_green": 30, "yellow": 4
    """
  junction = """
    \{
      "approaches": [\{"name": "main", {lane}}, \{"name": "opposite", {lane}}],
      "crossings": [
        \{"name": "beside", "green": 6, "requests_at": [30, 115]},
        \{"name": "across", "green": 6, "requests_at": [20, 90]}
      ],
      "clearances": \{
        "main": \{"across": 6}, "opposite": \{"beside": 6, "across": 6},
        "beside": \{"opposite": 9}, "across": \{"main": 9, "opposite": 9}
      },
      "stages": [["main", "opposite"], ["main", "beside"], ["across"]],
      "placements": \{"none": \{}},
      "extensions": [2]
    }
    """
  greens = """
    movement,start,end,reason,trapped
    main,2.0,54.1,detector_fault,0
    beside,30.1,40.1,walk_time,0
    across,60.1,70.1,walk_time,0
    main,79.1,135.1,detector_fault,0
    opposite,79.1,119.1,gap,0
    beside,125.1,135.1,walk_time,0
    across,141.1,151.1,walk_time,0
    main,160.1,184.0,end_of_run,0
    opposite,160.1,184.0,end_of_run,0

    """
  with_tool(() => {
    write_file("j.json", junction)
    options = "--placement none --extension 2 --duration 180s --failed main --greens"
    expect run_command("run j.json {options}") == CommandResult { stdout: greens }
  })
}

test "in heavy traffic, a shared green ends just after the other's max-out" with scenarios {
  changes: List<(Text, Text)> = [
    (`"per_hour": 650`, `"per_hour": 900`),
    (`"per_hour": 600`, `"per_hour": 900`),
    (`"max_green": 45`, `"max_green": 20`),
    (`["W", "E"], ["W", "W-left", "S-right"]`, `["W", "W-left", "S-right"], ["W", "E"]`),
  ]
  greens = """
    movement,start,end,reason,trapped
    side-walk,8.7,18.7,walk_time,0
    W,10.7,63.0,max_green,0
    E,27.7,62.9,max_green,0
    S-right,68.9,80.3,gap,0
    S-left,69.0,80.3,gap,0
    W,86.3,125.8,max_green,0
    W-left,86.4,95.7,gap,0
    S-right,86.4,95.7,gap,0
    E,101.7,125.7,max_green,0
    S-right,131.7,146.7,gap,0
    S-left,131.8,146.7,gap,0
    side-walk,150.7,160.7,walk_time,0
    W,152.7,215.2,gap,0
    W-left,168.7,185.1,gap,0
    S-right,170.7,185.1,gap,0
    E,191.1,215.1,max_green,0
    S-right,221.1,232.3,gap,0
    S-left,221.2,232.3,gap,0
    side-walk,236.3,246.3,walk_time,0
    W,238.3,279.4,max_green,0
    E,255.3,279.3,max_green,0
    S-right,285.3,301.9,gap,0
    S-left,285.4,301.9,gap,0

    """
  with_tool(() => {
    expect run_changed("{run_pair} --duration 300s --greens", changes, four_stages)
      == CommandResult { stdout: greens }
  })
}

test "a stage may repeat another, and a crossing that's in two never stays" with scenarios {
  stages = `"stages": [["north", "walk"], ["east", "west"], ["walk"], ["east", "west"]]`
  changes: List<(Text, Text)> = [(`"placements"`, "{stages}, \"placements\"")]
  greens = """
    movement,start,end,reason,trapped
    walk,0.0,10.0,walk_time,0
    walk,10.0,20.0,walk_time,0
    east,29.0,50.6,gap,0
    west,29.0,50.6,gap,0
    walk,57.6,67.6,walk_time,0
    east,76.6,99.4,gap,0
    west,76.6,99.4,gap,0
    north,105.4,117.7,gap,0
    walk,106.4,116.4,walk_time,0
    east,125.4,137.4,gap,0
    west,125.4,137.4,gap,0
    walk,144.4,154.4,walk_time,0
    east,163.4,179.9,gap,0
    west,163.4,179.9,gap,0
    north,185.9,200.9,gap,0
    walk,186.9,196.9,walk_time,0
    east,206.9,225.9,gap,0
    west,206.9,225.9,gap,0
    walk,232.9,242.9,walk_time,0

    """
  with_tool(() => {
    expect run_changed("{run_pair} --duration 240s --failed walk --greens", changes)
      == CommandResult { stdout: greens }
  })
}

test "a comparison uses the junction's own stages" with scenarios {
  changes: List<(Text, Text)> = [
    (",\n    \"three\": \{\"W\": [215, 175, 130], \"E\": [215, 175, 130]}", ""),
    ("[2, 2.5, 3, 4]", "[2.5]"),
  ]
  rows = """
    placement,extension,failed,vehicles,trapped,delay,crossing_wait,max_outs,unfinished
    pair,2.5,,424,2,19.4,34.0,4,17
    pair,2.5,W,424,0,23.9,24.4,2,26
    pair,2.5,E,424,3,22.1,53.7,1,24
    pair,2.5,W-left,424,1,20.9,38.6,8,22
    pair,2.5,S-left,424,2,22.7,40.9,4,23
    pair,2.5,S-right,424,2,19.3,39.5,2,15
    pair,2.5,side-walk,424,0,22.0,44.8,6,17
    near,2.5,,424,2,20.0,29.6,2,17
    near,2.5,W,424,0,25.2,24.5,2,26
    near,2.5,E,424,0,22.5,55.4,3,17
    near,2.5,W-left,424,1,21.9,30.4,4,22
    near,2.5,S-left,424,1,23.1,43.0,3,21
    near,2.5,S-right,424,1,20.4,31.7,2,16
    near,2.5,side-walk,424,1,20.0,41.9,5,22

    """
  with_tool(() => {
    expect run_changed("compare j.json --duration 900s --csv", changes, four_stages)
      == CommandResult { stdout: rows }
  })
}

test "stages that have a conflict, or leave a movement out, are refused" with scenarios {
  compare = "compare j.json --duration 60s"
  conflict: (Text, Text) = (`["S-left", "S-right"]`, `["S-left", "S-right", "W"]`)
  omission: (Text, Text) = (`, ["W", "side-walk"]`, "")
  with_tool(() => {
    expect run_changed(compare, [conflict], four_stages)
      == refusal("j.json: stages: stage 3: S-left conflicts with W")
    expect run_changed(compare, [omission], four_stages)
      == refusal("j.json: stages: no stage has side-walk")
  })
}

fn delaying(approach: Str, seconds: Str) -> (Text, Text) {
  adding_field(approach, "\"call_delay\": {seconds}")
}

test "a side road's call_delay gives the main road fewer greens" with scenarios {
  changes: List<(Text, Text)> = [delaying("north", "20")]
  summary = """
    Movement  Stage  Greens  Arrived  Unfinished  Trapped  Delay (s)
    east          1      53      534           4        1        8.7
    west          1      53      411           6        2        8.1
    north         2      53      155           4        0       23.1
    walk          2       6        9           0        -       31.6
    
    Ended by        Greens  Trapped
    gap                158        3
    max_green            0        0
    detector_fault       0        0
    walk_time            6        0
    end_of_run           1        0

    """
  with_tool(() => {
    command = "run j.json --placement near --extension 2.5 --duration 3600s"
    expect run_changed(command, changes) == CommandResult { stdout: summary }
  })
}

test "a call_delay may have a tenth" with scenarios {
  changes: List<(Text, Text)> = [delaying("north", "12.5")]
  greens = """
    movement,start,end,reason,trapped
    east,17.1,71.9,gap,0
    west,19.4,71.9,gap,0
    north,77.9,87.2,gap,0
    east,93.2,110.8,gap,0
    west,93.2,110.8,gap,0
    north,116.8,133.8,gap,0
    walk,117.8,127.8,walk_time,0
    east,139.8,203.9,gap,0
    west,139.8,203.9,gap,0
    north,209.9,221.3,gap,0
    east,227.3,273.7,gap,0
    west,227.3,273.7,gap,0
    north,279.7,298.3,gap,0

    """
  with_tool(() => {
    command = "run j.json --placement far --extension 4 --duration 300s --greens"
    expect run_changed(command, changes) == CommandResult { stdout: greens }
  })
}

test "with a call_delay of 0, the loop asks but a far detector doesn't" with scenarios {
  changes: List<(Text, Text)> = [delaying("north", "0")]
  greens = """
    movement,start,end,reason,trapped
    east,17.1,70.4,gap,0
    west,19.4,70.4,gap,0
    north,76.4,85.7,gap,0
    east,91.7,108.7,gap,0
    west,91.7,108.7,gap,0
    north,114.7,132.1,gap,0
    walk,115.7,125.7,walk_time,0
    east,138.1,179.0,gap,0
    west,138.1,179.0,gap,0
    north,185.0,196.4,gap,0
    east,202.4,249.3,gap,0
    west,202.4,249.3,gap,0
    north,255.3,264.3,gap,0
    east,270.3,290.9,gap,0
    west,270.3,290.9,gap,0
    north,296.9,305.9,end_of_run,0

    """
  with_tool(() => {
    command = "run j.json --placement far --extension 2.5 --duration 300s --greens"
    expect run_changed(command, changes) == CommandResult { stdout: greens }
  })
}

test "an approach goes with its stage, however long its call_delay" with scenarios {
  changes: List<(Text, Text)> = [delaying("west", "120")]
  greens = """
    movement,start,end,reason,trapped
    east,15.7,50.6,gap,0
    west,15.7,50.6,gap,0
    north,56.6,65.9,gap,0
    east,71.9,99.4,gap,0
    west,71.9,99.4,gap,0
    north,105.4,123.9,gap,0
    walk,106.4,116.4,walk_time,0
    east,129.9,147.4,gap,0
    west,129.9,147.4,gap,0
    north,153.4,164.4,gap,0
    walk,154.4,164.4,walk_time,0
    east,173.4,203.3,gap,0
    west,173.4,203.3,gap,0
    north,209.3,220.7,gap,0
    east,226.7,241.2,gap,0
    west,226.7,241.2,gap,0
    north,247.2,256.2,gap,0
    east,262.2,304.0,end_of_run,0
    west,262.2,304.0,end_of_run,0

    """
  with_tool(() => {
    command = "run j.json --placement pair --extension 2.5 --duration 300s --greens"
    expect run_changed(command, changes) == CommandResult { stdout: greens }
  })
}

test "every approach may have a call_delay" with scenarios {
  changes: List<(Text, Text)> = [
    (`"per_hour": 520`, `"per_hour": 400`),
    (`"per_hour": 440`, `"per_hour": 400`),
    (`"per_hour": 140`, `"per_hour": 400`),
    (`"min_green": 8`, `"min_green": 5`),
    (`"max_green": 45`, `"max_green": 10`),
    (`"max_green": 20`, `"max_green": 10`),
    (`"yellow": 4`, `"yellow": 3`),
    (`"yellow": 3`, `"yellow": 3, "call_delay": 15`),
    no_flashing,
  ]
  summary = """
    Movement  Stage  Greens  Arrived  Unfinished  Trapped  Delay (s)
    east          1      33      203           5        8       13.4
    west          1      33      195           3        2       14.1
    north         2      32      215           7        1       14.4
    walk          2      12       12           0        -       10.3
    
    Ended by        Greens  Trapped
    gap                 84        9
    max_green           12        2
    detector_fault       0        0
    walk_time           12        0
    end_of_run           2        0

    """
  with_tool(() => {
    command = "run j.json --placement far --extension 4 --duration 1800s --seed 2"
    expect run_changed(command, changes) == CommandResult { stdout: summary }
  })
}

test "a shared approach may have a call_delay" with scenarios {
  changes: List<(Text, Text)> = [
    delaying("W-left", "5"),
    delaying("S-right", "10"),
    (`"per_hour": 30`, `"per_hour": 60`),
    (`["W", "E"],`, `["W", "E"], ["W", "side-walk"],`),
  ]
  summary = """
    Movement     Stage  Greens  Arrived  Unfinished  Trapped  Delay (s)
    W          1+2+3+5      19      325           4        0        7.3
    E                1      21      264           2        0       25.1
    W-left           3      21       45           3        0       41.1
    S-left           4      18       61           1        1       40.8
    S-right        3+4      21       87           2        1       27.9
    side-walk      2+5      19       35           1        -       25.0
    
    Ended by        Greens  Trapped
    gap                 90        2
    max_green            7        0
    detector_fault       0        0
    walk_time           19        0
    end_of_run           3        0

    """
  with_tool(() => {
    command = "run j.json --placement pair --extension 2.5 --duration 1800s"
    expect run_changed(command, changes, four_stages) == CommandResult { stdout: summary }
  })
}

test "a call_delay that's out of range is refused" with scenarios {
  changes = [delaying("north", each("120.1", "-1"))]
  with_tool(() => {
    expect run_changed("run j.json --placement near --extension 2.5", changes)
      == refusal("j.json: approaches: north: call_delay: must be 0 to 120")
  })
}

const run_near = "run j.json --placement near --extension 2.5"

// Takes the crossing out of the other rows of the table, and puts this in place of its own row.
fn walk_with_row(row: Str) -> List<(Text, Text)> {
  [(`, "walk": 7`, ""), (`, "walk": 6`, ""), (",\n    \"walk\":  \{\"east\": 9, \"west\": 9}", row)]
}

test "a movement that the table of conflicts leaves out is refused" with scenarios {
  with_tool(() => {
    expect run_changed("{run_near} --duration 200s --greens", walk_with_row(""))
      == refusal("j.json: clearances: there's no row for walk")
  })
}

test "a movement with an empty row conflicts with nothing" with scenarios {
  greens = """
    movement,start,end,reason,trapped
    east,26.0,51.4,gap,0
    west,27.6,51.4,gap,0
    north,57.4,66.7,gap,0
    east,72.7,107.6,gap,0
    west,72.7,107.6,gap,0
    walk,90.1,100.1,walk_time,0
    north,113.6,131.3,gap,0
    walk,127.3,137.3,walk_time,0
    east,137.3,173.4,gap,0
    west,137.3,173.4,gap,0
    north,179.4,190.8,gap,0
    east,196.8,208.8,end_of_run,0
    west,196.8,208.8,end_of_run,0

    """
  with_tool(() => {
    expect run_changed("{run_near} --duration 200s --greens", walk_with_row(`, "walk": {}`))
      == CommandResult { stdout: greens }
  })
}

test "a comparison shows the vehicles that an overloaded road leaves unfinished" with scenarios {
  changes: List<(Text, Text)> = [
    (`"per_hour": 140`, `"per_hour": 700`),
    (`"near": {"east": [40], "west": [40], "north": [25]},`, ""),
    (`"far":  {"east": [190], "west": [190], "north": [110]},`, ""),
    ("[1.5, 2.5, 4]", "[1.5, 4]"),
  ]
  tables = """
    Every run meets the same 1,646 vehicles.

    With all detectors working
    Placement  Extension (s)  Trapped  Delay (s)  Crossing wait (s)  Max-outs  Unfinished
    pair                 4.0        0       67.0               26.6        60          53  *
    pair                 1.5        3       29.0               37.0        50          26  *

    * No other row is better on trapped drivers or on delay without being worse on the other.

    With a failed detector on one movement: trapped / delay (s) / unfinished
    Placement  Extension (s)             east             west           north            walk
    pair                 4.0  0 / 226.1 / 198  0 / 226.1 / 198  0 / 67.1 /  53  0 / 67.1 /  53
    pair                 1.5  0 / 226.1 / 198  0 / 226.1 / 198  1 / 27.2 /  21  4 / 28.9 /  26

    """
  with_tool(() => {
    expect run_changed("compare j.json --duration 1h", changes) == CommandResult { stdout: tables }
  })
}

type PerHour = Int where 0 <= it <= 3600

// This reads both commands' reports as a user would. The crossing is busy, so that people are often
// left waiting too.
test "each run of a comparison has the sums of what `run` shows for the approaches" (
  east: PerHour,
  north: PerHour,
  seed: u8,
) with scenarios {
  // The drawn rates have no space before them, so that a later change can't match one.
  changes: List<(Text, Text)> = [
    (`"per_hour": 520,`, "\"per_hour\":{east},"),
    (`"per_hour": 140,`, "\"per_hour\":{north},"),
    (`"per_hour": 20,`, `"per_hour": 600,`),
    ("[1.5, 2.5, 4]", "[2.5]"),
  ]
  options = "j.json --duration 2m --seed {seed}"
  with_tool(() => {
    compared = run_changed("compare {options} --csv", changes).stdout
    rows = compared.lines().map(line => line.split(',').list())
    expect rows.size == 16
    for row in rows[1..] {
      failure = if row[2].is_empty() { "" } else { "--failed {row[2]}" }
      summary = run_command("run {options} --placement {row[0]} --extension 2.5 {failure}").stdout
      table = summary.lines().map(line => line.words().list())
      for (field, heading) in [
        ("vehicles", "Arrived"),
        ("trapped", "Trapped"),
        ("unfinished", "Unfinished"),
      ] {
        expect rows[0].find(field) is some(at)
          and table[0].find(heading) is some(column)
          and row[at].to_int()
            == table[1..4].sum(cells => cells[column].to_int() else panic("a count"))
      }
    }
  })
}

// At north's yellow at 5,980.8 s, a driver is 5 m over the line, and has 30 m to go in 6 s.
test "a slow driver who's over the line, and won't be out in time, is trapped" with scenarios {
  changes: List<(Text, Text)> = [
    (`"low": 40, "high": 56`, `"low": 15, "high": 25`),
    (`"junction_width_m": 16`, `"junction_width_m": 30`),
  ]
  summary = """
    Movement  Stage  Greens  Arrived  Unfinished  Trapped  Delay (s)
    east          1     139     1081           5        2       11.1
    west          1     139      833           3        2        9.7
    north         2     138      272           3        4       17.2
    walk          2      26       32           1        -       19.6

    Ended by        Greens  Trapped
    gap                412        8
    max_green            2        0
    detector_fault       0        0
    walk_time           26        0
    end_of_run           2        0

    """
  with_tool(() => {
    expect run_changed("{run_near} --duration 2h", changes) == CommandResult { stdout: summary }
  })
}

fn given_twice(option: Str) -> CommandResult { refusal("{option} was given twice (see --help)") }

test "a second value for an option is refused" with scenarios {
  run = "run b1.json --placement near --extension 2.5 --duration 60s"
  with_tool(() => {
    expect run_command("{run} --failed east --failed north") == given_twice("--failed")
    expect run_command("{run} --placement far") == given_twice("--placement")
    expect run_command("--seed 1 compare b1.json --duration 60s --seed 2") == given_twice("--seed")
  })
}

test "an option that takes a value is refused twice even with the same one, but a flag isn't"
    with scenarios {
  options: List<Text> = [
    "--placement near", "--extension 2.5", "--failed east", "--duration 60s", "--seed 1",
  ]
  run = "run b1.json {options.join(" ")} --greens"
  with_tool(() => {
    for option in options {
      expect run_command("{run} {option}") == given_twice(option.cut(' ').0)
      expect run_command("{run} {option.replace(" ", "=")}") == given_twice(option.cut(' ').0)
    }

    expect run_command("{run} --greens") == CommandResult { stdout: run_command(run).stdout }
  })
}

test "an approach with a call_delay goes with its stage in a run's first turn too" with scenarios {
  changes: List<(Text, Text)> = [
    delaying("west", "120"),
    (`"per_hour": 140`, `"per_hour": 5`),
    (`"per_hour": 20, "requests_at": [90, 600]`, `"per_hour": 0, "requests_at": []`),
  ]
  greens = """
    movement,start,end,reason,trapped
    east,26.0,304.0,end_of_run,0
    west,26.0,304.0,end_of_run,0

    """
  with_tool(() => {
    expect run_changed("{run_near} --duration 300s --greens", changes)
      == CommandResult { stdout: greens }
  })
}

test "a failed detector's first turn takes along its own stage's call_delay, and no other's"
    with scenarios {
  changes = [delaying("west", "20"), delaying("north", "20")]
  greens = """
    movement,start,end,reason,trapped
    east,2.0,118.4,detector_fault,0
    west,2.0,118.4,gap,0
    north,124.4,142.5,gap,0
    walk,125.4,135.4,walk_time,0
    east,148.5,204.0,end_of_run,0
    west,148.5,204.0,end_of_run,0

    """
  with_tool(() => {
    expect run_changed("{run_near} --duration 200s --failed east --greens", changes)
      == CommandResult { stdout: greens }
  })
}
