// What holds a green: the detectors, the loop at the stop line and the maximum.
import server/scenarios
import ./main { greenend, printed, refusal }
import ./sample_files { changed, example, set, without }
import ./seconds { Seconds }

with scenarios

// Everyone takes 2.5 s to react, and north has a short green.
fn slow_starters(max_green: Seconds, flashing: Seconds) -> Text {
  changed(example, [
    set("drivers.reaction", `{"low": 2.5, "high": 2.5}`),
    set("approaches.north.min_green", 2),
    set("approaches.north.max_green", max_green),
    set("flashing_green", flashing),
  ])
}

const broken_north = "run j.json --placement pair --extension 2.5 --duration 1h --failed north"

test "a placement's third detector counts too" {
  file = changed(example, [
    set("placements.three", `{"east": [215, 175, 130], "west": [215, 175, 130]}`),
  ])
  expect greenend("run j.json --placement three --extension 2 --duration 1h", file) == printed("""
    Movement  Stage  Greens  Arrived  Unfinished  Trapped  Delay (s)
    east          1      65      534           5        1        8.1
    west          1      65      411           8        1        7.8
    north         2      64      155           2        0       18.9
    walk          2       5        9           0        -       22.2

    Ended by        Greens  Trapped
    gap                192        2
    max_green            0        0
    detector_fault       0        0
    walk_time            5        0
    end_of_run           2        0

    """)
}

test "a long extension carries a pulse from the red into the green" {
  expect greenend("run j.json --placement far --extension 15 --duration 1h", example) == printed("""
    Movement  Stage  Greens  Arrived  Unfinished  Trapped  Delay (s)
    east          1      41      534           6        0        9.4
    west          1      41      411           6        0        8.5
    north         2      40      155           2        0       28.7
    walk          2       6        9           0        -       38.9

    Ended by        Greens  Trapped
    gap                 50        0
    max_green           70        0
    detector_fault       0        0
    walk_time            6        0
    end_of_run           2        0

    """)
}

test "a longer queue_gap holds the green for a jam of slow drivers" {
  file = changed(example, [
    set("drivers.reaction", `{"low": 1.5, "high": 2.5}`),
    set("approaches.east.per_hour", 1800),
    set("approaches.east.queue_gap", 3),
    set("approaches.west.per_hour", 0),
    set("placements.none", `{}`),
  ])
  expect greenend("run j.json --placement none --extension 2.5 --duration 1h", file) == printed("""
    Movement  Stage  Greens  Arrived  Unfinished  Trapped  Delay (s)
    east          1      39     1789         732        1      721.7
    west          1      38        0           0        0          -
    north         2      38      155           2        3       37.1
    walk          2       5        9           0        -       34.6

    Ended by        Greens  Trapped
    gap                 73        2
    max_green           40        2
    detector_fault       0        0
    walk_time            5        0
    end_of_run           2        0

    """)
}

test "a loop's gap is counted from the start of the green, however long red and yellow is" {
  file = """
    \{
      "approaches": [\{
        "name": "a", "per_hour": 300, "speed_kmh": \{"low": 10, "high": 20},
        "junction_width_m": 10, "yellow": 2, "min_green": 3, "max_green": 4, "queue_gap": 5
      }],
      "crossings": [\{"name": "w", "green": 0.5, "per_hour": 600}],
      "clearances": \{"a": \{"w": 2}, "w": \{"a": 1}},
      "placements": \{"p": \{"a": [40]}},
      "extensions": [1],
      "flashing_green": 0,
      "red_yellow": 4
    }
    """
  expect greenend("run j.json --placement p --extension 1 --duration 300s --greens", file)
    == printed("""
      movement,start,end,reason,trapped
      w,6.7,7.2,walk_time,0
      w,8.4,8.9,walk_time,0
      w,25.4,25.9,walk_time,0
      w,34.5,35.0,walk_time,0
      w,37.2,37.7,walk_time,0
      w,39.5,40.0,walk_time,0
      w,42.1,42.6,walk_time,0
      w,43.0,43.5,walk_time,0
      w,46.3,46.8,walk_time,0
      w,49.2,49.7,walk_time,0
      w,51.5,52.0,walk_time,0
      w,73.7,74.2,walk_time,0
      w,90.0,90.5,walk_time,0
      w,109.9,110.4,walk_time,0
      w,113.3,113.8,walk_time,0
      w,115.0,115.5,walk_time,0
      w,116.3,116.8,walk_time,0
      w,137.4,137.9,walk_time,0
      w,138.7,139.2,walk_time,0
      w,145.0,145.5,walk_time,0
      a,149.9,176.4,gap,1
      w,178.4,178.9,walk_time,0
      w,180.3,180.8,walk_time,0
      w,184.1,184.6,walk_time,0
      w,191.5,192.0,walk_time,0
      a,201.5,211.5,max_green,0
      w,213.5,214.0,walk_time,0
      a,218.0,232.4,gap,0
      w,234.4,234.9,walk_time,0
      a,239.8,243.8,max_green,1
      w,245.8,246.3,walk_time,0
      a,250.3,254.3,max_green,1
      w,256.3,256.8,walk_time,0
      a,260.8,269.4,gap,1
      w,271.4,271.9,walk_time,0
      a,275.9,280.3,max_green,1
      w,282.3,282.8,walk_time,0
      a,286.8,290.8,max_green,1
      w,292.8,293.3,walk_time,0
      a,297.3,300.3,end_of_run,0

      """)
}

test "a green that's too short to move anyone is refused, whatever its flashing" {
  rule = "max_green has to be at least 1 s longer than the drivers' highest reaction of 2.5 s"
  refused = refusal("j.json: approaches: north: {rule}")
  expect greenend(broken_north, slow_starters(2, flashing: 0)) == refused
  expect greenend("compare j.json --duration 60s", slow_starters(3.4, flashing: 4)) == refused
}

test "a green that's just 1 s longer than the reaction serves a failed detector" {
  expect greenend(broken_north, slow_starters(3.5, flashing: 0)) == printed("""
    Movement  Stage  Greens  Arrived  Unfinished  Trapped  Delay (s)
    east          1     101      534           6       19        8.7
    west          1     101      411           6       22        6.0
    north         2     101      155          44        0      518.1
    walk          2       6        9           0        -       30.4

    Ended by        Greens  Trapped
    gap                191       39
    max_green            9        2
    detector_fault     101        0
    walk_time            6        0
    end_of_run           2        0

    """)
}

// A vehicle passes north's detector at 306.8 s, and the line at 308.6 s. Nobody uses the green that
// it asked for, at 349 s.
test "a pulse in the flashing green leaves a request, even if that vehicle gets through" {
  file = changed(example, [
    without("crossings"),
    without("clearances.walk"),
    without("clearances.east.walk"),
    without("clearances.west.walk"),
  ])
  expect greenend("run j.json --placement near --extension 2.5 --duration 380s --greens", file)
    == printed("""
      movement,start,end,reason,trapped
      east,26.0,51.4,gap,0
      west,27.6,51.4,gap,0
      north,57.4,66.7,gap,0
      east,72.7,107.6,gap,0
      west,72.7,107.6,gap,0
      north,113.6,131.3,gap,0
      east,137.3,173.4,gap,0
      west,137.3,173.4,gap,0
      north,179.4,190.8,gap,0
      east,196.8,248.7,gap,0
      west,196.8,248.7,gap,0
      north,254.7,263.7,gap,0
      east,269.7,287.1,gap,0
      west,269.7,287.1,gap,0
      north,293.1,309.1,gap,0
      east,315.1,343.0,gap,0
      west,315.1,343.0,gap,0
      north,349.0,358.0,gap,0
      east,364.0,383.9,gap,0
      west,364.0,383.9,gap,0

      """)
}

test "a queue_gap that's out of range is refused" {
  file = changed(example, [set("approaches.north.queue_gap", 0.9)])
  expect greenend("compare j.json --duration 60s", file)
    == refusal("j.json: approaches: north: queue_gap: must be 1 to 10")
}
