// Junctions that list their own stages.
import server/scenarios
import ./main { greenend, printed, refusal }
import ./sample_files { changed, example, four_stages, set, without }

with scenarios

const run_pair = "run j.json --placement pair --extension 2.5"

test "a junction runs under its own stages, and a shared green is counted once" {
  expect greenend("{run_pair} --duration 3600s", four_stages) == printed("""
    Movement   Stage  Greens  Arrived  Unfinished  Trapped  Delay (s)
    W          1+2+4      38      682           6        2        6.6
    E              1      50      564          12        0       23.2
    W-left         2      46       87           1        0       29.1
    S-left         3      37      112           5        1       35.3
    S-right      2+3      48      183           4        2       22.9
    side-walk      4      24       32           0        -       37.0

    Ended by        Greens  Trapped
    gap                203        3
    max_green           14        2
    detector_fault       0        0
    walk_time           24        0
    end_of_run           2        0

    """)
}

test "a failed detector's green that stays keeps nobody from being served" {
  lane = """
    "per_hour": 0, "speed_kmh": \{"low": 40, "high": 60},
    "junction_width_m": 18, "min_green": 8, "max_green": 30, "yellow": 4
    """
  file = """
    \{
      "approaches": [\{"name": "main", {lane}}, \{"name": "opposite", {lane}}],
      "crossings": [
        \{"name": "beside", "green": 6, "requests_at": [30, 115]},
        \{"name": "across", "green": 6, "requests_at": [20, 90]}
      ],
      "clearances": \{
        "main": \{"across": 6}, "opposite": \{"beside": 6, "across": 6},
        "beside": \{"opposite": 9}, "across": \{"main": 9, "opposite": 9}
      },
      "stages": [["main", "opposite"], ["main", "beside"], ["across"]],
      "placements": \{"none": \{}},
      "extensions": [2]
    }
    """
  options = "--placement none --extension 2 --duration 180s --failed main --greens"
  expect greenend("run j.json {options}", file) == printed("""
    movement,start,end,reason,trapped
    main,2.0,54.1,detector_fault,0
    beside,30.1,40.1,walk_time,0
    across,60.1,70.1,walk_time,0
    main,79.1,135.1,detector_fault,0
    opposite,79.1,119.1,gap,0
    beside,125.1,135.1,walk_time,0
    across,141.1,151.1,walk_time,0
    main,160.1,184.0,end_of_run,0
    opposite,160.1,184.0,end_of_run,0

    """)
}

test "in heavy traffic, a shared green ends just after the other's max-out" {
  file = changed(four_stages, [
    set("approaches.W.per_hour", 900),
    set("approaches.E.per_hour", 900),
    set("approaches.W.max_green", 20),
    set("approaches.E.max_green", 20),
    set("stages.0", `["W", "W-left", "S-right"]`),
    set("stages.1", `["W", "E"]`),
  ])
  expect greenend("{run_pair} --duration 300s --greens", file) == printed("""
    movement,start,end,reason,trapped
    side-walk,8.7,18.7,walk_time,0
    W,10.7,63.0,max_green,0
    E,27.7,62.9,max_green,0
    S-right,68.9,80.3,gap,0
    S-left,69.0,80.3,gap,0
    W,86.3,125.8,max_green,0
    W-left,86.4,95.7,gap,0
    S-right,86.4,95.7,gap,0
    E,101.7,125.7,max_green,0
    S-right,131.7,146.7,gap,0
    S-left,131.8,146.7,gap,0
    side-walk,150.7,160.7,walk_time,0
    W,152.7,215.2,gap,0
    W-left,168.7,185.1,gap,0
    S-right,170.7,185.1,gap,0
    E,191.1,215.1,max_green,0
    S-right,221.1,232.3,gap,0
    S-left,221.2,232.3,gap,0
    side-walk,236.3,246.3,walk_time,0
    W,238.3,279.4,max_green,0
    E,255.3,279.3,max_green,0
    S-right,285.3,301.9,gap,0
    S-left,285.4,301.9,gap,0

    """)
}

test "a stage may repeat another, and a crossing that's in two never stays" {
  file = changed(example, [
    set("stages", `[["north", "walk"], ["east", "west"], ["walk"], ["east", "west"]]`),
  ])
  expect greenend("{run_pair} --duration 240s --failed walk --greens", file) == printed("""
    movement,start,end,reason,trapped
    walk,0.0,10.0,walk_time,0
    walk,10.0,20.0,walk_time,0
    east,29.0,50.6,gap,0
    west,29.0,50.6,gap,0
    walk,57.6,67.6,walk_time,0
    east,76.6,99.4,gap,0
    west,76.6,99.4,gap,0
    north,105.4,117.7,gap,0
    walk,106.4,116.4,walk_time,0
    east,125.4,137.4,gap,0
    west,125.4,137.4,gap,0
    walk,144.4,154.4,walk_time,0
    east,163.4,179.9,gap,0
    west,163.4,179.9,gap,0
    north,185.9,200.9,gap,0
    walk,186.9,196.9,walk_time,0
    east,206.9,225.9,gap,0
    west,206.9,225.9,gap,0
    walk,232.9,242.9,walk_time,0

    """)
}

test "a comparison uses the junction's own stages" {
  file = changed(four_stages, [without("placements.three"), set("extensions", "[2.5]")])
  expect greenend("compare j.json --duration 900s --csv", file) == printed("""
    placement,extension,failed,vehicles,trapped,delay,crossing_wait,max_outs,unfinished
    pair,2.5,,424,2,19.4,34.0,4,17
    pair,2.5,W,424,0,23.9,24.4,2,26
    pair,2.5,E,424,3,22.1,53.7,1,24
    pair,2.5,W-left,424,1,20.9,38.6,8,22
    pair,2.5,S-left,424,2,22.7,40.9,4,23
    pair,2.5,S-right,424,2,19.3,39.5,2,15
    pair,2.5,side-walk,424,0,22.0,44.8,6,17
    near,2.5,,424,2,20.0,29.6,2,17
    near,2.5,W,424,0,25.2,24.5,2,26
    near,2.5,E,424,0,22.5,55.4,3,17
    near,2.5,W-left,424,1,21.9,30.4,4,22
    near,2.5,S-left,424,1,23.1,43.0,3,21
    near,2.5,S-right,424,1,20.4,31.7,2,16
    near,2.5,side-walk,424,1,20.0,41.9,5,22

    """)
}

test "stages that have a conflict, or leave a movement out, are refused" {
  compare = "compare j.json --duration 60s"
  expect greenend(compare, changed(four_stages, [set("stages.2", `["S-left", "S-right", "W"]`)]))
    == refusal("j.json: stages: stage 3: S-left conflicts with W")
  expect greenend(compare, changed(four_stages, [without("stages.3")]))
    == refusal("j.json: stages: no stage has side-walk")
}
