// Approaches that have a `call_delay`.
import server/scenarios
import ./main { greenend, printed, refusal }
import ./sample_files { Change, changed, example, four_stages, set }

with scenarios

const run_near = "run j.json --placement near --extension 2.5"

test "a side road's call_delay gives the main road fewer greens" {
  file = changed(example, [set("approaches.north.call_delay", 20)])
  expect greenend("{run_near} --duration 3600s", file) == printed("""
    Movement  Stage  Greens  Arrived  Unfinished  Trapped  Delay (s)
    east          1      53      534           4        1        8.7
    west          1      53      411           6        2        8.1
    north         2      53      155           4        0       23.1
    walk          2       6        9           0        -       31.6

    Ended by        Greens  Trapped
    gap                158        3
    max_green            0        0
    detector_fault       0        0
    walk_time            6        0
    end_of_run           1        0

    """)
}

test "a call_delay may have a tenth" {
  file = changed(example, [set("approaches.north.call_delay", 12.5)])
  expect greenend("run j.json --placement far --extension 4 --duration 300s --greens", file)
    == printed("""
      movement,start,end,reason,trapped
      east,17.1,71.9,gap,0
      west,19.4,71.9,gap,0
      north,77.9,87.2,gap,0
      east,93.2,110.8,gap,0
      west,93.2,110.8,gap,0
      north,116.8,133.8,gap,0
      walk,117.8,127.8,walk_time,0
      east,139.8,203.9,gap,0
      west,139.8,203.9,gap,0
      north,209.9,221.3,gap,0
      east,227.3,273.7,gap,0
      west,227.3,273.7,gap,0
      north,279.7,298.3,gap,0

      """)
}

test "with a call_delay of 0, the loop asks but a far detector doesn't" {
  file = changed(example, [set("approaches.north.call_delay", 0)])
  expect greenend("run j.json --placement far --extension 2.5 --duration 300s --greens", file)
    == printed("""
      movement,start,end,reason,trapped
      east,17.1,70.4,gap,0
      west,19.4,70.4,gap,0
      north,76.4,85.7,gap,0
      east,91.7,108.7,gap,0
      west,91.7,108.7,gap,0
      north,114.7,132.1,gap,0
      walk,115.7,125.7,walk_time,0
      east,138.1,179.0,gap,0
      west,138.1,179.0,gap,0
      north,185.0,196.4,gap,0
      east,202.4,249.3,gap,0
      west,202.4,249.3,gap,0
      north,255.3,264.3,gap,0
      east,270.3,290.9,gap,0
      west,270.3,290.9,gap,0
      north,296.9,305.9,end_of_run,0

      """)
}

test "an approach goes with its stage, however long its call_delay" {
  file = changed(example, [set("approaches.west.call_delay", 120)])
  expect greenend("run j.json --placement pair --extension 2.5 --duration 300s --greens", file)
    == printed("""
      movement,start,end,reason,trapped
      east,15.7,50.6,gap,0
      west,15.7,50.6,gap,0
      north,56.6,65.9,gap,0
      east,71.9,99.4,gap,0
      west,71.9,99.4,gap,0
      north,105.4,123.9,gap,0
      walk,106.4,116.4,walk_time,0
      east,129.9,147.4,gap,0
      west,129.9,147.4,gap,0
      north,153.4,164.4,gap,0
      walk,154.4,164.4,walk_time,0
      east,173.4,203.3,gap,0
      west,173.4,203.3,gap,0
      north,209.3,220.7,gap,0
      east,226.7,241.2,gap,0
      west,226.7,241.2,gap,0
      north,247.2,256.2,gap,0
      east,262.2,304.0,end_of_run,0
      west,262.2,304.0,end_of_run,0

      """)
}

test "an approach with a call_delay goes with its stage in a run's first turn too" {
  file = changed(example, [
    set("approaches.west.call_delay", 120),
    set("approaches.north.per_hour", 5),
    set("crossings.walk.per_hour", 0),
    set("crossings.walk.requests_at", "[]"),
  ])
  expect greenend("{run_near} --duration 300s --greens", file) == printed("""
    movement,start,end,reason,trapped
    east,26.0,304.0,end_of_run,0
    west,26.0,304.0,end_of_run,0

    """)
}

test "a failed detector's first turn takes along its own stage's call_delay, and no other's" {
  file = changed(example, [
    set("approaches.west.call_delay", 20),
    set("approaches.north.call_delay", 20),
  ])
  expect greenend("{run_near} --duration 200s --failed east --greens", file) == printed("""
    movement,start,end,reason,trapped
    east,2.0,118.4,detector_fault,0
    west,2.0,118.4,gap,0
    north,124.4,142.5,gap,0
    walk,125.4,135.4,walk_time,0
    east,148.5,204.0,end_of_run,0
    west,148.5,204.0,end_of_run,0

    """)
}

test "every approach may have a call_delay" {
  var changes: List<Change> = [set("flashing_green", 0)]
  for name in ["east", "west", "north"] {
    changes += [
      set("approaches.{name}.per_hour", 400),
      set("approaches.{name}.min_green", 5),
      set("approaches.{name}.max_green", 10),
      set("approaches.{name}.yellow", 3),
      set("approaches.{name}.call_delay", 15),
    ]
  }

  command = "run j.json --placement far --extension 4 --duration 1800s --seed 2"
  expect greenend(command, changed(example, changes)) == printed("""
    Movement  Stage  Greens  Arrived  Unfinished  Trapped  Delay (s)
    east          1      33      203           5        8       13.4
    west          1      33      195           3        2       14.1
    north         2      32      215           7        1       14.4
    walk          2      12       12           0        -       10.3

    Ended by        Greens  Trapped
    gap                 84        9
    max_green           12        2
    detector_fault       0        0
    walk_time           12        0
    end_of_run           2        0

    """)
}

test "a shared approach may have a call_delay" {
  stages = """
    [["W", "E"], ["W", "side-walk"], ["W", "W-left", "S-right"], ["S-left", "S-right"],
    ["W", "side-walk"]]
    """
  file = changed(four_stages, [
    set("approaches.W-left.call_delay", 5),
    set("approaches.S-right.call_delay", 10),
    set("crossings.side-walk.per_hour", 60),
    set("stages", stages),
  ])
  expect greenend("run j.json --placement pair --extension 2.5 --duration 1800s", file)
    == printed("""
      Movement     Stage  Greens  Arrived  Unfinished  Trapped  Delay (s)
      W          1+2+3+5      19      325           4        0        7.3
      E                1      21      264           2        0       25.1
      W-left           3      21       45           3        0       41.1
      S-left           4      18       61           1        1       40.8
      S-right        3+4      21       87           2        1       27.9
      side-walk      2+5      19       35           1        -       25.0

      Ended by        Greens  Trapped
      gap                 90        2
      max_green            7        0
      detector_fault       0        0
      walk_time           19        0
      end_of_run           3        0

      """)
}

test "a call_delay that's out of range is refused" {
  file = changed(example, [set("approaches.north.call_delay", each("120.1", "-1"))])
  expect greenend(run_near, file)
    == refusal("j.json: approaches: north: call_delay: must be 0 to 120")
}
