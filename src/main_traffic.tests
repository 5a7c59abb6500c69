// Which traffic a run meets, and whom a yellow traps.
import json
import server/scenarios
import ./main { greenend, printed }
import ./sample_files { changed, example, set }

with scenarios

test "a run and a comparison meet the same traffic, which only the seed changes" {
  run = "run j.json --placement far --extension 4 --duration 10m"
  arrivals = List.filled_by(2, seed => {
    summary = greenend("{run} --seed {seed}", example).stdout.lines().map(line => Text(line))
    summary[1..4].sum(row => row.words().get(3)?.to_int() else panic("that's the arrivals"))
  })

  expect arrivals[0] != arrivals[1]
  compared = greenend("compare j.json --duration 10m --seed 0 --csv", example).stdout
  expect compared.lines().size == 46
  for row in compared.lines()[1..] { expect row.split(',').get(3)?.to_int() == arrivals[0] }
}

// At north's yellow at 5,980.8 s, a driver is 5 m over the line, and has 30 m to go in 6 s.
test "a slow driver who's over the line, and won't be out in time, is trapped" {
  file = changed(example, [
    set("approaches.north.speed_kmh", `{"low": 15, "high": 25}`),
    set("approaches.north.junction_width_m", 30),
  ])
  expect greenend("run j.json --placement near --extension 2.5 --duration 2h", file) == printed("""
    Movement  Stage  Greens  Arrived  Unfinished  Trapped  Delay (s)
    east          1     139     1081           5        2       11.1
    west          1     139      833           3        2        9.7
    north         2     138      272           3        4       17.2
    walk          2      26       32           1        -       19.6

    Ended by        Greens  Trapped
    gap                412        8
    max_green            2        0
    detector_fault       0        0
    walk_time           26        0
    end_of_run           2        0

    """)
}

test "a listed request at or after the run's end never comes" {
  file = changed(example, [
    set("crossings.walk.per_hour", 0),
    set("crossings.walk.requests_at", "[61200, 600, 90, 599.9]"),
  ])
  expect greenend("run j.json --placement near --extension 2.5 --duration 600s", file)
    == printed("""
      Movement  Stage  Greens  Arrived  Unfinished  Trapped  Delay (s)
      east          1      13       90           7        0       11.5
      west          1      13       70           4        0       11.4
      north         2      12       30           0        2       15.9
      walk          2       1        2           1        -        6.4

      Ended by        Greens  Trapped
      gap                 36        2
      max_green            0        0
      detector_fault       0        0
      walk_time            1        0
      end_of_run           2        0

      """)
}

// In the example's own order, 534 come to east, 411 to west and 155 to north.
test "a movement meets other traffic if it has another place in the file" {
  reversed = json.parse(example).at("approaches").items().map(entry => entry.json()).reversed()
  file = changed(example, [set("approaches", "[{reversed.join(", ")}]")])
  expect greenend("run j.json --placement near --extension 2.5 --duration 1h", file) == printed("""
    Movement  Stage  Greens  Arrived  Unfinished  Trapped  Delay (s)
    north         1      69      117           0        0       15.6
    west          2      70      411           8        2        8.8
    east          2      70      524           7        1       10.0
    walk          1       6        9           0        -       25.9

    Ended by        Greens  Trapped
    gap                207        3
    max_green            0        0
    detector_fault       0        0
    walk_time            6        0
    end_of_run           2        0

    """)
}
