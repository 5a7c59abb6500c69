// Which traffic a run meets, and whom a yellow traps.
import server/scenarios
import ./main { greenend, printed }
import ./sample_files { changed, example, set }

with scenarios

test "a run and a comparison meet the same traffic, which only the seed changes" {
  run = "run j.json --placement far --extension 4 --duration 10m"
  arrivals = List.filled_by(2, seed => {
    summary = greenend("{run} --seed {seed}", example).stdout.lines().map(line => Text(line))
    summary[1..4].sum(row => row.words().get(3)?.to_int() else panic("that's the arrivals"))
  })

  expect arrivals[0] != arrivals[1]
  compared = greenend("compare j.json --duration 10m --seed 0 --csv", example).stdout
  expect compared.lines().size == 46
  for row in compared.lines()[1..] { expect row.split(',').get(3)?.to_int() == arrivals[0] }
}

// At north's yellow at 5,980.8 s, a driver is 5 m over the line, and has 30 m to go in 6 s.
test "a slow driver who's over the line, and won't be out in time, is trapped" {
  file = changed(example, [
    set("approaches.north.speed_kmh", `{"low": 15, "high": 25}`),
    set("approaches.north.junction_width_m", 30),
  ])
  expect greenend("run j.json --placement near --extension 2.5 --duration 2h", file) == printed("""
    Movement  Stage  Greens  Arrived  Unfinished  Trapped  Delay (s)
    east          1     139     1081           5        2       11.1
    west          1     139      833           3        2        9.7
    north         2     138      272           3        4       17.2
    walk          2      26       32           1        -       19.6

    Ended by        Greens  Trapped
    gap                412        8
    max_green            2        0
    detector_fault       0        0
    walk_time           26        0
    end_of_run           2        0

    """)
}
