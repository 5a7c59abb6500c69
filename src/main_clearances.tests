// The table of conflicts.
import server/scenarios
import ./main { greenend, printed, refusal }
import ./sample_files { Change, changed, example, set, without }

with scenarios

const no_conflicts_with_walk: List<Change> = [
  without("clearances.east.walk"),
  without("clearances.west.walk"),
]

const list_greens = "run j.json --placement near --extension 2.5 --duration 200s --greens"

test "a movement that the table of conflicts leaves out is refused" {
  file = changed(example, no_conflicts_with_walk + [without("clearances.walk")])
  expect greenend(list_greens, file) == refusal("j.json: clearances: there's no row for walk")
}

test "a movement with an empty row conflicts with nothing" {
  file = changed(example, no_conflicts_with_walk + [set("clearances.walk", `{}`)])
  expect greenend(list_greens, file) == printed("""
    movement,start,end,reason,trapped
    east,26.0,51.4,gap,0
    west,27.6,51.4,gap,0
    north,57.4,66.7,gap,0
    east,72.7,107.6,gap,0
    west,72.7,107.6,gap,0
    walk,90.1,100.1,walk_time,0
    north,113.6,131.3,gap,0
    walk,127.3,137.3,walk_time,0
    east,137.3,173.4,gap,0
    west,137.3,173.4,gap,0
    north,179.4,190.8,gap,0
    east,196.8,208.8,end_of_run,0
    west,196.8,208.8,end_of_run,0

    """)
}

test "a row whose name is misspelled is reported as missing" {
  file =
    changed(example, [without("clearances.walk"), set("clearances.wlak", `{"east": 9, "west": 9}`)])
  expect greenend("compare j.json --duration 60s", file)
    == refusal("j.json: clearances: there's no row for walk")
}

test "a clearance that's shorter than its yellow is refused" {
  file = changed(example, [set("clearances.east.walk", 3.9)])
  expect greenend("compare j.json --duration 60s", file)
    == refusal("j.json: clearances: east to walk is shorter than its yellow of 4.0 s")
}
