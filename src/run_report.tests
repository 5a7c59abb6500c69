import ./junction_file
import ./sample_files { changed, example, set }
import ./sample_outcomes { busy_minute }

test "a summary has every trapped driver, by movement and by reason" {
  expect summary(junction_file.parse(example), busy_minute()) == """
    Movement  Stage  Greens  Arrived  Unfinished  Trapped  Delay (s)
    east          1       1       60          40        2      120.0
    west          1       1       30           3        3       10.0
    north         2       1       10           0        1        5.5
    walk          2       0        2           2        -       25.0

    Ended by        Greens  Trapped
    gap                  2        3
    max_green            1        3
    detector_fault       0        0
    walk_time            0        0
    end_of_run           0        0

    """
}

test "each green is listed once, with its own reason and the drivers that its yellow trapped" {
  expect greens(junction_file.parse(example), busy_minute()) == """
    movement,start,end,reason,trapped
    east,2.0,11.0,gap,2
    west,2.0,11.0,max_green,3
    north,18.0,27.0,gap,1

    """
}

test "a summary gives all of a movement's stages" {
  stages = set("stages", `[["east", "west"], ["east"], ["north", "walk"], ["east"]]`)
  rows = summary(junction_file.parse(changed(example, [stages])), busy_minute())
  expect rows.lines()[1..5].map(row => row.words().list()[1]) == ["1+2+4", "1", "3", "3"]
}
