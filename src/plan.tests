import ./sample_plans { east, north, road, t_junction, walk }

test "movements that don't conflict share a stage" {
  expect t_junction().stages() == [[0], [0], [1], [1]]
}

test "movements that all conflict get a stage each" {
  var clearances = Map<(Size, Size), Interval>()
  for a in 0..3 {
    for b in 0..3 {
      if a != b { clearances[(a, b)] = 5 }
    }
  }

  expect Plan { timings: [road, road, road], clearances }.stages() == [[0], [1], [2]]
}

test "the shortest clearance is the one after the movement's own green" {
  expect t_junction().shortest_clearance(east) == 5
  expect t_junction().shortest_clearance(north) == 5
  expect t_junction().shortest_clearance(walk) == 9
  expect Plan { timings: [road], clearances: Map() }.shortest_clearance(0) is none
}
