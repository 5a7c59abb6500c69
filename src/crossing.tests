test "people wait from their request until a steady green" {
  footpath = Footpath { per_hour: 0.0, requests_at: [2, 2, 7.5, 11, 13] }
  var crossing = Crossing.new(footpath, random.new(1))
  for tenths in 0..200 {
    now = Seconds.units(tenths)
    aspect: Aspect = if 10 <= now < 12 {
      :green
    } else if 12 <= now < 16 {
      :flashing_green
    } else {
      :red
    }

    expect crossing.step(aspect, now).has_pulse == (2 <= now < 10 or now >= 13)
  }

  expect crossing.arrived == 5 and crossing.waiting == 1
  expect crossing.delay == 25.5  // They waited 8, 8, 2.5, 0 and 7 s.
}

test "people come at the given rate" {
  var crossing = Crossing.new(Footpath { per_hour: 400.0, requests_at: [] }, random.new(1))
  for tenths in 0..36_000 { _ = crossing.step(:green, Seconds.units(tenths)) }
  expect 350 < crossing.arrived < 450
}
