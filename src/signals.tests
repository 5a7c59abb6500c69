import ./sample_plans { east, north, t_junction, walk, west }
import ./sample_times { Tenths }

fn Signals.run_until(edit self, moment: Seconds) {
  while @now < moment { @advance() }
}

test "a head goes through the Austrian sequence" {
  var signals = Signals.new(t_junction())
  expect signals.aspect(east) == :red
  expect signals.try_start(east)

  var changes = List<(Seconds, Aspect)>()
  while signals.now < 30 {
    if signals.now == 10 { signals.end(east, :gap) }
    aspect = signals.aspect(east)
    if changes.last()?.1 != aspect { changes.push((signals.now, aspect)) }
    signals.advance()
  }

  expect "{changes}"
    == "[(0.0, red_yellow), (2.0, green), (10.0, flashing_green), (14.0, yellow), (17.0, red)]"
}

test "a conflicting green starts as soon as the longest clearance is over, and no sooner" {
  var signals = Signals.new(t_junction())
  expect signals.try_start(east) and signals.try_start(west)
  signals.run_until(10)
  expect not signals.try_start(north)

  signals.end(east, :gap)
  signals.end(west, :max_green)
  while not signals.try_start(north) { signals.advance() }
  while not signals.try_start(walk) { signals.advance() }

  // Both greens ended at 14 s, and west's clearances are 7 s and 8 s.
  expect signals.latest_green(north)?.start == 21
  expect signals.latest_green(walk)?.start == 22
}

test "a green that's ended early still gets its minimum" {
  var signals = Signals.new(t_junction())
  expect signals.try_start(east)
  signals.end_all()
  expect signals.greens
    == [Green { movement: east, start: 2, ending: Ending { at: 11, reason: :end_of_run } }]
}

test "a movement can't start again until it's back at red" {
  var signals = Signals.new(t_junction())
  expect signals.try_start(east)
  expect not signals.try_start(east)
  signals.end(east, :gap)
  while not signals.try_start(east) { signals.advance() }
  expect signals.now == 14
}

type Movement = Int where 0 <= it < 4
type Order = start(Movement) | end(Movement) | wait(Tenths)

// This looks only at the lamps, as someone at the junction would.
test "no orders make the lamps unsafe" (orders: List<Order>) {
  plan = t_junction()
  var signals = Signals.new(plan), green_until = Map<Size, Seconds>()
  for order in orders {
    match order {
      :start(movement) => _ = signals.try_start(movement)
      :end(movement) => if signals.is_open(movement) { signals.end(movement, :gap) }
      :wait(tenths) => for _ in 0..tenths {
        for movement in 0..4 {
          if signals.aspect(movement) is not :green | :flashing_green { continue }
          for other, until in green_until {
            if plan.clearances.get((other, movement)) is some(clearance) {
              expect signals.now >= until + clearance
            }
          }

          green_until[movement] = signals.now + tick
        }

        signals.advance()
      }
    }
  }
}
