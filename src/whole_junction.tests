// Rules that take a junction's file, the controller and a lane together.
import random
import ./controller { Controller }
import ./junction { Junction }
import ./junction_file
import ./lane { Lane, is_first_standing, numbers_before_line, numbers_standing_at_line }
import ./reading { Reading }
import ./sample_times { Brief, QueueGap, RedYellow }
import ./seconds { Seconds }
import ./signals { Aspect }

type ShortTime = Seconds where 0.1 <= it <= 7
type ReactionTime = Seconds where 0.2 <= it <= 5
type CallDelay = Seconds where 0 <= it <= 120
type Kmh = Int where 5 <= it <= 200
type Braking = Int where 1 <= it <= 10
type PerHour = Int where 300 <= it <= 3600

// The numbers of a junction with one approach, and a crossing that's always asked for.
data Busy {
  per_hour: PerHour,
  speeds: [Kmh; 2],
  reactions: [ReactionTime; 2],
  brakings: [Braking; 2],
  greens: [ShortTime; 2],
  flashing: Brief,
  yellow: ShortTime,
  red_yellow: RedYellow,
  queue_gap: QueueGap,
  walk: ShortTime,
  is_shared: Bool = false,
  call_delay: CallDelay? = none,
}

fn range<T: Ordered + Shown + Copy>(ends: [T; 2]) -> Text {
  "\{\"low\": {min(ends[0], ends[1])}, \"high\": {max(ends[0], ends[1])}}"
}

fn Busy.file(self) -> Text {
  stages = if @is_shared { `"stages": [["road"], ["walk"], ["road"]],` } else { "" }
  call_delay = if @call_delay is some(delay) { "\"call_delay\": {delay}," } else { "" }
  """
    \{
      "approaches": [\{
        "name": "road", "per_hour": {@per_hour}, "speed_kmh": {range(@speeds)},
        "junction_width_m": 10, "yellow": {@yellow}, "queue_gap": {@queue_gap}, {call_delay}
        "min_green": {min(@greens[0], @greens[1])}, "max_green": {max(@greens[0], @greens[1])}
      }],
      "crossings": [\{"name": "walk", "green": {@walk}}],
      "clearances": \{"road": \{"walk": {@yellow}}, "walk": \{"road": 0}},
      {stages}
      "placements": \{"none": \{}},
      "extensions": [0],
      "drivers": \{"reaction": {range(@reactions)}, "braking": {range(@brakings)}},
      "flashing_green": {@flashing},
      "red_yellow": {@red_yellow}
    }
    """
}

// Runs the approach under the real controller. At each tick, `watch` is called once the signals
// are set, and before the vehicles move.
fn drive(
  junction: Junction,
  has_fault: Bool,
  seed: u8,
  duration: Seconds,
  watch: fn(Lane, Controller),
) {
  :vehicles(road) = junction.movements[0].traffic else panic("that's the approach")
  var lane = Lane.new(road, [], random.new(seed)), controller = Controller.new(junction.plan, 0)
  var reading = Reading {}
  while controller.signals.now < duration {
    controller.decide([Reading { ..reading, has_fault }, Reading { has_pulse: true }])
    watch(lane, controller)
    reading = lane.step(controller.signals.aspect(0), controller.signals.now)
    controller.advance()
  }
}

// For each green in 10 minutes that finds a vehicle standing at the line, says whether that vehicle
// was over by the yellow.
fn got_over(junction: Junction, has_fault: Bool, seed: u8) -> List<Bool> {
  var last_aspect: Aspect = :red, standing = Set<Int>(), outcomes = List<Bool>()
  drive(junction, has_fault, seed, 600, (lane, controller) => {
    aspect = controller.signals.aspect(0)
    if aspect == :green and last_aspect != :green {
      standing = numbers_standing_at_line(lane)
    } else if aspect == :yellow and last_aspect != :yellow and not standing.is_empty() {
      outcomes.push(not standing.has_any(numbers_before_line(lane)))
    }

    last_aspect = aspect
  })

  outcomes
}

test "in any file that's accepted, whoever stands at the line gets over it in the next green" (
  busy: Busy,
  has_fault: Bool,
  seed: u8,
) {
  junction = junction_file.parse(busy.file()) catch e {
    expect e.message.contains("max_green")
    return
  }

  expect not got_over(junction, has_fault, seed).has(false)
}

// The straggler is still on the loop as red and yellow begins, and then leaves it empty for 2 s.
test "a vehicle that comes to the line behind a straggler gets over it in the next green" {
  busy = Busy {
    per_hour: 300,
    speeds: [5, 15],
    reactions: [0.2, 0.6],
    brakings: [1, 1],
    greens: [0.1, 3],
    flashing: 0,
    yellow: 0.1,
    red_yellow: 12,
    queue_gap: 2,
    walk: 0.2,
  }

  outcomes = got_over(junction_file.parse(busy.file()), false, 0)
  expect outcomes.size > 15 and not outcomes.has(false)
}

// This goes by the vehicles, and not by what the loop makes of them.
test "a vehicle that has stood first at a red for the call_delay has a request" (
  busy: Busy,
  call_delay: CallDelay,
  seed: u8,
) {
  junction = junction_file.parse(Busy { ..busy, call_delay, greens: [busy.greens[0], 7] }.file())
  var ticks_stood = 0
  drive(junction, false, seed, 900, (lane, controller) => {
    is_red = controller.signals.aspect(0) == :red
    ticks_stood = if is_first_standing(lane) and is_red { ticks_stood + 1 } else { 0 }
    expect ticks_stood <= call_delay.units or controller.is_requested(0)
  })
}
