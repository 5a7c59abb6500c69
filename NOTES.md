# Notes

## Open questions about the spec
None.

## What must always hold
1. Conflicting movements are never green together, whatever the stages.
2. A clearance time is never shortened.
3. Every green ends with exactly one recorded reason.
4. A failed detector is a standing request, so its approach still gets served. It asks at once, even
   if the approach has a `call_delay`.
5. A driver counts as trapped only if they can neither stop comfortably nor clear the junction, and
   every such driver on the road counts, on either side of the stop line.
6. A comparison is fair: every run meets the same traffic, and no waiting vehicle is left out of
   the delay.
7. Adding or removing a placement never changes another placement's numbers.
8. In any file that's accepted, a vehicle that stands first at the stop line gets over it in that
   approach's next green, even with a failed detector.
9. An approach that's in two stages whose turns follow each other gets no flashing or yellow between
   them.
10. Every request, a failed detector's too, is granted within one turn for each stage and one more
    change, even beside a green that stays.
11. A vehicle that only passes a placement's detector never stops the main road for an approach with
    a `call_delay`.
12. Once a vehicle has stood on the loop at red for the `call_delay`, its approach has a request.
13. No file is accepted unless its table of conflicts has a row for every movement.
14. `compare` shows the same unfinished vehicles as `run`.

## Other rules that a user would notice
- A driver has cleared the junction if they're over the stop line before red, and out of the far
  side before any conflicting green may begin.
- A failed detector reports its own fault, and its standing request holds the green to its maximum.
- The green flashes for 4 s before yellow, unless the junction's file says otherwise.
- If the file has no `stages`, a movement joins the first stage in which it conflicts with nothing,
  taking the approaches in the file's order and then the crossings.
- A refusal of `stages` gives the first fault that's found. Movements that are in no stage are all
  named together. A `stages` of `null` counts as left out.
- When a stage's turn comes, all of its approaches go. A crossing goes only if it was asked for by
  then, or is asked for while no other stage is waiting. If a run's first turn is the first
  stage's, an approach with no `call_delay` goes in it only when it asks.
- The loop can't tell who is on it. Vehicles that follow each other over it with no break count as
  one wait, and one that's still driving over it at red asks if the `call_delay` is short enough.
- A `call_delay` of `null` counts as left out.
- A placement may leave an approach out, which then has only its loop at the stop line.
- Movements that have no row in `clearances` are all named together, ahead of any unknown name or
  one-way conflict in that table, and of any fault in what `stages` lists.
- A stage's approaches end together, at a gap on all that don't stay, unless one that isn't shared
  reaches its own maximum first. One that reaches it with no traffic of its own records `gap`.
- A movement whose turn has come holds the stage until it's granted its green, even if the next
  stage has it too.
- A request counts toward which stage is next at once, but ends a green 0.1 s later at the soonest.
- `min_green`, `max_green` and a crossing's `green` are steady green. The flashing comes on top, and
  a green's listed end is the end of its flashing.
- A pulse that comes before a green still extends it, for what's left of its extension time.
- A maximum is counted from the start of the green, if another stage was already waiting by then.
- The loop at the stop line stops holding a green once it has been empty for its approach's
  `queue_gap`. That's counted from the start of the green, or from the last vehicle to leave the
  loop since then. A gap before the green never counts.
- A failure lasts for the whole run, and has the same effect whichever of a movement's detectors it's
  in. A crossing's button can fail too, and the crossing then gets its fixed time at every turn.
- A run starts with empty roads and all signals red. A green that's still going at the end is given
  its minimum and its flashing, so its listed end is a little after the run's. One that had only got
  as far as red and yellow is listed too.
- Drivers' speeds, reactions and braking favor the middle of their ranges. Vehicles are 5 m long,
  speed up at 2 m/s², arrive at random, never overtake and don't slow down to turn.
- A driver who can't stop comfortably drives on, even through the red. Whether they can clear the
  junction allows for speeding up to their own cruising speed, and for being held up by the vehicle
  ahead.
- A driver who has already chosen to stop at the flashing green isn't trapped. One who's slow enough
  to be caught by two yellows counts at each.
- Delay is the mean time lost against each driver's cruising speed, until 150 m past the stop line.
  It includes the time lost so far by those who are unfinished when the run stops.
- People start to cross only on steady green. Their wait is shown apart from the vehicles' delay, and
  doesn't affect a comparison's order or its stars.
- In CSV, a name that a spreadsheet could take for a formula, such as `-40 m`, gets a `'` in front.
- A road that's too short is refused with the least whole number of meters that would do. If the
  drivers' longest stop is over 2,000 m, no `length_m` will, and the message says to leave it out.
- The file's numbers have wide ranges that catch slips, such as 5 to 200 km/h, 3,600 an hour, 2,000 m
  and 3,600 s. A message gives the range that was broken.
