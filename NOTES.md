# Notes

## Open questions about the spec
None.

## What must always hold
1. Conflicting movements are never green together, whatever the stages. No file is accepted unless
   its table of conflicts has a row for every movement.
2. A clearance time is never shortened.
3. Every green ends with exactly one recorded reason.
4. Every request is granted within one turn for each stage and one more change, even beside a green
   that stays.
5. A failed detector is a standing request, which no `call_delay` puts off, so its approach still
   gets served.
6. An approach with a `call_delay` has a request once a vehicle has stood on its loop at red for that
   long. A vehicle that only passes a placement's detector never stops the main road for it.
7. In any file that's accepted, a vehicle that stands first at the stop line gets over it in that
   approach's next green, even with a failed detector.
8. An approach that's in two stages whose turns follow each other gets no flashing or yellow between
   them.
9. A driver counts as trapped only if they can neither stop comfortably nor clear the junction, and
   every such driver on the road counts, on either side of the stop line.
10. A comparison is fair. Every run meets the same traffic, and adding or removing a placement never
    changes another's numbers. No waiting vehicle is left out of the delay, and `compare` shows the
    same unfinished vehicles as `run`.

## Other rules that a user would notice
- If the file has no `stages`, the approaches join theirs in the file's order, and then the crossings.
- A `stages` or a `call_delay` of `null` counts as left out.
- A refusal gives the first fault that's found. Movements that have no row in `clearances` are all
  named together, ahead of any other fault in that table or in what `stages` lists. Movements that
  are in no stage are all named together too.
- A road that's too short is refused with the least whole number of meters that would do. If the
  drivers' longest stop is over 2,000 m, no `length_m` will, and the message says to leave it out.
- The file's numbers have wide ranges that catch slips, such as 5 to 200 km/h, 3,600 an hour, 2,000 m
  and 3,600 s. A message gives the range that was broken.
- A movement whose turn has come holds the stage until it's granted its green, even if the next
  stage has it too.
- A request counts toward which stage is next at once, but ends a green 0.1 s later at the soonest.
- A run starts with empty roads and all signals red. A green that's still going at the end is given
  its minimum and its flashing, so its listed end is a little after the run's. One that had only got
  as far as red and yellow is listed too.
- Drivers' speeds, reactions and braking favor the middle of their ranges. Vehicles are 5 m long,
  speed up at 2 m/s², arrive at random, never overtake and don't slow down to turn.
- A driver who can't stop comfortably drives on, even through the red. Whether they can clear the
  junction allows for speeding up to their own cruising speed, and for being held up by the vehicle
  ahead.
- A driver who's slow enough to be caught by two yellows counts as trapped at each.
- Rows of a comparison that tie keep the file's order.
- In CSV, a name that a spreadsheet could take for a formula, such as `-40 m`, gets a `'` in front.
