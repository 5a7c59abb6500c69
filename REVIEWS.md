# Reviews

## 2027-01-09, at b3e6f92: no bug found
"The example" is examples/bundesstrasse.json, run with `near` and 2.5 s unless it says otherwise.

### What was tried
- **2,000 random junctions,** an hour each, with numbers at the ends of their ranges, listed and
  repeated stages, call delays and failed detectors. None panicked, or broke a clearance, a minimum
  or a failed detector's longest wait. The summary agreed with `--greens`, and with `compare` in the
  400 that were tried there too.
- **Trapped drivers against what they went on to do,** in a scratch copy with tracing, on both
  examples and nine variants, for 20 to 200 hours each. Everyone who ran a red had been counted.
  Very few who were counted stopped after all, and those that were looked at had braked harder than
  was comfortable.
- **Odd input:** 32 values of `call_delay`, repeated keys, a file cut short or doubled, a byte order
  mark, other encodings, a link, a pipe, a full disk, names with commas, quotes, newlines or formulas,
  and the ends of each option. Each was read rightly or refused with the right exit code.
- **Large input:** 1,000 hours takes 11 s, 100 placements 32 s, three jammed roads of 2,050 m 37 s,
  and 200,000 listed requests 1 s.
- **README.md's figures** for `call_delay` and the longest waits are right.

### For the owner to decide
None of these breaks the spec, but each could mislead a user.
1. **`compare` doesn't show that a road is overloaded.** Give north 700 an hour and compare for
   24h. `pair` at 4 s comes first, with a star, though north's queue grows without end: 249
   unfinished after 8 hours, and 762 after 24. The only sign is a delay that grows with the run,
   from 290.9 s to 817.1 s. Should `compare` show the unfinished, as `run` does?
2. **A movement that's left out of `clearances` conflicts with nothing, with no warning.** Take
   `walk` out of the example's table. It's then green from 90.1 to 100.1 s, while east and west are
   too. NOTES.md has this as a rule. Should such a movement need an empty row of its own?
3. **A second `--failed` silently replaces the first.** `--failed east --failed north` prints just
   what `--failed north` does, and the report doesn't say which detector failed. Should it be refused?
4. **With a very short `call_delay`, a driver who goes through the red stops the main road.** Take
   the crossing out of the example and give north 0. North gets a green at 22,886.9 s with nobody on
   its road. In 200 hours, 59 of its greens began with nobody at the line, 18 with 0.5 s, and none
   with 1 s or more. The ticket asks for the old loop at 0, but also that a vehicle that only passes
   never stops the main road. Is that exception wanted?
5. **A failed detector ignores the `call_delay`.** With `--failed north`, delays of 0, 20 and 120 s
   give the same numbers as none. That follows SPEC.md, but the ticket says that nothing except the
   loop makes such an approach ask.
6. **A failure is the whole movement's, and always announces itself.** So the runs with a failure
   can't show what the other detector of a pair would save, or what a silent failure would cost.

## 2027-01-09, at d8503a8: no bug found
A second review of the same code, which looked where the first didn't. "The example" is as above.

### What was tried
- **A second controller,** written in Python for this review and fed the detectors' readings from a
  scratch copy with tracing. On 1,500 random junctions, 20 minutes each, it gave the same start, end
  and reason for all 83,781 greens. That covers who goes in a turn, how long the loop holds a green
  and the default stages, which are only tested.
- **Delays, worked out another way** in those runs: the vehicles' from their travel times, and the
  crossings' from the listed requests and `--greens`. All agreed, as did the arrived and unfinished.
- **"The same answers as before":** the 500 of those files that had no `call_delay` print just what
  they did at c27be63, before the ticket.
- **Getting out of the far side,** on both examples for 24 hours and on 1,000 random junctions. At
  none of 51,696 yellows were more drivers late, of those not yet over the line, than were counted.
  Three who were counted didn't cross before their next green.
- **Chance:** over 60 seeds, a count of n trapped drivers does vary by about √n, as README.md says.
  `compare` prints the same on one core as on four.
- **Odd input:** about 75 values in the file's other fields, and times such as `2,5`, `2.25` and
  `1,5h`. None was rounded or misread. Comparing 16 approaches and 8 crossings, 225 runs, takes 29 s.

### For the owner to decide
The six points above still stand. These five follow README.md and NOTES.md, but could mislead a user.

7. **A vehicle that gets through on the flashing green still leaves a request.** Take the crossing
   out of the example. A vehicle passes north's detector at 306.8 s and crosses the line at 308.6 s,
   on the flashing. The main road is then stopped for north's green at 349.0 s, which nobody uses.
   With `near`, 21 of north's 535 greens go unused, and with `far` 1 of 551, so this weighs on the
   comparison. Is that how the signal maker's controller treats such a pulse?
8. **A driver who is just over the line at yellow is never reported, even if they don't get out in
   time.** Give north 15 to 25 km/h and a width of 30 m. One crosses at 5,979.6 s, and is still in the
   junction when the main road turns green at 5,986.8 s. That green shows 0 trapped. There are 8 such
   drivers in the run, besides north's 16 trapped, and none in either example as it stands. Should
   they be shown, as a sign that a clearance is too short?
9. **A listed crossing request after the run's end is dropped with no warning.** Give `walk` no random
   requests and `"requests_at": [90, 61200]`, as someone might for 17:00. `run` shows 1 arrived, and
   `compare` gives no sign. A whole day's list is cut to its first 8 hours by default.
10. **Reordering the approaches changes the traffic.** Reverse the example's list. East then gets
    4,131 vehicles and not 4,310, and the trapped go from 16 to 27. So two files meet the same traffic
    only if their movements keep their places, which README.md doesn't say.
11. **In a run's first turn, an approach with a `call_delay` doesn't go with its stage.** Give west
    120 s, north 5 an hour, and `walk` no requests. East is green from 26.0 s, and west not until
    151.3 s. NOTES.md has this as a rule, but the ticket and README.md make no exception. It can happen
    only once in a run.
