# Reviews

## 2027-01-09, at b3e6f92: no bug found
"The example" is examples/bundesstrasse.json, run with `near` and 2.5 s unless it says otherwise.

### What was tried
- **2,000 random junctions,** an hour each, with numbers at the ends of their ranges, listed and
  repeated stages, call delays and failed detectors. None panicked, or broke a clearance, a minimum
  or a failed detector's longest wait. The summary agreed with `--greens`, and with `compare` in the
  400 that were tried there too.
- **Trapped drivers against what they went on to do,** in a scratch copy with tracing, on both
  examples and nine variants, for 20 to 200 hours each. Everyone who ran a red had been counted.
  Very few who were counted stopped after all, and those that were looked at had braked harder than
  was comfortable.
- **Odd input:** 32 values of `call_delay`, repeated keys, a file cut short or doubled, a byte order
  mark, other encodings, a link, a pipe, a full disk, names with commas, quotes, newlines or formulas,
  and the ends of each option. Each was read rightly or refused with the right exit code.
- **Large input:** 1,000 hours takes 11 s, 100 placements 32 s, three jammed roads of 2,050 m 37 s,
  and 200,000 listed requests 1 s.
- **README.md's figures** for `call_delay` and the longest waits are right.

### For the owner to decide
None of these breaks the spec, but each could mislead a user.
1. **`compare` doesn't show that a road is overloaded.** Give north 700 an hour and compare for
   24h. `pair` at 4 s comes first, with a star, though north's queue grows without end: 249
   unfinished after 8 hours, and 762 after 24. The only sign is a delay that grows with the run,
   from 290.9 s to 817.1 s. Should `compare` show the unfinished, as `run` does?
2. **A movement that's left out of `clearances` conflicts with nothing, with no warning.** Take
   `walk` out of the example's table. It's then green from 90.1 to 100.1 s, while east and west are
   too. NOTES.md has this as a rule. Should such a movement need an empty row of its own?
3. **A second `--failed` silently replaces the first.** `--failed east --failed north` prints just
   what `--failed north` does, and the report doesn't say which detector failed. Should it be refused?
4. **With a very short `call_delay`, a driver who goes through the red stops the main road.** Take
   the crossing out of the example and give north 0. North gets a green at 22,886.9 s with nobody on
   its road. In 200 hours, 59 of its greens began with nobody at the line, 18 with 0.5 s, and none
   with 1 s or more. The ticket asks for the old loop at 0, but also that a vehicle that only passes
   never stops the main road. Is that exception wanted?
5. **A failed detector ignores the `call_delay`.** With `--failed north`, delays of 0, 20 and 120 s
   give the same numbers as none. That follows SPEC.md, but the ticket says that nothing except the
   loop makes such an approach ask.
6. **A failure is the whole movement's, and always announces itself.** So the runs with a failure
   can't show what the other detector of a pair would save, or what a silent failure would cost.
