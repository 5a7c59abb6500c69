# When to End the Green

When a light turns yellow, some drivers are too close to stop comfortably, and too far away to clear
the junction. We call them **trapped**. A signal controller can spare many of them by extending the
green each time that a vehicle passes a detector, but every extension makes someone else wait.

`greenend` helps you to choose where the detectors go, and how long each of their pulses extends the
green. You describe a junction in a file. The program drives simulated vehicles over its detectors,
and compares your choices by trapped drivers and by delay, also with a failed detector.

On this page, an *approach* is one lane that leads to the junction, and a *crossing* is for people on
foot. Each has its own signal, and both are called *movements*. A *placement* is one choice of where
the approaches' detectors go.

## Comparing placements
Build the program, and compare the placements and extension times of the example junction:

    stet build -o greenend
    ./greenend compare examples/bundesstrasse.json

```text
Every run meets the same 8,867 vehicles.

With all detectors working
Placement  Extension (s)  Trapped  Delay (s)  Crossing wait (s)  Max-outs  Unfinished
pair                 4.0        0        9.1               29.6        47          19  *
pair                 2.5        1        9.6               28.6         8          19
far                  4.0        2        9.8               26.3         2          19
far                  2.5       10       10.5               25.9         1          19
pair                 1.5       15       11.1               25.1         2          23
near                 2.5       16       11.0               22.9         1          19
near                 4.0       19       11.2               27.1         7          20
near                 1.5       21       11.2               22.2         0          19
far                  1.5       26       11.2               23.9         1          20

* No other row is better on trapped drivers or on delay without being worse on the other.

With a failed detector on one movement: trapped / delay (s) / unfinished
Placement  Extension (s)             east             west            north             walk
pair                 4.0   8 / 10.7 /  19   8 / 10.7 /  19   5 / 14.1 /  19   5 / 10.8 /  24
pair                 2.5   8 / 10.7 /  19   8 / 10.7 /  19   3 / 15.3 /  20   2 / 11.8 /  23
far                  4.0  12 / 10.7 /  19  12 / 10.7 /  19   4 / 15.8 /  27   4 / 12.0 /  23
far                  2.5  14 / 10.7 /  19  14 / 10.7 /  19  12 / 16.9 /  19  10 / 13.3 /  20
pair                 1.5  14 / 10.7 /  19  14 / 10.7 /  19   9 / 17.2 /  20  22 / 13.4 /  24
near                 2.5  15 / 10.7 /  19  15 / 10.7 /  19  17 / 17.4 /  27  36 / 13.7 /  24
near                 4.0  11 / 10.7 /  19  11 / 10.7 /  19  21 / 17.1 /  24  25 / 13.3 /  24
near                 1.5  13 / 10.8 /  19  13 / 10.8 /  19  15 / 17.7 /  26  35 / 13.9 /  24
far                  1.5  14 / 10.7 /  19  14 / 10.7 /  19  17 / 17.5 /  20  18 / 13.8 /  19
```

Each row of the first table is one *run*, which is 8 hours of traffic under one placement and one
extension time. The rows with the fewest trapped drivers come first, and among those, the ones with
the least delay. A star marks a row that's worth considering. Here, `pair` with 4 s traps nobody and
also has the least delay, so it has the only star.

| Column | What it shows |
|-|-|
| Trapped | This is the number of drivers whom a yellow trapped, in the whole run. |
| Delay | This is the mean time that a vehicle lost against its driver's cruising speed. It includes the time lost so far by the unfinished ones. |
| Crossing wait | This is the mean time that a person waited at a crossing for a steady green, since nobody starts to cross while it flashes. It's no part of the delay, and doesn't affect the order or the stars. |
| Max-outs | These greens were ended at their maximum, though traffic was still extending them. |
| Unfinished | These vehicles were still on an approach, or waiting to get onto it, when the run stopped. |

A `-` in place of a mean says that nobody came.

The second table repeats each run with a failed detector on one movement at a time. Under `north`,
`5 / 14.1 /  19` says that with a failure there, the whole junction had 5 trapped drivers, a delay of
14.1 s and 19 unfinished vehicles.

Before you trust a result, check these:
- There are usually a few unfinished vehicles, but **a count that grows with `--duration` means an
  overloaded road.** It doesn't affect the order or the stars, so such a row can still get one.
- A count of n trapped drivers varies by about √n with the traffic, so settle a close call with a
  longer run, or another `--seed`.
- **Two files meet the same traffic only if their movements keep their places,** counting the
  approaches first and then the crossings. If you reorder them, or add one ahead of others, those
  that move get other traffic.

## Looking at one run
    ./greenend run examples/bundesstrasse.json --placement pair --extension 2.5 --failed north
    ./greenend run examples/bundesstrasse.json --placement far --extension 4 --greens

`run` shows one run by movement, and why its greens ended. With `--greens`, it lists each green as
CSV instead. A green's listed end is the end of its flashing.

## Options and exit codes
    ./greenend compare examples/bundesstrasse.json --duration 24h --seed 2 --csv

With either command, `--duration` says how much traffic each run simulates, and another `--seed`
gives other traffic. `compare --csv` prints a row for each run in place of the tables. An option that
takes a value is refused if it's given twice, so a run has at most one failed detector.

The exit code is 2 for a bad file or option, and 3 if the output couldn't be written.

## The junction's file
Start from [examples/bundesstrasse.json](examples/bundesstrasse.json), whose numbers are made up.
Times are in seconds, to a tenth. A range is written `{"low": 55, "high": 85}`.

| Field | What it holds |
|-|-|
| `approaches` | Each has a `name`, vehicles `per_hour`, a range of `speed_kmh`, a `junction_width_m` from the stop line to the far side, a `min_green`, a `max_green` and a `yellow`. It may also have a `length_m`, a `queue_gap` and a `call_delay`, which are explained below. |
| `crossings` | These are optional. Each has a `name` and a fixed `green`, with random requests `per_hour`, listed ones in `requests_at`, or both. |
| `clearances` | This is the table of conflicts. `"east": {"north": 6}` keeps 6 s between the end of east's green and the start of north's, yellow included. Give both directions. Every movement needs a row, and `"walk": {}` says that it conflicts with nothing. |
| `stages` | This optional list says which movements go together, and in what order. See "Stages". |
| `placements` | Each has a name, and gives each approach's detectors in meters before the stop line. It may leave an approach out. |
| `extensions` | These are the extension times to try. |
| `drivers` | This is optional. It has ranges of `reaction` (0.6 to 1.6 s) and comfortable `braking` (2.4 to 3.6 m/s²), and `heed_flashing_percent` (50), who stop at a flashing green that they won't reach before yellow. |
| `flashing_green`, `red_yellow` | A green ends by flashing, and an approach's green comes after red and yellow together. These times are 4 and 2 unless you give them, as in Austria, and 0 leaves one out. |

`min_green`, `max_green` and a crossing's `green` are steady green, and the flashing comes on top. An
approach's `max_green` has to be at least 1 s longer than the drivers' highest reaction, or a green
might move nobody.

`requests_at` counts seconds from the run's start, and not from midnight. **Requests at or after the
run's end never come,** and there's no warning about them.

`length_m` is how far before the stop line an approach's vehicles appear, up to 2050. The default is
400, or 50 more than its drivers' longest comfortable stop if that's greater. Detectors never
lengthen a road: the file is refused unless each road is at least 50 m longer than that stop, and
than each of its detectors in every placement. **A longer road adds delay,** since nobody overtakes
and the traffic bunches up, so compare only rows that had the same roads.

## How the signals are controlled
Movements that don't conflict form *stages*, which take turns. A movement is *waiting* if it has
asked for green and isn't in the present stage.

### Asking for green
Besides the placement's detectors, each approach has a *loop* at its stop line. An approach asks for
green as soon as a vehicle passes one of its detectors, or is on its loop at red. A crossing asks
when someone presses its button. A request stands until its movement gets a green.

Unless the approach has a `call_delay`, **a pulse during the flashing green leaves a request, even if
that vehicle gets through.** So an approach sometimes gets a green that nobody uses.

### Letting a side road wait
Give an approach a `call_delay`, from 0 to 120 s, and it asks only once its loop has been occupied at
red for so long without a break. Its vehicles then go in groups. In bundesstrasse.json, with `near`
and 2.5 s, `"call_delay": 20` on north takes the main road from 554 greens in 8 hours to 437, and
north's delay from 16.1 s to 22.9 s.

- Time on the loop before red doesn't count. If the loop empties first, the time starts afresh.
- Pulses never ask, even with 0, so 0 isn't the same as leaving it out. They still extend the green.
- The request dates from the end of the delay.
- The loop can't tell who is on it. Vehicles that follow each other over it with no break count as
  one wait. **With a very short `call_delay`, a driver who runs the red can ask for green.**

### Why a green ends
An approach's green lasts for at least its `min_green`, and goes on while nobody is waiting. Once
someone is, two things can still hold it:
- Each pulse extends it until one extension time later, even a pulse that came before the green.
- The loop holds it until the first gap in the queue that lasts `queue_gap`. That's 2 s unless the
  approach gives another time, from 1 to 10 s. A gap is counted from the start of the green, or from
  the last vehicle to leave the loop since then. Slow drivers need a longer `queue_gap`, or their
  green ends with the queue still there.

They hold it only up to its *maximum*. That's `max_green`, counted from the start of the green or
from the oldest request of a movement that's now waiting, whichever is later. A stage's approaches
end together, once none of them is held, unless one reaches its own maximum first.

Every green ends with one of these reasons:

| Reason | Meaning |
|-|-|
| `gap` | Its detectors had stopped extending it, and the rest of its stage was done or it had reached its maximum. |
| `max_green` | Traffic was still extending it at its maximum. This is a max-out. |
| `detector_fault` | A failed detector held it until its maximum. |
| `walk_time` | A crossing's fixed time was over. |
| `end_of_run` | It was still going when the run stopped. |

### A failed detector
A failed detector is a standing request, so that its approach still gets served. It asks at once,
whatever the `call_delay`, and holds each green to its maximum. A failure lasts for the whole run,
and has the same effect whichever of a movement's detectors it's in. A crossing's button can fail
too, and the crossing then gets its fixed time at every turn.

### Stages
If the file has no `stages`, each movement joins the first stage in which it conflicts with nothing.
A file can list its own in the order of their turns, as
[examples/four_stages.json](examples/four_stages.json) does:

    "stages": [["W", "E"], ["W", "W-left", "S-right"], ["S-left", "S-right"], ["W", "side-walk"]]

Every movement has to be in a stage. No stage may be empty, name a movement twice or have two that
conflict, but one may repeat another. `run` gives all of a movement's stages, so W's are `1+2+4`.

The *next stage* is the first, going round, with a waiting movement, so a new request can change
which that is until the moment of its turn. Its turn comes once everyone whose turn had come has been
granted a green, and every green has been told to end, apart from any that stays (see below).

All of that stage's approaches then go, even one whose `call_delay` isn't over, and so does any
crossing that was asked for. A later request in that stage is served in the same turn only while
nobody is waiting.

A run starts in the first stage. If the first turn is that stage's, its approaches that have a
`call_delay` go as soon as any of its movements does, and the others only when they ask.

### An approach that's in several stages
Such an approach is *shared*, as W and S-right are above. Its green ends by rules of its own:
- While the next stage has it too, its green *stays*. It goes on as one green, even past its
  maximum, and doesn't hold the present stage. So W can stay green through stages 4, 1 and 2.
- Otherwise it holds the stage as any approach does, up to its maximum. A change of stage restarts
  neither its minimum nor its loop.
- It never ends alone at its maximum. It only stops holding the stage, and ends when nothing else
  holds it. If the last thing was another green's max-out, that's 0.1 s later. Its reason is
  `detector_fault` if its detector has failed, `max_green` if traffic is still extending it, and
  otherwise `gap`.

A crossing may be in several stages too, but never stays. It holds the stage for its fixed time.

## Who counts as trapped, and what's left out
A driver *clears* the junction if they're over the stop line before red, and out of the far side
before any conflicting green may begin. So a driver who's already over the line at the yellow is
trapped too, unless they'll be out in time. One who has already chosen to stop, at the flashing
green, isn't trapped.

- **Vehicles are followed only to 150 m past the line.** Their delay is counted until then, and one
  that's further on at the yellow isn't counted as trapped, however wide the junction is.
- A failed detector reports its own fault. **One that fails silently isn't simulated.**
- The drivers are a model, which hasn't been calibrated against a real junction.

## What's proved, and what's tested
What's *proved* holds for every file and all traffic. What's only *tested* has been tried on chosen
and random cases. In short:
- **The safety of the signals is proved.** Conflicting movements are never green together, no
  clearance is shortened, and every green ends with exactly one recorded reason.
- **It's proved that every request gets a green** within a known time, even with a failed detector.
- **It's proved that the traffic is the same** for the same junction, seed and duration, whatever
  placement, extension time or failure is tried.
- **The numbers in the reports are only tested.** The rule for who is trapped is proved, but how the
  vehicles move, the delays, the ranking and the printing aren't.

The proofs take the file's table of conflicts as given: nothing checks that it lists every real
conflict. They don't rule out a crash either. `stet prove` checks the proofs, and
`stet test --scripts` runs the tests. The full lists follow.

**Proved of any file that's accepted,** once its JSON has been decoded:
- Its table of conflicts has a row for every approach and crossing.
- The signals use just the file's conflicts, with exactly its clearances, greens, yellows, queue gaps
  and call delays. If the file lists its stages, each movement is in just those that name it.
- Each approach has the file's traffic rate, drivers, yellow and width. Its drivers have to be out
  of the junction by the shortest clearance in its row.
- Each road has the length that the file gives, or else the default, whatever the placements are.
  It's at least 50 m longer than its drivers' longest stop, and than each of its detectors.
- Each approach's `max_green` is at least 1 s longer than the highest reaction.

**Proved of the signals,** whatever the stages are and whatever the detectors report:
- Conflicting movements are never green together, nor is one green during the other's yellow.
- No clearance is shortened, and no green is shorter than its minimum. The lamps show each recorded
  green in full, and its whole yellow.
- Every green of a finished run has exactly one recorded reason, which is never replaced.
- A green ends just when "How the signals are controlled" says, and records that reason. Its maximum
  is counted from its start or the oldest request of a waiting movement, whichever is later. How long
  the loop at the stop line holds a green is only tested.
- A shared approach's green ends only as the turn passes to a stage that doesn't have it, or with
  the run. So it gets no flashing or yellow between two turns that both have it.
- A pulse extends the green until one extension time after it, up to the maximum. That includes a
  pulse that came before the green.
- A failed detector always asks for green. An approach with no `call_delay` also asks at a pulse, or
  when its loop is occupied at red.
- An approach with a `call_delay` asks once its loop has been occupied at red for that long without
  a break, and the request dates from then. Only a failed detector makes it ask sooner.
- A request stands until it gets a green. The turn passes only to a stage with a waiting movement,
  and no such stage is passed over.
- Whenever a movement's turn comes, even at the start of a run, so does that of each approach in the
  present stage that has a `call_delay`. Which other movements go in a turn is only tested.
- Every request is granted within the longest wait, which is given below.
- All through a run, a movement with a failed detector never goes without a green for more than the
  longest wait and its red and yellow. No other detector ever reports a fault.

The **longest wait** is one turn for each stage in the list, and one more change. That's 133.4 s for
bundesstrasse.json, and 258.8 s for four_stages.json.
- A *change* is the longest flashing, plus the longest clearance or yellow.
- A *turn* is a change, plus the longest maximum green with its red and yellow, plus 0.2 s. A
  crossing's fixed green counts as its maximum.

That wait is a request's, and not a vehicle's. A `call_delay` comes before it, the red and yellow
comes after it, and a vehicle that's far back in a queue may need several greens.

**Proved of the traffic:**
- When vehicles and people come, and who drives each vehicle, depend only on the junction and the
  seed. The placement, the extension time, a failure and the signals can't change them.
- Every vehicle that has arrived is counted as waiting to enter, on the road or gone.
- An approach's detectors send a pulse just when a vehicle passes one of them.
- Each yellow counts the drivers on the road who can neither stop comfortably nor clear the junction,
  on either side of the stop line, and nobody else. It leaves out those who have already chosen to
  stop, which they can do only while it's comfortable. **Working out how far a driver would get by
  driving on is only tested.** So are the formula for a comfortable stop, that nobody who has chosen
  to stop goes over the line, and that a vehicle stays on the road until 150 m past it.
- At a crossing, everyone waits until a steady green, and all of that time is in its delay.

**Checked as the file is read:** numbers are in range, each conflict is given in both directions,
no clearance is shorter than its yellow, and the stages keep the rules above.

**Only tested:**
- Decoding the JSON and its defaults, that a valid file is accepted, and reading the detectors'
  positions, the extension times and the crossings' requests.
- Which stage a movement joins if the file has no `stages`.
- How vehicles move, what the loop sees of them, that pulses reach the controller, and that each lane
  is shown its own signal. So it's proved that an approach gets its greens, and only tested that
  whoever stands first at the line gets over it in the next one, or is seen by the loop all through
  a `call_delay`.
- The vehicles' delay, the means, and that every yellow's count of trapped drivers reaches the
  reports.
- That `compare` shows the sum of the unfinished vehicles that `run` shows for the approaches.
- That `compare` gives all of its runs the same seed and duration, that a placement's numbers are
  those that it gets alone, and how it ranks them.
- The options, and printing the reports.
