# Notes

## Open questions about the spec
- **When has a driver "cleared the junction"?** We take it to mean over the stop line before red,
  and out of the far side before any conflicting green may begin. Asking for the far side by the end
  of yellow would count many more drivers as trapped.
- **Does a standing request also extend the green?** We say yes, up to the maximum. Otherwise a busy
  approach with a failed detector would get only its minimum green, and its queue would never clear.
- **How does the controller learn that a detector has failed?** We assume that the detector reports
  its own fault. One that goes silent without saying so isn't simulated.
- **Does the green flash before yellow?** The spec doesn't say, but the maker is Austrian, so it
  flashes for 4 s unless the junction's file says otherwise. That moves the best detector positions
  a long way upstream.

## What must always hold
1. Conflicting movements are never green together.
2. A clearance time is never shortened.
3. Every green ends with exactly one recorded reason.
4. A failed detector is a standing request, so its approach still gets served.
5. A driver counts as trapped only if they can neither stop comfortably nor clear the junction, and
   every such driver counts.
6. A comparison is fair: every run meets the same traffic, and no waiting vehicle is left out of
   the delay.
