# Notes

## Open questions about the spec
- **What is the case temperature inside a cover?** We take the hottest of the phone's own case
  stores, and not the cover's cooler outside. That is the stricter reading.
- **Does a brief excess break the limit?** We say yes: one step above it is enough. Reaching the
  limit exactly is allowed.
- **Which safe governor is the best?** The spec doesn't say. We take the one that misses the fewest
  frames. Charging only breaks ties, so a governor that charges slowly can win.
- **Does the allowance cover leakage?** We say no. It covers the watts that are listed for each
  level. Leakage and background heat come on top, and a governor only notices them by its sensors.

## Rules that must always hold
1. A governor that breaks the case limit in any scenario, in open air or in the cover, is never
   recommended.
2. Every frame is counted once: on time, late or dropped.
3. Each part runs only at one of its listed speed levels.
4. The parts are never given more than the allowance, unless all are at their lowest levels.
5. Heat is neither made nor lost: what the phone gives off is in its stores, or went to the air.
6. The contest is fair. Every governor gets the same frames, and learns a temperature only after
   its sensor's delay.
