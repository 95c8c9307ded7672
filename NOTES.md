# Notes

## Open questions about the spec
- **Can a part that gives off no heat "warm" a store of the case?** We say yes: only the links are
  looked at, since a phone in two pieces that each have a part and a case is to be accepted. So a
  piece of the case whose only part is a charger of 0 W passes, as does one behind a link of 1e-300.
- **Which column of a timeline does a missed frame belong to?** We keep the one in which it's shown
  or dropped, as `trace` does for seconds. So up to two frames that are unfinished as a column ends
  count against a later column, and not against the one in which they arrived.

## Rules that must always hold
1. A governor that breaks the case limit in any scenario, in open air or in the cover, is never
   recommended.
2. Every frame is counted once: on time, late or dropped.
3. Each part runs only at one of its listed speed levels.
4. The parts are never given more than the allowance, unless all are at their lowest levels.
5. Heat is neither made nor lost: what the phone gives off is in its stores, or went to the air.
6. The contest is fair. Every governor gets the same frames, and learns a temperature only after
   its sensor's delay.
7. A steady load that the levels in use can carry never misses a frame, unless it begins behind a
   backlog. A level that's just fast enough needn't catch up on one.
8. No study gets results unless every part's heat can reach the case, and every store of the case
   can be warmed by some part. Only links above 0 W/°C count, and not the air or the cover.
9. A full bar of on-time frames never hides more than one missed frame in a hundred.

## Other rules
- A run ends with its last phase. Whoever wants later heat counted adds a rest.
- In a cover, the limit applies to the phone's own case, and not to the cover's outside.
- One step above the limit breaks it. Reaching it or settling at it doesn't. There's no margin, so
  rounding may decide an exact landing.
- The safe governor that misses the fewest frames wins, and charging only breaks ties.
- Leakage and background heat are outside the allowance. A governor only notices them by its
  sensors.
- A waiting frame's finish is rounded up, for each frame, even where that loses a tie.
- Heat moves in steps of 10 ms, so sensor delays and governor periods are multiples of 10 ms.
- Frames that are unfinished when a run ends are dropped.
- A phone that shuts down stays off, drops its remaining frames, and has no speeds in a trace.
- The start counts toward the case limit, so air that's above it rules every governor out. Shutdown
  is only looked at after a step, so a phone that starts at `shutdown_c` still runs for 10 ms.
- Ties on missed frames go to fewer dropped frames, then to more charge, then to the first listed.
- "Recent frames" are those that have arrived in this second and the last, including one that
  arrives just as the governor decides. With none, `headroom_percent` asks for the lowest levels.
- The allowance is never more than the sum of the parts' top levels, and is charged a level's full
  watts even if the part is often idle.
- When a part's next level doesn't fit, what's left goes to the others, whatever their priority.
- A `pi` zone's integral rests only while its allowance is at nothing or at the most. It still winds
  up under a light load just below the target, as a real one does.
- A swing that a change of workload causes counts like any other.
- A timeline's bar is the nearest of eight heights. But in the `on time` row, `█` takes at least
  99%, and a column that's nearest to it but falls short is `▇`.
- A peak is shown rounded up, so one that's over the limit never looks equal to it.
- A study with an unknown field, a repeated name or a number out of range is refused. The ranges are
  far beyond any phone, and keep the arithmetic finite: up to 1,000 W, 1,000 fps and 1,000,000 s a
  phase, for example. The message gives the range.
- A link from a store to itself is refused, whatever its `watts_per_c`. Of several mistakes in a
  study, just one is named.
