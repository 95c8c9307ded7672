# Notes

## Open questions about the spec
- **Does heat that reaches the case after a scenario ends count?** We say no: a run ends with its
  last phase. After a minute of the example's game, flat out, the case is at 28.7 °C, and would go
  on to 29.3. So with a limit of 29, that governor is recommended unless the scenario ends with a
  rest. The alternative is to add a rest to every run, until the case stops warming.
- **Should a case that no part's heat can reach be refused?** We accept it, and a link from a store
  to itself too, which does nothing. So a slip in `links` can make every governor look safe.
- **What is the case temperature inside a cover?** We take the hottest of the phone's own case
  stores, and not the cover's cooler outside. That is the stricter reading.
- **Does a brief excess break the limit?** We say yes: one step above it is enough. Reaching the
  limit exactly is allowed, and so is settling at it. But if the case is still climbing, and lands
  exactly on the limit in its hottest step, rounding decides. We allow no margin for that.
- **Which safe governor is the best?** The spec doesn't say. We take the one that misses the fewest
  frames. Charging only breaks ties, so a governor that charges slowly can win.
- **Does the allowance cover leakage?** We say no. It covers the watts that are listed for each
  level. Leakage and background heat come on top, and a governor only notices them by its sensors.
- **Is the microsecond of rounding for each frame, or for a whole backlog?** We say for each frame.
  It's under 1/fps of a cycle, and only adds up in an unbroken backlog where the slower processor or
  the rate keeps changing. There it can turn an exact tie into a late or dropped frame. At 60 fps,
  1000 MHz of computing and 900 of graphics, take frames of 20 megacycles of graphics, 15 of
  computing and 11.5 of graphics in turn. Every third would be just on time, and we show none so.
  Rounding down would keep such ties, but could pass a frame that's a hair late.
- **Must a steady load be on time behind an earlier backlog?** We say no. A level that's just fast
  enough has no time to catch up, so frames that begin behind stay late. With no headroom, a game
  that starts between two of the governor's decisions can have no frame on time at all.

## Rules that must always hold
1. A governor that breaks the case limit in any scenario, in open air or in the cover, is never
   recommended.
2. Every frame is counted once: on time, late or dropped.
3. Each part runs only at one of its listed speed levels.
4. The parts are never given more than the allowance, unless all are at their lowest levels.
5. Heat is neither made nor lost: what the phone gives off is in its stores, or went to the air.
6. The contest is fair. Every governor gets the same frames, and learns a temperature only after
   its sensor's delay.
7. A steady load that the levels in use can carry never misses a frame.

## Other rules
- Heat moves in steps of 10 ms, so sensor delays and governor periods are multiples of 10 ms.
- Frames that are unfinished when a run ends are dropped.
- A phone that shuts down stays off, drops its remaining frames, and has no speeds in a trace.
- The start counts toward the case limit, so air that's above it rules every governor out. Shutdown
  is only looked at after a step, so a phone that starts at `shutdown_c` still runs for 10 ms.
- Ties on missed frames go to fewer dropped frames, then to more charge, then to the first listed.
- "Recent frames" are those that have arrived in this second and the last, including one that
  arrives just as the governor decides. With none, `headroom_percent` asks for the lowest levels.
- The allowance is never more than the sum of the parts' top levels, and is charged a level's full
  watts even if the part is often idle.
- When a part's next level doesn't fit, what's left goes to the others, whatever their priority.
- A `pi` zone's integral rests only while its allowance is at nothing or at the most. It still winds
  up under a light load just below the target, as a real one does.
- A swing that a change of workload causes counts like any other.
- A timeline's bar is the nearest of eight heights, so a full one means at least 93% on time.
- A peak is shown rounded up, so one that's over the limit never looks equal to it.
- A study with an unknown field, a repeated name or a number out of range is refused. The ranges are
  far beyond any phone, and keep the arithmetic finite: up to 1,000 W, 1,000 fps and 1,000,000 s a
  phase, for example. The message gives the range.
