# Notes

## Rules that must always hold
1. A governor that breaks the case limit in any scenario, in open air or in the cover, is never
   recommended, whichever scenarios are named. Nor does `compare` show one that fails somewhere as
   `safe` without saying that it's ruled out.
2. Every frame is counted once: on time, late or dropped.
3. Each part runs only at one of its listed speed levels.
4. The parts are never given more than the allowance, unless all are at their lowest levels.
5. Heat is neither made nor lost: what the phone gives off is in its stores, or went to the air.
6. The contest is fair. Every governor gets the same frames, and learns a temperature only after
   its sensor's delay.
7. A steady load that the levels in use can carry never misses a frame, unless it begins behind a
   backlog.
8. No miswired phone gets results. Every part's heat and all background heat can reach the case,
   and some part can warm every store of the case, by links above 0 W/°C alone. No store is linked
   to itself, no two stores are linked twice, and no panel covers a store that has no air.
9. A full bar of on-time frames never hides more than one missed frame in a hundred.
10. `tune` never recommends or saves a try that doesn't pass, and no try that passes misses fewer
    frames than the winner.
11. `tune` agrees with `compare`. Each row has the figures that `compare` gives for a governor with
    those values. In a saved study the winner gets its row's results, and every other governor gets
    the results it had.
12. Naming scenarios changes no scenario's two tables, and naming them all prints the same as
    naming none.
13. Saving over the study never silently undoes a change that was made while the tries ran.

## Other rules

### Heat and the case limit
- Heat moves in steps of 10 ms, so sensor delays and governor periods are multiples of 10 ms.
- In a cover, the limit applies to the phone's own case, and not to the cover's outside.
- One step above the limit breaks it. Reaching it or settling at it doesn't, so rounding may decide
  an exact landing.
- The start counts toward the case limit, so air that's above it rules every governor out. Shutdown
  is only looked at after a step, so a phone that starts at `shutdown_c` still runs for 10 ms.
- A phone that shuts down stays off, and has no speeds in a trace.

### Frames and governors
- Frames that haven't been shown when a run ends, or once the phone has shut down, are dropped.
- "Recent frames" are those that have arrived in this second and the last, including one that
  arrives just as the governor decides. With none, `headroom_percent` asks for the lowest levels.
- The allowance is never more than the sum of the parts' top levels, and is charged a level's full
  watts even if the part is often idle.
- When a part's next level doesn't fit, what's left goes to the others, whatever their priority.
- A `pi` zone's integral rests only while its allowance is at nothing or at the most.

### Results
- Ties on missed frames go to fewer dropped frames, then to more charge, then to the first listed.
  Ties go by the named scenarios too.
- A peak is shown rounded up, so one that's over the limit never looks equal to it.
- A timeline's bar is the nearest of eight heights. An `on time` column that's nearest to `█`, but
  falls short of it, is `▇`.
- A frame belongs to the column of a timeline, or the second of a trace, in which it's shown or
  dropped. So up to two that are unfinished as a column ends count against a later one.

### Studies and options
- A study with an unknown field, a repeated name or a number out of range is refused. The ranges are
  far beyond any phone, and keep the arithmetic finite: up to 1,000 W, 1,000 fps and 1,000,000 s a
  phase, for example. The message gives the range.
- Of several mistakes in a study, just one is named. Of two links between the same stores, that's
  the later. Of several scenario names that the study doesn't have, it's the first that's given.
- Of an option that's given twice, the last counts, apart from `--vary` and `compare`'s
  `--scenario`.
- A plain decimal is digits, perhaps with a `-` before them and a point between them. It may have
  any number of them. So `.5`, `5.`, `+5` and `1e3` are refused, in VALUES, C and WH alike.

### Tuning and saving
- `tune` goes by a number's value and not its spelling, so `period_ms=100.0` is 100, and `-0` is 0.
  A value that's listed twice is tried twice. A range's TO and STEP needn't suit the setting.
- A weight can only be varied in a governor whose sharing is already weighted.
- A combination is skipped by how it leaves a zone once all of its values are in.
- The margin is worked out in exact decimals, from the peak before it's rounded. So a peak of 43.7
  is 0.3 below a limit of 44.
- `--charge` counts each run's whole mWh, as `compare`'s total does. So a try can be told
  `too little charge` when its fractions, under 1 mWh a run, would have made up the gap.
- A try's number has no commas.
- `--save` saves the governor as given if that wins. It writes the study as `tune` read it, laid out
  afresh and with its defaults spelled out.
- FILE counts as the study if they're one file when `tune` starts, or when it saves. A hard link
  counts too, but saving to one replaces just that name. The study can't be saved over by a name
  such as /dev/stdin.
- With no winner, `tune` exits with 1 even if the study has changed.
