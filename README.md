# warmphone

warmphone helps kernel engineers choose a speed governor for a phone before there's a phone to try
it on. A governor decides how much power the computing, graphics and charging parts may use, going
by temperature sensors that lag behind. A bold one can run a game beautifully for five minutes, and
then make it stutter or leave the phone too hot to hold. warmphone steps heat through a phone that
you invent, under each of your governors, and recommends the one that misses the fewest frames
without overheating the case.

## Comparing governors
You describe what to try in a **study**, which is one JSON file with three things:
- The **handset** is the phone. It has stores of heat with links between them, a limit for the
  temperature of its case, and speed levels for each part.
- The **governors** compete. Each sets an allowance of power, and divides it among the parts.
- The **scenarios** are what the phone goes through, such as half an hour of a game while it
  charges.

[examples/ember.json](examples/ember.json) is a study with six governors and three scenarios. From
the top of this project, build the program and compare them:

    stet build
    tmp/main compare examples/ember.json

That runs every governor in every scenario, once in open air and once inside a cover, and prints a
table for each of the six. The first is:

    game, open air
      governor  on time    late  dropped  charged Wh  swings  ripple °C  peak case °C
      flat-out  108,000       0        0        0.00       0        0.0          55.0  too hot
      burst      62,309  28,637   17,054        0.00       7        2.5          42.8
      stepwise  105,573   2,132      295        0.00       1        0.5          42.0
      capped    102,262   5,159      579        0.00       0        0.0          38.1
      eager     107,839     161        0        0.00       0        0.0          41.4
      smooth    107,843     157        0        0.00       0        0.0          41.3

After the other five tables come the totals and the verdict:

    Overall, with a case limit of 44 °C
      governor  missed frames  share  charged Wh
      flat-out              0   0.0%       15.51  fails 6 of 6 runs; too hot in game-charging, cover
      burst           329,951  58.0%        7.52  safe
      stepwise         82,597  14.5%       13.74  safe
      capped           26,300   4.6%        5.00  safe
      eager            14,817   2.6%       12.71  fails 1 of 6 runs; too hot in summer-match, cover
      smooth           22,802   4.0%       11.73  safe

    Recommended: smooth

`flat-out` and `eager` miss fewer frames than `smooth`, but each lets the case pass 44 °C.

The exit code is 1 if `compare` or `tune` has nothing to recommend, 2 for a wrong command or study,
and 3 if output was lost or a study couldn't be saved.

## Reading the results
- A frame is **on time** if both processors finish it before the next is due, and **late** if they
  finish it afterward. One frame can wait its turn, and is **dropped** if a newer one comes first.
- Frames come exactly 1/fps seconds apart. One that finishes just as the next is due is on time, and
  doesn't hold the next up. So a frame that starts as it arrives, at steady speeds, is on time
  exactly when megacycles × fps is at most the MHz, for both processors.
- Only a frame that waits its turn is rounded. Each processor takes it up on its next 1/fps of a
  cycle, so its finish is rounded up by a microsecond at most, even where that makes it late.
- In a timeline's `on time` row, a column is `█` only if at least 99% of its frames were on time.
- **Swings** counts how often the allowance fell by 0.5 W or more and then rose by as much.
  **Ripple** is the most that the case temperature fell and then rose again, from 0.1 °C up,
  whatever smaller swings it had on the way.
- A governor is **safe** if the case never passed its limit and the phone never shut down. The safe
  one with the fewest late and dropped frames is recommended.

## Looking inside a run
`trace` prints one run as CSV, with a row for each second. `timeline` draws every governor's way
through one scenario. Both use open air unless you add `--cover`.

    tmp/main trace examples/ember.json --governor burst --scenario game > tmp/burst.csv
    tmp/main timeline examples/ember.json --scenario game --cover

Here are two of the governors in that timeline. `burst` keeps speeding up and being throttled, while
`smooth` eases off.

    burst     on time  █████████████▃▁▁▁▁▁▄██▂▁▁▁▁▁▅█▇▁▁▁▁▁▁▆█▆▁▁▁▁▁▁▇█▅▁▁▁▁▁▂██▃▁▁
              heat     ▇▇▇▇▇▇▇▇▇▇▇▇▇▄▃▃▃▃▃▄▇▇▃▃▃▃▃▃▅▇▇▃▃▃▃▃▃▆▇▆▃▃▃▃▃▃▇▇▅▃▃▃▃▃▃▇▇▄▃▃
              case     ▂▂▃▃▄▄▅▅▆▆▇▇▇█▇▇▇▇▇▇▇▇█▇▇▇▇▇▇▇██▇▇▇▇▇▇▇██▇▇▇▇▇▇▇██▇▇▇▇▇▇▇█▇▇

    smooth    on time  ██████████████████████████▇█▇▇▇█▇▇▇█▇▇▇▆▇▆▇▇▇▇▆▆▆▆▇▇▇▆▆▆▆▆▇▇
              heat     ▅▅▅▅▅▅▅▅▅▅▅▅▅▅▅▅▅▅▅▅▅▅▅▅▅▅▄▄▄▄▄▄▄▄▄▄▄▄▄▄▄▄▄▄▄▄▄▄▄▄▄▄▄▄▄▄▄▄▄▄
              case     ▁▂▂▂▃▃▃▄▄▄▄▅▅▅▅▅▆▆▆▆▆▆▇▇▇▇▇▇▇▇▇▇▇▇▇▇▇▇▇▇▇▇▇▇▇▇▇▇▇▇▇▇▇▇▇▇▇▇▇▇

## Comparing in chosen scenarios
`--scenario NAME`, or `-s NAME`, has `compare` print, total and rank by just that scenario. Give it
once for each, in any order.

    tmp/main compare examples/ember.json -s game

That prints the game's two tables, and then:

    Overall (game), with a case limit of 44 °C
      governor  missed frames  share  charged Wh
      flat-out              0   0.0%        0.00  fails 2 of 2 runs; too hot in game, cover
      burst           107,066  49.6%        0.00  safe
      stepwise         23,898  11.1%        0.00  safe
      capped           11,476   5.3%        0.00  safe
      eager             4,917   2.3%        0.00  safe
      smooth            9,027   4.2%        0.00  safe

    Over all scenarios, eager is ruled out: fails 1 of 6 runs; too hot in summer-match, cover
    Recommended: smooth

The table's `safe` speaks only for the named scenarios. **To be recommended, a governor still has to
be safe in all of the study's,** so they're all run, and naming a few saves no time. Every governor
whose row says `safe`, but that fails in another scenario, gets a line that says why it's ruled out.
One whose row already says that it fails gets none.

## Tuning a governor
`tune` tries a governor as given, and then with every combination of some values, up to 10,000. Each
try runs in every scenario, in open air and in the cover. The tries share all the cores.

    tmp/main tune examples/ember.json -g smooth --margin 0.2 --charge 12 --save tmp/tuned.json \
      --vary 'zones[0].target_c=43:43.8:0.4' --vary 'zones[0].watts_per_c=0.6,2.4'

That prints:

    Tuning smooth, with a case limit of 44 °C, a margin of 0.2 °C and a minimum charge of 12 Wh
      try    zones[0].target_c  zones[0].watts_per_c  missed frames  share  charged Wh  peak case °C
      given               42.4                   0.6         22,802   4.0%       11.73          43.8  too little charge
      1                     43                   0.6         14,817   2.6%       12.71          44.1  fails 1 of 6 runs; too hot in summer-match, cover
      2                     43                   2.4         20,253   3.6%       13.40          43.4  passes
      3                   43.4                   0.6          9,320   1.6%       13.40          44.3  fails 1 of 6 runs; too hot in summer-match, cover
      4                   43.4                   2.4         15,017   2.6%       13.91          43.7  passes
      5                   43.8                   0.6          6,718   1.2%       13.84          44.5  fails 1 of 6 runs; too hot in summer-match, cover
      6                   43.8                   2.4         10,566   1.9%       14.44          44.0  inside the margin

    Recommended: zones[0].target_c=43.4 zones[0].watts_per_c=2.4

| Option | |
|-|-|
| `--vary SETTING=VALUES` | One for each setting. The last changes fastest. |
| SETTING | `period_ms`, `max_watts`, `headroom_percent`, a weight of weighted sharing (`sharing.graphics`), or any number that a zone's type takes (`zones[0].target_c`). The study needn't give it. |
| VALUES | A list with commas, of plain decimals or `FROM:TO:STEP`, which counts up exactly and never passes TO. A value that a study would refuse is refused before anything runs. |
| `--margin C` | How many °C a try's highest peak has to be below the case limit. The default is 0. |
| `--charge WH` | How many Wh a try has to charge in all of its runs, before the table rounds that. The default is 0. |
| `--save FILE` | Writes the whole study, with the winner as its last governor, `NAME-tuned`, in place of any older one. FILE is left as it was if there's no winner, or if it can't be written. |

A try **passes** if it's safe, keeps the margin and charges enough. Those that pass are ranked as
`compare` ranks governors, and the last tie goes to the earliest. A combination that leaves a
`release_c` at or above its `trip_c` is skipped.

FILE may be the study itself, by any path or link. Then `tune` only saves if the file still holds
exactly the bytes that it read. If the study was edited or removed meanwhile, it's left as it is,
the results are still printed, standard error says that the study changed, and the exit code is 3.
So of two tunings that read the same study, one saves, and you run the other again. This has limits:
- The last look at the study comes just before the new one takes its place. Tunings on one machine
  take turns there, but what another program or machine writes in that instant is lost.
- An editor that still has the old study open can save it over the tuned one.
- Any other FILE is replaced whatever it holds, even if it's a study that another `tune` is using.

## Writing a study
A study has the fields `handset`, `governors` and `scenarios`, the last two by name. Start from a
copy of [examples/ember.json](examples/ember.json). End a scenario with a rest, or heat that's still
on its way to the case isn't counted. Below, `=` gives a default.

| Handset | |
|-|-|
| `case_limit_c` | The limit for the hottest store that has `is_case`. |
| `shutdown_c` | The phone turns off if any store gets this hot. |
| `stores` | By name: `joules_per_c`, `air_watts_per_c` = 0, `background_watts` = 0, `is_case` = false. |
| `links` | A list of `from`, `to`, `watts_per_c`. |
| `cover` | By the store that it shuts off from the air, a panel with `joules_per_c`, `contact_watts_per_c`, `air_watts_per_c`. |
| `sensors` | By name: `store`, `delay_ms`, `resolution_c` = 0.1. |
| `computing`, `graphics`, `charging` | The `store` that it heats, `leak_doubles_every_c` = 25, and `levels`, slowest first. |
| a level | `speed` (MHz, or mW into the battery), `watts` of heat while busy, `leak_watts` = 0 at 25 °C, busy or not. |

Two stores are **joined** if they're the same store, or if a chain of links, each above 0 W/°C, runs
between them. A link works both ways. The air and the cover join nothing. Every command refuses a
study, and names the link, the part or the store, if:
- a link runs from a store to itself, whatever its `watts_per_c`
- a part's store is joined to no store of the case, even if the part gives off no heat
- a store of the case is joined to no part's store
- a store whose `background_watts` is above 0 is joined to no store of the case
- two links run between the same two stores, in either direction, whatever their `watts_per_c`
- a panel lies on a store whose `air_watts_per_c` is 0 or left out

A link of 0 W/°C is accepted. So is a ring of three or more stores, a lone store with no heat, part
or case, a phone in two pieces that each have a part and a case, and a panel that cools better than
the air did.

| Governor | |
|-|-|
| `period_ms` = 100 | How often it decides. |
| `max_watts` | An optional cap on the allowance. |
| `headroom_percent` | Each processor asks for the lowest level whose MHz is at least megacycles × fps × (100 + this) / 100 for each recent frame, with nothing rounded. If there's none, or without this field, it asks for the top level. |
| `sharing` | `{"type": "frames_first"}` (the default), `{"type": "charging_first"}`, or `{"type": "weighted"}` with whole weights for `computing`, `graphics` and `charging`. |
| `zones` = [] | Each has a `type` and a `sensor`, and sets an allowance. The lowest applies. |
| type `trip` | Cuts to `throttled_watts` at `trip_c`, until it's back at `release_c`. |
| type `ramp` | Winds down by `watts_per_second` from `trip_c` up, and winds up from `release_c` down. |
| type `pi` | `base_watts`, plus `watts_per_c` for each degree below `target_c`, plus `watts_per_c_second` = 0 times the integral of that. |

A level that's just fast enough has no time to catch up on a backlog. So with no headroom
(`headroom_percent` of 0), a game that starts between two decisions can stay late for good.

| Scenario | |
|-|-|
| `air_c` | The temperature of the air, at which the phone starts. |
| `charge_watt_hours` = 0 | How much charge the battery has room for. |
| `phases` | A list of `seconds`, `fps`, `frames` and `jitter_percent` = 0. With only `seconds`, the phone rests. |
| `frames` | A list that repeats: megacycles of `computing` and of `graphics`, for `count` = 1 frames in a row. |
| `seed` = 1 | Chooses the jitter. |

## What's proved
The proofs cover every run that finishes, from its start to the end of its last phase. They take the
temperatures as the solver gives them. They don't cover the command line or, apart from the full
bar, what's printed. The next section says what they leave to the tests.

- **The case limit.** Under the recommended governor, no store of the case goes above the limit, and
  the phone doesn't shut down. That holds at every step of every scenario, in open air and in the
  cover, whichever scenarios are named.
- **The best safe governor wins.** If any governor is safe in every scenario, one is recommended. No
  other that's safe in all of them missed fewer frames in the chosen scenarios.
- **Each result is its own.** Every governor has a result for each scenario, in open air and in the
  cover, and it comes from that very run.
- **Chosen scenarios.** Naming scenarios chooses just those, and naming none chooses all. The names
  are refused exactly when the study lacks one. Choosing changes no run's results. Every governor
  that's safe in the chosen scenarios and fails in another is among those ruled out, and none that's
  safe in all of them is.
- **Peaks and shutdowns.** A run's peak is the highest temperature that any store of the case had.
  The run counts as shut down exactly when a step left any of the phone's stores at `shutdown_c` or
  above.
- **Time.** Heat moves for exactly 100 steps for each second of the scenario, at any frame rate.
- **Frames.** A run's on time, late and dropped frames add up to exactly the frames in its scenario.
  Given some time, a frame with none waiting behind it gets exactly the work that the processors'
  speeds allow, unless the frame rate has changed.
- **Levels.** In each step, every part runs at the speed of one of its listed levels. Those levels'
  `watts` fit the allowance and `max_watts`, unless all are at their lowest. Leakage and background
  heat come on top. When an allowance is divided, no part is held below the level that it asked for
  if its next level would fit.
- **Wiring.** No command runs a phone that has any of the six slips under "Writing a study". The
  check of the links and the cover refuses no other phone.
- **The full bar.** A column's `on time` bar is `█` exactly when it has frames, and at most one in
  a hundred was late or dropped.
- **Tuning.** The winner passes, so in none of its runs is the case above the limit or inside the
  margin. If any try passes there's a winner, and none that passes missed fewer frames. Each try has
  the results that `compare` would give its governor.
- **Saving.** Only `tune` writes a file, and only with a winner that passes. The file is the study
  that it read, with the winner last. Nothing else changes, except that a governor with the winner's
  name is replaced.

## What's only tested
- **Heat.** Tests check that the temperatures are right. Heat is neither made nor lost, in the bare
  network and through whole runs, and it follows the textbook curves. A steadily heated case doesn't
  pass the temperature that it settles at. Heat gets through just where stores are joined.
- **Whole runs.** A plain model in src/model.tests has to match every figure of every second, on
  made-up phones with four stores and runs of a few seconds. That covers which store each part
  heats, leakage, the cover, sensor delays, a governor's period, charging and ripple. It also checks
  that a phone that has shut down draws nothing and gives off no heat.
- **Frames.** Tests check whether each frame is counted as on time, late or dropped, that a run
  gives it the right time and work, and that every governor gets the frames and jitter that the seed
  chooses. A steady load never misses a frame if the levels can carry it and it doesn't begin behind
  a backlog, which is tried with loads that are within a cycle of that limit.
- **Governors.** Tests check how the control laws work out the allowance, which level each part asks
  for, the order of sharing, and the count of swings.
- **Ranking.** Tests check how ties are broken, and that `compare` ranks by the names that you
  typed.
- **Tuning.** Tests check that the right combinations are tried, that each try's governor has the
  values in its row, and that the margin and the minimum charge are the ones that you typed.
- **Saving.** Tests check that the winner's name is `NAME-tuned`, that `compare` accepts the file
  and gives the same results, and that a failed save leaves the old file. They also change the study
  before each of `tune`'s file operations, to see that it isn't saved over.
- **Input.** Tests check how the command line and a study are read, and that a refusal names the
  right link or store. A study's ranges, names and wiring are checked each time that it's read.
- **Output.** Tests check the exit codes and everything that's printed. That includes which frames a
  timeline's column has, and that just the governors that are ruled out get a line, in order.

To prove the claims, run `stet prove`. To run the tests, run `stet test --scripts`.
