# warmphone

Steps heat through an invented phone while governors divide a power allowance among computing,
graphics and charging, going by delayed sensors. It reports late frames, case temperature and
oscillation, in open air and inside a cover, and recommends a governor.

Build it with `stet build`, which writes tmp/main.

    tmp/main compare examples/ember.json
    tmp/main timeline examples/ember.json --scenario game --cover
    tmp/main trace examples/ember.json --governor burst --scenario game > tmp/burst.csv

`compare` prints a table for each run, and the verdict. `trace` prints one run as CSV, with a row
for each second. `timeline` draws a scenario, as in these two of the example's governors:

    burst     on time  █████████████▃▁▁▁▁▁▄██▂▁▁▁▁▁▅█▇▁▁▁▁▁▁▆█▆▁▁▁▁▁▁██▅▁▁▁▁▁▂██▃▁▁
              heat     ▇▇▇▇▇▇▇▇▇▇▇▇▇▄▃▃▃▃▃▄▇▇▃▃▃▃▃▃▅▇▇▃▃▃▃▃▃▆▇▆▃▃▃▃▃▃▇▇▅▃▃▃▃▃▃▇▇▄▃▃
              case     ▂▂▃▃▄▄▅▅▆▆▇▇▇█▇▇▇▇▇▇▇▇█▇▇▇▇▇▇▇██▇▇▇▇▇▇▇██▇▇▇▇▇▇▇██▇▇▇▇▇▇▇█▇▇

    smooth    on time  ████████████████████████████████████▇▇▇▆▇▆▇▇▇▇▆▆▆▆▇▇▇▆▆▆▆▆▇▇
              heat     ▅▅▅▅▅▅▅▅▅▅▅▅▅▅▅▅▅▅▅▅▅▅▅▅▅▅▄▄▄▄▄▄▄▄▄▄▄▄▄▄▄▄▄▄▄▄▄▄▄▄▄▄▄▄▄▄▄▄▄▄
              case     ▁▂▂▂▃▃▃▄▄▄▄▅▅▅▅▅▆▆▆▆▆▆▇▇▇▇▇▇▇▇▇▇▇▇▇▇▇▇▇▇▇▇▇▇▇▇▇▇▇▇▇▇▇▇▇▇▇▇▇▇

The exit code is 1 if `compare` can't recommend any governor, 2 for a wrong command or study, and 3
if output was lost.

## Reading the results
- A frame is **on time** if both processors finish it before the next is due, and **late** if they
  finish it afterward. One frame can wait its turn, and is **dropped** if a newer one comes first.
- Frames come exactly 1/fps seconds apart. One that finishes just as the next is due is on time, and
  doesn't hold the next up. So a frame that starts as it arrives, at steady speeds, is on time
  exactly when megacycles × fps is at most the MHz, for both processors.
- Only a frame that waits its turn is rounded. Each processor takes it up on its next 1/fps of a
  cycle, so its finish is rounded up by a microsecond at most.
- **Swings** counts how often the allowance fell by 0.5 W or more and then rose by as much.
  **Ripple** is the deepest such dip in the case temperature, from 0.1 °C up.
- A governor is **safe** if the case never passed its limit and the phone never shut down. The safe
  one with the fewest late and dropped frames is recommended.

## Writing a study
A study is one JSON file with a `handset`, named `governors` and named `scenarios`. Start from a
copy of [examples/ember.json](examples/ember.json). Below, `=` gives a default.

| Handset | |
|-|-|
| `case_limit_c` | The limit for the hottest store that has `is_case`. |
| `shutdown_c` | The phone turns off if any store gets this hot. |
| `stores` | By name: `joules_per_c`, `air_watts_per_c` = 0, `background_watts` = 0, `is_case` = false. |
| `links` | A list of `from`, `to`, `watts_per_c`. |
| `cover` | By the store that it shuts off from the air, a panel with `joules_per_c`, `contact_watts_per_c`, `air_watts_per_c`. |
| `sensors` | By name: `store`, `delay_ms`, `resolution_c` = 0.1. |
| `computing`, `graphics`, `charging` | The `store` that it heats, `leak_doubles_every_c` = 25, and `levels`, slowest first. |
| a level | `speed` (MHz, or mW into the battery), `watts` of heat while busy, `leak_watts` = 0 at 25 °C, busy or not. |

| Governor | |
|-|-|
| `period_ms` = 100 | How often it decides. |
| `max_watts` | An optional cap on the allowance. |
| `headroom_percent` | Each processor asks for the lowest level whose MHz is at least megacycles × fps × (100 + this) / 100 for each recent frame, with nothing rounded. If there's none, or without this field, it asks for the top level. |
| `sharing` | `{"type": "frames_first"}` (the default), `{"type": "charging_first"}`, or `{"type": "weighted"}` with whole weights for `computing`, `graphics` and `charging`. |
| `zones` = [] | Each has a `type` and a `sensor`, and sets an allowance. The lowest applies. |
| type `trip` | Cuts to `throttled_watts` at `trip_c`, until it's back at `release_c`. |
| type `ramp` | Winds down by `watts_per_second` from `trip_c` up, and winds up from `release_c` down. |
| type `pi` | `base_watts`, plus `watts_per_c` for each degree below `target_c`, plus `watts_per_c_second` = 0 times the integral of that. |

| Scenario | |
|-|-|
| `air_c` | The temperature of the air, at which the phone starts. |
| `charge_watt_hours` = 0 | How much charge the battery has room for. |
| `phases` | A list of `seconds`, `fps`, `frames` and `jitter_percent` = 0. With only `seconds`, the phone rests. |
| `frames` | A list that repeats: megacycles of `computing` and of `graphics`, for `count` = 1 frames in a row. |
| `seed` = 1 | Chooses the jitter. |

## What's proved, and what's tested
Proved, for every run that finishes:
- The recommended governor has a result for every scenario, in open air and in the cover, and none
  has a peak above the case limit or a shutdown. If any governor is safe, one is recommended, and no
  safe one missed fewer frames. Working out those peaks is only tested.
- A run's on time, late and dropped frames add up to exactly the frames in its scenario.
- Within a step of heat in its own phase, a frame with none behind it gets exactly the processors'
  speed, and is shown as soon as that's enough. The clock that joins the steps and sets deadlines is
  only tested, and so is whether a frame ends up on time, late or dropped. The tests use slow
  models, and loads that are within a cycle of what a level can carry.
- Each decision gives each part one of its listed levels. Their listed watts fit the allowance,
  unless all are at their lowest, and no part is held below its request if its next level would fit.

Only tested: that heat is conserved and follows the textbook curves, leakage, the cover, sensor
delays, the control laws, headroom, the order of sharing, oscillation, that workloads repeat
exactly, and all reading and printing. A study's ranges and names are checked when it's read.
