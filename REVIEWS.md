# Reviews

The owner has since settled all twelve questions below. The program changed for 3, 4, 7, 8, 9 and
the second half of 1, as README.md describes. The rest, and 3's faint link, stay as they are.

## 2027-01-09, at 676465b: no bug found

### What was tried, on the built program
- **A separate model,** with frames timed in exact fractions, on 547 made-up studies without jitter
  (6,564 runs). Every second of every trace matched, once the model rounded a waiting frame as
  NOTES.md says. Without that, 23 runs differed. Every winner was right, with and without `-s`.
- **4,292 studies with numbers at the ends of their ranges,** through all four commands: no panic
  and no NaN. Naming scenarios changed no scenario's table. In all 1,727 saved studies, `compare`
  gave the winner its figures from `tune`, and the other governors their old ones.
- **Odd input:** a study that's cut short, doubled or piped in; repeated, unknown, empty and
  unprintable names; the largest seed and count; and numbers of up to 100,000 digits in `--vary`,
  `--margin` and `--charge`.
- **Saving** over the study, twice, through links, to a missing folder and to a full device.
- **Size:** a phase of 1,000,000 s took 17 s. 108,000 listed frames, 20,000 phases, 20,000 governors
  and 10,000 short tries each took about a second or less. Time grows with the square of the stores:
  one governor in the example's game took 1 s with 100 more of them, and 12 s with 400.

### For the owner to decide
README.md or NOTES.md allows each of these, so none is a bug. But each could hurt a user, and comes
with no warning. All but the last use examples/ember.json.

1. **Should `--save` warn before it loses work?**
   - Tune `smooth` with `zones[0].target_c=43.8` and `zones[0].watts_per_c=2.4`, and save over the
     study. `smooth-tuned` misses 10,566 frames. Then do the same with just `period_ms=200`. The
     governor as given wins, and replaces that `smooth-tuned` with one that misses 22,802.
   - Lower `case_limit_c` from 44 to 42 while `tune` is running and will save over that study.
     Afterward the file says 44 again.
2. **Should a run that ends while the case is still warming be flagged?** Keep only `game`, and cut
   it to 440 s. `flat-out` is recommended. Add a rest of 120 s, and it's too hot, at 44.1 °C.
3. **Should a store with `background_watts` have to be joined to the case?** Move the screen's
   0.55 W to a new store that loses heat to the air, and forget its link. The study is accepted, and
   `eager`, which is really too hot, is recommended. A link of 1e-300 W/°C passes the check too.
4. **Should a row say `safe` for a governor that fails in a scenario that wasn't named?** Take
   `charge_watt_hours` out of `game-charging`, and run `compare -s game-charging`. `eager` ties with
   the winner, and is `safe`. Nothing says that it's too hot in `summer-match`. (Open in NOTES.md.)
5. **Should `compare` take a minimum charge, as `tune` does?** With just `stepwise` and `capped`, it
   recommends `capped`, which charges 5.00 Wh against 13.74. Only that column shows the cost.
6. **Should `headroom_percent` of 0 catch up on a backlog?** On test/tunable.json's phone, give a
   governor just that and `period_ms` of 300. After a rest of 1 s, play 60 s at 50 fps, with 20
   megacycles of computing and 4 of graphics. No frame is on time, though the case stays under 30 °C
   and a faster level is free.

## 2027-01-09, at c57dccc: no bug found

This review looked where the one above didn't.

### What was tried, on the built program
- **Jitter, with a second separate model,** on the whole example and on 250 made-up studies (3,036
  runs, of which 185 shut down). They had 1 to 7 stores, air down to -20 °C, and all three kinds of
  zone and of sharing. Every second of every trace matched, and so did the swings, the ripple, every
  bar of every timeline and the winner. One run of the example differed until the model rounded a
  waiting frame as NOTES.md says.
- **The step of 10 ms,** against one 40 times finer, with the example's processors flat out for
  120 s. The case agreed within 0.01 °C, and the hottest store within 0.03 °C.
- **Every row of `tune`,** against `compare` on a governor written with those values: 5,973 rows in
  500 sweeps, with margins and minimum charges. The skips, remarks and saved winners were right.
- **3,356 one-place slips in a study:** a field that's left out, repeated, unknown, null, NaN, of the
  wrong type or too precise. None panicked, and each that was accepted has a plain meaning.
- **28 names that look like something else,** such as `NaN`, `1`, `zones[0]`, `a,b` and `--cover`,
  for a store, sensor, governor and scenario, through all four commands and a save.
- **Saving** to odd file names, a named pipe, standard output, and a private file with a hard link.
- **Chains and grids** of up to 400 stores. The slowest took about three times as long as a star of
  the same size.

### For the owner to decide
Nothing rules these out, so none is a bug. But each could hurt a user, and comes with no warning.
All use examples/ember.json, where `smooth` should win and `eager` is too hot. The six above are
still open.

7. **Should a link that's listed twice be refused?** README.md says that a link works both ways, but
   not that two between the same stores add up. Add the way back for one of them,
   `{"from": "frame", "to": "board", "watts_per_c": 0.5}`, and `eager` is recommended.
8. **Should a panel be refused on a store that has no air to be shut off from?** In `cover`, write
   `battery` for `back`. The cover now cools the phone: `eager` peaks at 41.8 °C in `summer-match`,
   against 43.1 °C in open air, and is recommended.
9. **Should two saves to one study both be kept?** On a copy, run `tune` for `smooth` and for
   `capped` at the same time, each with `--vary max_watts=3:4:0.1` and saving over that copy. Both
   exit with 0, but only one `-tuned` governor is in the file. (It's the second half of 1, with
   nobody editing by hand.)
10. **Should oscillation count changes of speed?** Play 1,800 s at 60 fps in air of 25 °C, with 21
    megacycles of computing and 8 of graphics. Give a governor `max_watts` of 2.1,
    `headroom_percent` of 0, and a `trip` zone on `skin` that cuts to 1.65 W at 33 °C and releases at
    32.9. In open air its speeds flip 21 times, and the timeline shows play stalling and recovering.
    `compare` reports 0 swings and a ripple of 0.0, since the allowance moves by just 0.45 W.
11. **Should idle processors keep the allowance from the charger?** Rest for 1,800 s in air of
    25 °C, with room for 10 Wh. A governor with only `max_watts` of 3.2 charges nothing at all. With
    `headroom_percent` of 0 as well, it charges 9 Wh a run.
12. **Should an option that's given twice be refused?** `compare` takes several `-s`, but
    `timeline -s game -s summer-match` draws only the last. So it is with `tune`'s `-g`, `--margin`
    and `--save`: `--margin 5 --margin 0` keeps no margin.
