# Reviews

## 2027-01-09, at 676465b: no bug found

### What was tried, on the built program
- **A separate model,** with frames timed in exact fractions, on 547 made-up studies without jitter
  (6,564 runs). Every second of every trace matched, once the model rounded a waiting frame as
  NOTES.md says. Without that, 23 runs differed. Every winner was right, with and without `-s`.
- **4,292 studies with numbers at the ends of their ranges,** through all four commands: no panic
  and no NaN. Naming scenarios changed no scenario's table. In all 1,727 saved studies, `compare`
  gave the winner its figures from `tune`, and the other governors their old ones.
- **Odd input:** a study that's cut short, doubled or piped in; repeated, unknown, empty and
  unprintable names; the largest seed and count; and numbers of up to 100,000 digits in `--vary`,
  `--margin` and `--charge`.
- **Saving** over the study, twice, through links, to a missing folder and to a full device.
- **Size:** a phase of 1,000,000 s took 17 s. 108,000 listed frames, 20,000 phases, 20,000 governors
  and 10,000 short tries each took about a second or less. Time grows with the square of the stores:
  one governor in the example's game took 1 s with 100 more of them, and 12 s with 400.

### For the owner to decide
README.md or NOTES.md allows each of these, so none is a bug. But each could hurt a user, and comes
with no warning. All but the last use examples/ember.json.

1. **Should `--save` warn before it loses work?**
   - Tune `smooth` with `zones[0].target_c=43.8` and `zones[0].watts_per_c=2.4`, and save over the
     study. `smooth-tuned` misses 10,566 frames. Then do the same with just `period_ms=200`. The
     governor as given wins, and replaces that `smooth-tuned` with one that misses 22,802.
   - Lower `case_limit_c` from 44 to 42 while `tune` is running and will save over that study.
     Afterward the file says 44 again.
2. **Should a run that ends while the case is still warming be flagged?** Keep only `game`, and cut
   it to 440 s. `flat-out` is recommended. Add a rest of 120 s, and it's too hot, at 44.1 °C.
3. **Should a store with `background_watts` have to be joined to the case?** Move the screen's
   0.55 W to a new store that loses heat to the air, and forget its link. The study is accepted, and
   `eager`, which is really too hot, is recommended. A link of 1e-300 W/°C passes the check too.
4. **Should a row say `safe` for a governor that fails in a scenario that wasn't named?** Take
   `charge_watt_hours` out of `game-charging`, and run `compare -s game-charging`. `eager` ties with
   the winner, and is `safe`. Nothing says that it's too hot in `summer-match`. (Open in NOTES.md.)
5. **Should `compare` take a minimum charge, as `tune` does?** With just `stepwise` and `capped`, it
   recommends `capped`, which charges 5.00 Wh against 13.74. Only that column shows the cost.
6. **Should `headroom_percent` of 0 catch up on a backlog?** On test/tunable.json's phone, give a
   governor just that and `period_ms` of 300. After a rest of 1 s, play 60 s at 50 fps, with 20
   megacycles of computing and 4 of graphics. No frame is on time, though the case stays under 30 °C
   and a faster level is free.
