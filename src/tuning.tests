import ./handset { Watts }
import ./setups { Setup }
import ./frames { Tally }
import ./trials { entry_of, trial }

fn ran(peak_case_c: F64, frames: Tally, charged: Int = 1) -> Try {
  entry = entry_of([trial(peak_case_c, frames, charged)])
  Try { values: [], tested: Tested { governor: Governor {}, entry } }
}

fn winner(tries: [Try]) -> Size? { choose(tries, Goal(44.0, margin: "1", charge: "0.001")) }

test "a try that doesn't pass can't win, however well it draws" {
  bad = each(
    Try { values: [], tested: none },
    ran(44.1, Tally {}),
    ran(43.1, Tally {}),
    ran(30.0, Tally {}, charged: 0),
  )

  expect winner([bad, ran(43.0, Tally { dropped: 999 }), bad]) == 1
  expect winner([bad, bad]) is none
}

test "missed frames decide, then dropped frames, then charge, then the earliest try" {
  late = ran(40.0, Tally { late: 2 })
  expect winner([late, ran(43.0, Tally { dropped: 1 })]) == 1
  expect winner([ran(40.0, Tally { late: 1, dropped: 1 }, charged: 9), late]) == 1
  expect winner([late, ran(40.0, Tally { late: 2 }, charged: 2)]) == 1
  expect winner([ran(40.0, Tally { late: 3 }), late, ran(30.0, Tally { late: 2 })]) == 1
}

test "tune agrees with compare on governors copied by hand, and so does the study it saves" (
  seed: u64,
) {
  setup = Setup(seed)
  var governors: Map<Text, Governor> = Map.of_pairs([("given", setup.governor)])
  for cap in [Watts.units(4500), Watts.units(1250)] {
    for period_ms in [20, 500] {
      governors["{cap} {period_ms}"] = Governor { ..setup.governor, max_watts: cap, period_ms }
    }
  }

  by_hand = Study {
    handset: setup.handset,
    governors,
    scenarios: Map.of_pairs([("s", setup.scenario)]),
  }

  compared = verdict.judge(by_hand, Set.of(["s"]))
  planned = sweep.plan(setup.governor, ["max_watts=4.5,1.25", "period_ms=20:500:480"])
  aim = Goal(by_hand.handset.case_limit_c, margin: "0", charge: "0")
  tuned = tune(by_hand, "new", planned.candidates, aim)
  results = compared.entries.map(entry => entry.trials)
  expect tuned.tries.filter_map(each => each.tested?.entry.trials) == results
  expect tuned.winner == compared.recommended

  best = tuned.winner else return
  saved = study.format(tuned.add_winner_to(by_hand) else panic("there's a winner"))
  expect verdict.judge(study.parse(saved), Set.of(["s"])).entries.map(entry => entry.trials)
    == results + [results[best]]
}
