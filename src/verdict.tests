fn trial(
  peak_case_c: F64,
  frames: Tally = Tally {},
  charged: Int = 0,
  has_shut_down: Bool = false,
) -> Trial {
  outcome = Outcome {
    frames,
    peak_case_c,
    allowance_swings: 0,
    case_ripple_c: 0.0,
    has_shut_down,
    charged_milliwatt_hours: charged,
  }

  Trial { scenario: "game", enclosure: :cover, outcome }
}

fn winner(trials: [List<Trial>]) -> Size? {
  recommend(trials.map(own => Entry { governor: "any", trials: own }), 44.0)
}

test "one bad run rules a governor out, however well it draws" {
  bad = each(trial(44.0001), trial(F64.nan()), trial(30.0, has_shut_down: true))
  expect winner([[trial(30.0), bad], [trial(44.0, Tally { dropped: 999 })]]) == 1
  expect winner([[bad, trial(30.0)]]) is none
}

test "missed frames decide, then dropped frames, then charge, then the order in the study" {
  late = trial(40.0, Tally { late: 2 })
  expect winner([[late, late], [trial(40.0, Tally { dropped: 3 })]]) == 1
  expect winner([[trial(40.0, Tally { late: 1, dropped: 1 }, charged: 9)], [late]]) == 1
  expect winner([[late], [trial(40.0, Tally { late: 2 }, charged: 1)]]) == 1
  expect winner([[late], [late]]) == 0
}
