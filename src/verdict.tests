import ./trials { entry_of, trial }

fn Trial.elsewhere(self) -> Trial { Trial { ..self, scenario: "other" } }

// Only the scenario "game" is chosen.
fn winner(trials: [List<Trial>]) -> Size? {
  recommend(trials.map(entry_of), Set.of(["game"]), 44.0)
}

test "one bad run rules a governor out, however well it draws" {
  bad = each(trial(44.0001), trial(F64.nan()), trial(30.0, has_shut_down: true))
  expect winner([[trial(30.0), bad], [trial(44.0, Tally { dropped: 999 })]]) == 1
  expect winner([[bad, trial(30.0)]]) is none
}

test "missed frames decide, then dropped frames, then charge, then the order in the study" {
  late = trial(40.0, Tally { late: 2 })
  expect winner([[late, late], [trial(40.0, Tally { dropped: 3 })]]) == 1
  expect winner([[trial(40.0, Tally { late: 1, dropped: 1 }, charged: 9)], [late]]) == 1
  expect winner([[late], [trial(40.0, Tally { late: 2 }, charged: 1)]]) == 1
  expect winner([[late], [late]]) == 0
}

test "a bad run rules a governor out even in a scenario that wasn't chosen" {
  bad = each(trial(44.0001), trial(F64.nan()), trial(30.0, has_shut_down: true)).elsewhere()
  slow = [trial(44.0, Tally { dropped: 999 }), trial(44.0).elsewhere()]
  expect winner([[trial(30.0), bad], slow]) == 1
  expect winner([[bad, trial(30.0)]]) is none
}

test "frames and charge in a scenario that wasn't chosen neither decide nor break a tie" {
  late = trial(40.0, Tally { late: 2 })
  poor = trial(40.0, Tally { dropped: 999 }).elsewhere()
  good = trial(40.0, charged: 999).elsewhere()
  expect winner([[late, good], [trial(40.0, Tally { late: 1 }), poor]]) == 1
  expect winner([[late, poor], [late, good]]) == 0
}
