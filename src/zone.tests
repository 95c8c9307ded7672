// The allowances for readings that come two seconds apart, with at most 8 W.
fn allowances(zone: Zone, readings: [F64]) -> List<F64> {
  var control = Control(zone, 8.0)
  readings.map(reading => control.update(reading, 2.0))
}

test "a trip holds until the reading is back at the release" {
  trip = Trip { sensor: "skin", trip_c: 42.0, release_c: 39.0, throttled_watts: 2 }
  expect allowances(:trip(trip), [41.9, 42.0, 39.1, 39.0, 41.0]) == [8.0, 2.0, 2.0, 8.0, 8.0]
}

test "a ramp winds down, holds and winds up, between nothing and the ceiling" {
  ramp = Ramp { sensor: "skin", trip_c: 42.0, release_c: 39.0, watts_per_second: 1.5 }
  expect allowances(:ramp(ramp), [30.0, 42.0, 40.0, 50.0, 50.0, 39.0])
    == [8.0, 5.0, 5.0, 2.0, 0.0, 3.0]
}

fn sample_pi() -> Zone {
  :pi(Pi {
    sensor: "skin",
    target_c: 40.0,
    base_watts: 3,
    watts_per_c: 1.0,
    watts_per_c_second: 0.25,
  })
}

test "a PI zone answers at once, and more as the error lasts" {
  expect allowances(sample_pi(), [40.0, 41.0, 41.0, 40.0, 38.0]) == [3.0, 2.0, 1.5, 2.0, 4.0]
}

test "a long spell far from the target doesn't wind a PI zone up" {
  readings = List.filled(1000, each(20.0, 60.0)) + [40.0]
  expect allowances(sample_pi(), readings).last() == 3.0
}

test "a PI zone's integral rests from just where its allowance is at nothing or at the most" {
  expect allowances(sample_pi(), [43.0, 40.0]) == [0.0, 3.0]
  expect allowances(sample_pi(), [42.5, 40.0]) == [0.5, 1.75]
  expect allowances(sample_pi(), [35.0, 40.0]) == [8.0, 3.0]
  expect allowances(sample_pi(), [35.5, 40.0]) == [7.5, 5.25]
}
