import ./fixtures { tiny_handset }
import ./units

// Runs computing at its top level, with the other parts idle, until nothing changes.
fn Body.settle(edit self) {
  for _ in 0..500 * units.steps_per_second { _ = @step([1, 0, 0], [1.0, 0.0, 0.0]) }
}

test "the cover adds its contact resistance to the way out" {
  handset = tiny_handset()
  (enclosure, degrees_per_watt) = each((Enclosure.open_air, 4.0), (Enclosure.cover, 5.0))
  var body = Body(handset, enclosure, 20.0)
  body.settle()
  expect body.case_celsius().is_near(20.0 + 2.5 * degrees_per_watt, 1e-6)
  expect body.hottest_celsius().is_near(body.case_celsius() + 2.0 / 0.5, 1e-6)
}

test "the hottest case store counts" {
  var handset = tiny_handset()
  handset.stores["chip"].is_case = true
  var body = Body(handset, :open_air, 20.0)
  body.settle()
  expect body.case_celsius().is_near(34.0, 1e-6)
}

test "leakage settles at the temperature that it causes" {
  var handset = tiny_handset()
  handset.computing.levels[1].leak_watts = 0.5
  var body = Body(handset, :open_air, 30.0)
  body.settle()

  // At 50 °C the leak has doubled to 1 W, and 3.5 W * 4 + 3 W * 2 is the rise of 20 °C.
  expect body.hottest_celsius().is_near(50.0, 1e-6)
  expect body.step([1, 0, 0], [1.0, 0.0, 0.0]).is_near(3.5, 1e-6)
}
