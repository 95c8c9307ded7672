import ./fixtures { tiny_handset }

test "leakage doubles with heat, and goes on while the part is idle" {
  levels: Levels = [Level { speed: 1, watts: 2, leak_watts: 0.25 }]
  part = Part { store: "chip", levels, leak_doubles_every_c: 20.0 }
  expect part.watts(0, 0.5, 25.0) == 1.25
  expect part.watts(0, 0.0, 65.0) == 1.0
  expect part.watts(0, 0.0, 5.0) == 0.125
}

test "a store that isn't listed is reported" {
  var handset = tiny_handset()
  handset.check_names()
  handset.graphics.store = "gpu"
  expect handset.check_names() fails UnknownStore { user: "graphics.store", name: "gpu" }
}
