import random
import ./units

fn Network.heat_for(edit self, seconds: Int, watts: [F64]) {
  for _ in 0..seconds * units.steps_per_second { @step(watts) }
}

test "one store follows the textbook curve" {
  var network = Network([Store { capacity: 10.0, to_air: 0.5 }], [], 25.0)
  network.heat_for(20, [2.0])  // This is one time constant, on the way to a rise of 4 °C.
  expect network.celsius(0).is_near(25.0 + 4.0 * (1.0 - F64.exp(-1.0)), 0.001)
}

test "a chain settles where its resistances say" {
  stores = [Store { capacity: 1.0, to_air: 0.0 }, Store { capacity: 2.0, to_air: 0.5 }]
  var network = Network(stores, [Link { from: 0, to: 1, conductance: 0.25 }], 20.0)
  network.heat_for(400, [3.0, 1.0])
  expect network.celsius(1).is_near(20.0 + 4.0 / 0.5, 1e-6)
  expect network.celsius(0).is_near(28.0 + 3.0 / 0.25, 1e-6)
}

test "a tiny store with a strong link warms without ringing" {
  stores = [Store { capacity: 0.001, to_air: 0.0 }, Store { capacity: 50.0, to_air: 0.2 }]
  var network = Network(stores, [Link { from: 0, to: 1, conductance: 1000.0 }], 25.0)
  for _ in 0..1000 {
    before = network.celsius(0)
    network.step([5.0, 0.0])
    expect before < network.celsius(0) < 26.1
  }
}

// Heats one end of a made-up chain, whose other end meets the air. Its numbers are round ones, as
// a person would write them, and the last store should settle at a whole number of degrees.
fn expect_to_settle_from_below(seed: u64) {
  var rng = random.new(seed)
  (air_c, rise_c, to_air) = (rng.below(40), 1 + rng.below(30), 10 + rng.below(90))
  last = rng.below(3)
  stores = List.filled_by(last + 1, i => Store {
    capacity: F64(1 + rng.below(20)) / 10.0,
    to_air: if i == last { F64(to_air) / 100.0 } else { 0.0 },
  })

  links = List.filled_by(last, i => {
    Link { from: i, to: i + 1, conductance: F64(2 + rng.below(20)) / 10.0 }
  })

  watts = List.filled_by(last + 1, i => if i == 0 { F64(rise_c * to_air) / 100.0 } else { 0.0 })
  var network = Network(stores, links, F64(air_c)), peak = F64(air_c)
  for _ in 0..3000 * units.steps_per_second {
    network.step(watts)
    peak = max(peak, network.celsius(last))
  }

  expect F64(air_c + rise_c) - 1e-9 <= peak <= F64(air_c + rise_c)
}

test "the first chains never pass the temperature that they settle at" {
  expect_to_settle_from_below(u64(each(0..100)))
}

test "no chain passes the temperature that it settles at" (seed: u64) {
  expect_to_settle_from_below(seed)
}

test "a store that has cooled for long enough is exactly at the air's temperature" {
  var network = Network([Store { capacity: 1.0, to_air: 0.5 }], [], 0.0)
  network.heat_for(10, [2.0])
  network.heat_for(3600, [0.0])
  expect network.celsius(0) == 0.0
}

type Place = Int where 0 <= it <= 3

test "heat is neither made nor lost, and no store gets colder than the air" (
  stores: [Store; 4],
  joins: List<(Place, Place, Conductance)>,
  heating: List<[u8; 4]>,
) {
  links = joins.map(((from, to, conductance)) => Link { from, to, conductance })
  var network = Network(stores, links, 0.0), given = 0.0, lost = 0.0
  for watts in heating {
    network.step(watts.map(each_watts => F64(each_watts)))
    for i, store in stores {
      expect network.celsius(i) >= 0.0
      given += F64(watts[i]) * 0.01
      lost += store.to_air * network.celsius(i) * 0.01
    }
  }

  var held = 0.0
  for i, store in stores { held += store.capacity * network.celsius(i) }
  expect (held + lost).is_near(given, given * 1e-8)
}

test "no store's rise gets so small that arithmetic on it is slow" (
  stores: [Store; 4],
  joins: List<(Place, Place, Conductance)>,
  heating: [u8; 4],
) {
  links = joins.map(((from, to, conductance)) => Link { from, to, conductance })
  var network = Network(stores, links, 0.0)
  network.step(heating.map(watts => F64(watts)))
  for _ in 0..10 * units.steps_per_second {
    network.step([0.0; 4])

    // A step multiplies rises by small weights, and those products mustn't be subnormal either.
    expect network.rises.all(rise => rise == 0.0 or rise * rise >= F64.smallest_normal())
  }
}
