import ./fixtures { tiny_handset }
import ./zone { Trip }

fn first_decision(
  governor: Governor,
  readings: List<F64> = [],
  need: Need = Need {},
  wants_charge: Bool = false,
) -> Decision {
  handset = tiny_handset()
  var regulator = Regulator(governor, handset)
  regulator.decide(handset, Observation { readings, need, wants_charge })
}

test "with no limits, the processors run flat out, and the charger only when it's wanted" {
  expect first_decision(Governor {}) == Decision { milliwatts: 6000, levels: [1, 1, 0] }
  expect first_decision(Governor {}, wants_charge: true).levels == [1, 1, 1]
}

test "a processor asks for the lowest level that leaves its headroom" {
  governor = Governor { headroom_percent: 25 }
  heavy_graphics = Need { computing: 80_000_000, graphics: 40_000_001 }
  heavy_computing = Need { computing: 999_000_000, graphics: 40_000_000 }
  expect first_decision(governor, need: heavy_graphics).levels == [0, 1, 0]
  expect first_decision(governor, need: heavy_computing).levels == [1, 0, 0]
}

test "the allowance is the least of the cap and the zones" {
  zones: List<Zone> = [
    :trip(Trip { sensor: "skin", trip_c: 40.0, release_c: 38.0, throttled_watts: 2.5 }),
    :trip(Trip { sensor: "core", trip_c: 90.0, release_c: 80.0, throttled_watts: 3.5 }),
  ]
  governor = Governor { max_watts: 4.001, zones }
  expect first_decision(governor, [30.0, 50.0]).milliwatts == 4001
  expect first_decision(governor, [30.0, 95.0]).milliwatts == 3500
  expect first_decision(governor, [41.0, 95.0]) == Decision { milliwatts: 2500, levels: [1, 0, 0] }
}
