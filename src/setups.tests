// Makes up a handset, a governor and a scenario from a seed. The stores are so light that a few
// seconds are enough to throttle the phone, and sometimes to shut it down.
import random { Rng }
import ./battery { WattHours }
import ./body { Enclosure }
import ./governor { Governor }
import ./handset { Handset, Level, Link, Panel, Part, Store, Watts }
import ./results { Run }
import ./scenario { Scenario }
import ./sensor { Sensor }
import ./sharing { Sharing, Weights }
import ./simulation
import ./wiring
import ./workload { FrameWork, Megacycles, Phase }
import ./zone { Pi, Ramp, Trip, Zone }

const store_names: List<Text> = ["a", "b", "c", "d"]
const sensor_names: List<Text> = ["near", "far"]

pub data Setup { handset: Handset, governor: Governor, scenario: Scenario, enclosure: Enclosure }

// How much is mended of a phone whose links were drawn at random.
pub type Wiring =
  | as_drawn     // It may have any slip, so the commands usually refuse it.
  | linked_once  // No link is repeated or runs from a store to itself, but stores may be cut off.
  | sound        // The commands accept it.

pub fn Setup.new(seed: u64, mended: Wiring = :sound) -> Setup {
  var rng = random.new(seed)
  air_c = between(edit rng, 10.0, 40.0)
  var setup = Setup {
    handset: random_handset(edit rng, air_c),
    governor: random_governor(edit rng, air_c),
    scenario: Scenario {
      air_c,
      phases: List.filled_by(3, _ => random_phase(edit rng)),
      charge_watt_hours: WattHours.units(rng.below(4)),
      seed: u64(rng.below(1000)),
    },
    enclosure: one_of(edit rng, Enclosure.all),
  }

  if mended is not :as_drawn { drop_extra_links(edit setup.handset) }
  if mended is :sound { join_cut_off_stores(edit setup.handset, edit rng) }
  setup
}

// The phone needn't be sound. `simulation.run` asks for that only to prove that the commands refuse
// the others, and a `proved require` is never tested. Heat moves through any links, so a test of
// the physics can use phones as they're drawn, which have the widest range of shapes.
pub fn Setup.run(self) -> Run { simulation.run(@handset, @governor, @scenario, @enclosure) }

fn drop_extra_links(edit handset: Handset) {
  var pairs = Set<List<Text>>()
  handset.links.retain(link => link.from != link.to and pairs.add([link.from, link.to].sorted()))
}

// Links stores in a random order, and stops as soon as the phone is sound.
fn join_cut_off_stores(edit handset: Handset, edit rng: Rng) {
  var pairs = List<(Text, Text)>()
  for i, from in store_names {
    for to in store_names[i + 1..] { pairs.push((from, to)) }
  }

  rng.shuffle(edit pairs)
  for (from, to) in pairs {
    if is_accepted(handset) { return }
    handset.links.push(Link { from, to, watts_per_c: between(edit rng, 0.0, 1.0) })
    drop_extra_links(edit handset)
  }
}

fn is_accepted(handset: Handset) -> Bool {
  wiring.check(handset) catch _ { return false }
  true
}

fn random_handset(edit rng: Rng, air_c: F64) -> Handset {
  surely_case = one_of(edit rng, store_names)
  stores = Map.of(
    store_names,
    name => (
      name,
      Store {
        joules_per_c: between(edit rng, 0.05, 1.0),
        air_watts_per_c: between(edit rng, 0.0, 0.3),
        background_watts: watts_below(edit rng, 300),
        is_case: name == surely_case or rng.below(3) == 0,
      },
    ),
  )

  links = List.filled_by(rng.below(7), _ => Link {
    from: one_of(edit rng, store_names),
    to: one_of(edit rng, store_names),
    watts_per_c: between(edit rng, 0.0, 1.0),
  })

  covered = List.filled_by(2, _ => one_of(edit rng, store_names))
  cover = Map.of(
    covered,
    name => (
      name,
      Panel {
        joules_per_c: between(edit rng, 0.05, 1.0),
        contact_watts_per_c: between(edit rng, 0.1, 1.0),
        air_watts_per_c: between(edit rng, 0.0, 0.3),
      },
    ),
  )

  sensors = Map.of(
    sensor_names,
    name => (
      name,
      Sensor {
        store: one_of(edit rng, store_names),
        delay_ms: 10 * rng.below(40),
        resolution_c: one_of(edit rng, [0.01, 0.1, 0.5]),
      },
    ),
  )

  Handset {
    case_limit_c: air_c + between(edit rng, 1.0, 8.0),
    shutdown_c: air_c + between(edit rng, 3.0, 20.0),
    stores,
    links,
    cover,
    sensors,
    computing: random_part(edit rng, [100, 200, 400]),
    graphics: random_part(edit rng, [50, 100, 200]),
    charging: random_part(edit rng, [0, 1700, 4100]),
  }
}

fn random_part(edit rng: Rng, speeds: [Int]) -> Part {
  var milliwatts = 0
  levels = speeds.map(speed => {
    milliwatts += rng.below(1200)
    Level { speed, watts: Watts.units(milliwatts), leak_watts: watts_below(edit rng, 200) }
  })

  Part {
    store: one_of(edit rng, store_names),
    levels,
    leak_doubles_every_c: between(edit rng, 10.0, 40.0),
  }
}

fn random_governor(edit rng: Rng, air_c: F64) -> Governor {
  weights = Weights {
    computing: 1 + rng.below(5),
    graphics: 1 + rng.below(5),
    charging: 1 + rng.below(5),
  }

  Governor {
    period_ms: one_of(edit rng, [10, 30, 100, 250, 700]),
    max_watts: if rng.below(3) == 0 { watts_below(edit rng, 6000) } else { none },
    headroom_percent: if rng.below(3) == 0 { none } else { rng.below(50) },
    zones: List.filled_by(rng.below(4), _ => random_zone(edit rng, air_c)),
    sharing: one_of(edit rng, [Sharing.frames_first, :charging_first, :weighted(weights)]),
  }
}

fn random_zone(edit rng: Rng, air_c: F64) -> Zone {
  sensor = one_of(edit rng, sensor_names)
  release_c = air_c + between(edit rng, 0.0, 3.0)
  trip_c = release_c + between(edit rng, 0.01, 0.5)
  watts = watts_below(edit rng, 4000)
  gain = between(edit rng, 0.0, 4.0)
  match rng.below(3) {
    0 => :trip(Trip { sensor, trip_c, release_c, throttled_watts: watts })
    1 => :ramp(Ramp { sensor, trip_c, release_c, watts_per_second: gain })
    else => :pi(Pi {
      sensor,
      target_c: trip_c,
      base_watts: watts,
      watts_per_c: gain,
      watts_per_c_second: between(edit rng, 0.0, 2.0),
    })
  }
}

fn random_phase(edit rng: Rng) -> Phase {
  seconds = 1 + rng.below(2)
  fps = one_of(edit rng, [0, 1, 20, 30, 60, 120])
  if fps == 0 { return Phase { seconds } }
  megahertz = one_of(edit rng, [50, 150, 500])
  frames = List.filled_by(1 + rng.below(3), _ => FrameWork {
    computing: Megacycles.units(rng.below(megahertz * 1_000_000 / fps)),
    graphics: Megacycles.units(rng.below(megahertz * 500_000 / fps)),
    count: 1 + rng.below(20),
  })

  Phase { seconds, fps, frames, jitter_percent: rng.below(30) }
}

fn between(edit rng: Rng, low: F64, high: F64) -> F64 { low + (high - low) * rng.float() }

fn watts_below(edit rng: Rng, milliwatts: Int) -> Watts { Watts.units(rng.below(milliwatts)) }

fn one_of<T: Copy>(edit rng: Rng, choices: [T]) -> T { choices[rng.below(choices.size)] }

test "the setups reach every kind of event, so the tests that use them aren't idle" {
  mended = each(Wiring.as_drawn, :sound)
  outcomes = List.filled_by(100, seed => Setup(u64(seed), mended).run().outcome)
  expect 10 <= outcomes.count(outcome => outcome.has_shut_down) <= 50
  expect outcomes.count(outcome => outcome.frames.late > 0) >= 10
  expect outcomes.count(outcome => outcome.frames.missed() == 0) >= 10
  expect outcomes.count(outcome => outcome.allowance_swings > 0) >= 5
  expect outcomes.count(outcome => outcome.case_ripple_c > 0.0) >= 10
  expect outcomes.count(outcome => outcome.charged_milliwatt_hours > 0) >= 10
}

test "the sound phones are all accepted, and range from two pieces to two rings" {
  handsets = List.filled_by(200, seed => Setup(u64(seed)).handset)
  expect handsets.all(is_accepted)
  expect Set.of(handsets.map(handset => handset.links.size)).has_all(Set.of([2, 3, 4, 5]))
}
