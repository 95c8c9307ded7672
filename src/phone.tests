import ./setups { Setup }
import ./workload { Playback }

// What the description says of each store, and then of each panel that's in use.
data Ledger { joules_per_c: List<F64>, air_watts_per_c: List<F64> }

fn Ledger.new(handset: Handset, enclosure: Enclosure) -> Ledger {
  panels = if enclosure is :cover { handset.cover } else { Map() }
  Ledger {
    joules_per_c: handset.stores.map((_, store) => store.joules_per_c)
      + panels.map((_, panel) => panel.joules_per_c),
    air_watts_per_c: handset.stores.map((name, store) => {
      if panels.has(name) { 0.0 } else { store.air_watts_per_c }
    }) + panels.map((_, panel) => panel.air_watts_per_c),
  }
}

// Adds up each store's rise above the air, times its entry in `per_c`.
fn Phone.weigh_rises(self, per_c: [F64], air_c: F64) -> F64 {
  var total = 0.0
  for store, weight in per_c { total += weight * (@body.celsius(store) - air_c) }
  total
}

test "in every second of a run, the heat that's reported is in the stores or went to the air" (
  seed: u64,
) {
  var setup = Setup(seed, :as_drawn)
  for edit phase in setup.scenario.phases {
    if phase.fps > 0 { phase.fps = steps_per_second }
  }

  Setup { handset, governor, scenario, enclosure } = setup
  ledger = Ledger(handset, enclosure)
  reported = setup.run().seconds
  var phone = Phone(handset, governor, scenario, enclosure), given = 0.0, lost = 0.0
  for i, arrivals in Playback(scenario.phases, scenario.seed).list() {
    // A run only shows whole seconds, so a twin goes a step at a time to see what the air takes.
    var twin = copy phone
    for step in 0..steps_per_second {
      if arrivals.get(step) is some(frame) {
        twin.demand.observe(frame)
        twin.renderer.offer(frame)
      }

      twin.play_interval(steps_per_second)
      lost += twin.weigh_rises(ledger.air_watts_per_c, scenario.air_c) * 0.01
    }

    expect phone.play_second(arrivals, is_last: i == reported.size - 1) == reported[i]
    given += reported[i].heat_watts
    expect (phone.weigh_rises(ledger.joules_per_c, scenario.air_c) + lost).is_near(given, 1e-9)
  }
}
