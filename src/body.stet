// The temperatures of one handset, in open air or in its cover, as its parts heat it.
import ./handset { Celsius, Handset, Role, float_watts }
import ./heat { Network }

pub table Enclosure | label: Str {
  open_air          | "open air"
  cover             | "cover"
}

pub type Body {
  pub readonly handset: read Handset,
  network: Network,  // This has the handset's stores in order, and then any panels of the cover.
  part_stores: List<Size>,
  case_stores: List<Size>,
  background_watts: List<F64>,
  watts: List<F64>,  // This is working space for a step.
}
  claim lists_case_stores(@case_stores, @handset) and @case_stores.size > 0

// The positions are those of the stores that have `is_case`, with none left out.
spec fn lists_case_stores(listed: [Size], handset: Handset) -> Bool {
  (every i in listed {
    i < handset.stores.size and handset.stores.values()[i].is_case
  })
    and every i, store in handset.stores.values() {
      if store.is_case { listed.has(i) }
    }
}

// The temperatures at the start and after each step, in the order of the network.
pub spec fn Body.history(self) -> [List<F64>] {
  claim result.size > 0 and identical(result[result.size - 1], @temperatures())

  @network.history
}

pub spec fn Body.temperatures(self) -> [F64] { @network.temperatures() }

// No store of the case is above the limit. A NaN is never within a limit.
pub spec fn is_case_within(handset: Handset, temperatures: [F64], limit: F64) -> Bool {
  every i, store in handset.stores.values() {
    if store.is_case { i < temperatures.size and temperatures[i] <= limit }
  }
}

pub spec fn stays_within(handset: Handset, history: [List<F64>], limit: F64) -> Bool {
  every temperatures in history { is_case_within(handset, temperatures, limit) }
}

// All of the handset's own stores are below `shutdown_c`. The cover's panels don't count.
pub spec fn can_stay_on(handset: Handset, temperatures: [F64]) -> Bool {
  every i in 0..handset.stores.size {
    i < temperatures.size and temperatures[i] < handset.shutdown_c
  }
}

// No step so far has made the phone too hot. The start doesn't count.
pub spec fn stays_on(handset: Handset, history: [List<F64>]) -> Bool {
  every step in 1..history.size { can_stay_on(handset, history[step]) }
}

pub fn Body.new(handset: Handset, enclosure: Enclosure, air_celsius: Celsius) -> Body {
  claim identical(result.handset, handset) and result.history().size == 1

  var stores = handset.stores.map((_, store) => {
    heat.Store { capacity: store.joules_per_c, to_air: store.air_watts_per_c }
  })

  var links = handset.links.map(link => heat.Link {
    from: handset.store_index(link.from),
    to: handset.store_index(link.to),
    conductance: link.watts_per_c,
  })

  if enclosure is :cover {
    for name, panel in handset.cover {
      under = handset.store_index(name)
      stores[under].to_air = 0.0
      links.push(heat.Link { from: under, to: stores.size, conductance: panel.contact_watts_per_c })
      stores.push(heat.Store { capacity: panel.joules_per_c, to_air: panel.air_watts_per_c })
    }
  }

  var background_watts = handset.stores.map((_, store) => float_watts(store.background_watts))
  background_watts.grow_to(stores.size, 0.0)
  Body {
    handset,
    network: Network(stores, links, air_celsius),
    part_stores: Role.all.map(role => handset.store_index(handset.part(role).store)),
    case_stores: handset.stores.filter_map((name, store) => {
      if store.is_case { handset.store_index(name) } else { none }
    }),
    background_watts,
    watts: List.filled(stores.size, 0.0),
  }
}

pub fn Body.celsius(self, store: Size) -> F64 { @network.celsius(store) }

// The case is as hot as its hottest store.
pub fn Body.case_celsius(self) -> F64 {
  claim every limit: F64 {
    (result <= limit) == is_case_within(@handset, @temperatures(), limit)
  }

  var hottest = -F64.infinity()
  for at, store in @case_stores {
    invariant every done in @case_stores[..at] { done < @temperatures().size }
    invariant if at == 0 {
      hottest == -F64.infinity()
    } else {
      every limit: F64 {
        (hottest <= limit) == every done in @case_stores[..at] { @temperatures()[done] <= limit }
      }
    }

    hottest = max(hottest, @celsius(store))
  }

  hottest
}

pub fn Body.hottest_celsius(self) -> F64 {
  claim (result < @handset.shutdown_c) == can_stay_on(@handset, @temperatures())

  var hottest = -F64.infinity()
  for store in 0..@handset.stores.size { hottest = max(hottest, @celsius(store)) }
  hottest
}

// Moves on by one step, with each part at a level and busy for a share of the time. Returns the
// watts that the whole phone gave off.
pub fn Body.step(edit self, levels: [Size], busy_shares: [F64]) -> F64 {
  claim identical(@history(), (old self).history() + [@temperatures()])

  for store, watts in @background_watts { @watts[store] = watts }
  for i, role in Role.all {
    store = @part_stores[i]
    @watts[store] += @handset.part(role).watts(levels[i], busy_shares[i], @celsius(store))
  }

  @network.step(@watts)
  @watts.sum()
}

// Moves on by one step with the phone turned off. The case can still warm from inside.
pub fn Body.step_unpowered(edit self) {
  claim identical(@history(), (old self).history() + [@temperatures()])

  for edit watts in @watts { watts = 0.0 }
  @network.step(@watts)
}
