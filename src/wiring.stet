// Finds the slips in a handset's links and cover that would silently change its results.
part proofs/wiring

import graph
import ./handset { Handset, Link, Role }

// `is_sound` and `check` have the rules in this order too. Of several slips, the first is named.
pub type Slip =
  | self_link(Size)
  | cut_off_part(Role)  // Its store is joined to no store of the case.
  | cut_off_case(Text)  // This store is joined to no part's store.
  | cut_off_heat(Text)  // This store has background heat, and is joined to no store of the case.
  | second_link(Size)   // An earlier link runs between the same two stores.
  | inner_panel(Text)   // This store has a panel, and no air to be shut off from.

spec fn runs_between(link: Link, one: Str, other: Str) -> Bool {
  (link.from == one and link.to == other) or (link.from == other and link.to == one)
}

spec fn touches(links: [Link], one: Str, other: Str) -> Bool {
  any link in links { link.watts_per_c > 0.0 and runs_between(link, one, other) }
}

// Each store touches the next, by a link above 0 W/°C. One store is a chain by itself.
spec fn is_chain(links: [Link], stores: [Text]) -> Bool {
  stores.size > 0 and every i in 1..stores.size { touches(links, stores[i - 1], stores[i]) }
}

spec data Chain { stores: List<Text> }

// Some chain runs from one of `starts` to `store`.
spec fn is_joined(links: [Link], starts: [Text], store: Str) -> Bool {
  any chain: Chain {
    is_chain(links, chain.stores)
      and starts.has(chain.stores[0])
      and chain.stores[chain.stores.size - 1] == store
  }
}

spec fn case_of(handset: Handset) -> [Text] {
  handset.stores.keys().filter(name => handset.stores.get(name)?.is_case == true)
}

spec fn part_stores(handset: Handset) -> [Text] {
  [handset.computing.store, handset.graphics.store, handset.charging.store]
}

spec fn has_no_self_link(links: [Link]) -> Bool {
  every link in links { link.from != link.to }
}

spec fn do_all_parts_reach_case(handset: Handset) -> Bool {
  every store in part_stores(handset) { is_joined(handset.links, case_of(handset), store) }
}

spec fn do_parts_reach_all_of_case(handset: Handset) -> Bool {
  every store in case_of(handset) { is_joined(handset.links, part_stores(handset), store) }
}

// Besides its parts, a phone has no other source of heat than this.
spec fn does_background_heat_reach_case(handset: Handset) -> Bool {
  every name, store in handset.stores {
    if store.background_watts > 0 { is_joined(handset.links, case_of(handset), name) }
  }
}

// No two links run between the same two stores, whatever they conduct.
spec fn is_linked_once(links: [Link]) -> Bool {
  every later, link in links {
    every earlier in 0..later { not runs_between(links[earlier], link.from, link.to) }
  }
}

// The cover only lies where the bare phone meets the air.
spec fn is_cover_outside(handset: Handset) -> Bool {
  every name, _ in handset.cover {
    handset.stores.get(name) is some(store) and store.air_watts_per_c > 0.0
  }
}

pub spec fn is_sound(handset: Handset) -> Bool {
  has_no_self_link(handset.links)
    and do_all_parts_reach_case(handset)
    and do_parts_reach_all_of_case(handset)
    and does_background_heat_reach_case(handset)
    and is_linked_once(handset.links)
    and is_cover_outside(handset)
}

pub fn check(handset: Handset) {
  claim succeeds == is_sound(handset)

  check_no_self_link(handset.links)
  check_joined(handset)
  check_linked_once(handset.links)
  check_cover_outside(handset)
}

fn check_no_self_link(links: [Link]) {
  claim succeeds == has_no_self_link(links)

  for i, link in links {
    if link.from == link.to { fail Slip.self_link(i) }
  }
}

// These three rules are checked together, so that the links are followed from the case just once.
fn check_joined(handset: Handset) {
  claim succeeds
    == (do_all_parts_reach_case(handset)
      and do_parts_reach_all_of_case(handset)
      and does_background_heat_reach_case(handset))

  case_stores = handset.stores.keys().filter(name => handset.stores[name].is_case)
  joined_to_case = joined_to(case_stores, handset.links)
  for role in Role.all {
    if not joined_to_case.has(handset.part(role).store) { fail Slip.cut_off_part(role) }
  }

  joined_to_parts = joined_to(Role.all.map(role => handset.part(role).store), handset.links)
  for name in case_stores {
    if not joined_to_parts.has(name) { fail Slip.cut_off_case(name) }
  }

  for name, store in handset.stores {
    if store.background_watts > 0 and not joined_to_case.has(name) { fail Slip.cut_off_heat(name) }
  }
}

fn check_linked_once(links: [Link]) {
  claim succeeds == is_linked_once(links)

  var linked = Set<(Text, Text)>()
  for at, link in links {
    invariant is_linked_once(links[..at])
    invariant every one: Text, other: Text {
      linked.has((one, other)) == any earlier in links[..at] { runs_between(earlier, one, other) }
    }

    if linked.has((link.from, link.to)) { fail Slip.second_link(at) }
    linked.add((link.from, link.to))
    linked.add((link.to, link.from))
  }
}

fn check_cover_outside(handset: Handset) {
  claim succeeds == is_cover_outside(handset)

  for name, _ in handset.cover {
    if handset.stores[name].air_watts_per_c == 0.0 { fail Slip.inner_panel(name) }
  }
}

// Returns the stores that are joined to any of `starts`, which includes those.
fn joined_to(starts: [Text], links: [Link]) -> Set<Text> {
  claim every store: Text { result.has(store) == is_joined(links, starts, store) }

  neighbors = neighbors_by_store(links)
  found = graph.reachable(starts, store => neighbors.get(store) else [])
  prove every store in found.keys() {
    every other: Text {
      if touches(links, store, other) { found.has(other) }
    }
  }

  proof search_is_exact(links, starts, found.keys())
  found
}

// Lists the stores that each store touches. One that touches none has no entry.
fn neighbors_by_store(links: [Link]) -> Map<Text, List<Text>> {
  claim every one: Text, other: Text {
    (result.get(one) is some(listed) and listed.has(other)) == touches(links, one, other)
  }

  var neighbors = Map<Text, List<Text>>()
  for at, link in links {
    invariant every one: Text, other: Text {
      (neighbors.get(one) is some(listed) and listed.has(other)) == touches(links[..at], one, other)
    }

    if link.watts_per_c > 0.0 {
      neighbors.get_or_insert(link.from, []).push(link.to)
      neighbors.get_or_insert(link.to, []).push(link.from)
    }
  }

  neighbors
}
