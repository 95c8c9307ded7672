// Finds the slips in a handset's links that would silently change its results.
import graph
import ./handset { Handset, Link, Role }

pub type Slip =
  | self_link(Size)
  | cut_off_part(Role)  // Its store is joined to no store of the case.
  | cut_off_case(Text)  // This store is joined to no part's store.

pub fn check(handset: Handset) {
  for i, link in handset.links {
    if link.from == link.to { fail Slip.self_link(i) }
  }

  case_stores = handset.stores.keys().filter(name => handset.stores[name].is_case)
  joined_to_case = joined_to(case_stores, handset.links)
  for role in Role.all {
    if not joined_to_case.has(handset.part(role).store) { fail Slip.cut_off_part(role) }
  }

  joined_to_parts = joined_to(Role.all.map(role => handset.part(role).store), handset.links)
  for name in case_stores {
    if not joined_to_parts.has(name) { fail Slip.cut_off_case(name) }
  }
}

// Returns the stores that are joined to any of `starts`, which includes those.
fn joined_to(starts: [Text], links: [Link]) -> Set<Text> {
  graph.reachable(starts, store => neighbors(store, links))
}

fn neighbors(store: Str, links: [Link]) -> List<Text> {
  var found = List<Text>()
  for link in links {
    if not (link.watts_per_c > 0.0) { continue }
    if link.from == store { found.push(link.to) }
    if link.to == store { found.push(link.from) }
  }

  found
}
