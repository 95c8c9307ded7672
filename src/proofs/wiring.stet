// Shows that a search along the links finds just the stores that chains lead to.
part of wiring

// Each store that was found is a start, or touches one that was found before it.
spec fn is_in_order(links: [Link], starts: [Text], found: [Text]) -> Bool {
  every at, store in found {
    starts.has(store) or any earlier in 0..at { touches(links, found[earlier], store) }
  }
}

// The starts were found, and so was everything that touches a store that was found.
spec fn is_closed(links: [Link], starts: [Text], found: [Text]) -> Bool {
  (every start in starts { found.has(start) }) and every store in found {
    every other: Text {
      if touches(links, store, other) { found.has(other) }
    }
  }
}

// Follows the search back from one of its stores to a start.
spec fn chain_to(links: [Link], starts: [Text], found: [Text], at: Int) -> [Text] {
  require is_in_order(links, starts, found) and 0 <= at < found.size
  claim is_chain(links, result) and starts.has(result[0]) and result[result.size - 1] == found[at]
  decreases at

  earlier =
    found[..at].find_where(store => touches(links, store, found[at])) else return [found[at]]
  chain_to(links, starts, found, earlier) + [found[at]]
}

proof fn chain_joins(links: [Link], starts: [Text], chain: Chain) {
  require is_chain(links, chain.stores) and starts.has(chain.stores[0])
  claim is_joined(links, starts, chain.stores[chain.stores.size - 1])
}

proof fn chain_is_found(links: [Link], starts: [Text], found: [Text], stores: [Text], at: Int) {
  require is_closed(links, starts, found) and is_chain(links, stores) and starts.has(stores[0])
  require 0 <= at < stores.size
  claim found.has(stores[at])

  if at > 0 { chain_is_found(links, starts, found, stores, at - 1) }
}

proof fn search_is_exact(links: [Link], starts: [Text], found: [Text]) {
  require is_in_order(links, starts, found) and is_closed(links, starts, found)
  claim every store: Text { found.has(store) == is_joined(links, starts, store) }

  prove every at in 0..found.size { is_joined(links, starts, found[at]) } by {
    chain_joins(links, starts, Chain { stores: chain_to(links, starts, found, at) })
  }

  prove every chain: Chain {
    if is_chain(links, chain.stores) and starts.has(chain.stores[0]) {
      found.has(chain.stores[chain.stores.size - 1])
    }
  } by {
    chain_is_found(links, starts, found, chain.stores, chain.stores.size - 1)
  }
}
