// Steps temperatures through a network of heat stores.
//
// Each step is a backward Euler step. Unlike the forward kind, it can't overshoot or ring however
// small a store is, so an oscillation in a report never comes from the solver. It solves for each
// temperature's change, which dies away as the flows balance. Solving for the temperature itself
// would repeat the same rounding at every step, and could carry it past where it should settle.

import ./units { step_ms }

const step_seconds = F64(step_ms) / 1000.0

// A smaller rise counts as none. It would sink on to subnormal numbers, which are very slow.
const least_rise_c = 1e-100

pub type Capacity = F64 where 0.001 <= it <= 100_000.0, "must be 0.001 to 100000"  // J/°C
pub type Conductance = F64 where 0.0 <= it <= 1000.0, "must be 0 to 1000"          // W/°C

pub data Store { capacity: Capacity, to_air: Conductance }
pub data Link { from: Size, to: Size, conductance: Conductance }

pub type Network {
  air_celsius: F64,
  stores: List<Store>,
  links: List<Link>,
  // Row i says how much a watt of each store's load warms store i in a step.
  response: List<List<F64>>,
  // How far each store is above the air, in °C.
  rises: List<F64>,
  // The watts that each store gains, less those that it loses. This is working space for `step`,
  // which is kept so that a step allocates nothing.
  loads: List<F64>,
  // The temperatures at the start, and after each step since. Only proofs have this.
  pub readonly history: ProofOnly<List<List<F64>>>,
}
  claim @history.size > 0 and identical(@history[@history.size - 1], @temperatures())

// Entry i is what `celsius` gives for store i.
pub spec fn Network.temperatures(self) -> [F64] { above(@air_celsius, @rises) }

spec fn above(air_celsius: F64, rises: [F64]) -> [F64] { rises.map(rise => air_celsius + rise) }

// Every store starts at the temperature of the air.
pub fn Network.new(stores: [Store], links: [Link], air_celsius: F64) -> Network {
  require links.all(link => link.from < stores.size and link.to < stores.size)
  claim result.history.size == 1 and result.temperatures().size == stores.size

  var balance = diagonal(stores.map(store => store.capacity / step_seconds + store.to_air))
  for link in links {
    balance[link.from][link.from] += link.conductance
    balance[link.to][link.to] += link.conductance
    balance[link.from][link.to] -= link.conductance
    balance[link.to][link.from] -= link.conductance
  }

  rises = List.filled(stores.size, 0.0)
  Network {
    history: proof_only([above(air_celsius, rises)]),
    air_celsius,
    stores: copy stores,
    links: copy links,
    response: inverse(balance),
    rises,
    loads: List.filled(stores.size, 0.0),
  }
}

pub fn Network.celsius(self, store: Int) -> F64 {
  claim 0 <= store < @temperatures().size and identical(result, @temperatures()[store])

  @air_celsius + @rises[store]
}

// Moves on by one step, during which each store is heated by its entry in `watts`.
pub fn Network.step(edit self, watts: [F64]) {
  require watts.size == @stores.size
  claim identical(@history, old @history + [@temperatures()])

  for i, store in @stores { @loads[i] = watts[i] - store.to_air * @rises[i] }
  for link in @links {
    flow = link.conductance * (@rises[link.from] - @rises[link.to])
    @loads[link.from] -= flow
    @loads[link.to] += flow
  }

  for i, row in @response {
    var change = 0.0
    for j, weight in row { change += weight * @loads[j] }
    rise = @rises[i] + change
    @rises[i] = if rise.abs() < least_rise_c { 0.0 } else { rise }
  }

  @history = proof_only(@history + [above(@air_celsius, @rises)])
}

fn diagonal(entries: [F64]) -> List<List<F64>> {
  List.filled_by(entries.size, i => {
    List.filled_by(entries.size, j => if i == j { entries[i] } else { 0.0 })
  })
}

// Gauss-Jordan elimination. A heat balance is diagonally dominant, so no rows need to be swapped.
fn inverse(take matrix: List<List<F64>>) -> List<List<F64>> {
  size = matrix.size
  var inverted = diagonal(List.filled(size, 1.0))
  for pivot in 0..size {
    scale = matrix[pivot][pivot]
    for edit entry in matrix[pivot] { entry /= scale }
    for edit entry in inverted[pivot] { entry /= scale }
    for row in 0..size {
      if row == pivot { continue }
      factor = matrix[row][pivot]
      for column in 0..size {
        matrix[row][column] -= factor * matrix[pivot][column]
        inverted[row][column] -= factor * inverted[pivot][column]
      }
    }
  }

  inverted
}
