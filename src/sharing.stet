// Divides an allowance of power among the parts, by choosing a level for each.
import json { Json }
import ./handset { Level, Role }

pub type Sharing =
  | frames_first       // Charging gets what the processors leave.
  | charging_first     // The processors get what charging leaves.
  | weighted(Weights)  // Watts go in proportion, and what one part can't use goes to the others.

pub type Weight = Int where 1 <= it <= 1000
pub data Weights { computing: Weight, graphics: Weight, charging: Weight }

pub Sharing is Json { tag = :member("type") }

// A part's request for the level at the position `wanted`.
pub data Bid { role: Role, levels: [Level], wanted: Size } where wanted < levels.size

// The milliwatts that are listed for one of the part's levels.
fn Bid.cost(self, level: Int) -> Int { @levels[level].watts.units }

spec fn listed_milliwatts(bids: [Bid], granted: [Size]) -> Int {
  range_list(0, bids.size).sum(i => bids[i].levels[granted[i]].watts.units)
}

// Returns the position of a level for each bid. All start at the lowest, and go up one at a time.
pub fn divide(milliwatts: Size, bids: [Bid], sharing: Sharing) -> List<Size> {
  // Each part gets one of its own levels, and no more than it asked for.
  claim result.size == bids.size
  claim every i, bid in bids { result[i] <= bid.wanted and result[i] < bid.levels.size }

  // The allowance is kept, unless there's nothing left to turn down.
  claim listed_milliwatts(bids, result) <= milliwatts or every level in result { level == 0 }

  // No part is held back if its next level would fit.
  claim every i, bid in bids {
    if result[i] < bid.wanted {
      listed_milliwatts(bids, result)
          - bid.levels[result[i]].watts.units
          + bid.levels[result[i] + 1].watts.units
        > milliwatts
    }
  }

  var granted: List<Size> = List.filled(bids.size, 0)
  var spare = milliwatts - bids.sum(bid => bid.cost(0))
  while next_to_raise(bids, granted, spare, sharing) is some(i) {
    invariant granted.size == bids.size and every j, bid in bids { granted[j] <= bid.wanted }
    invariant spare == milliwatts - listed_milliwatts(bids, granted)
    invariant spare >= 0 or every level in granted { level == 0 }

    spare -= bids[i].cost(granted[i] + 1) - bids[i].cost(granted[i])
    granted[i] += 1
  }

  granted
}

fn next_to_raise(bids: [Bid], granted: [Size], spare: Int, sharing: Sharing) -> Size? {
  require granted.size == bids.size
  claim if result is some(i) {
    i < bids.size and bids[i].can_rise(granted[i], spare)
  } else {
    every i, bid in bids { not bid.can_rise(granted[i], spare) }
  }

  var first: Size? = none
  for i, bid in bids {
    if not bid.can_rise(granted[i], spare) { continue }
    if first is some(j) and sharing.turn(bids[j], granted[j]) <= sharing.turn(bid, granted[i]) {
      continue
    }

    first = i
  }

  first
}

fn Bid.can_rise(self, level: Size, spare: Int) -> Bool {
  level < @wanted and @cost(level + 1) - @cost(level) <= spare
}

// The part with the lowest number is raised first. Between the processors, that's the one with the
// smaller share of the speed that it wants, since the slower one holds up every frame.
fn Sharing.turn(self, bid: Bid, level: Size) -> F64 {
  match self {
    :frames_first if bid.role is :charging => F64.infinity()
    :charging_first if bid.role is :charging => -F64.infinity()
    :frames_first | :charging_first => {
      F64(bid.levels[level].speed) / F64(bid.levels[bid.wanted].speed)
    }
    :weighted(weights) => F64(bid.cost(level + 1)) / F64(weights.of(bid.role))
  }
}

fn Weights.of(self, role: Role) -> Weight {
  match role {
    :computing => @computing
    :graphics => @graphics
    :charging => @charging
  }
}
