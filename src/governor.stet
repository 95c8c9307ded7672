// A governor sets an allowance from its sensors, and divides it among the parts. It's never shown a
// true temperature, or a frame that is still to come.
import json { Json }
import ./demand { Need }
import ./handset { Handset, Level, Role, Watts, float_watts }
import ./sensor { Milliseconds }
import ./sharing { Bid, Sharing }
import ./units { Speed }
import ./workload { Percent }
import ./zone { Control, Zone }

const hertz_per_megahertz = 1_000_000

pub type Period = Milliseconds where it > 0, "must be at least 10"

pub data Governor {
  period_ms: Period = 100,
  max_watts: Watts? = none,
  // The spare speed that the processors ask for. Without it, they always ask for the top level.
  headroom_percent: Percent? = none,
  zones: List<Zone> = [],
  sharing: Sharing = :frames_first,
}

pub Governor is Json

// What a governor knows when it decides. There's a reading for each of its zones.
pub data Observation { readings: List<F64>, need: Need, wants_charge: Bool }

// `levels` has a position in each part's list of levels.
pub data Decision { milliwatts: Size, levels: List<Size> }

// Each part has one of its own levels, and together they keep the allowance if they can.
pub spec fn keeps_allowance(handset: Handset, levels: [Size], milliwatts: Int) -> Bool {
  levels is [computing, graphics, charging]
    and computing < handset.computing.levels.size
    and graphics < handset.graphics.levels.size
    and charging < handset.charging.levels.size
    and (levels == [0, 0, 0]
      or handset.computing.levels[computing].watts.units
          + handset.graphics.levels[graphics].watts.units
          + handset.charging.levels[charging].watts.units
        <= milliwatts)
}

pub fn Decision.speed(self, handset: Handset, role: Role) -> Speed {
  claim handset.part(role).levels.any(level => level.speed == result)

  handset.part(role).levels[@levels[Int(role)]].speed
}

// A governor at work on one handset.
pub type Regulator { pub readonly governor: Governor, ceiling_watts: F64, controls: List<Control> }
  claim if @governor.max_watts is some(cap) { not (@ceiling_watts > float_watts(cap)) }

pub fn Regulator.new(take governor: Governor, handset: Handset) -> Regulator {
  var ceiling_watts = Role.all.sum(role => float_watts(handset.part(role).top().watts))
  if governor.max_watts is some(cap) { ceiling_watts = min(ceiling_watts, float_watts(cap)) }
  controls = governor.zones.map(each => Control(each, ceiling_watts))
  Regulator { governor, ceiling_watts, controls }
}

// The strictest zone sets the allowance.
pub fn Regulator.decide(edit self, handset: Handset, seen: Observation) -> Decision {
  claim keeps_allowance(handset, result.levels, result.milliwatts)

  // Whatever the zones ask for, the allowance is never more than the governor's cap.
  claim if @governor.max_watts is some(cap) { result.milliwatts <= cap.units }

  var watts = @ceiling_watts
  for i, reading in seen.readings {
    watts = min(watts, @controls[i].update(reading, F64(@governor.period_ms) / 1000.0))
  }

  milliwatts: Size = (watts * 1000.0).round().to_int() else panic("an allowance is finite")
  bids = Role.all.map(role => {
    levels = handset.part(role).levels[..]
    Bid { role, levels, wanted: @governor.wanted_level(role, levels, seen) }
  })

  Decision { milliwatts, levels: sharing.divide(milliwatts, bids, @governor.sharing) }
}

fn Governor.wanted_level(self, role: Role, levels: [Level], seen: Observation) -> Size {
  top = levels.size - 1
  need = match role {
    :computing => seen.need.computing
    :graphics => seen.need.graphics
    :charging => return if seen.wants_charge { top } else { 0 }
  }

  headroom = @headroom_percent else return top
  levels.find_where(level => level.speed * hertz_per_megahertz * 100 >= need * (100 + headroom))
    else top
}
