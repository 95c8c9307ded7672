// What a phone goes through in one run, as a study describes it.
import json { Json }
import ./battery { WattHours }
import ./handset { Celsius }
import ./workload { Phase }

pub type Phases = List<Phase> where it.size > 0, "needs at least one phase"

pub data Scenario {
  air_c: Celsius,
  phases: Phases,
  charge_watt_hours: WattHours = 0,  // The phone charges until the battery has taken this much.
  seed: u64 = 1,
}

pub Scenario is Json
