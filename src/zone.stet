// A zone turns one sensor's readings into an allowance of power, by one of three control laws.
import json { Json }
import ./handset { Celsius, Watts, float_watts }

pub type Zone = Law where releases_below_trip(it), "needs release_c below trip_c"

pub type Law = trip(Trip) | ramp(Ramp) | pi(Pi)
pub Law is Json { tag = :member("type") }

pub type Gain = F64 where 0.0 <= it <= 1000.0, "must be 0 to 1000"

// Allows everything until `trip_c`, and then `throttled_watts` until it's back at `release_c`.
pub data Trip { sensor: Text, trip_c: Celsius, release_c: Celsius, throttled_watts: Watts }

// Winds the allowance down at or above `trip_c`, and up at or below `release_c`.
pub data Ramp { sensor: Text, trip_c: Celsius, release_c: Celsius, watts_per_second: Gain }

// Allows `base_watts`, and more or less by how far and how long it has been from `target_c`.
pub data Pi {
  sensor: Text,
  target_c: Celsius,
  base_watts: Watts,
  watts_per_c: Gain,
  watts_per_c_second: Gain = 0.0,
}

fn releases_below_trip(law: Law) -> Bool {
  match law {
    :trip(trip) => trip.release_c < trip.trip_c
    :ramp(ramp) => ramp.release_c < ramp.trip_c
    :pi(_) => true
  }
}

pub fn Law.sensor(self) -> Str {
  match self {
    :trip(trip) => trip.sensor
    :ramp(ramp) => ramp.sensor
    :pi(pi) => pi.sensor
  }
}

// A zone at work. Its allowance is always from 0 to `ceiling`, and starts at the top.
pub type Control { zone: Zone, ceiling: F64, watts: F64, integral: F64 = 0.0 }

pub fn Control.new(take zone: Zone, ceiling: F64) -> Control {
  Control { zone, ceiling, watts: ceiling }
}

// Returns the watts that are allowed for the next `seconds`.
pub fn Control.update(edit self, reading: F64, seconds: F64) -> F64 {
  watts = match @zone {
    :trip(trip) if reading >= trip.trip_c => float_watts(trip.throttled_watts)
    :trip(trip) if reading <= trip.release_c => @ceiling
    :ramp(ramp) if reading >= ramp.trip_c => @watts - ramp.watts_per_second * seconds
    :ramp(ramp) if reading <= ramp.release_c => @watts + ramp.watts_per_second * seconds
    :trip(_) | :ramp(_) => @watts
    :pi(pi) => {
      margin = pi.target_c - reading
      asked = float_watts(pi.base_watts) + pi.watts_per_c * margin + @integral

      // The integral rests while the allowance is pinned, or a long cool spell would wind it up.
      is_pinned = if margin > 0.0 { asked >= @ceiling } else { asked <= 0.0 }
      if not is_pinned { @integral += pi.watts_per_c_second * margin * seconds }
      asked
    }
  }

  @watts = watts.clamp(0.0, @ceiling)
  @watts
}
