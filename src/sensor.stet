// A thermometer whose readings arrive late, and in whole steps of its resolution.
import ./units { step_ms }

pub type Milliseconds = Int
  where 0 <= it <= 3_600_000, "must be 0 to 3600000", it % step_ms == 0, "must be a multiple of 10"

pub type Resolution = F64 where 0.001 <= it <= 100.0, "must be 0.001 to 100"

pub data Sensor { store: Text, delay_ms: Milliseconds, resolution_c: Resolution = 0.1 }

pub type Probe {
  resolution_c: Resolution,
  on_the_way: Deque<F64>,  // The oldest is first, and is the one that can be read.
}

// The phone is taken to have been at `start_celsius` for as long as the delay.
pub fn Probe.new(sensor: Sensor, start_celsius: F64) -> Probe {
  Probe {
    resolution_c: sensor.resolution_c,
    on_the_way: Deque.of(List.filled(sensor.delay_ms / step_ms + 1, start_celsius)),
  }
}

// Call this once at the start of each step.
pub fn Probe.record(edit self, celsius: F64) {
  @on_the_way.pop_front()
  @on_the_way.push_back(celsius)
}

// The last rounding makes 403 steps of 0.1 equal to a trip point that's written as 40.3.
pub fn Probe.reading(self) -> F64 {
  ((@on_the_way[0] / @resolution_c).round() * @resolution_c).round_to(9)
}
