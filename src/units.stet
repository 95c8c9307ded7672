// The units of time and speed. Time is counted in whole numbers, so none is ever lost:
// - A step is 10 ms. Heat moves, sensors record and governors decide only from step to step.
// - A microsecond is what a `Speed` is counted by, and is fine enough for the charger.
// - A tick is 1/fps of a microsecond. Frames come between microseconds, but a frame's interval and
//   a step are both whole ticks: 1,000,000 and 10,000 × fps.
// - A beat is 1/fps of a processor's cycle. So at 900 MHz there are 900 beats in a tick, whatever
//   the frame rate. Work is counted in beats, and a frame can finish on any of them.
// An `Instant` is a time within a step, as a count of ticks or of beats.

pub const step_ms = 10
pub const steps_per_second = 1000 / step_ms
pub const step_micros = step_ms * 1000
pub const micros_per_second = 1_000_000
pub const ticks_per_frame = micros_per_second

// The work that's done in a microsecond. That is MHz for a processor, and mW for the charger.
pub type Speed = Int where 0 <= it <= 1_000_000, "must be 0 to 1000000"
