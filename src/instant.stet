// A time within a step of heat, as an exact fraction of microseconds since the step began.
import ./units { Speed }

pub type Instant { pub readonly count: Size, pub readonly per_micro: Size } where per_micro > 0

pub fn Instant.new(count: Size, per_micro: Size) -> Instant {
  require per_micro > 0

  Instant { count, per_micro }
}

pub fn Instant.micros(self) -> F64 { F64(@count) / F64(@per_micro) }

pub fn Instant.is_before(self, other: Instant) -> Bool {
  i128(@count) * other.per_micro < i128(other.count) * @per_micro
}

// How many beats have gone by since the step began, at this many MHz.
pub fn Instant.beats(self, speed: Speed, fps: Size, rounding: Round) -> Size {
  // These are the usual cases, and save a division.
  if @per_micro == fps { return @count * speed }
  if @per_micro == speed * fps { return @count }

  @count.mul_div(speed * fps, @per_micro, rounding) else panic("a step is short")
}
