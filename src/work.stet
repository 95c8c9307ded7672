// Work that a part does at a steady speed. It's counted in whole numbers, so none is lost.

pub const micros_per_second = 1_000_000

// The work that's done in a microsecond. That is MHz for a processor, and mW for the charger.
pub type Speed = Int where 0 <= it <= 1_000_000, "must be 0 to 1000000"

// Does as much of the work that's `left` as fits in `micros`, and returns how long that took.
// That is rounded up to a microsecond, which suits the charger but is too coarse for frames.
pub fn spend(edit left: Size, speed: Speed, micros: Size) -> Size {
  claim result <= micros
  claim left == max(old left - speed * micros, 0)

  if left == 0 { return 0 }
  if left > speed * micros {
    left -= speed * micros
    return micros
  }

  replace(edit left, 0).ceil_div(speed)
}

test "work ends in the microsecond that finishes it" {
  var left: Size = 25
  expect spend(edit left, 0, 7) == 7 and left == 25
  expect spend(edit left, 4, 5) == 5 and left == 5
  expect spend(edit left, 4, 5) == 2 and left == 0
  expect spend(edit left, 0, 5) == 0
}
