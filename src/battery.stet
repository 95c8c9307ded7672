// The charge that the battery takes during a run. It's counted in mW times µs, so none is lost.
import ./units { Speed, micros_per_second }

const charge_per_milliwatt_hour = 3600 * micros_per_second

pub type WattHours = Decimal(3) where 0 <= it <= 1000

pub type Battery { room_at_start: Size, room: Size }

pub fn Battery.new(room_watt_hours: WattHours) -> Battery {
  room = room_watt_hours.units * charge_per_milliwatt_hour
  Battery { room_at_start: room, room }
}

pub fn Battery.has_room(self) -> Bool { @room > 0 }

pub fn Battery.charged_milliwatt_hours(self) -> Int {
  (@room_at_start - @room) / charge_per_milliwatt_hour
}

// Charges for `micros`, or until it's full. Returns how long that took, rounded up to a
// microsecond.
pub fn Battery.charge(edit self, speed: Speed, micros: Size) -> Size {
  claim result <= micros
  claim @room == max(old @room - speed * micros, 0)

  if @room == 0 { return 0 }
  if @room > speed * micros {
    @room -= speed * micros
    return micros
  }

  replace(edit @room, 0).ceil_div(speed)
}

test "charging ends in the microsecond that fills the battery" {
  var battery = Battery { room_at_start: 25, room: 25 }
  expect battery.charge(0, 7) == 7 and battery.room == 25
  expect battery.charge(4, 5) == 5 and battery.room == 5
  expect battery.charge(4, 5) == 2 and battery.room == 0
  expect battery.charge(0, 5) == 0
}
