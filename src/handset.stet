// The description of a handset, as its engineers write it.
import json { Json }
import ./heat { Capacity, Conductance }
import ./sensor { Sensor }
import ./units { Speed }

pub type Celsius = F64 where -50.0 <= it <= 200.0, "must be -50 to 200"
pub type Watts = Decimal(3) where 0 <= it <= 1000  // Its units are milliwatts.
pub type Doubling = F64 where 5.0 <= it <= 1000.0, "must be 5 to 1000"

const leak_reference_celsius = 25.0

pub data Store {
  joules_per_c: Capacity,
  air_watts_per_c: Conductance = 0.0,
  background_watts: Watts = 0,  // This is heat that no governor controls, such as the screen's.
  is_case: Bool = false,
}

pub data Link { from: Text, to: Text, watts_per_c: Conductance }

// A piece of the cover. It comes between one store and the air.
pub data Panel {
  joules_per_c: Capacity,
  contact_watts_per_c: Conductance,
  air_watts_per_c: Conductance,
}

// `watts` is the heat while the part is busy. `leak_watts` is given off all the time, at 25 °C.
pub data Level { speed: Speed, watts: Watts, leak_watts: Watts = 0 }

pub type Levels = List<Level>
  where it.size > 0, "needs at least one level",
    is_rising(it), "must rise in speed, and not fall in watts"

fn is_rising(levels: [Level]) -> Bool {
  every i in 1..levels.size {
    levels[i - 1].speed < levels[i].speed and levels[i - 1].watts <= levels[i].watts
  }
}

pub data Part { store: Text, levels: Levels, leak_doubles_every_c: Doubling = 25.0 }

pub fn Part.top(self) -> Level { @levels[@levels.size - 1] }

// The heat that the part gives off at one of its levels, if it's busy for this share of the time.
pub fn Part.watts(self, level: Size, busy_share: F64, celsius: F64) -> F64 {
  listed = @levels[level]
  doublings = (celsius - leak_reference_celsius) / @leak_doubles_every_c
  float_watts(listed.watts) * busy_share + float_watts(listed.leak_watts) * doublings.exp2()
}

pub fn float_watts(watts: Watts) -> F64 { F64(watts.units) / 1000.0 }

// Lists with an item for each part are in this order.
pub type Role = computing | graphics | charging

pub data Handset {
  case_limit_c: Celsius,
  shutdown_c: Celsius,  // The phone turns off for good if any store gets this hot.
  stores: Map<Text, Store>,
  links: List<Link>,
  cover: Map<Text, Panel>,  // Each key is the store that the panel lies on.
  sensors: Map<Text, Sensor>,
  computing: Part,
  graphics: Part,
  charging: Part,
}
  where stores.any((_, store) => store.is_case), "needs a store with is_case",
    not cover.is_empty(), "needs a cover with at least one panel"

pub Handset is Json

pub fn Handset.part(self, role: Role) -> read Part {
  match role {
    :computing => @computing
    :graphics => @graphics
    :charging => @charging
  }
}

pub data UnknownStore { user: Text, name: Text }

// Fails unless every store that the handset mentions is one of its own.
pub fn Handset.check_names(self) {
  for i, link in @links {
    @check_store("links[{i}].from", link.from)
    @check_store("links[{i}].to", link.to)
  }

  for name, _ in @cover { @check_store("cover", name) }
  for name, probe in @sensors { @check_store("sensors.{name}.store", probe.store) }
  for role in Role.all { @check_store("{role.name}.store", @part(role).store) }
}

fn Handset.check_store(self, user: Str, name: Str) {
  if not @stores.has(name) { fail UnknownStore { user, name } }
}

pub fn Handset.store_index(self, name: Str) -> Size {
  claim result < @stores.size and @stores.keys()[result] == name

  @stores.keys().find_where(each => each == name) else panic("check_names has passed")
}
