// A handset that's small enough to work out by hand.
import json
import ./handset { Handset }

pub const tiny_json = `
  {
    "case_limit_c": 40, "shutdown_c": 100,
    "stores": {
      "chip": {"joules_per_c": 0.5},
      "back": {"joules_per_c": 2, "air_watts_per_c": 0.25, "background_watts": 0.5, "is_case": true}
    },
    "links": [{"from": "chip", "to": "back", "watts_per_c": 0.5}],
    "cover": {"back": {"joules_per_c": 1, "contact_watts_per_c": 1, "air_watts_per_c": 0.25}},
    "sensors": {"skin": {"store": "back", "delay_ms": 0}},
    "computing": {"store": "chip", "levels": [{"speed": 100, "watts": 0.5}, {"speed": 200, "watts": 2}]},
    "graphics": {"store": "chip", "levels": [{"speed": 50, "watts": 0.5}, {"speed": 100, "watts": 3}]},
    "charging": {"store": "back", "levels": [{"speed": 0, "watts": 0}, {"speed": 3600, "watts": 1}]}
  }
  `

pub fn tiny_handset() -> Handset { json.decode_strict<Handset>(tiny_json) }

// The governor "hot" draws every frame and passes 40 °C in the cover. "cool" is safe but too slow.
pub fn tiny_study_json() -> Text {
  `{"handset": ` + tiny_json + `
    ,
    "governors": {
      "hot": {},
      "cool": {"zones": [{"type": "pi", "sensor": "skin", "target_c": 0, "base_watts": 0, "watts_per_c": 1}]}
    },
    "scenarios": {
      "game": {"air_c": 30, "phases": [{"seconds": 60, "fps": 10, "frames": [{"computing": 10, "graphics": 2.5, "count": 9}, {"computing": 12, "graphics": 2.5}]}]},
      "rest": {"air_c": 20, "charge_watt_hours": 0.03, "phases": [{"seconds": 40}]}
    }}
    `
}
