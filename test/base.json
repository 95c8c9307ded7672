{
  "handset": {
    "case_limit_c": 39, "shutdown_c": 110,
    "stores": {"chip": {"joules_per_c": 0.5}, "back": {"joules_per_c": 2, "air_watts_per_c": 0.25, "is_case": true}},
    "links": [{"from": "chip", "to": "back", "watts_per_c": 0.5}],
    "cover": {"back": {"joules_per_c": 1, "contact_watts_per_c": 0.5, "air_watts_per_c": 0.25}},
    "sensors": {"skin": {"store": "back", "delay_ms": 1000}},
    "computing": {"store": "chip", "levels": [{"speed": 500, "watts": 0.3}, {"speed": 800, "watts": 0.8}, {"speed": 1000, "watts": 1.4}, {"speed": 1500, "watts": 3}]},
    "graphics": {"store": "chip", "levels": [{"speed": 200, "watts": 0.2}, {"speed": 400, "watts": 0.7}, {"speed": 600, "watts": 1.6}]},
    "charging": {"store": "back", "levels": [{"speed": 0, "watts": 0}, {"speed": 6000, "watts": 0.4}, {"speed": 18000, "watts": 1.2}]}
  },
  "governors": {
    "steady": {"headroom_percent": 0, "zones": [{"type": "pi", "sensor": "skin", "target_c": 37, "base_watts": 2, "watts_per_c": 0.3}]},
    "burst": {"zones": [{"type": "trip", "sensor": "skin", "trip_c": 36, "release_c": 33, "throttled_watts": 1}]}
  },
  "scenarios": {
    "game": {"air_c": 25, "charge_watt_hours": 1, "phases": [{"seconds": 60, "fps": 30, "jitter_percent": 15, "frames": [{"computing": 31, "graphics": 12}]}]}
  }
}
