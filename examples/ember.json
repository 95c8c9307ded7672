{
  "handset": {
    "case_limit_c": 44,
    "shutdown_c": 110,
    "stores": {
      "cpu": {"joules_per_c": 0.4},
      "gpu": {"joules_per_c": 0.5},
      "board": {"joules_per_c": 12, "background_watts": 0.25},
      "frame": {"joules_per_c": 25, "air_watts_per_c": 0.03},
      "battery": {"joules_per_c": 40},
      "back": {"joules_per_c": 12, "air_watts_per_c": 0.13, "is_case": true},
      "screen": {"joules_per_c": 22, "air_watts_per_c": 0.13, "background_watts": 0.55, "is_case": true}
    },
    "links": [
      {"from": "cpu", "to": "board", "watts_per_c": 0.16},
      {"from": "gpu", "to": "board", "watts_per_c": 0.2},
      {"from": "cpu", "to": "gpu", "watts_per_c": 0.1},
      {"from": "board", "to": "frame", "watts_per_c": 0.5},
      {"from": "board", "to": "back", "watts_per_c": 0.25},
      {"from": "frame", "to": "battery", "watts_per_c": 0.6},
      {"from": "frame", "to": "screen", "watts_per_c": 0.8},
      {"from": "battery", "to": "back", "watts_per_c": 0.4}
    ],
    "cover": {
      "back": {"joules_per_c": 20, "contact_watts_per_c": 0.25, "air_watts_per_c": 0.13},
      "frame": {"joules_per_c": 8, "contact_watts_per_c": 0.06, "air_watts_per_c": 0.03}
    },
    "sensors": {
      "skin": {"store": "back", "delay_ms": 8000, "resolution_c": 0.1},
      "core": {"store": "cpu", "delay_ms": 200, "resolution_c": 1}
    },
    "computing": {
      "store": "cpu",
      "leak_doubles_every_c": 25,
      "levels": [
        {"speed": 600, "watts": 0.25, "leak_watts": 0.03},
        {"speed": 1000, "watts": 0.5, "leak_watts": 0.04},
        {"speed": 1300, "watts": 0.8, "leak_watts": 0.05},
        {"speed": 1500, "watts": 1.05, "leak_watts": 0.06},
        {"speed": 1700, "watts": 1.4, "leak_watts": 0.07},
        {"speed": 2000, "watts": 2.1, "leak_watts": 0.09},
        {"speed": 2400, "watts": 3.3, "leak_watts": 0.12},
        {"speed": 2800, "watts": 5.2, "leak_watts": 0.16}
      ]
    },
    "graphics": {
      "store": "gpu",
      "leak_doubles_every_c": 25,
      "levels": [
        {"speed": 200, "watts": 0.3, "leak_watts": 0.03},
        {"speed": 320, "watts": 0.6, "leak_watts": 0.04},
        {"speed": 420, "watts": 0.95, "leak_watts": 0.05},
        {"speed": 490, "watts": 1.3, "leak_watts": 0.06},
        {"speed": 560, "watts": 1.75, "leak_watts": 0.07},
        {"speed": 660, "watts": 2.6, "leak_watts": 0.09},
        {"speed": 780, "watts": 4.0, "leak_watts": 0.12},
        {"speed": 900, "watts": 6.0, "leak_watts": 0.16}
      ]
    },
    "charging": {
      "store": "battery",
      "levels": [
        {"speed": 0, "watts": 0},
        {"speed": 2500, "watts": 0.2},
        {"speed": 5000, "watts": 0.45},
        {"speed": 10000, "watts": 1.1},
        {"speed": 18000, "watts": 2.4}
      ]
    }
  },
  "governors": {
    "flat-out": {
      "zones": [
        {"type": "ramp", "sensor": "core", "trip_c": 95, "release_c": 90, "watts_per_second": 2}
      ]
    },
    "burst": {
      "zones": [
        {"type": "trip", "sensor": "skin", "trip_c": 42.5, "release_c": 40, "throttled_watts": 1.2},
        {"type": "ramp", "sensor": "core", "trip_c": 95, "release_c": 90, "watts_per_second": 2}
      ]
    },
    "stepwise": {
      "period_ms": 500,
      "headroom_percent": 10,
      "sharing": {"type": "weighted", "computing": 3, "graphics": 4, "charging": 2},
      "zones": [
        {"type": "ramp", "sensor": "skin", "trip_c": 42, "release_c": 41.5, "watts_per_second": 0.2}
      ]
    },
    "capped": {"max_watts": 3.2, "headroom_percent": 0},
    "eager": {
      "headroom_percent": 5,
      "zones": [
        {"type": "pi", "sensor": "skin", "target_c": 43, "base_watts": 2.5, "watts_per_c": 0.6, "watts_per_c_second": 0.0002}
      ]
    },
    "smooth": {
      "headroom_percent": 5,
      "zones": [
        {"type": "pi", "sensor": "skin", "target_c": 42.4, "base_watts": 2.5, "watts_per_c": 0.6, "watts_per_c_second": 0.0002}
      ]
    }
  },
  "scenarios": {
    "game": {
      "air_c": 25,
      "phases": [
        {"seconds": 1800, "fps": 60, "jitter_percent": 12, "frames": [
          {"computing": 25, "graphics": 8.3, "count": 119},
          {"computing": 31, "graphics": 9.5}
        ]}
      ]
    },
    "game-charging": {
      "air_c": 25,
      "charge_watt_hours": 10,
      "phases": [
        {"seconds": 1800, "fps": 60, "jitter_percent": 12, "frames": [{"computing": 21, "graphics": 7}]}
      ]
    },
    "summer-match": {
      "air_c": 32,
      "phases": [
        {"seconds": 120, "fps": 30, "jitter_percent": 5, "frames": [{"computing": 12, "graphics": 4}]},
        {"seconds": 900, "fps": 60, "jitter_percent": 20, "frames": [{"computing": 19, "graphics": 6.2}]},
        {"seconds": 180, "fps": 60, "jitter_percent": 20, "frames": [{"computing": 26, "graphics": 8.5}]},
        {"seconds": 120}
      ]
    }
  }
}
