// The phone that most tests use, and its variants. Each variant says just how it differs.
import ./governor { Governor }
import ./handset { Handset, Level, Watts }
import ./scenario { Phases, Scenario }
import ./study { Study }
import ./workload { FrameRate, FrameWork, Megacycles, Phase, Seconds }
import ./zone { Pi }

// A chip that's linked to a back, with the governors "steady" and "burst" and a minute of "game".
// It's written as a person would write it, with the defaults left out.
pub const base_json: Str = embed "../test/base.json"

pub fn base_study() -> Study { study.parse(base_json) }

// The base study with its game cut to this long.
pub fn short_study(seconds: Seconds) -> Study {
  var studied = base_study()
  studied.scenarios["game"].phases[0].seconds = seconds
  studied
}

// For a test of how a study is written. Any other variant sets the fields of a `Study`.
pub fn edited(text: Str, before: Str, after: Str) -> Text {
  expect text.count(before) == 1
  text.replace(before, after)
}

// A phase whose frames are all alike.
pub fn steady_phase(
  fps: FrameRate,
  computing: Megacycles,
  graphics: Megacycles,
  seconds: Seconds = 1,
) -> Phase {
  Phase { seconds, fps, frames: [FrameWork { computing, graphics }] }
}

// A study with one governor, "g", and one scenario, "game", in air of 25 °C.
pub fn game_study(handset: Handset, phases: Phases, governor: Governor = Governor {}) -> Study {
  Study {
    handset,
    governors: Map.of_pairs([("g", governor)]),
    scenarios: Map.of_pairs([("game", Scenario { air_c: 25.0, phases })]),
  }
}

// The base phone with a limit of 44 °C, and speeds that a frame's work can fill exactly.
pub fn round_handset() -> Handset {
  var handset = base_study().handset
  handset.case_limit_c = 44.0
  handset.computing.levels = [
    Level { speed: 1000, watts: 0.5 },
    Level { speed: 1500, watts: 1 },
    Level { speed: 1700, watts: 1.7 },
  ]
  handset.graphics.levels = [Level { speed: 420, watts: 0.7 }, Level { speed: 900, watts: 3 }]
  handset.charging.levels = [Level { speed: 0, watts: 0 }]
  handset
}

// The round phone with one level for each part, so that a governor has nothing to decide.
pub fn one_speed_handset() -> Handset {
  var handset = round_handset()
  handset.computing.levels = [Level { speed: 1000, watts: 1.3 }]
  handset.graphics.levels = [Level { speed: 500, watts: 2 }]
  handset
}

// The base phone, with numbers that are small enough to work out by hand.
pub fn tiny_handset() -> Handset {
  var handset = base_study().handset
  handset.case_limit_c = 40.0
  handset.shutdown_c = 100.0
  handset.stores["back"].background_watts = 0.5
  handset.cover["back"].contact_watts_per_c = 1.0
  handset.sensors["skin"].delay_ms = 0
  handset.computing.levels = [Level { speed: 100, watts: 0.5 }, Level { speed: 200, watts: 2 }]
  handset.graphics.levels = [Level { speed: 50, watts: 0.5 }, Level { speed: 100, watts: 3 }]
  handset.charging.levels = [Level { speed: 0, watts: 0 }, Level { speed: 3600, watts: 1 }]
  handset
}

// The governor "hot" draws every frame and passes 40 °C in the cover. "cool" is safe but too slow.
pub fn tiny_study() -> Study {
  allow_nothing = Pi { sensor: "skin", target_c: 0.0, base_watts: 0, watts_per_c: 1.0 }
  frames: List<FrameWork> = [
    FrameWork { computing: 10, graphics: 2.5, count: 9 },
    FrameWork { computing: 12, graphics: 2.5 },
  ]
  Study {
    handset: tiny_handset(),
    governors: Map.of_pairs([
      ("hot", Governor {}),
      ("cool", Governor { zones: [:pi(allow_nothing)] }),
    ]),
    scenarios: Map.of_pairs([
      ("game", Scenario { air_c: 30.0, phases: [Phase { seconds: 60, fps: 10, frames }] }),
      ("rest", Scenario { air_c: 20.0, phases: [Phase { seconds: 40 }], charge_watt_hours: 0.03 }),
    ]),
  }
}

// The base phone leaks so much that "flat-out" shuts it down in "game", though not in "menu".
// "capped" is safe in both.
pub fn leaky_study() -> Study {
  var studied = short_study(seconds: 14)
  studied.handset.case_limit_c = 44.0
  studied.handset.shutdown_c = 50.0
  studied.handset.computing.leak_doubles_every_c = 8.0
  leaks: List<Watts> = [0.02, 0.05, 0.1, 0.6]
  for i, leak_watts in leaks { studied.handset.computing.levels[i].leak_watts = leak_watts }
  studied.governors =
    Map.of_pairs([("flat-out", Governor {}), ("capped", Governor { max_watts: 2.1 })])
  studied.scenarios["game"].charge_watt_hours = 0
  studied.scenarios["menu"] = Scenario {
    air_c: 20.0,
    phases: [steady_phase(30, 20, 5, seconds: 2)],
  }

  studied
}
