// What `trace` prints, which shows the timing of frames too.
import server/scenarios { run_command }
import /src/fixtures {
  game_study, leaky_study, round_handset, short_study, steady_phase, tiny_study,
}
import /src/governor { Governor }
import /src/main { trace_of, with_study }
import /src/scenario { Phases }
import /src/sensor { Sensor }
import /src/study
import /src/workload { Phase }
import /src/zone { Ramp }

fn expect_trace(governor: Governor, phases: Phases, rows: [Str]) {
  with_study(study.format(game_study(round_handset(), phases, governor)), () => {
    expect run_command("trace study.json --governor g --scenario game") == trace_of(rows)
  })
}

test "trace prints a row for each second" with scenarios {
  with_study(study.format(tiny_study()), () => {
    rows = run_command("trace study.json -g hot -s game").stdout.lines().map(row => Text(row))
    expect rows.size == 61
    expect rows[0].split(',').count() == 11

    // The case is near 30 + 2.27 W * 4 °C/W, and the chip's 1.77 W keep it about 3.5 °C above that.
    expect rows[60] == "60,39.05,42.51,6.000,2.270,200,100,0,10,0,0"

    // In the cover, it's on the way to 30 + 2.27 W * 5 °C/W.
    covered = run_command("trace study.json -g hot -s game --cover").stdout
    expect covered.lines()[60].starts_with("60,41.07,")
  })
}

test "a level that is just fast enough shows every frame on time" with scenarios {
  expect_trace(Governor {}, phases: [steady_phase(60, 17, 15, seconds: 2)], rows: [
    "1,25.66,30.26,4.700,4.020,1700,900,0,60,0,0",
    "2,26.87,32.86,4.700,4.020,1700,900,0,60,0,0",
  ])
}

test "just enough speed is enough at 30 and 120 fps, and after a rest" with scenarios {
  expect_trace(
    Governor { max_watts: 1.7 },
    phases: [
      steady_phase(30, 50, 14),
      Phase { seconds: 1 },
      steady_phase(120, 12.5, 3.5),
      steady_phase(60, 24.9996, 4.2),
    ],
    rows: [
      "1,25.28,27.22,1.700,1.700,1500,420,0,30,0,0",
      "2,25.51,26.10,1.700,0.000,1500,420,0,0,0,0",
      "3,25.81,27.97,1.700,1.700,1500,420,0,120,0,0",
      "4,26.25,28.56,1.700,1.420,1500,420,0,60,0,0",
    ],
  )
}

test "one cycle more makes every frame late" with scenarios {
  expect_trace(Governor {}, phases: [steady_phase(60, 17, 15.000001, seconds: 2)], rows: [
    "1,25.66,30.26,4.700,4.020,1700,900,0,0,59,0",
    "2,26.87,32.86,4.700,4.020,1700,900,0,0,60,1",
  ])
}

test "with no headroom, a level that is just fast enough is chosen, and keeps up" with scenarios {
  expect_trace(
    Governor { headroom_percent: 0 },
    phases: [steady_phase(60, 25, 7, seconds: 2)],
    rows: [
      "1,25.28,27.22,4.700,1.700,1500,420,0,60,0,0",
      "2,25.79,28.33,4.700,1.700,1500,420,0,60,0,0",
    ],
  )
}

test "headroom is added before anything is rounded" with scenarios {
  expect_trace(
    Governor { headroom_percent: 5 },
    phases: [steady_phase(60, 23.808, 3.5), steady_phase(60, 23.81, 3.5)],
    rows: [
      "1,25.22,26.70,4.700,1.302,1500,420,0,60,0,0",
      "2,25.68,28.17,4.700,1.779,1700,420,0,60,0,0",
    ],
  )
}

test "a ramp winds down and up again, by a sensor that's late and coarse" with scenarios {
  ramp = Ramp { sensor: "skin", trip_c: 29.0, release_c: 28.5, watts_per_second: 1.5 }
  var studied = short_study(seconds: 20)
  studied.handset.sensors["skin"] = Sensor { store: "back", delay_ms: 500, resolution_c: 0.5 }
  studied.governors["ramp"] = Governor { period_ms: 200, zones: [:ramp(ramp)] }
  studied.scenarios["game"].charge_watt_hours = 0
  studied.scenarios["game"].seed = 7
  with_study(study.format(studied), () => {
    expect run_command("trace study.json -g ramp -s game") == trace_of([
      "1,25.47,28.73,5.800,2.859,1500,600,0,30,0,0",
      "2,26.32,30.51,5.800,2.813,1500,600,0,30,0,0",
      "3,27.20,31.71,5.800,2.802,1500,600,0,30,0,0",
      "4,28.03,32.66,5.800,2.780,1500,600,0,30,0,0",
      "5,28.79,33.56,5.800,2.819,1500,600,0,30,0,0",
      "6,29.48,34.35,5.620,2.829,1500,600,0,30,0,0",
      "7,30.09,34.79,4.300,2.637,1500,400,0,30,0,0",
      "8,30.52,34.58,2.800,2.088,1000,400,0,14,15,0",
      "9,30.64,33.12,1.300,0.917,500,200,0,0,21,9",
      "10,30.44,32.10,0.100,0.477,500,200,0,0,15,14",
      "11,30.16,31.55,0.000,0.480,500,200,0,0,16,15",
      "12,29.87,31.17,0.000,0.480,500,200,0,0,15,14",
      "13,29.60,30.86,0.000,0.486,500,200,0,0,16,15",
      "14,29.35,30.58,0.000,0.483,500,200,0,0,16,13",
      "15,29.12,30.31,0.000,0.471,500,200,0,0,16,15",
      "16,28.92,30.09,0.000,0.478,500,200,0,0,15,14",
      "17,28.73,29.88,0.000,0.472,500,200,0,0,16,15",
      "18,28.56,29.69,0.360,0.479,500,200,0,0,15,15",
      "19,28.54,30.99,1.800,1.491,1000,400,0,0,26,4",
      "20,28.84,32.41,3.300,2.237,1500,400,0,17,14,0",
    ])
  })
}

test "a phone that has shut down has no speeds, and drops its frames" with scenarios {
  with_study(study.format(leaky_study()), () => {
    expect run_command("trace study.json -g flat-out -s game --cover") == trace_of([
      "1,25.57,29.71,5.800,3.593,1500,600,0,30,0,0",
      "2,26.63,32.35,5.800,3.863,1500,600,0,30,0,0",
      "3,27.80,34.31,5.800,4.066,1500,600,0,30,0,0",
      "4,28.99,36.02,5.800,4.248,1500,600,0,30,0,0",
      "5,30.18,37.68,5.800,4.472,1500,600,0,30,0,0",
      "6,31.38,39.38,5.800,4.733,1500,600,0,30,0,0",
      "7,32.62,41.23,5.800,5.090,1500,600,0,30,0,0",
      "8,33.91,43.26,5.800,5.534,1500,600,0,30,0,0",
      "9,35.28,45.51,5.800,6.035,1500,600,0,30,0,0",
      "10,36.77,48.28,5.800,6.798,1500,600,0,30,0,0",
      "11,38.11,45.46,3.016,4.009,,,,15,0,15",
      "12,37.97,40.82,0.000,0.000,,,,0,0,30",
      "13,37.37,38.81,0.000,0.000,,,,0,0,30",
      "14,36.71,37.66,0.000,0.000,,,,0,0,30",
    ])
  })
}
