// What `trace` prints, which shows the timing of frames too.
import server/scenarios { run_command }
import /src/fixtures { game_study, round_handset, steady_phase, tiny_study }
import /src/governor { Governor }
import /src/main { trace_of, with_study }
import /src/simulation { Phases }
import /src/study
import /src/workload { Phase }

fn expect_trace(governor: Governor, phases: Phases, rows: [Str]) {
  with_study(study.format(game_study(round_handset(), phases, governor)), () => {
    expect run_command("trace study.json --governor g --scenario game") == trace_of(rows)
  })
}

test "trace prints a row for each second" with scenarios {
  with_study(study.format(tiny_study()), () => {
    rows = run_command("trace study.json -g hot -s game").stdout.lines().map(row => Text(row))
    expect rows.size == 61
    expect rows[0].split(',').count() == 11

    // The case is near 30 + 2.27 W * 4 °C/W, and the chip's 1.77 W keep it about 3.5 °C above that.
    expect rows[60] == "60,39.05,42.51,6.000,2.270,200,100,0,10,0,0"

    // In the cover, it's on the way to 30 + 2.27 W * 5 °C/W.
    covered = run_command("trace study.json -g hot -s game --cover").stdout
    expect covered.lines()[60].starts_with("60,41.07,")
  })
}

test "a level that is just fast enough shows every frame on time" with scenarios {
  expect_trace(Governor {}, phases: [steady_phase(60, 17, 15, seconds: 2)], rows: [
    "1,25.66,30.26,4.700,4.020,1700,900,0,60,0,0",
    "2,26.87,32.86,4.700,4.020,1700,900,0,60,0,0",
  ])
}

test "just enough speed is enough at 30 and 120 fps, and after a rest" with scenarios {
  expect_trace(
    Governor { max_watts: 1.7 },
    phases: [
      steady_phase(30, 50, 14),
      Phase { seconds: 1 },
      steady_phase(120, 12.5, 3.5),
      steady_phase(60, 24.9996, 4.2),
    ],
    rows: [
      "1,25.28,27.22,1.700,1.700,1500,420,0,30,0,0",
      "2,25.51,26.10,1.700,0.000,1500,420,0,0,0,0",
      "3,25.81,27.97,1.700,1.700,1500,420,0,120,0,0",
      "4,26.25,28.56,1.700,1.420,1500,420,0,60,0,0",
    ],
  )
}

test "one cycle more makes every frame late" with scenarios {
  expect_trace(Governor {}, phases: [steady_phase(60, 17, 15.000001, seconds: 2)], rows: [
    "1,25.66,30.26,4.700,4.020,1700,900,0,0,59,0",
    "2,26.87,32.86,4.700,4.020,1700,900,0,0,60,1",
  ])
}

test "with no headroom, a level that is just fast enough is chosen, and keeps up" with scenarios {
  expect_trace(
    Governor { headroom_percent: 0 },
    phases: [steady_phase(60, 25, 7, seconds: 2)],
    rows: [
      "1,25.28,27.22,4.700,1.700,1500,420,0,60,0,0",
      "2,25.79,28.33,4.700,1.700,1500,420,0,60,0,0",
    ],
  )
}

test "headroom is added before anything is rounded" with scenarios {
  expect_trace(
    Governor { headroom_percent: 5 },
    phases: [steady_phase(60, 23.808, 3.5), steady_phase(60, 23.81, 3.5)],
    rows: [
      "1,25.22,26.70,4.700,1.302,1500,420,0,60,0,0",
      "2,25.68,28.17,4.700,1.779,1700,420,0,60,0,0",
    ],
  )
}
