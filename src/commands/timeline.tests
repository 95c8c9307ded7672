// What `timeline` draws.
import server/scenarios { CommandResult, run_command }
import /src/fixtures { game_study, one_speed_handset, short_study, steady_phase, tiny_study }
import /src/governor { Governor }
import /src/main { with_study }
import /src/study
import /src/workload { FrameWork, Megacycles, Phase }

// A phase in which one frame in every `cycle` takes 1.1 of its interval, and the rest take 0.2.
fn stutter(seconds: Int, fps: Int, cycle: Int) -> Phase {
  tenth = 100_000_000 / fps  // Computing does this many cycles in a tenth of an interval.
  graphics = Megacycles.units(tenth)
  frames: List<FrameWork> = [
    FrameWork { computing: Megacycles.units(11 * tenth), graphics },
    FrameWork { computing: Megacycles.units(2 * tenth), graphics, count: cycle - 1 },
  ]
  Phase { seconds, fps, frames }
}

test "the timeline shows the limit broken only in the cover" with scenarios {
  with_study(study.format(tiny_study()), () => {
    expect not run_command("timeline study.json -s game").stdout.contains("!!")
    covered = run_command("timeline study.json -s game --cover").stdout
    expect covered.starts_with("game, cover: 60 s") and covered.contains("█!!")
    expect covered.contains("a case at 30 to 40 °C")
  })
}

test "a second's bar is full with one late frame in a hundred, and not with two" with scenarios {
  studied = game_study(one_speed_handset(), [
    steady_phase(100, 2, 1),
    stutter(seconds: 1, fps: 100, cycle: 100),
    stutter(seconds: 1, fps: 100, cycle: 50),
    stutter(seconds: 1, fps: 100, cycle: 15),
    stutter(seconds: 1, fps: 100, cycle: 10),
    stutter(seconds: 1, fps: 100, cycle: 4),
    Phase { seconds: 1 },
  ])

  with_study(study.format(studied), () => {
    stdout = """
      game, open air: 7 s, at 1 s a column
      Bars show 0 to 100% on time (█ is 99% or more), 0 to 1.0 W of heat, and a case at 25 to 44 °C (! is over).

      g  on time  ██▇▇▇▆·
         heat     ▆▆▆▆▇█▁
         case     ▁▁▁▁▁▁▁

      """
    expect run_command("timeline study.json --scenario game") == CommandResult { stdout }
  })
}

test "a column of two seconds is full at 99% of its frames, and not at 98.75%" with scenarios {
  studied = game_study(one_speed_handset(), [
    stutter(seconds: 20, fps: 50, cycle: 100),
    stutter(seconds: 20, fps: 50, cycle: 50),
    stutter(seconds: 20, fps: 40, cycle: 80),
    steady_phase(50, 4, 2, seconds: 2),
  ])

  with_study(study.format(studied), () => {
    stdout = """
      game, cover: 62 s, at 2 s a column
      Bars show 0 to 100% on time (█ is 99% or more), 0 to 0.7 W of heat, and a case at 25 to 44 °C (! is over).

      g  on time  ██████████▇▇▇▇▇▇▇▇▇▇▇▇▇▇▇▇▇▇▇▇█
         heat     ███████████████████████████████
         case     ▁▁▁▁▂▂▂▂▂▂▂▂▂▂▂▂▂▂▂▂▂▂▂▂▂▂▂▂▂▂▂

      """
    expect run_command("timeline study.json --scenario game --cover") == CommandResult { stdout }
  })
}

test "the timeline shows bursts beside a governor that's too hot, and then a rest" with scenarios {
  var studied = short_study(seconds: 55)
  studied.governors =
    Map.of_pairs([("flat-out", Governor {}), ("burst", copy studied.governor("burst"))])
  studied.scenarios["game"].charge_watt_hours = 0
  studied.scenarios["game"].phases.push(Phase { seconds: 10 })
  with_study(study.format(studied), () => {
    stdout = """
      game, cover: 65 s, at 2 s a column
      Bars show 0 to 100% on time (█ is 99% or more), 0 to 2.9 W of heat, and a case at 25 to 39 °C (! is over).

      flat-out  on time  ████████████████████████████·····
                heat     ███████████████████████████▄▁▁▁▁▁
                case     ▂▂▃▄▄▅▅▆▆▇▇▇▇███!!!!!!!!!!!!!!▇▇▆

      burst     on time  ██████████▃▁▁▁▁▁▁▇███▆▁▁▁▁▁▁·····
                heat     ██████████▄▃▃▃▃▃▃████▇▃▃▃▃▃▂▁▁▁▁▁
                case     ▂▂▃▄▄▅▅▆▆▇▇▇▆▆▆▅▅▅▆▆▆▇▇▆▆▆▅▅▅▅▄▄▄

      """
    expect run_command("timeline study.json -s game --cover") == CommandResult { stdout }
  })
}
