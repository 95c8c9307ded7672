// What `compare` prints and recommends, with no scenario named.
import server/scenarios { CommandResult, run_command, write_file }
import /src/fixtures {
  base_study, game_study, round_handset, short_study, steady_phase, tiny_study,
}
import /src/governor { Governor }
import /src/handset { Handset, Level, Panel, Part, Store }
import /src/main { with_study }
import /src/sharing { Weights }
import /src/study
import /src/workload { Phase }

const tiny_report: Str = embed "../../test/tiny.report"
const round_report: Str = embed "../../test/round.report"

test "a governor that's too hot only in the cover isn't recommended" with scenarios {
  with_study(study.format(tiny_study()), () => {
    expect run_command("compare study.json") == CommandResult { stdout: tiny_report }
  })
}

test "with a higher limit the faster governor wins, and with a lower one nobody does"
    with scenarios {
  (limit_c, exit_code, advice) =
    each((42.0, 0, "Recommended: hot"), (31.0, 1, "No governor can be recommended."))
  var studied = tiny_study()
  studied.handset.case_limit_c = limit_c
  with_study(study.format(studied), () => {
    answered = run_command("compare study.json")
    expect Int(answered.exit_code) == exit_code and answered.stdout.ends_with("\n{advice}\n")
  })
}

test "a lone governor that shuts down isn't recommended, though its case stays cool"
    with scenarios {
  var fragile = game_study(round_handset(), [steady_phase(60, 25, 7, seconds: 5)])
  fragile.handset.shutdown_c = 28.0
  with_study(study.format(fragile), () => {
    refused = run_command("compare study.json")
    expect refused.exit_code == 1 and not refused.stdout.contains("too hot")

    // The hotter run is named. This early, the cold panel takes more heat than the air would.
    expect refused.stdout.contains("fails 2 of 2 runs; shut down in game, open air\n")
    expect refused.stdout.ends_with("\nNo governor can be recommended.\n")
  })
}

test "a case that starts over the limit fails, and a study with no frames has no share"
    with scenarios {
  var rest = game_study(round_handset(), [Phase { seconds: 1 }])
  rest.scenarios["game"].air_c = 44.0
  with_study(study.format(rest), () => {
    expect run_command("compare study.json").stdout
      .ends_with("-        0.00  safe\n\nRecommended: g\n")
    rest.scenarios["game"].air_c = 44.001
    write_file("study.json", study.format(rest))
    refused = run_command("compare study.json")
    expect refused.exit_code == 1 and refused.stdout.contains("44.1  too hot\n")
  })
}

test "a case that settles just at the limit is safe" with scenarios {
  // The phone is just a back. 1.95 W through 0.13 W/°C is a rise of 15 °C, from air of 25 °C.
  back = Store { joules_per_c: 10.0, air_watts_per_c: 0.13, background_watts: 1.95, is_case: true }
  idle = Part { store: "back", levels: [Level { speed: 0, watts: 0 }] }
  cooler_than_air = Panel { joules_per_c: 1.0, contact_watts_per_c: 1.0, air_watts_per_c: 1.0 }
  handset = Handset {
    ..base_study().handset,
    case_limit_c: 40.0,
    stores: Map.of_pairs([("back", back)]),
    links: [],
    cover: Map.of_pairs([("back", cooler_than_air)]),
    computing: idle,
    graphics: idle,
    charging: idle,
  }

  with_study(study.format(game_study(handset, [Phase { seconds: 3600 }])), () => {
    report = run_command("compare study.json").stdout
    expect report.contains(" 40.0\n") and report.ends_with("\nRecommended: g\n")
    expect not run_command("timeline study.json -s game").stdout.contains("!\n")
  })
}

test "a governor that is just fast enough can be recommended" with scenarios {
  var studied = game_study(round_handset(), [steady_phase(60, 25, 7, seconds: 5)])
  studied.governors =
    Map.of_pairs([("capped", Governor { max_watts: 1.7 }), ("flat-out", Governor {})])
  with_study(study.format(studied), () => {
    expect run_command("compare study.json") == CommandResult { stdout: round_report }
  })
}

test "the way of sharing trades frames for charge" with scenarios {
  capped = Governor { max_watts: 3, headroom_percent: 0 }
  weights = Weights { computing: 3, graphics: 2, charging: 1 }
  var studied = short_study(seconds: 20)
  studied.governors = Map.of_pairs([
    ("frames", capped),
    ("charger", Governor { ..capped, sharing: :charging_first }),
    ("split", Governor { ..capped, sharing: :weighted(weights) }),
  ])

  with_study(study.format(studied), () => {
    stdout = """
      game, open air
        governor  on time  late  dropped  charged Wh  swings  ripple °C  peak case °C
        frames        447   153        0        0.00       0        0.0          32.7
        charger         0   519       81        0.10       0        0.0          33.8
        split         355   244        1        0.03       0        0.0          33.0

      game, cover
        governor  on time  late  dropped  charged Wh  swings  ripple °C  peak case °C
        frames        447   153        0        0.00       0        0.0          34.0
        charger         0   519       81        0.10       0        0.0          35.2
        split         355   244        1        0.03       0        0.0          34.3

      Overall, with a case limit of 39 °C
        governor  missed frames   share  charged Wh
        frames              306   25.5%        0.00  safe
        charger           1,200  100.0%        0.20  safe
        split               490   40.8%        0.07  safe

      Recommended: frames

      """
    expect run_command("compare study.json") == CommandResult { stdout }
  })
}
