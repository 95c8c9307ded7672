// What `compare --scenario` prints, and whom it rules out.
import server/scenarios { CommandResult, run_command }
import /src/fixtures { base_study, leaky_study, steady_phase }
import /src/governor { Governor }
import /src/main { refusal, with_study }
import /src/scenario { Scenario }
import /src/study { Study }
import /src/workload { Phase }

// The base study, with three more scenarios.
fn four_scenarios() -> Study {
  var studied = base_study()
  studied.scenarios["camera"] = Scenario {
    air_c: 25.0,
    phases: [steady_phase(60, 22, 9, seconds: 8), Phase { seconds: 4 }],
  }

  studied.scenarios["reading"] = Scenario {
    air_c: 22.0,
    phases: [steady_phase(10, 10, 4, seconds: 20)],
    charge_watt_hours: 1,
  }

  studied.scenarios["pocket"] = Scenario { air_c: 28.0, phases: [Phase { seconds: 10 }] }
  studied
}

// The four scenarios, with these governors in this order. Besides the base study's there's
// "flat-out", which ties with "burst" in the camera and is too hot in the game.
fn contest_of(names: [Str]) -> Study {
  studied = four_scenarios().with_last_governor("flat-out", Governor {})
  Study { ..studied, governors: Map.of(names, name => (Text(name), copy studied.governor(name))) }
}

fn compare_with(options: Str) -> CommandResult { run_command("compare study.json {options}") }

const game_tables = """
  game, open air
    governor  on time  late  dropped  charged Wh  swings  ripple °C  peak case °C
    steady      1,176   624        0        0.07       0        0.0          34.4
    burst       1,018   434      348        0.17       3        3.9          36.5

  game, cover
    governor  on time  late  dropped  charged Wh  swings  ripple °C  peak case °C
    steady      1,123   677        0        0.02       0        0.0          36.5
    burst         680   622      498        0.11       2        3.9          36.8


  """

const camera_tables = """
  camera, open air
    governor  on time  late  dropped  charged Wh  swings  ripple °C  peak case °C
    steady        252   170       58        0.00       0        0.0          31.9
    burst         480     0        0        0.00       0        0.0          33.5

  camera, cover
    governor  on time  late  dropped  charged Wh  swings  ripple °C  peak case °C
    steady        258   165       57        0.00       0        0.0          32.0
    burst         480     0        0        0.00       0        0.0          33.5


  """

const reading_tables = """
  reading, open air
    governor  on time  late  dropped  charged Wh  swings  ripple °C  peak case °C
    steady        200     0        0        0.10       0        0.0          26.5
    burst         200     0        0        0.10       0        0.0          27.2

  reading, cover
    governor  on time  late  dropped  charged Wh  swings  ripple °C  peak case °C
    steady        200     0        0        0.10       0        0.0          27.3
    burst         200     0        0        0.10       0        0.0          28.1


  """

const pocket_tables = """
  pocket, open air
    governor  on time  late  dropped  charged Wh  swings  ripple °C  peak case °C
    steady          0     0        0        0.00       0        0.0          28.0
    burst           0     0        0        0.00       0        0.0          28.0

  pocket, cover
    governor  on time  late  dropped  charged Wh  swings  ripple °C  peak case °C
    steady          0     0        0        0.00       0        0.0          28.0
    burst           0     0        0        0.00       0        0.0          28.0


  """

const flat_out_ruled_out =
  "Over all scenarios, flat-out is ruled out: fails 2 of 8 runs; too hot in game, cover\n"

test "compare shows one named scenario, and recommends the governor that suits it" with scenarios {
  with_study(study.format(four_scenarios()), () => {
    stdout = camera_tables + """
      Overall (camera), with a case limit of 39 °C
        governor  missed frames  share  charged Wh
        steady              450  46.9%        0.00  safe
        burst                 0   0.0%        0.00  safe

      Recommended: burst

      """
    expect compare_with("--scenario camera") == CommandResult { stdout }
  })
}

test "named scenarios come in the study's order, and a repeated name counts once" with scenarios {
  with_study(study.format(four_scenarios()), () => {
    stdout = game_tables + reading_tables + """
      Overall (game, reading), with a case limit of 39 °C
        governor  missed frames  share  charged Wh
        steady            1,301  32.5%        0.29  safe
        burst             1,902  47.5%        0.48  safe

      Recommended: steady

      """
    expect compare_with("-s reading --scenario game -s reading") == CommandResult { stdout }
  })
}

test "a tie in the named scenario goes to the first governor" with scenarios {
  with_study(study.format(four_scenarios()), () => {
    stdout = reading_tables + """
      Overall (reading), with a case limit of 39 °C
        governor  missed frames  share  charged Wh
        steady                0   0.0%        0.20  safe
        burst                 0   0.0%        0.20  safe

      Recommended: steady

      """
    expect compare_with("-s reading") == CommandResult { stdout }
  })
}

test "a named scenario with no frames has no share" with scenarios {
  with_study(study.format(four_scenarios()), () => {
    stdout = pocket_tables + """
      Overall (pocket), with a case limit of 39 °C
        governor  missed frames  share  charged Wh
        steady                0      -        0.00  safe
        burst                 0      -        0.00  safe

      Recommended: steady

      """
    expect compare_with("-s pocket") == CommandResult { stdout }
  })
}

test "a governor's failures are counted among the named scenarios' runs" with scenarios {
  with_study(study.format(contest_of(["steady", "burst", "flat-out"])), () => {
    stdout = """
      game, open air
        governor  on time  late  dropped  charged Wh  swings  ripple °C  peak case °C
        steady      1,176   624        0        0.07       0        0.0          34.4
        burst       1,018   434      348        0.17       3        3.9          36.5
        flat-out    1,800     0        0        0.30       0        0.0          41.1  too hot

      game, cover
        governor  on time  late  dropped  charged Wh  swings  ripple °C  peak case °C
        steady      1,123   677        0        0.02       0        0.0          36.5
        burst         680   622      498        0.11       2        3.9          36.8
        flat-out    1,800     0        0        0.30       0        0.0          48.3  too hot

      Overall (game), with a case limit of 39 °C
        governor  missed frames  share  charged Wh
        steady            1,301  36.1%        0.10  safe
        burst             1,902  52.8%        0.28  safe
        flat-out              0   0.0%        0.60  fails 2 of 2 runs; too hot in game, cover

      Recommended: steady

      """
    expect compare_with("-s game") == CommandResult { stdout }
  })
}

test "with named scenarios and nothing to recommend, compare exits with 1" with scenarios {
  studied = contest_of(["flat-out"]).with_last_governor("capped", Governor { max_watts: 5 })
  with_study(study.format(studied), () => {
    stdout = """
      game, open air
        governor  on time  late  dropped  charged Wh  swings  ripple °C  peak case °C
        flat-out    1,800     0        0        0.30       0        0.0          41.1  too hot
        capped      1,800     0        0        0.10       0        0.0          37.9

      game, cover
        governor  on time  late  dropped  charged Wh  swings  ripple °C  peak case °C
        flat-out    1,800     0        0        0.30       0        0.0          48.3  too hot
        capped      1,800     0        0        0.10       0        0.0          43.6  too hot

      camera, open air
        governor  on time  late  dropped  charged Wh  swings  ripple °C  peak case °C
        flat-out      480     0        0        0.00       0        0.0          33.5
        capped        480     0        0        0.00       0        0.0          33.5

      camera, cover
        governor  on time  late  dropped  charged Wh  swings  ripple °C  peak case °C
        flat-out      480     0        0        0.00       0        0.0          33.5
        capped        480     0        0        0.00       0        0.0          33.5

      Overall (game, camera), with a case limit of 39 °C
        governor  missed frames  share  charged Wh
        flat-out              0   0.0%        0.60  fails 2 of 4 runs; too hot in game, cover
        capped                0   0.0%        0.20  fails 1 of 4 runs; too hot in game, cover

      No governor can be recommended.

      """
    expect compare_with("-s camera -s game") == CommandResult { exit_code: 1, stdout }
  })
}

test "naming every scenario is the same as naming none" with scenarios {
  with_study(study.format(four_scenarios()), () => {
    stdout = game_tables + camera_tables + reading_tables + pocket_tables + """
      Overall, with a case limit of 39 °C
        governor  missed frames  share  charged Wh
        steady            1,751  35.3%        0.29  safe
        burst             1,902  38.3%        0.48  safe

      Recommended: steady

      """
    expect compare_with("-s pocket -s reading -s camera -s game") == CommandResult { stdout }
    expect run_command("compare study.json") == CommandResult { stdout }
  })
}

test "compare refuses a scenario that the study doesn't have, as timeline does" with scenarios {
  with_study(study.format(four_scenarios()), () => {
    refused = refusal(`there's no scenario named "Camera", only game, camera, reading, pocket`)
    expect compare_with("-s game -s Camera") == refused
    expect compare_with("-s Camera -s game -s nap") == refused
    expect run_command("timeline study.json -s Camera") == refused
  })
}

test "the best in the named scenario is ruled out if it's too hot in another" with scenarios {
  with_study(study.format(contest_of(["steady", "flat-out"])), () => {
    answered = compare_with("-s camera")
    overall = """
      Overall (camera), with a case limit of 39 °C
        governor  missed frames  share  charged Wh
        steady              450  46.9%        0.00  safe
        flat-out              0   0.0%        0.00  safe


      """
    expect answered.exit_code == 0
    expect answered.stdout.ends_with("{overall}{flat_out_ruled_out}Recommended: steady\n")
  })
}

test "if every governor is too hot in some other scenario, compare exits with 1" with scenarios {
  with_study(study.format(contest_of(["flat-out"])), () => {
    answered = compare_with("-s camera")
    expect answered.exit_code == 1
    expect answered.stdout.ends_with("\n\n{flat_out_ruled_out}No governor can be recommended.\n")
  })
}

test "a governor that would have won a tie is said to be ruled out" with scenarios {
  with_study(study.format(contest_of(["flat-out", "burst"])), () => {
    expect compare_with("-s camera").stdout
      .ends_with("\n\n{flat_out_ruled_out}Recommended: burst\n")
  })
}

test "a governor that would have lost a tie is said to be ruled out too" with scenarios {
  with_study(study.format(contest_of(["burst", "flat-out"])), () => {
    expect compare_with("-s camera").stdout
      .ends_with("  safe\n\n{flat_out_ruled_out}Recommended: burst\n")
  })
}

test "all that look safe and aren't are ruled out in the study's order, wherever they rank"
    with scenarios {
  var studied = four_scenarios()
  studied.scenarios.retain((name, _) => name is "game" | "camera")
  studied.governors = Map.of_pairs([
    ("warm", Governor { max_watts: 3.4 }),
    ("steady", copy studied.governor("steady")),
    ("flat-out", Governor {}),
    ("burst", copy studied.governor("burst")),
    ("rash", Governor { max_watts: 4 }),
  ])

  with_study(study.format(studied), () => {
    stdout = """
      camera, open air
        governor  on time  late  dropped  charged Wh  swings  ripple °C  peak case °C
        warm            0   364      116        0.00       0        0.0          30.2
        steady        252   170       58        0.00       0        0.0          31.9
        flat-out      480     0        0        0.00       0        0.0          33.5
        burst         480     0        0        0.00       0        0.0          33.5
        rash            0   356      124        0.00       0        0.0          30.5

      camera, cover
        governor  on time  late  dropped  charged Wh  swings  ripple °C  peak case °C
        warm            0   364      116        0.00       0        0.0          30.2
        steady        258   165       57        0.00       0        0.0          32.0
        flat-out      480     0        0        0.00       0        0.0          33.5
        burst         480     0        0        0.00       0        0.0          33.5
        rash            0   356      124        0.00       0        0.0          30.6

      Overall (camera), with a case limit of 39 °C
        governor  missed frames   share  charged Wh
        warm                960  100.0%        0.00  safe
        steady              450   46.9%        0.00  safe
        flat-out              0    0.0%        0.00  safe
        burst                 0    0.0%        0.00  safe
        rash                960  100.0%        0.00  safe

      Over all scenarios, warm is ruled out: fails 1 of 4 runs; too hot in game, cover
      Over all scenarios, flat-out is ruled out: fails 2 of 4 runs; too hot in game, cover
      Over all scenarios, rash is ruled out: fails 1 of 4 runs; too hot in game, cover
      Recommended: burst

      """
    expect compare_with("-s camera") == CommandResult { stdout }
  })
}

test "a governor that shuts down in another scenario is ruled out" with scenarios {
  with_study(study.format(leaky_study()), () => {
    stdout = """
      menu, open air
        governor  on time  late  dropped  charged Wh  swings  ripple °C  peak case °C
        flat-out       60     0        0        0.00       0        0.0          21.0
        capped         60     0        0        0.00       0        0.0          20.6

      menu, cover
        governor  on time  late  dropped  charged Wh  swings  ripple °C  peak case °C
        flat-out       60     0        0        0.00       0        0.0          21.0
        capped         60     0        0        0.00       0        0.0          20.6

      Overall (menu), with a case limit of 44 °C
        governor  missed frames  share  charged Wh
        flat-out              0   0.0%        0.00  safe
        capped                0   0.0%        0.00  safe

      Over all scenarios, flat-out is ruled out: fails 2 of 4 runs; shut down in game, cover
      Recommended: capped

      """
    expect compare_with("-s menu") == CommandResult { stdout }
  })
}
