// What `tune` prints and recommends.
import server/scenarios { CommandResult }
import /src/fixtures { base_json, edited, short_study }
import /src/governor { Governor }
import /src/main { refusal, tune_with, with_study }
import /src/sharing { Weights }
import /src/study

test "tune recommends the best combination that's safe" with scenarios {
  with_study(base_json, () => {
    stdout = """
      Tuning steady, with a case limit of 39 °C, a margin of 0 °C and a minimum charge of 0 Wh
        try    zones[0].watts_per_c  zones[0].target_c  missed frames  share  charged Wh  peak case °C
        given                   0.3                 37          1,301  36.1%        0.10          36.5  passes
        1                       0.1                 39          1,530  42.5%        0.10          36.4  passes
        2                       0.1                 41          1,492  41.4%        0.12          36.6  passes
        3                       0.2                 39          1,157  32.1%        0.04          36.7  passes
        4                       0.2                 41          1,064  29.6%        0.10          38.6  passes
        5                       0.3                 39          1,070  29.7%        0.10          37.5  passes
        6                       0.3                 41            778  21.6%        0.11          38.7  passes
        7                         1                 39            572  15.9%        0.18          38.6  passes
        8                         1                 41            340   9.4%        0.26          39.8  fails 1 of 2 runs; too hot in game, cover

      Recommended: zones[0].watts_per_c=1 zones[0].target_c=39

      """
    expect tune_with(
      "-g steady --vary zones[0].watts_per_c=0.1:0.3:0.1,1 --vary zones[0].target_c=39,41.0"
    ) == CommandResult { stdout }
  })
}

test "tune skips a combination that can't release" with scenarios {
  with_study(base_json, () => {
    stdout = """
      Tuning burst, with a case limit of 39 °C, a margin of 0 °C and a minimum charge of 0 Wh
        try    zones[0].trip_c  zones[0].release_c  missed frames  share  charged Wh  peak case °C
        given               36                  33          1,902  52.8%        0.28          36.8  passes
        1                   36                  35          1,617  44.9%        0.33          36.8  passes
        2                   36                37.5              -      -           -             -  skipped
        3                 37.5                  35          1,457  40.5%        0.36          38.2  passes
        4                 37.5                37.5              -      -           -             -  skipped
        5                   39                  35          1,205  33.5%        0.40          39.6  fails 2 of 2 runs; too hot in game, cover
        6                   39                37.5          1,036  28.8%        0.43          39.6  fails 2 of 2 runs; too hot in game, cover

      Recommended: zones[0].trip_c=37.5 zones[0].release_c=35

      """
    expect tune_with("-g burst --vary zones[0].trip_c=36:40:1.5 --vary zones[0].release_c=35,37.5")
      == CommandResult { stdout }
  })
}

test "tune varies a weight, and a setting that the study leaves out" with scenarios {
  weights = Weights { computing: 3, graphics: 2, charging: 1 }
  var studied = short_study(seconds: 40)
  studied.governors["split"] = Governor {
    ..studied.governor("steady"),
    sharing: :weighted(weights),
  }

  with_study(study.format(studied), () => {
    stdout = """
      Tuning split, with a case limit of 39 °C, a margin of 0 °C and a minimum charge of 0 Wh
        try    sharing.charging  zones[0].watts_per_c_second  missed frames  share  charged Wh  peak case °C
        given                 1                            0          1,210  50.4%        0.16          35.7  passes
        1                     1                         0.01            699  29.1%        0.17          38.3  passes
        2                     1                         0.05            331  13.8%        0.17          40.3  fails 1 of 2 runs; too hot in game, cover
        3                     9                         0.01          1,469  61.2%        0.40          38.1  passes
        4                     9                         0.05            951  39.6%        0.40          40.7  fails 1 of 2 runs; too hot in game, cover

      Recommended: sharing.charging=1 zones[0].watts_per_c_second=0.01

      """
    expect tune_with(
      "-g split --vary sharing.charging=1,9 --vary zones[0].watts_per_c_second=0.01,0.05"
    ) == CommandResult { stdout }
  })
}

test "a tie goes to the governor as given" with scenarios {
  with_study(base_json, () => {
    stdout = """
      Tuning steady, with a case limit of 39 °C, a margin of 0 °C and a minimum charge of 0 Wh
        try    max_watts  period_ms  missed frames   share  charged Wh  peak case °C
        given          -        100          1,301   36.1%        0.10          36.5  passes
        1              9        100          1,301   36.1%        0.10          36.5  passes
        2              1        100          3,600  100.0%        0.00          29.2  passes

      Recommended: steady as given

      """
    expect tune_with("-g steady --vary max_watts=9,1 --vary period_ms=100")
      == CommandResult { stdout }
  })
}

test "a wrong governor, setting or value for tune exits with 2" with scenarios {
  with_study(base_json, () => {
    expect tune_with("-g burst --vary period_ms=100:200:25")
      == refusal("--vary period_ms=125: must be a multiple of 10")
    expect tune_with("-g burst --vary zones[0].target_c=36,37") == refusal(
      `the governor has no setting named "zones[0].target_c", only period_ms, max_watts, `
        + "headroom_percent, zones[0].trip_c, zones[0].release_c, zones[0].throttled_watts"
    )

    expect tune_with("-g brust --vary max_watts=1")
      == refusal(`there's no governor named "brust", only steady, burst`)
    bare = tune_with("-g burst")
    expect bare.exit_code == 2 and bare.stdout == "" and bare.stderr.contains("--vary is needed")
  })
}

test "the name of the governor that's tuned can't send control characters either" with scenarios {
  with_study(edited(base_json, "steady", `s\u001by`), () => {
    answered = tune_with("-g s\u{1b}y --vary period_ms=100")
    expect answered.stdout.ends_with("y as given\n") and not answered.stdout.contains("\u{1b}")
  })
}

test "a try has to keep the margin and charge enough" with scenarios {
  with_study(base_json, () => {
    stdout = """
      Tuning steady, with a case limit of 39 °C, a margin of 0.5 °C and a minimum charge of 0.12 Wh
        try    zones[0].target_c  missed frames  share  charged Wh  peak case °C
        given                 37          1,301  36.1%        0.10          36.5  too little charge
        1                     38          1,100  30.6%        0.06          36.6  too little charge
        2                     39          1,070  29.7%        0.10          37.5  too little charge
        3                     40          1,002  27.8%        0.16          38.4  passes
        4                     41            778  21.6%        0.11          38.7  inside the margin
        5                     42            624  17.3%        0.09          38.5  too little charge
        6                     43            594  16.5%        0.14          38.6  inside the margin
        7                     44            534  14.8%        0.18          39.5  fails 1 of 2 runs; too hot in game, cover

      Recommended: zones[0].target_c=40

      """
    expect tune_with("-g steady --vary zones[0].target_c=38:44:1 --margin 0.5 --charge 0.12")
      == CommandResult { stdout }
  })
}

test "if no try passes, tune exits with 1" with scenarios {
  with_study(base_json, () => {
    stdout = """
      Tuning burst, with a case limit of 39 °C, a margin of 2.5 °C and a minimum charge of 0 Wh
        try    zones[0].trip_c  missed frames  share  charged Wh  peak case °C
        given               36          1,902  52.8%        0.28          36.8  inside the margin
        1                 37.5          1,684  46.8%        0.32          38.1  inside the margin
        2                   39          1,567  43.5%        0.34          39.6  fails 2 of 2 runs; too hot in game, cover

      No try can be recommended.

      """
    expect tune_with("-g burst --vary zones[0].trip_c=37.5,39 --margin 2.5")
      == CommandResult { exit_code: 1, stdout }
  })
}

test "a margin or a charge that's negative or unreadable is refused" with scenarios {
  option = each("--margin", "--charge")
  with_study(base_json, () => {
    expect tune_with("-g burst --vary max_watts=1 {option} -0.001")
      == refusal("{option}: can't be negative")
    expect tune_with("-g burst --vary max_watts=1 {option} NaN")
      == refusal("{option}: must be a plain decimal number")
  })
}

test "tune refuses 10,001 combinations, though all of them would be skipped" with scenarios {
  with_study(base_json, () => {
    expect tune_with("-g burst --vary zones[0].release_c=40:112:1 --vary max_watts=1:137:1")
      == refusal("--vary max_watts: makes more than 10,000 combinations")
  })
}
