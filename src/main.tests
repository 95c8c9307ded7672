// These tests run the real main on a simulated machine.
import file_details
import sim
import server/scenarios {
  CommandResult, read_file, remove_file, run_command, start_command, write_file,
}
import ./fixtures { base_json, edited, tiny_study }

// Runs the scene on a machine whose one file, study.json, has this text.
pub fn with_study(text: Str, scene: fn()) {
  scenarios.run(main, autostart: false, files: [("study.json", Text(text))], scene)
}

pub fn refusal(message: Str) -> CommandResult {
  CommandResult { exit_code: 2, stderr: "warmphone: {message}\n" }
}

pub fn trace_of(rows: [Str]) -> CommandResult {
  header = "second,case_c,hottest_c,allowance_watts,heat_watts,"
    + "computing_mhz,graphics_mhz,charging_mw,on_time,late,dropped"
  CommandResult { stdout: "{header}\n{rows.join("\n")}\n" }
}

test "a name can't send control characters to the terminal" with scenarios {
  tiny_json = study.format(tiny_study())
  with_study(edited(edited(tiny_json, `"cool"`, `"c\u001bl"`), `"rest"`, `"r\u001bt"`), () => {
    answered = run_command("compare study.json")
    expect answered.exit_code == 0 and not answered.stdout.contains("\u{1b}")
    named = run_command("compare study.json -s r\u{1b}t")
    expect named.stdout.contains("Overall (r") and not named.stdout.contains("\u{1b}")
    write_file("study.json", edited(tiny_json, `"hot"`, `"h\u001bt"`))
    warned = run_command("compare study.json -s rest")
    expect warned.stdout.contains("t is ruled out") and not warned.stdout.contains("\u{1b}")
  })
}

test "a wrong file or name exits with 2" with scenarios {
  with_study(study.format(tiny_study()), () => {
    expect run_command("trace x -g hot -s game") == refusal(`"x": no such file or folder`)
    expect run_command("trace study.json -g warm -s game")
      == refusal(`there's no governor named "warm", only hot, cool`)
    expect run_command("trace study.json -g hot -s nap").exit_code == 2
  })
}

test "a reader that goes away ends the tool with 141" with scenarios {
  with_study(study.format(tiny_study()), () => {
    process = start_command("trace study.json -g hot -s game")
    process.close_output()
    expect process.wait_for_exit(1m) == 141
  })
}

fn tune_with(options: Str) -> CommandResult { run_command("tune study.json {options}") }

test "tune recommends the best combination that's safe" with scenarios {
  with_study(base_json, () => {
    stdout = """
      Tuning steady, with a case limit of 39 °C, a margin of 0 °C and a minimum charge of 0 Wh
        try    zones[0].watts_per_c  zones[0].target_c  missed frames  share  charged Wh  peak case °C
        given                   0.3                 37          1,301  36.1%        0.10          36.5  passes
        1                       0.1                 39          1,530  42.5%        0.10          36.4  passes
        2                       0.1                 41          1,492  41.4%        0.12          36.6  passes
        3                       0.2                 39          1,157  32.1%        0.04          36.7  passes
        4                       0.2                 41          1,064  29.6%        0.10          38.6  passes
        5                       0.3                 39          1,070  29.7%        0.10          37.5  passes
        6                       0.3                 41            778  21.6%        0.11          38.7  passes
        7                         1                 39            572  15.9%        0.18          38.6  passes
        8                         1                 41            340   9.4%        0.26          39.8  fails 1 of 2 runs; too hot in game, cover

      Recommended: zones[0].watts_per_c=1 zones[0].target_c=39

      """
    expect tune_with(
      "-g steady --vary zones[0].watts_per_c=0.1:0.3:0.1,1 --vary zones[0].target_c=39,41.0"
    ) == CommandResult { stdout }
  })
}

test "tune skips a combination that can't release" with scenarios {
  with_study(base_json, () => {
    stdout = """
      Tuning burst, with a case limit of 39 °C, a margin of 0 °C and a minimum charge of 0 Wh
        try    zones[0].trip_c  zones[0].release_c  missed frames  share  charged Wh  peak case °C
        given               36                  33          1,902  52.8%        0.28          36.8  passes
        1                   36                  35          1,617  44.9%        0.33          36.8  passes
        2                   36                37.5              -      -           -             -  skipped
        3                 37.5                  35          1,457  40.5%        0.36          38.2  passes
        4                 37.5                37.5              -      -           -             -  skipped
        5                   39                  35          1,205  33.5%        0.40          39.6  fails 2 of 2 runs; too hot in game, cover
        6                   39                37.5          1,036  28.8%        0.43          39.6  fails 2 of 2 runs; too hot in game, cover

      Recommended: zones[0].trip_c=37.5 zones[0].release_c=35

      """
    expect tune_with("-g burst --vary zones[0].trip_c=36:40:1.5 --vary zones[0].release_c=35,37.5")
      == CommandResult { stdout }
  })
}

test "a tie goes to the governor as given" with scenarios {
  with_study(base_json, () => {
    stdout = """
      Tuning steady, with a case limit of 39 °C, a margin of 0 °C and a minimum charge of 0 Wh
        try    max_watts  period_ms  missed frames   share  charged Wh  peak case °C
        given          -        100          1,301   36.1%        0.10          36.5  passes
        1              9        100          1,301   36.1%        0.10          36.5  passes
        2              1        100          3,600  100.0%        0.00          29.2  passes

      Recommended: steady as given

      """
    expect tune_with("-g steady --vary max_watts=9,1 --vary period_ms=100")
      == CommandResult { stdout }
  })
}

test "a wrong governor, setting or value for tune exits with 2" with scenarios {
  with_study(base_json, () => {
    expect tune_with("-g burst --vary period_ms=100:200:25")
      == refusal("--vary period_ms=125: must be a multiple of 10")
    expect tune_with("-g burst --vary zones[0].target_c=36,37") == refusal(
      `the governor has no setting named "zones[0].target_c", only period_ms, max_watts, `
        + "headroom_percent, zones[0].trip_c, zones[0].release_c, zones[0].throttled_watts"
    )

    expect tune_with("-g brust --vary max_watts=1")
      == refusal(`there's no governor named "brust", only steady, burst`)
    bare = tune_with("-g burst")
    expect bare.exit_code == 2 and bare.stdout == "" and bare.stderr.contains("--vary is needed")
  })
}

test "the name of the governor that's tuned can't send control characters either" with scenarios {
  with_study(base_json, () => {
    write_file("study.json", base_json.replace("steady", `s\u001by`))
    answered = tune_with("-g s\u{1b}y --vary period_ms=100")
    expect answered.stdout.ends_with("y as given\n") and not answered.stdout.contains("\u{1b}")
  })
}

test "a try has to keep the margin and charge enough" with scenarios {
  with_study(base_json, () => {
    stdout = """
      Tuning steady, with a case limit of 39 °C, a margin of 0.5 °C and a minimum charge of 0.12 Wh
        try    zones[0].target_c  missed frames  share  charged Wh  peak case °C
        given                 37          1,301  36.1%        0.10          36.5  too little charge
        1                     38          1,100  30.6%        0.06          36.6  too little charge
        2                     39          1,070  29.7%        0.10          37.5  too little charge
        3                     40          1,002  27.8%        0.16          38.4  passes
        4                     41            778  21.6%        0.11          38.7  inside the margin
        5                     42            624  17.3%        0.09          38.5  too little charge
        6                     43            594  16.5%        0.14          38.6  inside the margin
        7                     44            534  14.8%        0.18          39.5  fails 1 of 2 runs; too hot in game, cover

      Recommended: zones[0].target_c=40

      """
    expect tune_with("-g steady --vary zones[0].target_c=38:44:1 --margin 0.5 --charge 0.12")
      == CommandResult { stdout }
  })
}

test "if no try passes, tune exits with 1" with scenarios {
  with_study(base_json, () => {
    stdout = """
      Tuning burst, with a case limit of 39 °C, a margin of 2.5 °C and a minimum charge of 0 Wh
        try    zones[0].trip_c  missed frames  share  charged Wh  peak case °C
        given               36          1,902  52.8%        0.28          36.8  inside the margin
        1                 37.5          1,684  46.8%        0.32          38.1  inside the margin
        2                   39          1,567  43.5%        0.34          39.6  fails 2 of 2 runs; too hot in game, cover

      No try can be recommended.

      """
    expect tune_with("-g burst --vary zones[0].trip_c=37.5,39 --margin 2.5")
      == CommandResult { exit_code: 1, stdout }
  })
}

test "a margin or a charge that's negative or unreadable is refused" with scenarios {
  option = each("--margin", "--charge")
  with_study(base_json, () => {
    expect tune_with("-g burst --vary max_watts=1 {option} -0.001")
      == refusal("{option}: can't be negative")
    expect tune_with("-g burst --vary max_watts=1 {option} NaN")
      == refusal("{option}: must be a plain decimal number")
  })
}

const tune_burst = "-g burst --vary zones[0].trip_c=36:40:1.5 --vary zones[0].release_c=35,37.5"

test "the saved study has the winner as its last governor" with scenarios {
  file = each("tuned.json", "study.json", "older.json")
  with_study(base_json, () => {
    write_file("older.json", "something else")
    unsaved = tune_with(tune_burst)
    expect tune_with("{tune_burst} --save {file}") == unsaved
    stdout = """
      game, open air
        governor     on time  late  dropped  charged Wh  swings  ripple °C  peak case °C
        steady         1,176   624        0        0.07       0        0.0          34.4
        burst          1,018   434      348        0.17       3        3.9          36.5
        burst-tuned    1,244   309      247        0.21       3        3.5          37.9

      game, cover
        governor     on time  late  dropped  charged Wh  swings  ripple °C  peak case °C
        steady         1,123   677        0        0.02       0        0.0          36.5
        burst            680   622      498        0.11       2        3.9          36.8
        burst-tuned      899   500      401        0.15       3        3.4          38.2

      Overall, with a case limit of 39 °C
        governor     missed frames  share  charged Wh
        steady               1,301  36.1%        0.10  safe
        burst                1,902  52.8%        0.28  safe
        burst-tuned          1,457  40.5%        0.36  safe

      Recommended: steady

      """
    expect run_command("compare {file}") == CommandResult { stdout }
    if file != "study.json" { expect read_file("study.json") == Text(base_json) }
  })
}

test "an older governor of the winner's name is left out, and the given one can be saved"
    with scenarios {
  with_study(base_json, () => {
    before = study.parse(base_json)
    write_file("study.json", base_json.replace(`"steady":`, `"burst-tuned": {}, "steady":`))
    expect tune_with("-g burst --vary period_ms=100 --save study.json").exit_code == 0
    after = study.parse(read_file("study.json") else "")
    expect after.governors.keys() == ["steady", "burst", "burst-tuned"]
    expect after.governors.values() == before.governors.values() + [before.governor("burst")]
  })
}

test "with no winner or a refusal, nothing is saved" with scenarios {
  (option, exit_code) = each(("--margin 9", 1), ("--charge 9", 1), ("--vary period_ms=5", 2))
  with_study(base_json, () => {
    for file in ["study.json", "new.json"] {
      expect Int(tune_with("{tune_burst} {option} --save {file}").exit_code) == exit_code
    }

    expect read_file("study.json") == Text(base_json) and read_file("new.json") is none
  })
}

test "if the disk is full, the study stays as it was, and the results are still printed"
    with scenarios {
  with_study(base_json, () => {
    stdout = tune_with(tune_burst).stdout
    scenarios.main_host().edit_disk(disk => disk.free_bytes = 100)
    stderr = "warmphone: the study wasn't saved: \"study.json\": the disk is full\n"
    expect tune_with("{tune_burst} --save study.json")
      == CommandResult { exit_code: 3, stdout, stderr }
    expect read_file("study.json") == Text(base_json)
  })
}

test "the winner is saved even if the reader goes away" with scenarios {
  with_study(base_json, () => {
    process = start_command("tune study.json {tune_burst} --save tuned.json")
    process.close_output()
    expect process.wait_for_exit(1m) == 141 and read_file("tuned.json") is not none
  })
}

test "a study that's saved over itself survives a crash or a failing disk" with scenarios {
  with_study(base_json, () => {
    write_file("study.json", base_json.replace(`"seconds": 60`, `"seconds": 1`))
    scenarios.check_all_or_nothing("tune study.json -g burst --vary max_watts=1 --save study.json")
  })
}

test "two runs that save to one file at once leave one of their studies, whole" with scenarios {
  with_study(base_json, () => {
    write_file("study.json", base_json.replace(`"seconds": 60`, `"seconds": 1`))
    scenarios.check_concurrent(
      "tune study.json -g burst --vary max_watts=1 --save tuned.json",
      "tune study.json -g steady --vary max_watts=1 --save tuned.json",
    )
  })
}

const study_changed = "warmphone: the study changed after it was read, so nothing was saved\n"

test "of two tunings that read the same study, one saves and the other says that it didn't"
    with scenarios {
  with_study(base_json, () => {
    names = ["burst", "steady"]
    commands = names.map(name => "tune study.json -g {name} --vary max_watts=3,4")
    unsaved = commands.map(command => run_command(command).stdout)
    running = commands.map(command => start_command("{command} --save study.json"))
    exit_codes = running.map(process => process.wait_for_exit(1m) else -1)
    expect exit_codes.sorted() == [0, 3]
    expect running.map(process => process.stdout()) == unsaved

    (saver, other) = if exit_codes[0] == 0 { (0, 1) } else { (1, 0) }
    expect running[other].stderr() == study_changed
    expect study.parse(read_file("study.json") else "").governors.keys()
      == ["steady", "burst", "{names[saver]}-tuned"]
  })
}

// What became of a change that someone made to the study during a tuning.
type Fate =
  | read_by_tune  // It came first, so `tune` went by it.
  | kept          // `tune` printed its results, and said that it didn't save.
  | undone        // The new study was written already, and only had to be renamed.
  | made_after    // `tune` had already saved.

// Just before one of the command's file operations, replaces the study with `changed`, which has a
// limit of 38 °C, or else removes it. Returns none if the command has fewer operations than that.
fn fate_of_change(command: Str, original: Str, changed: Text?, operation: Int) -> Fate? {
  write_file("study.json", original)
  (answered, found) = sim.pause_at_file_operation(
    operation,
    1m,
    () => run_command(command),
    _ => {
      had_saved = read_file("study.json") != Text(original)
      had_drafted = scenarios.count_files_containing("burst-tuned") > 0
      if changed is some(text) { write_file("study.json", text) } else { remove_file("study.json") }
      (had_saved, had_drafted)
    },
  )

  (had_saved, had_drafted) = try found
  left = read_file("study.json")
  if had_saved {
    expect answered.exit_code == 0 and left == changed
    return :made_after
  }

  if answered.exit_code == 3 {
    expect answered.stdout.contains("\nRecommended: ") and answered.stderr == study_changed
    expect left == changed
    return :kept
  }

  if changed is none and answered.exit_code == 2 and left is none { return :read_by_tune }
  expect answered.exit_code == 0
  if answered.stdout.contains("a case limit of 38 °C") {
    expect study.parse(left else "").handset.case_limit_c == 38.0
    return :read_by_tune
  }

  expect had_drafted
  :undone
}

test "at whatever moment the study is changed or removed, only the save's last instant undoes that"
    with scenarios {
  (read_path, saved_path) = each(
    ("study.json", "study.json"),
    ("study.json", "./study.json"),
    ("study.json", "link.json"),
    ("link.json", "study.json"),
  )

  original = base_json.replace(`"seconds": 60`, `"seconds": 1`)
  lowered = original.replace(`"case_limit_c": 39`, `"case_limit_c": 38`)
  changed = each(some(lowered), none)
  with_study(base_json, () => {
    link_to_study("link.json")
    command = "tune {read_path} -g burst --vary max_watts=1 --save {saved_path}"
    var fates = List<Fate>()
    while fate_of_change(command, original, changed, fates.size + 1) is some(fate) {
      fates.push(fate)
    }

    fates.dedup()
    expect fates == [:read_by_tune, :kept, :undone, :made_after]
  })
}

fn link_to_study(path: Path) {
  with FileControl = scenarios.SceneFileControl {} { file_details.make_symlink("study.json", path) }
}

test "two tunings that save over one study, however they overlap, lose neither winner unsaid"
    with scenarios {
  saved_path = each("study.json", "link.json")
  with_study(base_json, () => {
    write_file("study.json", base_json.replace(`"seconds": 60`, `"seconds": 1`))
    link_to_study("link.json")
    scenarios.check_concurrent(
      "tune study.json -g burst --vary max_watts=1 --save {saved_path}",
      "tune study.json -g steady --vary max_watts=1 --save study.json",
      busy: ["the study changed"],
    )
  })
}

test "a study that nobody changed is saved over, by another path" with scenarios {
  with_study(base_json, () => {
    tuned = """
      Tuning steady, with a case limit of 39 °C, a margin of 0 °C and a minimum charge of 0 Wh
        try    zones[0].target_c  missed frames  share  charged Wh  peak case °C
        given                 37          1,301  36.1%        0.10          36.5  passes
        1                     39          1,070  29.7%        0.10          37.5  passes
        2                     41            778  21.6%        0.11          38.7  passes

      Recommended: zones[0].target_c=41

      """
    expect tune_with("-g steady --vary zones[0].target_c=39,41 --save ./study.json")
      == CommandResult { stdout: tuned }
    compared = """
      game, open air
        governor      on time  late  dropped  charged Wh  swings  ripple °C  peak case °C
        steady          1,176   624        0        0.07       0        0.0          34.4
        burst           1,018   434      348        0.17       3        3.9          36.5
        steady-tuned    1,566   234        0        0.03       0        0.0          35.0

      game, cover
        governor      on time  late  dropped  charged Wh  swings  ripple °C  peak case °C
        steady          1,123   677        0        0.02       0        0.0          36.5
        burst             680   622      498        0.11       2        3.9          36.8
        steady-tuned    1,256   544        0        0.08       0        0.0          38.7

      Overall, with a case limit of 39 °C
        governor      missed frames  share  charged Wh
        steady                1,301  36.1%        0.10  safe
        burst                 1,902  52.8%        0.28  safe
        steady-tuned            778  21.6%        0.11  safe

      Recommended: steady-tuned

      """
    expect run_command("compare study.json") == CommandResult { stdout: compared }
  })
}
