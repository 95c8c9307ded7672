// What `tune --save` writes, and what it leaves alone.
import file_details
import sim
import server/scenarios {
  CommandResult, read_file, remove_file, run_command, start_command, write_file,
}
import /src/fixtures { base_json, base_study, edited, short_study }
import /src/main { tune_with, with_study }
import /src/study

const tune_burst = "-g burst --vary zones[0].trip_c=36:40:1.5 --vary zones[0].release_c=35,37.5"

const study_changed = "warmphone: the study changed after it was read, so nothing was saved\n"

fn link_to_study(path: Path) {
  with FileControl = scenarios.SceneFileControl {} { file_details.make_symlink("study.json", path) }
}

// What became of a change that someone made to the study during a tuning.
type Fate =
  | read_by_tune  // It came first, so `tune` went by it.
  | kept          // `tune` printed its results, and said that it didn't save.
  | undone        // The new study was written already, and only had to be renamed.
  | made_after    // `tune` had already saved.

// Just before one of the command's file operations, replaces the study with `changed`, which has a
// limit of 38 °C, or else removes it. Returns none if the command has fewer operations than that.
fn fate_of_change(command: Str, original: Str, changed: Text?, operation: Int) -> Fate? {
  write_file("study.json", original)
  (answered, found) = sim.pause_at_file_operation(
    operation,
    1m,
    () => run_command(command),
    _ => {
      had_saved = read_file("study.json") != Text(original)
      had_drafted = scenarios.count_files_containing("burst-tuned") > 0
      if changed is some(text) { write_file("study.json", text) } else { remove_file("study.json") }
      (had_saved, had_drafted)
    },
  )

  (had_saved, had_drafted) = try found
  left = read_file("study.json")
  if had_saved {
    expect answered.exit_code == 0 and left == changed
    return :made_after
  }

  if answered.exit_code == 3 {
    expect answered.stdout.contains("\nRecommended: ") and answered.stderr == study_changed
    expect left == changed
    return :kept
  }

  if changed is none and answered.exit_code == 2 and left is none { return :read_by_tune }
  expect answered.exit_code == 0
  if answered.stdout.contains("a case limit of 38 °C") {
    expect study.parse(left else "").handset.case_limit_c == 38.0
    return :read_by_tune
  }

  expect had_drafted
  :undone
}

test "the saved study has the winner as its last governor" with scenarios {
  file = each("tuned.json", "study.json", "older.json")
  with_study(base_json, () => {
    write_file("older.json", "something else")
    unsaved = tune_with(tune_burst)
    expect tune_with("{tune_burst} --save {file}") == unsaved
    stdout = """
      game, open air
        governor     on time  late  dropped  charged Wh  swings  ripple °C  peak case °C
        steady         1,176   624        0        0.07       0        0.0          34.4
        burst          1,018   434      348        0.17       3        3.9          36.5
        burst-tuned    1,244   309      247        0.21       3        3.5          37.9

      game, cover
        governor     on time  late  dropped  charged Wh  swings  ripple °C  peak case °C
        steady         1,123   677        0        0.02       0        0.0          36.5
        burst            680   622      498        0.11       2        3.9          36.8
        burst-tuned      899   500      401        0.15       3        3.4          38.2

      Overall, with a case limit of 39 °C
        governor     missed frames  share  charged Wh
        steady               1,301  36.1%        0.10  safe
        burst                1,902  52.8%        0.28  safe
        burst-tuned          1,457  40.5%        0.36  safe

      Recommended: steady

      """
    expect run_command("compare {file}") == CommandResult { stdout }
    if file != "study.json" { expect read_file("study.json") == Text(base_json) }
  })
}

test "a study that nobody changed is saved over, by another path" with scenarios {
  with_study(base_json, () => {
    tuned = """
      Tuning steady, with a case limit of 39 °C, a margin of 0 °C and a minimum charge of 0 Wh
        try    zones[0].target_c  missed frames  share  charged Wh  peak case °C
        given                 37          1,301  36.1%        0.10          36.5  passes
        1                     39          1,070  29.7%        0.10          37.5  passes
        2                     41            778  21.6%        0.11          38.7  passes

      Recommended: zones[0].target_c=41

      """
    expect tune_with("-g steady --vary zones[0].target_c=39,41 --save ./study.json")
      == CommandResult { stdout: tuned }
    compared = """
      game, open air
        governor      on time  late  dropped  charged Wh  swings  ripple °C  peak case °C
        steady          1,176   624        0        0.07       0        0.0          34.4
        burst           1,018   434      348        0.17       3        3.9          36.5
        steady-tuned    1,566   234        0        0.03       0        0.0          35.0

      game, cover
        governor      on time  late  dropped  charged Wh  swings  ripple °C  peak case °C
        steady          1,123   677        0        0.02       0        0.0          36.5
        burst             680   622      498        0.11       2        3.9          36.8
        steady-tuned    1,256   544        0        0.08       0        0.0          38.7

      Overall, with a case limit of 39 °C
        governor      missed frames  share  charged Wh
        steady                1,301  36.1%        0.10  safe
        burst                 1,902  52.8%        0.28  safe
        steady-tuned            778  21.6%        0.11  safe

      Recommended: steady-tuned

      """
    expect run_command("compare study.json") == CommandResult { stdout: compared }
  })
}

test "an older governor of the winner's name is left out, and the given one can be saved"
    with scenarios {
  before = base_study()
  with_study(edited(base_json, `"steady":`, `"burst-tuned": {}, "steady":`), () => {
    expect tune_with("-g burst --vary period_ms=100 --save study.json").exit_code == 0
    after = study.parse(read_file("study.json") else "")
    expect after.governors.keys() == ["steady", "burst", "burst-tuned"]
    expect after.governors.values() == before.governors.values() + [before.governor("burst")]
  })
}

test "with no winner or a refusal, nothing is saved" with scenarios {
  (option, exit_code) = each(("--margin 9", 1), ("--charge 9", 1), ("--vary period_ms=5", 2))
  with_study(base_json, () => {
    for file in ["study.json", "new.json"] {
      expect Int(tune_with("{tune_burst} {option} --save {file}").exit_code) == exit_code
    }

    expect read_file("study.json") == Text(base_json) and read_file("new.json") is none
  })
}

test "if the disk is full, the study stays as it was, and the results are still printed"
    with scenarios {
  with_study(base_json, () => {
    stdout = tune_with(tune_burst).stdout
    scenarios.main_host().edit_disk(disk => disk.free_bytes = 100)
    stderr = "warmphone: the study wasn't saved: \"study.json\": the disk is full\n"
    expect tune_with("{tune_burst} --save study.json")
      == CommandResult { exit_code: 3, stdout, stderr }
    expect read_file("study.json") == Text(base_json)
  })
}

test "the winner is saved even if the reader goes away" with scenarios {
  with_study(base_json, () => {
    process = start_command("tune study.json {tune_burst} --save tuned.json")
    process.close_output()
    expect process.wait_for_exit(1m) == 141 and read_file("tuned.json") is not none
  })
}

test "a study that's saved over itself survives a crash or a failing disk" with scenarios {
  with_study(study.format(short_study(seconds: 1)), () => {
    scenarios.check_all_or_nothing("tune study.json -g burst --vary max_watts=1 --save study.json")
  })
}

test "two runs that save to one file at once leave one of their studies, whole" with scenarios {
  with_study(study.format(short_study(seconds: 1)), () => {
    scenarios.check_concurrent(
      "tune study.json -g burst --vary max_watts=1 --save tuned.json",
      "tune study.json -g steady --vary max_watts=1 --save tuned.json",
    )
  })
}

test "of two tunings that read the same study, one saves and the other says that it didn't"
    with scenarios {
  with_study(base_json, () => {
    names = ["burst", "steady"]
    commands = names.map(name => "tune study.json -g {name} --vary max_watts=3,4")
    unsaved = commands.map(command => run_command(command).stdout)
    running = commands.map(command => start_command("{command} --save study.json"))
    exit_codes = running.map(process => process.wait_for_exit(1m) else -1)
    expect exit_codes.sorted() == [0, 3]
    expect running.map(process => process.stdout()) == unsaved

    (saver, other) = if exit_codes[0] == 0 { (0, 1) } else { (1, 0) }
    expect running[other].stderr() == study_changed
    expect study.parse(read_file("study.json") else "").governors.keys()
      == ["steady", "burst", "{names[saver]}-tuned"]
  })
}

test "at whatever moment the study is changed or removed, only the save's last instant undoes that"
    with scenarios {
  (read_path, saved_path) = each(
    ("study.json", "study.json"),
    ("study.json", "./study.json"),
    ("study.json", "link.json"),
    ("link.json", "study.json"),
  )

  original = study.format(short_study(seconds: 1))
  var lowered = short_study(seconds: 1)
  lowered.handset.case_limit_c = 38.0
  changed = each(some(study.format(lowered)), none)
  with_study(original, () => {
    link_to_study("link.json")
    command = "tune {read_path} -g burst --vary max_watts=1 --save {saved_path}"
    var fates = List<Fate>()
    while fate_of_change(command, original, changed, fates.size + 1) is some(fate) {
      fates.push(fate)
    }

    fates.dedup()
    expect fates == [:read_by_tune, :kept, :undone, :made_after]
  })
}

test "two tunings that save over one study, however they overlap, lose neither winner unsaid"
    with scenarios {
  saved_path = each("study.json", "link.json")
  with_study(study.format(short_study(seconds: 1)), () => {
    link_to_study("link.json")
    scenarios.check_concurrent(
      "tune study.json -g burst --vary max_watts=1 --save {saved_path}",
      "tune study.json -g steady --vary max_watts=1 --save study.json",
      busy: ["the study changed"],
    )
  })
}
