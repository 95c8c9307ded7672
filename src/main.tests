// Runs the real main on a simulated machine. The tests here are about what all commands share.
// Those of each command are in commands/, and use these helpers.
import server/scenarios { CommandResult, run_command, start_command, write_file }
import ./fixtures { base_json, edited, tiny_study }

// Runs the scene on a machine whose one file, study.json, has this text.
pub fn with_study(text: Str, scene: fn()) {
  scenarios.run(main, autostart: false, files: [("study.json", Text(text))], scene)
}

pub fn tune_with(options: Str) -> CommandResult { run_command("tune study.json {options}") }

pub fn refusal(message: Str) -> CommandResult {
  CommandResult { exit_code: 2, stderr: "warmphone: {message}\n" }
}

pub fn trace_of(rows: [Str]) -> CommandResult {
  header = "second,case_c,hottest_c,allowance_watts,heat_watts,"
    + "computing_mhz,graphics_mhz,charging_mw,on_time,late,dropped"
  CommandResult { stdout: "{header}\n{rows.join("\n")}\n" }
}

test "a name can't send control characters to the terminal" with scenarios {
  tiny_json = study.format(tiny_study())
  with_study(edited(edited(tiny_json, `"cool"`, `"c\u001bl"`), `"rest"`, `"r\u001bt"`), () => {
    answered = run_command("compare study.json")
    expect answered.exit_code == 0 and not answered.stdout.contains("\u{1b}")
    named = run_command("compare study.json -s r\u{1b}t")
    expect named.stdout.contains("Overall (r") and not named.stdout.contains("\u{1b}")
    write_file("study.json", edited(tiny_json, `"hot"`, `"h\u001bt"`))
    warned = run_command("compare study.json -s rest")
    expect warned.stdout.contains("t is ruled out") and not warned.stdout.contains("\u{1b}")
  })
}

test "a wrong file or name exits with 2" with scenarios {
  with_study(study.format(tiny_study()), () => {
    expect run_command("trace x -g hot -s game") == refusal(`"x": no such file or folder`)
    expect run_command("trace study.json -g warm -s game")
      == refusal(`there's no governor named "warm", only hot, cool`)
    expect run_command("trace study.json -g hot -s nap").exit_code == 2
  })
}

test "a misspelled field exits with 2" with scenarios {
  with_study(edited(base_json, `"headroom_percent": 0`, `"max_wats": 3`), () => {
    expect run_command("compare study.json") == refusal(
      "governors.steady.max_wats: line 13: max_wats isn't allowed here. Did you mean max_watts?"
    )
  })
}

test "a reader that goes away ends the tool with 141" with scenarios {
  with_study(study.format(tiny_study()), () => {
    process = start_command("trace study.json -g hot -s game")
    process.close_output()
    expect process.wait_for_exit(1m) == 141
  })
}
