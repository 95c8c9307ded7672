// These tests run the real main on a simulated machine.
import server/scenarios { CommandResult, run_command, start_command, write_file }
import ./fixtures { tiny_study_json }

const tiny_report: Str = embed "../test/tiny.report"

fn with_tool(scene: fn()) {
  scenarios.run(main, autostart: false, files: [("tiny.json", tiny_study_json())], scene)
}

test "trace prints a row for each second" with scenarios {
  with_tool(() => {
    rows = run_command("trace tiny.json -g hot -s game").stdout.lines().map(row => Text(row))
    expect rows.size == 61
    expect rows[0].split(',').count() == 11

    // The case is near 30 + 2.27 W * 4 °C/W, and the chip's 1.77 W keep it about 3.5 °C above that.
    expect rows[60] == "60,39.05,42.51,6.000,2.270,200,100,0,10,0,0"

    // In the cover, it's on the way to 30 + 2.27 W * 5 °C/W.
    covered = run_command("trace tiny.json -g hot -s game --cover").stdout
    expect covered.lines()[60].starts_with("60,41.07,")
  })
}

test "a governor that's too hot only in the cover isn't recommended" with scenarios {
  with_tool(() => {
    expect run_command("compare tiny.json") == CommandResult { stdout: tiny_report }
  })
}

test "with a higher limit the faster governor wins, and with a lower one nobody does"
    with scenarios {
  with_tool(() => {
    write_file("high.json", tiny_study_json().replace(`"case_limit_c": 40`, `"case_limit_c": 42`))
    expect run_command("compare high.json").stdout.ends_with("\nRecommended: hot\n")
    write_file("low.json", tiny_study_json().replace(`"case_limit_c": 40`, `"case_limit_c": 31`))
    refused = run_command("compare low.json")
    expect refused.exit_code == 1
      and refused.stdout.ends_with("\nNo governor can be recommended.\n")
  })
}

test "the timeline shows the limit broken only in the cover" with scenarios {
  with_tool(() => {
    expect not run_command("timeline tiny.json -s game").stdout.contains("!!")
    covered = run_command("timeline tiny.json -s game --cover").stdout
    expect covered.starts_with("game, cover: 60 s") and covered.contains("█!!")
  })
}

test "a name can't send control characters to the terminal" with scenarios {
  with_tool(() => {
    write_file(
      "odd.json",
      tiny_study_json().replace("cool", `c\u001bl`).replace("rest", `r\u001bt`),
    )
    answered = run_command("compare odd.json")
    expect answered.exit_code == 0 and not answered.stdout.contains("\u{1b}")
  })
}

test "a wrong file or name exits with 2" with scenarios {
  with_tool(() => {
    expect run_command("trace x -g hot -s game")
      == CommandResult { exit_code: 2, stderr: "warmphone: \"x\": no such file or folder\n" }
    expect run_command("trace tiny.json -g warm -s game") == CommandResult {
      exit_code: 2,
      stderr: "warmphone: there's no governor named \"warm\", only hot, cool\n",
    }

    expect run_command("trace tiny.json -g hot -s nap").exit_code == 2
  })
}

test "a reader that goes away ends the tool with 141" with scenarios {
  with_tool(() => {
    process = start_command("trace tiny.json -g hot -s game")
    process.close_output()
    expect process.wait_for_exit(1m) == 141
  })
}
