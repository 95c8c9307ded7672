// Tests `compare` in chosen scenarios, on made-up phones.
import ./body { Enclosure }
import ./scenario { Scenario }
import ./setups { Setup }
import ./simulation
import ./study { Study }

const names: List<Text> = ["c", "a", "b"]

fn made_up_study(seed: u64) -> Study {
  setups = List.filled_by(3, i => Setup(seed +% u64(i)))
  air_c = setups[0].scenario.air_c
  Study {
    handset: setups[0].handset,
    governors: Map.of([0, 1, 2], i => ("g{i}", copy setups[i].governor)),
    scenarios: Map.of([0, 1, 2], i => (copy names[i], Scenario { ..setups[i].scenario, air_c })),
  }
}

fn printed(studied: Study, named: [Text]) -> Text {
  format(verdict.judge(studied, studied.choose_scenarios(named)), studied.handset.case_limit_c)
}

// A report's parts are set apart by empty lines.
fn parts(report: Str) -> List<Text> { report.split_text("\n\n").map(part => Text(part)) }

// Reads the remark on each governor from an overall table.
fn standings(overall: Str) -> Map<Text, Text> {
  Map.of(overall.lines()[2..], row => {
    words = row.words().list()
    (Text(words[0]), words[4..].join(" "))
  })
}

// Works out who has to be ruled out below an overall table, from the table of the whole study.
fn plain_warnings(studied: Study, overall: Str) -> Text {
  shown = standings(overall)
  var warnings = ""
  for governor, standing in standings(parts(printed(studied, []))[2 * names.size]) {
    if shown[governor] == "safe" and standing != "safe" {
      warnings.add("Over all scenarios, {governor} is ruled out: {standing}\n")
    }
  }

  warnings
}

// Works out the last line from the runs themselves.
fn plain_advice(studied: Study, named: [Text]) -> Text {
  var safe = List<((Int, Int, Int), Text)>()
  for governor, entrant in studied.governors {
    var missed = 0, dropped = 0, charged = 0, has_failed = false
    for name, scenario in studied.scenarios {
      for enclosure in Enclosure.all {
        ran = simulation.run(studied.handset, entrant, scenario, enclosure).outcome
        if ran.has_shut_down or ran.peak_case_c > studied.handset.case_limit_c { has_failed = true }
        if not named.has(name) { continue }
        missed += ran.frames.late + ran.frames.dropped
        dropped += ran.frames.dropped
        charged += ran.charged_milliwatt_hours
      }
    }

    if not has_failed { safe.push(((missed, dropped, -charged), governor)) }
  }

  safe.sort_by(each => each.0)
  best = safe.first() else return "No governor can be recommended.\n"
  "Recommended: {best.1}\n"
}

type Position = Int where 0 <= it < 3

test "named scenarios print as a study of just them would, but for who's ruled out" (
  seed: u64,
  first: Position,
  more: [Position],
) {
  studied = made_up_study(seed)
  named = [copy names[first]] + more.map(i => copy names[i])
  var alone = copy studied
  alone.scenarios.retain((name, _) => named.has(name))
  expected = parts(printed(alone, []))
  found = parts(printed(studied, named))
  tables = 2 * alone.scenarios.size
  expect found.size == tables + 2 and found[..tables] == expected[..tables]

  listed = alone.scenarios.keys().join(", ")
  title = if alone.scenarios.size == 3 { "Overall," } else { "Overall ({listed})," }
  expect found[tables] == expected[tables].replace("Overall,", title)

  expect found[tables + 1] == plain_warnings(studied, found[tables]) + plain_advice(studied, named)
}

test "no row says safe of a governor that fails somewhere, unless it's said to be ruled out" (
  seed: u64,
) {
  // The limit is where the coolest governor just stays safe, so there's a winner to rank below.
  var studied = made_up_study(seed)
  studied.handset.shutdown_c = 200.0
  peaks = studied.governors.filter_map((_, entrant) => {
    verdict.try_everywhere(studied, entrant).map(trial => trial.outcome.peak_case_c).max()
  })

  studied.handset.case_limit_c = min(peaks.sorted()[0], 200.0)
  for name in names {
    [_, _, overall, advice] =
      parts(printed(studied, [name])) else panic("a scenario has two tables")
    expect advice == plain_warnings(studied, overall) + plain_advice(studied, [name])
  }
}

test "the made-up studies often have a governor that's ruled out, and often a winner" {
  reports = List.filled_by(60, seed => printed(made_up_study(u64(seed)), ["a"]))
  expect reports.count(report => report.contains("is ruled out")) >= 5
  expect reports.count(report => report.contains("Recommended: ")) >= 10
}
