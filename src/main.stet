// Reads the command line and the study, and saves and prints what was asked for. Only `main`
// touches a file or reports an error. Each command just works out its answer.
import cli
import io
import system
import ./body { Enclosure }
import ./goal { Goal }
import ./report
import ./simulation
import ./source { Source }
import ./study { Study }
import ./sweep
import ./timeline { Lane }
import ./trace_csv
import ./tuning
import ./usage
import ./verdict
import ./wiring

// No file is changed in any other way.
claim never uses files except [files.read, Source.save]

// Only `tune` leads to a save. What's saved is the study that was read, as `tune` improved it.
claim before Source.save(origin, _, contents) {
  any study.parse(read_text) returned studied {
    read_text == origin.text and any tune(given, _) returned answered {
      identical(given, studied)
        and answered.improved is some(improved)
        and any study.format(saved) returned text {
          identical(saved, improved) and contents == text.bytes
        }
    }
  }
}

// Steps heat through an invented phone, and compares the governors that divide its power.
type Command =
  | compare(study: cli.File, CompareOptions)    // try every governor everywhere, and recommend one
  | timeline(study: cli.File, TimelineOptions)  // draw every governor's way through one scenario
  | trace(study: cli.File, TraceOptions)        // print one run as CSV, a row for each second
  | tune(study: cli.File, TuneOptions)          // find the best settings for one governor

data CompareOptions {
  scenarios: List<Text>,  // show and rank by just these; the winner must still be safe in all
}

data TimelineOptions {
  scenario: Text,
  cover: Bool,  // put the phone in its cover
}

data TraceOptions {
  governor: Text,
  scenario: Text,
  cover: Bool,  // put the phone in its cover
}

data TuneOptions {
  governor: Text,
  vary: List<Text>,    // try these values, such as zones[0].target_c=41,42:44:0.5
  margin: Text = "0",  // pass only a try whose peak is this many °C below the case limit
  charge: Text = "0",  // pass only a try that charges this many Wh in all
  save: cli.File?,     // write the study here, with the winner added as NAME-tuned
} where not vary.is_empty(), "--vary is needed"

Command is cli.Cli

CompareOptions is cli.Cli { scenarios as "-s --scenario NAME" }

TimelineOptions is cli.Cli { scenario as "-s --scenario NAME" }

TraceOptions is cli.Cli {
  governor as "-g --governor NAME", scenario as "-s --scenario NAME"
}

TuneOptions is cli.Cli {
  governor as "-g --governor NAME",
  vary as "--vary SETTING=VALUES",
  margin as "--margin C",
  charge as "--charge WH",
  save as "--save FILE"
}

const exit_none_recommended = 1
const exit_bad_input = 2
const exit_output_lost = 3
const exit_not_saved = 3

data Answer {
  text: Text,
  exit_code: u8 = 0,
  improved: Study? = none,  // This is the study with the winner of a tuning added.
}

fn Command.study_path(self) -> Path {
  match self {
    :compare(file, _) | :timeline(file, _) | :trace(file, _) | :tune(file, _) => file.path()
  }
}

fn Command.save_path(self) -> Path? {
  if self is :tune(_, options) { options.save?.path() } else { none }
}

fn answer(command: Command, study_json: Str) -> Answer {
  studied = study.parse(study_json)
  match command {
    :compare(_, options) => compare(studied, options)
    :timeline(_, options) => Answer { text: draw_timeline(studied, options) }
    :trace(_, options) => Answer { text: trace_run(studied, options) }
    :tune(_, options) => tune(studied, options)
  }
}

fn compare(studied: Study, options: CompareOptions) -> Answer {
  proved require wiring.is_sound(studied.handset)

  // Whichever scenarios are named, the verdict that's reported is about the whole study.
  claim before report.format(reported, _) {
    any verdict.judge(tried, _) returned found {
      identical(tried, studied) and identical(found, reported)
    }
  }

  judged = verdict.judge(studied, studied.choose_scenarios(options.scenarios))
  Answer {
    text: report.format(judged, studied.handset.case_limit_c),
    exit_code: if judged.recommended is none { exit_none_recommended } else { 0 },
  }
}

fn draw_timeline(studied: Study, options: TimelineOptions) -> Text {
  proved require wiring.is_sound(studied.handset)

  scenario = studied.scenario(options.scenario)
  around = enclosure(options.cover)
  lanes = studied.governors.map((name, entrant) => {
    Lane { governor: name, run: simulation.run(studied.handset, entrant, scenario, around) }
  })

  title = "{options.scenario}, {around.label}"
  timeline.format(title, lanes, scenario.air_c, studied.handset.case_limit_c)
}

fn trace_run(studied: Study, options: TraceOptions) -> Text {
  proved require wiring.is_sound(studied.handset)

  entrant = studied.governor(options.governor)
  scenario = studied.scenario(options.scenario)
  trace_csv.format(simulation.run(studied.handset, entrant, scenario, enclosure(options.cover)))
}

fn tune(studied: Study, options: TuneOptions) -> Answer {
  proved require wiring.is_sound(studied.handset)

  // The improved study is this one, with a winner that passes added, and nothing else changed.
  claim if succeeds and result.improved is some(improved) {
    any tuning.tune(tried, name, _, aim) returned tuned {
      identical(tried, studied)
        and tuned.winner is some(i)
        and tuned.tries[i].tested is some(won)
        and aim.is_met_by(won.entry)
        and study.adds_governor(improved, studied, name, won.governor)
    }
  }

  planned = sweep.plan(studied.governor(options.governor), options.vary)
  aim = Goal(studied.handset.case_limit_c, options.margin, options.charge)
  tuned = tuning.tune(studied, "{options.governor}-tuned", planned.candidates, aim)
  Answer {
    text: report.format_tuning(options.governor, planned.settings, tuned, aim),
    exit_code: if tuned.winner is none { exit_none_recommended } else { 0 },
    improved: tuned.add_winner_to(studied),
  }
}

fn enclosure(has_cover: Bool) -> Enclosure {
  if has_cover { :cover } else { :open_air }
}

fn report_error(exit_code: u8, message: Str) -> u8 {
  io.report(exit_code, "warmphone: {system.unquoted_line(message)}")
}

fn main() -> u8 {
  command = cli.read<Command>("warmphone") catch e { return cli.report(e) }
  target = command.save_path()
  origin = Source.read(command.study_path(), target) catch e {
    return report_error(exit_bad_input, "{e}")
  }

  answered = answer(command, origin.text) catch e {
    return match e {
      study.Invalid(invalid) => report_error(exit_bad_input, invalid.message)
      usage.BadOption(bad) => report_error(exit_bad_input, bad.message)
    }
  }

  // Saving comes before the printing, which a reader that goes away would cut short. The results
  // are printed even if it fails.
  var exit_code = answered.exit_code
  if target is some(path) and answered.improved is some(improved) {
    origin.save(path, study.format(improved)) catch e {
      exit_code = report_error(exit_not_saved, match e {
        source.Changed(_) => "the study changed after it was read, so nothing was saved"
        io.Error(unwritable) => "the study wasn't saved: {unwritable}"
      })
    }
  }

  io.with_stdout(add => add(answered.text)) catch e {
    return report_error(exit_output_lost, "the output is incomplete: {e}")
  }

  exit_code
}
