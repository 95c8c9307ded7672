// Reads the command line and the study, and prints what was asked for.
import cli
import io
import system
import ./body { Enclosure }
import ./goal { Goal }
import ./report
import ./simulation
import ./source { Source }
import ./study { Study }
import ./sweep
import ./timeline { Lane }
import ./trace_csv
import ./tuning
import ./usage
import ./verdict
import ./wiring

// No file is changed in any other way.
claim never uses files except [files.read, Source.save]
claim never uses Source.save except [tune]

// Steps heat through an invented phone, and compares the governors that divide its power.
type Command =
  | compare(study: cli.File, CompareOptions)    // try every governor everywhere, and recommend one
  | timeline(study: cli.File, TimelineOptions)  // draw every governor's way through one scenario
  | trace(study: cli.File, TraceOptions)        // print one run as CSV, a row for each second
  | tune(study: cli.File, TuneOptions)          // find the best settings for one governor

data CompareOptions {
  scenarios: List<Text>,  // show and rank by just these; the winner must still be safe in all
}

data TimelineOptions {
  scenario: Text,
  cover: Bool,  // put the phone in its cover
}

data TraceOptions {
  governor: Text,
  scenario: Text,
  cover: Bool,  // put the phone in its cover
}

data TuneOptions {
  governor: Text,
  vary: List<Text>,    // try these values, such as zones[0].target_c=41,42:44:0.5
  margin: Text = "0",  // pass only a try whose peak is this many °C below the case limit
  charge: Text = "0",  // pass only a try that charges this many Wh in all
  save: cli.File?,     // write the study here, with the winner added as NAME-tuned
} where not vary.is_empty(), "--vary is needed"

Command is cli.Cli

CompareOptions is cli.Cli { scenarios as "-s --scenario NAME" }

TimelineOptions is cli.Cli { scenario as "-s --scenario NAME" }

TraceOptions is cli.Cli {
  governor as "-g --governor NAME", scenario as "-s --scenario NAME"
}

TuneOptions is cli.Cli {
  governor as "-g --governor NAME",
  vary as "--vary SETTING=VALUES",
  margin as "--margin C",
  charge as "--charge WH",
  save as "--save FILE"
}

const exit_none_recommended = 1
const exit_bad_input = 2
const exit_output_lost = 3

data Answer { text: Text, exit_code: u8 = 0 }

fn answer(command: Command) -> Answer {
  match command {
    :compare(file, options) => compare(load(file), options)
    :timeline(file, options) => Answer { text: draw_timeline(load(file), options) }
    :trace(file, options) => Answer { text: trace_run(load(file), options) }
    :tune(file, options) => {
      origin = Source.read(file.path(), options.save?.path())
      tune(study.parse(origin.text), origin, options)
    }
  }
}

fn compare(studied: Study, options: CompareOptions) -> Answer {
  proved require wiring.is_sound(studied.handset)

  // Whichever scenarios are named, the verdict that's reported is about the whole study.
  claim before report.format(reported, _) {
    any verdict.judge(tried, _) returned found {
      identical(tried, studied) and identical(found, reported)
    }
  }

  judged = verdict.judge(studied, studied.choose_scenarios(options.scenarios))
  Answer {
    text: report.format(judged, studied.handset.case_limit_c),
    exit_code: if judged.recommended is none { exit_none_recommended } else { 0 },
  }
}

fn draw_timeline(studied: Study, options: TimelineOptions) -> Text {
  proved require wiring.is_sound(studied.handset)

  scenario = studied.scenario(options.scenario)
  around = enclosure(options.cover)
  lanes = studied.governors.map((name, entrant) => {
    Lane { governor: name, run: simulation.run(studied.handset, entrant, scenario, around) }
  })

  title = "{options.scenario}, {around.label}"
  timeline.format(title, lanes, scenario.air_c, studied.handset.case_limit_c)
}

fn trace_run(studied: Study, options: TraceOptions) -> Text {
  proved require wiring.is_sound(studied.handset)

  entrant = studied.governor(options.governor)
  scenario = studied.scenario(options.scenario)
  trace_csv.format(simulation.run(studied.handset, entrant, scenario, enclosure(options.cover)))
}

fn tune(studied: Study, origin: Source, options: TuneOptions) -> Answer {
  proved require wiring.is_sound(studied.handset)

  // What's saved is this study, with a winner that passes added, and nothing else changed.
  claim before Source.save(_, _, contents) {
    any tuning.tune(tried, name, _, aim) returned tuned {
      identical(tried, studied)
        and tuned.winner is some(i)
        and tuned.tries[i].tested is some(won)
        and aim.is_met_by(won.entry)
        and any study.format(saved) returned text {
          contents == text.bytes and study.adds_governor(saved, studied, name, won.governor)
        }
    }
  }

  planned = sweep.plan(studied.governor(options.governor), options.vary)
  aim = Goal(studied.handset.case_limit_c, options.margin, options.charge)
  tuned = tuning.tune(studied, "{options.governor}-tuned", planned.candidates, aim)
  text = report.format_tuning(options.governor, planned.settings, tuned, aim)
  improved = tuned.add_winner_to(studied)
    else return Answer { text, exit_code: exit_none_recommended }

  // This comes before the printing, which a reader that goes away would cut short.
  if options.save is some(file) {
    origin.save(file.path(), study.format(improved)) catch e {
      message: Text = match e {
        source.Changed(_) => "the study changed after it was read, so nothing was saved"
        io.Error(unwritable) => "the study wasn't saved: {unwritable}"
      }

      return Answer { text, exit_code: report_error(exit_output_lost, message) }
    }
  }

  Answer { text }
}

fn load(file: cli.File) -> Study { study.parse(io.read_text(file.path())) }

fn enclosure(has_cover: Bool) -> Enclosure {
  if has_cover { :cover } else { :open_air }
}

fn report_error(exit_code: u8, message: Str) -> u8 {
  io.report(exit_code, "warmphone: {system.unquoted_line(message)}")
}

fn main() -> u8 {
  command = cli.read<Command>("warmphone") catch e { return cli.report(e) }
  answered = answer(command) catch e {
    return match e {
      io.Error(unreadable) => report_error(exit_bad_input, "{unreadable}")
      study.Invalid(invalid) => report_error(exit_bad_input, invalid.message)
      usage.BadOption(bad) => report_error(exit_bad_input, bad.message)
    }
  }

  io.with_stdout(add => add(answered.text)) catch e {
    return report_error(exit_output_lost, "the output is incomplete: {e}")
  }

  answered.exit_code
}
