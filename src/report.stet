// Writes a verdict or a tuning for people to read.
import printf
import unicode { Align }
import ./frames { Tally }
import ./goal { Goal }
import ./handset { Celsius }
import ./number { Number }
import ./tuning { Tuning }
import ./verdict { Entry, Trial, Verdict }

pub fn format(verdict: Verdict, limit_c: Celsius) -> Text {
  counted = verdict.counted()
  var text = ""

  // Every entry has the same trials, in the same order.
  for i, trial in counted[0].trials {
    text.add("{heading(trial)}\n{trial_table(counted, i, limit_c)}\n")
  }

  text.add("{overall_title(verdict)}, with a case limit of {limit_c} °C\n")
  text.add("{overall_table(counted, limit_c)}\n")
  for entry in verdict.ruled_out(limit_c) {
    name = printf.replace_control_chars(entry.governor)
    text.add("Over all scenarios, {name} is ruled out: {standing(entry, limit_c)}\n")
  }

  text.add(match verdict.recommended {
    some(i) => "Recommended: {printf.replace_control_chars(verdict.entries[i].governor)}\n"
    none => "No governor can be recommended.\n"
  })

  text
}

fn heading(trial: Trial) -> Text {
  "{printf.replace_control_chars(trial.scenario)}, {trial.enclosure.label}"
}

fn trial_table(entries: [Entry], index: Size, limit_c: Celsius) -> Text {
  var rows: List<List<Text>> = [
    ["governor", "on time", "late", "dropped", "charged Wh", "swings", "ripple °C", "peak case °C"],
  ]
  for entry in entries {
    trial = entry.trials[index]
    outcome = trial.outcome
    rows.push([
      entry.governor,
      outcome.frames.on_time.with_commas(),
      outcome.frames.late.with_commas(),
      outcome.frames.dropped.with_commas(),
      watt_hours(outcome.charged_milliwatt_hours),
      outcome.allowance_swings.with_commas(),
      outcome.case_ripple_c.to_fixed(1),
      rounded_up(outcome.peak_case_c),
      faults(trial, limit_c),
    ])
  }

  table_of(rows)
}

fn overall_title(verdict: Verdict) -> Text {
  names = verdict.scenarios.filter(name => verdict.chosen.has(name))
  if names.size == verdict.scenarios.size { return "Overall" }
  "Overall ({printf.replace_control_chars(names.join(", "))})"
}

fn overall_table(entries: [Entry], limit_c: Celsius) -> Text {
  var rows: List<List<Text>> = [["governor", "missed frames", "share", "charged Wh"]]
  for entry in entries {
    rows.push([entry.governor] + totals(entry) + [standing(entry, limit_c)])
  }

  table_of(rows)
}

fn totals(entry: Entry) -> List<Text> {
  frames = entry.frames()
  [frames.missed().with_commas(), missed_share(frames), watt_hours(entry.charged_milliwatt_hours())]
}

pub fn format_tuning(governor: Str, settings: List<Text>, tuned: Tuning, goal: Goal) -> Text {
  name = printf.replace_control_chars(governor)
  title = "Tuning {name}, with a case limit of {goal.limit_c} °C, a margin of {goal.margin_c} °C"
    + " and a minimum charge of {goal.charge_watt_hours} Wh"
  advice = match tuned.winner {
    none => "No try can be recommended."
    some(0) => "Recommended: {name} as given"
    some(i) => "Recommended: {assignments(settings, tuned.tries[i].values)}"
  }

  "{title}\n{tries_table(settings, tuned, goal)}\n{advice}\n"
}

fn tries_table(settings: List<Text>, tuned: Tuning, goal: Goal) -> Text {
  var rows: List<List<Text>> = [
    ["try"] + settings + ["missed frames", "share", "charged Wh", "peak case °C"],
  ]
  for i, each in tuned.tries {
    var row: List<Text> = [if i == 0 { "given" } else { "{i}" }]
    row.append(each.values.map(setting_value))
    row.append(match each.tested {
      some(tested) => try_results(tested.entry, goal)
      none => ["-", "-", "-", "-", "skipped"]
    })

    rows.push(row)
  }

  table_of(rows)
}

fn try_results(entry: Entry, goal: Goal) -> List<Text> {
  peak_c = entry.trials.map(trial => trial.outcome.peak_case_c).max() else panic("a try has a run")
  remark = match goal.grade(entry) {
    :not_safe => standing(entry, goal.limit_c)
    :inside_margin => "inside the margin"
    :too_little_charge => "too little charge"
    :passes => "passes"
  }

  totals(entry) + [rounded_up(peak_c), remark]
}

fn assignments(settings: [Text], values: [Number?]) -> Text {
  List.filled_by(settings.size, i => "{settings[i]}={setting_value(values[i])}").join(" ")
}

fn setting_value(value: Number?) -> Text { value.map(number => "{number}") else "-" }

// The columns are a name, the numbers, and a remark that has no heading.
fn table_of(rows: [List<Text>]) -> Text {
  var alignments = List.filled(rows[0].size, Align.right)
  alignments[0] = :left
  unicode.format_table(rows, alignments).lines().map(line => "  {line.trim_end()}\n").join("")
}

fn faults(trial: Trial, limit_c: Celsius) -> Text {
  var found = List<Text>()
  if not trial.keeps_limit(limit_c) { found.push("too hot") }
  if trial.outcome.has_shut_down { found.push("shut down") }
  found.join(" and ")
}

fn standing(entry: Entry, limit_c: Celsius) -> Text {
  failed = entry.trials.filter(trial => not trial.is_safe(limit_c))
  worst = failed.max_by(trial => trial.outcome.peak_case_c) else return "safe"
  "fails {failed.size} of {entry.trials.size} runs; {faults(worst, limit_c)} in {heading(worst)}"
}

fn missed_share(frames: Tally) -> Text {
  if frames.total() == 0 { return "-" }
  "{(100.0 * F64(frames.missed()) / F64(frames.total())).to_fixed(1)}%"
}

fn watt_hours(milliwatt_hours: Int) -> Text { (F64(milliwatt_hours) / 1000.0).to_fixed(2) }

// A peak that's just over the limit mustn't be shown as equal to it.
fn rounded_up(celsius: F64) -> Text {
  nearest = celsius.round_to(1)
  (if nearest < celsius { nearest + 0.1 } else { nearest }).to_fixed(1)
}

expect [44.0, 44.001, 25.1, 43.96].map(rounded_up) == ["44.0", "44.1", "25.1", "44.0"]
