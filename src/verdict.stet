// Tries every governor in every scenario, and decides which one to recommend.
import ./body { Enclosure }
import ./frames { Tally }
import ./governor { Governor }
import ./handset { Celsius }
import ./ranking { Score }
import ./results { Outcome }
import ./simulation
import ./study { Study }
import ./wiring

pub data Trial { scenario: Text, enclosure: Enclosure, outcome: Outcome }

// One governor's results.
pub data Entry { governor: Text, trials: List<Trial> }

pub data Verdict {
  entries: List<Entry>,   // Each has every run, since any of them can rule its governor out.
  scenarios: List<Text>,  // These are all of the study's, in its order.
  chosen: Set<Text>,      // Only the runs in these scenarios count toward a governor's rank.
  recommended: Size?,
}

// Every scenario is run, since a governor that fails in any of them can't be recommended.
pub fn judge(study: Study, chosen: Set<Text>) -> Verdict {
  proved require wiring.is_sound(study.handset)
  claim result.entries.size == study.governors.size

  // Each governor has an entry under its own name, with the results of all of its own runs.
  claim every i, entry in result.entries {
    entry.governor == study.governors.keys()[i]
      and is_complete(entry.trials, study)
      and is_record_of(entry.trials, study, study.governors.values()[i])
  }

  claim identical(result.chosen, chosen) and result.scenarios == study.scenarios.keys()

  // Whoever follows the recommendation never holds a case that's over the limit.
  claim if result.recommended is some(i) {
    study.governors.get(result.entries[i].governor) is some(winner)
      and every _, scenario in study.scenarios {
        every enclosure: Enclosure {
          if simulation.run(study.handset, winner, scenario, enclosure) returns run {
            body.stays_within(study.handset, run.history, study.handset.case_limit_c)
          }
        }
      }
  }

  // The governor that's recommended was tried everywhere, and never got too hot or shut down.
  claim if result.recommended is some(i) {
    is_complete(result.entries[i].trials, study) and every trial in result.entries[i].trials {
      trial.outcome.peak_case_c <= study.handset.case_limit_c and not trial.outcome.has_shut_down
    }
  }

  // If any governor stayed safe, one is recommended, and none of the safe ones missed fewer frames
  // in the chosen scenarios.
  claim every entry in result.entries {
    if entry.trials.all(
      trial => trial.outcome.peak_case_c <= study.handset.case_limit_c
        and not trial.outcome.has_shut_down
    ) {
      result.recommended is some(i)
        and missed_frames_in(result.entries[i], chosen) <= missed_frames_in(entry, chosen)
    }
  }

  var entries = List<Entry>()
  for name, entrant in study.governors {
    entries.push(Entry { governor: name, trials: try_everywhere(study, entrant) })
  }

  recommended = recommend(entries, chosen, study.handset.case_limit_c)
  if recommended is some(i) {
    proof peaks_bound_runs(
      entries[i].trials,
      study,
      study.governors.values()[i],
      study.handset.case_limit_c,
    )
  }

  Verdict { entries, scenarios: study.scenarios.keys(), chosen, recommended }
}

pub spec fn is_complete(trials: [Trial], study: Study) -> Bool {
  every name, _ in study.scenarios {
    has_trial(trials, name, :open_air) and has_trial(trials, name, :cover)
  }
}

spec fn has_trial(trials: [Trial], scenario: Str, enclosure: Enclosure) -> Bool {
  any trial in trials { trial.scenario == scenario and trial.enclosure == enclosure }
}

// Each trial's outcome is that of this governor, in the scenario and enclosure that the trial
// names.
pub spec fn is_record_of(trials: [Trial], study: Study, entrant: Governor) -> Bool {
  trials.size == 2 * study.scenarios.size
    and every trial in trials { is_run_of(trial, study, entrant) }
}

spec fn is_run_of(trial: Trial, study: Study, entrant: Governor) -> Bool {
  study.scenarios.get(trial.scenario) is some(scenario)
    and simulation.run(study.handset, entrant, scenario, trial.enclosure) returns _
    and identical(
      trial.outcome,
      simulation.run(study.handset, entrant, scenario, trial.enclosure).outcome,
    )
}

// The peak of a trial bounds the case at every step of its run.
pub proof fn peaks_bound_runs(trials: [Trial], study: Study, entrant: Governor, limit: F64) {
  require wiring.is_sound(study.handset)
  require is_complete(trials, study) and is_record_of(trials, study, entrant)
  require every trial in trials { trial.outcome.peak_case_c <= limit }
  claim every _, scenario in study.scenarios {
    every enclosure: Enclosure {
      if simulation.run(study.handset, entrant, scenario, enclosure) returns run {
        body.stays_within(study.handset, run.history, limit)
      }
    }
  }
}

pub fn try_everywhere(study: Study, entrant: Governor) -> List<Trial> {
  proved require wiring.is_sound(study.handset)
  claim is_complete(result, study)
  claim is_record_of(result, study, entrant)

  var trials = List<Trial>()
  for name, scenario in study.scenarios {
    invariant every trial in trials { is_run_of(trial, study, entrant) }

    for enclosure in Enclosure.all {
      outcome = simulation.run(study.handset, entrant, scenario, enclosure).outcome
      trials.push(Trial { scenario: name, enclosure, outcome })
    }
  }

  trials
}

pub fn Trial.keeps_limit(self, limit_c: Celsius) -> Bool { @outcome.peak_case_c <= limit_c }

pub fn Trial.is_safe(self, limit_c: Celsius) -> Bool {
  @keeps_limit(limit_c) and not @outcome.has_shut_down
}

fn Entry.within(self, chosen: Set<Text>) -> Entry {
  Entry { governor: @governor, trials: @trials.filter(trial => chosen.has(trial.scenario)) }
}

pub fn Entry.is_safe(self, limit_c: Celsius) -> Bool {
  @trials.all(trial => trial.is_safe(limit_c))
}

pub fn Entry.frames(self) -> Tally {
  claim result.late + result.dropped == missed_frames(self)

  var total = Tally {}
  for trial in @trials { total = total.plus(trial.outcome.frames) }
  total
}

pub fn Entry.charged_milliwatt_hours(self) -> Int {
  @trials.sum(trial => trial.outcome.charged_milliwatt_hours)
}

pub fn Entry.score(self) -> Score {
  claim result.missed == missed_frames(self)

  frames = @frames()
  Score {
    missed: frames.missed(),
    dropped: frames.dropped,
    milliwatt_hours: @charged_milliwatt_hours(),
  }
}

pub spec fn missed_frames(entry: Entry) -> Int {
  entry.trials.sum(trial => trial.outcome.frames.late + trial.outcome.frames.dropped)
}

spec fn missed_frames_in(entry: Entry, chosen: Set<Text>) -> Int {
  entry.trials
    .filter(trial => chosen.has(trial.scenario))
    .sum(trial => trial.outcome.frames.late + trial.outcome.frames.dropped)
}

// Returns the position of the safe entry that's best in the chosen scenarios. Of equals, it's the
// first.
fn recommend(entries: [Entry], chosen: Set<Text>, limit_c: Celsius) -> Size? {
  claim if result is some(i) { i < entries.size and entries[i].is_safe(limit_c) }

  // If any entry is safe, one is recommended, and no safe entry missed fewer frames.
  claim every entry in entries {
    if entry.is_safe(limit_c) {
      result is some(i) and missed_frames_in(entries[i], chosen) <= missed_frames_in(entry, chosen)
    }
  }

  ranking.best(entries.map(entry => {
    if entry.is_safe(limit_c) { some(entry.within(chosen).score()) } else { none }
  }))
}

// Each governor's results in just the chosen scenarios.
pub fn Verdict.counted(self) -> List<Entry> {
  // Those are its runs in the chosen scenarios, unchanged and in order.
  claim result.size == @entries.size
  claim every i, entry in @entries {
    result[i].governor == entry.governor
      and identical(result[i].trials, entry.trials.filter(trial => @chosen.has(trial.scenario)))
  }

  @entries.map(entry => entry.within(@chosen))
}

// The governors that are safe in the chosen scenarios but fail in another, in the study's order.
pub fn Verdict.ruled_out(self, limit_c: Celsius) -> List<Entry> {
  // Every governor that looks safe in the chosen scenarios, and isn't, is listed.
  claim every entry in @entries {
    if entry.trials.all(trial => trial.is_safe(limit_c) or not @chosen.has(trial.scenario))
        and not entry.is_safe(limit_c) {
      any listed in result { identical(listed, entry) }
    }
  }

  // No safe governor is.
  claim every listed in result { not listed.is_safe(limit_c) }

  @entries.filter(entry => not entry.is_safe(limit_c) and entry.within(@chosen).is_safe(limit_c))
}
