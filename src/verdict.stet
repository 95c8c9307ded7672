// Tries every governor in every scenario, and decides which one to recommend.
import ./body { Enclosure }
import ./frames { Tally }
import ./governor { Governor }
import ./handset { Celsius }
import ./simulation { Outcome }
import ./study { Study }

pub data Trial { scenario: Text, enclosure: Enclosure, outcome: Outcome }

// One governor's results.
pub data Entry { governor: Text, trials: List<Trial> }

pub data Verdict { entries: List<Entry>, recommended: Size? }

pub fn judge(study: Study) -> Verdict {
  var entries = List<Entry>()
  for name, entrant in study.governors {
    entries.push(Entry { governor: name, trials: try_everywhere(study, entrant) })
  }

  recommended = recommend(entries, study.handset.case_limit_c)
  Verdict { entries, recommended }
}

fn try_everywhere(study: Study, entrant: Governor) -> List<Trial> {
  var trials = List<Trial>()
  for name, scenario in study.scenarios {
    for enclosure in Enclosure.all {
      outcome = simulation.run(study.handset, entrant, scenario, enclosure).outcome
      trials.push(Trial { scenario: name, enclosure, outcome })
    }
  }

  trials
}

pub fn Trial.keeps_limit(self, limit_c: Celsius) -> Bool { @outcome.peak_case_c <= limit_c }

pub fn Trial.is_safe(self, limit_c: Celsius) -> Bool {
  @keeps_limit(limit_c) and not @outcome.has_shut_down
}

fn Entry.is_safe(self, limit_c: Celsius) -> Bool { @trials.all(trial => trial.is_safe(limit_c)) }

pub fn Entry.frames(self) -> Tally {
  var total = Tally {}
  for trial in @trials { total = total.plus(trial.outcome.frames) }
  total
}

pub fn Entry.charged_milliwatt_hours(self) -> Int {
  @trials.sum(trial => trial.outcome.charged_milliwatt_hours)
}

// Returns the position of the best safe entry. Of equals, it's the first.
fn recommend(entries: [Entry], limit_c: Celsius) -> Size? {
  var best: Size? = none
  for i, entry in entries {
    if not entry.is_safe(limit_c) { continue }
    if best is some(leader) and not entry.beats(entries[leader]) { continue }
    best = i
  }

  best
}

fn Entry.beats(self, other: Entry) -> Bool { @rank() < other.rank() }

fn Entry.rank(self) -> (Int, Int, Int) {
  frames = @frames()
  (frames.missed(), frames.dropped, -@charged_milliwatt_hours())
}
