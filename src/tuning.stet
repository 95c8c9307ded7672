// Runs each candidate of a sweep in every scenario, and decides which one to recommend.
import parallel
import ./body { Enclosure }
import ./goal { Goal }
import ./governor { Governor }
import ./number { Number }
import ./ranking
import ./simulation
import ./study { Study }
import ./sweep { Candidate }
import ./verdict { Entry }
import ./wiring

pub data Tested { governor: Governor, entry: Entry }

// `tested` is none if the try was skipped.
pub data Try { values: List<Number?>, tested: Tested? }

// There's a try for each candidate, in their order.
pub data Tuning { tries: List<Try>, winner: Size? }

// `name` is what a try would be called in the study.
pub fn tune(study: Study, name: Str, candidates: [Candidate], goal: Goal) -> Tuning {
  proved require wiring.is_sound(study.handset)
  proved require identical(goal.limit_c, study.handset.case_limit_c)

  // Each candidate has its own row, with the results that `compare` gives for its governor.
  claim result.tries.size == candidates.size
  claim every i, each in result.tries { is_try_of(each, study, name, candidates[i]) }

  // The winner passes. If any try passes there's a winner, and none that passes missed fewer
  // frames.
  claim is_best(result.winner, result.tries, goal)

  // Whoever follows the recommendation never holds a case that's over the limit, or in the margin.
  claim if result.winner is some(i) {
    candidates[i].governor is some(chosen) and every _, scenario in study.scenarios {
      every enclosure: Enclosure {
        if simulation.run(study.handset, chosen, scenario, enclosure) returns ran {
          body.stays_within(study.handset, ran.history, study.handset.case_limit_c)
            and body.stays_within(study.handset, ran.history, goal.max_peak_c)
        }
      }
    }
  }

  tries = parallel.map(candidates, candidate => run(study, name, candidate))
  winner = choose(tries, goal)
  if winner is some(i) and tries[i].tested is some(won) {
    proof verdict.peaks_bound_runs(won.entry.trials, study, won.governor, goal.limit_c)
    proof verdict.peaks_bound_runs(won.entry.trials, study, won.governor, goal.max_peak_c)
  }

  Tuning { tries, winner }
}

spec fn is_try_of(row: Try, study: Study, name: Str, candidate: Candidate) -> Bool {
  identical(row.values, candidate.values)
    and if row.tested is some(tested) {
      identical(candidate.governor, some(tested.governor))
        and tested.entry.governor == name
        and verdict.is_complete(tested.entry.trials, study)
        and verdict.is_record_of(tested.entry.trials, study, tested.governor)
    } else {
      candidate.governor is none
    }
}

spec fn is_best(winner: Size?, tries: [Try], goal: Goal) -> Bool {
  if winner is some(i) {
    i < tries.size
      and tries[i].tested is some(won)
      and goal.is_met_by(won.entry)
      and every each in tries {
        if each.tested is some(other) and goal.is_met_by(other.entry) {
          verdict.missed_frames(won.entry) <= verdict.missed_frames(other.entry)
        }
      }
  } else {
    every each in tries {
      if each.tested is some(other) { not goal.is_met_by(other.entry) }
    }
  }
}

// The study with the winner as its last governor, if there is a winner.
pub fn Tuning.add_winner_to(self, study: Study) -> Study? {
  tested = @tries[try @winner].tested else panic("the winner wasn't skipped")
  study.with_last_governor(tested.entry.governor, tested.governor)
}

fn run(study: Study, name: Str, candidate: Candidate) -> Try {
  proved require wiring.is_sound(study.handset)
  claim is_try_of(result, study, name, candidate)

  governor = candidate.governor else return Try { values: candidate.values, tested: none }
  entry = Entry { governor: name, trials: verdict.try_everywhere(study, governor) }
  Try { values: candidate.values, tested: Tested { governor, entry } }
}

// Returns the position of the best try that passes. Of equals, it's the first.
fn choose(tries: [Try], goal: Goal) -> Size? {
  claim is_best(result, tries, goal)

  ranking.best(tries.map(each => {
    entry = (try each.tested).entry
    if goal.grade(entry) is :passes { some(entry.score()) } else { none }
  }))
}
