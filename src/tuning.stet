// Runs each candidate of a sweep in every scenario, and decides which one to recommend.
import parallel
import ./goal { Goal }
import ./governor { Governor }
import ./number { Number }
import ./study { Study }
import ./sweep { Candidate }
import ./verdict { Entry }

pub data Tested { governor: Governor, entry: Entry }

// `tested` is none if the try was skipped.
pub data Try { values: List<Number?>, tested: Tested? }

// There's a try for each candidate, in their order.
pub data Tuning { tries: List<Try>, winner: Size? }

// `name` is what a try would be called in the study.
pub fn tune(study: Study, name: Str, candidates: [Candidate], goal: Goal) -> Tuning {
  tries = parallel.map(candidates, candidate => run(study, name, candidate))
  winner = choose(tries, goal)
  Tuning { tries, winner }
}

// The study with the winner as its last governor, if there is a winner.
pub fn Tuning.add_winner_to(self, study: Study) -> Study? {
  tested = @tries[try @winner].tested else panic("the winner wasn't skipped")
  study.with_last_governor(tested.entry.governor, tested.governor)
}

fn run(study: Study, name: Str, candidate: Candidate) -> Try {
  governor = candidate.governor else return Try { values: candidate.values, tested: none }
  entry = Entry { governor: name, trials: verdict.try_everywhere(study, governor) }
  Try { values: candidate.values, tested: Tested { governor, entry } }
}

// Returns the position of the best try that passes. Of equals, it's the first.
fn choose(tries: [Try], goal: Goal) -> Size? {
  var best: Size? = none
  for i, each in tries {
    tested = each.tested else continue
    if goal.grade(tested.entry) != :passes { continue }
    if best is some(j)
        and tries[j].tested is some(leader)
        and not tested.entry.beats(leader.entry) {
      continue
    }

    best = i
  }

  best
}
