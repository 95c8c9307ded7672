// Picks a winner, for `compare` and for `tune`. Each of those decides who may win.

// Fewer missed frames are better, then fewer dropped frames, and then more charge.
pub data Score { missed: Int, dropped: Int, milliwatt_hours: Int }

// Returns the position of the best score. Of equals, it's the first. A contender that may not win
// has no score.
pub fn best(scores: [Score?]) -> Size? {
  claim if result is some(i) { i < scores.size and scores[i] is not none }

  // If any contender may win there's a winner, and none of them missed fewer frames.
  claim every each in scores {
    if each is some(other) {
      result is some(i) and scores[i] is some(won) and won.missed <= other.missed
    }
  }

  var winner: Size? = none
  for i, each in scores {
    score = each else continue
    if winner is some(j) and scores[j] is some(leader) and not score.beats(leader) { continue }
    winner = i
  }

  winner
}

fn Score.beats(self, other: Score) -> Bool {
  (@missed, @dropped, -@milliwatt_hours) < (other.missed, other.dropped, -other.milliwatt_hours)
}
