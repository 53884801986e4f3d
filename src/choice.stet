// Weighs how well a test divides the suspects against the effort that it takes.

import ./readings { Reading }

pub data Score { pairs: Int, effort: u32 }

// Given what a test would show for each suspect, counts the pairs of suspects that it separates.
// That's in proportion to the number of suspects that it can be expected to rule out.
pub fn count_separated(readings: [Reading]) -> Int {
  var earlier = Map<Reading, Int>(), pairs = 0
  for at, reading in readings {
    pairs += at - (earlier.get(reading) else 0)
    earlier.increment(reading)
  }

  pairs
}

// More pairs for each unit of effort wins, and then more pairs. Multiplying out the two fractions
// keeps the comparison exact, and allows an effort of 0.
pub fn Score.beats(self, other: Score) -> Bool {
  mine = i128(@pairs) * other.effort
  theirs = i128(other.pairs) * @effort
  mine > theirs or (mine == theirs and @pairs > other.pairs)
}

// Returns the position of the first of the best scores, or none if no test separates any pair.
pub fn find_best(scores: [Score]) -> Size? {
  var best: Size? = none
  for at, score in scores {
    if score.pairs <= 0 { continue }
    if best is some(leader) and not score.beats(scores[leader]) { continue }
    best = at
  }

  best
}
