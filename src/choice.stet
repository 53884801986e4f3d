// Weighs how well a test divides the suspects against the effort that it takes.

import ./circuit { Circuit }
import ./probes { Probe, can_do }
import ./readings { Mistake, Offer, Reading }

// A suspect, compiled so that it can say what any test would show.
pub trait Predictor {
  reading(self, circuit: Circuit, probe: Probe) -> Reading uses nothing
}

pub data Score { pairs: Int, effort: u32 }

// Given what a test would show for each suspect, counts the pairs of suspects that it separates.
pub spec fn separated_pairs(readings: [Reading]) -> Int {
  claim result >= 0
  claim (result == 0) == every reading in readings { reading == readings[0] }

  last = readings.last() else return 0
  earlier = readings[..readings.size - 1]
  separated_pairs(earlier) + earlier.count(reading => reading != last)
}

// Whether the first test separates at least as many pairs for each unit of effort as the second.
pub spec fn is_as_good(pairs: Int, effort: Int, other_pairs: Int, other_effort: Int) -> Bool {
  pairs * other_effort >= other_pairs * effort
}

pub spec fn is_best(scores: [Score], at: Int) -> Bool {
  0 <= at < scores.size and scores[at].pairs > 0 and every other in scores {
    is_as_good(scores[at].pairs, scores[at].effort, other.pairs, other.effort)
  }
}

// Whether any other score that's as good separates fewer pairs, or as many and comes later.
pub spec fn wins_ties(scores: [Score], at: Int) -> Bool {
  0 <= at < scores.size and every other_at, other in scores {
    if is_as_good(other.pairs, other.effort, scores[at].pairs, scores[at].effort) {
      scores[at].pairs > other.pairs or (scores[at].pairs == other.pairs and at <= other_at)
    }
  }
}

// Returns the position of the offer that best divides the suspects, if any does.
pub fn choose<T: Predictor>(circuit: Circuit, offers: [Offer], suspects: [T]) -> Size?
    fails Mistake {
  claim succeeds == every offer in offers { can_do(circuit, offer.test) }

  find_best(offers.map(offer => score_of(circuit, offer, suspects)))
}

pub fn score_of<T: Predictor>(circuit: Circuit, offer: Offer, suspects: [T]) -> Score
    fails Mistake {
  claim succeeds == can_do(circuit, offer.test)

  probe = Probe(circuit, offer.test)
  readings = suspects.map(suspect => suspect.reading(circuit, probe))
  Score { pairs: count_separated(readings), effort: offer.effort }
}

// The count is in proportion to the number of suspects that the test can be expected to rule out.
pub fn count_separated(readings: [Reading]) -> Int {
  claim result == separated_pairs(readings)

  var earlier = Map<Reading, Int>(), pairs = 0
  for at, reading in readings {
    invariant pairs == separated_pairs(readings[..at])
    invariant every other: Reading {
      (earlier.get(other) else 0) == readings[..at].count(seen => seen == other)
    }

    pairs += at - (earlier.get(reading) else 0)
    earlier.increment(reading)
  }

  pairs
}

// More pairs for each unit of effort wins, and then more pairs. Multiplying out the two fractions
// keeps the comparison exact, and allows an effort of 0.
pub fn Score.beats(self, other: Score) -> Bool {
  mine = i128(@pairs) * other.effort
  theirs = i128(other.pairs) * @effort
  mine > theirs or (mine == theirs and @pairs > other.pairs)
}

// Returns the position of the first of the best scores, or none if no test separates any pair.
pub fn find_best(scores: [Score]) -> Size? {
  claim (result is none) == every score in scores { score.pairs <= 0 }
  claim if result is some(at) { is_best(scores, at) and wins_ties(scores, at) }

  var best: Size? = none
  for at, score in scores {
    invariant (best is none) == every earlier in scores[..at] { earlier.pairs <= 0 }

    // Beating the leader is enough, since the leader is as good as all that came before.
    invariant if best is some(leader) { is_best(scores[..at], leader) }

    // A later score that only ties with the leader doesn't take its place.
    invariant if best is some(leader) { wins_ties(scores[..at], leader) }

    if score.pairs <= 0 { continue }
    if best is some(leader) and not score.beats(scores[leader]) { continue }
    best = at
  }

  best
}
