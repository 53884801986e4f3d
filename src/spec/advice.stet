// How well a test divides suspects that may each have several faults. Only claims use this.

import /src/choice { is_as_good }
import /src/faults { Fault }
import /src/readings { Offer, Reading, Test }
import /src/wiring { Wiring }
import ./outcomes { is_outcome }

// Whether no reading is the test's outcome under both, so that whatever it shows rules one out.
pub spec fn tells_apart(wiring: Wiring, test: Test, a: [Fault], b: [Fault]) -> Bool {
  opaque
  every reading: Reading {
    not (is_outcome(wiring, a, test, reading) and is_outcome(wiring, b, test, reading))
  }
}

pub spec fn divides(wiring: Wiring, test: Test, suspects: [List<Fault>]) -> Bool {
  opaque
  any i in 0..suspects.size {
    any j in 0..i { tells_apart(wiring, test, suspects[j], suspects[i]) }
  }
}

pub spec fn pairs_told_apart(wiring: Wiring, test: Test, suspects: [List<Fault>]) -> Int {
  last = suspects.last() else return 0
  earlier = suspects[..suspects.size - 1]
  pairs_told_apart(wiring, test, earlier)
    + earlier.count(other => tells_apart(wiring, test, other, last))
}

// Whether no offer separates more pairs for its effort, and any that's as good separates fewer, or
// as many and comes later.
pub spec fn is_best_advice(
  wiring: Wiring,
  best: Int,
  offers: [Offer],
  suspects: [List<Fault>],
) -> Bool {
  0 <= best < offers.size and every at, other in offers {
    pairs = pairs_told_apart(wiring, offers[best].test, suspects)
    other_pairs = pairs_told_apart(wiring, other.test, suspects)
    is_as_good(pairs, offers[best].effort, other_pairs, other.effort)
      and if is_as_good(other_pairs, other.effort, pairs, offers[best].effort) {
        pairs > other_pairs or (pairs == other_pairs and best <= at)
      }
  }
}
