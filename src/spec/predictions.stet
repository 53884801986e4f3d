// What the search for a single fault should give, in terms of `predict`. Only claims use this.

part of pinball

// Whether each prediction is what following the current through this wiring gives.
spec fn Machine.is_true_to(self, wiring: Wiring) -> Bool {
  every fault: Fault? {
    every test: Test {
      if @predict(fault, test) returns reading { is_outcome(wiring, listed(fault), test, reading) }
    }
  }
}

// Whether each observation is what `predict` gives for this fault, or with none for a sound
// machine.
spec fn Machine.fits(self, fault: Fault?, observations: [Observation]) -> Bool {
  every seen in observations {
    @predict(fault, seen.test) returns predicted and agree(predicted, seen.reading)
  }
}

// What `predict` gives. The last line is only there because a spec function needs a value for every
// input, and `choose` claims that no suspect or offer gets that far.
spec fn Machine.foresee(self, fault: Fault, test: Test) -> Reading {
  if @predict(fault, test) returns reading { return reading }
  :no
}

// Whether a test shows something under this fault that it wouldn't in a sound machine.
spec fn Machine.reveals(self, test: Test, fault: Fault) -> Bool {
  @predict(fault, test) returns faulty
    and @predict(none, test) returns normal
    and not agree(faulty, normal)
}

spec fn Machine.separates(self, test: Test, suspects: [Fault]) -> Bool {
  any a in suspects {
    any b in suspects { not agree(@foresee(a, test), @foresee(b, test)) }
  }
}

spec fn Machine.pairs(self, test: Test, suspects: [Fault]) -> Int {
  separated_pairs(suspects.map(suspect => @foresee(suspect, test)))
}

spec fn Machine.is_best_offer(self, best: Offer, offers: [Offer], suspects: [Fault]) -> Bool {
  every other in offers {
    is_as_good(@pairs(best.test, suspects), best.effort, @pairs(other.test, suspects), other.effort)
  }
}

spec fn Machine.wins_ties(self, best: Int, offers: [Offer], suspects: [Fault]) -> Bool {
  0 <= best < offers.size and every at, other in offers {
    pairs = @pairs(offers[best].test, suspects)
    other_pairs = @pairs(other.test, suspects)
    if is_as_good(other_pairs, other.effort, pairs, offers[best].effort) {
      pairs > other_pairs or (pairs == other_pairs and best <= at)
    }
  }
}
