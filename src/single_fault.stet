// The search for a single fault, which tries each of the machine's signatures.
//
// With no repairs, the search in suspects.stet gives the same answers. This one stays because its
// signatures are compiled once, with the machine, which makes it several times as fast.

part of pinball

// Returns the faults that agree with all of the observations, and whether any result is abnormal.
fn Machine.narrow_down(self, observations: [Observation]) -> (List<Fault>, Bool) fails Mistake {
  claim succeeds == every seen in observations { makes_sense(@circuit, seen) }
  claim if succeeds {
    result.0 == @faults().filter(fault => @fits(fault, observations))
      and result.1 == not @fits(none, observations)
  }

  clues = observations.map(observation => Clue(@circuit, observation))
  suspects = @faults().filter(fault => @signatures[fault].explains(@circuit, clues))
  has_symptom = not @sound.explains(@circuit, clues)

  prove every i in 0..clues.size { clues[i].is_of(@circuit, observations[i]) }
  prove has_symptom == not @fits(none, observations) by {
    @explains_if_fits(none, @sound, clues, observations)
  }

  prove every fault in @faults() {
    @signatures[fault].explains(@circuit, clues) == @fits(fault, observations)
  } by {
    @explains_if_fits(fault, @signatures[fault], clues, observations)
  }

  proof filter_same(
    @faults(),
    fault => @signatures[fault].explains(@circuit, clues),
    fault => @fits(fault, observations),
  )

  (suspects, has_symptom)
}

// Returns the position of the offer that best divides the suspects, if any does. Its claims are in
// terms of `predict`, as those of `diagnose` are, while `Suspects.choose` speaks of the wiring.
fn Machine.choose(self, suspects: [Fault], offers: [Offer]) -> Size? fails Mistake {
  claim succeeds == every offer in offers { can_do(@circuit, offer.test) }
  claim if succeeds {
    every offer in offers {
      every suspect in suspects { @predict(suspect, offer.test) returns _ }
    }
  }

  claim if succeeds {
    (result is not none) == any offer in offers { @separates(offer.test, suspects) }
  }

  claim if succeeds and result is some(at) {
    at < offers.size
      and @separates(offers[at].test, suspects)
      and @is_best_offer(offers[at], offers, suspects)
      and @wins_ties(at, offers, suspects)
  }

  signatures = suspects.map(suspect => @signatures[suspect])
  proof @every_score_counts_pairs(offers, suspects, signatures)
  choose(@circuit, offers, signatures)
}

fn Machine.signature_of(self, fault: Fault) -> read Signature fails Mistake {
  @signatures.get(fault) else fail :unknown_fault(fault.part)
}
