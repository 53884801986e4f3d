// Steps that tie the compiled forms that `diagnose` works on to what `predict` gives.

part of pinball

spec fn Machine.is_signature_of(self, signature: Signature, fault: Fault?) -> Bool {
  if fault is some(cause) {
    @signatures.has(cause) and identical(signature, @signatures[cause])
  } else {
    identical(signature, @sound)
  }
}

proof fn Machine.matches_if_agrees(
  self,
  fault: Fault?,
  signature: Signature,
  clue: Clue,
  seen: Observation,
) {
  require @is_signature_of(signature, fault), clue.is_of(@circuit, seen)
  claim if Probe(@circuit, seen.test) returns _
      and signature.reading(@circuit, clue.probe) returns reading {
    @predict(fault, seen.test) returns predicted
      and predicted == reading
      and agree(reading, seen.reading) == (reading == clue.reading)
  }

  if signature.reading(@circuit, clue.probe) returns reading {
    tidy_readings_agree_if_equal(reading, clue.reading)
  }
}

proof fn Machine.explains_if_fits(
  self,
  fault: Fault?,
  signature: Signature,
  clues: [Clue],
  observations: [Observation],
) {
  require @is_signature_of(signature, fault), clues.size == observations.size
  require every i in 0..clues.size { clues[i].is_of(@circuit, observations[i]) }
  require every seen in observations { Probe(@circuit, seen.test) returns _ }
  claim if signature.explains(@circuit, clues) returns is_explained {
    is_explained == @fits(fault, observations)
  }

  prove every i in 0..clues.size {
    if signature.reading(@circuit, clues[i].probe) returns reading {
      @predict(fault, observations[i].test) returns predicted
        and agree(predicted, observations[i].reading) == (reading == clues[i].reading)
    }
  } by {
    @matches_if_agrees(fault, signature, clues[i], observations[i])
  }
}

// Whether a score is what an offer's predictions for these suspects say that it should be.
spec fn Machine.is_score_of(self, score: Score, offer: Offer, suspects: [Fault]) -> Bool {
  score.effort == offer.effort
    and score.pairs == @pairs(offer.test, suspects)
    and (score.pairs > 0) == @separates(offer.test, suspects)
    and every suspect in suspects { @predict(suspect, offer.test) returns _ }
}

proof fn Machine.score_counts_pairs(
  self,
  score: Score,
  offer: Offer,
  suspects: [Fault],
  signatures: [Signature],
) {
  require suspects.size == signatures.size
  require every i in 0..suspects.size { @is_signature_of(signatures[i], suspects[i]) }
  require score_of(@circuit, offer, signatures) returns returned and returned == score
  claim @is_score_of(score, offer, suspects)

  if Probe(@circuit, offer.test) returns probe {
    readings = signatures.map(signature => signature.reading(@circuit, probe))
    prove score.pairs == separated_pairs(readings)
    prove every i in 0..suspects.size {
      @predict(suspects[i], offer.test) returns predicted
        and predicted == readings[i]
        and is_tidy(predicted)
    }

    prove every i in 0..suspects.size { @foresee(suspects[i], offer.test) == readings[i] }
    prove identical(readings, suspects.map(suspect => @foresee(suspect, offer.test)))
    prove every i in 0..suspects.size {
      agree(readings[i], readings[0]) == (readings[i] == readings[0])
    } by {
      tidy_readings_agree_if_equal(readings[i], readings[0])
    }
  }
}

proof fn Machine.every_score_counts_pairs(
  self,
  offers: [Offer],
  suspects: [Fault],
  signatures: [Signature],
) {
  require suspects.size == signatures.size
  require every i in 0..suspects.size { @is_signature_of(signatures[i], suspects[i]) }
  claim every offer in offers {
    if score_of(@circuit, offer, signatures) returns score { @is_score_of(score, offer, suspects) }
  } by {
    if score_of(@circuit, offer, signatures) returns score {
      @score_counts_pairs(score, offer, suspects, signatures)
    }
  }
}

// Two predictions that disagree can't both agree with what's seen.
proof fn Machine.rules_out_a_suspect(self, test: Test, suspects: [Fault]) {
  require @separates(test, suspects)
  claim every seen: Reading {
    any suspect in suspects { not agree(@foresee(suspect, test), seen) }
  }
}

proof fn Machine.differs_if_reveals(self, fault: Fault, signature: Signature, test: Test) {
  require @is_signature_of(signature, fault)
  claim if Probe(@circuit, test) returns probe
      and signature.reading(@circuit, probe) returns faulty
      and @sound.reading(@circuit, probe) returns normal {
    @reveals(test, fault) == (faulty != normal)
  }

  if Probe(@circuit, test) returns probe
      and signature.reading(@circuit, probe) returns faulty
      and @sound.reading(@circuit, probe) returns normal {
    tidy_readings_agree_if_equal(faulty, normal)
  }
}

proof fn Machine.is_true_to_its_wiring(self) {
  require @circuit.matches_wiring(), has_no_slip(@circuit.wiring), @sound.is_for(@circuit, none)
  require every fault, signature in @signatures { signature.is_for(@circuit, fault) }
  claim @is_true_to(@circuit.wiring)

  prove every fault: Fault? {
    every test: Test {
      if @predict(fault, test) returns reading {
        is_outcome(@circuit.wiring, listed(fault), test, reading)
      }
    }
  } by {
    if fault is some(cause) { @signatures[cause].reads_the_outcome(@circuit, fault, test) }

    // A sound machine has a signature too.
    @sound.reads_the_outcome(@circuit, none, test)
  }
}
