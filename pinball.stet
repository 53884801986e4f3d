// Finds the single fault in a pinball machine's wiring that explains what its restorer has seen.

import ./src/choice { Score, count_separated, find_best }
import ./src/circuit { Circuit }
import ./src/diagnosis { Diagnosis, verdict_for }
import ./src/faults { Fault }
import ./src/probes { Clue, Probe }
import ./src/readings { Mistake, Observation, Offer, Reading, Test }
import ./src/signature { Signature }
import ./src/usual { Efforts }
import ./src/wiring { Wiring, WiringProblem }

// A machine's compiled wiring. It never changes, so several threads may use one at once.
pub type Machine { circuit: Circuit, sound: Signature, signatures: Map<Fault, Signature> }

// Checks a description, and works out what each single fault would do to the machine.
export fn Machine.new(wiring: Wiring) -> Machine fails WiringProblem {
  circuit = Circuit(wiring)
  sound = Signature(circuit, none)
  signatures = Map.of(circuit.faults, fault => (fault, Signature(circuit, fault)))
  Machine { circuit, sound, signatures }
}

// Returns every single fault that the machine can have.
export fn Machine.faults(self) -> List<Fault> { @signatures.keys() }

// Returns what a test would show if the machine had this fault, or with none if it were sound.
export fn Machine.predict(self, fault: Fault?, test: Test) -> Reading fails Mistake {
  probe = Probe(@circuit, test)
  wanted = fault else return @sound.reading(@circuit, probe)
  @signature_of(wanted).reading(@circuit, probe)
}

// Returns tests to offer to `diagnose`. Between them, they separate any two faults that any test
// can. The caller may change an effort, leave out what can't be done, or offer others as well.
export fn Machine.usual_tests(self, efforts: Efforts) -> List<Offer> {
  usual.usual_tests(@circuit, efforts)
}

// Returns the positions of the offers that would show something abnormal under this fault. Any of
// them can confirm or clear a last suspect, or check a repair.
export fn Machine.symptoms(self, fault: Fault, offers: [Offer]) -> List<Size> fails Mistake {
  signature = @signature_of(fault)
  var positions = List<Size>()
  for at, offer in offers {
    probe = Probe(@circuit, offer.test)
    if signature.reading(@circuit, probe) != @sound.reading(@circuit, probe) { positions.push(at) }
  }

  positions
}

// Returns the faults that agree with all of the observations, and the offered test to do next.
// Nothing is kept between calls, so to take back an observation, call it again without that one.
export fn Machine.diagnose(self, observations: [Observation], offers: [Offer]) -> Diagnosis
    fails Mistake {
  clues = observations.map(observation => Clue(@circuit, observation))
  suspects = @faults().filter(fault => @signatures[fault].explains(@circuit, clues))
  has_symptom = not @sound.explains(@circuit, clues)

  signatures = suspects.map(suspect => @signatures[suspect])
  scores = offers.map(offer => @score(offer, signatures))
  next = find_best(scores)
  Diagnosis { verdict: verdict_for(next is not none, has_symptom, suspects.size), suspects, next }
}

fn Machine.signature_of(self, fault: Fault) -> read Signature fails Mistake {
  @signatures.get(fault) else fail :unknown_fault(fault.part)
}

fn Machine.score(self, offer: Offer, suspects: [Signature]) -> Score fails Mistake {
  probe = Probe(@circuit, offer.test)
  readings = suspects.map(suspect => suspect.reading(@circuit, probe))
  Score { pairs: count_separated(readings), effort: offer.effort }
}
