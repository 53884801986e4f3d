// Finds the faults in a pinball machine's wiring that explain what its restorer has seen.
//
// This file has the library's calls and their claims. The workings of `diagnose` are in
// src/single_fault.stet, and those of `follow` are in src/suspects.stet.

part src/single_fault, src/single_fault_match, src/spec/predictions

import ./src/choice { Score, choose, is_as_good, score_of, separated_pairs }
import ./src/circuit { Circuit }
import ./src/complaints { each_failure_has_passed, open_complaints }
import ./src/damage { Damage }
import ./src/diagnosis { Diagnosis, Progress, shared_faults, verdict_for }
import ./src/faults { Fault }
import ./src/probes { Clue, Probe, can_do, can_enter, makes_sense }
import ./src/proofs/rules { shows_what_should_be_closed }
import ./src/proofs/same_faults { have_same_outcomes }
import ./src/readings {
  Entry, Mistake, Observation, Offer, Reading, Test, agree, is_rising, is_tidy,
  tidy_readings_agree_if_equal,
}
import ./src/signature { Signature }
import ./src/spec/advice { divides, is_best_advice }
import ./src/spec/checks { has_no_slip }
import ./src/spec/combinations { have_same_faults, is_combination }
import ./src/spec/copper { listed, has_point }
import ./src/spec/logs {
  are_all_left, are_different, has_no_repaired_fault, has_passed_since, is_abnormal, is_fault_count,
  is_left, is_normal_log, is_open_complaint, is_removed,
}
import ./src/spec/meter { can_be_fooled }
import ./src/spec/outcomes { has_one_outcome, is_outcome }
import ./src/spec/parts { faults_of, parts_of }
import ./src/spec/scan { is_shown, should_be_closed }
import ./src/suspects as several { Suspects }
import ./src/usual { Efforts }
import ./src/wiring { Wiring, WiringProblem }

// A machine's compiled wiring. It never changes, so several threads may use one at once.
pub type Machine { circuit: Circuit, sound: Signature, signatures: Map<Fault, Signature> }
  claim @circuit.is_compiled()

// Checks a description, and works out what each single fault would do to the machine.
export fn Machine.new(wiring: Wiring) -> Machine fails WiringProblem {
  // It refuses a description with a slip in it, and no other.
  claim succeeds == has_no_slip(wiring)

  // No fault of any part is left out, so no other part takes the blame for it.
  claim if succeeds { result.faults() == faults_of(parts_of(wiring)) }

  // The names that a test can use are exactly those in the description.
  claim if succeeds {
    (every name: Text { result.circuit.points.has(name) == has_point(wiring, name) })
      and (every name: Text {
        result.circuit.loads.has(name) == any load in wiring.loads { load.name == name }
      })
      and every number: Int {
        result.circuit.switches.has(number)
          == any switch in wiring.grid.switches { switch.number == number }
      }
  }

  // What it predicts is what the fault does in this wiring.
  claim if succeeds { result.is_true_to(wiring) }

  // The claims about several faults are about this same wiring.
  claim if succeeds { identical(result.circuit.wiring, wiring) }

  circuit = Circuit(wiring)
  sound = Signature(circuit, none)
  signatures = Map.of(circuit.faults, fault => (fault, Signature(circuit, fault)))
  machine = Machine { circuit, sound, signatures }
  proof machine.is_true_to_its_wiring()
  machine
}

// Returns every single fault that the machine can have.
export fn Machine.faults(self) -> List<Fault> { @signatures.keys() }

// Returns what a test would show if the machine had this fault, or with none if it were sound.
export fn Machine.predict(self, fault: Fault?, test: Test) -> Reading fails Mistake {
  claim succeeds == (can_do(@circuit, test) and if fault is some(cause) { @faults().has(cause) })
  claim if succeeds { is_tidy(result) }

  probe = Probe(@circuit, test)
  wanted = fault else return @sound.reading(@circuit, probe)
  @signature_of(wanted).reading(@circuit, probe)
}

// Returns what a test would show if the machine had all of these faults at once. One may hide or
// reveal another. Their order doesn't matter, and nor do repeats.
export fn Machine.predict_together(self, faults: [Fault], test: Test) -> Reading fails Mistake {
  claim succeeds == (can_do(@circuit, test) and is_combination(@circuit.wiring, faults))

  // It's what following the current through the wiring gives.
  claim if succeeds {
    is_tidy(result) and is_outcome(@circuit.wiring, faults, test, result)
  }

  probe = Probe(@circuit, test)
  positions = faults.map(fault => {
    @circuit.find_fault(fault.part, fault.kind) else fail Mistake.unknown_fault(fault.part)
  })

  for fault in faults {
    if faults.any(other => fault.rules_out(other)) { fail :stuck_both_ways(fault.part) }
  }

  damage = Damage(@circuit, positions)
  reading = damage.reading(@circuit, probe)
  spec causes = @circuit.faults_at(positions)
  prove have_same_faults(causes, faults)
  proof damage.reads_the_outcome(@circuit, causes, test)
  proof have_same_outcomes(@circuit.wiring, causes, faults, test, reading)
  reading
}

// Returns tests to offer to `diagnose`. Under one fault, none of them can be fooled by a meter that
// reads through loads, and between them they separate any two faults that any such test can. The
// caller may change an effort, leave out what can't be done, or offer others as well.
export fn Machine.usual_tests(self, efforts: Efforts) -> List<Offer> {
  usual.usual_tests(@circuit, efforts)
}

// Returns the positions of the offers that would show something abnormal under this fault. Any of
// them can confirm or clear a last suspect, or check a repair.
export fn Machine.symptoms(self, fault: Fault, offers: [Offer]) -> List<Size> fails Mistake {
  claim succeeds
    == (@faults().has(fault) and every offer in offers { can_do(@circuit, offer.test) })

  // It lists each such offer once, in order, and nothing else.
  claim if succeeds {
    is_rising(result) and every at in result { at < offers.size }
  }

  claim if succeeds {
    every at, offer in offers { result.has(at) == @reveals(offer.test, fault) }
  }

  signature = @signature_of(fault)
  var positions = List<Size>()
  for at, offer in offers {
    invariant every earlier in offers[..at] { can_do(@circuit, earlier.test) }
    invariant is_rising(positions) and every earlier in positions { earlier < at }
    invariant every i in 0..at { positions.has(i) == @reveals(offers[i].test, fault) }

    probe = Probe(@circuit, offer.test)
    proof @differs_if_reveals(fault, signature, offer.test)
    if signature.reading(@circuit, probe) != @sound.reading(@circuit, probe) { positions.push(at) }
  }

  positions
}

// Returns the faults that agree with all of the observations, and the offered test to do next.
// Nothing is kept between calls, so to take back an observation, call it again without that one.
export fn Machine.diagnose(self, observations: [Observation], offers: [Offer]) -> Diagnosis
    fails Mistake {
  // It refuses the slips, and nothing else.
  claim succeeds
    == (every seen in observations { makes_sense(@circuit, seen) }
      and every offer in offers { can_do(@circuit, offer.test) })

  // A suspect stays on the list exactly when it agrees with every observation.
  claim if succeeds {
    every fault: Fault {
      result.suspects.has(fault) == (@faults().has(fault) and @fits(fault, observations))
    }
  }

  // Each is listed once, in the order of `faults`.
  claim if succeeds {
    result.suspects.all_distinct(suspect => suspect)
      and result.suspects == @faults().filter(fault => @fits(fault, observations))
  }

  // A suggested test separates two suspects, and there's one whenever any offer would.
  claim if succeeds and result.next is some(at) {
    at < offers.size and @separates(offers[at].test, result.suspects)
  }

  claim if succeeds {
    (result.next is not none) == any offer in offers { @separates(offer.test, result.suspects) }
  }

  // It's never wasted: whatever it shows, a suspect is ruled out.
  claim if succeeds and result.next is some(at) {
    every seen: Reading {
      any suspect in result.suspects { not agree(@foresee(suspect, offers[at].test), seen) }
    }
  }

  // No offer separates more pairs of suspects for its effort.
  claim if succeeds and result.next is some(at) {
    @is_best_offer(offers[at], offers, result.suspects)
  }

  // Of those that are as good, it's the one that separates the most, and then the first.
  claim if succeeds and result.next is some(at) { @wins_ties(at, offers, result.suspects) }

  // The verdict says how things stand.
  spec is_normal = @fits(none, observations)
  claim if succeeds {
    match result.verdict {
      :keep_testing => result.next is not none
      :nothing_wrong => is_normal and result.suspects.is_empty()
      :unconfirmed => is_normal and not result.suspects.is_empty() and result.next is none
      :unexplained => not is_normal and result.suspects.is_empty()
      :found => not is_normal and result.suspects.size == 1
      :tied => not is_normal and result.suspects.size > 1 and result.next is none
      :retest | :repaired => false
    }
  }

  (suspects, has_symptom) = @narrow_down(observations)
  next = @choose(suspects, offers)
  proof if next is some(at) { @rules_out_a_suspect(offers[at].test, suspects) }
  prove if next is not none { suspects.size > 1 }
  verdict = verdict_for(
    next is not none,
    has_symptom,
    suspects.size,
    is_mended: false,
    has_open_complaint: has_symptom,
  )
  Diagnosis { verdict, suspects, next }
}

// Follows a machine through a log of observations and repairs, supposing that it began with as few
// faults as explain them, up to a limit of 1, 2 or 3. Returns what may be left of those, what's
// ready to repair, and the offered test to do next. Nothing is kept between calls.
export fn Machine.follow(self, log: [Entry], offers: [Offer], limit: Int) -> Progress
    fails Mistake {
  // It refuses the slips, and nothing else.
  claim succeeds
    == (1 <= limit <= 3
      and (every entry in log { can_enter(@circuit, entry) })
      and every offer in offers { can_do(@circuit, offer.test) })

  // The suspects are exactly what the smallest explanations of the whole log leave, once each.
  spec wiring = @circuit.wiring
  claim if succeeds {
    (every suspect in result.suspects { is_left(wiring, suspect, log, limit) })
      and are_all_left(wiring, result.suspects, log, limit)
      and are_different(result.suspects)
  }

  claim if succeeds { is_fault_count(wiring, result.fault_count, log, limit) }

  // A suggested test separates two suspects, and there's one whenever any offer would.
  claim if succeeds {
    (result.next is not none)
      == any offer in offers { divides(wiring, offer.test, result.suspects) }
  }

  // It's the best for its effort, and ties go as they do in `diagnose`.
  claim if succeeds and result.next is some(at) {
    at < offers.size
      and divides(wiring, offers[at].test, result.suspects)
      and is_best_advice(wiring, at, offers, result.suspects)
  }

  // The verdict says how things stand.
  spec is_normal = is_normal_log(wiring, log)
  claim if succeeds {
    is_mended = result.suspects.size == 1 and result.suspects[0].is_empty()
    match result.verdict {
      :keep_testing => result.next is not none
      :nothing_wrong => is_normal and result.suspects.is_empty()
      :unconfirmed => is_normal and not result.suspects.is_empty() and result.next is none
      :unexplained => not is_normal and result.suspects.is_empty()
      :found => not is_normal and result.suspects.size == 1 and not is_mended
      :tied => not is_normal and result.suspects.size > 1 and result.next is none
      :retest => not is_normal and is_mended and not result.open_complaints.is_empty()
      :repaired => not is_normal and is_mended and result.open_complaints.is_empty()
    }
  }

  // The open complaints are each test's latest observation where that's abnormal, in order.
  claim if succeeds {
    is_rising(result.open_complaints) and every at: Size {
      result.open_complaints.has(at) == is_open_complaint(wiring, log, at)
    }
  }

  // It never says `repaired` while a test that failed hasn't passed since.
  claim if succeeds and result.verdict == :repaired {
    every at, entry in log {
      if is_abnormal(wiring, entry) { has_passed_since(wiring, log, at) }
    }
  }

  // Once a result is abnormal, the faults that are ready to repair are those that the suspects all
  // have, once each and in the machine's order.
  claim if succeeds and not is_normal and not result.suspects.is_empty() {
    result.ready_to_repair
      == faults_of(parts_of(wiring))
        .filter(fault => every suspect in result.suspects { suspect.has(fault) })
  }

  // No part is blamed while the machine may be sound, or when nothing explains the results.
  claim if succeeds and (is_normal or result.suspects.is_empty()) {
    result.ready_to_repair.is_empty()
  }

  // It never calls for a repair that some suspect doesn't need, or that the log has already made.
  claim if succeeds {
    every fault in result.ready_to_repair {
      (every suspect in result.suspects { suspect.has(fault) })
        and not is_removed(wiring, log, fault)
    }
  }

  if limit is not 1..=3 { fail :bad_limit(limit) }
  found = Suspects(@circuit, log, limit)
  suspects = found.faults(@circuit)
  next = found.choose(@circuit, offers)
  open = open_complaints(@circuit, log)
  proof if open.is_empty() { each_failure_has_passed(wiring, log) }
  verdict = verdict_for(
    next is not none,
    found.has_symptom,
    suspects.size,
    is_mended: suspects is [[]],
    has_open_complaint: not open.is_empty(),
  )

  // While every result is normal the machine may be sound, so even a last suspect isn't blamed.
  ready_to_repair = if found.has_symptom { shared_faults(@circuit.faults, suspects) } else { [] }
  proof if suspects.first() is some(first) { has_no_repaired_fault(wiring, first, log, limit) }
  Progress {
    verdict,
    suspects,
    next,
    fault_count: found.fault_count,
    open_complaints: open,
    ready_to_repair,
  }
}

// The two halves together: whatever the wiring, a part's fault is a suspect exactly when it would
// give the results that were seen. So the real fault is never cleared by a true observation.
pub proof fn suspects_are_true_to_the_wiring(
  wiring: Wiring,
  fault: Fault,
  observations: [Observation],
  offers: [Offer],
) {
  require faults_of(parts_of(wiring)).has(fault)
  claim if Machine(wiring) returns machine
      and machine.diagnose(observations, offers) returns diagnosis
      and every seen in observations { machine.predict(fault, seen.test) returns _ } {
    diagnosis.suspects.has(fault)
      == every seen in observations { is_outcome(wiring, listed(fault), seen.test, seen.reading) }
  }

  if Machine(wiring) returns machine {
    prove every seen in observations {
      if machine.predict(fault, seen.test) returns predicted {
        agree(predicted, seen.reading) == is_outcome(wiring, listed(fault), seen.test, seen.reading)
      }
    } by {
      if machine.predict(fault, seen.test) returns predicted {
        has_one_outcome(wiring, listed(fault), seen.test, predicted, seen.reading)
      }
    }
  }
}

// A sound machine is expected to show each ordinary switch just while it's held, and each one
// that's closed at rest just while it isn't.
pub proof fn a_sound_machine_shows_its_closed_switches(wiring: Wiring, held: List<Int>) {
  claim if Machine(wiring) returns machine and machine.predict(none, :hold(held)) returns reading {
    reading is :shows(numbers) and every switch in wiring.grid.switches {
      numbers.has(switch.number)
        == if switch.is_closed_at_rest {
          not held.has(switch.number)
        } else {
          held.has(switch.number)
        }
    }
  }

  if Machine(wiring) returns _ {
    prove every switch in wiring.grid.switches {
      is_shown(wiring, [], held, switch) == should_be_closed(switch, held)
    } by {
      shows_what_should_be_closed(wiring, held, switch)
    }
  }
}

// Whatever the wiring, and whichever switches are closed at rest, true results from a sound machine
// never have a part blamed, nor the machine called faulty.
pub proof fn a_sound_machine_is_never_blamed(
  wiring: Wiring,
  observations: [Observation],
  offers: [Offer],
) {
  require every seen in observations { is_outcome(wiring, [], seen.test, seen.reading) }
  claim if Machine(wiring) returns machine
      and machine.diagnose(observations, offers) returns diagnosis
      and every seen in observations { machine.predict(none, seen.test) returns _ } {
    diagnosis.verdict is :keep_testing | :unconfirmed | :nothing_wrong
  }

  if Machine(wiring) returns machine {
    prove every seen in observations {
      if machine.predict(none, seen.test) returns predicted { agree(predicted, seen.reading) }
    } by {
      if machine.predict(none, seen.test) returns predicted {
        has_one_outcome(wiring, [], seen.test, predicted, seen.reading)
      }
    }
  }
}

// Whatever the wiring, a meter gives the right answer to each usual test, though it beeps through
// loads, and reads power through them.
pub proof fn no_usual_test_can_be_fooled(wiring: Wiring, efforts: Efforts) {
  claim if Machine(wiring) returns machine and machine.usual_tests(efforts) returns offers {
    every offer in offers { not can_be_fooled(wiring, offer.test) }
  }
}
