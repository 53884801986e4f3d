// Works out what a log's explanations leave, and which test best divides those suspects. Here a
// fault is a position in `Circuit.faults`.

part suspects_match

import ./choice { Score, choose, score_of, separated_pairs }
import ./circuit { Circuit }
import ./damage { Damage }
import ./faults { Fault }
import ./history { History }
import ./probes { Probe, can_do, can_enter }
import ./proofs/same_faults { have_same_outcomes }
import ./readings {
  Entry, Mistake, Offer, Reading, Test, is_rising, is_tidy, tidy_readings_agree_if_equal,
}
import ./search {
  are_stuck_both_ways, each_once, is_possible, fits_history, single_explanations,
  smallest_explanations, takes_at_least,
}
import ./spec/advice { divides, is_best_advice, pairs_told_apart, tells_apart }
import ./spec/combinations { have_same_faults, is_combination }
import ./spec/logs {
  agrees_at, are_all_left, are_different, could_begin_with, is_explanation, is_fault_count, is_left,
  is_normal_log, left_of,
}
import ./spec/outcomes { has_one_outcome, is_outcome }

pub data Suspects { has_symptom: Bool, fault_count: Size, left: List<List<Size>> }

pub fn Suspects.new(circuit: Circuit, log: [Entry], limit: Size) -> Suspects fails Mistake {
  proved require circuit.is_compiled()
  claim succeeds == every entry in log { can_enter(circuit, entry) }
  claim if succeeds { result.has_symptom == not is_normal_log(circuit.wiring, log) }
  claim if succeeds {
    is_fault_count(circuit.wiring, result.fault_count, log, limit)
  }

  claim if succeeds { are_exact(circuit, named(circuit, result.left), log, limit) }

  history = History(circuit, log)
  has_symptom = not history.fits(circuit, [])
  proof is_normal_if_nothing_fits(circuit, history, log)
  explanations = if has_symptom {
    smallest_explanations(circuit, history, limit)
  } else {
    single_explanations(circuit, history)
  }

  fault_count = if has_symptom and explanations.first() is some(first) { first.size } else { 0 }
  proof counts_the_faults(circuit, history, log, explanations, limit, fault_count)

  remains = explanations.map(start => history.left_of(start))
  left = each_once(remains.filter(suspect => has_symptom or not suspect.is_empty()))
  proof leaves_the_suspects(circuit, history, log, explanations, limit, left)
  Suspects { has_symptom, fault_count, left }
}

pub fn Suspects.faults(self, circuit: Circuit) -> List<List<Fault>> {
  claim identical(result, named(circuit, @left))

  @left.map(suspect => look_up_faults(circuit, suspect))
}

// Returns the position of the offer that best divides them, if any does.
pub fn Suspects.choose(self, circuit: Circuit, offers: [Offer]) -> Size? fails Mistake {
  proved require circuit.is_compiled()

  spec suspects = named(circuit, @left)
  claim succeeds == every offer in offers { can_do(circuit, offer.test) }
  claim if succeeds {
    (result is not none) == any offer in offers { divides(circuit.wiring, offer.test, suspects) }
  }

  claim if succeeds and result is some(at) {
    at < offers.size
      and divides(circuit.wiring, offers[at].test, suspects)
      and is_best_advice(circuit.wiring, at, offers, suspects)
  }

  damages = @left.map(suspect => Damage(circuit, suspect))
  proof every_score_counts_pairs(circuit, offers, suspects, damages)
  choose(circuit, offers, damages)
}

fn look_up_faults(circuit: Circuit, positions: [Size]) -> List<Fault> {
  claim identical(result, circuit.faults_at(positions))

  positions.map(at => circuit.faults[at])
}
