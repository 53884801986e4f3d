// Ties what the search finds, as positions in `Circuit.faults`, to what the log says of the wiring.

part of suspects

pub spec fn named(circuit: Circuit, left: [List<Size>]) -> [List<Fault>] {
  left.map(suspect => circuit.faults_at(suspect))
}

pub spec fn are_exact(circuit: Circuit, suspects: [List<Fault>], log: [Entry], limit: Int) -> Bool {
  (every suspect in suspects { is_left(circuit.wiring, suspect, log, limit) })
    and are_all_left(circuit.wiring, suspects, log, limit)
    and are_different(suspects)
}

spec fn positions_of(circuit: Circuit, causes: [Fault]) -> [Size] {
  opaque

  claim is_rising(result)
  claim every at in result { at < circuit.faults.size and causes.has(circuit.faults[at]) }
  claim every at, fault in circuit.faults {
    if causes.has(fault) { result.has(at) }
  } by {
    prove range_list(0, circuit.faults.size)[at] == at
  }

  range_list(0, circuit.faults.size)
    .filter(at => circuit.faults.get(at) is some(fault) and causes.has(fault))
    .map(at => Size.of(at) else 0)
}

spec fn is_found(circuit: Circuit, history: History, whole: [Size], limit: Int) -> Bool {
  fits_history(circuit, history, whole)
    and if history.agrees(circuit, []) {
      whole.size == 1
    } else {
      whole.size <= limit and takes_at_least(circuit, history, whole.size)
    }
}

spec fn are_found(
  circuit: Circuit,
  history: History,
  explanations: [List<Size>],
  limit: Int,
) -> Bool {
  every whole: List<Size> {
    explanations.has(whole) == is_found(circuit, history, whole, limit)
  }
}

spec fn are_kept(
  circuit: Circuit,
  history: History,
  explanations: [List<Size>],
  left: [List<Size>],
) -> Bool {
  left.all_distinct(suspect => suspect)
    and (every suspect in left {
      (if history.agrees(circuit, []) { not suspect.is_empty() })
        and any whole in explanations { suspect == history.kept(whole) }
    })
    and every whole in explanations {
      left.has(history.kept(whole))
        or (history.agrees(circuit, []) and history.kept(whole).is_empty())
    }
}

proof fn is_normal_if_nothing_fits(circuit: Circuit, history: History, log: [Entry]) {
  require history.is_for(circuit, log)
  claim history.agrees(circuit, []) == is_normal_log(circuit.wiring, log)

  history.agrees_with_the_log(circuit, log, [])
  prove identical(circuit.faults_at([]), [])
}

proof fn could_begin_if_it_fits(circuit: Circuit, history: History, log: [Entry], whole: [Size]) {
  require history.is_for(circuit, log), fits_history(circuit, history, whole)

  spec causes = circuit.faults_at(whole)
  claim could_begin_with(circuit.wiring, causes, log) and causes.size == whole.size

  history.agrees_with_the_log(circuit, log, whole)
  prove is_possible(circuit, whole)
  prove is_combination(circuit.wiring, causes)
}

proof fn leave_the_same(circuit: Circuit, these: [Fault], those: [Fault], log: [Entry]) {
  require have_same_faults(these, those)
  claim have_same_faults(left_of(circuit.wiring, these, log), left_of(circuit.wiring, those, log))
}

proof fn agree_alike(circuit: Circuit, these: [Fault], those: [Fault], log: [Entry], at: Int) {
  require have_same_faults(these, those), 0 <= at < log.size
  claim agrees_at(circuit.wiring, these, log, at) == agrees_at(circuit.wiring, those, log, at)

  leave_the_same(circuit, these, those, log[..at])
  if log[at] is :observed(seen) {
    wiring = circuit.wiring
    have_same_outcomes(
      wiring,
      left_of(wiring, these, log[..at]),
      left_of(wiring, those, log[..at]),
      seen.test,
      seen.reading,
    )
  }
}

proof fn has_positions(circuit: Circuit, causes: [Fault]) {
  require circuit.is_compiled(), is_combination(circuit.wiring, causes)

  spec whole = positions_of(circuit, causes)
  claim is_possible(circuit, whole) and whole.size <= causes.size
  claim have_same_faults(circuit.faults_at(whole), causes)

  pigeonhole(whole, at => circuit.faults.get(at) else Fault { part: "", kind: :dead_load }, causes)
}

proof fn fits_by_its_positions(circuit: Circuit, history: History, log: [Entry], causes: [Fault]) {
  require history.is_for(circuit, log), could_begin_with(circuit.wiring, causes, log)

  spec whole = positions_of(circuit, causes)
  claim fits_history(circuit, history, whole) and whole.size <= causes.size
  claim have_same_faults(circuit.faults_at(whole), causes)

  has_positions(circuit, causes)
  prove every at in 0..log.size {
    agrees_at(circuit.wiring, circuit.faults_at(whole), log, at)
  } by {
    agree_alike(circuit, circuit.faults_at(whole), causes, log, at)
  }
}

proof fn explains_if_found(
  circuit: Circuit,
  history: History,
  log: [Entry],
  whole: [Size],
  limit: Int,
) {
  require history.is_for(circuit, log), is_found(circuit, history, whole, limit)
  claim is_explanation(circuit.wiring, circuit.faults_at(whole), log, limit)
    and circuit.faults_at(whole).size == whole.size

  is_normal_if_nothing_fits(circuit, history, log)
  could_begin_if_it_fits(circuit, history, log, whole)
  prove every other: List<Fault> {
    if not history.agrees(circuit, []) and could_begin_with(circuit.wiring, other, log) {
      other.size >= whole.size
    }
  } by {
    fits_by_its_positions(circuit, history, log, other)
  }
}

proof fn is_found_if_it_explains(
  circuit: Circuit,
  history: History,
  log: [Entry],
  causes: [Fault],
  limit: Int,
) {
  require history.is_for(circuit, log), is_explanation(circuit.wiring, causes, log, limit)

  spec whole = positions_of(circuit, causes)
  claim is_found(circuit, history, whole, limit) and whole.size == causes.size
  claim have_same_faults(circuit.faults_at(whole), causes)

  is_normal_if_nothing_fits(circuit, history, log)
  fits_by_its_positions(circuit, history, log, causes)
  prove every other: List<Size> {
    if not history.agrees(circuit, []) and fits_history(circuit, history, other) {
      other.size >= causes.size
    }
  } by {
    could_begin_if_it_fits(circuit, history, log, other)
  }

  prove if causes.size > 0 { circuit.faults_at(whole).has(causes[0]) }
}

proof fn counts_the_faults(
  circuit: Circuit,
  history: History,
  log: [Entry],
  explanations: [List<Size>],
  limit: Int,
  count: Int,
) {
  require history.is_for(circuit, log), are_found(circuit, history, explanations, limit)
  require count
    == if not history.agrees(circuit, []) and explanations.first() is some(first) {
      first.size
    } else {
      0
    }

  claim is_fault_count(circuit.wiring, count, log, limit)

  is_normal_if_nothing_fits(circuit, history, log)
  if explanations.first() is some(first) { explains_if_found(circuit, history, log, first, limit) }
  prove every causes: List<Fault> {
    if not history.agrees(circuit, []) and is_explanation(circuit.wiring, causes, log, limit) {
      causes.size == count
    }
  } by {
    is_found_if_it_explains(circuit, history, log, causes, limit)
  }
}

proof fn keeps_a_suspect(
  circuit: Circuit,
  history: History,
  log: [Entry],
  whole: [Size],
  limit: Int,
) {
  require history.is_for(circuit, log), is_found(circuit, history, whole, limit)

  spec kept = history.kept(whole)
  claim is_rising(kept) and every at in kept { at < circuit.faults.size }
  claim if not history.agrees(circuit, []) or not kept.is_empty() {
    is_left(circuit.wiring, circuit.faults_at(kept), log, limit)
  }

  is_normal_if_nothing_fits(circuit, history, log)
  explains_if_found(circuit, history, log, whole, limit)
  history.keeps_what_is_left(circuit, log, whole)
  prove is_possible(circuit, whole)
  prove if not kept.is_empty() { circuit.faults_at(kept).has(circuit.faults[kept[0]]) }
}

proof fn differ_by_name(circuit: Circuit, these: [Size], those: [Size]) {
  require is_rising(these), every at in these { at < circuit.faults.size }
  require is_rising(those), every at in those { at < circuit.faults.size }
  claim if have_same_faults(circuit.faults_at(these), circuit.faults_at(those)) { these == those }

  if have_same_faults(circuit.faults_at(these), circuit.faults_at(those)) {
    same_members_sorted(these, those, (a, b) => a < b)
  }
}

proof fn lists_what_it_leaves(
  circuit: Circuit,
  history: History,
  log: [Entry],
  explanations: [List<Size>],
  limit: Int,
  left: [List<Size>],
  causes: [Fault],
) {
  require history.is_for(circuit, log),
    are_found(circuit, history, explanations, limit),
    are_kept(circuit, history, explanations, left)
  require is_explanation(circuit.wiring, causes, log, limit)

  spec remains = left_of(circuit.wiring, causes, log)
  claim (is_normal_log(circuit.wiring, log) and remains.is_empty())
    or any suspect in named(circuit, left) { have_same_faults(suspect, remains) }

  is_normal_if_nothing_fits(circuit, history, log)
  is_found_if_it_explains(circuit, history, log, causes, limit)
  whole = positions_of(circuit, causes)
  prove explanations.has(whole)
  history.keeps_what_is_left(circuit, log, whole)
  leave_the_same(circuit, circuit.faults_at(whole), causes, log)
  prove have_same_faults(circuit.faults_at(history.kept(whole)), remains)
}

proof fn leaves_the_suspects(
  circuit: Circuit,
  history: History,
  log: [Entry],
  explanations: [List<Size>],
  limit: Int,
  left: [List<Size>],
) {
  require history.is_for(circuit, log),
    are_found(circuit, history, explanations, limit),
    are_kept(circuit, history, explanations, left)
  claim are_exact(circuit, named(circuit, left), log, limit)

  (wiring, suspects) = (circuit.wiring, named(circuit, left))
  prove every suspect in left {
    is_rising(suspect)
      and (every at in suspect { at < circuit.faults.size })
      and is_left(wiring, circuit.faults_at(suspect), log, limit)
  } by {
    if explanations.first_where(whole => suspect == history.kept(whole)) is some(whole) {
      keeps_a_suspect(circuit, history, log, whole, limit)
    }
  }

  prove every i in 0..left.size {
    every j in 0..i { not have_same_faults(suspects[j], suspects[i]) }
  } by {
    differ_by_name(circuit, left[j], left[i])
  }

  prove every causes: List<Fault> {
    if is_explanation(wiring, causes, log, limit) {
      (is_normal_log(wiring, log) and left_of(wiring, causes, log).is_empty())
        or any suspect in suspects { have_same_faults(suspect, left_of(wiring, causes, log)) }
    }
  } by {
    lists_what_it_leaves(circuit, history, log, explanations, limit, left, causes)
  }
}

spec fn are_damages_of(circuit: Circuit, damages: [Damage], suspects: [List<Fault>]) -> Bool {
  damages.size == suspects.size
    and every at, damage in damages { damage.is_for(circuit, suspects[at]) }
}

proof fn tells_apart_if_unequal(
  circuit: Circuit,
  test: Test,
  a: [Fault],
  b: [Fault],
  this: Reading,
  that: Reading,
) {
  require circuit.is_compiled(), is_tidy(this), is_tidy(that)
  require is_outcome(circuit.wiring, a, test, this), is_outcome(circuit.wiring, b, test, that)
  claim tells_apart(circuit.wiring, test, a, b) == (this != that)

  tidy_readings_agree_if_equal(this, that)
  prove every reading: Reading {
    if is_outcome(circuit.wiring, a, test, reading)
        and is_outcome(circuit.wiring, b, test, reading) {
      this == that
    }
  } by {
    has_one_outcome(circuit.wiring, a, test, this, reading)
    has_one_outcome(circuit.wiring, b, test, that, reading)
  }
}

proof fn counts_the_pairs(
  circuit: Circuit,
  test: Test,
  suspects: [List<Fault>],
  readings: [Reading],
) {
  require circuit.is_compiled(), readings.size == suspects.size
  require every at, reading in readings {
    is_tidy(reading) and is_outcome(circuit.wiring, suspects[at], test, reading)
  }

  claim separated_pairs(readings) == pairs_told_apart(circuit.wiring, test, suspects)
  claim (separated_pairs(readings) > 0) == divides(circuit.wiring, test, suspects)

  prove every i in 0..readings.size {
    every j in 0..i {
      tells_apart(circuit.wiring, test, suspects[j], suspects[i]) == (readings[j] != readings[i])
    }
  } by {
    tells_apart_if_unequal(circuit, test, suspects[j], suspects[i], readings[j], readings[i])
  }
}

// Whether a score is what the wiring says that it should be, for this offer and these suspects.
spec fn is_score_of(circuit: Circuit, score: Score, offer: Offer, suspects: [List<Fault>]) -> Bool {
  score.effort == offer.effort
    and score.pairs == pairs_told_apart(circuit.wiring, offer.test, suspects)
    and (score.pairs > 0) == divides(circuit.wiring, offer.test, suspects)
}

proof fn score_counts_pairs(
  circuit: Circuit,
  score: Score,
  offer: Offer,
  suspects: [List<Fault>],
  damages: [Damage],
) {
  require circuit.is_compiled(), are_damages_of(circuit, damages, suspects)
  require score_of(circuit, offer, damages) returns returned and returned == score
  claim is_score_of(circuit, score, offer, suspects)

  if Probe(circuit, offer.test) returns probe {
    readings = damages.map(damage => damage.reading(circuit, probe))
    prove every i in 0..readings.size {
      is_tidy(readings[i]) and is_outcome(circuit.wiring, suspects[i], offer.test, readings[i])
    } by {
      damages[i].reads_the_outcome(circuit, suspects[i], offer.test)
    }

    counts_the_pairs(circuit, offer.test, suspects, readings)
  }
}

proof fn every_score_counts_pairs(
  circuit: Circuit,
  offers: [Offer],
  suspects: [List<Fault>],
  damages: [Damage],
) {
  require circuit.is_compiled(), are_damages_of(circuit, damages, suspects)
  claim every offer in offers {
    if score_of(circuit, offer, damages) returns score {
      is_score_of(circuit, score, offer, suspects)
    }
  } by {
    if score_of(circuit, offer, damages) returns score {
      score_counts_pairs(circuit, score, offer, suspects, damages)
    }
  }
}
