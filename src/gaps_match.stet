// Shows that no explanation is lost when a block of faults is cleared.

part of gaps

// Whether nothing fits the stage unless it goes further than the trial, in the way that's needed.
spec fn is_beyond(circuit: Circuit, stage: Stage, trial: [Size], needs: Paths) -> Bool {
  opaque
  every whole: List<Size> {
    if stage.agrees(circuit, whole) { not is_within(circuit, whole, trial, needs) }
  }
}

spec fn gives(circuit: Circuit, fault: Size, paths: Paths) -> Bool {
  circuit.faults.get(fault) is some(cause) and cause.kind.paths() == paths
}

// Whether the trial goes at least as far as the whole does, in the way that's needed.
spec fn is_within(circuit: Circuit, whole: [Size], trial: [Size], needs: Paths) -> Bool {
  (every at in whole {
    if gives(circuit, at, needs) { trial.has(at) }
  }) and every at in trial { gives(circuit, at, needs) or whole.has(at) }
}

spec fn is_short_of(clue: Clue, reading: Reading, needs: Paths) -> Bool {
  match needs {
    :more => goes_further(clue.probe is :diode(_), clue.reading, reading)
    :fewer => goes_further(clue.probe is :diode(_), reading, clue.reading)
  }
}

proof fn stays_within(circuit: Circuit, stage: Stage, whole: [Size], trial: [Size], needs: Paths) {
  require circuit.is_compiled(), is_within(circuit, whole, trial, needs)

  spec (real, tried) = (circuit.faults_at(stage.kept(whole)), circuit.faults_at(stage.kept(trial)))
  claim match needs {
    :more => is_narrower(circuit.wiring, real, tried)
    :fewer => is_narrower(circuit.wiring, tried, real)
  }

  prove is_within(circuit, stage.kept(whole), stage.kept(trial), needs)
}

proof fn falls_short(
  circuit: Circuit,
  stage: Stage,
  trial: [Size],
  at: Int,
  reading: Reading,
  needs: Paths,
  whole: [Size],
) {
  require circuit.is_compiled(), stage.is_for(circuit), 0 <= at < stage.clues.size
  require stage.log[stage.first + at] is :observed(seen)
    and is_outcome(circuit.wiring, circuit.faults_at(stage.kept(trial)), seen.test, reading)
  require is_short_of(stage.clues[at], reading, needs), is_within(circuit, whole, trial, needs)
  claim not stage.agrees(circuit, whole)

  stays_within(circuit, stage, whole, trial, needs)
  stage.agrees_by_what_it_keeps(circuit, whole, at)
  (real, tried) = (circuit.faults_at(stage.kept(whole)), circuit.faults_at(stage.kept(trial)))
  if stage.log[stage.first + at] is :observed(seen)
      and is_outcome(circuit.wiring, real, seen.test, seen.reading) {
    prove (stage.clues[at].probe is :diode(_)) == (seen.test is :diode(_))
    match needs {
      :more => goes_no_further(circuit.wiring, real, tried, seen.test, seen.reading, reading)
      :fewer => goes_no_further(circuit.wiring, tried, real, seen.test, reading, seen.reading)
    }
  }
}

proof fn puts_it_beyond(
  circuit: Circuit,
  stage: Stage,
  damage: Damage,
  trial: [Size],
  at: Int,
  needs: Paths,
) {
  require circuit.is_compiled(),
    stage.is_for(circuit),
    stage.is_damage_of(circuit, damage, trial),
    0 <= at < stage.clues.size
  claim if damage.reading(circuit, stage.clues[at].probe) returns reading
      and is_short_of(stage.clues[at], reading, needs) {
    is_beyond(circuit, stage, trial, needs)
  }

  if stage.log[stage.first + at] is :observed(seen)
      and damage.reading(circuit, stage.clues[at].probe) returns reading
      and is_short_of(stage.clues[at], reading, needs) {
    damage.reads_the_outcome(circuit, circuit.faults_at(stage.kept(trial)), seen.test)
    prove every whole: List<Size> {
      if is_within(circuit, whole, trial, needs) { not stage.agrees(circuit, whole) }
    } by {
      falls_short(circuit, stage, trial, at, reading, needs, whole)
    }
  }
}

pub spec fn Gap.is_in(self, circuit: Circuit, history: History, partial: [Size]) -> Bool {
  @is_real(circuit)
    and identical(@partial, partial)
    and any stage in history.stages { identical(stage, @stage) }
}

pub spec fn Gap.is_real(self, circuit: Circuit) -> Bool {
  circuit.is_compiled() and @stage.is_for(circuit) and is_beyond(circuit, @stage, @partial, @needs)
}

pub spec fn Gap.wants(self, circuit: Circuit, fault: Size) -> Bool { gives(circuit, fault, @needs) }

// Whether these faults include the partial combination, and fit the gap's stage.
pub spec fn Gap.is_closed_by(self, circuit: Circuit, whole: [Size]) -> Bool {
  (every at in @partial { whole.has(at) }) and @stage.agrees(circuit, whole)
}

// Whether the culprits are among the others, and any choice of those that closes the gap has one.
pub spec fn Gap.needs_one_of(self, circuit: Circuit, culprits: [Size], others: [Size]) -> Bool {
  (every at in culprits { others.has(at) }) and every whole: List<Size> {
    if @is_closed_by(circuit, whole) and every at in whole { @partial.has(at) or others.has(at) } {
      any at in whole { culprits.has(at) }
    }
  }
}

// Whether any faults that close the gap have a helpful one that's in neither the partial
// combination nor the block.
pub spec fn Gap.outlasts(self, circuit: Circuit, block: [Size]) -> Bool {
  opaque
  every whole: List<Size> {
    if @is_closed_by(circuit, whole) {
      any at in whole {
        @wants(circuit, at) and not @partial.has(at) and not block.has(at)
      }
    }
  }
}

pub proof fn Gap.outlasts_nothing(self, circuit: Circuit) {
  require @is_real(circuit)
  claim @outlasts(circuit, [])
}

proof fn Gap.outlasts_if_beyond(self, circuit: Circuit, block: [Size], trial: [Size]) {
  require identical(trial, @partial + block), every at in block { @wants(circuit, at) }
  claim if is_beyond(circuit, @stage, trial, @needs) { @outlasts(circuit, block) }
}
