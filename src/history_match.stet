// What it means for a history to match its log. Only claims use this.

part of history

pub spec fn History.is_for(self, circuit: Circuit, log: [Entry]) -> Bool {
  @is_checked(circuit)
    and (every stage in @stages { identical(stage.log, log) })
    and (every at, entry in log {
      entry is :repaired(_) or any stage in @stages { stage.covers(at) }
    })
    and @stages.last() is some(last)
    and last.first + last.clues.size == log.size
}

pub spec fn History.is_checked(self, circuit: Circuit) -> Bool {
  circuit.is_compiled() and every stage in @stages { stage.is_for(circuit) }
}

pub spec fn History.agrees(self, circuit: Circuit, start: [Size]) -> Bool {
  every stage in @stages { stage.agrees(circuit, start) }
}

pub spec fn History.kept(self, start: [Size]) -> [Size] {
  if @stages.last() is some(last) { last.kept(start) } else { start }
}

pub spec fn Stage.is_for(self, circuit: Circuit) -> Bool {
  @first + @clues.size <= @log.size
    and @is_repaired.size == circuit.faults.size
    and (every at, fault in circuit.faults {
      @is_repaired[at] == is_removed(circuit.wiring, @log[..@first], fault)
    })
    and every at, clue in @clues {
      @log[@first + at] is :observed(seen) and clue.is_of(circuit, seen)
    }
}

spec fn Stage.covers(self, at: Int) -> Bool { @first <= at < @first + @clues.size }

pub spec fn Stage.agrees(self, circuit: Circuit, start: [Size]) -> Bool {
  opaque
  every i in 0..@clues.size {
    agrees_at(circuit.wiring, circuit.faults_at(start), @log, @first + i)
  }
}

pub spec fn Stage.kept(self, start: [Size]) -> [Size] {
  start.filter(at => @is_repaired.get(at) != true)
}

pub spec fn Stage.is_damage_of(self, circuit: Circuit, damage: Damage, start: [Size]) -> Bool {
  opaque
  damage.is_for(circuit, circuit.faults_at(@kept(start)))
}

proof fn Stage.has_no_repair(self, circuit: Circuit, end: Int) {
  require @is_for(circuit), @first <= end <= @first + @clues.size
  claim every at, fault in circuit.faults {
    @is_repaired[at] == is_removed(circuit.wiring, @log[..end], fault)
  }
}

proof fn Stage.keeps_what_is_left(self, circuit: Circuit, start: [Size], end: Int) {
  require @is_for(circuit), @first <= end <= @first + @clues.size
  claim have_same_faults(
    circuit.faults_at(@kept(start)),
    left_of(circuit.wiring, circuit.faults_at(start), @log[..end]),
  )

  @has_no_repair(circuit, end)
}

pub proof fn History.keeps_what_is_left(self, circuit: Circuit, log: [Entry], start: [Size]) {
  require @is_for(circuit, log)
  claim have_same_faults(
    circuit.faults_at(@kept(start)),
    left_of(circuit.wiring, circuit.faults_at(start), log),
  )

  @stages[@stages.size - 1].keeps_what_is_left(circuit, start, log.size)
}

pub proof fn Stage.agrees_by_what_it_keeps(self, circuit: Circuit, start: [Size], at: Int) {
  require @is_for(circuit), 0 <= at < @clues.size
  claim @log[@first + at] is :observed(seen)
    and agrees_at(circuit.wiring, circuit.faults_at(start), @log, @first + at)
      == is_outcome(circuit.wiring, circuit.faults_at(@kept(start)), seen.test, seen.reading)

  @keeps_what_is_left(circuit, start, @first + at)
  if @log[@first + at] is :observed(seen) {
    left = left_of(circuit.wiring, circuit.faults_at(start), @log[..@first + at])
    have_same_outcomes(
      circuit.wiring,
      circuit.faults_at(@kept(start)),
      left,
      seen.test,
      seen.reading,
    )
  }
}

proof fn Stage.reads_the_outcome(self, circuit: Circuit, damage: Damage, start: [Size], at: Int) {
  require circuit.is_compiled(),
    @is_for(circuit),
    @is_damage_of(circuit, damage, start),
    0 <= at < @clues.size
  claim if damage.reading(circuit, @clues[at].probe) returns reading {
    (reading == @clues[at].reading)
      == agrees_at(circuit.wiring, circuit.faults_at(start), @log, @first + at)
  }

  @agrees_by_what_it_keeps(circuit, start, at)
  if @log[@first + at] is :observed(seen) {
    damage.fits_if_it_is_the_outcome(circuit, circuit.faults_at(@kept(start)), @clues[at], seen)
  }
}

pub proof fn History.agrees_with_the_log(self, circuit: Circuit, log: [Entry], start: [Size]) {
  require @is_for(circuit, log)

  spec causes = circuit.faults_at(start)
  claim @agrees(circuit, start)
    == every at in 0..log.size { agrees_at(circuit.wiring, causes, log, at) }
}
