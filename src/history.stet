// A log of observations and repairs, checked and ready to try combinations of faults against. Here
// a fault is a position in `Circuit.faults`.

part history_match

import ./circuit { Circuit }
import ./damage { Damage }
import ./probes { Clue, can_enter }
import ./proofs/same_faults { have_same_outcomes }
import ./readings { Entry, Mistake, Observation }
import ./spec/combinations { have_same_faults }
import ./spec/logs { agrees_at, is_removed, left_of, removes }
import ./spec/outcomes { is_outcome }

// The observations that were made between one repair and the next.
pub data Stage {
  // Whether each fault has been removed by then.
  is_repaired: List<Bool>,
  clues: List<Clue>,
  // The whole log, and the position in it of the first clue.
  log: ProofOnly<List<Entry>>,
  first: ProofOnly<Size>,
}

// There's a stage before the first repair, and one after each.
pub data History { stages: List<Stage> }

pub fn History.new(circuit: Circuit, log: [Entry]) -> History fails Mistake {
  proved require circuit.is_compiled()
  claim succeeds == every entry in log { can_enter(circuit, entry) }
  claim if succeeds { result.is_for(circuit, log) }

  var stages = List<Stage>()
  var stage = Stage {
    is_repaired: List.filled(circuit.faults.size, false),
    clues: [],
    log: proof_only(log),
    first: proof_only(0),
  }

  for at, entry in log {
    invariant stage.is_for(circuit)
      and identical(stage.log, log)
      and stage.first + stage.clues.size == at
    invariant every done in stages { done.is_for(circuit) and identical(done.log, log) }

    // Each observation before this stage is in an earlier one.
    invariant every i in 0..stage.first {
      log[i] is :repaired(_) or any done in stages { done.covers(i) }
    }

    match entry {
      :observed(observation) => stage.clues.push(Clue(circuit, observation))
      :repaired(part) => {
        is_repaired = with_repair(circuit, stage.is_repaired, part)
        stages.push(stage)
        stage = Stage { is_repaired, clues: [], log: proof_only(log), first: proof_only(at + 1) }
      }
    }
  }

  stages.push(stage)
  History { stages }
}

// Returns whether the machine could have begun with these faults.
pub fn History.fits(self, circuit: Circuit, start: [Size]) -> Bool {
  proved require @is_checked(circuit)
  claim result == @agrees(circuit, start)

  @stages.all(stage => stage.fits(circuit, start))
}

// Returns those of the faults that all of the repairs leave.
pub fn History.left_of(self, start: [Size]) -> List<Size> {
  claim identical(result, @kept(start))

  @stages[@stages.size - 1].left_of(start)
}

pub fn Stage.damage(self, circuit: Circuit, start: [Size]) -> Damage {
  claim if circuit.is_compiled() { @is_damage_of(circuit, result, start) }

  Damage(circuit, @left_of(start))
}

fn Stage.fits(self, circuit: Circuit, start: [Size]) -> Bool {
  proved require circuit.is_compiled() and @is_for(circuit)
  claim result == @agrees(circuit, start)

  damage = @damage(circuit, start)
  for at, clue in @clues {
    proof @reads_the_outcome(circuit, damage, start, at)
    if damage.reading(circuit, clue.probe) != clue.reading { return false }
  }

  true
}

fn Stage.left_of(self, start: [Size]) -> List<Size> {
  claim identical(result, @kept(start))

  start.filter(at => not @is_repaired[at])
}

// Repairing a connector mends its pins too.
fn with_repair(circuit: Circuit, is_repaired: [Bool], part: Str) -> List<Bool> fails Mistake {
  proved require circuit.is_compiled() and is_repaired.size == circuit.faults.size
  claim succeeds == any fault in circuit.faults { fault.part == part }
  claim if succeeds {
    result.size == circuit.faults.size and every at, fault in circuit.faults {
      result[at] == (is_repaired[at] or removes(circuit.wiring, part, fault))
    }
  }

  if not circuit.part_faults.has(part) { fail :unknown_part(part) }

  pins = circuit.conductors.filter(conductor => conductor.connector == part)
  List.filled_by(circuit.faults.size, at => {
    name = circuit.faults[at].part
    is_repaired[at] or name == part or pins.any(pin => pin.span.name == name)
  })
}
