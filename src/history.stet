// A log of observations and repairs, checked and ready to try combinations of faults against. Here
// a fault is a position in `Circuit.faults`.

import ./circuit { Circuit }
import ./damage { Damage }
import ./probes { Clue }
import ./readings { Entry, Mistake }

// The observations that were made between one repair and the next.
pub data Stage {
  // Whether each fault has been removed by then.
  is_repaired: List<Bool>,
  clues: List<Clue>,
}

// There's a stage before the first repair, and one after each.
pub data History { stages: List<Stage> }

pub fn History.new(circuit: Circuit, log: [Entry]) -> History fails Mistake {
  var stages = List<Stage>()
  var stage = Stage { is_repaired: List.filled(circuit.faults.size, false), clues: [] }
  for entry in log {
    match entry {
      :observed(observation) => stage.clues.push(Clue(circuit, observation))
      :repaired(part) => {
        is_repaired = with_repair(circuit, stage.is_repaired, part)
        stages.push(stage)
        stage = Stage { is_repaired, clues: [] }
      }
    }
  }

  stages.push(stage)
  History { stages }
}

// Returns whether the machine could have begun with these faults.
pub fn History.fits(self, circuit: Circuit, start: [Size]) -> Bool {
  @stages.all(stage => stage.fits(circuit, start))
}

// Returns those of the faults that all of the repairs leave.
pub fn History.left_of(self, start: [Size]) -> List<Size> {
  @stages[@stages.size - 1].left_of(start)
}

pub fn Stage.damage(self, circuit: Circuit, start: [Size]) -> Damage {
  Damage(circuit, @left_of(start))
}

fn Stage.fits(self, circuit: Circuit, start: [Size]) -> Bool {
  damage = @damage(circuit, start)
  @clues.all(clue => damage.reading(circuit, clue.probe) == clue.reading)
}

fn Stage.left_of(self, start: [Size]) -> List<Size> { start.filter(at => not @is_repaired[at]) }

// Repairing a connector mends its pins too.
fn with_repair(circuit: Circuit, is_repaired: [Bool], part: Str) -> List<Bool> fails Mistake {
  if not circuit.part_faults.has(part) { fail :unknown_part(part) }

  pins = circuit.conductors.filter(conductor => conductor.connector == part)
  List.filled_by(circuit.faults.size, at => {
    name = circuit.faults[at].part
    is_repaired[at] or name == part or pins.any(pin => pin.span.name == name)
  })
}
