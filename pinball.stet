// Finds the single fault in a pinball machine's wiring that explains what its restorer has seen.

import ./src/circuit { Circuit }
import ./src/faults { Fault }
import ./src/wiring { Wiring, WiringProblem }

// A machine's compiled wiring. It never changes, so several threads may use one at once.
pub type Machine { circuit: Circuit }

// Checks a description, and works out what each single fault would do to the machine.
export fn Machine.new(wiring: Wiring) -> Machine fails WiringProblem {
  Machine { circuit: Circuit(wiring) }
}

// Returns every single fault that the machine can have.
export fn Machine.faults(self) -> List<Fault> { @circuit.faults }
