// What one fault does to a machine.

import ./circuit { Circuit, Nets }
import ./faults { Fault, has }
import ./probes { Clue, Probe }
import ./readings { Reading, is_tidy }
import ./screen { Screen }

// A fault, compiled so that the result of any test can be read off without tracing a wire. A table
// of results wouldn't do, since a restorer may test any two points or hold any set of switches.
pub type Signature { fault: Fault?, nets: Nets, screen: Screen }

// With no fault, it's the signature of a sound machine.
pub fn Signature.new(circuit: Circuit, fault: Fault?) -> Signature {
  nets = circuit.nets(fault)
  Signature { fault, nets, screen: Screen(circuit, fault, nets) }
}

pub fn Signature.reading(self, circuit: Circuit, probe: Probe) -> Reading {
  claim is_tidy(result)

  match probe {
    :hold(held) => :shows(@screen.shown(circuit, held))
    :energize(load) => answer(circuit.feeds(@nets, load) and not has(@fault, load.name, :dead_load))
    :power_at(point) => answer(circuit.has_power(@nets, point))
    :continuity(a, b) => answer(@nets.joins(a, b))
    :diode(switch) => answer(not has(@fault, switch.name, :shorted_diode))
  }
}

pub fn Signature.explains(self, circuit: Circuit, clues: [Clue]) -> Bool {
  clues.all(clue => @reading(circuit, clue.probe) == clue.reading)
}

fn answer(is_yes: Bool) -> Reading {
  if is_yes { :yes } else { :no }
}
