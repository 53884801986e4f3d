// What one fault does to a machine.

import ./circuit { Circuit, Nets }
import ./faults { Fault }
import ./probes { Probe }
import ./readings { Reading }

// A fault, compiled so that the result of any test can be read off without tracing a wire. A table
// of results wouldn't do, since a restorer may test any two points or hold any set of switches.
pub type Signature { fault: Fault?, nets: Nets }

// With no fault, it's the signature of a sound machine.
pub fn Signature.new(circuit: Circuit, fault: Fault?) -> Signature {
  Signature { fault, nets: circuit.nets(fault) }
}

pub fn Signature.reading(self, circuit: Circuit, probe: Probe) -> Reading {
  match probe {
    :energize(load) => answer(circuit.feeds(@nets, load) and @fault?.part != load.name)
    :power_at(point) => answer(circuit.has_power(@nets, point))
    :continuity(a, b) => answer(@nets.joins(a, b))
  }
}

fn answer(is_yes: Bool) -> Reading {
  if is_yes { :yes } else { :no }
}
