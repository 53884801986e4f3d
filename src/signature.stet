// What one fault does to a machine.

import ./choice { Predictor }
import ./circuit { Circuit, Nets }
import ./faults { Fault, has }
import ./probes { Clue, Probe }
import ./readings { Reading, Test, is_tidy }
import ./screen { Screen }
import ./spec/checks { has_no_slip }
import ./spec/copper { listed }
import ./spec/outcomes { is_outcome }

// A fault, compiled so that the result of any test can be read off without tracing a wire. A table
// of results wouldn't do, since a restorer may test any two points or hold any set of switches.
pub type Signature { fault: Fault?, nets: Nets, screen: Screen }

// With no fault, it's the signature of a sound machine.
pub fn Signature.new(circuit: Circuit, fault: Fault?) -> Signature {
  claim if circuit.matches_wiring() { result.is_for(circuit, fault) }

  nets = circuit.nets(fault)
  Signature { fault, nets, screen: Screen(circuit, fault, nets) }
}

pub Signature is Predictor {
  fn reading(self, circuit: Circuit, probe: Probe) -> Reading {
    claim is_tidy(result)

    probe.reading(
      circuit,
      @nets,
      (part, kind) => has(@fault, part, kind),
      closed => @screen.shown(circuit, closed),
    )
  }
}

pub fn Signature.explains(self, circuit: Circuit, clues: [Clue]) -> Bool {
  clues.all(clue => @reading(circuit, clue.probe) == clue.reading)
}

pub spec fn Signature.is_for(self, circuit: Circuit, fault: Fault?) -> Bool {
  opaque
  @fault == fault and circuit.are_nets_of(@nets, listed(fault)) and @screen.is_for(circuit, fault)
}

pub proof fn Signature.reads_the_outcome(self, circuit: Circuit, fault: Fault?, test: Test) {
  require circuit.matches_wiring(), has_no_slip(circuit.wiring), @is_for(circuit, fault)
  claim if Probe(circuit, test) returns probe and @reading(circuit, probe) returns reading {
    is_outcome(circuit.wiring, listed(fault), test, reading)
  }

  match test {
    :hold(held) => if Probe(circuit, test) returns :hold(contacts) {
      @screen.shows_what_the_board_sees(circuit, fault, contacts, held)
    }
    :energize(name) => if circuit.wiring.loads.first_where(load => load.name == name)
        is some(load) {
      circuit.feeds_if_fed(@nets, listed(fault), circuit.loads[name], load)
    }
    :power_at(name) => if circuit.points.get(name) is some(point) {
      circuit.has_power_if_live(@nets, listed(fault), point, name)
    }
    else => {}
  }
}
