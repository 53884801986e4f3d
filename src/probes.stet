// Looks up the names in a test once, so that it's quick to try against every fault.

import ./circuit { Circuit, Contact, Point, Span }
import ./readings { Mistake, Test, tidied }

// A test whose names have been found in a circuit.
pub type Probe =
  | hold(List<Contact>)
  | energize(Span)
  | power_at(Point)
  | continuity(Point, Point)
  | diode(Contact)

pub fn Probe.new(circuit: Circuit, given: Test) -> Probe fails Mistake {
  match given {
    :hold(numbers) => :hold(tidied(numbers).map(number => find_switch(circuit, number)))
    :energize(name) => :energize(circuit.loads.get(name) else fail :unknown_load(name))
    :power_at(name) => :power_at(find_point(circuit, name))
    :continuity(a, b) => :continuity(find_point(circuit, a), find_point(circuit, b))
    :diode(number) => :diode(find_switch(circuit, number))
  }
}

fn find_switch(circuit: Circuit, number: Int) -> Contact fails Mistake {
  circuit.switches.get(number) else fail :unknown_switch(number)
}

fn find_point(circuit: Circuit, name: Str) -> Point fails Mistake {
  circuit.points.get(name) else fail :unknown_point(name)
}
