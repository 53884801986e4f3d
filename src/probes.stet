// Looks up the names in a test once, so that it's quick to try against every fault.

import ./circuit { Circuit, Contact, Point, Span }
import ./readings { Mistake, Observation, Reading, Test, agree, is_tidy, tidied }

// A test whose names have been found in a circuit.
pub type Probe =
  | hold(List<Contact>)
  | energize(Span)
  | power_at(Point)
  | continuity(Point, Point)
  | diode(Contact)

pub fn Probe.new(circuit: Circuit, test: Test) -> Probe fails Mistake {
  match test {
    :hold(numbers) => :hold(tidied(numbers).map(number => find_switch(circuit, number)))
    :energize(name) => :energize(circuit.loads.get(name) else fail :unknown_load(name))
    :power_at(name) => :power_at(find_point(circuit, name))
    :continuity(a, b) => :continuity(find_point(circuit, a), find_point(circuit, b))
    :diode(number) => :diode(find_switch(circuit, number))
  }
}

// An observation that has been checked, with its reading in the form that predictions have.
pub data Clue { probe: Probe, reading: Reading }

pub fn Clue.new(circuit: Circuit, observation: Observation) -> Clue fails Mistake {
  claim if succeeds { result.probe == Probe(circuit, observation.test) }
  claim if succeeds {
    is_tidy(result.reading) and agree(result.reading, observation.reading)
  }

  probe = Probe(circuit, observation.test)
  if (observation.test is :hold(_)) != (observation.reading is :shows(_)) {
    fail :wrong_kind_of_reading
  }

  :shows(numbers) = observation.reading else return Clue { probe, reading: observation.reading }

  // A mistyped number would otherwise clear every suspect.
  for number in numbers { _ = find_switch(circuit, number) }
  Clue { probe, reading: :shows(tidied(numbers)) }
}

fn find_switch(circuit: Circuit, number: Int) -> Contact fails Mistake {
  circuit.switches.get(number) else fail :unknown_switch(number)
}

fn find_point(circuit: Circuit, name: Str) -> Point fails Mistake {
  circuit.points.get(name) else fail :unknown_point(name)
}
