// Looks up the names in a test once, so that it's quick to try against every fault.

import ./circuit { Circuit, Contact, Nets, Point, Span }
import ./faults { FaultKind }
import ./readings { Entry, Mistake, Observation, Reading, Test, agree, answer, is_tidy, tidied }

// A test whose names have been found in a circuit.
pub type Probe =
  // The switches that the hold leaves closed, if none is stuck.
  | hold(List<Contact>)
  | energize(Span)
  | power_at(Point)
  | continuity(Point, Point)
  | diode(Contact)

// Whether the circuit has all that a test names.
pub spec fn can_do(circuit: Circuit, test: Test) -> Bool {
  match test {
    :hold(numbers) => has_switches(circuit, numbers)
    :energize(name) => circuit.loads.has(name)
    :power_at(name) => circuit.points.has(name)
    :continuity(a, b) => circuit.points.has(a) and circuit.points.has(b)
    :diode(number) => circuit.switches.has(number)
  }
}

// Whether the test can be done, and its reading is of the right kind, with no unknown switch.
pub spec fn makes_sense(circuit: Circuit, seen: Observation) -> Bool {
  can_do(circuit, seen.test) and match seen.reading {
    :shows(numbers) => seen.test is :hold(_) and has_switches(circuit, numbers)
    :yes | :no => seen.test is not :hold(_)
  }
}

// Whether an observation makes sense, or a repair names a part. Each part has some fault.
pub spec fn can_enter(circuit: Circuit, entry: Entry) -> Bool {
  match entry {
    :observed(seen) => makes_sense(circuit, seen)
    :repaired(part) => any fault in circuit.faults { fault.part == part }
  }
}

pub spec fn has_switches(circuit: Circuit, numbers: [Int]) -> Bool {
  every number in numbers { circuit.switches.has(number) }
}

pub fn Probe.new(circuit: Circuit, test: Test) -> Probe fails Mistake {
  claim succeeds == can_do(circuit, test)

  match test {
    :hold(numbers) => :hold(find_closed(circuit, numbers))
    :energize(name) => :energize(circuit.loads.get(name) else fail :unknown_load(name))
    :power_at(name) => :power_at(find_point(circuit, name))
    :continuity(a, b) => :continuity(find_point(circuit, a), find_point(circuit, b))
    :diode(number) => :diode(find_switch(circuit, number))
  }
}

// Returns what the test shows, given which points are joined, which faults each part has, and what
// the screen shows while some switches should be closed.
pub fn Probe.reading(
  self,
  circuit: Circuit,
  nets: Nets,
  has_fault: fn(Str, FaultKind) -> Bool,
  shown: fn([Contact]) -> List<Int>,
) -> Reading {
  match self {
    :hold(closed) => :shows(shown(closed))
    :energize(load) => answer(circuit.feeds(nets, load) and not has_fault(load.name, :dead_load))
    :power_at(point) => answer(circuit.has_power(nets, point))
    :continuity(a, b) => answer(nets.joins(a, b))
    :diode(switch) => answer(not has_fault(switch.name, :shorted_diode))
  }
}

// An observation that has been checked, with its reading in the form that predictions have.
pub data Clue { probe: Probe, reading: Reading }

// Whether a clue says what an observation does.
pub spec fn Clue.is_of(self, circuit: Circuit, seen: Observation) -> Bool {
  Probe(circuit, seen.test) returns _
    and Probe(circuit, seen.test) returns probe
    and probe == @probe
    and is_tidy(@reading)
    and agree(@reading, seen.reading)
}

pub fn Clue.new(circuit: Circuit, observation: Observation) -> Clue fails Mistake {
  claim succeeds == makes_sense(circuit, observation)
  claim if succeeds { result.is_of(circuit, observation) }

  probe = Probe(circuit, observation.test)
  if (observation.test is :hold(_)) != (observation.reading is :shows(_)) {
    fail :wrong_kind_of_reading
  }

  :shows(numbers) = observation.reading else return Clue { probe, reading: observation.reading }

  // A mistyped number would otherwise clear every suspect.
  for number in numbers { _ = find_switch(circuit, number) }
  Clue { probe, reading: :shows(tidied(numbers)) }
}

// Holding a switch closes it, unless it's closed at rest. Then holding it opens it.
fn find_closed(circuit: Circuit, held: [Int]) -> List<Contact> fails Mistake {
  claim succeeds == has_switches(circuit, held)
  claim if succeeds {
    every contact in result { circuit.switches.get(contact.number) == contact }
  }

  claim if succeeds {
    every number: Int {
      (any contact in result { contact.number == number })
        == (held.has(number) != circuit.closed_at_rest.has(number))
    }
  }

  at_rest = circuit.closed_at_rest
  closed =
    held.filter(number => not at_rest.has(number)) + at_rest.filter(number => not held.has(number))
  tidied(closed).map(number => find_switch(circuit, number))
}

fn find_switch(circuit: Circuit, number: Int) -> Contact fails Mistake {
  circuit.switches.get(number) else fail :unknown_switch(number)
}

fn find_point(circuit: Circuit, name: Str) -> Point fails Mistake {
  circuit.points.get(name) else fail :unknown_point(name)
}
