// Looks up the names in a test once, so that it's quick to try against every fault.

import ./circuit { Circuit, Point, Span }
import ./readings { Mistake, Test }

// A test whose names have been found in a circuit.
pub type Probe = energize(Span) | power_at(Point) | continuity(Point, Point)

pub fn Probe.new(circuit: Circuit, given: Test) -> Probe fails Mistake {
  match given {
    :energize(name) => :energize(circuit.loads.get(name) else fail :unknown_load(name))
    :power_at(name) => :power_at(find_point(circuit, name))
    :continuity(a, b) => :continuity(find_point(circuit, a), find_point(circuit, b))
  }
}

fn find_point(circuit: Circuit, name: Str) -> Point fails Mistake {
  circuit.points.get(name) else fail :unknown_point(name)
}
