// Lists the tests that a restorer would try on a machine, so that a caller needn't think them up.

import ./circuit { Circuit, Contact, Nets, Place, Point, ground }
import ./faults { Fault }
import ./readings { Offer, Test }
import ./spec/meter { can_be_fooled, is_fooled }

// The work that each kind of test takes, in any one unit, such as seconds.
pub data Efforts {
  // Reading the screen with one switch held, or none.
  hold_one: u32,
  // Reading it with three corners of a rectangle closed, to look for a ghost at the fourth. That
  // takes holding three switches, unless some of the four are closed at rest.
  hold_three: u32,
  energize: u32,
  power_at: u32,
  continuity: u32,
  diode: u32,
}

// The points to test for power, and the pairs to test for continuity.
data MeterTests { points: List<Point>, pairs: List<(Point, Point)> }

pub fn usual_tests(circuit: Circuit, efforts: Efforts) -> List<Offer> {
  claim if circuit.is_compiled() {
    every offer in result { not can_be_fooled(circuit.wiring, offer.test) }
  }

  var offers = List<Offer>()
  if not circuit.switches.is_empty() {
    offers.push(Offer { test: :hold([]), effort: efforts.hold_one })
  }

  for number, switch in circuit.switches {
    offers.push(Offer { test: :hold([number]), effort: efforts.hold_one })
    offers.push(Offer { test: :diode(number), effort: efforts.diode })
    if ghost_makers(circuit, switch) is some(held) {
      offers.push(Offer { test: :hold(held), effort: efforts.hold_three })
    }
  }

  for name, _ in circuit.loads {
    offers.push(Offer { test: :energize(name), effort: efforts.energize })
  }

  safe = never_fooled(circuit, meter_tests(circuit))
  for point in safe.points {
    offers.push(Offer { test: :power_at(circuit.point_name(point)), effort: efforts.power_at })
  }

  for (a, b) in safe.pairs {
    (from, to) = (circuit.point_name(a), circuit.point_name(b))
    offers.push(Offer { test: :continuity(from, to), effort: efforts.continuity })
  }

  offers
}

// Returns the switches to hold so that three corners of a rectangle are closed and the fourth is
// open. That one shows as a ghost if this switch's diode is shorted.
fn ghost_makers(circuit: Circuit, switch: Contact) -> List<Int>? {
  corner = switch.place
  for _, ghost in circuit.switches {
    if ghost.place.column == corner.column or ghost.place.row == corner.row { continue }
    in_column = circuit.numbers.get(Place { ..corner, row: ghost.place.row }) else continue
    in_row = circuit.numbers.get(Place { ..corner, column: ghost.place.column }) else continue
    at_rest = circuit.closed_at_rest
    to_close = [switch.number, in_column, in_row].filter(number => not at_rest.has(number))
    return if at_rest.has(ghost.number) { to_close + [ghost.number] } else { to_close }
  }

  none
}

fn meter_tests(circuit: Circuit) -> MeterTests {
  nets = circuit.nets(none)
  points = circuit.points.values()
    .filter(point => circuit.has_power(nets, point) and not circuit.supplies.has(point))
  MeterTests { points, pairs: meter_pairs(circuit, nets) }
}

// Returns the pairs of points to test for continuity. Those across each conductor tell any two
// breaks apart that can be, and those from where a wire begins find a break in few tests.
fn meter_pairs(circuit: Circuit, nets: Nets) -> List<(Point, Point)> {
  var pairs = circuit.conductors.map(conductor => (conductor.span.from, conductor.span.to))
  line_starts = circuit.lines().map(line => line.point)
  for start in line_starts { pairs.push((start, ground)) }
  for start in [ground] + line_starts {
    for _, point in circuit.points {
      if point != start and nets.joins(start, point) { pairs.push((start, point)) }
    }
  }

  Set.of<(Point, Point)>(pairs.map(((a, b)) => (min(a, b), max(a, b)))).into_list()
}

// Returns the tests that the loads don't fool, whatever the fault. No others are needed in place of
// the rest. Power anywhere else is the same under every fault. And if a break parts two points
// whose test can't be fooled, it also parts the ends of some conductor between them, whose test
// can't be fooled either.
fn never_fooled(circuit: Circuit, take tests: MeterTests) -> MeterTests {
  claim if circuit.is_compiled() {
    result.are_those_of(circuit, old tests, test => not can_be_fooled(circuit.wiring, test))
  }

  drop_fooled(circuit, none, edit tests)
  spec candidates = tests
  for at, fault in circuit.faults {
    invariant if circuit.is_compiled() {
      tests.are_those_of(circuit, candidates, test => {
        every earlier in circuit.faults[..at] { not is_fooled(circuit.wiring, earlier, test) }
      })
    }

    drop_fooled(circuit, fault, edit tests)
  }

  tests
}

fn drop_fooled(circuit: Circuit, fault: Fault?, edit tests: MeterTests) {
  claim if circuit.matches_wiring() {
    tests.are_those_of(circuit, old tests, test => not is_fooled(circuit.wiring, fault, test))
  }

  nets = circuit.nets(fault)
  by_voltmeter = circuit.join_by_loads(nets, fault, :voltmeter)
  tests.points.retain(
    point => circuit.has_power(by_voltmeter, point) == circuit.has_power(nets, point)
  )

  by_beeper = circuit.join_by_loads(nets, fault, :beeper)
  tests.pairs.retain(((a, b)) => by_beeper.joins(a, b) == nets.joins(a, b))
}

// Whether these are exactly the candidates that pass a check.
spec fn MeterTests.are_those_of(
  self,
  circuit: Circuit,
  candidates: MeterTests,
  passes: fn(Test) -> Bool,
) -> Bool {
  (every name, p in circuit.points {
    @points.has(p) == (candidates.points.has(p) and passes(:power_at(name)))
  })
    and every a, p in circuit.points {
      every b, q in circuit.points {
        @pairs.has((p, q)) == (candidates.pairs.has((p, q)) and passes(:continuity(a, b)))
      }
    }
}
