// Lists the tests that a restorer would try on a machine, so that a caller needn't think them up.

import ./circuit { Circuit, Contact, Nets, Place, Point, ground }
import ./readings { Offer }

// The work that each kind of test takes, in any one unit, such as seconds.
pub data Efforts {
  // Reading the screen with one switch held, or none.
  hold_one: u32,
  // Reading it with three switches held, to look for a ghost.
  hold_three: u32,
  energize: u32,
  power_at: u32,
  continuity: u32,
  diode: u32,
}

pub fn usual_tests(circuit: Circuit, efforts: Efforts) -> List<Offer> {
  var offers = List<Offer>()
  if not circuit.switches.is_empty() {
    offers.push(Offer { test: :hold([]), effort: efforts.hold_one })
  }

  for number, switch in circuit.switches {
    offers.push(Offer { test: :hold([number]), effort: efforts.hold_one })
    offers.push(Offer { test: :diode(number), effort: efforts.diode })
    if ghost_makers(circuit, switch) is some(held) {
      offers.push(Offer { test: :hold(held), effort: efforts.hold_three })
    }
  }

  for name, _ in circuit.loads {
    offers.push(Offer { test: :energize(name), effort: efforts.energize })
  }

  nets = circuit.nets(none)
  for name, point in circuit.points {
    if circuit.has_power(nets, point) and not circuit.supplies.has(point) {
      offers.push(Offer { test: :power_at(name), effort: efforts.power_at })
    }
  }

  for (a, b) in meter_pairs(circuit, nets) {
    (from, to) = (circuit.point_name(a), circuit.point_name(b))
    offers.push(Offer { test: :continuity(from, to), effort: efforts.continuity })
  }

  offers
}

// Returns three switches that would show a ghost if this one's diode were shorted.
fn ghost_makers(circuit: Circuit, switch: Contact) -> List<Int>? {
  corner = switch.place
  for _, ghost in circuit.switches {
    if ghost.place.column == corner.column or ghost.place.row == corner.row { continue }
    in_column = circuit.numbers.get(Place { ..corner, row: ghost.place.row }) else continue
    in_row = circuit.numbers.get(Place { ..corner, column: ghost.place.column }) else continue
    return [switch.number, in_column, in_row]
  }

  none
}

// Returns the pairs of points to test for continuity. Those across each conductor tell any two
// breaks apart that can be, and those from where a wire begins find a break in few tests.
fn meter_pairs(circuit: Circuit, nets: Nets) -> Set<(Point, Point)> {
  var pairs = circuit.conductors.map(conductor => (conductor.span.from, conductor.span.to))
  line_starts = circuit.lines().map(line => line.point)
  for start in line_starts { pairs.push((start, ground)) }
  for start in [ground] + line_starts {
    for _, point in circuit.points {
      if point != start and nets.joins(start, point) { pairs.push((start, point)) }
    }
  }

  Set.of(pairs.map(((a, b)) => (min(a, b), max(a, b))))
}
