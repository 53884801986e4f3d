// Which tests are usual, on a few known machines and then on machines of any shape.

import /pinball { Machine }
import /src/faults { Fault }
import /src/readings { Offer, Reading, Test }
import /src/wiring { Line, Wiring }
import ./bench {
  coils, efforts, fault, link, one_lamp, separate_plugs, shared_plug, two_lamps, with_grid,
}
import ./model { unfoolable, wired_to }
import ./random_machine { RandomMachine }
import ./sample { sample, sample_efforts }

test "two coils have usual tests for each coil, each live point and each safe stretch of wire" {
  expect Machine(coils()).usual_tests(efforts).map(offer => (offer.test, offer.effort)) == [
    (:energize("sling"), 3),
    (:energize("bumper"), 3),
    (:power_at("fused"), 4),
    (:power_at("sling lug"), 4),
    (:power_at("bumper lug"), 4),
    (:continuity("50V", "fused"), 5),
    (:continuity("fused", "sling lug"), 5),
    (:continuity("ground", "braid"), 5),
  ]
}

test "a grid's usual tests include a rectangle for each diode, and each line from its start" {
  offers = Machine(with_grid(2, 2)).usual_tests(efforts)
  expect offers.has(Offer { test: :hold([]), effort: 1 })
  expect offers.has(Offer { test: :hold([21]), effort: 1 })
  expect offers.has(Offer { test: :hold([21, 22, 11]), effort: 2 })
  expect offers.has(Offer { test: :diode(21), effort: 6 })
  expect offers.any(offer => offer.test == :continuity("r22", "receiver 2"))
  expect offers.any(offer => offer.test == :continuity("ground", "receiver 2"))
}

test "the wires between two lamps have no usual test for continuity" {
  expect Machine(two_lamps()).usual_tests(efforts).map(offer => (offer.test, offer.effort)) == [
    (:energize("lamp A"), 3),
    (:energize("lamp B"), 3),
    (:power_at("A hot"), 4),
    (:power_at("B hot"), 4),
    (:continuity("6V", "A hot"), 5),
  ]
}

test "the sample machine has no usual test between its coils' power lugs" {
  offers = Machine(sample()).usual_tests(efforts)
  between = Test.continuity("sling coil power lug", "bumper coil power lug")
  expect offers.size == 57 and offers.all(offer => offer.test != between)
}

test "a point that reads live through two lamps has no usual test for power" {
  expect Machine(shared_plug()).usual_tests(efforts).map(offer => (offer.test, offer.effort))
    == [(:energize("lamp A"), 3), (:energize("lamp B"), 3), (:continuity("ground", "cold"), 5)]
}

test "the test for power is usual once the return has a connector of its own" {
  tests = Machine(separate_plugs()).usual_tests(efforts).map(offer => offer.test)
  expect tests.size == 4 and tests.has(:power_at("A hot"))
}

test "a fuse has no usual test for continuity once its supply's winding is described" {
  var wiring = one_lamp()
  expect Machine(wiring).usual_tests(sample_efforts).map(offer => offer.test)
    == [:energize("lamp"), :power_at("socket"), :continuity("6V", "socket")]

  wiring.loads.push(link("winding", "6V", "ground"))
  expect Machine(wiring).usual_tests(sample_efforts).map(offer => offer.test)
    == [:energize("lamp"), :energize("winding"), :power_at("socket")]
}

type Place = (Size?, Size?)

// Returns each switch's column and row.
fn places(wiring: Wiring) -> List<Place> {
  columns = wiring.grid.columns.map(line => wired_to(wiring, [line.point]))
  rows = wiring.grid.rows.map(line => wired_to(wiring, [line.point]))
  wiring.grid.switches.map(switch => {
    column = columns.find_where(points => points.has(switch.column_side))
    (column, rows.find_where(points => points.has(switch.row_side)))
  })
}

// Each switch at the corner of a whole rectangle gets one test, at the effort of holding three.
fn expect_ghost_tests(wiring: Wiring) {
  taken = places(wiring)
  corners = taken.filter(((column, row)) => {
    taken.any(
      ((c, r)) => c != column and r != row and taken.has((c, row)) and taken.has((column, r))
    )
  })

  offers = Machine(wiring).usual_tests(efforts).filter(offer => offer.effort == efforts.hold_three)
  expect offers.size == corners.size
  for at, corner in corners { expect_a_ghost(wiring, taken, corner, offers[at].test) }
}

// The test holds what it takes to close three corners and open the fourth, which then shows only if
// this corner's diode is shorted.
fn expect_a_ghost(wiring: Wiring, taken: [Place], corner: Place, test: Test) {
  switches = wiring.grid.switches
  switch_at = Map.of_pairs(List.filled_by(taken.size, at => (taken[at], switches[at])))
  shorted = fault(switch_at[corner].name, :shorted_diode)
  :shows(normal) = model.reading(wiring, none, test) else panic("it isn't a hold")
  :shows(faulty) = model.reading(wiring, shorted, test) else panic("it isn't a hold")

  // Other switches that are closed at rest may make more ghosts.
  ghosts = taken.filter(
    place => faulty.has(switch_at[place].number) and not normal.has(switch_at[place].number)
  )
  expect ghosts.any(ghost => {
    closed = [corner, (corner.0, ghost.1), (ghost.0, corner.1)].map(place => switch_at[place])
    to_hold = closed.filter(switch => not switch.is_closed_at_rest)
      + [switch_at[ghost]].filter(switch => switch.is_closed_at_rest)
    test == :hold(to_hold.map(switch => switch.number))
  })
}

test "a diode gets a ghost test if it can have one, whatever gaps a small grid has" {
  gaps = each(0..512)
  var wiring = with_grid(3, 3)
  for at in reverse 0..9 {
    if ((gaps >> at) & 1) == 1 { wiring.grid.switches.remove(at) }
  }

  expect_ghost_tests(wiring)
}

test "a diode gets a ghost test whichever switches are closed at rest" {
  at_rest = each(0..64)
  var wiring = with_grid(3, 2)
  for at, edit switch in wiring.grid.switches {
    switch.is_closed_at_rest = ((at_rest >> at) & 1) == 1
  }

  expect_ghost_tests(wiring)
}

test "a diode gets a ghost test if it can have one, in random grids of up to 6 by 6" (seed: u64) {
  expect_ghost_tests(RandomMachine(seed, most: 6).wiring)
}

// Returns the usual tests, apart from those for ghosts.
fn plain_offers(wiring: Wiring) -> Set<Offer> {
  var offers = Set<Offer>()
  for switch in wiring.grid.switches {
    offers.add(Offer { test: :hold([]), effort: efforts.hold_one })
    offers.add(Offer { test: :hold([switch.number]), effort: efforts.hold_one })
    offers.add(Offer { test: :diode(switch.number), effort: efforts.diode })
  }

  for load in wiring.loads {
    offers.add(Offer { test: :energize(load.name), effort: efforts.energize })
  }

  live = wired_to(wiring, wiring.supplies).difference(Set.of(wiring.supplies))
  for test in unfoolable(wiring, live.map(point => Test.power_at(point))) {
    offers.add(Offer { test, effort: efforts.power_at })
  }

  links = wiring.fuses + wiring.wires + wiring.connectors.flat_map(plug => plug.pins)
  starts = (wiring.grid.columns + wiring.grid.rows).map(line => line.point)
  var pairs = links.map(link => (link.from, link.to)) + starts.map(start => (start, wiring.ground))
  for start in starts + [wiring.ground] {
    pairs += wired_to(wiring, [start]).filter(point => point != start).map(point => (start, point))
  }

  for test in unfoolable(wiring, pairs.map(((a, b)) => across(a, b))) {
    offers.add(Offer { test, effort: efforts.continuity })
  }

  offers
}

// It doesn't matter which of the meter's leads is which.
fn across(a: Text, b: Text) -> Test {
  if a < b { :continuity(a, b) } else { :continuity(b, a) }
}

test "every switch, load, live point and stretch of wire is offered once, unless it can be fooled" (
  seed: u64,
) {
  wiring = each(RandomMachine(seed, most: 6), RandomMachine.with_one_plug(seed)).wiring
  var offers =
    Machine(wiring).usual_tests(efforts).filter(offer => offer.effort != efforts.hold_three)
  for edit offer in offers {
    if offer.test is :continuity(a, b) { offer.test = across(a, b) }
  }

  expected = plain_offers(wiring)
  expect Set.of(offers) == expected and offers.size == expected.size
}

// Returns every test that can be done, with each pair of points and each set of switches.
fn all_tests(wiring: Wiring) -> List<Test> {
  links = wiring.fuses + wiring.wires + wiring.connectors.flat_map(plug => plug.pins)
  var points = Set.of(links.flat_map(link => [link.from, link.to]) + wiring.supplies)
  points.add(wiring.ground)
  points.extend((wiring.grid.columns + wiring.grid.rows).map(line => line.point))

  var holds: List<List<Int>> = [[]]
  for switch in wiring.grid.switches { holds += holds.map(held => held + [switch.number]) }

  var tests = holds.map(held => Test.hold(held))
  tests += wiring.grid.switches.map(switch => Test.diode(switch.number))
  tests += wiring.loads.map(load => Test.energize(load.name))
  for a in points {
    tests.push(:power_at(a))
    tests += points.filter(b => a < b).map(b => Test.continuity(a, b))
  }

  tests
}

// A sound machine counts too, or a fault that some test shows could be left with no symptom.
test "what the usual tests can't tell apart, no test can, unless it can be fooled" (seed: u64) {
  var made = each(RandomMachine(seed), RandomMachine.with_one_plug(seed)), wiring = copy made.wiring
  wiring.wires += [link("loose", "end 1", "end 2"), link("spare", made.any_point(), "end 3")]
  wiring.grid.columns.push(Line { name: "unused column", point: "unused driver" })
  machine = Machine(wiring)
  (offers, others) = (machine.usual_tests(efforts), unfoolable(wiring, all_tests(wiring)))

  var causes: List<Fault?> = [none], first_to_give = Map<List<Reading>, Fault?>()
  for cause in machine.faults() { causes.push(cause) }
  for cause in causes {
    readings = offers.map(offer => machine.predict(cause, offer.test))
    alike = first_to_give.get_or_insert(readings, cause)
    if alike == cause { continue }
    for other in others {
      expect machine.predict(cause, other) == machine.predict(alike, other)
    }
  }
}
