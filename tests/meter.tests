// A meter beeps through lamps and coils, as it does through a wire, and a voltmeter reads through
// them.

import /pinball { Machine }
import /src/readings { Offer, Test }
import ./bench { efforts, fault, link, one_lamp, saw, separate_plugs, shared_plug, two_lamps }
import ./model
import ./random_machine { RandomMachine }
import ./sample { sample, sample_efforts }

test "the wires between two lamps have no usual test for continuity" {
  expect Machine(two_lamps()).usual_tests(efforts).map(offer => (offer.test, offer.effort)) == [
    (:energize("lamp A"), 3),
    (:energize("lamp B"), 3),
    (:power_at("A hot"), 4),
    (:power_at("B hot"), 4),
    (:continuity("6V", "A hot"), 5),
  ]
}

test "a broken return wire ties with its lamp, unless the caller offers a test across it" {
  machine = Machine(two_lamps())
  broken = fault("return", :broken_wire)
  var offers = machine.usual_tests(efforts)
  notes = [
    saw(:energize("lamp B"), :no),
    saw(:energize("lamp A"), :yes),
    saw(:power_at("B hot"), :yes),
  ]
  tied = machine.diagnose(notes, offers)
  expect tied.verdict == :tied and tied.suspects == [broken, fault("lamp B", :dead_load)]

  across = Test.continuity("B cold", "ground")
  offers.push(Offer { test: across, effort: efforts.continuity })
  expect machine.diagnose(notes, offers).next == offers.size - 1

  found = machine.diagnose(notes[..] + [saw(across, :no)], offers)
  expect found.verdict == :found and found.suspects == [broken]
}

test "the sample machine has no usual test between its coils' power lugs" {
  offers = Machine(sample()).usual_tests(efforts)
  between = Test.continuity("sling coil power lug", "bumper coil power lug")
  expect offers.size == 57 and offers.all(offer => offer.test != between)
}

test "a point that reads live through two lamps has no usual test for power" {
  expect Machine(shared_plug()).usual_tests(efforts).map(offer => (offer.test, offer.effort))
    == [(:energize("lamp A"), 3), (:energize("lamp B"), 3), (:continuity("ground", "cold"), 5)]
}

test "a shared plug ties with its return pin, unless the caller offers the test for power" {
  machine = Machine(shared_plug())
  unplugged = fault("J1", :unplugged)
  var offers = machine.usual_tests(efforts)
  notes = [saw(:energize("lamp A"), :no), saw(:energize("lamp B"), :no)]
  tied = machine.diagnose(notes, offers)
  expect tied.verdict == :tied and tied.suspects == [unplugged, fault("J1-2", :bad_pin)]

  offers.push(Offer { test: :power_at("A hot"), effort: efforts.power_at })
  expect machine.diagnose(notes, offers).next == offers.size - 1

  found = machine.diagnose(notes[..] + [saw(:power_at("A hot"), :no)], offers)
  expect found.verdict == :found and found.suspects == [unplugged]
}

test "the test for power is usual once the return has a connector of its own" {
  tests = Machine(separate_plugs()).usual_tests(efforts).map(offer => offer.test)
  expect tests.size == 4 and tests.has(:power_at("A hot"))
}

test "a fuse has no usual test for continuity once its supply's winding is described" {
  var wiring = one_lamp()
  expect Machine(wiring).usual_tests(sample_efforts).map(offer => offer.test)
    == [:energize("lamp"), :power_at("socket"), :continuity("6V", "socket")]

  wiring.loads.push(link("winding", "6V", "ground"))
  expect Machine(wiring).usual_tests(sample_efforts).map(offer => offer.test)
    == [:energize("lamp"), :energize("winding"), :power_at("socket")]
}

test "a meter that reads through loads answers every usual test rightly" (seed: u64) {
  wiring = RandomMachine(seed).wiring
  tests = Machine(wiring).usual_tests(efforts).map(offer => offer.test)
  expect model.unfoolable(wiring, tests) == tests
}

test "so it does where one plug cuts many feeds and returns" (seed: u64) {
  wiring = RandomMachine.with_one_plug(seed).wiring
  tests = Machine(wiring).usual_tests(efforts).map(offer => offer.test)
  expect model.unfoolable(wiring, tests) == tests
}
