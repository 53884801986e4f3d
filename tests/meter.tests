// A meter beeps through lamps and coils, as it does through a wire, and a voltmeter reads through
// them.

import /pinball { Machine }
import /src/readings { Offer, Test }
import ./bench { efforts, fault, saw, shared_plug, two_lamps }
import ./model
import ./random_machine { RandomMachine }

test "a broken return wire ties with its lamp, unless the caller offers a test across it" {
  machine = Machine(two_lamps())
  broken = fault("return", :broken_wire)
  var offers = machine.usual_tests(efforts)
  notes = [
    saw(:energize("lamp B"), :no),
    saw(:energize("lamp A"), :yes),
    saw(:power_at("B hot"), :yes),
  ]
  tied = machine.diagnose(notes, offers)
  expect tied.verdict == :tied and tied.suspects == [broken, fault("lamp B", :dead_load)]

  across = Test.continuity("B cold", "ground")
  offers.push(Offer { test: across, effort: efforts.continuity })
  expect machine.diagnose(notes, offers).next == offers.size - 1

  found = machine.diagnose(notes[..] + [saw(across, :no)], offers)
  expect found.verdict == :found and found.suspects == [broken]
}

test "a shared plug ties with its return pin, unless the caller offers the test for power" {
  machine = Machine(shared_plug())
  unplugged = fault("J1", :unplugged)
  var offers = machine.usual_tests(efforts)
  notes = [saw(:energize("lamp A"), :no), saw(:energize("lamp B"), :no)]
  tied = machine.diagnose(notes, offers)
  expect tied.verdict == :tied and tied.suspects == [unplugged, fault("J1-2", :bad_pin)]

  offers.push(Offer { test: :power_at("A hot"), effort: efforts.power_at })
  expect machine.diagnose(notes, offers).next == offers.size - 1

  found = machine.diagnose(notes[..] + [saw(:power_at("A hot"), :no)], offers)
  expect found.verdict == :found and found.suspects == [unplugged]
}

test "a meter that reads through loads answers every usual test rightly" (seed: u64) {
  wiring = RandomMachine(seed).wiring
  tests = Machine(wiring).usual_tests(efforts).map(offer => offer.test)
  expect model.unfoolable(wiring, tests) == tests
}

test "no usual test fools a meter where one plug cuts many feeds and returns" (seed: u64) {
  wiring = RandomMachine.with_one_plug(seed).wiring
  tests = Machine(wiring).usual_tests(efforts).map(offer => offer.test)
  expect model.unfoolable(wiring, tests) == tests
}
