import /pinball { Machine }
import /src/faults { FaultKind }
import /src/readings { Offer, Test }
import ./bench { efforts, fault, with_grid }
import ./model
import ./random_machine { RandomMachine }

test "each fault does what following the current says" (seed: u64) {
  var made = RandomMachine(seed)
  machine = Machine(made.wiring)
  for _ in 0..4 {
    asked = made.any_test()
    expect machine.predict(none, asked) == model.reading(made.wiring, none, asked)
    for cause in machine.faults() {
      expect machine.predict(cause, asked) == model.reading(made.wiring, cause, asked)
    }
  }
}

test "predictions follow the current for every set of held switches in a small grid" {
  wiring = with_grid(2, 3)
  machine = Machine(wiring)
  numbers = wiring.grid.switches.map(switch => switch.number)
  for bits in 0..64 {
    var held = List<Int>()
    for at, number in numbers {
      if ((bits >> at) & 1) == 1 { held.push(number) }
    }

    for cause in machine.faults() {
      expect machine.predict(cause, :hold(held)) == model.reading(wiring, cause, :hold(held))
    }
  }
}

test "predictions follow the current for every set that's closed at rest in a small grid" {
  (at_rest, holding) = (each(0..16), each(0..16))
  var wiring = with_grid(2, 2), held = List<Int>()
  for at, edit switch in wiring.grid.switches {
    switch.is_closed_at_rest = ((at_rest >> at) & 1) == 1
    if ((holding >> at) & 1) == 1 { held.push(switch.number) }
  }

  machine = Machine(wiring)
  expect machine.predict(none, :hold(held)) == model.reading(wiring, none, :hold(held))
  for cause in machine.faults() {
    expect machine.predict(cause, :hold(held)) == model.reading(wiring, cause, :hold(held))
  }
}

test "predictions follow the current for a fault of each kind, in grids of up to 12 by 12" (
  seed: u64,
) {
  var made = RandomMachine(seed, most: 12)
  machine = Machine(made.wiring)
  held = made.any_hold()
  expect machine.predict(none, held) == model.reading(made.wiring, none, held)

  for kind in FaultKind.all {
    causes = model.faults(made.wiring).filter(cause => cause.kind == kind)
    if causes.is_empty() { continue }
    cause = made.pick(causes)
    for asked in [held, made.any_test()] {
      expect machine.predict(cause, asked) == model.reading(made.wiring, cause, asked)
    }
  }
}

// Each switch is held in one of the two sets, with others in its column and its row. So every fault
// of the grid has something to silence or a ghost to show.
test "predictions follow the current for every fault in a full grid of 9 by 9" {
  set_time_limit(120s)
  wiring = with_grid(9, 9)
  machine = Machine(wiring)
  side = each(true, false)
  numbers = wiring.grid.switches.map(switch => switch.number)
  held = Test.hold(numbers.filter(number => (number * number % 7 < 2) == side))
  for cause in model.faults(wiring) {
    expect machine.predict(cause, held) == model.reading(wiring, cause, held)
  }
}

test "a fault's symptoms are the offers that it makes abnormal" {
  machine = Machine(with_grid(2, 2))
  offers = machine.usual_tests(efforts)
  symptoms = machine.symptoms(fault("switch 22", :shorted_diode), offers)
  expect symptoms.map(at => offers[at].test) == [:diode(22), :hold([22, 21, 12])]
  expect machine.symptoms(fault("J1-2", :bad_pin), offers).is_empty()

  expect machine.symptoms(fault("F9", :blown_fuse), []) fails :unknown_fault("F9")
  expect machine.symptoms(fault("F1", :blown_fuse), [
    Offer { test: :diode(9), effort: 1 },
  ]) fails :unknown_switch(9)
}

test "a fault's symptoms are the offers that the model says it makes abnormal" (seed: u64) {
  var made = RandomMachine(seed), abnormal = List<Size>()
  cause = made.pick(model.faults(made.wiring))
  offers = List.filled_by(made.below(8), _ => Offer { test: made.any_test(), effort: 1 })
  for at, offer in offers {
    normal = model.reading(made.wiring, none, offer.test)
    if model.reading(made.wiring, cause, offer.test) != normal { abnormal.push(at) }
  }

  expect Machine(made.wiring).symptoms(cause, offers) == abnormal
}
