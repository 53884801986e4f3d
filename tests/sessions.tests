// Whole searches that follow the library's advice.

import /pinball { Machine }
import /src/diagnosis { Diagnosis }
import /src/faults { Fault }
import /src/readings { Observation }
import /src/wiring { Wiring }
import ./bench { efforts, fault, saw, with_grid }
import ./model
import ./random_machine { RandomMachine }
import ./sample { sample_with_opto }

// Does each suggested test on the model of a machine with this fault, with a meter that reads
// through loads, until there's none to do.
fn search(wiring: Wiring, cause: Fault?) -> Diagnosis {
  machine = Machine(wiring)
  offers = machine.usual_tests(efforts)
  var observations = List<Observation>(), result = machine.diagnose([], offers)
  while result.next is some(next) {
    test = offers[next].test
    observations.push(saw(test, model.real_reading(wiring, cause, test)))
    count = result.suspects.size
    result = machine.diagnose(observations, offers)
    expect result.suspects.size < count
  }

  result
}

test "every fault in a grid is found, apart from pins that back each other up" {
  wiring = with_grid(3, 2)
  spare_pins = [fault("J1-2", :bad_pin), fault("J1-3", :bad_pin)]
  for cause in Machine(wiring).faults() {
    result = search(wiring, cause)
    if spare_pins.has(cause) {
      expect result.verdict == :unconfirmed and result.suspects == spare_pins
    } else {
      expect result.verdict == :found and result.suspects == [cause]
    }
  }
}

test "a search of the sample machine with an opto finds no fault in it" {
  expect search(sample_with_opto(), none).verdict is :nothing_wrong | :unconfirmed
}

test "a search of a sound machine blames nothing" (seed: u64) {
  expect search(RandomMachine(seed).wiring, none).verdict is :nothing_wrong | :unconfirmed
}

test "a search keeps the real fault, and ends with suspects that only a foolable test separates" (
  seed: u64,
) {
  var made = RandomMachine(seed)
  cause = made.pick(Machine(made.wiring).faults())
  suspects = search(made.wiring, cause).suspects
  expect suspects.has(cause)

  tests = List.filled_by(20, _ => made.any_test())
  for test in model.unfoolable(made.wiring, tests) {
    reading = model.reading(made.wiring, cause, test)
    expect suspects.all(suspect => model.reading(made.wiring, suspect, test) == reading)
  }
}
