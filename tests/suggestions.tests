import /pinball { Machine }
import /src/diagnosis { Diagnosis }
import /src/faults { Fault }
import /src/readings { Offer, Test }
import /src/wiring { Wiring }
import ./bench { saw, with_grid }
import ./model
import ./random_machine { RandomMachine }

fn offer(test: Test, effort: u32) -> Offer { Offer { test, effort } }

// That leaves 12 suspects, in the switch, its column, its row and the board's power.
fn with_22_silent(offers: [Offer]) -> Diagnosis {
  Machine(with_grid(3, 3)).diagnose([saw(:hold([22]), :shows([]))], offers)
}

test "of two tests that take the same effort, the more even split is suggested" {
  result = with_22_silent([offer(:power_at("board power"), 5), offer(:hold([12]), 5)])
  expect result.verdict == :keep_testing and result.next == 1
}

test "an easy test is suggested before a better one that's much harder" {
  expect with_22_silent([offer(:hold([12]), 5), offer(:power_at("board power"), 1)]).next == 1
}

test "a test that was done already, or can't help, isn't suggested however easy it is" {
  result = with_22_silent([offer(:hold([22]), 0), offer(:energize("sling"), 0)])
  expect result.verdict == :tied and result.next is none
}

test "an offer with an unknown name is refused" {
  expect with_22_silent([offer(:hold([12]), 1), offer(:diode(99), 1)]) fails :unknown_switch(99)
}

test "the suggestion is the best offer by the model's count" (seed: u64) {
  var made = RandomMachine(seed)
  machine = Machine(made.wiring)
  (cause, first) = (made.pick(machine.faults()), made.any_test())
  offers = List.filled_by(made.below(6), _ => offer(made.any_test(), u32(1 + made.below(4))))
  result = machine.diagnose([saw(first, model.reading(made.wiring, cause, first))], offers)

  // Each effort is from 1 to 4, so it divides 12.
  worths = offers.map(each => 12 * separated(made.wiring, result.suspects, each.test) / each.effort)
  most = worths.max() else 0
  expect (result.next is none) == (most == 0)
  if result.next is some(next) { expect worths[next] == most }
}

fn separated(wiring: Wiring, suspects: [Fault], test: Test) -> Int {
  readings = suspects.map(suspect => model.reading(wiring, suspect, test))
  readings.sum(a => readings.count(b => a != b)) / 2
}
