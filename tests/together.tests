// What tests show under several faults at once.

import /pinball { Machine }
import /src/faults { Fault }
import /src/readings { Reading, Test }
import ./bench { fault, with_grid }
import ./model
import ./random_machine { RandomMachine }
import ./sample { sample }

fn holding(held: List<Int>, causes: [Fault]) -> Reading {
  Machine(sample()).predict_together(causes, :hold(held))
}

test "one fault can reveal another" {
  leak = fault("outhole", :shorted_diode)
  expect holding([12, 21], [fault("outhole", :stuck_closed), leak]) == :shows([11, 12, 21, 22])
  expect holding([11, 12], [fault("row 1", :grounded_line), leak])
    == :shows([11, 12, 21, 22, 31, 32])
}

test "a line's short is on the board, so a bad pin hides it, and a dead driver doesn't" {
  short = fault("column 1", :grounded_line)
  expect holding([11], [short, fault("J2-1", :bad_pin)]) == :shows([])
  expect holding([11], [short, fault("column 1", :dead_line)]) == :shows([11, 21, 31])
}

test "an impossible combination, an unknown fault and an unknown test are refused" {
  (open, closed) = (fault("outhole", :stuck_open), fault("outhole", :stuck_closed))
  expect holding([11], [open, closed]) fails :stuck_both_ways("outhole")
  expect holding([11], [closed, fault("F1", :blown_fuse), open]) fails :stuck_both_ways("outhole")
  expect holding([11], [open, fault("tilt", :stuck_closed)]) == :shows([12])

  expect holding([11], [open, fault("F9", :blown_fuse)]) fails :unknown_fault("F9")
  expect holding([11], [fault("F1", :stuck_open)]) fails :unknown_fault("F1")
  expect holding([99], [open]) fails :unknown_switch(99)
}

test "a combination does what following the current says, in any order and with repeats" (
  seed: u64,
) {
  var made = RandomMachine(seed, most: 4)
  machine = Machine(made.wiring)
  for most in [2, 3, 3, 6, 20] {
    causes = made.any_combination(most)
    for asked in [made.any_hold(), made.any_test()] {
      expected = model.reading_together(made.wiring, causes, asked)
      expect machine.predict_together(causes, asked) == expected
      expect machine.predict_together(causes.reversed() + causes, asked) == expected
    }
  }
}

test "every pair of faults in a small grid does what following the current says" {
  wiring = with_grid(2, 2)
  machine = Machine(wiring)
  held = each(Test.hold([]), :hold([11]), :hold([12, 21]), :hold([11, 12, 21]))
  for at, a in machine.faults() {
    for b in machine.faults()[..at] {
      if not model.is_possible([a, b]) { continue }
      expect machine.predict_together([a, b], held) == model.reading_together(wiring, [a, b], held)
    }
  }
}

test "a ghost can come through several shorted diodes in turn" {
  leaks = [12, 23].map(number => fault("switch {number}", :shorted_diode))
  expect Machine(with_grid(3, 3)).predict_together(leaks, :hold([11, 12, 22, 23, 33]))
    == :shows([11, 12, 21, 22, 23, 31, 32, 33])
}

test "one fault or none does what `predict` says" (seed: u64) {
  var made = RandomMachine(seed)
  machine = Machine(made.wiring)
  asked = made.any_test()
  expect machine.predict_together([], asked) == machine.predict(none, asked)
  for cause in machine.faults() {
    expect machine.predict_together([cause], asked) == machine.predict(cause, asked)
  }
}
