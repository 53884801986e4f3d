import /pinball { Machine }
import /src/faults { Fault }
import /src/readings { Reading, Test }
import ./bench { fault, with_grid }

fn holding(numbers: [Int], cause: Fault?) -> Reading {
  Machine(with_grid(3, 3)).predict(cause, :hold(numbers))
}

// Returns the switches that show nothing when each is held alone.
fn silent(cause: Fault?) -> List<Int> {
  [11, 12, 13, 21, 22, 23, 31, 32, 33].filter(number => holding([number], cause) == :shows([]))
}

test "a sound machine shows just what's held" {
  expect holding([], none) == :shows([])
  expect holding([21, 11, 12, 11], none) == :shows([11, 12, 21])
}

test "one broken wire silences a whole row" {
  expect silent(fault("row to 12", :broken_wire)) == [12, 22, 32]
}

test "a break partway along a line silences only the switches beyond it" {
  expect silent(fault("row to 22", :broken_wire)) == [22, 32]
  expect silent(fault("column to 23", :broken_wire)) == [23]
}

test "pins, connectors, the board and its fuse silence what depends on them" {
  expect silent(fault("J2-3", :bad_pin)) == [31, 32, 33]
  expect silent(fault("column 3", :dead_line)) == [31, 32, 33]
  expect silent(fault("row 1", :dead_line)) == [11, 21, 31]
  expect silent(fault("J3", :unplugged)).size == 9
  expect silent(fault("F2", :blown_fuse)).size == 9
  expect silent(fault("F1", :blown_fuse)).is_empty()
}

test "a stuck switch never shows, or always does" {
  expect silent(fault("switch 22", :stuck_open)) == [22]
  expect holding([], fault("switch 22", :stuck_closed)) == :shows([22])
  expect holding([31, 22], fault("switch 22", :stuck_closed)) == :shows([22, 31])
}

test "a grounded row shows all of its switches" {
  expect holding([11], fault("row 2", :grounded_line)) == :shows([11, 12, 22, 32])
}

test "a switch in a grounded column shows its whole row" {
  grounded = fault("column 2", :grounded_line)
  expect holding([], grounded) == :shows([])
  expect holding([13], grounded) == :shows([13])
  expect holding([23], grounded) == :shows([13, 23, 33])
  expect Machine(with_grid(3, 3)).predict(grounded, :continuity("c23", "ground")) == :yes
}

test "a shorted diode shows a ghost only from the corner of a rectangle" {
  shorted = fault("switch 11", :shorted_diode)
  expect holding([11, 13, 21], shorted) == :shows([11, 13, 21, 23])
  expect holding([11, 13], shorted) == :shows([11, 13])
  expect holding([13, 21], shorted) == :shows([13, 21])
  expect holding([11, 13, 23], shorted) == :shows([11, 13, 23])
}

test "a meter finds a shorted diode" {
  machine = Machine(with_grid(3, 3))
  expect machine.predict(fault("switch 11", :shorted_diode), :diode(11)) == :no
  expect machine.predict(fault("switch 11", :shorted_diode), :diode(12)) == :yes
  expect machine.predict(fault("switch 11", :stuck_closed), :diode(11)) == :yes
}

test "an unknown switch is refused" {
  asked = each(Test.hold([11, 44]), Test.diode(44))
  expect Machine(with_grid(3, 3)).predict(none, asked) fails :unknown_switch(44)
}
