// Switches that are closed at rest, such as optos.

import /pinball { Machine }
import /src/diagnosis { Diagnosis }
import /src/faults { Fault }
import /src/readings { Observation, Reading }
import ./bench { fault, saw }
import ./sample { sample, sample_with_opto }

fn holding(numbers: [Int], cause: Fault?) -> Reading {
  Machine(sample_with_opto()).predict(cause, :hold(numbers))
}

fn diagnose(observations: [Observation]) -> Diagnosis {
  Machine(sample_with_opto()).diagnose(observations, [])
}

test "an opto that shows at rest isn't blamed" {
  expect diagnose([saw(:hold([]), :shows([31]))]).verdict == :unconfirmed
}

test "an opto has the same faults as any other switch" {
  faults = Machine(sample_with_opto()).faults()
  expect faults == Machine(sample()).faults() and faults.size == 52
}

test "an opto shows until it's held" {
  expect holding([], none) == :shows([31])
  expect holding([31], none) == :shows([])
  expect holding([22], none) == :shows([22, 31])
  expect holding([22, 31], none) == :shows([22])
  expect holding([31, 22, 31], none) == :shows([22])
}

test "an opto is stuck closed if it shows while it's held" {
  result = diagnose([saw(:hold([31]), :shows([31]))])
  expect result.verdict == :found and result.suspects == [fault("left target", :stuck_closed)]
}

test "an opto is stuck open or cut off if it doesn't show at rest" {
  notes = [
    saw(:hold([]), :shows([])),
    saw(:hold([21]), :shows([21])),
    saw(:hold([32]), :shows([32])),
  ]
  expect diagnose(notes).suspects
    == [fault("white-brown, sling to left target", :broken_wire), fault("left target", :stuck_open)]
}

test "an opto at rest conducts on a grounded column and toward a ghost" {
  expect holding([], fault("column 3", :grounded_line)) == :shows([11, 21, 31])
  expect holding([11, 32], fault("left target", :shorted_diode)) == :shows([11, 12, 31, 32])
  expect holding([11, 32], none) == :shows([11, 31, 32])
}

test "an opto hides a ghost in its place until it's held" {
  shorted = fault("tilt", :shorted_diode)
  expect holding([11, 12, 32], shorted) == :shows([11, 12, 31, 32])
  expect holding([11, 12, 32], none) == :shows([11, 12, 31, 32])
  expect holding([11, 12, 31, 32], shorted) == :shows([11, 12, 31, 32])
  expect holding([11, 12, 31, 32], none) == :shows([11, 12, 32])
}
