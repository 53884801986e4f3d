import /pinball { Machine }
import /src/diagnosis { Diagnosis }
import /src/faults { Fault }
import /src/readings { Observation }
import /src/wiring { Wiring }
import ./bench { fault, one_lamp, saw, with_grid }
import ./model
import ./random_machine { RandomMachine }

fn diagnose(observations: [Observation]) -> Diagnosis {
  Machine(with_grid(3, 3)).diagnose(observations, [])
}

test "with no observations, every fault is a suspect and none is confirmed" {
  expect diagnose([]).suspects == Machine(with_grid(3, 3)).faults()
  expect diagnose([]).verdict == :unconfirmed
}

test "a silent row points to what its switches share" {
  result = diagnose([saw(:hold([11, 12, 22, 32]), :shows([11]))])
  expect result.verdict == :tied
  expect result.suspects
    == [fault("row to 12", :broken_wire), fault("J3-2", :bad_pin), fault("row 2", :dead_line)]
}

test "a ghost points to one diode, in whatever order it was noted" {
  ghost = saw(:hold([21, 13, 11]), :shows([23, 11, 21, 13, 11]))
  expect diagnose([ghost]).suspects
    == [fault("switch 11", :shorted_diode), fault("switch 23", :stuck_closed)]

  result = diagnose([ghost, saw(:hold([]), :shows([]))])
  expect result.verdict == :found
  expect result.suspects == [fault("switch 11", :shorted_diode)]
}

test "two separate faults are blamed on no part" {
  result = diagnose([saw(:energize("bumper"), :no), saw(:hold([11]), :shows([]))])
  expect result.verdict == :unexplained and result.suspects.is_empty()
}

test "observations that contradict each other are blamed on no part" {
  result = diagnose([saw(:hold([11]), :shows([])), saw(:hold([11]), :shows([11]))])
  expect result.verdict == :unexplained and result.suspects.is_empty()
}

test "the last suspect isn't blamed while every result is normal" {
  wiring = one_lamp()
  has_power = saw(:power_at("socket"), :yes)
  result = Machine(wiring).diagnose([has_power], [])
  expect result.verdict == :unconfirmed and result.suspects == [fault("lamp", :dead_load)]
  expect Machine(wiring).diagnose([has_power, saw(:energize("lamp"), :no)], []).verdict == :found
  expect Machine(wiring).diagnose([saw(:energize("lamp"), :yes)], []).verdict == :nothing_wrong
}

test "a slip in the notes is refused, even when no suspect is left" {
  impossible = saw(:power_at("50V"), :no)
  expect diagnose([impossible, saw(:hold([11]), :shows([11, 99]))]) fails :unknown_switch(99)
  expect diagnose([impossible, saw(:energize("knocker"), :no)]) fails :unknown_load("knocker")
  expect diagnose([impossible, saw(:hold([11]), each(:yes, :no))]) fails :wrong_kind_of_reading
  expect diagnose([impossible, saw(:diode(11), :shows([]))]) fails :wrong_kind_of_reading
}

test "the suspects are the faults that the model says would give those results" (seed: u64) {
  var made = RandomMachine(seed), observations = List<Observation>()
  machine = Machine(made.wiring)
  (usual, other) = (made.pick(machine.faults()), made.pick(machine.faults()))
  for _ in 0..made.below(6) {
    test = made.any_test()
    cause = if made.below(5) == 0 { other } else { usual }
    observations.push(saw(test, model.reading(made.wiring, cause, test)))
  }

  result = machine.diagnose(observations, [])
  expect result.suspects == machine.faults().filter(cause => fits(made.wiring, cause, observations))
  expect (result.verdict is :nothing_wrong | :unconfirmed) == fits(made.wiring, none, observations)
}

fn fits(wiring: Wiring, cause: Fault?, observations: [Observation]) -> Bool {
  observations.all(seen => model.reading(wiring, cause, seen.test) == seen.reading)
}
