import /pinball { Machine }
import /src/faults { Fault }
import /src/readings { Test }
import ./bench { coils, fault, link }

fn working_loads(machine: Machine, cause: Fault?) -> List<Text> {
  loads: List<Text> = ["sling", "bumper"]
  loads.filter(load => machine.predict(cause, :energize(load)) == :yes)
}

test "a fault stops the loads that are beyond it" {
  machine = Machine(coils())
  expect working_loads(machine, none) == ["sling", "bumper"]
  expect working_loads(machine, fault("F1", :blown_fuse)).is_empty()
  expect working_loads(machine, fault("J1", :unplugged)).is_empty()
  expect working_loads(machine, fault("J1-1", :bad_pin)).is_empty()
  expect working_loads(machine, fault("red", :broken_wire)) == ["sling"]
  expect working_loads(machine, fault("sling", :dead_load)) == ["bumper"]
}

test "a bad pin does nothing while the one beside it carries the current" {
  machine = Machine(coils())
  expect working_loads(machine, fault("J1-2", :bad_pin)) == ["sling", "bumper"]
  expect machine.predict(fault("J1-2", :bad_pin), :continuity("braid", "ground")) == :yes
  expect machine.predict(fault("J1", :unplugged), :continuity("braid", "ground")) == :no
}

test "a load needs its ground as well as its power" {
  var wiring = coils()
  wiring.connectors[0].pins.truncate(2)
  expect working_loads(Machine(wiring), fault("J1-2", :bad_pin)).is_empty()
}

test "power reaches as far as the break" {
  machine = Machine(coils())
  broken = fault("red", :broken_wire)
  expect machine.predict(broken, :power_at("sling lug")) == :yes
  expect machine.predict(broken, :power_at("bumper lug")) == :no
  expect machine.predict(none, :power_at("ground")) == :no
}

test "a second supply feeds a point from the other side" {
  var wiring = coils()
  wiring.supplies.push("bench supply")
  wiring.wires.push(link("clip lead", "bench supply", "bumper lug"))
  expect working_loads(Machine(wiring), fault("F1", :blown_fuse)) == ["sling", "bumper"]
}

test "`predict` refuses an unknown load, point or fault" {
  machine = Machine(coils())
  expect machine.predict(none, :energize("F1")) fails :unknown_load("F1")
  asked = each(Test.power_at("x"), Test.continuity("x", "50V"), Test.continuity("50V", "x"))
  expect machine.predict(none, asked) fails :unknown_point("x")
  expect machine.predict(fault("F1", :bad_pin), :power_at("50V")) fails :unknown_fault("F1")
}
