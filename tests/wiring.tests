import /pinball { Machine }
import /src/wiring { Connector, Wiring, WiringProblem }
import ./bench { coils, fault, link }

test "each part has its faults" {
  expect Machine(coils()).faults() == [
    fault("F1", :blown_fuse),
    fault("red", :broken_wire),
    fault("J1", :unplugged),
    fault("J1-1", :bad_pin),
    fault("J1-2", :bad_pin),
    fault("J1-3", :bad_pin),
    fault("sling", :dead_load),
    fault("bumper", :dead_load),
  ]
}

test "a machine with no parts has no faults" {
  expect Machine(Wiring { ground: "ground" }).faults().is_empty()
}

test "a blank name is refused" {
  var wiring = coils()
  wiring.wires.push(each(link(" ", "a", "b"), link("blue", "", "b"), link("blue", "a", "")))
  expect Machine(wiring) fails :blank_name
}

test "parts can't share a name, whatever their kinds" {
  name = each("F1", "red", "J1", "J1-2", "sling")
  var wiring = coils()
  wiring.wires.push(link(name, "a", "b"))
  expect Machine(wiring) fails :repeated_name(name)
}

test "a wire from a point to itself is refused" {
  var wiring = coils()
  wiring.wires.push(link("blue", "braid", "braid"))
  expect Machine(wiring) fails :same_ends("blue")
}

test "a connector needs a pin" {
  var wiring = coils()
  wiring.connectors.push(Connector { name: "J2", pins: [] })
  expect Machine(wiring) fails :no_pins("J2")
}

test "a supply can't be wired to ground" {
  var wiring = coils()
  wiring.wires.push(link("blue", "bumper lug", "braid"))
  expect Machine(wiring) fails :short_circuit("ground", "50V")
}

test "a load with a misspelled end is refused" {
  var wiring = coils()
  wiring.loads.push(each(link("knocker", "bumper lgu", "braid"), link("knocker", "fused", "brad")))
  expect Machine(wiring) fails :unwired_load("knocker")
}

expect WiringProblem.short_circuit("ground", "50V").message() == "ground is wired straight to 50V"
