import /pinball { Machine }
import /src/wiring { Connector, Wiring }
import ./bench { coils, fault, link, with_grid }
import ./model
import ./random_machine { RandomMachine }

test "each part has its faults" {
  expect Machine(coils()).faults() == [
    fault("F1", :blown_fuse),
    fault("red", :broken_wire),
    fault("J1", :unplugged),
    fault("J1-1", :bad_pin),
    fault("J1-2", :bad_pin),
    fault("J1-3", :bad_pin),
    fault("sling", :dead_load),
    fault("bumper", :dead_load),
  ]
}

test "a connector with one pin can be unplugged too" {
  var wiring = coils()
  wiring.connectors.push(Connector { name: "J2", pins: [link("J2-1", "fused", "spare")] })
  expect Machine(wiring).faults().filter(cause => cause.part.starts_with("J2"))
    == [fault("J2", :unplugged), fault("J2-1", :bad_pin)]
}

test "no fault of any part is missing or out of order" (seed: u64) {
  wiring = RandomMachine(seed, most: 6).wiring
  expect Machine(wiring).faults() == model.faults(wiring)
}

test "no fault is missing or out of order in a full grid of 9 by 9" {
  expect Machine(with_grid(9, 9)).faults() == model.faults(with_grid(9, 9))
}

test "a machine with no parts has no faults" {
  expect Machine(Wiring { ground: "ground" }).faults().is_empty()
}

test "a blank name is refused" {
  var wiring = coils()
  wiring.wires.push(each(link(" ", "a", "b"), link("blue", "", "b"), link("blue", "a", "")))
  expect Machine(wiring) fails :blank_name
}

test "parts can't share a name, whatever their kinds" {
  name = each("F1", "red", "J1", "J1-2", "sling")
  var wiring = coils()
  wiring.wires.push(link(name, "a", "b"))
  expect Machine(wiring) fails :repeated_name(name)
}

test "a wire from a point to itself is refused" {
  var wiring = coils()
  wiring.wires.push(link("blue", "braid", "braid"))
  expect Machine(wiring) fails :same_ends("blue")
}

test "a connector needs a pin" {
  var wiring = coils()
  wiring.connectors.push(Connector { name: "J2", pins: [] })
  expect Machine(wiring) fails :no_pins("J2")
}

test "a supply can't be wired to ground" {
  var wiring = coils()
  wiring.wires.push(link("blue", "bumper lug", "braid"))
  expect Machine(wiring) fails :short_circuit("ground", "50V")
}

test "a load with a misspelled end is refused" {
  var wiring = coils()
  wiring.loads.push(each(link("knocker", "bumper lgu", "braid"), link("knocker", "fused", "brad")))
  expect Machine(wiring) fails :unwired_load("knocker")
}

test "lines and switches have their faults" {
  faults = Machine(with_grid(1, 1)).faults()
  expect faults.last_items(7) == [
    fault("column 1", :dead_line),
    fault("column 1", :grounded_line),
    fault("row 1", :dead_line),
    fault("row 1", :grounded_line),
    fault("switch 11", :stuck_open),
    fault("switch 11", :stuck_closed),
    fault("switch 11", :shorted_diode),
  ]
}

test "a line can't be wired to another, to ground or to a supply" {
  (point, name) = each(("c11", "column 1"), ("r21", "row 1"), ("braid", "ground"), ("fused", "50V"))
  var wiring = with_grid(2, 2)
  wiring.wires.push(link("blue", point, "r22"))
  expect Machine(wiring) fails :short_circuit(name, "row 2")
}

test "the grid's power has to come from a supply" {
  var wiring = with_grid(2, 2)
  wiring.grid.power = "bored power"
  expect Machine(wiring) fails :unpowered_grid("bored power")
}

test "switches can't share a number" {
  var wiring = with_grid(2, 2)
  wiring.grid.switches[3].number = 11
  expect Machine(wiring) fails :repeated_number(11)
}

test "a switch needs a column on one side and a row on the other" {
  (column_side, row_side) = each(("x", "r11"), ("c11", "x"), ("r11", "c11"), ("c11", "c21"))
  var wiring = with_grid(2, 2)
  wiring.grid.switches[0].column_side = column_side
  wiring.grid.switches[0].row_side = row_side
  expect Machine(wiring) fails :unwired_switch("switch 11")
}

test "switches can't share a place" {
  var wiring = with_grid(2, 2)
  wiring.grid.switches[1].row_side = "r21"
  expect Machine(wiring) fails :same_place("switch 11", "switch 12")
}
