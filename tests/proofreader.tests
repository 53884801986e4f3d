// A slow, plain list of all that's wrong with a description. It calls none of the library's code.

import /src/wiring { Link, Switch, Wiring, WiringProblem }
import ./model { wired_to }

pub fn problems(wiring: Wiring) -> List<WiringProblem> {
  naming_problems(wiring) + power_problems(wiring) + switch_problems(wiring)
}

fn naming_problems(wiring: Wiring) -> List<WiringProblem> {
  (grid, plugs) = (wiring.grid, wiring.connectors)
  links = wiring.fuses + wiring.wires + plugs.flat_map(plug => plug.pins) + wiring.loads
  lines = grid.columns + grid.rows
  var parts = links.map(link => link.name) + plugs.map(plug => plug.name)
  parts += lines.map(line => line.name) + grid.switches.map(switch => switch.name)
  var points = [wiring.ground] + wiring.supplies + lines.map(line => line.point)
  points += links.map(link => link.from) + links.map(link => link.to)
  if grid.power is some(point) { points.push(point) }

  var found = List<WiringProblem>(), seen = Set<Text>()
  if (parts + points).any(name => name.is_blank()) { found.push(:blank_name) }
  for name in parts {
    if not seen.add(name) { found.push(:repeated_name(name)) }
  }

  for link in links.filter(link => link.from == link.to) { found.push(:same_ends(link.name)) }
  for plug in plugs.filter(plug => plug.pins.is_empty()) { found.push(:no_pins(plug.name)) }
  found
}

fn power_problems(wiring: Wiring) -> List<WiringProblem> {
  var found = List<WiringProblem>()
  (high, low) = (wired_to(wiring, wiring.supplies), wired_to(wiring, [wiring.ground]))
  for supply in wiring.supplies {
    if low.has(supply) { found.push(:short_circuit(wiring.ground, supply)) }
  }

  for Link { name, from, to } in wiring.loads {
    works = (high.has(from) and low.has(to)) or (high.has(to) and low.has(from))
    if not works { found.push(:unwired_load(name)) }
  }

  if wiring.grid.power is some(point) and not high.has(point) { found.push(:unpowered_grid(point)) }

  lines = wiring.grid.columns + wiring.grid.rows
  for at, line in lines {
    on_line = wired_to(wiring, [line.point])
    for point in [wiring.ground] + wiring.supplies {
      if on_line.has(point) { found.push(:short_circuit(point, line.name)) }
    }

    for other in lines[..at] {
      if on_line.has(other.point) { found.push(:short_circuit(other.name, line.name)) }
    }
  }

  found
}

fn switch_problems(wiring: Wiring) -> List<WiringProblem> {
  var found = List<WiringProblem>()
  columns = wiring.grid.columns.map(line => wired_to(wiring, [line.point]))
  rows = wiring.grid.rows.map(line => wired_to(wiring, [line.point]))
  for at, switch in wiring.grid.switches {
    on_column = columns.first_where(points => points.has(switch.column_side))
    on_row = rows.first_where(points => points.has(switch.row_side))
    if on_column is none or on_row is none { found.push(:unwired_switch(switch.name)) }

    for other in wiring.grid.switches[..at] {
      if other.number == switch.number { found.push(:repeated_number(switch.number)) }
      if on_column is some(column) and on_row is some(row) and is_across(other, column, row) {
        found.push(:same_place(other.name, switch.name))
      }
    }
  }

  found
}

fn is_across(switch: Switch, column: Set<Text>, row: Set<Text>) -> Bool {
  column.has(switch.column_side) and row.has(switch.row_side)
}
