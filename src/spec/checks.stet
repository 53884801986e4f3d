// When a description has no slip in it. Only claims use this.

import /src/wiring { Connector, Grid, Line, Link, Switch, Wiring }
import ./copper { has_board_power, is_fed, is_live, is_wired, lines_of }
import ./parts { are_named, parts_of }

pub spec fn has_no_slip(wiring: Wiring) -> Bool {
  opaque
  are_named(parts_of(wiring))
    and is_well_formed(wiring)
    and has_sound_power(wiring)
    and has_sound_board(wiring)
    and are_placed(wiring, wiring.grid.switches)
}

// Whether each point has a name, each link has two ends, and each connector has a pin.
pub spec fn is_well_formed(wiring: Wiring) -> Bool {
  not wiring.ground.is_blank()
    and (every supply in wiring.supplies { not supply.is_blank() })
    and have_two_ends(wiring.fuses)
    and have_two_ends(wiring.wires)
    and have_pins(wiring.connectors)
    and have_two_ends(wiring.loads)
    and has_named_points(wiring.grid)
}

pub spec fn have_two_ends(links: [Link]) -> Bool {
  every link in links {
    not link.from.is_blank() and not link.to.is_blank() and link.from != link.to
  }
}

pub spec fn have_pins(connectors: [Connector]) -> Bool {
  every connector in connectors {
    not connector.pins.is_empty() and have_two_ends(connector.pins)
  }
}

pub spec fn has_named_points(grid: Grid) -> Bool {
  (if grid.power is some(point) { not point.is_blank() })
    and have_starts(grid.columns)
    and have_starts(grid.rows)
}

pub spec fn have_starts(lines: [Line]) -> Bool {
  every line in lines { not line.point.is_blank() }
}

// Whether no supply is wired to ground, and each load works.
pub spec fn has_sound_power(wiring: Wiring) -> Bool {
  (every supply in wiring.supplies { not is_wired(wiring, [], supply, wiring.ground) })
    and every load in wiring.loads { is_fed(wiring, [], load) }
}

// Whether the board has its power, and each line is apart from all else.
pub spec fn has_sound_board(wiring: Wiring) -> Bool {
  has_board_power(wiring, []) and are_apart(wiring, lines_of(wiring))
}

pub spec fn are_apart(wiring: Wiring, lines: [Line]) -> Bool {
  every at, line in lines { is_apart(wiring, line, lines[..at]) }
}

pub spec fn is_apart(wiring: Wiring, line: Line, others: [Line]) -> Bool {
  not is_wired(wiring, [], wiring.ground, line.point)
    and not is_live(wiring, [], line.point)
    and not is_on_a_line(wiring, others, line.point)
}

// Whether each switch runs from a column to a row, and has a number and a place of its own.
pub spec fn are_placed(wiring: Wiring, switches: [Switch]) -> Bool {
  every at, switch in switches {
    is_on_a_line(wiring, wiring.grid.columns, switch.column_side)
      and is_on_a_line(wiring, wiring.grid.rows, switch.row_side)
      and every i in 0..at { not share_number_or_place(wiring, switches[i], switch) }
  }
}

pub spec fn is_on_a_line(wiring: Wiring, lines: [Line], point: Text) -> Bool {
  any line in lines { is_wired(wiring, [], line.point, point) }
}

pub spec fn share_number_or_place(wiring: Wiring, a: Switch, b: Switch) -> Bool {
  a.number == b.number
    or (is_wired(wiring, [], a.column_side, b.column_side)
      and is_wired(wiring, [], a.row_side, b.row_side))
}
