// In a description with no slip, each wire of the grid belongs to one line. So a proof can compare
// the numbers of lines, in place of following paths.

import /src/faults { Fault }
import /src/spec/checks { has_no_slip }
import /src/spec/copper { listed, is_broken, is_wired, leads_of, lines_of }
import /src/spec/parts {
  are_named, connector_parts, line_parts, link_parts, parts_of, switch_parts,
}
import /src/wiring { Wiring }
import ./paths { are_one_net, is_on_line, is_on_one_line }

// The position in `lines_of` of the line that a point is wired to, or -1.
pub spec fn line_of(wiring: Wiring, point: Text) -> Int {
  opaque

  claim -1 <= result < lines_of(wiring).size

  lines_of(wiring).find_where(line => is_wired(wiring, [], line.point, point)) else -1
}

pub spec fn is_laid_out(wiring: Wiring) -> Bool {
  line_of(wiring, wiring.ground) == -1
    and (every at, line in lines_of(wiring) { line_of(wiring, line.point) == at })
    and every switch in wiring.grid.switches {
      0
        <= line_of(wiring, switch.column_side)
        < wiring.grid.columns.size
        <= line_of(wiring, switch.row_side)
    }
}

pub proof fn is_wired_if_on_one_line(wiring: Wiring, a: Text, b: Text) {
  require has_no_slip(wiring), line_of(wiring, a) >= 0 or line_of(wiring, b) >= 0
  claim is_wired(wiring, [], a, b) == (line_of(wiring, a) == line_of(wiring, b))

  lines = lines_of(wiring)
  (on_line, other) = if line_of(wiring, a) >= 0 { (a, b) } else { (b, a) }
  at = line_of(wiring, on_line)
  finds_its_line(wiring, at, on_line)
  are_one_net(wiring, lines[at].point, on_line, other)
}

pub proof fn finds_its_line(wiring: Wiring, at: Int, point: Text) {
  require has_no_slip(wiring), 0 <= at < lines_of(wiring).size
  claim is_wired(wiring, [], lines_of(wiring)[at].point, point) == (line_of(wiring, point) == at)

  if is_on_line(wiring, lines_of(wiring), at, point) {
    is_on_one_line(wiring, lines_of(wiring), at, point)
  }
}

pub proof fn lays_out(wiring: Wiring) {
  require has_no_slip(wiring)
  claim is_laid_out(wiring)

  // The rows come after the columns in `lines_of`.
  grid = wiring.grid
  prove every switch in grid.switches {
    every at, line in grid.rows {
      if is_wired(wiring, [], line.point, switch.row_side) {
        line_of(wiring, switch.row_side) == grid.columns.size + at
      }
    }
  } by {
    finds_its_line(wiring, grid.columns.size + at, switch.row_side)
  }
}

// Whether each switch has a name, a number and a place of its own, and each line a name.
pub spec fn are_distinct(wiring: Wiring) -> Bool {
  lines_of(wiring).all_distinct(line => line.name) and every a in wiring.grid.switches {
    every b in wiring.grid.switches {
      is_same_place = line_of(wiring, a.column_side) == line_of(wiring, b.column_side)
        and line_of(wiring, a.row_side) == line_of(wiring, b.row_side)
      if a.name == b.name or a.number == b.number or is_same_place { a == b }
    }
  }
}

pub proof fn grid_parts_are_distinct(wiring: Wiring) {
  require has_no_slip(wiring)
  claim are_distinct(wiring)

  (parts, lines, switches) = (parts_of(wiring), lines_of(wiring), wiring.grid.switches)
  start = parts.size - switches.size - lines.size
  prove every i in 0..lines.size { parts[start + i].name == lines[i].name }
  prove every i in 0..switches.size {
    every j in 0..i {
      line_of(wiring, switches[i].column_side) != line_of(wiring, switches[j].column_side)
        or line_of(wiring, switches[i].row_side) != line_of(wiring, switches[j].row_side)
    }
  } by {
    is_wired_if_on_one_line(wiring, switches[j].column_side, switches[i].column_side)
    is_wired_if_on_one_line(wiring, switches[j].row_side, switches[i].row_side)
  }
}

pub spec fn is_in_the_grid(wiring: Wiring, fault: Fault?) -> Bool {
  fault is some(cause)
    and ((any line in lines_of(wiring) { line.name == cause.part })
      or any switch in wiring.grid.switches { switch.name == cause.part })
}

pub proof fn breaks_no_lead(wiring: Wiring, fault: Fault?) {
  require are_named(parts_of(wiring)), is_in_the_grid(wiring, fault)
  claim every lead in leads_of(wiring) { not is_broken(lead, listed(fault)) }

  (parts, lines, switches) = (parts_of(wiring), lines_of(wiring), wiring.grid.switches)
  leads = link_parts(wiring.fuses, :blown_fuse)
    + link_parts(wiring.wires, :broken_wire)
    + connector_parts(wiring.connectors)
  start = parts.size - switches.size - lines.size
  prove every i in 0..lines.size { parts[start + i].name == lines[i].name }
  prove every i in 0..switches.size { parts[start + lines.size + i].name == switches[i].name }
  prove every i in 0..leads.size { parts[i] == leads[i] }
  if fault is some(cause) {
    prove every part in leads { part.name != cause.part }
    prove every plug in wiring.connectors {
      plug.name != cause.part and every pin in plug.pins { pin.name != cause.part }
    }
  }
}
