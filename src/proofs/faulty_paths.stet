// How a fault changes which points are wired together.

import /src/faults { Fault }
import /src/spec/checks { has_no_slip }
import /src/spec/copper {
  listed, Lead, copper, has_board_power, is_at, is_broken, is_path, is_wired, leads_of, lines_of,
  shorts, unbroken,
}
import /src/wiring { Line, Wiring }
import ./layout {
  breaks_no_lead, grid_parts_are_distinct, is_in_the_grid, is_wired_if_on_one_line, lays_out,
  line_of,
}

spec fn is_a_short(wiring: Wiring, fault: Fault?) -> Bool {
  any line in lines_of(wiring) { is_at(listed(fault), line.name, :grounded_line) }
}

proof fn breaks_add_no_path(leads: [Lead], fault: Fault?, a: Text, b: Text) {
  claim if is_path(unbroken(leads, listed(fault)), a, b) { is_path(unbroken(leads, []), a, b) }

  if leads.last() is some(last) {
    others = leads[..leads.size - 1]
    prove unbroken(leads, listed(fault))
      == unbroken(others, listed(fault))
        + if is_broken(last, listed(fault)) { [] } else { [last.link] }
    breaks_add_no_path(others, fault, a, b)
    breaks_add_no_path(others, fault, a, last.link.from)
    breaks_add_no_path(others, fault, a, last.link.to)
    breaks_add_no_path(others, fault, last.link.from, b)
    breaks_add_no_path(others, fault, last.link.to, b)
  }
}

proof fn only_a_short_adds_paths(wiring: Wiring, fault: Fault?, a: Text, b: Text) {
  require not is_a_short(wiring, fault)
  claim if is_wired(wiring, listed(fault), a, b) { is_wired(wiring, [], a, b) }

  breaks_add_no_path(leads_of(wiring), fault, a, b)
}

// A fault in a line or a switch leaves the wires as they were, apart from a short.
proof fn keeps_the_wires(wiring: Wiring, fault: Fault?) {
  require has_no_slip(wiring), is_in_the_grid(wiring, fault)
  claim identical(
    copper(wiring, listed(fault)),
    copper(wiring, []) + shorts(lines_of(wiring), wiring.ground, listed(fault)),
  )

  breaks_no_lead(wiring, fault)
}

proof fn joins_a_line_to_ground(wiring: Wiring, fault: Fault?, line: Line, a: Text, b: Text) {
  require has_no_slip(wiring),
    lines_of(wiring).has(line),
    is_at(listed(fault), line.name, :grounded_line)
  claim is_wired(wiring, listed(fault), a, b)
    == (is_wired(wiring, [], a, b)
      or (is_wired(wiring, [], a, line.point) and is_wired(wiring, [], wiring.ground, b))
      or (is_wired(wiring, [], a, wiring.ground) and is_wired(wiring, [], line.point, b)))

  keeps_the_wires(wiring, fault)
  grid_parts_are_distinct(wiring)
  added = shorts(lines_of(wiring), wiring.ground, listed(fault))
  prove added.size == 1 and added[0].from == line.point and added[0].to == wiring.ground
}

// Whether `a` is on the same line as `b`, or is the ground that this line is shorted to.
pub spec fn may_join(wiring: Wiring, fault: Fault?, a: Text, b: Text) -> Bool {
  line_of(wiring, a) == line_of(wiring, b)
    or (a == wiring.ground and any at, line in lines_of(wiring) {
      at == line_of(wiring, b) and is_at(listed(fault), line.name, :grounded_line)
    })
}

pub proof fn joins_only_along_a_line(wiring: Wiring, fault: Fault?, a: Text, b: Text) {
  require has_no_slip(wiring),
    line_of(wiring, a) >= 0 or a == wiring.ground,
    line_of(wiring, b) >= 0
  claim if is_wired(wiring, listed(fault), a, b) { may_join(wiring, fault, a, b) }
  claim if is_in_the_grid(wiring, fault) {
    is_wired(wiring, listed(fault), a, b) == may_join(wiring, fault, a, b)
  }

  lays_out(wiring)
  grid_parts_are_distinct(wiring)
  is_wired_if_on_one_line(wiring, a, b)
  if lines_of(wiring).first_where(line => is_at(listed(fault), line.name, :grounded_line))
      is some(line) {
    joins_a_line_to_ground(wiring, fault, line, a, b)
  } else {
    only_a_short_adds_paths(wiring, fault, a, b)
    if is_in_the_grid(wiring, fault) {
      keeps_the_wires(wiring, fault)
      prove identical(copper(wiring, listed(fault)), copper(wiring, []))
    }
  }
}

pub proof fn keeps_the_board_powered(wiring: Wiring, fault: Fault?) {
  require has_no_slip(wiring), is_in_the_grid(wiring, fault)
  claim has_board_power(wiring, listed(fault))

  keeps_the_wires(wiring, fault)
  if lines_of(wiring).first_where(line => is_at(listed(fault), line.name, :grounded_line))
      is some(line) {
    prove every supply in wiring.supplies {
      if wiring.grid.power is some(point) and is_wired(wiring, [], supply, point) {
        is_wired(wiring, listed(fault), supply, point)
      }
    } by {
      if wiring.grid.power is some(point) {
        joins_a_line_to_ground(wiring, fault, line, supply, point)
      }
    }
  } else {
    prove identical(copper(wiring, listed(fault)), copper(wiring, []))
  }
}
