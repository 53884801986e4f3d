// `Screen` works by rules about silent switches and rectangles. This shows that they give just what
// following the current does.

import /src/faults { Fault }
import /src/spec/checks { has_no_slip }
import /src/spec/copper { listed, has_board_power, is_at, is_wired, lines_of }
import /src/spec/scan {
  backward_steps, forward_steps, is_closed, is_shown, pulls_low, reads_low, should_be_closed,
}
import /src/wiring { Line, Link, Switch, Wiring }
import ./faulty_paths { joins_only_along_a_line, keeps_the_board_powered, may_join }
import ./layout {
  finds_its_line, grid_parts_are_distinct, is_in_the_grid, is_wired_if_on_one_line, lays_out,
  line_of,
}

pub spec fn is_between(wiring: Wiring, switch: Switch, column: Line, row: Line) -> Bool {
  wiring.grid.switches.has(switch)
    and wiring.grid.columns.get(line_of(wiring, switch.column_side)) == column
    and wiring.grid.rows.get(line_of(wiring, switch.row_side) - wiring.grid.columns.size) == row
}

pub spec fn is_silent(
  wiring: Wiring,
  fault: Fault?,
  switch: Switch,
  column: Line,
  row: Line,
) -> Bool {
  not has_board_power(wiring, listed(fault))
    or not is_wired(wiring, listed(fault), column.point, switch.column_side)
    or not is_wired(wiring, listed(fault), row.point, switch.row_side)
    or is_at(listed(fault), column.name, :dead_line)
    or is_at(listed(fault), row.name, :dead_line)
    or is_at(listed(fault), switch.name, :stuck_open)
}

// The column and the row are positions in `lines_of`.
pub spec fn is_closed_at(wiring: Wiring, held: [Int], column: Int, row: Int) -> Bool {
  any switch in wiring.grid.switches {
    should_be_closed(switch, held)
      and line_of(wiring, switch.column_side) == column
      and line_of(wiring, switch.row_side) == row
  }
}

pub spec fn is_ghost(wiring: Wiring, fault: Fault?, held: [Int], switch: Switch) -> Bool {
  (column, row) = (line_of(wiring, switch.column_side), line_of(wiring, switch.row_side))
  (any at, line in wiring.grid.columns {
    is_at(listed(fault), line.name, :grounded_line) and is_closed_at(wiring, held, at, row)
  })
    or any corner in wiring.grid.switches {
      is_at(listed(fault), corner.name, :shorted_diode)
        and should_be_closed(corner, held)
        and is_closed_at(wiring, held, column, line_of(wiring, corner.row_side))
        and is_closed_at(wiring, held, line_of(wiring, corner.column_side), row)
    }
}

pub spec fn is_shown_by_rule(
  wiring: Wiring,
  fault: Fault?,
  held: [Int],
  switch: Switch,
  column: Line,
  row: Line,
) -> Bool {
  (should_be_closed(switch, held) and not is_silent(wiring, fault, switch, column, row))
    or is_at(listed(fault), switch.name, :stuck_closed)
    or is_at(listed(fault), row.name, :grounded_line)
    or is_ghost(wiring, fault, held, switch)
}

proof fn takes_one_step(wiring: Wiring, fault: Fault?, steps: [Link], a: Text, b: Text) {
  require every first in steps {
    every second in steps { not is_wired(wiring, listed(fault), first.to, second.from) }
  }

  claim pulls_low(wiring, listed(fault), steps, a, b)
    == (is_wired(wiring, listed(fault), a, b) or any step in steps {
      is_wired(wiring, listed(fault), a, step.from) and is_wired(wiring, listed(fault), step.to, b)
    })

  if steps.last() is some(last) {
    others = steps[..steps.size - 1]
    takes_one_step(wiring, fault, others, a, b)
    takes_one_step(wiring, fault, others, a, last.from)
    takes_one_step(wiring, fault, others, last.to, b)
  }
}

spec fn pulls_forward(wiring: Wiring, fault: Fault?, held: [Int], a: Text, b: Text) -> Bool {
  opaque
  pulls_low(wiring, listed(fault), forward_steps(wiring, listed(fault), held), a, b)
}

// No row is wired to a column, so the current goes forward through one switch at most.
proof fn crosses_one_switch(wiring: Wiring, fault: Fault?, held: [Int], a: Text, b: Text) {
  require has_no_slip(wiring)
  claim pulls_forward(wiring, fault, held, a, b)
    == (is_wired(wiring, listed(fault), a, b) or any switch in wiring.grid.switches {
      is_closed(switch, listed(fault), held)
        and is_wired(wiring, listed(fault), a, switch.column_side)
        and is_wired(wiring, listed(fault), switch.row_side, b)
    })

  lays_out(wiring)
  prove every first in wiring.grid.switches {
    every second in wiring.grid.switches {
      not is_wired(wiring, listed(fault), first.row_side, second.column_side)
    }
  } by {
    joins_only_along_a_line(wiring, fault, first.row_side, second.column_side)
  }

  takes_one_step(wiring, fault, forward_steps(wiring, listed(fault), held), a, b)
}

// Only a shorted diode lets it go backward, and only one is shorted.
proof fn goes_back_once(wiring: Wiring, fault: Fault?, held: [Int], a: Text, b: Text) {
  require has_no_slip(wiring)

  spec steps =
    forward_steps(wiring, listed(fault), held) + backward_steps(wiring, listed(fault), held)
  claim pulls_low(wiring, listed(fault), steps, a, b)
    == (pulls_forward(wiring, fault, held, a, b) or any corner in wiring.grid.switches {
      is_at(listed(fault), corner.name, :shorted_diode)
        and should_be_closed(corner, held)
        and pulls_forward(wiring, fault, held, a, corner.row_side)
        and pulls_forward(wiring, fault, held, corner.column_side, b)
    })

  grid_parts_are_distinct(wiring)
  backward = backward_steps(wiring, listed(fault), held)
  prove wiring.grid.switches.all_distinct(switch => switch.number)
  prove backward.size <= 1
}

// From the start of a column, or from ground, to a point on a row.
proof fn pulls_a_row(wiring: Wiring, fault: Fault?, held: [Int], a: Text, b: Text) {
  require has_no_slip(wiring), line_of(wiring, b) >= wiring.grid.columns.size
  require a == wiring.ground or 0 <= line_of(wiring, a) < wiring.grid.columns.size

  spec may_pull = may_join(wiring, fault, a, b) or any switch in wiring.grid.switches {
    is_closed(switch, listed(fault), held)
      and may_join(wiring, fault, a, switch.column_side)
      and line_of(wiring, switch.row_side) == line_of(wiring, b)
  }

  claim if pulls_forward(wiring, fault, held, a, b) { may_pull }
  claim if is_in_the_grid(wiring, fault) { pulls_forward(wiring, fault, held, a, b) == may_pull }

  lays_out(wiring)
  crosses_one_switch(wiring, fault, held, a, b)
  joins_only_along_a_line(wiring, fault, a, b)
  prove every switch in wiring.grid.switches {
    is_path = is_wired(wiring, listed(fault), a, switch.column_side)
      and is_wired(wiring, listed(fault), switch.row_side, b)
    may_be_path = may_join(wiring, fault, a, switch.column_side)
      and line_of(wiring, switch.row_side) == line_of(wiring, b)
    (if is_path { may_be_path }) and if is_in_the_grid(wiring, fault) { is_path == may_be_path }
  } by {
    joins_only_along_a_line(wiring, fault, a, switch.column_side)
    joins_only_along_a_line(wiring, fault, switch.row_side, b)
  }
}

// A column pulls a row low through the switch between them, and no other.
proof fn pulls_through_its_switch(
  wiring: Wiring,
  fault: Fault?,
  held: [Int],
  switch: Switch,
  column: Line,
  row: Line,
) {
  require has_no_slip(wiring), is_between(wiring, switch, column, row)
  claim pulls_forward(wiring, fault, held, column.point, row.point)
    == (is_closed(switch, listed(fault), held)
      and is_wired(wiring, listed(fault), column.point, switch.column_side)
      and is_wired(wiring, listed(fault), row.point, switch.row_side))

  lays_out(wiring)
  grid_parts_are_distinct(wiring)
  crosses_one_switch(wiring, fault, held, column.point, row.point)
  joins_only_along_a_line(wiring, fault, column.point, row.point)
  prove every other in wiring.grid.switches {
    if is_wired(wiring, listed(fault), column.point, other.column_side)
        and is_wired(wiring, listed(fault), other.row_side, row.point) {
      other == switch
    }
  } by {
    joins_only_along_a_line(wiring, fault, column.point, other.column_side)
    joins_only_along_a_line(wiring, fault, other.row_side, row.point)
  }
}

proof fn is_on_its_lines(wiring: Wiring, switch: Switch, column: Line, row: Line) {
  require has_no_slip(wiring), is_between(wiring, switch, column, row)

  spec (column_at, row_at) = (line_of(wiring, switch.column_side), line_of(wiring, switch.row_side))
  claim line_of(wiring, column.point) == column_at and lines_of(wiring)[column_at] == column
  claim line_of(wiring, row.point) == row_at and lines_of(wiring)[row_at] == row

  lays_out(wiring)
}

// Ground pulls a row low if that's shorted, or through a closed switch on a column that is.
proof fn ground_pulls_through_a_short(wiring: Wiring, fault: Fault?, held: [Int], point: Text) {
  require has_no_slip(wiring), line_of(wiring, point) >= wiring.grid.columns.size

  spec row = line_of(wiring, point)
  claim pulls_forward(wiring, fault, held, wiring.ground, point)
    == (is_at(listed(fault), lines_of(wiring)[row].name, :grounded_line)
      or any at, line in wiring.grid.columns {
        is_at(listed(fault), line.name, :grounded_line) and is_closed_at(wiring, held, at, row)
      })

  lays_out(wiring)
  pulls_a_row(wiring, fault, held, wiring.ground, point)
}

proof fn reads_by_rule(
  wiring: Wiring,
  fault: Fault?,
  held: [Int],
  switch: Switch,
  column: Line,
  row: Line,
) {
  require has_no_slip(wiring), is_between(wiring, switch, column, row)
  claim reads_low(wiring, listed(fault), held, column, row)
    == is_shown_by_rule(wiring, fault, held, switch, column, row)

  lays_out(wiring)
  is_on_its_lines(wiring, switch, column, row)
  goes_back_once(wiring, fault, held, wiring.ground, row.point)
  goes_back_once(wiring, fault, held, column.point, row.point)
  ground_pulls_through_a_short(wiring, fault, held, row.point)
  pulls_through_its_switch(wiring, fault, held, switch, column, row)
  if is_in_the_grid(wiring, fault) {
    keeps_the_board_powered(wiring, fault)
    joins_only_along_a_line(wiring, fault, column.point, switch.column_side)
    joins_only_along_a_line(wiring, fault, row.point, switch.row_side)
  }

  prove every corner in wiring.grid.switches {
    if is_at(listed(fault), corner.name, :shorted_diode) {
      (corner_column, corner_row) =
        (line_of(wiring, corner.column_side), line_of(wiring, corner.row_side))
      not pulls_forward(wiring, fault, held, wiring.ground, corner.row_side)
        and pulls_forward(wiring, fault, held, column.point, corner.row_side)
          == is_closed_at(wiring, held, line_of(wiring, column.point), corner_row)
        and pulls_forward(wiring, fault, held, corner.column_side, row.point)
          == is_closed_at(wiring, held, corner_column, line_of(wiring, row.point))
    }
  } by {
    ground_pulls_through_a_short(wiring, fault, held, corner.row_side)
    pulls_a_row(wiring, fault, held, column.point, corner.row_side)
    pulls_a_row(wiring, fault, held, corner.column_side, row.point)
  }
}

pub proof fn the_rules_follow_the_current(
  wiring: Wiring,
  fault: Fault?,
  held: [Int],
  switch: Switch,
  column: Line,
  row: Line,
) {
  require has_no_slip(wiring), is_between(wiring, switch, column, row)
  claim is_shown(wiring, listed(fault), held, switch)
    == is_shown_by_rule(wiring, fault, held, switch, column, row)

  grid = wiring.grid
  reads_by_rule(wiring, fault, held, switch, column, row)
  prove every at, line in grid.columns {
    is_wired(wiring, [], line.point, switch.column_side)
      == (line_of(wiring, switch.column_side) == at)
  } by {
    finds_its_line(wiring, at, switch.column_side)
  }

  prove every at, line in grid.rows {
    is_wired(wiring, [], line.point, switch.row_side)
      == (line_of(wiring, switch.row_side) == grid.columns.size + at)
  } by {
    finds_its_line(wiring, grid.columns.size + at, switch.row_side)
  }
}

pub proof fn shows_what_should_be_closed(wiring: Wiring, held: [Int], switch: Switch) {
  require has_no_slip(wiring), wiring.grid.switches.has(switch)
  claim is_shown(wiring, [], held, switch) == should_be_closed(switch, held)

  lays_out(wiring)
  grid = wiring.grid
  (column_at, row_at) = (line_of(wiring, switch.column_side), line_of(wiring, switch.row_side))
  (column, row) = (grid.columns[column_at], grid.rows[row_at - grid.columns.size])
  the_rules_follow_the_current(wiring, none, held, switch, column, row)
}
