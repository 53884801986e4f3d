// What the board sees as it scans the grid, by following the current. It knows nothing of places or
// rectangles. Only claims use this.

import /src/faults { Fault }
import /src/wiring { Line, Link, Switch, Wiring }
import ./copper { has_board_power, is_at, is_wired }

// Holding a switch closes it, unless it's closed at rest. Then holding it opens it.
pub spec fn should_be_closed(switch: Switch, held: [Int]) -> Bool {
  held.has(switch.number) != switch.is_closed_at_rest
}

pub spec fn is_closed(switch: Switch, causes: [Fault], held: [Int]) -> Bool {
  (should_be_closed(switch, held) or is_at(causes, switch.name, :stuck_closed))
    and not is_at(causes, switch.name, :stuck_open)
}

// Through a closed switch, a low column pulls its row low.
pub spec fn forward_steps(wiring: Wiring, causes: [Fault], held: [Int]) -> [Link] {
  wiring.grid.switches
    .filter(switch => is_closed(switch, causes, held))
    .map(switch => Link { name: switch.name, from: switch.column_side, to: switch.row_side })
}

// If its diode is shorted, a low row pulls its column low too.
pub spec fn backward_steps(wiring: Wiring, causes: [Fault], held: [Int]) -> [Link] {
  wiring.grid.switches
    .filter(
      switch => is_closed(switch, causes, held) and is_at(causes, switch.name, :shorted_diode)
    )
    .map(switch => Link { name: switch.name, from: switch.row_side, to: switch.column_side })
}

// Whether one point pulls another low, by any path of wires and these one-way steps. Such a path
// either doesn't need the last step, or takes it once.
pub spec fn pulls_low(wiring: Wiring, causes: [Fault], steps: [Link], a: Text, b: Text) -> Bool {
  last = steps.last() else return is_wired(wiring, causes, a, b)
  others = steps[..steps.size - 1]
  pulls_low(wiring, causes, others, a, b)
    or (pulls_low(wiring, causes, others, a, last.from)
      and pulls_low(wiring, causes, others, last.to, b))
}

// Whether the board reads this row as low while it's on this column.
pub spec fn reads_low(
  wiring: Wiring,
  causes: [Fault],
  held: [Int],
  column: Line,
  row: Line,
) -> Bool {
  steps = forward_steps(wiring, causes, held) + backward_steps(wiring, causes, held)
  is_driven = not is_at(causes, column.name, :dead_line)
  has_board_power(wiring, causes)
    and not is_at(causes, row.name, :dead_line)
    and (pulls_low(wiring, causes, steps, wiring.ground, row.point)
      or (is_driven and pulls_low(wiring, causes, steps, column.point, row.point)))
}

// The screen names a switch by the column and the row that it has in a sound machine.
pub spec fn is_shown(wiring: Wiring, causes: [Fault], held: [Int], switch: Switch) -> Bool {
  opaque
  any column in wiring.grid.columns {
    any row in wiring.grid.rows {
      is_wired(wiring, [], column.point, switch.column_side)
        and is_wired(wiring, [], row.point, switch.row_side)
        and reads_low(wiring, causes, held, column, row)
    }
  }
}

// Whether these are the numbers of all of the switches that show, and of no others.
pub spec fn are_shown(wiring: Wiring, causes: [Fault], held: [Int], numbers: [Int]) -> Bool {
  (every switch in wiring.grid.switches {
    numbers.has(switch.number) == is_shown(wiring, causes, held, switch)
  })
    and every number in numbers {
      any switch in wiring.grid.switches { switch.number == number }
    }
}
