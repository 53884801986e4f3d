// What several faults do to a machine together. `Screen`'s rules only hold for one fault, so this
// follows the current through the grid.

import ./circuit { Circuit, Contact, Nets, Place, Terminal, ground }
import ./faults { FaultKind }
import ./probes { Probe }
import ./readings { Reading, answer, tidied }

// Some faults, compiled so that the result of any test can be worked out.
pub type Damage {
  present: FaultSet,
  nets: Nets,
  // The switches that have each kind of fault, by their numbers.
  stuck_open: Set<Int>,
  stuck_closed: Set<Int>,
  shorted_diodes: Set<Int>,
  dead_columns: List<Bool>,
  dead_rows: List<Bool>,
}

// Whether each of `Circuit.faults` is there. A search tries sets of hundreds, so a list of them
// would be too slow to look through.
type FaultSet { is_present: List<Bool> }

// A way for one net to pull another low, through a switch.
data Step { from: u32, to: u32 }

// The faults are given by their positions in `Circuit.faults`.
pub fn Damage.new(circuit: Circuit, positions: [Size]) -> Damage {
  present = FaultSet(circuit, positions)
  nets = circuit.nets_where(
    part => present.has_any(circuit, part),
    line => present.has(circuit, line, :grounded_line),
    proof_only(positions.map(at => circuit.faults[at])),
  )

  Damage {
    stuck_open: present.switches_with(circuit, :stuck_open),
    stuck_closed: present.switches_with(circuit, :stuck_closed),
    shorted_diodes: present.switches_with(circuit, :shorted_diode),
    dead_columns: circuit.columns.map(line => present.has(circuit, line.name, :dead_line)),
    dead_rows: circuit.rows.map(line => present.has(circuit, line.name, :dead_line)),
    present,
    nets,
  }
}

pub fn Damage.reading(self, circuit: Circuit, probe: Probe) -> Reading {
  match probe {
    :hold(closed) => :shows(@shown(circuit, closed))
    :energize(load) =>
      answer(circuit.feeds(@nets, load) and not @present.has(circuit, load.name, :dead_load))
    :power_at(point) => answer(circuit.has_power(@nets, point))
    :continuity(a, b) => answer(@nets.joins(a, b))
    :diode(switch) => answer(not @present.has(circuit, switch.name, :shorted_diode))
  }
}

// Returns the numbers of the switches that show while these should be closed, in rising order.
fn Damage.shown(self, circuit: Circuit, closed: [Contact]) -> List<Int> {
  if not circuit.can_scan(@nets) { return [] }

  var steps = List<Step>(), shown = List<Int>()
  for switch in closed { @add_steps(switch, edit steps) }
  for number in @stuck_closed { @add_steps(circuit.switches[number], edit steps) }
  for column in 0..circuit.columns.size { @scan(circuit, steps, column, edit shown) }
  tidied(shown)
}

// Adds the steps through a switch that's closed, unless it's stuck open.
fn Damage.add_steps(self, switch: Contact, edit steps: List<Step>) {
  if @stuck_open.has(switch.number) { return }

  (column, row) = (@nets.label(switch.column_side), @nets.label(switch.row_side))
  steps.push(Step { from: column, to: row })
  if @shorted_diodes.has(switch.number) { steps.push(Step { from: row, to: column }) }
}

// Does what the board does for one column: pulls it low, and reads the rows.
fn Damage.scan(self, circuit: Circuit, steps: [Step], column: Size, edit shown: List<Int>) {
  var is_low = List.filled(circuit.points.size, false)
  is_low[@nets.label(ground)] = true
  if not @dead_columns[column] { is_low[@nets.label(circuit.columns[column].point)] = true }
  spread(edit is_low, steps)

  for row, line in circuit.rows {
    if not is_low[@nets.label(line.point)] or @dead_rows[row] { continue }
    if circuit.numbers.get(Place { column, row }) is some(number) { shown.push(number) }
  }
}

fn spread(edit is_low: List<Bool>, steps: [Step]) {
  var is_spreading = true
  while is_spreading {
    is_spreading = false
    for step in steps {
      if is_low[step.from] and not is_low[step.to] {
        is_low[step.to] = true
        is_spreading = true
      }
    }
  }
}

fn FaultSet.new(circuit: Circuit, positions: [Size]) -> FaultSet {
  var is_present = List.filled(circuit.faults.size, false)
  for at in positions { is_present[at] = true }
  FaultSet { is_present }
}

fn FaultSet.has_any(self, circuit: Circuit, part: Str) -> Bool {
  circuit.part_faults.get(part) is some(positions) and positions.any(at => @is_present[at])
}

fn FaultSet.has(self, circuit: Circuit, part: Str, kind: FaultKind) -> Bool {
  circuit.find_fault(part, kind) is some(at) and @is_present[at]
}

fn FaultSet.switches_with(self, circuit: Circuit, kind: FaultKind) -> Set<Int> {
  var numbers = Set<Int>()
  for number, switch in circuit.switches {
    if @has(circuit, switch.name, kind) { numbers.add(number) }
  }

  numbers
}
