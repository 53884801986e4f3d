// What several faults do to a machine together. `Screen`'s rules only hold for one fault, so this
// follows the current through the grid.

part damage_match

import ./choice { Predictor }
import ./circuit { Circuit, Contact, Nets, Place, Terminal, ground }
import ./faults { Fault, FaultKind }
import ./probes { Clue, Probe }
import ./proofs/current { pulls_along_a_step, pulls_along_a_wire, pulls_connect }
import ./proofs/layout { finds_its_line, line_of }
import ./readings {
  Observation, Reading, Test, tidy_readings_agree_if_equal, is_rising, is_tidy, tidied,
}
import ./screen { are_contacts_of, places_are_lines }
import ./spec/copper { has_board_power, is_at, is_wired, lines_of }
import ./spec/outcomes { has_one_outcome, is_outcome }
import ./spec/scan {
  are_shown, backward_steps, forward_steps, is_closed, is_shown, pulls_low, reads_low,
}
import ./wiring { Link, Switch }

// Some faults, compiled so that the result of any test can be worked out.
pub type Damage {
  present: FaultSet,
  nets: Nets,
  // The switches that have each kind of fault, by their numbers.
  stuck_open: Set<Int>,
  stuck_closed: Set<Int>,
  shorted_diodes: Set<Int>,
  dead_columns: List<Bool>,
  dead_rows: List<Bool>,
}

// Whether each of `Circuit.faults` is there. A search tries sets of hundreds, so a list of them
// would be too slow to look through.
type FaultSet { is_present: List<Bool> }

// A way for one net to pull another low, through a switch.
data Step { from: u32, to: u32 }

// The faults are given by their positions in `Circuit.faults`.
pub fn Damage.new(circuit: Circuit, positions: [Size]) -> Damage {
  spec causes = circuit.faults_at(positions)
  claim if circuit.is_compiled() { result.is_for(circuit, causes) }

  present = FaultSet(circuit, positions)

  // The two tests below pick out just the parts and lines that have these faults.
  proof present.tells_what_is_there(circuit, causes)
  nets = circuit.nets_where(
    part => present.has_any(circuit, part),
    line => present.has(circuit, line, :grounded_line),
    proof_only(causes),
  )

  prove if circuit.is_compiled() { circuit.are_nets_of(nets, causes) }
  Damage {
    stuck_open: present.switches_with(circuit, :stuck_open),
    stuck_closed: present.switches_with(circuit, :stuck_closed),
    shorted_diodes: present.switches_with(circuit, :shorted_diode),
    dead_columns: circuit.columns.map(line => present.has(circuit, line.name, :dead_line)),
    dead_rows: circuit.rows.map(line => present.has(circuit, line.name, :dead_line)),
    present,
    nets,
  }
}

pub Damage is Predictor {
  fn reading(self, circuit: Circuit, probe: Probe) -> Reading {
    claim is_tidy(result)

    probe.reading(
      circuit,
      @nets,
      (part, kind) => @present.has(circuit, part, kind),
      closed => if circuit.can_scan(@nets) { @shown(circuit, @steps(circuit, closed)) } else { [] },
    )
  }
}

// Returns the steps through the grid while these switches should be closed.
fn Damage.steps(self, circuit: Circuit, closed: [Contact]) -> List<Step> {
  claim every step: Step {
    result.has(step)
      == ((any switch in closed { @is_through(step, switch) })
        or any number in @stuck_closed { @is_through_number(circuit, step, number) })
  }

  var steps = List<Step>()
  for at, switch in closed {
    invariant every step: Step {
      steps.has(step) == any earlier in closed[..at] { @is_through(step, earlier) }
    }

    @add_steps(switch, edit steps)
  }

  spec held = steps
  for number in @stuck_closed {
    invariant every step: Step {
      steps.has(step)
        == (held.has(step) or any earlier in @stuck_closed {
          not _rest.has(earlier) and @is_through_number(circuit, step, earlier)
        })
    }

    @add_steps(circuit.switches[number], edit steps)
  }

  steps
}

// Adds the steps through a switch that's closed, unless it's stuck open.
fn Damage.add_steps(self, switch: Contact, edit steps: List<Step>) {
  claim every step: Step {
    steps.has(step) == ((old steps).has(step) or @is_through(step, switch))
  }

  if @stuck_open.has(switch.number) { return }

  (column, row) = (@nets.label(switch.column_side), @nets.label(switch.row_side))
  steps.push(Step { from: column, to: row })
  if @shorted_diodes.has(switch.number) { steps.push(Step { from: row, to: column }) }
}

// Returns the numbers of the switches that show, in rising order.
fn Damage.shown(self, circuit: Circuit, steps: [Step]) -> List<Int> {
  claim is_rising(result)
  claim every number: Int {
    result.has(number)
      == (circuit.switches.get(number) is some(switch) and @reads_low(circuit, steps, switch.place))
  }

  var shown = List<Int>()
  for column in 0..circuit.columns.size {
    invariant every number: Int {
      shown.has(number)
        == (circuit.switches.get(number) is some(switch)
          and switch.place.column < column
          and @reads_low(circuit, steps, switch.place))
    }

    @scan(circuit, steps, column, edit shown)
  }

  tidied(shown)
}

// Does what the board does for one column: pulls it low, and reads the rows.
fn Damage.scan(self, circuit: Circuit, steps: [Step], column: Size, edit shown: List<Int>) {
  proved require column < circuit.columns.size
  claim every number: Int {
    shown.has(number)
      == ((old shown).has(number)
        or (circuit.switches.get(number) is some(switch)
          and switch.place.column == column
          and @reads_low(circuit, steps, switch.place)))
  }

  driven = if @dead_columns[column] { ground } else { circuit.columns[column].point }
  is_low = spread(circuit.points.size, @nets.label(ground), @nets.label(driven), steps)
  for row, line in circuit.rows {
    invariant every number: Int {
      shown.has(number)
        == ((old shown).has(number)
          or (circuit.switches.get(number) is some(switch)
            and switch.place.column == column
            and switch.place.row < row
            and @reads_low(circuit, steps, switch.place)))
    }

    if not is_low[@nets.label(line.point)] or @dead_rows[row] { continue }
    if circuit.numbers.get(Place { column, row }) is some(number) { shown.push(number) }
  }
}

// Returns whether each net is low, if these two are.
fn spread(net_count: Size, grounded: u32, driven: u32, steps: [Step]) -> List<Bool> {
  claim result.size == net_count
  claim every net in 0..net_count { result[net] == is_reached(grounded, driven, steps, net) }

  var is_low = List.filled(net_count, false), is_spreading = true
  is_low[grounded] = true
  is_low[driven] = true
  while is_spreading {
    invariant is_low.size == net_count and is_low[grounded] and is_low[driven]

    // A net is only marked if the current reaches it, and a pass that marks none has missed none.
    invariant every net, low in is_low {
      if low { is_reached(grounded, driven, steps, net) }
    }

    // A pass that changes nothing leaves no step to take.
    invariant is_spreading or is_settled(is_low, steps)
    decreases 2 * is_low.count(low => not low) + if is_spreading { 1 } else { 0 }

    is_spreading = false
    spec before = is_low
    for at, step in steps {
      invariant is_spreading or (is_low == before and is_settled(is_low, steps[..at]))

      if is_low[step.from] and not is_low[step.to] {
        is_low[step.to] = true
        is_spreading = true
      }
    }
  }

  is_low
}

fn FaultSet.new(circuit: Circuit, positions: [Size]) -> FaultSet {
  claim result.is_for(circuit, circuit.faults_at(positions))

  var is_present = List.filled(circuit.faults.size, false)
  for at in positions { is_present[at] = true }
  FaultSet { is_present }
}

fn FaultSet.has_any(self, circuit: Circuit, part: Str) -> Bool {
  require @is_present.size == circuit.faults.size
  claim never panics
  claim result == any at, fault in circuit.faults { @is_present[at] and fault.part == part }

  circuit.part_faults.get(part) is some(positions) and positions.any(at => @is_present[at])
}

fn FaultSet.has(self, circuit: Circuit, part: Str, kind: FaultKind) -> Bool {
  circuit.find_fault(part, kind) is some(at) and @is_present[at]
}

fn FaultSet.has_kind(self, circuit: Circuit, kind: FaultKind) -> Bool {
  proved require @is_present.size == circuit.faults.size
  claim result == any at, fault in circuit.faults { @is_present[at] and fault.kind == kind }

  for at, fault in circuit.faults {
    if @is_present[at] and fault.kind == kind { return true }
  }

  false
}

fn FaultSet.switches_with(self, circuit: Circuit, kind: FaultKind) -> Set<Int> {
  proved require @is_present.size == circuit.faults.size
  claim every number: Int {
    result.has(number)
      == (circuit.switches.get(number) is some(switch) and @has(circuit, switch.name, kind))
  }

  // Most sets have no fault of this kind, and looking up every switch's name is slow.
  if not @has_kind(circuit, kind) { return Set() }

  var numbers = Set<Int>()
  for number, switch in circuit.switches {
    invariant every other: Int {
      numbers.has(other)
        == (not _rest.has(other)
          and circuit.switches.get(other) is some(contact)
          and @has(circuit, contact.name, kind))
    }

    if @has(circuit, switch.name, kind) { numbers.add(number) }
  }

  numbers
}
