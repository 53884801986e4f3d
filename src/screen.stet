// What the machine's switch test shows under one fault.
//
// `Damage` can work that out too, but it follows the current through every column for each reading.
// A screen lists once what its fault does to each switch, so a reading only looks at those that are
// closed. `diagnose` takes a reading for every suspect and offer, so it depends on that speed.

part screen_match

import ./circuit { Circuit, Contact, Nets, Place }
import ./faults { Fault, has }
import ./proofs/layout { finds_its_line, grid_parts_are_distinct, line_of }
import ./proofs/rules { is_closed_at, is_ghost, is_silent, the_rules_follow_the_current }
import ./readings { is_rising, tidied }
import ./spec/checks { has_no_slip }
import ./spec/copper { listed, has_board_power, is_at, lines_of }
import ./spec/scan { are_shown, is_shown, should_be_closed }
import ./wiring { Switch, Wiring }

pub type Screen {
  // The switches that don't show when they should be closed.
  silent: Set<Int> = Set(),
  // The switches that show when they should be open.
  always_shown: List<Int> = [],
  leak: Leak? = none,
}

// A fault that makes closed switches show others as well.
type Leak = shorted_diode(Place) | grounded_column(Size)

pub fn Screen.new(circuit: Circuit, fault: Fault?, nets: Nets) -> Screen {
  spec is_matched = circuit.matches_wiring() and circuit.are_nets_of(nets, listed(fault))
  claim if is_matched { result.is_for(circuit, fault) }

  var screen = Screen {}
  can_scan = circuit.can_scan(nets)
  proof if is_matched { circuit.can_scan_if_powered(nets, listed(fault)) }
  for number, switch in circuit.switches {
    invariant if is_matched {
      screen.has_only_real_effects(circuit, fault) and every other, contact in circuit.switches {
        if _rest.has(other) {
          not screen.silent.has(other) and not screen.always_shown.has(other)
        } else {
          screen.has_noted(circuit.wiring, fault, contact)
        }
      }
    }

    column = circuit.columns[switch.place.column]
    row = circuit.rows[switch.place.row]
    is_wired =
      nets.joins(column.point, switch.column_side) and nets.joins(row.point, switch.row_side)
    is_scanned =
      can_scan and not has(fault, column.name, :dead_line) and not has(fault, row.name, :dead_line)

    if not is_wired or not is_scanned or has(fault, switch.name, :stuck_open) {
      screen.silent.add(number)
    }

    if has(fault, switch.name, :stuck_closed) or has(fault, row.name, :grounded_line) {
      screen.always_shown.push(number)
    }

    if has(fault, switch.name, :shorted_diode) { screen.leak = :shorted_diode(switch.place) }
    if has(fault, column.name, :grounded_line) {
      screen.leak = :grounded_column(switch.place.column)
    }
  }

  screen
}

// Returns the numbers of the switches that show while these should be closed, in rising order.
pub fn Screen.shown(self, circuit: Circuit, closed: [Contact]) -> List<Int> {
  claim is_rising(result)
  claim every number: Int { result.has(number) == @shows(circuit, closed, number) }

  var shown = copy @always_shown
  for at, switch in closed {
    invariant every number: Int {
      shown.has(number) == (@always_shown.has(number) or @shows_as_closed(closed[..at], number))
    }

    if not @silent.has(switch.number) { shown.push(switch.number) }
  }

  if @leak is some(leak) {
    places = ghosts(leak, closed.map(switch => switch.place), circuit.columns.size)
    shown.append(places.filter_map(place => circuit.numbers.get(place)))
  }

  tidied(shown)
}

// Returns the places that a leak makes the board read as closed. There's only one fault, so with a
// leak, each of the `closed` switches conducts.
fn ghosts(leak: Leak, closed: [Place], column_count: Size) -> List<Place> {
  claim every place: Place {
    result.has(place) == leaks_to(leak, closed, column_count, place)
  }

  match leak {
    // The column is low all the time, so each of its closed switches pulls a row low for every
    // scan.
    :grounded_column(grounded) => {
      in_column = closed.filter(place => place.column == grounded)
      in_column.flat_map(place => whole_row(place.row, column_count))
    }

    // Current runs backward through the switch, from another in its column to another in its row.
    // Those are three corners of a rectangle, and the board sees the fourth.
    :shorted_diode(shorted) => {
      if not closed.has(shorted) { return [] }
      in_row = closed.filter(place => place.row == shorted.row)
      in_column = closed.filter(place => place.column == shorted.column)
      in_row.flat_map(a => in_column.map(b => Place { column: a.column, row: b.row }))
    }
  }
}

fn whole_row(row: Size, column_count: Size) -> List<Place> {
  claim every place: Place {
    result.has(place) == (place.row == row and place.column < column_count)
  }

  List.filled_by(column_count, column => Place { column, row })
}
