// What the machine's switch test shows under one fault.

import ./circuit { Circuit, Contact, Nets, Place }
import ./faults { Fault, has }
import ./readings { is_rising, tidied }

pub type Screen {
  // The switches that don't show when they're held.
  silent: Set<Int> = Set(),
  // The switches that show when they aren't held.
  always_shown: List<Int> = [],
  leak: Leak? = none,
}

// A fault that makes held switches show others as well.
type Leak = shorted_diode(Place) | grounded_column(Size)

pub fn Screen.new(circuit: Circuit, fault: Fault?, nets: Nets) -> Screen {
  var screen = Screen {}
  can_scan = circuit.can_scan(nets)
  for number, switch in circuit.switches {
    column = circuit.columns[switch.place.column]
    row = circuit.rows[switch.place.row]
    is_wired =
      nets.joins(column.point, switch.column_side) and nets.joins(row.point, switch.row_side)
    is_scanned =
      can_scan and not has(fault, column.name, :dead_line) and not has(fault, row.name, :dead_line)

    if not is_wired or not is_scanned or has(fault, switch.name, :stuck_open) {
      screen.silent.add(number)
    }

    if has(fault, switch.name, :stuck_closed) or has(fault, row.name, :grounded_line) {
      screen.always_shown.push(number)
    }

    if has(fault, switch.name, :shorted_diode) { screen.leak = :shorted_diode(switch.place) }
    if has(fault, column.name, :grounded_line) {
      screen.leak = :grounded_column(switch.place.column)
    }
  }

  screen
}

// Returns the numbers of the switches that show while these are held, in rising order.
pub fn Screen.shown(self, circuit: Circuit, held: [Contact]) -> List<Int> {
  claim is_rising(result)

  var shown = copy @always_shown
  for switch in held {
    if not @silent.has(switch.number) { shown.push(switch.number) }
  }

  if @leak is some(leak) {
    places = ghosts(leak, held.map(switch => switch.place), circuit.columns.size)
    shown.append(places.filter_map(place => circuit.numbers.get(place)))
  }

  tidied(shown)
}

// Returns the places that a leak makes the board read as closed. There's only one fault, so with a
// leak, every held switch conducts.
fn ghosts(leak: Leak, held: [Place], column_count: Size) -> List<Place> {
  var places = List<Place>()
  match leak {
    // The column is low all the time, so each of its held switches pulls a row low for every scan.
    :grounded_column(grounded) => {
      for place in held.filter(place => place.column == grounded) {
        for column in 0..column_count { places.push(Place { column, row: place.row }) }
      }
    }

    // Current runs backward through the switch, from another in its column to another in its row.
    // Those are three corners of a rectangle, and the board sees the fourth.
    :shorted_diode(shorted) => {
      if not held.has(shorted) { return places }
      for in_row in held.filter(place => place.row == shorted.row) {
        for in_column in held.filter(place => place.column == shorted.column) {
          places.push(Place { column: in_row.column, row: in_column.row })
        }
      }
    }
  }

  places
}
