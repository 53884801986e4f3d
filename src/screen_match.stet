// Shows that a screen keeps the rules in proofs/rules.stet, which follow the current.

part of screen

pub spec fn Screen.is_for(self, circuit: Circuit, fault: Fault?) -> Bool {
  @has_only_real_effects(circuit, fault)
    and every _, contact in circuit.switches { @has_noted(circuit.wiring, fault, contact) }
}

// Whether it has all that the fault does to this switch.
spec fn Screen.has_noted(self, wiring: Wiring, fault: Fault?, contact: Contact) -> Bool {
  column = wiring.grid.columns.get(contact.place.column) else return false
  row = wiring.grid.rows.get(contact.place.row) else return false
  every switch in wiring.grid.switches {
    if switch.number == contact.number {
      @silent.has(switch.number) == is_silent(wiring, fault, switch, column, row)
        and @always_shown.has(switch.number)
          == (is_at(listed(fault), switch.name, :stuck_closed)
            or is_at(listed(fault), row.name, :grounded_line))
        and if is_at(listed(fault), switch.name, :shorted_diode)
            or is_at(listed(fault), column.name, :grounded_line) {
              @leak is not none
            }
    }
  }
}

spec fn Screen.has_only_real_effects(self, circuit: Circuit, fault: Fault?) -> Bool {
  (every number in @always_shown { circuit.switches.has(number) }) and match @leak {
    none => true
    some(:grounded_column(at)) => circuit.wiring.grid.columns.get(at) is some(column)
      and is_at(listed(fault), column.name, :grounded_line)
    some(:shorted_diode(place)) => any _, contact in circuit.switches {
      contact.place == place and is_at(listed(fault), contact.name, :shorted_diode)
    }
  }
}

spec fn leaks_to(leak: Leak, closed: [Place], column_count: Int, place: Place) -> Bool {
  match leak {
    :grounded_column(column) =>
      place.column < column_count and closed.has(Place { ..place, column })
    :shorted_diode(corner) => closed.has(corner)
      and closed.has(Place { ..place, row: corner.row })
      and closed.has(Place { ..place, column: corner.column })
  }
}

spec fn Screen.shows_as_closed(self, closed: [Contact], number: Int) -> Bool {
  not @silent.has(number) and any contact in closed { contact.number == number }
}

spec fn Screen.shows(self, circuit: Circuit, closed: [Contact], number: Int) -> Bool {
  @always_shown.has(number)
    or @shows_as_closed(closed, number)
    or (@leak is some(leak)
      and circuit.switches.get(number) is some(contact)
      and leaks_to(leak, closed.map(other => other.place), circuit.columns.size, contact.place))
}

// Whether these are the contacts of the switches that should be closed while those are held.
pub spec fn are_contacts_of(circuit: Circuit, contacts: [Contact], held: [Int]) -> Bool {
  (every contact in contacts { circuit.switches.get(contact.number) == contact })
    and every switch in circuit.wiring.grid.switches {
      should_be_closed(switch, held) == any contact in contacts { contact.number == switch.number }
    }
}

pub proof fn places_are_lines(circuit: Circuit) {
  require circuit.matches_wiring(), has_no_slip(circuit.wiring)

  spec wiring = circuit.wiring
  claim every switch in wiring.grid.switches {
    circuit.switches.get(switch.number) is some(contact)
      and contact.place.column == line_of(wiring, switch.column_side)
      and contact.place.row + wiring.grid.columns.size == line_of(wiring, switch.row_side)
  } by {
    place = circuit.switches[switch.number].place
    finds_its_line(wiring, place.column, switch.column_side)
    finds_its_line(wiring, wiring.grid.columns.size + place.row, switch.row_side)
  }
}

proof fn Screen.leaks_to_the_ghosts(
  self,
  circuit: Circuit,
  fault: Fault?,
  contacts: [Contact],
  held: [Int],
  switch: Switch,
) {
  require circuit.matches_wiring(), has_no_slip(circuit.wiring), @is_for(circuit, fault)
  require are_contacts_of(circuit, contacts, held), circuit.wiring.grid.switches.has(switch)

  spec places = contacts.map(other => other.place)
  claim is_ghost(circuit.wiring, fault, held, switch)
    == (@leak is some(leak)
      and leaks_to(leak, places, circuit.columns.size, circuit.switches[switch.number].place))

  wiring = circuit.wiring
  places_are_lines(circuit)
  grid_parts_are_distinct(wiring)
  prove every at, line in wiring.grid.columns { lines_of(wiring)[at] == line }
  prove every place: Place {
    places.has(place)
      == is_closed_at(wiring, held, place.column, wiring.grid.columns.size + place.row)
  }

  prove every corner in wiring.grid.switches {
    is_at(listed(fault), corner.name, :shorted_diode)
      == (@leak is some(:shorted_diode(place)) and place == circuit.switches[corner.number].place)
  }

  prove every corner in wiring.grid.switches {
    should_be_closed(corner, held) == places.has(circuit.switches[corner.number].place)
  }
}

pub proof fn Screen.shows_what_the_board_sees(
  self,
  circuit: Circuit,
  fault: Fault?,
  contacts: [Contact],
  held: [Int],
) {
  require circuit.matches_wiring(), has_no_slip(circuit.wiring), @is_for(circuit, fault)
  require are_contacts_of(circuit, contacts, held)

  spec wiring = circuit.wiring
  claim if @shown(circuit, contacts) returns numbers {
    are_shown(wiring, listed(fault), held, numbers)
  }

  places_are_lines(circuit)
  prove every switch in wiring.grid.switches {
    @shows(circuit, contacts, switch.number) == is_shown(wiring, listed(fault), held, switch)
  } by {
    place = circuit.switches[switch.number].place
    (column, row) = (wiring.grid.columns[place.column], wiring.grid.rows[place.row])
    the_rules_follow_the_current(wiring, fault, held, switch, column, row)
    @leaks_to_the_ghosts(circuit, fault, contacts, held, switch)
  }
}
