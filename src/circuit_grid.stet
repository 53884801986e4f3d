// Checks the switch grid, and finds each switch's place in it by following the wires.

part of circuit

// The board's end of a column or a row.
pub data Terminal { name: Text, point: Point }

// Positions in `Circuit.columns` and `Circuit.rows`.
pub data Place { column: Size, row: Size }

// A switch whose place has been found.
pub data Contact { number: Int, name: Text, place: Place, column_side: Point, row_side: Point }

pub fn Circuit.lines(self) -> List<Terminal> { @columns + @rows }

// Returns one of `lines`, without copying them all.
fn Circuit.line(self, at: Size) -> read Terminal {
  if at < @columns.size { @columns[at] } else { @rows[at - @columns.size] }
}

// Returns whether the board has the power to read switches.
pub fn Circuit.can_scan(self, nets: Nets) -> Bool {
  @grid_power.map(point => @has_power(nets, point)) else true
}

fn Circuit.add_board(edit self, grid: Grid) fails WiringProblem {
  proved require @grid_power is none
  claim succeeds
    == (are_named(old @parts + line_parts(grid.columns) + line_parts(grid.rows))
      and has_named_points(grid))
  claim if succeeds {
    @parts == old @parts + line_parts(grid.columns) + line_parts(grid.rows)
  }

  claim if succeeds {
    @is_board_of(grid) and @gains_points(old self, name => has_board_at(grid, name))
  }

  if grid.power is some(name) { @grid_power = @add_point(name) }
  @columns = @add_lines(grid.columns)
  @rows = @add_lines(grid.rows)
}

fn Circuit.add_lines(edit self, lines: [Line]) -> List<Terminal> fails WiringProblem {
  claim succeeds == (are_named(old @parts + line_parts(lines)) and have_starts(lines))
  claim if succeeds { @parts == old @parts + line_parts(lines) }
  claim if succeeds { @are_terminals_of(result, lines) }
  claim if succeeds { @gains_points(old self, name => starts_at(lines, name)) }

  var terminals = List<Terminal>()
  for at, line in lines {
    invariant @parts == old @parts + line_parts(lines[..at]) and have_starts(lines[..at])

    @add_part(line.name, [:dead_line, :grounded_line])
    terminals.push(Terminal { name: line.name, point: @add_point(line.point) })
  }

  terminals
}

// Each line has to be apart from all else, or a sound machine would show the wrong switches.
fn Circuit.check_board(self, nets: Nets) fails WiringProblem {
  proved require @has_the_copper() and @are_nets_of(nets, [])
  claim succeeds == has_sound_board(@wiring)

  proof if @grid_power is some(point) and @wiring.grid.power is some(name) {
    @has_power_if_live(nets, [], point, name)
  }

  if @grid_power is some(point) and not @has_power(nets, point) {
    fail :unpowered_grid(@point_name(point))
  }

  var others = ([ground] + @supplies).map(point => Terminal { name: @point_name(point), point })
  spec lines = lines_of(@wiring)
  for done, line in @lines() {
    invariant others.map(other => other.point)
      == [ground] + @supplies + @lines()[..done].map(other => other.point)
    invariant are_apart(@wiring, lines[..done])

    proof @is_apart_if_unjoined(nets, others, done)
    if find_joined(others, nets, line.point) is some(at) {
      fail :short_circuit(others[at].name, line.name)
    }

    others.push(line)
  }
}

fn Circuit.add_switches(edit self, switches: [Switch], nets: Nets) fails WiringProblem {
  proved require @switches.is_empty() and @has_the_copper() and @are_nets_of(nets, [])
  proved require has_sound_board(@wiring)
  claim succeeds
    == (are_named(old @parts + switch_parts(switches)) and are_placed(@wiring, switches))
  claim if succeeds { @parts == old @parts + switch_parts(switches) }
  claim if succeeds { @are_switches_of(switches) }

  for at, switch in switches {
    invariant @parts == old @parts + switch_parts(switches[..at])
    invariant @are_switches_of(switches[..at]) and are_placed(@wiring, switches[..at])

    proof @has_room_if_placed(switches, at)
    @add_switch(switch, nets)
  }
}

fn Circuit.add_switch(edit self, switch: Switch, nets: Nets) fails WiringProblem {
  proved require @has_the_copper() and @are_nets_of(nets, []) and has_sound_board(@wiring)
  spec parts = old @parts + switch_parts([switch])
  claim succeeds == (are_named(parts) and (old self).has_room_for(switch))
  claim if succeeds {
    @parts == parts
      and @switches.get(switch.number) is some(contact)
      and @is_contact_of(contact, switch)
      and every other: Int {
        other == switch.number or @switches.get(other) == (old @switches).get(other)
      }
  }

  claim if succeeds {
    @closed_at_rest
      == old @closed_at_rest + if switch.is_closed_at_rest { [switch.number] } else { [] }
  }

  proof @finds_the_line(nets, @columns, @wiring.grid.columns, switch.column_side)
  proof @finds_the_line(nets, @rows, @wiring.grid.rows, switch.row_side)
  @add_part(switch.name, [:stuck_open, :stuck_closed, :shorted_diode])
  if @switches.has(switch.number) { fail :repeated_number(switch.number) }

  column_side = @points.get(switch.column_side) else fail :unwired_switch(switch.name)
  row_side = @points.get(switch.row_side) else fail :unwired_switch(switch.name)
  column = find_joined(@columns, nets, column_side) else fail :unwired_switch(switch.name)
  row = find_joined(@rows, nets, row_side) else fail :unwired_switch(switch.name)

  proof columns_and_rows_are_apart(@wiring)
  proof is_on_one_line(@wiring, @wiring.grid.columns, column, switch.column_side)
  proof is_on_one_line(@wiring, @wiring.grid.rows, row, switch.row_side)
  place = Place { column, row }
  if @numbers.get(place) is some(other) { fail :same_place(@switches[other].name, switch.name) }
  @numbers[place] = switch.number
  @switches[switch.number] = Contact {
    number: switch.number,
    name: switch.name,
    place,
    column_side,
    row_side,
  }

  if switch.is_closed_at_rest { @closed_at_rest.push(switch.number) }
}

fn find_joined(terminals: [Terminal], nets: Nets, point: Point) -> Size? {
  terminals.find_where(terminal => nets.joins(terminal.point, point))
}
