// Checks the switch grid, and finds each switch's place in it by following the wires.

part of circuit

// The board's end of a column or a row.
pub data Terminal { name: Text, point: Point }

// Positions in `Circuit.columns` and `Circuit.rows`.
pub data Place { column: Size, row: Size }

// A switch whose place has been found.
pub data Contact { number: Int, name: Text, place: Place, column_side: Point, row_side: Point }

pub fn Circuit.lines(self) -> List<Terminal> { @columns + @rows }

// Returns whether the board has the power to read switches.
pub fn Circuit.can_scan(self, nets: Nets) -> Bool {
  @grid_power.map(point => @has_power(nets, point)) else true
}

fn Circuit.add_board(edit self, grid: Grid) fails WiringProblem {
  proved require @grid_power is none
  claim if succeeds {
    @parts == old @parts + line_parts(grid.columns) + line_parts(grid.rows)
  }

  claim if succeeds {
    @is_board_of(grid) and @gains_points(old self, name => has_board_at(grid, name))
  }

  if grid.power is some(name) { @grid_power = @add_point(name) }
  @columns = @add_lines(grid.columns)
  @rows = @add_lines(grid.rows)
}

fn Circuit.add_lines(edit self, lines: [Line]) -> List<Terminal> fails WiringProblem {
  claim if succeeds { @parts == old @parts + line_parts(lines) }
  claim if succeeds { @are_terminals_of(result, lines) }
  claim if succeeds { @gains_points(old self, name => starts_at(lines, name)) }

  var terminals = List<Terminal>()
  for at, line in lines {
    invariant @parts == old @parts + line_parts(lines[..at])
    invariant @are_terminals_of(terminals, lines[..at])
    invariant @gains_points(old self, name => starts_at(lines[..at], name))

    @add_part(line.name, [:dead_line, :grounded_line])
    terminals.push(Terminal { name: line.name, point: @add_point(line.point) })
  }

  terminals
}

// Each line has to be apart from all else, or a sound machine would show the wrong switches.
fn Circuit.check_board(self, nets: Nets) fails WiringProblem {
  if @grid_power is some(point) and not @has_power(nets, point) {
    fail :unpowered_grid(@point_name(point))
  }

  var others = ([ground] + @supplies).map(point => Terminal { name: @point_name(point), point })
  for line in @lines() {
    if find_joined(others, nets, line.point) is some(at) {
      fail :short_circuit(others[at].name, line.name)
    }

    others.push(line)
  }
}

fn Circuit.add_switches(edit self, switches: [Switch], nets: Nets) fails WiringProblem {
  proved require @switches.is_empty()
  claim if succeeds { @parts == old @parts + switch_parts(switches) }
  claim if succeeds { @are_switches_of(switches) }

  for at, switch in switches {
    invariant @parts == old @parts + switch_parts(switches[..at])
    invariant @are_switches_of(switches[..at])

    @add_switch(switch, nets)
  }
}

fn Circuit.add_switch(edit self, switch: Switch, nets: Nets) fails WiringProblem {
  @add_part(switch.name, [:stuck_open, :stuck_closed, :shorted_diode])
  if @switches.has(switch.number) { fail :repeated_number(switch.number) }

  column_side = @points.get(switch.column_side) else fail :unwired_switch(switch.name)
  row_side = @points.get(switch.row_side) else fail :unwired_switch(switch.name)
  column = find_joined(@columns, nets, column_side) else fail :unwired_switch(switch.name)
  row = find_joined(@rows, nets, row_side) else fail :unwired_switch(switch.name)

  place = Place { column, row }
  if @numbers.get(place) is some(other) { fail :same_place(@switches[other].name, switch.name) }
  @numbers[place] = switch.number
  @switches[switch.number] = Contact {
    number: switch.number,
    name: switch.name,
    place,
    column_side,
    row_side,
  }
}

fn find_joined(terminals: [Terminal], nets: Nets, point: Point) -> Size? {
  terminals.find_where(terminal => nets.joins(terminal.point, point))
}
