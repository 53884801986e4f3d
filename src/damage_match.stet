// Shows that a Damage gives what following the current does.

part of damage

pub spec fn Damage.is_for(self, circuit: Circuit, causes: [Fault]) -> Bool {
  opaque
  @present.is_for(circuit, causes)
    and circuit.are_nets_of(@nets, causes)
    and are_switches_with(circuit, @stuck_open, causes, :stuck_open)
    and are_switches_with(circuit, @stuck_closed, causes, :stuck_closed)
    and are_switches_with(circuit, @shorted_diodes, causes, :shorted_diode)
    and are_dead(@dead_columns, circuit.columns, causes)
    and are_dead(@dead_rows, circuit.rows, causes)
}

spec fn FaultSet.is_for(self, circuit: Circuit, causes: [Fault]) -> Bool {
  @is_present.size == circuit.faults.size
    and (every at, fault in circuit.faults { @is_present[at] == causes.has(fault) })
    and every cause in causes { circuit.faults.has(cause) }
}

proof fn FaultSet.tells_what_is_there(self, circuit: Circuit, causes: [Fault]) {
  require @is_for(circuit, causes)
  claim circuit.are_tests_for(
    part => @has_any(circuit, part),
    line => @has(circuit, line, :grounded_line),
    causes,
  )
}

spec fn are_switches_with(
  circuit: Circuit,
  numbers: Set<Int>,
  causes: [Fault],
  kind: FaultKind,
) -> Bool {
  every number: Int {
    numbers.has(number)
      == (circuit.switches.get(number) is some(switch) and is_at(causes, switch.name, kind))
  }
}

spec fn are_dead(flags: [Bool], lines: [Terminal], causes: [Fault]) -> Bool {
  flags.size == lines.size
    and every at, line in lines { flags[at] == is_at(causes, line.name, :dead_line) }
}

spec fn Damage.is_through(self, step: Step, switch: Contact) -> Bool {
  (column, row) = (@nets.label_of(switch.column_side), @nets.label_of(switch.row_side))
  not @stuck_open.has(switch.number)
    and ((step.from == column and step.to == row)
      or (step.from == row and step.to == column and @shorted_diodes.has(switch.number)))
}

spec fn Damage.is_through_number(self, circuit: Circuit, step: Step, number: Int) -> Bool {
  circuit.switches.get(number) is some(switch) and @is_through(step, switch)
}

spec fn is_marked(is_low: [Bool], net: Int) -> Bool { 0 <= net < is_low.size and is_low[net] }

// Whether no step pulls another net low.
spec fn is_settled(is_low: [Bool], steps: [Step]) -> Bool {
  every step in steps {
    if is_marked(is_low, step.from) { is_marked(is_low, step.to) }
  }
}

spec fn is_final(is_low: [Bool], grounded: Int, driven: Int, steps: [Step]) -> Bool {
  is_marked(is_low, grounded) and is_marked(is_low, driven) and is_settled(is_low, steps)
}

// Whether a net has to end up low, if those two are.
spec fn is_reached(grounded: Int, driven: Int, steps: [Step], net: Int) -> Bool {
  every is_low: List<Bool> {
    if is_final(is_low, grounded, driven, steps) { is_marked(is_low, net) }
  }
}

spec fn Damage.reads_low(self, circuit: Circuit, steps: [Step], place: Place) -> Bool {
  column = circuit.columns.get(place.column) else return false
  row = circuit.rows.get(place.row) else return false
  driven = if @dead_columns.get(place.column) == true { ground } else { column.point }
  @dead_rows.get(place.row) != true
    and is_reached(@nets.label_of(ground), @nets.label_of(driven), steps, @nets.label_of(row.point))
}

spec fn Damage.net_at(self, circuit: Circuit, name: Text) -> Int {
  point = circuit.points.get(name) else return -1
  @nets.label_of(point)
}

spec fn Damage.is_step_of(self, circuit: Circuit, step: Step, link: Link) -> Bool {
  circuit.points.has(link.from)
    and circuit.points.has(link.to)
    and step.from == @net_at(circuit, link.from)
    and step.to == @net_at(circuit, link.to)
}

spec fn Damage.has_steps_for(self, circuit: Circuit, steps: [Step], links: [Link]) -> Bool {
  every link in links {
    any step in steps { @is_step_of(circuit, step, link) }
  }
}

spec fn Damage.has_links_for(self, circuit: Circuit, steps: [Step], links: [Link]) -> Bool {
  every step in steps {
    any link in links { @is_step_of(circuit, step, link) }
  }
}

proof fn Damage.settles_along_paths(
  self,
  circuit: Circuit,
  causes: [Fault],
  is_low: [Bool],
  steps: [Step],
  links: [Link],
  a: Text,
  b: Text,
) {
  require circuit.are_nets_of(@nets, causes),
    @has_steps_for(circuit, steps, links),
    is_settled(is_low, steps)
  require circuit.points.has(a), circuit.points.has(b)
  claim if pulls_low(circuit.wiring, causes, links, a, b)
      and is_marked(is_low, @net_at(circuit, a)) {
    is_marked(is_low, @net_at(circuit, b))
  }

  if links.last() is some(last) {
    others = links[..links.size - 1]
    @settles_along_paths(circuit, causes, is_low, steps, others, a, b)
    @settles_along_paths(circuit, causes, is_low, steps, others, a, last.from)
    @settles_along_paths(circuit, causes, is_low, steps, others, last.to, b)
  }
}

// Whether `a` or `b` pulls some point of this net low.
spec fn Damage.is_pulled(
  self,
  circuit: Circuit,
  causes: [Fault],
  links: [Link],
  a: Text,
  b: Text,
  net: Int,
) -> Bool {
  opaque
  any name, _ in circuit.points {
    @net_at(circuit, name) == net
      and (pulls_low(circuit.wiring, causes, links, a, name)
        or pulls_low(circuit.wiring, causes, links, b, name))
  }
}

proof fn Damage.pulls_a_whole_net(
  self,
  circuit: Circuit,
  causes: [Fault],
  links: [Link],
  a: Text,
  b: Text,
  point: Text,
) {
  require circuit.are_nets_of(@nets, causes), circuit.points.has(point)

  spec wiring = circuit.wiring
  claim @is_pulled(circuit, causes, links, a, b, @net_at(circuit, point))
    == (pulls_low(wiring, causes, links, a, point) or pulls_low(wiring, causes, links, b, point))

  prove every name, _ in circuit.points {
    if @net_at(circuit, name) == @net_at(circuit, point) {
      (if pulls_low(wiring, causes, links, a, name) { pulls_low(wiring, causes, links, a, point) })
        and if pulls_low(wiring, causes, links, b, name) {
          pulls_low(wiring, causes, links, b, point)
        }
    }
  } by {
    pulls_along_a_wire(wiring, causes, links, name, point)
    pulls_connect(wiring, causes, links, a, name, point)
    pulls_connect(wiring, causes, links, b, name, point)
  }
}

proof fn Damage.pulls_past_a_link(
  self,
  circuit: Circuit,
  causes: [Fault],
  links: [Link],
  a: Text,
  b: Text,
  link: Link,
) {
  require circuit.are_nets_of(@nets, causes),
    links.has(link),
    circuit.points.has(link.from),
    circuit.points.has(link.to)
  claim if @is_pulled(circuit, causes, links, a, b, @net_at(circuit, link.from)) {
    @is_pulled(circuit, causes, links, a, b, @net_at(circuit, link.to))
  }

  @pulls_a_whole_net(circuit, causes, links, a, b, link.from)
  pulls_along_a_step(circuit.wiring, causes, links, link)
  pulls_connect(circuit.wiring, causes, links, a, link.from, link.to)
  pulls_connect(circuit.wiring, causes, links, b, link.from, link.to)
}

proof fn Damage.reaches_only_what_is_pulled(
  self,
  circuit: Circuit,
  causes: [Fault],
  steps: [Step],
  links: [Link],
  a: Text,
  b: Text,
  point: Text,
) {
  require circuit.are_nets_of(@nets, causes), @has_links_for(circuit, steps, links)
  require circuit.points.has(a), circuit.points.has(b), circuit.points.has(point)

  spec wiring = circuit.wiring
  claim if is_reached(@net_at(circuit, a), @net_at(circuit, b), steps, @net_at(circuit, point)) {
    pulls_low(wiring, causes, links, a, point) or pulls_low(wiring, causes, links, b, point)
  }

  // Every label is a u32.
  is_low = range_list(0, 1 << 32).map(net => @is_pulled(circuit, causes, links, a, b, net))
  prove every name in [a, b, point] {
    is_marked(is_low, @net_at(circuit, name))
      == (pulls_low(wiring, causes, links, a, name) or pulls_low(wiring, causes, links, b, name))
  } by {
    @pulls_a_whole_net(circuit, causes, links, a, b, name)
  }

  pulls_along_a_wire(wiring, causes, links, a, a)
  pulls_along_a_wire(wiring, causes, links, b, b)
  prove every step in steps {
    if is_marked(is_low, step.from) { is_marked(is_low, step.to) }
  } by {
    if links.first_where(link => @is_step_of(circuit, step, link)) is some(link) {
      @pulls_past_a_link(circuit, causes, links, a, b, link)
    }
  }
}

proof fn Damage.reaches_what_is_pulled(
  self,
  circuit: Circuit,
  causes: [Fault],
  steps: [Step],
  links: [Link],
  a: Text,
  b: Text,
  point: Text,
) {
  require circuit.are_nets_of(@nets, causes),
    @has_links_for(circuit, steps, links),
    @has_steps_for(circuit, steps, links)
  require circuit.points.has(a), circuit.points.has(b), circuit.points.has(point)

  spec is_pulled = pulls_low(circuit.wiring, causes, links, a, point)
    or pulls_low(circuit.wiring, causes, links, b, point)
  claim is_reached(@net_at(circuit, a), @net_at(circuit, b), steps, @net_at(circuit, point))
    == is_pulled

  @reaches_only_what_is_pulled(circuit, causes, steps, links, a, b, point)
  prove every is_low: List<Bool> {
    if is_pulled and is_final(is_low, @net_at(circuit, a), @net_at(circuit, b), steps) {
      is_marked(is_low, @net_at(circuit, point))
    }
  } by {
    @settles_along_paths(circuit, causes, is_low, steps, links, a, point)
    @settles_along_paths(circuit, causes, is_low, steps, links, b, point)
  }
}

spec fn links_of(circuit: Circuit, causes: [Fault], held: [Int]) -> [Link] {
  forward_steps(circuit.wiring, causes, held) + backward_steps(circuit.wiring, causes, held)
}

proof fn Damage.takes_the_steps(
  self,
  circuit: Circuit,
  causes: [Fault],
  contacts: [Contact],
  held: [Int],
  steps: [Step],
) {
  require circuit.is_compiled(), @is_for(circuit, causes), are_contacts_of(circuit, contacts, held)
  require @steps(circuit, contacts) returns _ and @steps(circuit, contacts) == steps

  spec links = links_of(circuit, causes, held)
  claim @has_steps_for(circuit, steps, links) and @has_links_for(circuit, steps, links)

  switches = circuit.wiring.grid.switches
  prove every step: Step {
    steps.has(step) == any switch in switches {
      is_closed(switch, causes, held) and @is_through_number(circuit, step, switch.number)
    }
  }

  prove every switch in switches {
    if is_closed(switch, causes, held) {
      (column, row) = (@net_at(circuit, switch.column_side), @net_at(circuit, switch.row_side))
      0 <= column < 1 << 32
        and 0 <= row < 1 << 32
        and steps.has(Step { from: u32(column), to: u32(row) })
        and if is_at(causes, switch.name, :shorted_diode) {
          steps.has(Step { from: u32(row), to: u32(column) })
        }
    }
  }

  prove every switch in switches {
    if is_closed(switch, causes, held) {
      links.has(Link { name: switch.name, from: switch.column_side, to: switch.row_side })
        and if is_at(causes, switch.name, :shorted_diode) {
          links.has(Link { name: switch.name, from: switch.row_side, to: switch.column_side })
        }
    }
  }
}

// The screen names a switch by its place.
proof fn is_shown_at_its_place(circuit: Circuit, causes: [Fault], held: [Int], switch: Switch) {
  require circuit.is_compiled(), circuit.wiring.grid.switches.has(switch)

  spec wiring = circuit.wiring
  claim circuit.switches.get(switch.number) is some(contact)
    and wiring.grid.columns.get(contact.place.column) is some(column)
    and wiring.grid.rows.get(contact.place.row) is some(row)
    and is_shown(wiring, causes, held, switch) == reads_low(wiring, causes, held, column, row)

  places_are_lines(circuit)
  grid = wiring.grid
  prove every at, line in grid.columns {
    is_wired(wiring, [], line.point, switch.column_side)
      == (line_of(wiring, switch.column_side) == at)
  } by {
    finds_its_line(wiring, at, switch.column_side)
  }

  prove every at, line in grid.rows {
    is_wired(wiring, [], line.point, switch.row_side)
      == (line_of(wiring, switch.row_side) == grid.columns.size + at)
  } by {
    finds_its_line(wiring, grid.columns.size + at, switch.row_side)
  }
}

proof fn Damage.shows_a_switch(
  self,
  circuit: Circuit,
  causes: [Fault],
  held: [Int],
  steps: [Step],
  switch: Switch,
) {
  spec (wiring, links) = (circuit.wiring, links_of(circuit, causes, held))

  require circuit.is_compiled(), @is_for(circuit, causes), wiring.grid.switches.has(switch)
  require @has_steps_for(circuit, steps, links), @has_links_for(circuit, steps, links)

  claim circuit.switches.get(switch.number) is some(contact)
    and is_shown(wiring, causes, held, switch)
      == (has_board_power(wiring, causes) and @reads_low(circuit, steps, contact.place))

  is_shown_at_its_place(circuit, causes, held, switch)
  place = circuit.switches[switch.number].place
  (column, row) = (wiring.grid.columns[place.column], wiring.grid.rows[place.row])
  @reaches_what_is_pulled(circuit, causes, steps, links, wiring.ground, wiring.ground, row.point)
  @reaches_what_is_pulled(circuit, causes, steps, links, wiring.ground, column.point, row.point)
}

proof fn Damage.shows_what_the_board_sees(
  self,
  circuit: Circuit,
  causes: [Fault],
  contacts: [Contact],
  held: [Int],
) {
  require circuit.is_compiled(), @is_for(circuit, causes), are_contacts_of(circuit, contacts, held)

  require has_board_power(circuit.wiring, causes)

  spec wiring = circuit.wiring
  claim if @steps(circuit, contacts) returns steps and @shown(circuit, steps) returns numbers {
    are_shown(wiring, causes, held, numbers)
  }

  if @steps(circuit, contacts) returns steps and @shown(circuit, steps) returns numbers {
    @takes_the_steps(circuit, causes, contacts, held, steps)
    prove every switch in wiring.grid.switches {
      numbers.has(switch.number) == is_shown(wiring, causes, held, switch)
    } by {
      @shows_a_switch(circuit, causes, held, steps, switch)
    }
  }
}

pub proof fn Damage.reads_the_outcome(self, circuit: Circuit, causes: [Fault], test: Test) {
  require circuit.is_compiled(), @is_for(circuit, causes)
  claim if Probe(circuit, test) returns probe and @reading(circuit, probe) returns reading {
    is_outcome(circuit.wiring, causes, test, reading)
  }

  match test {
    :hold(held) => if Probe(circuit, test) returns :hold(contacts) {
      circuit.can_scan_if_powered(@nets, causes)
      if has_board_power(circuit.wiring, causes) {
        @shows_what_the_board_sees(circuit, causes, contacts, held)
      } else {
        prove are_shown(circuit.wiring, causes, held, [])
      }
    }
    :energize(name) => if circuit.wiring.loads.first_where(load => load.name == name)
        is some(load) {
      circuit.feeds_if_fed(@nets, causes, circuit.loads[name], load)
    }
    :power_at(name) => if circuit.points.get(name) is some(point) {
      circuit.has_power_if_live(@nets, causes, point, name)
    }
    else => {}
  }
}

pub proof fn Damage.fits_if_it_is_the_outcome(
  self,
  circuit: Circuit,
  causes: [Fault],
  clue: Clue,
  seen: Observation,
) {
  require circuit.is_compiled(), @is_for(circuit, causes), clue.is_of(circuit, seen)
  claim if @reading(circuit, clue.probe) returns reading {
    (reading == clue.reading) == is_outcome(circuit.wiring, causes, seen.test, seen.reading)
  }

  @reads_the_outcome(circuit, causes, seen.test)
  if @reading(circuit, clue.probe) returns reading {
    has_one_outcome(circuit.wiring, causes, seen.test, reading, seen.reading)
    tidy_readings_agree_if_equal(reading, clue.reading)
  }
}
