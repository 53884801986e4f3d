// Checks a description, numbers its points, and lists the faults that its parts can have.

part circuit_grid, circuit_match

import graph { UnionFind }
import ./faults { Fault, FaultKind, has }
import ./proofs/paths {
  are_one_net, columns_and_rows_are_apart, is_on_line, is_on_one_line, paths_end_at_links,
}
import ./spec/checks {
  are_apart, are_placed, share_number_or_place, has_named_points, has_no_slip, has_sound_board,
  has_sound_power, have_pins, have_starts, have_two_ends, is_apart, is_on_a_line, is_well_formed,
}
import ./spec/copper {
  listed, Lead, as_leads, copper, ends_at, has_board_at, has_board_power, has_pin_at, has_point,
  is_fed, is_at, is_broken, is_live, is_path, is_wired, leads_of, lines_of, shorts, unbroken,
  pins_of, starts_at,
}
import ./spec/meter { floating, working }
import ./spec/parts {
  Part, are_named, connector_parts, faults_of, line_parts, link_parts, parts_of, switch_parts,
}
import ./wiring { Connector, Grid, Line, Link, Switch, Wiring, WiringProblem }

// A position in `Circuit.points`.
pub type Point = Size

pub const ground: Point = 0

pub data Span { name: Text, from: Point, to: Point }

// A fuse, a wire or a pin. A pin also has its connector's name.
pub data Conductor { span: Span, connector: Text? }

pub type Circuit {
  pub readonly points: Map<Text, Point> = Map(),
  pub readonly supplies: List<Point> = [],
  pub readonly conductors: List<Conductor> = [],
  pub readonly loads: Map<Text, Span> = Map(),
  pub readonly grid_power: Point? = none,
  pub readonly columns: List<Terminal> = [],
  pub readonly rows: List<Terminal> = [],
  // By their numbers.
  pub readonly switches: Map<Int, Contact> = Map(),
  // The numbers of those that conduct until they're held.
  pub readonly closed_at_rest: List<Int> = [],
  // The number of the switch at each place that has one.
  pub readonly numbers: Map<Place, Int> = Map(),
  pub readonly faults: List<Fault> = [],
  // Where each part's faults are in that list.
  pub readonly part_faults: Map<Text, List<Size>> = Map(),
  // What it's made from, and the parts of that which have been added so far.
  pub readonly wiring: ProofOnly<Wiring>,
  parts: ProofOnly<List<Part>> = proof_only([]),
}
  claim every at, entry in @points.entry_list() { entry.value == at and not entry.key.is_blank() }
  claim every number, contact in @switches {
    contact.number == number and @numbers.get(contact.place) == number
  }
  claim every place, number in @numbers {
    @switches.get(number) is some(contact) and contact.place == place
  }
  claim every number in @closed_at_rest { @switches.has(number) }
  claim @faults == faults_of(@parts) and @faults.all_distinct(fault => fault)
  claim are_named(@parts)
  claim every name: Text {
    @part_faults.has(name) == any part in @parts { part.name == name }
  }
  claim every at, fault in @faults {
    @part_faults.get(fault.part) is some(positions) and positions.has(at)
  }
  claim every name, positions in @part_faults {
    not positions.is_empty()
      and every at in positions { at < @faults.size and @faults[at].part == name }
  }

// Which points are joined through conductors. Joined points have the same label.
pub type Nets { labels: List<u32> }

pub fn Nets.joins(self, a: Point, b: Point) -> Bool { @labels[a] == @labels[b] }

// Labels are less than the number of points.
pub fn Nets.label(self, point: Point) -> u32 { @labels[point] }

pub fn Circuit.new(wiring: Wiring) -> Circuit fails WiringProblem {
  claim succeeds == has_no_slip(wiring)
  claim if succeeds { result.faults == faults_of(parts_of(wiring)) }
  claim if succeeds { identical(result.wiring, wiring) and result.matches_wiring() }

  var circuit = all_but_switches(wiring)
  nets = circuit.nets(none)
  circuit.check_power(nets)
  circuit.check_board(nets)
  circuit.add_switches(wiring.grid.switches, nets)
  circuit
}

// The switches come last, since they're placed by following the wires.
fn all_but_switches(wiring: Wiring) -> Circuit fails WiringProblem {
  claim if succeeds {
    is_well_formed(wiring)
  } else {
    not is_well_formed(wiring) or not are_named(parts_of(wiring))
  }

  claim if succeeds {
    result.parts + switch_parts(wiring.grid.switches) == parts_of(wiring)
  }

  claim if succeeds {
    identical(result.wiring, wiring) and result.switches.is_empty()
  }

  claim if succeeds {
    result.has_the_copper() and result.are_loads_of(wiring.loads)
  }

  var circuit = Circuit { wiring: proof_only(wiring) }
  _ = circuit.add_point(wiring.ground)  // It's first, so its number is `ground`.
  prove circuit.is_named(ground, wiring.ground)
  circuit.add_supplies(wiring.supplies)
  circuit.add_conductors(wiring.fuses, :blown_fuse)
  circuit.add_conductors(wiring.wires, :broken_wire)
  prove circuit.are_conductors_of(
    circuit.conductors,
    as_leads(wiring.fuses, none) + as_leads(wiring.wires, none),
  )
  circuit.add_connectors(wiring.connectors)
  prove circuit.are_conductors_of(circuit.conductors, leads_of(wiring))
  circuit.add_loads(wiring.loads)
  circuit.add_board(wiring.grid)
  prove circuit.is_named(ground, wiring.ground)
  prove circuit.are_supplies_of(wiring.supplies)
  prove circuit.are_conductors_of(circuit.conductors, leads_of(wiring))
  circuit
}

// Works out which points are joined in a machine that has this fault, or in a sound one.
pub fn Circuit.nets(self, fault: Fault?) -> Nets {
  claim if @has_the_copper() { @are_nets_of(result, listed(fault)) }

  @nets_where(
    part => fault is some(cause) and cause.part == part,
    line => has(fault, line, :grounded_line),
    proof_only(listed(fault)),
  )
}

// The same for any faults, given which parts have one, and which lines are shorted to ground.
pub fn Circuit.nets_where(
  self,
  is_faulty: fn(Str) -> Bool,
  is_grounded: fn(Str) -> Bool,
  causes: ProofOnly<List<Fault>>,
) -> Nets {
  spec is_matched = @has_the_copper() and @are_tests_for(is_faulty, is_grounded, causes)
  claim if is_matched { @are_nets_of(result, causes) }

  spec leads = leads_of(@wiring)
  var sets = UnionFind.new()
  for at, conductor in @conductors {
    invariant if is_matched { @are_sets_of(sets, unbroken(leads[..at], causes)) }

    // Every fault of a conductor or a connector is a break, so its name is enough.
    is_open =
      is_faulty(conductor.span.name) or (conductor.connector is some(name) and is_faulty(name))
    prove if is_matched {
      conductor.span.name == leads[at].link.name and conductor.connector == leads[at].connector
    }

    prove if is_matched { is_open == is_broken(leads[at], causes) }
    proof if is_matched { one_more_lead(leads, at, causes) }
    if is_open { continue }

    spec before = sets
    _ = sets.union(conductor.span.from, conductor.span.to)
    proof if is_matched {
      @joins_by_a_link(before, sets, unbroken(leads[..at], causes), leads[at].link)
    }
  }

  for at in 0..@columns.size + @rows.size {
    invariant if is_matched {
      @are_sets_of(
        sets,
        unbroken(leads, causes) + shorts(lines_of(@wiring)[..at], @wiring.ground, causes),
      )
    }

    line = @line(at)
    spec lines = lines_of(@wiring)
    prove if is_matched {
      line.name == lines[at].name and @is_named(line.point, lines[at].point)
    }

    proof if is_matched {
      one_more_line(unbroken(leads, causes), lines, at, @wiring.ground, causes)
    }

    if not is_grounded(line.name) { continue }

    spec before = sets
    _ = sets.union(line.point, ground)
    proof if is_matched {
      @joins_by_a_link(
        before,
        sets,
        unbroken(leads, causes) + shorts(lines[..at], @wiring.ground, causes),
        Link { name: lines[at].name, from: lines[at].point, to: @wiring.ground },
      )
    }
  }

  Nets { labels: sets.labels(@points.size).map(label => u32(label)) }
}

// A beeper takes each working load for a wire. So does a voltmeter, unless an end of it is
// grounded.
pub type Meter = beeper | voltmeter

// Given a fault's nets, works out which points seem to this meter to be joined.
pub fn Circuit.join_by_loads(self, nets: Nets, fault: Fault?, meter: Meter) -> Nets {
  spec is_matched = @matches_wiring() and @are_nets_of(nets, listed(fault))
  claim if is_matched {
    @are_paths_of(result, meter.links(@wiring, @wiring.loads, fault))
  }

  var sets = UnionFind.new()
  for at, load in @loads.values() {
    invariant if is_matched {
      @are_merged_as(nets, sets, meter.links(@wiring, @wiring.loads[..at], fault))
    }

    if has(fault, load.name, :dead_load) { continue }
    is_grounded = nets.joins(load.from, ground) or nets.joins(load.to, ground)
    if meter == :voltmeter and is_grounded { continue }
    _ = sets.union(nets.labels[load.from], nets.labels[load.to])
  }

  merged = sets.labels(@points.size)
  Nets { labels: nets.labels.map(label => u32(merged[label])) }
}

pub fn Circuit.has_power(self, nets: Nets, point: Point) -> Bool {
  @supplies.any(supply => nets.joins(supply, point))
}

// Returns whether a load has power at one end and ground at the other.
pub fn Circuit.feeds(self, nets: Nets, load: Span) -> Bool {
  (@has_power(nets, load.from) and nets.joins(load.to, ground))
    or (@has_power(nets, load.to) and nets.joins(load.from, ground))
}

pub fn Circuit.point_name(self, point: Point) -> Text { @points.key_at(point) }

// Returns a fault's position in `faults`, if the machine can have it.
pub fn Circuit.find_fault(self, part: Str, kind: FaultKind) -> Size? {
  claim (result is none) == not is_at(@faults, part, kind)
  claim if result is some(at) {
    at < @faults.size and @faults[at].part == part and @faults[at].kind == kind
  }

  positions = try @part_faults.get(part)
  positions.first_where(at => @faults[at].kind == kind)
}

fn Circuit.add_point(edit self, name: Str) -> Point fails WiringProblem {
  claim fails == name.is_blank()
  claim if succeeds and (old @points).is_empty() { result == 0 }
  claim if succeeds {
    @is_named(result, name) and @gains_points(old self, other => other == name)
  }

  if name.is_blank() { fail :blank_name }
  @points.get_or_insert(name, @points.size)
}

fn Circuit.add_part(edit self, name: Str, kinds: [FaultKind]) fails WiringProblem {
  proved require not kinds.is_empty() and kinds.all_distinct(kind => kind)
  claim succeeds == are_named(old @parts + [Part { name, kinds }])
  claim if succeeds { @parts == old @parts + [Part { name, kinds }] }

  if name.is_blank() { fail :blank_name }
  if @part_faults.has(name) { fail :repeated_name(name) }
  @part_faults[name] = List.filled_by(kinds.size, i => @faults.size + i)
  prove every i in 0..kinds.size { @part_faults[name][i] == @faults.size + i }
  prove every at in @faults.size..@faults.size + kinds.size {
    @part_faults[name][at - @faults.size] == at and @part_faults[name].has(at)
  }

  @faults += kinds.map(kind => Fault { part: name, kind })
  @parts = proof_only(@parts + [Part { name, kinds }])
}

fn Circuit.add_link(edit self, link: Link, kind: FaultKind) -> Span fails WiringProblem {
  @add_part(link.name, [kind])
  span = Span { name: link.name, from: @add_point(link.from), to: @add_point(link.to) }
  if span.from == span.to { fail :same_ends(link.name) }
  span
}

fn Circuit.add_supplies(edit self, names: [Text]) fails WiringProblem {
  proved require @supplies.is_empty()
  claim succeeds == every name in names { not name.is_blank() }
  claim if succeeds {
    @are_supplies_of(names) and @gains_points(old self, name => names.has(name))
  }

  for at, name in names {
    invariant @are_supplies_of(names[..at])

    supply = @add_point(name)
    @supplies.push(supply)
  }
}

fn Circuit.add_conductors(edit self, links: [Link], kind: FaultKind, connector: Text? = none)
    fails WiringProblem {
  claim succeeds == (are_named(old @parts + link_parts(links, kind)) and have_two_ends(links))
  claim if succeeds { @parts == old @parts + link_parts(links, kind) }
  claim if succeeds { @gains_conductors(old self, as_leads(links, connector)) }
  claim if succeeds { @gains_points(old self, name => ends_at(links, name)) }

  for at, link in links {
    invariant @parts == old @parts + link_parts(links[..at], kind) and have_two_ends(links[..at])
    invariant @gains_conductors(old self, as_leads(links[..at], connector))
    invariant @gains_points(old self, name => ends_at(links[..at], name))

    span = @add_link(link, kind)
    @conductors.push(Conductor { span, connector })
  }
}

fn Circuit.add_connectors(edit self, connectors: [Connector]) fails WiringProblem {
  claim succeeds == (are_named(old @parts + connector_parts(connectors)) and have_pins(connectors))
  claim if succeeds { @parts == old @parts + connector_parts(connectors) }
  claim if succeeds { @gains_conductors(old self, pins_of(connectors)) }
  claim if succeeds {
    @gains_points(old self, name => has_pin_at(connectors, name))
  }

  for at, connector in connectors {
    invariant @parts == old @parts + connector_parts(connectors[..at])
      and have_pins(connectors[..at])
    invariant @gains_conductors(old self, pins_of(connectors[..at]))
    invariant @gains_points(old self, name => has_pin_at(connectors[..at], name))

    prove connector_parts(connectors[..at + 1]).is_prefix_of(connector_parts(connectors))
    @add_part(connector.name, [:unplugged])
    if connector.pins.is_empty() { fail :no_pins(connector.name) }
    @add_conductors(connector.pins, :bad_pin, connector.name)
  }
}

fn Circuit.add_loads(edit self, loads: [Link]) fails WiringProblem {
  proved require @loads.is_empty()
  claim succeeds == (are_named(old @parts + link_parts(loads, :dead_load)) and have_two_ends(loads))
  claim if succeeds { @parts == old @parts + link_parts(loads, :dead_load) }
  claim if succeeds {
    @are_loads_of(loads) and @gains_points(old self, name => ends_at(loads, name))
  }

  for at, load in loads {
    invariant @parts == old @parts + link_parts(loads[..at], :dead_load)
      and have_two_ends(loads[..at])
    invariant @are_loads_of(loads[..at])
    invariant @gains_points(old self, name => ends_at(loads[..at], name))

    span = @add_link(load, :dead_load)
    @loads[load.name] = span
  }
}

// A description of a machine that couldn't work has a slip in it, and would blame the wrong parts.
fn Circuit.check_power(self, nets: Nets) fails WiringProblem {
  proved require @has_the_copper() and @are_loads_of(@wiring.loads) and @are_nets_of(nets, [])
  claim succeeds == has_sound_power(@wiring)

  prove every load in @wiring.loads {
    if @feeds(nets, @loads[load.name]) returns feeds { feeds == is_fed(@wiring, [], load) }
  }

  for supply in @supplies {
    if nets.joins(supply, ground) {
      fail :short_circuit(@point_name(ground), @point_name(supply))
    }
  }

  for name, load in @loads {
    if not @feeds(nets, load) { fail :unwired_load(name) }
  }
}
