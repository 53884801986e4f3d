// What it means for a circuit, whose points have numbers, to match its description. Only claims use
// this.

part of circuit

pub spec fn Circuit.matches_wiring(self) -> Bool {
  opaque
  @has_the_copper() and @are_loads_of(@wiring.loads) and @are_switches_of(@wiring.grid.switches)
}

// Whether it's all that `Circuit.new` claims.
pub spec fn Circuit.is_compiled(self) -> Bool {
  @matches_wiring() and has_no_slip(@wiring) and @faults == faults_of(parts_of(@wiring))
}

pub spec fn Circuit.faults_at(self, positions: [Size]) -> [Fault] {
  opaque

  claim every at in positions {
    if at < @faults.size { result.has(@faults[at]) }
  }

  claim every fault in result {
    any at in positions { @faults.get(at) == fault }
  }

  positions
    .filter(at => at < @faults.size)
    .map(at => @faults.get(at) else Fault { part: "", kind: :dead_load })
}

pub spec fn Nets.label_of(self, point: Point) -> Int {
  if point < @labels.size { @labels[point] } else { -1 }
}

// Whether it has the described points, conductors and lines.
pub spec fn Circuit.has_the_copper(self) -> Bool {
  (every name: Text { @points.has(name) == has_point(@wiring, name) })
    and @is_named(ground, @wiring.ground)
    and @are_supplies_of(@wiring.supplies)
    and @are_conductors_of(@conductors, leads_of(@wiring))
    and @is_board_of(@wiring.grid)
}

pub spec fn Circuit.is_named(self, point: Point, name: Text) -> Bool { @points.get(name) == point }

spec fn Circuit.are_supplies_of(self, names: [Text]) -> Bool {
  @supplies.size == names.size and every i in 0..names.size { @is_named(@supplies[i], names[i]) }
}

pub spec fn Circuit.is_span_of(self, span: Span, link: Link) -> Bool {
  span.name == link.name
    and @is_named(span.from, link.from)
    and @is_named(span.to, link.to)
    and link.from != link.to
}

spec fn Circuit.are_conductors_of(self, conductors: [Conductor], leads: [Lead]) -> Bool {
  conductors.size == leads.size and every i in 0..leads.size {
    @is_span_of(conductors[i].span, leads[i].link) and conductors[i].connector == leads[i].connector
  }
}

spec fn Circuit.are_loads_of(self, loads: [Link]) -> Bool {
  @loads.keys() == loads.map(load => load.name) and every load in loads {
    @loads.get(load.name) is some(span) and @is_span_of(span, load)
  }
}

spec fn Circuit.is_board_of(self, grid: Grid) -> Bool {
  (@grid_power is none) == (grid.power is none)
    and (if @grid_power is some(point) and grid.power is some(name) { @is_named(point, name) })
    and @are_terminals_of(@columns, grid.columns)
    and @are_terminals_of(@rows, grid.rows)
}

spec fn Circuit.are_terminals_of(self, terminals: [Terminal], lines: [Line]) -> Bool {
  terminals.size == lines.size and every i in 0..lines.size {
    terminals[i].name == lines[i].name and @is_named(terminals[i].point, lines[i].point)
  }
}

spec fn Circuit.are_switches_of(self, switches: [Switch]) -> Bool {
  switches.all_distinct(switch => switch.number)
    and (every switch in switches {
      @switches.get(switch.number) is some(contact) and @is_contact_of(contact, switch)
    })
    and (every switch in switches {
      @closed_at_rest.has(switch.number) == switch.is_closed_at_rest
    })
    and every number, _ in @switches {
      any switch in switches { switch.number == number }
    }
}

pub spec fn Circuit.is_contact_of(self, contact: Contact, switch: Switch) -> Bool {
  contact.number == switch.number
    and contact.name == switch.name
    and @is_named(contact.column_side, switch.column_side)
    and @is_named(contact.row_side, switch.row_side)
    and @is_in_the_place_of(contact, switch)
}

// Whether the nets join exactly the points that are wired together under these faults.
pub spec fn Circuit.are_nets_of(self, nets: Nets, causes: [Fault]) -> Bool {
  nets.labels.size == @points.size and every a, p in @points {
    every b, q in @points {
      (nets.labels[p] == nets.labels[q]) == is_wired(@wiring, causes, a, b)
    }
  }
}

// Whether the nets join exactly the points that these links do.
pub spec fn Circuit.are_paths_of(self, nets: Nets, links: [Link]) -> Bool {
  nets.labels.size == @points.size and every a, p in @points {
    every b, q in @points { (nets.labels[p] == nets.labels[q]) == is_path(links, a, b) }
  }
}

// All that a meter takes for a wire, with just these loads connected.
pub spec fn Meter.links(self, wiring: Wiring, loads: [Link], fault: Fault?) -> [Link] {
  copper(wiring, listed(fault)) + match self {
    :beeper => working(loads, fault)
    :voltmeter => floating(wiring, loads, fault)
  }
}

// Whether these sets of the nets' labels join exactly the points that the links do.
spec fn Circuit.are_merged_as(self, nets: Nets, sets: UnionFind, links: [Link]) -> Bool {
  nets.labels.size == @points.size and every a, p in @points {
    every b, q in @points {
      (sets.smallest_in_set(nets.labels[p]) == sets.smallest_in_set(nets.labels[q]))
        == is_path(links, a, b)
    }
  }
}

spec fn Circuit.are_sets_of(self, sets: UnionFind, links: [Link]) -> Bool {
  opaque
  every a, p in @points {
    every b, q in @points {
      (sets.smallest_in_set(p) == sets.smallest_in_set(q)) == is_path(links, a, b)
    }
  }
}

// Whether these tell which parts have one of the faults, and which lines they short to ground.
pub spec fn Circuit.are_tests_for(
  self,
  is_faulty: fn(Str) -> Bool,
  is_grounded: fn(Str) -> Bool,
  causes: [Fault],
) -> Bool {
  (every conductor in @conductors {
    is_faulty(conductor.span.name) == (any cause in causes { cause.part == conductor.span.name })
      and if conductor.connector is some(name) {
        is_faulty(name) == any cause in causes { cause.part == name }
      }
  })
    and every line in @columns + @rows {
      is_grounded(line.name) == is_at(causes, line.name, :grounded_line)
    }
}

// Joining two sets is the step that `is_path` takes for one more link.
proof fn Circuit.joins_by_a_link(
  self,
  before: UnionFind,
  after: UnionFind,
  links: [Link],
  link: Link,
) {
  require @are_sets_of(before, links), @points.has(link.from), @points.has(link.to)

  spec (from, to) =
    (before.smallest_in_set(@points[link.from]), before.smallest_in_set(@points[link.to]))

  require every n: Size {
    after.smallest_in_set(n)
      == if before.smallest_in_set(n) == max(from, to) {
        min(from, to)
      } else {
        before.smallest_in_set(n)
      }
  }

  claim @are_sets_of(after, links + [link])
}

proof fn one_more_lead(leads: [Lead], at: Int, causes: [Fault]) {
  require 0 <= at < leads.size
  claim if is_broken(leads[at], causes) {
    identical(unbroken(leads[..at + 1], causes), unbroken(leads[..at], causes))
  } else {
    identical(unbroken(leads[..at + 1], causes), unbroken(leads[..at], causes) + [leads[at].link])
  }
}

proof fn one_more_line(links: [Link], lines: [Line], at: Int, to: Text, causes: [Fault]) {
  require 0 <= at < lines.size

  spec (before, after) =
    (links + shorts(lines[..at], to, causes), links + shorts(lines[..at + 1], to, causes))
  claim if is_at(causes, lines[at].name, :grounded_line) {
    identical(after, before + [Link { name: lines[at].name, from: lines[at].point, to }])
  } else {
    identical(after, before)
  }
}

// Whether the points that it had before still have their numbers, and it has only gained these.
spec fn Circuit.gains_points(self, before: Circuit, is_new: fn(Text) -> Bool) -> Bool {
  (every name, point in before.points { @is_named(point, name) }) and every name: Text {
    @points.has(name) == (before.points.has(name) or is_new(name))
  }
}

spec fn Circuit.gains_conductors(self, before: Circuit, leads: [Lead]) -> Bool {
  before.conductors.is_prefix_of(@conductors)
    and @are_conductors_of(@conductors[before.conductors.size..], leads)
}

pub proof fn Circuit.has_power_if_live(
  self,
  nets: Nets,
  causes: [Fault],
  point: Point,
  name: Text,
) {
  require @has_the_copper(), @are_nets_of(nets, causes), @is_named(point, name)
  claim if @has_power(nets, point) returns has_power { has_power == is_live(@wiring, causes, name) }
}

pub proof fn Circuit.can_scan_if_powered(self, nets: Nets, causes: [Fault]) {
  require @has_the_copper(), @are_nets_of(nets, causes)
  claim if @can_scan(nets) returns can_scan { can_scan == has_board_power(@wiring, causes) }
}

pub proof fn Circuit.feeds_if_fed(self, nets: Nets, causes: [Fault], span: Span, load: Link) {
  require @has_the_copper(), @are_nets_of(nets, causes), @is_span_of(span, load)
  claim if @feeds(nets, span) returns feeds { feeds == is_fed(@wiring, causes, load) }
}

proof fn Circuit.is_apart_if_unjoined(self, nets: Nets, others: [Terminal], at: Size) {
  require @has_the_copper(), @are_nets_of(nets, []), at < lines_of(@wiring).size
  require others.map(other => other.point)
    == [ground] + @supplies + (@columns + @rows)[..at].map(line => line.point)
  claim is_apart(@wiring, lines_of(@wiring)[at], lines_of(@wiring)[..at]) == every other in others {
    nets.labels[other.point] != nets.labels[(@columns + @rows)[at].point]
  }

  lines = lines_of(@wiring)
  terminals = @columns + @rows
  label = nets.labels[terminals[at].point]
  prove @are_terminals_of(terminals, lines)
  prove others[0].point == ground
  prove every i in 0..@supplies.size {
    others[1 + i].point == @supplies[i]
      and (nets.labels[@supplies[i]] == label)
        == is_wired(@wiring, [], @wiring.supplies[i], lines[at].point)
  }

  prove every i in 0..at {
    others[1 + @supplies.size + i].point == terminals[i].point
      and (nets.labels[terminals[i].point] == label)
        == is_wired(@wiring, [], lines[i].point, lines[at].point)
  }
}

// What looking for a point among the columns or the rows finds.
proof fn Circuit.finds_the_line(
  self,
  nets: Nets,
  terminals: [Terminal],
  lines: [Line],
  name: Text,
) {
  require @has_the_copper(), @are_nets_of(nets, []), @are_terminals_of(terminals, lines)
  claim every at in 0..lines.size {
    is_on_line(@wiring, lines, at, name)
      == (@points.get(name) is some(point)
        and nets.labels[terminals[at].point] == nets.labels[point])
  }

  prove every line in lines {
    if is_wired(@wiring, [], line.point, name) {
      line.point == name or ends_at(copper(@wiring, []), name)
    }
  } by {
    paths_end_at_links(copper(@wiring, []), line.point, name)
  }

  prove every link in copper(@wiring, []) { @points.has(link.from) and @points.has(link.to) }
}

// Whether another switch is where this one's wires put it.
pub spec fn Circuit.is_in_the_place_of(self, contact: Contact, switch: Switch) -> Bool {
  is_on_line(@wiring, @wiring.grid.columns, contact.place.column, switch.column_side)
    and is_on_line(@wiring, @wiring.grid.rows, contact.place.row, switch.row_side)
}

spec fn Circuit.has_room_for(self, switch: Switch) -> Bool {
  is_on_a_line(@wiring, @wiring.grid.columns, switch.column_side)
    and is_on_a_line(@wiring, @wiring.grid.rows, switch.row_side)
    and not @switches.has(switch.number)
    and every _, contact in @switches { not @is_in_the_place_of(contact, switch) }
}

proof fn Circuit.has_room_if_placed(self, switches: [Switch], at: Size) {
  require at < switches.size, @are_switches_of(switches[..at]), are_placed(@wiring, switches[..at])
  claim @has_room_for(switches[at]) == are_placed(@wiring, switches[..at + 1])

  (grid, switch) = (@wiring.grid, switches[at])
  prove every other in switches[..at] {
    share_number_or_place(@wiring, other, switch)
      == (other.number == switch.number or @is_in_the_place_of(@switches[other.number], switch))
  } by {
    place = @switches[other.number].place
    are_one_net(@wiring, grid.columns[place.column].point, other.column_side, switch.column_side)

    // The same goes for the row.
    are_one_net(@wiring, grid.rows[place.row].point, other.row_side, switch.row_side)
  }
}
