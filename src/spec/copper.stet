// The points that a description names, and the conductors between them. Only claims use this.

import /src/faults { Fault, FaultKind }
import /src/wiring { Connector, Grid, Line, Link, Wiring }

// A fuse, a wire or a pin. A pin also has its connector's name.
pub data Lead { link: Link, connector: Text? }

pub spec fn leads_of(wiring: Wiring) -> [Lead] {
  as_leads(wiring.fuses, none) + as_leads(wiring.wires, none) + pins_of(wiring.connectors)
}

pub spec fn as_leads(links: [Link], connector: Text?) -> [Lead] {
  links.map(link => Lead { link, connector })
}

pub spec fn pins_of(connectors: [Connector]) -> [Lead] {
  connectors.flat_map(connector => as_leads(connector.pins, connector.name))
}

pub spec fn lines_of(wiring: Wiring) -> [Line] { wiring.grid.columns + wiring.grid.rows }

// A switch's sides aren't listed, since they have to be points that something else names.
pub spec fn has_point(wiring: Wiring, point: Text) -> Bool {
  point == wiring.ground
    or wiring.supplies.has(point)
    or ends_at(wiring.fuses, point)
    or ends_at(wiring.wires, point)
    or has_pin_at(wiring.connectors, point)
    or ends_at(wiring.loads, point)
    or has_board_at(wiring.grid, point)
}

pub spec fn has_board_at(grid: Grid, point: Text) -> Bool {
  grid.power == point or starts_at(grid.columns, point) or starts_at(grid.rows, point)
}

pub spec fn ends_at(links: [Link], point: Text) -> Bool {
  any link in links { link.from == point or link.to == point }
}

pub spec fn has_pin_at(connectors: [Connector], point: Text) -> Bool {
  any connector in connectors { ends_at(connector.pins, point) }
}

pub spec fn starts_at(lines: [Line], point: Text) -> Bool {
  any line in lines { line.point == point }
}

// Whether a path of these links leads from one point to the other. Such a path either doesn't need
// the last link, or crosses it once, in one direction or the other.
pub spec fn is_path(links: [Link], a: Text, b: Text) -> Bool {
  claim if a == b { result }

  last = links.last() else return a == b
  others = links[..links.size - 1]
  is_path(others, a, b)
    or (is_path(others, a, last.from) and is_path(others, last.to, b))
    or (is_path(others, a, last.to) and is_path(others, last.from, b))
}

proof fn paths_reverse(links: [Link], a: Text, b: Text) {
  about is_path(links, a, b)
  claim is_path(links, a, b) == is_path(links, b, a)
}

// What's wrong with a machine is a list of faults. This is the list for one fault, or none.
pub spec fn listed(fault: Fault?) -> [Fault] {
  if fault is some(cause) { [cause] } else { [] }
}

pub spec fn is_at(causes: [Fault], part: Text, kind: FaultKind) -> Bool {
  any cause in causes { cause.part == part and cause.kind == kind }
}

// Every part has a name of its own, and a conductor's or a connector's only fault is a break.
pub spec fn is_broken(lead: Lead, causes: [Fault]) -> Bool {
  any cause in causes { cause.part == lead.link.name or lead.connector == cause.part }
}

pub spec fn unbroken(leads: [Lead], causes: [Fault]) -> [Link] {
  leads.filter(lead => not is_broken(lead, causes)).map(lead => lead.link)
}

// A link to ground from the start of each line that these faults short.
pub spec fn shorts(lines: [Line], ground: Text, causes: [Fault]) -> [Link] {
  lines
    .filter(line => is_at(causes, line.name, :grounded_line))
    .map(line => Link { name: line.name, from: line.point, to: ground })
}

// All that conducts both ways in a machine with these faults, or with none in a sound one.
pub spec fn copper(wiring: Wiring, causes: [Fault]) -> [Link] {
  unbroken(leads_of(wiring), causes) + shorts(lines_of(wiring), wiring.ground, causes)
}

pub spec fn is_wired(wiring: Wiring, causes: [Fault], a: Text, b: Text) -> Bool {
  is_path(copper(wiring, causes), a, b)
}

pub spec fn is_live(wiring: Wiring, causes: [Fault], point: Text) -> Bool {
  any supply in wiring.supplies { is_wired(wiring, causes, supply, point) }
}

pub spec fn is_fed(wiring: Wiring, causes: [Fault], load: Link) -> Bool {
  (is_live(wiring, causes, load.from) and is_wired(wiring, causes, load.to, wiring.ground))
    or (is_live(wiring, causes, load.to) and is_wired(wiring, causes, load.from, wiring.ground))
}

pub spec fn has_board_power(wiring: Wiring, causes: [Fault]) -> Bool {
  if wiring.grid.power is some(point) { is_live(wiring, causes, point) }
}
