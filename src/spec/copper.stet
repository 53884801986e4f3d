// The points that a description names, and the conductors between them. Only claims use this.

import /src/wiring { Connector, Grid, Line, Link, Wiring }

// A fuse, a wire or a pin. A pin also has its connector's name.
pub data Lead { link: Link, connector: Text? }

pub spec fn leads_of(wiring: Wiring) -> [Lead] {
  as_leads(wiring.fuses, none) + as_leads(wiring.wires, none) + pins_of(wiring.connectors)
}

pub spec fn as_leads(links: [Link], connector: Text?) -> [Lead] {
  links.map(link => Lead { link, connector })
}

pub spec fn pins_of(connectors: [Connector]) -> [Lead] {
  connectors.flat_map(connector => as_leads(connector.pins, connector.name))
}

pub spec fn lines_of(wiring: Wiring) -> [Line] { wiring.grid.columns + wiring.grid.rows }

// A switch's sides aren't listed, since they have to be points that something else names.
pub spec fn has_point(wiring: Wiring, point: Text) -> Bool {
  point == wiring.ground
    or wiring.supplies.has(point)
    or ends_at(wiring.fuses, point)
    or ends_at(wiring.wires, point)
    or has_pin_at(wiring.connectors, point)
    or ends_at(wiring.loads, point)
    or has_board_at(wiring.grid, point)
}

pub spec fn has_board_at(grid: Grid, point: Text) -> Bool {
  grid.power == point or starts_at(grid.columns, point) or starts_at(grid.rows, point)
}

pub spec fn ends_at(links: [Link], point: Text) -> Bool {
  any link in links { link.from == point or link.to == point }
}

pub spec fn has_pin_at(connectors: [Connector], point: Text) -> Bool {
  any connector in connectors { ends_at(connector.pins, point) }
}

pub spec fn starts_at(lines: [Line], point: Text) -> Bool {
  any line in lines { line.point == point }
}
