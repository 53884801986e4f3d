// The parts that a description names, and the faults that each can have. Only claims use this.

import /src/faults { Fault, FaultKind }
import /src/wiring { Connector, Line, Link, Switch, Wiring }

pub data Part { name: Text, kinds: List<FaultKind> }

pub spec fn parts_of(wiring: Wiring) -> [Part] {
  link_parts(wiring.fuses, :blown_fuse)
    + link_parts(wiring.wires, :broken_wire)
    + connector_parts(wiring.connectors)
    + link_parts(wiring.loads, :dead_load)
    + line_parts(wiring.grid.columns)
    + line_parts(wiring.grid.rows)
    + switch_parts(wiring.grid.switches)
}

pub spec fn link_parts(links: [Link], kind: FaultKind) -> [Part] {
  links.map(link => Part { name: link.name, kinds: [kind] })
}

pub spec fn connector_parts(connectors: [Connector]) -> [Part] {
  connectors.flat_map(connector => {
    [Part { name: connector.name, kinds: [:unplugged] }] + link_parts(connector.pins, :bad_pin)
  })
}

pub spec fn line_parts(lines: [Line]) -> [Part] {
  lines.map(line => Part { name: line.name, kinds: [:dead_line, :grounded_line] })
}

pub spec fn switch_parts(switches: [Switch]) -> [Part] {
  switches.map(switch => {
    Part { name: switch.name, kinds: [:stuck_open, :stuck_closed, :shorted_diode] }
  })
}

pub spec fn faults_of(parts: [Part]) -> [Fault] {
  parts.flat_map(part => part.kinds.map(kind => Fault { part: part.name, kind }))
}

// Whether each part has a name of its own.
pub spec fn are_named(parts: [Part]) -> Bool {
  parts.all_distinct(part => part.name) and every part in parts { not part.name.is_blank() }
}

pub proof fn earlier_parts_are_named(earlier: [Part], all: [Part]) {
  about are_named(earlier), are_named(all)
  claim if earlier.is_prefix_of(all) and are_named(all) { are_named(earlier) }
}
