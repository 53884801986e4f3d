// Giving the current more paths never stops it from getting anywhere.

import /src/faults { Fault }
import /src/readings { Reading, Test }
import /src/spec/checks { has_no_slip }
import /src/spec/copper {
  copper, has_board_power, is_at, is_broken, is_fed, is_live, is_path, is_wired, leads_of, lines_of,
  listed,
}
import /src/spec/outcomes { is_outcome }
import /src/spec/parts {
  connector_parts, faults_of, line_parts, link_parts, parts_of, switch_parts,
}
import /src/spec/scan { backward_steps, forward_steps, is_closed, is_shown, pulls_low, reads_low }
import /src/wiring { Link, Wiring }
import ./current { pulls_along_a_step, pulls_along_a_wire, pulls_connect }
import ./layout { breaks_no_lead, is_in_the_grid }
import ./paths { paths_connect }

// Whether the current has each path under `wide` that it has under `narrow`.
pub spec fn is_narrower(wiring: Wiring, narrow: [Fault], wide: [Fault]) -> Bool {
  (every cause in narrow {
    if cause.kind.paths() == :more { wide.has(cause) }
  })
    and (every cause in wide {
      if cause.kind.paths() == :fewer { narrow.has(cause) }
    })
    and every cause in wide { faults_of(parts_of(wiring)).has(cause) }
}

// Whether a reading shows current getting somewhere that the other doesn't.
pub spec fn goes_further(is_diode: Bool, reading: Reading, other: Reading) -> Bool {
  match (reading, other) {
    (:shows(these), :shows(those)) => any number in these { not those.has(number) }
    (:yes, :no) => not is_diode
    (:no, :yes) => is_diode
    else => false
  }
}

proof fn a_link_is_a_path(links: [Link], link: Link) {
  require links.has(link)
  claim is_path(links, link.from, link.to)

  others = links[..links.size - 1]
  if others.has(link) { a_link_is_a_path(others, link) }
}

proof fn more_links_keep_paths(few: [Link], many: [Link], a: Text, b: Text) {
  require every link in few { many.has(link) }
  claim if is_path(few, a, b) { is_path(many, a, b) }

  if few.last() is some(last) {
    others = few[..few.size - 1]
    a_link_is_a_path(many, last)
    more_links_keep_paths(others, many, a, b)
    more_links_keep_paths(others, many, a, last.from)
    more_links_keep_paths(others, many, last.to, b)
    paths_connect(many, a, last.from, last.to)
    more_links_keep_paths(others, many, a, last.to)
    more_links_keep_paths(others, many, last.from, b)
  }
}

proof fn only_the_grid_adds_paths(wiring: Wiring, cause: Fault) {
  require has_no_slip(wiring), faults_of(parts_of(wiring)).has(cause), cause.kind.paths() == :more
  claim every lead in leads_of(wiring) {
    cause.part != lead.link.name and lead.connector != cause.part
  }

  prove any part in parts_of(wiring) { part.name == cause.part and part.kinds.has(cause.kind) }
  prove every part in connector_parts(wiring.connectors) { not part.kinds.has(cause.kind) }

  breaks_no_lead(wiring, cause)
}

spec fn has_less_copper(wiring: Wiring, narrow: [Fault], wide: [Fault]) -> Bool {
  opaque
  every link in copper(wiring, narrow) { copper(wiring, wide).has(link) }
}

proof fn keeps_the_copper(wiring: Wiring, narrow: [Fault], wide: [Fault]) {
  require has_no_slip(wiring), is_narrower(wiring, narrow, wide)
  claim has_less_copper(wiring, narrow, wide)

  prove every cause in wide {
    if cause.kind.paths() == :more {
      every lead in leads_of(wiring) {
        cause.part != lead.link.name and lead.connector != cause.part
      }
    }
  } by {
    only_the_grid_adds_paths(wiring, cause)
  }

  prove every lead in leads_of(wiring) {
    if is_broken(lead, wide) { is_broken(lead, narrow) }
  }

  prove every line in lines_of(wiring) {
    if is_at(narrow, line.name, :grounded_line) { is_at(wide, line.name, :grounded_line) }
  }
}

proof fn keeps_a_wire(wiring: Wiring, narrow: [Fault], wide: [Fault], a: Text, b: Text) {
  require has_less_copper(wiring, narrow, wide)
  claim if is_wired(wiring, narrow, a, b) { is_wired(wiring, wide, a, b) }

  more_links_keep_paths(copper(wiring, narrow), copper(wiring, wide), a, b)
}

proof fn keeps_the_power(wiring: Wiring, narrow: [Fault], wide: [Fault], point: Text) {
  require has_less_copper(wiring, narrow, wide)
  claim if is_live(wiring, narrow, point) { is_live(wiring, wide, point) }

  prove every supply in wiring.supplies {
    if is_wired(wiring, narrow, supply, point) { is_wired(wiring, wide, supply, point) }
  } by {
    keeps_a_wire(wiring, narrow, wide, supply, point)
  }
}

proof fn keeps_pulling(
  wiring: Wiring,
  narrow: [Fault],
  wide: [Fault],
  few: [Link],
  many: [Link],
  a: Text,
  b: Text,
) {
  require has_less_copper(wiring, narrow, wide), every step in few { many.has(step) }
  claim if pulls_low(wiring, narrow, few, a, b) { pulls_low(wiring, wide, many, a, b) }

  if few.last() is some(last) {
    others = few[..few.size - 1]
    keeps_pulling(wiring, narrow, wide, others, many, a, b)
    keeps_pulling(wiring, narrow, wide, others, many, a, last.from)
    keeps_pulling(wiring, narrow, wide, others, many, last.to, b)
    pulls_along_a_step(wiring, wide, many, last)
    pulls_connect(wiring, wide, many, a, last.from, last.to)
    pulls_connect(wiring, wide, many, a, last.to, b)
  } else {
    keeps_a_wire(wiring, narrow, wide, a, b)
    pulls_along_a_wire(wiring, wide, many, a, b)
  }
}

proof fn keeps_the_steps(wiring: Wiring, narrow: [Fault], wide: [Fault], held: [Int]) {
  require is_narrower(wiring, narrow, wide)
  claim every step in forward_steps(wiring, narrow, held) {
    forward_steps(wiring, wide, held).has(step)
  }

  claim every step in backward_steps(wiring, narrow, held) {
    backward_steps(wiring, wide, held).has(step)
  }

  prove every switch in wiring.grid.switches {
    (if is_closed(switch, narrow, held) { is_closed(switch, wide, held) })
      and if is_at(narrow, switch.name, :shorted_diode) { is_at(wide, switch.name, :shorted_diode) }
  }
}

proof fn keeps_showing(wiring: Wiring, narrow: [Fault], wide: [Fault], held: [Int]) {
  require has_less_copper(wiring, narrow, wide), is_narrower(wiring, narrow, wide)
  claim every switch in wiring.grid.switches {
    if is_shown(wiring, narrow, held, switch) { is_shown(wiring, wide, held, switch) }
  }

  keeps_the_steps(wiring, narrow, wide, held)
  few = forward_steps(wiring, narrow, held) + backward_steps(wiring, narrow, held)
  many = forward_steps(wiring, wide, held) + backward_steps(wiring, wide, held)
  prove every column in wiring.grid.columns {
    every row in wiring.grid.rows {
      if reads_low(wiring, narrow, held, column, row) { reads_low(wiring, wide, held, column, row) }
    }
  } by {
    keeps_pulling(wiring, narrow, wide, few, many, wiring.ground, row.point)
    keeps_pulling(wiring, narrow, wide, few, many, column.point, row.point)
  }
}

pub proof fn goes_no_further(
  wiring: Wiring,
  narrow: [Fault],
  wide: [Fault],
  test: Test,
  less: Reading,
  more: Reading,
) {
  require has_no_slip(wiring), is_narrower(wiring, narrow, wide)
  require is_outcome(wiring, narrow, test, less), is_outcome(wiring, wide, test, more)
  claim not goes_further(test is :diode(_), less, more)

  keeps_the_copper(wiring, narrow, wide)
  match test {
    :hold(held) => keeps_showing(wiring, narrow, wide, held)
    :energize(_) => {
      prove every load in wiring.loads {
        if is_fed(wiring, narrow, load) { is_fed(wiring, wide, load) }
      }
    }
    :power_at(point) => keeps_the_power(wiring, narrow, wide, point)
    :continuity(a, b) => keeps_a_wire(wiring, narrow, wide, a, b)
    :diode(_) => {}
  }
}
