// Facts about paths through wires.

import /src/spec/checks { are_apart, has_sound_board }
import /src/spec/copper { copper, ends_at, is_path, is_wired, lines_of }
import /src/wiring { Line, Link, Wiring }

pub proof fn paths_reverse(links: [Link]) {
  claim every a: Text { is_path(links, a, a) }
  claim every a: Text {
    every b: Text { is_path(links, a, b) == is_path(links, b, a) }
  }

  if not links.is_empty() { paths_reverse(links[..links.size - 1]) }
}

proof fn paths_connect(links: [Link]) {
  claim every a: Text {
    every b: Text {
      every c: Text {
        if is_path(links, a, b) and is_path(links, b, c) { is_path(links, a, c) }
      }
    }
  }

  if not links.is_empty() { paths_connect(links[..links.size - 1]) }
}

// Two points that are wired together are wired to the same things.
pub proof fn are_one_net(wiring: Wiring, a: Text, b: Text, other: Text) {
  require is_wired(wiring, none, a, b)
  claim is_wired(wiring, none, a, other) == is_wired(wiring, none, b, other)
  claim is_wired(wiring, none, other, a) == is_wired(wiring, none, other, b)

  paths_reverse(copper(wiring, none))
  paths_connect(copper(wiring, none))
}

pub proof fn paths_end_at_links(links: [Link]) {
  claim every a: Text {
    every b: Text {
      if is_path(links, a, b) { a == b or ends_at(links, b) }
    }
  }

  if not links.is_empty() { paths_end_at_links(links[..links.size - 1]) }
}

pub spec fn is_on_line(wiring: Wiring, lines: [Line], at: Int, point: Text) -> Bool {
  0 <= at < lines.size and is_wired(wiring, none, lines[at].point, point)
}

pub proof fn columns_and_rows_are_apart(wiring: Wiring) {
  require has_sound_board(wiring)
  claim are_apart(wiring, wiring.grid.columns) and are_apart(wiring, wiring.grid.rows)

  (columns, rows) = (wiring.grid.columns, wiring.grid.rows)
  prove every i in 0..columns.size { columns[i] == lines_of(wiring)[i] }
  prove every i in 0..rows.size { rows[i] == lines_of(wiring)[columns.size + i] }
}

// A point is on one line at most.
pub proof fn is_on_one_line(wiring: Wiring, lines: [Line], at: Int, point: Text) {
  require are_apart(wiring, lines), is_on_line(wiring, lines, at, point)
  claim every other in 0..lines.size { is_on_line(wiring, lines, other, point) == (other == at) }

  paths_reverse(copper(wiring, none))
  prove every other in 0..lines.size {
    is_on_line(wiring, lines, other, point)
      == is_wired(wiring, none, lines[other].point, lines[at].point)
  } by {
    are_one_net(wiring, lines[at].point, point, lines[other].point)
  }
}
