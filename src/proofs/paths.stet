// Facts about paths through wires.

import /src/spec/checks { are_apart, has_sound_board }
import /src/spec/copper { copper, ends_at, is_path, is_wired, lines_of }
import /src/wiring { Line, Link, Wiring }

pub proof fn paths_connect(links: [Link], a: Text, b: Text, c: Text) {
  claim if is_path(links, a, b) and is_path(links, b, c) { is_path(links, a, c) }

  if links.last() is some(last) {
    others = links[..links.size - 1]
    prove every from in [a, last.from, last.to] {
      every to in [c, last.from, last.to] {
        if is_path(others, from, b) and is_path(others, b, to) { is_path(others, from, to) }
      }
    } by {
      paths_connect(others, from, b, to)
    }
  }
}

// Two points that are wired together are wired to the same things.
pub proof fn are_one_net(wiring: Wiring, a: Text, b: Text, other: Text) {
  require is_wired(wiring, [], a, b)
  claim is_wired(wiring, [], a, other) == is_wired(wiring, [], b, other)
  claim is_wired(wiring, [], other, a) == is_wired(wiring, [], other, b)

  paths_connect(copper(wiring, []), a, b, other)
}

pub proof fn paths_end_at_links(links: [Link], a: Text, b: Text) {
  claim if is_path(links, a, b) { a == b or ends_at(links, b) }
}

pub spec fn is_on_line(wiring: Wiring, lines: [Line], at: Int, point: Text) -> Bool {
  0 <= at < lines.size and is_wired(wiring, [], lines[at].point, point)
}

pub proof fn columns_and_rows_are_apart(wiring: Wiring) {
  require has_sound_board(wiring)
  claim are_apart(wiring, wiring.grid.columns) and are_apart(wiring, wiring.grid.rows)
}

// A point is on one line at most.
pub proof fn is_on_one_line(wiring: Wiring, lines: [Line], at: Int, point: Text) {
  require are_apart(wiring, lines), is_on_line(wiring, lines, at, point)
  claim every other in 0..lines.size { is_on_line(wiring, lines, other, point) == (other == at) }

  prove every other in 0..lines.size {
    is_on_line(wiring, lines, other, point)
      == is_wired(wiring, [], lines[other].point, lines[at].point)
  } by {
    are_one_net(wiring, lines[at].point, point, lines[other].point)
  }
}
