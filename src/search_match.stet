// What the search looks for, in terms of positions in `Circuit.faults`. Only claims use this.

part of search

pub spec fn do_clash(circuit: Circuit, a: Size, b: Size) -> Bool {
  circuit.faults.get(a) is some(open)
    and circuit.faults.get(b) is some(closed)
    and open.part == closed.part
    and open.kind == :stuck_open
    and closed.kind == :stuck_closed
}

pub spec fn is_possible(circuit: Circuit, whole: [Size]) -> Bool {
  is_rising(whole) and every a in whole {
    a < circuit.faults.size and every b in whole { not do_clash(circuit, a, b) }
  }
}

spec fn can_join(circuit: Circuit, start: [Size], fault: Size) -> Bool {
  fault < circuit.faults.size and every at in start {
    at != fault and not do_clash(circuit, at, fault) and not do_clash(circuit, fault, at)
  }
}

pub spec fn is_start(circuit: Circuit, history: History, whole: [Size]) -> Bool {
  is_possible(circuit, whole) and history.agrees(circuit, whole)
}

pub spec fn takes_at_least(circuit: Circuit, history: History, size: Int) -> Bool {
  every whole: List<Size> {
    if is_start(circuit, history, whole) { whole.size >= size }
  }
}

spec fn is_part_of(start: [Size], whole: [Size]) -> Bool {
  every at in start { whole.has(at) }
}

spec fn grows_from(circuit: Circuit, history: History, start: [Size], whole: [Size]) -> Bool {
  is_start(circuit, history, whole) and is_part_of(start, whole) and whole.size > start.size
}

// Whether the starts have this size, and each explanation has the faults of one of them.
spec fn lead_to_all(circuit: Circuit, history: History, starts: [List<Size>], size: Int) -> Bool {
  (every start in starts { is_possible(circuit, start) and start.size == size })
    and every whole: List<Size> {
      if is_start(circuit, history, whole) {
        any start in starts { is_part_of(start, whole) }
      }
    }
}

// Whether the start fits once this fault is added.
spec fn completes(circuit: Circuit, history: History, start: [Size], fault: Size) -> Bool {
  any whole: List<Size> {
    history.agrees(circuit, whole)
      and is_part_of(start, whole)
      and every at in whole { start.has(at) or at == fault }
  }
}

spec fn one_more(start: [Size], whole: [Size]) -> Size {
  whole.first_where(at => not start.has(at)) else 0
}

proof fn has_one_more(start: [Size], whole: [Size]) {
  require is_rising(whole), whole.size > start.size
  claim whole.has(one_more(start, whole)) and not start.has(one_more(start, whole))

  if is_part_of(whole, start) { pigeonhole(whole, at => at, start) }
}

proof fn adds_just_one(start: [Size], whole: [Size]) {
  require is_rising(start), is_rising(whole), is_part_of(start, whole), whole.size == start.size + 1

  spec fault = one_more(start, whole)
  claim whole.has(fault)
    and not start.has(fault)
    and every at in whole { start.has(at) or at == fault }

  has_one_more(start, whole)
  pigeonhole(start + [fault], at => at, whole)
}

// Adding its one other fault to a start gives the same list.
proof fn is_one_longer(circuit: Circuit, start: [Size], whole: [Size], longer: [Size]) {
  require is_possible(circuit, start), is_possible(circuit, whole), is_part_of(start, whole)
  require whole.size == start.size + 1, is_rising(longer)
  require every at: Size {
    longer.has(at) == (start.has(at) or at == one_more(start, whole))
  }

  claim identical(longer, whole)

  adds_just_one(start, whole)
  same_members_sorted(longer, whole, (a, b) => a < b)
}

proof fn needs_it(circuit: Circuit, history: History, start: [Size], gap: Gap, fault: Size) {
  require gap.is_in(circuit, history, start), completes(circuit, history, start, fault)
  claim gap.wants(circuit, fault) and not gap.outlasts(circuit, [fault])
}
