// What the search looks for, in terms of positions in `Circuit.faults`. Only claims use this.

part of search

pub spec fn are_stuck_both_ways(circuit: Circuit, a: Size, b: Size) -> Bool {
  circuit.faults.get(a) is some(open)
    and circuit.faults.get(b) is some(closed)
    and open.part == closed.part
    and open.kind == :stuck_open
    and closed.kind == :stuck_closed
}

pub spec fn is_possible(circuit: Circuit, whole: [Size]) -> Bool {
  is_rising(whole) and every a in whole {
    a < circuit.faults.size and every b in whole { not are_stuck_both_ways(circuit, a, b) }
  }
}

spec fn can_join(circuit: Circuit, partial: [Size], fault: Size) -> Bool {
  fault < circuit.faults.size and every at in partial {
    at != fault
      and not are_stuck_both_ways(circuit, at, fault)
      and not are_stuck_both_ways(circuit, fault, at)
  }
}

pub spec fn fits_history(circuit: Circuit, history: History, whole: [Size]) -> Bool {
  is_possible(circuit, whole) and history.agrees(circuit, whole)
}

pub spec fn takes_at_least(circuit: Circuit, history: History, size: Int) -> Bool {
  every whole: List<Size> {
    if fits_history(circuit, history, whole) { whole.size >= size }
  }
}

spec fn is_part_of(partial: [Size], whole: [Size]) -> Bool {
  every at in partial { whole.has(at) }
}

spec fn grows_from(circuit: Circuit, history: History, partial: [Size], whole: [Size]) -> Bool {
  fits_history(circuit, history, whole) and is_part_of(partial, whole) and whole.size > partial.size
}

// Whether the partial combinations have this size, and each explanation has the faults of one of
// them.
spec fn lead_to_all(circuit: Circuit, history: History, partials: [List<Size>], size: Int) -> Bool {
  (every partial in partials { is_possible(circuit, partial) and partial.size == size })
    and every whole: List<Size> {
      if fits_history(circuit, history, whole) {
        any partial in partials { is_part_of(partial, whole) }
      }
    }
}

// Whether the partial combination fits once this fault is added.
spec fn completes(circuit: Circuit, history: History, partial: [Size], fault: Size) -> Bool {
  any whole: List<Size> {
    history.agrees(circuit, whole)
      and is_part_of(partial, whole)
      and every at in whole { partial.has(at) or at == fault }
  }
}

spec fn one_more(partial: [Size], whole: [Size]) -> Size {
  whole.first_where(at => not partial.has(at)) else 0
}

proof fn has_one_more(partial: [Size], whole: [Size]) {
  require is_rising(whole), whole.size > partial.size
  claim whole.has(one_more(partial, whole)) and not partial.has(one_more(partial, whole))

  if is_part_of(whole, partial) { pigeonhole(whole, at => at, partial) }
}

proof fn adds_just_one(partial: [Size], whole: [Size]) {
  require is_rising(partial),
    is_rising(whole),
    is_part_of(partial, whole),
    whole.size == partial.size + 1

  spec fault = one_more(partial, whole)
  claim whole.has(fault)
    and not partial.has(fault)
    and every at in whole { partial.has(at) or at == fault }

  has_one_more(partial, whole)
  pigeonhole(partial + [fault], at => at, whole)
}

// Adding its one other fault to a partial combination gives the same list.
proof fn is_one_longer(circuit: Circuit, partial: [Size], whole: [Size], longer: [Size]) {
  require is_possible(circuit, partial), is_possible(circuit, whole), is_part_of(partial, whole)
  require whole.size == partial.size + 1, is_rising(longer)
  require every at: Size {
    longer.has(at) == (partial.has(at) or at == one_more(partial, whole))
  }

  claim identical(longer, whole)

  adds_just_one(partial, whole)
  same_members_sorted(longer, whole, (a, b) => a < b)
}

proof fn needs_it(circuit: Circuit, history: History, partial: [Size], gap: Gap, fault: Size) {
  require gap.is_in(circuit, history, partial), completes(circuit, history, partial, fault)
  claim gap.wants(circuit, fault) and not gap.outlasts(circuit, [fault])
}
