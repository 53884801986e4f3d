// Finds the combinations of faults that a machine could have begun with. A combination is the
// rising positions of its faults in `Circuit.faults`.

part search_match

import ./circuit { Circuit }
import ./gaps { Gap, find_gaps }
import ./history { History }
import ./readings { is_rising }

// Returns each single fault that fits the history.
pub fn single_explanations(circuit: Circuit, history: History) -> List<List<Size>> {
  proved require history.is_checked(circuit)
  claim every whole: List<Size> {
    result.has(whole) == (whole.size == 1 and is_start(circuit, history, whole))
  }

  singles = List.filled_by(circuit.faults.size, at => with_fault([], at))
  prove every whole: List<Size> {
    if whole.size == 1 and whole[0] < circuit.faults.size {
      singles[whole[0]] == whole and singles.has(whole)
    }
  }

  singles.filter(start => history.fits(circuit, start))
}

// For a history that a sound machine doesn't fit, returns the smallest combinations that do, if
// they are within the limit.
pub fn smallest_explanations(circuit: Circuit, history: History, limit: Size) -> List<List<Size>> {
  proved require history.is_checked(circuit) and not history.agrees(circuit, [])
  claim every whole: List<Size> {
    result.has(whole)
      == (is_start(circuit, history, whole)
        and whole.size <= limit
        and takes_at_least(circuit, history, whole.size))
  }

  var starts: List<List<Size>> = [[]]
  for size in 0..limit {
    // Nothing of this size or less fits.
    invariant takes_at_least(circuit, history, size + 1)

    // Whatever does fit grows from one of the starts.
    invariant if size < limit { lead_to_all(circuit, history, starts, size) }

    explanations = complete_all(circuit, history, starts, proof_only(size))
    if not explanations.is_empty() { return explanations }
    if size + 1 < limit {
      starts = extend_all(circuit, history, starts, limit - size, proof_only(size))
    }
  }

  []
}

// Sorts combinations by their first fault, then their second and so on, and drops repeats.
pub fn each_once(combinations: [List<Size>]) -> List<List<Size>> {
  claim every one: List<Size> { result.has(one) == combinations.has(one) }
  claim result.all_distinct(one => one)

  Set.of(combinations).into_list().sorted()
}

fn complete_all(
  circuit: Circuit,
  history: History,
  starts: [List<Size>],
  size: ProofOnly<Size>,
) -> List<List<Size>> {
  proved require history.is_checked(circuit) and lead_to_all(circuit, history, starts, size)
  claim every whole: List<Size> {
    result.has(whole) == (is_start(circuit, history, whole) and whole.size == size + 1)
  }

  var found = List<List<Size>>()
  for at, start in starts {
    invariant every whole: List<Size> {
      found.has(whole)
        == (is_start(circuit, history, whole)
          and whole.size == size + 1
          and any done in starts[..at] { is_part_of(done, whole) })
    }

    found += completions(circuit, history, start)
  }

  found
}

fn extend_all(
  circuit: Circuit,
  history: History,
  starts: [List<Size>],
  room: Size,
  size: ProofOnly<Size>,
) -> List<List<Size>> {
  proved require history.is_checked(circuit) and lead_to_all(circuit, history, starts, size)
  proved require takes_at_least(circuit, history, size + 1)
  claim lead_to_all(circuit, history, result, size + 1)

  var found = List<List<Size>>()
  for at, start in starts {
    invariant every longer in found { is_possible(circuit, longer) and longer.size == size + 1 }
    invariant every whole: List<Size> {
      if is_start(circuit, history, whole)
          and any done in starts[..at] { is_part_of(done, whole) } {
        any longer in found { is_part_of(longer, whole) }
      }
    }

    found += extensions(circuit, history, start, room)
  }

  each_once(found)
}

// Returns the explanations that have one more fault than this start.
fn completions(circuit: Circuit, history: History, start: [Size]) -> List<List<Size>> {
  spec is_matched = is_possible(circuit, start)
  proved require history.is_checked(circuit)
  claim if is_matched {
    every whole: List<Size> {
      result.has(whole)
        == (is_start(circuit, history, whole)
          and whole.size == start.size + 1
          and is_part_of(start, whole))
    }
  }

  culprits = lone_culprits(circuit, history, start)
  longer = culprits.map(at => with_fault(start, at))
  prove if is_matched {
    every whole in longer {
      is_possible(circuit, whole) and whole.size == start.size + 1 and is_part_of(start, whole)
    }
  }

  prove every whole: List<Size> {
    if is_matched
        and is_start(circuit, history, whole)
        and whole.size == start.size + 1
        and is_part_of(start, whole) {
      longer.has(whole)
    }
  } by {
    at = one_more(start, whole)
    adds_just_one(start, whole)
    if culprits.find(at) is some(i) { is_one_longer(circuit, start, whole, longer[i]) }
  }

  longer.filter(whole => history.fits(circuit, whole))
}

// Returns the faults that may make this start fit, with no others added.
fn lone_culprits(circuit: Circuit, history: History, start: [Size]) -> List<Size> {
  proved require history.is_checked(circuit)
  claim every at in result { can_join(circuit, start, at) }
  claim every at: Size {
    if can_join(circuit, start, at) and completes(circuit, history, start, at) { result.has(at) }
  }

  found = find_gaps(circuit, history, start)
  prove every gap in found {
    every at: Size {
      if completes(circuit, history, start, at) { gap.wants(circuit, at) }
    }
  }

  var culprits =
    others(circuit, start).filter(at => found.all(gap => gap.is_helped_by(circuit, at)))
  for gap in found {
    invariant every at in culprits {
      can_join(circuit, start, at) and every other in found { other.wants(circuit, at) }
    }

    prove every at: Size {
      if completes(circuit, history, start, at) { not gap.outlasts(circuit, [at]) }
    } by {
      needs_it(circuit, history, start, gap, at)
    }

    culprits = gap.lone_culprits(circuit, culprits)
  }

  culprits
}

// Returns ways to add a fault to this start, given how many more the limit has room for. Each
// longer explanation that has the start's faults has those of one of these.
fn extensions(circuit: Circuit, history: History, start: [Size], room: Size) -> List<List<Size>> {
  spec is_matched = is_possible(circuit, start)
  proved require history.is_checked(circuit)
  claim if is_matched {
    every longer in result {
      is_possible(circuit, longer) and longer.size == start.size + 1
    }
  }

  claim every whole: List<Size> {
    if is_matched and grows_from(circuit, history, start, whole) {
      any longer in result { is_part_of(longer, whole) }
    }
  }

  all = others(circuit, start)
  prove every whole: List<Size> {
    if grows_from(circuit, history, start, whole) {
      (any at in whole { all.has(at) }) and every at in whole { start.has(at) or all.has(at) }
    }
  } by {
    has_one_more(start, whole)
  }

  var fewest = copy all
  for gap in find_gaps(circuit, history, start) {
    invariant every at in fewest { all.has(at) }
    invariant every whole: List<Size> {
      if grows_from(circuit, history, start, whole) {
        any at in whole { fewest.has(at) }
      }
    }

    // Each fault still to come may be in a different part of the machine, so each gets a try.
    if gap.culprits(circuit, all, fewest.size, room) is some(culprits) { fewest = culprits }
  }

  fewest.map(at => with_fault(start, at))
}

// Returns the faults that can be added to these.
fn others(circuit: Circuit, start: [Size]) -> List<Size> {
  claim every at: Size { result.has(at) == can_join(circuit, start, at) }

  every_fault = List.filled_by(circuit.faults.size, at => Size(at))
  every_fault.filter(other => {
    start.all(at => at != other and not circuit.faults[at].rules_out(circuit.faults[other]))
  })
}

fn with_fault(start: [Size], fault: Size) -> List<Size> {
  claim result.size == start.size + 1
    and every at: Size { result.has(at) == (start.has(at) or at == fault) }
  claim if is_rising(start) and not start.has(fault) { is_rising(result) }

  var longer = copy start
  longer.push(fault)
  longer.sort()
  longer
}
