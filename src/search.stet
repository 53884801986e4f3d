// Finds the combinations of faults that a machine could have begun with. A combination is the
// rising positions of its faults in `Circuit.faults`.
//
// The search begins with no faults, and adds one at a time. A partial combination is one that it's
// still adding to, and a whole one is finished. A whole one that fits the history explains it.

part search_match

import ./circuit { Circuit }
import ./gaps { Gap, find_gaps }
import ./history { History }
import ./readings { is_rising }

// Returns each single fault that fits the history.
pub fn single_explanations(circuit: Circuit, history: History) -> List<List<Size>> {
  proved require history.is_checked(circuit)
  claim every whole: List<Size> {
    result.has(whole) == (whole.size == 1 and fits_history(circuit, history, whole))
  }

  singles = List.filled_by(circuit.faults.size, at => with_fault([], at))
  prove every whole: List<Size> {
    if whole.size == 1 and whole[0] < circuit.faults.size {
      singles[whole[0]] == whole and singles.has(whole)
    }
  }

  singles.filter(partial => history.fits(circuit, partial))
}

// For a history that a sound machine doesn't fit, returns the smallest combinations that do, if
// they are within the limit.
pub fn smallest_explanations(circuit: Circuit, history: History, limit: Size) -> List<List<Size>> {
  proved require history.is_checked(circuit) and not history.agrees(circuit, [])
  claim every whole: List<Size> {
    result.has(whole)
      == (fits_history(circuit, history, whole)
        and whole.size <= limit
        and takes_at_least(circuit, history, whole.size))
  }

  var partials: List<List<Size>> = [[]]
  for size in 0..limit {
    // Nothing of this size or less fits.
    invariant takes_at_least(circuit, history, size + 1)

    // Whatever does fit grows from one of the partial combinations.
    invariant if size < limit { lead_to_all(circuit, history, partials, size) }

    explanations = complete_all(circuit, history, partials, proof_only(size))
    if not explanations.is_empty() { return explanations }
    if size + 1 < limit {
      partials = extend_all(circuit, history, partials, limit - size, proof_only(size))
    }
  }

  []
}

// Sorts combinations by their first fault, then their second and so on, and drops repeats.
pub fn each_once(combinations: [List<Size>]) -> List<List<Size>> {
  claim every one: List<Size> { result.has(one) == combinations.has(one) }
  claim result.all_distinct(one => one)

  Set.of(combinations).into_list().sorted()
}

fn complete_all(
  circuit: Circuit,
  history: History,
  partials: [List<Size>],
  size: ProofOnly<Size>,
) -> List<List<Size>> {
  proved require history.is_checked(circuit) and lead_to_all(circuit, history, partials, size)
  claim every whole: List<Size> {
    result.has(whole) == (fits_history(circuit, history, whole) and whole.size == size + 1)
  }

  var found = List<List<Size>>()
  for at, partial in partials {
    invariant every whole: List<Size> {
      found.has(whole)
        == (fits_history(circuit, history, whole)
          and whole.size == size + 1
          and any done in partials[..at] { is_part_of(done, whole) })
    }

    found += completions(circuit, history, partial)
  }

  found
}

fn extend_all(
  circuit: Circuit,
  history: History,
  partials: [List<Size>],
  room: Size,
  size: ProofOnly<Size>,
) -> List<List<Size>> {
  proved require history.is_checked(circuit) and lead_to_all(circuit, history, partials, size)
  proved require takes_at_least(circuit, history, size + 1)
  claim lead_to_all(circuit, history, result, size + 1)

  var found = List<List<Size>>()
  for at, partial in partials {
    invariant every longer in found { is_possible(circuit, longer) and longer.size == size + 1 }
    invariant every whole: List<Size> {
      if fits_history(circuit, history, whole)
          and any done in partials[..at] { is_part_of(done, whole) } {
        any longer in found { is_part_of(longer, whole) }
      }
    }

    found += extensions(circuit, history, partial, room)
  }

  each_once(found)
}

// Returns the explanations that have one more fault than this partial combination.
fn completions(circuit: Circuit, history: History, partial: [Size]) -> List<List<Size>> {
  spec is_matched = is_possible(circuit, partial)
  proved require history.is_checked(circuit)
  claim if is_matched {
    every whole: List<Size> {
      result.has(whole)
        == (fits_history(circuit, history, whole)
          and whole.size == partial.size + 1
          and is_part_of(partial, whole))
    }
  }

  culprits = lone_culprits(circuit, history, partial)
  longer = culprits.map(at => with_fault(partial, at))
  prove if is_matched {
    every whole in longer {
      is_possible(circuit, whole) and whole.size == partial.size + 1 and is_part_of(partial, whole)
    }
  }

  prove every whole: List<Size> {
    if is_matched
        and fits_history(circuit, history, whole)
        and whole.size == partial.size + 1
        and is_part_of(partial, whole) {
      longer.has(whole)
    }
  } by {
    at = one_more(partial, whole)
    adds_just_one(partial, whole)
    if culprits.find(at) is some(i) { is_one_longer(circuit, partial, whole, longer[i]) }
  }

  longer.filter(whole => history.fits(circuit, whole))
}

// Returns the faults that may make this partial combination fit, with no others added.
fn lone_culprits(circuit: Circuit, history: History, partial: [Size]) -> List<Size> {
  proved require history.is_checked(circuit)
  claim every at in result { can_join(circuit, partial, at) }
  claim every at: Size {
    if can_join(circuit, partial, at) and completes(circuit, history, partial, at) {
      result.has(at)
    }
  }

  found = find_gaps(circuit, history, partial)
  prove every gap in found {
    every at: Size {
      if completes(circuit, history, partial, at) { gap.wants(circuit, at) }
    }
  }

  var culprits =
    others(circuit, partial).filter(at => found.all(gap => gap.is_helped_by(circuit, at)))
  for gap in found {
    invariant every at in culprits {
      can_join(circuit, partial, at) and every other in found { other.wants(circuit, at) }
    }

    prove every at: Size {
      if completes(circuit, history, partial, at) { not gap.outlasts(circuit, [at]) }
    } by {
      needs_it(circuit, history, partial, gap, at)
    }

    culprits = gap.lone_culprits(circuit, culprits)
  }

  culprits
}

// Returns ways to add a fault to this partial combination, given how many more the limit has room
// for. Each longer explanation that has the partial combination's faults has those of one of these.
fn extensions(circuit: Circuit, history: History, partial: [Size], room: Size) -> List<List<Size>> {
  spec is_matched = is_possible(circuit, partial)
  proved require history.is_checked(circuit)
  claim if is_matched {
    every longer in result {
      is_possible(circuit, longer) and longer.size == partial.size + 1
    }
  }

  claim every whole: List<Size> {
    if is_matched and grows_from(circuit, history, partial, whole) {
      any longer in result { is_part_of(longer, whole) }
    }
  }

  all = others(circuit, partial)
  prove every whole: List<Size> {
    if grows_from(circuit, history, partial, whole) {
      (any at in whole { all.has(at) }) and every at in whole { partial.has(at) or all.has(at) }
    }
  } by {
    has_one_more(partial, whole)
  }

  var fewest = copy all
  for gap in find_gaps(circuit, history, partial) {
    invariant every at in fewest { all.has(at) }
    invariant every whole: List<Size> {
      if grows_from(circuit, history, partial, whole) {
        any at in whole { fewest.has(at) }
      }
    }

    // Each fault still to come may be in a different part of the machine, so each gets a try.
    if gap.culprits(circuit, all, fewest.size, room) is some(culprits) { fewest = culprits }
  }

  fewest.map(at => with_fault(partial, at))
}

// Returns the faults that can be added to these.
fn others(circuit: Circuit, partial: [Size]) -> List<Size> {
  claim every at: Size { result.has(at) == can_join(circuit, partial, at) }

  every_fault = List.filled_by(circuit.faults.size, at => Size(at))
  every_fault.filter(other => {
    partial.all(at => at != other and not circuit.faults[at].rules_out(circuit.faults[other]))
  })
}

fn with_fault(partial: [Size], fault: Size) -> List<Size> {
  claim result.size == partial.size + 1
    and every at: Size { result.has(at) == (partial.has(at) or at == fault) }
  claim if is_rising(partial) and not partial.has(fault) { is_rising(result) }

  var longer = copy partial
  longer.push(fault)
  longer.sort()
  longer
}
