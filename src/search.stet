// Finds the combinations of faults that a machine could have begun with. A combination is the
// rising positions of its faults in `Circuit.faults`.

import ./circuit { Circuit }
import ./gaps { find_gaps }
import ./history { History }

// Returns each single fault that fits the history.
pub fn single_explanations(circuit: Circuit, history: History) -> List<List<Size>> {
  proved require history.is_checked(circuit)

  singles = List.filled_by(circuit.faults.size, at => with_fault([], at))
  singles.filter(start => history.fits(circuit, start))
}

// For a history that a sound machine doesn't fit, returns the smallest combinations that do, if
// they are within the limit.
pub fn smallest_explanations(circuit: Circuit, history: History, limit: Size) -> List<List<Size>> {
  proved require history.is_checked(circuit)

  var starts: List<List<Size>> = [[]]
  for size in 1..=limit {
    if size > 1 {
      starts = each_once(starts.flat_map(start => extensions(circuit, history, start)))
    }

    explanations = starts.flat_map(start => completions(circuit, history, start))
    if not explanations.is_empty() { return explanations }
  }

  []
}

// Sorts combinations by their first fault, then their second and so on, and drops repeats.
pub fn each_once(take combinations: List<List<Size>>) -> List<List<Size>> {
  combinations.sort()
  combinations.dedup()
  combinations
}

// Returns the explanations that have one more fault than this start.
fn completions(circuit: Circuit, history: History, start: [Size]) -> List<List<Size>> {
  proved require history.is_checked(circuit)

  found = find_gaps(circuit, history, start)
  var culprits =
    others(circuit, start).filter(at => found.all(gap => gap.is_helped_by(circuit, at)))
  for gap in found { culprits = gap.lone_culprits(circuit, culprits) }
  culprits.map(at => with_fault(start, at)).filter(longer => history.fits(circuit, longer))
}

// Returns ways to add a fault to this start. Each longer explanation that has the start's faults
// has those of one of these.
fn extensions(circuit: Circuit, history: History, start: [Size]) -> List<List<Size>> {
  proved require history.is_checked(circuit)

  all = others(circuit, start)
  var fewest = copy all
  for gap in find_gaps(circuit, history, start) {
    culprits = gap.culprits(circuit, all)
    if culprits.size < fewest.size { fewest = culprits }
  }

  fewest.map(at => with_fault(start, at))
}

// Returns the faults that can be added to these.
fn others(circuit: Circuit, start: [Size]) -> List<Size> {
  List.filled_by(circuit.faults.size, at => Size(at)).filter(other => {
    start.all(at => at != other and not circuit.faults[at].rules_out(circuit.faults[other]))
  })
}

fn with_fault(start: [Size], fault: Size) -> List<Size> {
  var longer = copy start
  longer.push(fault)
  longer.sort()
  longer
}
