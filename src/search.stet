// Finds the combinations of faults that a machine could have begun with. A combination is the
// rising positions of its faults in `Circuit.faults`.

import ./circuit { Circuit }
import ./history { History }

// Returns each single fault that fits the history.
pub fn single_explanations(circuit: Circuit, history: History) -> List<List<Size>> {
  singles = List.filled_by(circuit.faults.size, at => with_fault([], at))
  singles.filter(start => history.fits(circuit, start))
}

// For a history that a sound machine doesn't fit, returns the smallest combinations that do, if
// they are within the limit.
pub fn smallest_explanations(circuit: Circuit, history: History, limit: Size) -> List<List<Size>> {
  var starts: List<List<Size>> = [[]]
  for _ in 0..limit {
    starts = each_once(starts.flat_map(start => extensions(circuit, start)))
    explanations = starts.filter(start => history.fits(circuit, start))
    if not explanations.is_empty() { return explanations }
  }

  []
}

// Sorts combinations by their first fault, then their second and so on, and drops repeats.
pub fn each_once(take combinations: List<List<Size>>) -> List<List<Size>> {
  combinations.sort()
  combinations.dedup()
  combinations
}

// Returns the combinations that have one more fault than this one.
fn extensions(circuit: Circuit, start: [Size]) -> List<List<Size>> {
  others = List.filled_by(circuit.faults.size, at => at).filter(at => can_add(circuit, start, at))
  others.map(at => with_fault(start, at))
}

fn can_add(circuit: Circuit, start: [Size], fault: Size) -> Bool {
  start.all(at => at != fault and not circuit.faults[at].rules_out(circuit.faults[fault]))
}

fn with_fault(start: [Size], fault: Size) -> List<Size> {
  var longer = copy start
  longer.push(fault)
  longer.sort()
  longer
}
