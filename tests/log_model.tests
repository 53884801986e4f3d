// A slow, plain model of `follow`, which tries every combination. It takes readings from
// `predict_together`, which together.tests compares with the model of the electricity.

import /pinball { Machine }
import /src/diagnosis { Progress, Verdict }
import /src/faults { Fault }
import /src/readings { Entry, Observation, Offer, Test }
import /src/wiring { Wiring }
import ./model

// The log's readings have to list their switches in rising order.
pub fn follow(wiring: Wiring, log: [Entry], offers: [Offer], limit: Size) -> Progress {
  machine = Machine(wiring)
  all = model.faults(wiring)
  is_normal = fits(wiring, machine, [], log)

  var suspects = List<List<Fault>>(), fault_count = 0
  for size in 1..=(if is_normal { 1 } else { limit }) {
    for start in combinations(all, size) {
      if not model.is_possible(start) or not fits(wiring, machine, start, log) { continue }
      suspects.push_unique(left_of(wiring, start, log))
      if not is_normal { fault_count = size }
    }

    if not suspects.is_empty() { break }
  }

  if is_normal { suspects.retain(suspect => not suspect.is_empty()) }
  suspects.sort_by(suspect => {
    (rank(all, suspect.get(0)), rank(all, suspect.get(1)), rank(all, suspect.get(2)))
  })

  next = best_offer(machine, suspects, offers)
  open_complaints = complaints(machine, log)
  verdict: Verdict = match suspects {
    _ if next is not none => :keep_testing
    [] => if is_normal { :nothing_wrong } else { :unexplained }
    _ if is_normal => :unconfirmed
    [[]] => if open_complaints.is_empty() { :repaired } else { :retest }
    [_] => :found
    else => :tied
  }

  ready_to_repair = if is_normal { [] } else { in_common(suspects) }
  Progress { verdict, suspects, next, fault_count, open_complaints, ready_to_repair }
}

pub fn left_of(wiring: Wiring, start: [Fault], log: [Entry]) -> List<Fault> {
  start.filter(cause => not log.any(entry => removes(wiring, entry, cause)))
}

fn removes(wiring: Wiring, entry: Entry, cause: Fault) -> Bool {
  :repaired(part) = entry else return false
  cause.part == part or wiring.connectors.any(connector => {
    connector.name == part and connector.pins.any(pin => pin.name == cause.part)
  })
}

fn fits(wiring: Wiring, machine: Machine, start: [Fault], log: [Entry]) -> Bool {
  for at, entry in log {
    :observed(seen) = entry else continue
    left = left_of(wiring, start, log[..at])
    if machine.predict_together(left, seen.test) != seen.reading { return false }
  }

  true
}

fn combinations(all: [Fault], size: Size) -> List<List<Fault>> {
  if size == 0 { return [[]] }
  var found = List<List<Fault>>()
  for at, last in all {
    found += combinations(all[..at], size - 1).map(rest => rest + [last])
  }

  found
}

fn rank(all: [Fault], cause: Fault?) -> Int {
  wanted = cause else return -1
  all.find(wanted) else panic("no such fault")
}

fn in_common(suspects: [List<Fault>]) -> List<Fault> {
  first = suspects.first() else return []
  first.filter(cause => suspects.count(suspect => suspect.has(cause)) == suspects.size)
}

fn best_offer(machine: Machine, suspects: [List<Fault>], offers: [Offer]) -> Size? {
  var best: Size? = none, best_pairs = 0, best_effort = 1
  for at, offer in offers {
    readings = suspects.map(suspect => machine.predict_together(suspect, offer.test))
    pairs = readings.sum(a => readings.count(b => a != b)) / 2
    if (pairs * best_effort, pairs) > (best_pairs * offer.effort, best_pairs) {
      best = at
      best_pairs = pairs
      best_effort = offer.effort
    }
  }

  best
}

fn complaints(machine: Machine, log: [Entry]) -> List<Size> {
  var open = List<Size>()
  for at, entry in log {
    :observed(seen) = entry else continue
    is_repeated =
      log[at + 1..].any(later => later is :observed(again) and is_same_test(again.test, seen.test))
    if not is_repeated and machine.predict(none, seen.test) != seen.reading { open.push(at) }
  }

  open
}

fn is_same_test(a: Test, b: Test) -> Bool {
  match (a, b) {
    (:hold(these), :hold(those)) => Set.of(these) == Set.of(those)
    (:continuity(from, to), _) => b == a or b == :continuity(to, from)
    else => a == b
  }
}
