// What a log of observations and repairs says about a machine. Only claims use this.

import /src/faults { Fault }
import /src/readings { Entry, Test, have_same_numbers }
import /src/wiring { Wiring }
import ./combinations { have_same_faults, is_combination }
import ./copper { leads_of }
import ./outcomes { is_outcome }

// A repair removes its part's faults, and a connector's pins' too.
pub spec fn removes(wiring: Wiring, part: Text, fault: Fault) -> Bool {
  fault.part == part
    or any lead in leads_of(wiring) { lead.connector == part and lead.link.name == fault.part }
}

pub spec fn is_removed(wiring: Wiring, log: [Entry], fault: Fault) -> Bool {
  any entry in log { entry is :repaired(part) and removes(wiring, part, fault) }
}

pub spec fn left_of(wiring: Wiring, start: [Fault], log: [Entry]) -> [Fault] {
  start.filter(fault => not is_removed(wiring, log, fault))
}

// Whether this entry, if it's an observation, agrees with what was left of the start at the time.
pub spec fn agrees_at(wiring: Wiring, start: [Fault], log: [Entry], at: Int) -> Bool {
  opaque
  if 0 <= at < log.size and log[at] is :observed(seen) {
    is_outcome(wiring, left_of(wiring, start, log[..at]), seen.test, seen.reading)
  }
}

pub spec fn could_begin_with(wiring: Wiring, start: [Fault], log: [Entry]) -> Bool {
  is_combination(wiring, start) and every at in 0..log.size { agrees_at(wiring, start, log, at) }
}

pub spec fn is_normal_log(wiring: Wiring, log: [Entry]) -> Bool {
  could_begin_with(wiring, [], log)
}

// Only the explanations with the fewest faults count, or single faults while every result is
// normal.
pub spec fn is_explanation(wiring: Wiring, start: [Fault], log: [Entry], limit: Int) -> Bool {
  could_begin_with(wiring, start, log)
    and if is_normal_log(wiring, log) {
      start.size == 1
    } else {
      start.size <= limit and every other: List<Fault> {
        if could_begin_with(wiring, other, log) { other.size >= start.size }
      }
    }
}

// Whether some explanation leaves this suspect. The empty one doesn't count while every result is
// normal.
pub spec fn is_left(wiring: Wiring, suspect: [Fault], log: [Entry], limit: Int) -> Bool {
  opaque
  not (is_normal_log(wiring, log) and suspect.is_empty()) and any start: List<Fault> {
    is_explanation(wiring, start, log, limit)
      and have_same_faults(suspect, left_of(wiring, start, log))
  }
}

pub proof fn has_no_repaired_fault(wiring: Wiring, suspect: [Fault], log: [Entry], limit: Int) {
  require is_left(wiring, suspect, log, limit)
  claim every fault in suspect { not is_removed(wiring, log, fault) }
}

// Whether what each explanation leaves is among the suspects, with the same exception.
pub spec fn are_all_left(
  wiring: Wiring,
  suspects: [List<Fault>],
  log: [Entry],
  limit: Int,
) -> Bool {
  opaque
  every start: List<Fault> {
    if is_explanation(wiring, start, log, limit) {
      (is_normal_log(wiring, log) and left_of(wiring, start, log).is_empty())
        or any suspect in suspects { have_same_faults(suspect, left_of(wiring, start, log)) }
    }
  }
}

pub spec fn are_different(suspects: [List<Fault>]) -> Bool {
  opaque
  every i in 0..suspects.size {
    every j in 0..i { not have_same_faults(suspects[j], suspects[i]) }
  }
}

// Whether each explanation has this many faults. It's 0 if there's none, or every result is normal.
pub spec fn is_fault_count(wiring: Wiring, count: Int, log: [Entry], limit: Int) -> Bool {
  opaque
  if not is_normal_log(wiring, log)
      and any start: List<Fault> { is_explanation(wiring, start, log, limit) } {
    every start: List<Fault> {
      if is_explanation(wiring, start, log, limit) { start.size == count }
    }
  } else {
    count == 0
  }
}

pub spec fn is_same_test(a: Test, b: Test) -> Bool {
  match (a, b) {
    (:hold(these), :hold(those)) => have_same_numbers(these, those)
    (:continuity(from, to), :continuity(first, second)) =>
      (from == first and to == second) or (from == second and to == first)
    else => a == b
  }
}

pub spec fn is_abnormal(wiring: Wiring, entry: Entry) -> Bool {
  opaque
  entry is :observed(seen) and not is_outcome(wiring, [], seen.test, seen.reading)
}

// Whether both entries are observations of the same test.
pub spec fn repeats(later: Entry, entry: Entry) -> Bool {
  later is :observed(again) and entry is :observed(seen) and is_same_test(again.test, seen.test)
}

pub spec fn is_open_complaint(wiring: Wiring, log: [Entry], at: Int) -> Bool {
  0 <= at < log.size
    and is_abnormal(wiring, log[at])
    and every later in at + 1..log.size { not repeats(log[later], log[at]) }
}

// Whether a later observation of the same test is normal.
pub spec fn has_passed_since(wiring: Wiring, log: [Entry], at: Int) -> Bool {
  0 <= at < log.size and any later in at + 1..log.size {
    repeats(log[later], log[at]) and not is_abnormal(wiring, log[later])
  }
}
