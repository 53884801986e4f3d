// Finds the tests in a log that have failed, and haven't passed since.

import ./circuit { Circuit }
import ./damage { Damage }
import ./probes { Clue, can_enter }
import ./readings { Entry, Mistake, Test, is_rising, tidied }
import ./spec/logs { has_passed_since, is_abnormal, is_open_complaint, is_same_test, repeats }
import ./wiring { Wiring }

// Returns the position of each test's latest observation where that's abnormal, in rising order.
pub fn open_complaints(circuit: Circuit, log: [Entry]) -> List<Size> fails Mistake {
  proved require circuit.is_compiled()
  claim if every entry in log { can_enter(circuit, entry) } { succeeds }
  claim if succeeds {
    is_rising(result)
      and every at: Size { result.has(at) == is_open_complaint(circuit.wiring, log, at) }
  }

  sound = Damage(circuit, [])
  var done_later = Set<Test>(), open = List<Size>()
  for at, entry in reverse log {
    invariant every test: Test {
      done_later.has(test)
        == (is_standard(test)
          and any i in at..log.size { log[i] is :observed(seen) and is_same_test(test, seen.test) })
    }

    invariant open.strictly_sorted((a, b) => a > b)
    invariant every i: Size {
      open.has(i) == (i >= at and is_open_complaint(circuit.wiring, log, i))
    }

    :observed(observation) = entry else continue
    clue = Clue(circuit, observation)
    test = standard_form(observation.test)
    proof is_the_only_standard_form(test, observation.test)
    is_latest = done_later.put(test)
    proof sound.fits_if_it_is_the_outcome(circuit, [], clue, observation)
    if is_latest and sound.reading(circuit, clue.probe) != clue.reading { open.push(at) }
  }

  open.reversed()
}

// Holding the same switches in another order, or swapping a meter's leads, is the same test.
fn standard_form(test: Test) -> Test {
  claim is_standard(result) and is_same_test(result, test)

  match test {
    :hold(numbers) => :hold(tidied(numbers))
    :continuity(a, b) if b < a => :continuity(b, a)
    else => test
  }
}

spec fn is_standard(test: Test) -> Bool {
  match test {
    :hold(numbers) => is_rising(numbers)
    :continuity(a, b) => not (b < a)
    else => true
  }
}

proof fn is_the_only_standard_form(standard: Test, test: Test) {
  require is_standard(standard), is_same_test(standard, test)
  claim every other: Test { is_same_test(standard, other) == is_same_test(other, test) }
  claim every other: Test {
    if is_standard(other) and is_same_test(other, test) { other == standard }
  } by {
    if other is :hold(these) and standard is :hold(those) {
      same_members_sorted(these, those, (a, b) => a < b)
    }
  }
}

pub proof fn each_failure_has_passed(wiring: Wiring, log: [Entry]) {
  require every at in 0..log.size { not is_open_complaint(wiring, log, at) }
  claim every at, entry in log {
    if is_abnormal(wiring, entry) { has_passed_since(wiring, log, at) }
  } by {
    has_passed_if_none_is_open(wiring, log, at)
  }
}

proof fn has_passed_if_none_is_open(wiring: Wiring, log: [Entry], at: Int) {
  require 0 <= at < log.size, is_abnormal(wiring, log[at])
  require every i in 0..log.size { not is_open_complaint(wiring, log, i) }
  claim has_passed_since(wiring, log, at)
  decreases log.size - at

  if log[at + 1..].find_where(later => repeats(later, log[at])) is some(i)
      and is_abnormal(wiring, log[at + 1 + i]) {
    has_passed_if_none_is_open(wiring, log, at + 1 + i)
  }
}
