// Random logs, compared with the model and with the search for a single fault.

import /pinball { Machine }
import /src/faults { Fault }
import /src/readings { Entry, Observation, Offer, Test }
import ./bench { efforts, saw }
import ./log_model { left_of }
import ./model
import ./random_machine { RandomMachine }

// Returns a log of a machine that began with these faults. It favors tests that show something
// wrong, repeats some, and now and then notes a reading that other faults would give.
fn any_log(edit made: RandomMachine, start: [Fault], has_repairs: Bool) -> List<Entry> {
  var log = List<Entry>(), tests = List<Test>()
  for _ in 0..made.below(16) {
    if has_repairs and made.below(5) == 0 {
      is_right = not start.is_empty() and made.below(3) > 0
      log.push(
        :repaired(made.pick(if is_right { copy start } else { model.faults(made.wiring) }).part)
      )
      continue
    }

    left = if made.below(40) == 0 {
      made.any_combination(2)
    } else {
      left_of(made.wiring, start, log)
    }

    asked = if not tests.is_empty() and made.below(4) == 0 {
      turned_round(made.pick(tests))
    } else {
      telling_test(edit made, left)
    }

    log.push(:observed(saw(asked, model.reading_together(made.wiring, left, asked))))
    tests.push(asked)
  }

  log
}

fn telling_test(edit made: RandomMachine, causes: [Fault]) -> Test {
  for _ in 0..3 {
    asked = made.any_test()
    normal = model.reading(made.wiring, none, asked)
    if model.reading_together(made.wiring, causes, asked) != normal { return asked }
  }

  made.any_test()
}

fn turned_round(asked: Test) -> Test {
  match asked {
    :hold(numbers) => :hold(numbers.reversed())
    :continuity(a, b) => :continuity(b, a)
    else => asked
  }
}

fn any_offers(edit made: RandomMachine) -> List<Offer> {
  List.filled_by(made.below(6), _ => Offer { test: made.any_test(), effort: u32(made.below(4)) })
}

test "a log is followed as trying every combination says" (seed: u64) {
  set_time_limit(120s)
  var made = RandomMachine(seed)
  start = made.any_combination(made.below(6))
  log = any_log(edit made, start, has_repairs: true)
  offers = any_offers(edit made)
  for limit in 1..=3 {
    expect Machine(made.wiring).follow(log, offers, limit)
      == log_model.follow(made.wiring, log, offers, limit)
  }
}

test "with no repairs, `follow` agrees with the search for a single fault" (seed: u64) {
  var made = RandomMachine(seed)
  machine = Machine(made.wiring)
  start = made.any_combination(made.below(3))
  log = any_log(edit made, start, has_repairs: false)
  observations = log.filter_map(entry => if entry is :observed(seen) { some(seen) } else { none })
  for offers in [any_offers(edit made), machine.usual_tests(efforts)] {
    single = machine.diagnose(observations, offers)
    for limit in 1..=3 {
      if single.verdict == :unexplained and limit > 1 { continue }
      result = machine.follow(log, offers, limit)
      expect result.verdict == single.verdict and result.next == single.next
      expect result.suspects == single.suspects.map(suspect => List.filled(1, suspect))
    }
  }
}
