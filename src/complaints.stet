// Finds the tests in a log that have failed, and haven't passed since.

import ./circuit { Circuit }
import ./damage { Damage }
import ./probes { Clue }
import ./readings { Entry, Mistake, Test, tidied }

// Returns the position of each test's latest observation where that's abnormal, in rising order.
pub fn open_complaints(circuit: Circuit, log: [Entry]) -> List<Size> fails Mistake {
  sound = Damage(circuit, [])
  var done_later = Set<Test>(), open = List<Size>()
  for at, entry in reverse log {
    :observed(observation) = entry else continue
    clue = Clue(circuit, observation)
    is_latest = done_later.put(standard_form(observation.test))
    if is_latest and sound.reading(circuit, clue.probe) != clue.reading { open.push(at) }
  }

  open.reversed()
}

// Holding the same switches in another order, or swapping a meter's leads, is the same test.
fn standard_form(test: Test) -> Test {
  match test {
    :hold(numbers) => :hold(tidied(numbers))
    :continuity(a, b) if b < a => :continuity(b, a)
    else => test
  }
}
