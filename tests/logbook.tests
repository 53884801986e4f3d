// Helpers for the tests that write out a log and follow it.

import /pinball { Machine }
import /src/diagnosis { Progress }
import /src/readings { Entry, Reading, Test }
import /src/wiring { Wiring }
import ./bench { saw }
import ./sample { sample_efforts }

pub fn seen(test: Test, reading: Reading) -> Entry { :observed(saw(test, reading)) }

pub fn works(load: Str, reading: Reading) -> Entry { seen(:energize(load), reading) }

pub fn held(numbers: List<Int>, shown: List<Int>) -> Entry { seen(:hold(numbers), :shows(shown)) }

// Follows a log with the usual tests on offer, at the sample's efforts.
pub fn follow(wiring: Wiring, log: [Entry], limit: Int) -> Progress {
  machine = Machine(wiring)
  machine.follow(log, machine.usual_tests(sample_efforts), limit)
}
