// Facts about paths through wires and closed switches.

import /src/faults { Fault }
import /src/spec/copper { copper, is_wired }
import /src/spec/scan { pulls_low }
import /src/wiring { Link, Wiring }
import ./paths { paths_connect }

pub proof fn pulls_along_a_wire(wiring: Wiring, causes: [Fault], steps: [Link], a: Text, b: Text) {
  claim if is_wired(wiring, causes, a, b) { pulls_low(wiring, causes, steps, a, b) }
}

pub proof fn pulls_along_a_step(wiring: Wiring, causes: [Fault], steps: [Link], step: Link) {
  require steps.has(step)
  claim pulls_low(wiring, causes, steps, step.from, step.to)

  others = steps[..steps.size - 1]
  pulls_along_a_wire(wiring, causes, others, step.from, step.from)
  if others.has(step) { pulls_along_a_step(wiring, causes, others, step) }
}

pub proof fn pulls_connect(
  wiring: Wiring,
  causes: [Fault],
  steps: [Link],
  a: Text,
  b: Text,
  c: Text,
) {
  claim if pulls_low(wiring, causes, steps, a, b) and pulls_low(wiring, causes, steps, b, c) {
    pulls_low(wiring, causes, steps, a, c)
  }

  if steps.last() is some(last) {
    others = steps[..steps.size - 1]
    pulls_connect(wiring, causes, others, a, b, c)
    pulls_connect(wiring, causes, others, a, b, last.from)
    pulls_connect(wiring, causes, others, last.to, b, c)
  } else {
    paths_connect(copper(wiring, causes), a, b, c)
  }
}
