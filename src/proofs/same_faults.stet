// Neither the order of faults nor their repeats matter.

import /src/faults { Fault }
import /src/readings { Reading, Test }
import /src/spec/combinations { have_same_faults }
import /src/spec/copper { copper, is_at, is_broken, leads_of, lines_of }
import /src/spec/outcomes { is_outcome }
import /src/spec/scan { backward_steps, forward_steps, is_closed, is_shown, pulls_low, reads_low }
import /src/wiring { Link, Wiring }

proof fn have_same_copper(wiring: Wiring, these: [Fault], those: [Fault]) {
  require have_same_faults(these, those)
  claim identical(copper(wiring, these), copper(wiring, those))

  filter_same(
    leads_of(wiring),
    lead => not is_broken(lead, these),
    lead => not is_broken(lead, those),
  )
  filter_same(
    lines_of(wiring),
    line => is_at(these, line.name, :grounded_line),
    line => is_at(those, line.name, :grounded_line),
  )
}

proof fn pull_alike(
  wiring: Wiring,
  these: [Fault],
  those: [Fault],
  steps: [Link],
  a: Text,
  b: Text,
) {
  require identical(copper(wiring, these), copper(wiring, those))
  claim pulls_low(wiring, these, steps, a, b) == pulls_low(wiring, those, steps, a, b)

  if steps.last() is some(last) {
    others = steps[..steps.size - 1]
    pull_alike(wiring, these, those, others, a, b)
    pull_alike(wiring, these, those, others, a, last.from)
    pull_alike(wiring, these, those, others, last.to, b)
  }
}

proof fn have_same_steps(wiring: Wiring, these: [Fault], those: [Fault], held: [Int]) {
  require have_same_faults(these, those)
  claim identical(forward_steps(wiring, these, held), forward_steps(wiring, those, held))
  claim identical(backward_steps(wiring, these, held), backward_steps(wiring, those, held))

  switches = wiring.grid.switches
  filter_same(
    switches,
    switch => is_closed(switch, these, held),
    switch => is_closed(switch, those, held),
  )
  filter_same(
    switches,
    switch => is_closed(switch, these, held) and is_at(these, switch.name, :shorted_diode),
    switch => is_closed(switch, those, held) and is_at(those, switch.name, :shorted_diode),
  )
}

proof fn show_alike(wiring: Wiring, these: [Fault], those: [Fault], held: [Int]) {
  require have_same_faults(these, those)
  claim every switch in wiring.grid.switches {
    is_shown(wiring, these, held, switch) == is_shown(wiring, those, held, switch)
  }

  have_same_copper(wiring, these, those)
  have_same_steps(wiring, these, those, held)
  steps = forward_steps(wiring, these, held) + backward_steps(wiring, these, held)
  prove every column in wiring.grid.columns {
    every row in wiring.grid.rows {
      reads_low(wiring, these, held, column, row) == reads_low(wiring, those, held, column, row)
    }
  } by {
    pull_alike(wiring, these, those, steps, wiring.ground, row.point)
    pull_alike(wiring, these, those, steps, column.point, row.point)
  }
}

pub proof fn have_same_outcomes(
  wiring: Wiring,
  these: [Fault],
  those: [Fault],
  test: Test,
  reading: Reading,
) {
  require have_same_faults(these, those)
  claim is_outcome(wiring, these, test, reading) == is_outcome(wiring, those, test, reading)

  have_same_copper(wiring, these, those)
  if test is :hold(held) { show_alike(wiring, these, those, held) }
}
