// What each test would show, by following the wires of a description. Only claims use this.

import /src/faults { Fault }
import /src/readings { Reading, Test, agree }
import /src/wiring { Wiring }
import ./checks { has_no_slip }
import ./copper { is_at, is_fed, is_live, is_wired }
import ./parts { parts_of }
import ./scan { are_shown }

// Whether this is what the test shows in a machine with these faults, or with none in a sound one.
pub spec fn is_outcome(wiring: Wiring, causes: [Fault], test: Test, reading: Reading) -> Bool {
  match test {
    :hold(held) => reading is :shows(numbers) and are_shown(wiring, causes, held, numbers)
    :energize(name) => any load in wiring.loads {
      load.name == name
        and says(reading, is_fed(wiring, causes, load) and not is_at(causes, name, :dead_load))
    }
    :power_at(point) => says(reading, is_live(wiring, causes, point))
    :continuity(a, b) => says(reading, is_wired(wiring, causes, a, b))
    :diode(number) => any switch in wiring.grid.switches {
      switch.number == number and says(reading, not is_at(causes, switch.name, :shorted_diode))
    }
  }
}

spec fn says(reading: Reading, is_yes: Bool) -> Bool {
  if is_yes { reading is :yes } else { reading is :no }
}

// The definition leaves nothing open: it allows one reading, apart from the order of its switches.
pub proof fn has_one_outcome(wiring: Wiring, causes: [Fault], test: Test, a: Reading, b: Reading) {
  require has_no_slip(wiring), is_outcome(wiring, causes, test, a)
  claim is_outcome(wiring, causes, test, b) == agree(a, b)

  (parts, loads, grid) = (parts_of(wiring), wiring.loads, wiring.grid)
  start = parts.size - grid.switches.size - grid.rows.size - grid.columns.size - loads.size
  prove every i in 0..loads.size { parts[start + i].name == loads[i].name }
}
