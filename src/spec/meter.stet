// What a real meter does, which takes a lamp or a coil for a wire. Only claims use this.

import /src/faults { Fault }
import /src/readings { Test }
import /src/wiring { Link, Wiring }
import ./copper { listed, copper, is_at, is_path, is_wired }
import ./parts { faults_of, parts_of }

pub spec fn working(loads: [Link], fault: Fault?) -> [Link] {
  loads.filter(load => not is_at(listed(fault), load.name, :dead_load))
}

pub spec fn beeps(wiring: Wiring, fault: Fault?, a: Text, b: Text) -> Bool {
  is_path(copper(wiring, listed(fault)) + working(wiring.loads, fault), a, b)
}

pub spec fn is_fooled(wiring: Wiring, fault: Fault?, a: Text, b: Text) -> Bool {
  beeps(wiring, fault, a, b) != is_wired(wiring, listed(fault), a, b)
}

// Whether the loads would change a test's answer, in a sound machine or under any single fault.
pub spec fn can_be_fooled(wiring: Wiring, test: Test) -> Bool {
  test is :continuity(a, b)
    and (is_fooled(wiring, none, a, b)
      or any fault in faults_of(parts_of(wiring)) { is_fooled(wiring, fault, a, b) })
}
