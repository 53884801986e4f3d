// What a real meter does, which takes a lamp or a coil for a wire. Only claims use this.

import /src/faults { Fault }
import /src/readings { Test }
import /src/wiring { Link, Wiring }
import ./copper { listed, copper, is_at, is_live, is_path, is_wired }
import ./parts { faults_of, parts_of }

pub spec fn working(loads: [Link], fault: Fault?) -> [Link] {
  loads.filter(load => not is_at(listed(fault), load.name, :dead_load))
}

pub spec fn beeps(wiring: Wiring, fault: Fault?, a: Text, b: Text) -> Bool {
  is_path(copper(wiring, listed(fault)) + working(wiring.loads, fault), a, b)
}

// The working loads that have neither end wired to ground.
pub spec fn floating(wiring: Wiring, loads: [Link], fault: Fault?) -> [Link] {
  working(loads, fault).filter(load => {
    not is_wired(wiring, listed(fault), load.from, wiring.ground)
      and not is_wired(wiring, listed(fault), load.to, wiring.ground)
  })
}

// Whether a path from a supply gets here without touching a point that's wired to ground. No supply
// is wired to ground, so a path could only reach such a point through a load that isn't floating.
pub spec fn reads_live(wiring: Wiring, fault: Fault?, point: Text) -> Bool {
  links = copper(wiring, listed(fault)) + floating(wiring, wiring.loads, fault)
  any supply in wiring.supplies { is_path(links, supply, point) }
}

pub spec fn is_fooled(wiring: Wiring, fault: Fault?, test: Test) -> Bool {
  match test {
    :continuity(a, b) => beeps(wiring, fault, a, b) != is_wired(wiring, listed(fault), a, b)
    :power_at(point) => reads_live(wiring, fault, point) != is_live(wiring, listed(fault), point)
    :hold(_) | :energize(_) | :diode(_) => false
  }
}

// Whether the loads would change a test's answer, in a sound machine or under any single fault.
pub spec fn can_be_fooled(wiring: Wiring, test: Test) -> Bool {
  is_fooled(wiring, none, test)
    or any fault in faults_of(parts_of(wiring)) { is_fooled(wiring, fault, test) }
}
