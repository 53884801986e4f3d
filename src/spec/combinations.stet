// Which faults can go together. Only claims use this.

import /src/faults { Fault }
import /src/wiring { Wiring }
import ./copper { is_at }
import ./parts { faults_of, parts_of }

// Whether the machine can have each of these faults, and no switch is stuck both open and closed.
pub spec fn is_combination(wiring: Wiring, causes: [Fault]) -> Bool {
  every cause in causes {
    faults_of(parts_of(wiring)).has(cause)
      and not (cause.kind == :stuck_open and is_at(causes, cause.part, :stuck_closed))
  }
}

pub spec fn have_same_faults(these: [Fault], those: [Fault]) -> Bool {
  (every fault in these { those.has(fault) }) and (every fault in those { these.has(fault) })
}
