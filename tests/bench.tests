// A small machine that the tests share.

import /src/faults { Fault, FaultKind }
import /src/wiring { Connector, Link, Wiring }

pub fn link(name: Str, from: Str, to: Str) -> Link { Link { name, from, to } }

pub fn fault(part: Str, kind: FaultKind) -> Fault { Fault { part, kind } }

// Two coils share a fuse and a power wire, and return to ground through two pins side by side.
pub fn coils() -> Wiring {
  Wiring {
    ground: "ground",
    supplies: ["50V"],
    fuses: [link("F1", "50V", "fused")],
    wires: [link("red", "sling lug", "bumper lug")],
    connectors: [
      Connector {
        name: "J1",
        pins: [
          link("J1-1", "fused", "sling lug"),
          link("J1-2", "braid", "ground"),
          link("J1-3", "braid", "ground"),
        ],
      },
    ],
    loads: [link("sling", "sling lug", "braid"), link("bumper", "braid", "bumper lug")],
  }
}
