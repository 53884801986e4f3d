// Small machines that the tests share.

import /src/faults { Fault, FaultKind }
import /src/readings { Observation, Reading, Test }
import /src/usual { Efforts }
import /src/wiring { Connector, Grid, Line, Link, Switch, Wiring }

pub type Digit = Int where 1 <= it <= 9

pub const efforts = Efforts {
  hold_one: 1,
  hold_three: 2,
  energize: 3,
  power_at: 4,
  continuity: 5,
  diode: 6,
}

pub fn link(name: Str, from: Str, to: Str) -> Link { Link { name, from, to } }

pub fn fault(part: Str, kind: FaultKind) -> Fault { Fault { part, kind } }

pub fn saw(test: Test, reading: Reading) -> Observation { Observation { test, reading } }

// Two coils share a fuse and a power wire, and return to ground through two pins side by side.
pub fn coils() -> Wiring {
  Wiring {
    ground: "ground",
    supplies: ["50V"],
    fuses: [link("F1", "50V", "fused")],
    wires: [link("red", "sling lug", "bumper lug")],
    connectors: [
      Connector {
        name: "J1",
        pins: [
          link("J1-1", "fused", "sling lug"),
          link("J1-2", "braid", "ground"),
          link("J1-3", "braid", "ground"),
        ],
      },
    ],
    loads: [link("sling", "sling lug", "braid"), link("bumper", "braid", "bumper lug")],
  }
}

pub fn one_lamp() -> Wiring {
  Wiring {
    ground: "ground",
    supplies: ["6V"],
    fuses: [link("F1", "6V", "socket")],
    loads: [link("lamp", "socket", "ground")],
  }
}

// With "feed" or "return" broken, a meter still finds a way around it, through both lamps.
pub fn two_lamps() -> Wiring {
  Wiring {
    ground: "ground",
    supplies: ["6V"],
    fuses: [link("F1", "6V", "A hot")],
    wires: [link("feed", "A hot", "B hot"), link("return", "B cold", "ground")],
    loads: [link("lamp A", "A hot", "ground"), link("lamp B", "B hot", "B cold")],
  }
}

// With J1 unplugged, a voltmeter still finds power at "A hot", through both lamps.
pub fn shared_plug() -> Wiring {
  pins: List<Link> = [link("J1-1", "6V", "A hot"), link("J1-2", "cold", "ground")]
  Wiring {
    ground: "ground",
    supplies: ["6V"],
    connectors: [Connector { name: "J1", pins }],
    loads: [link("lamp A", "A hot", "cold"), link("lamp B", "6V", "cold")],
  }
}

// The same, with the return pin in a connector of its own, J2.
pub fn separate_plugs() -> Wiring {
  var wiring = shared_plug()
  pins = wiring.connectors[0].pins.split_off(1)
  wiring.connectors.push(Connector { name: "J2", pins })
  wiring
}

// The coils, and a grid whose switch 23 is in column 2 and row 3. Each line goes through a pin of
// J2 or J3, and then from switch to switch. The wire "row to 23" is the stretch just before 23.
pub fn with_grid(columns: Digit, rows: Digit) -> Wiring {
  var wiring = coils(), column_pins = List<Link>(), row_pins = List<Link>()
  wiring.supplies.push("12V")
  wiring.fuses.push(link("F2", "12V", "board power"))
  wiring.grid = Grid { power: "board power" }

  for column in 1..=columns {
    wiring.grid.columns.push(Line { name: "column {column}", point: "driver {column}" })
    column_pins.push(link("J2-{column}", "driver {column}", "c{column}0"))
  }

  for row in 1..=rows {
    wiring.grid.rows.push(Line { name: "row {row}", point: "receiver {row}" })
    row_pins.push(link("J3-{row}", "receiver {row}", "r0{row}"))
  }

  for column in 1..=columns {
    for row in 1..=rows {
      number = 10 * column + row
      (column_side, row_side) = ("c{number}", "r{number}")
      wiring.wires.push(link("column to {number}", "c{column}{row - 1}", column_side))
      wiring.wires.push(link("row to {number}", "r{column - 1}{row}", row_side))
      wiring.grid.switches.push(Switch { number, name: "switch {number}", column_side, row_side })
    }
  }

  wiring.connectors.push(Connector { name: "J2", pins: column_pins })
  wiring.connectors.push(Connector { name: "J3", pins: row_pins })
  wiring
}
