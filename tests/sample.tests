// The machine in hosts/c/sample.h, which has a map of its switches.

import /src/usual { Efforts }
import /src/wiring { Connector, Grid, Line, Switch, Wiring }
import ./bench { link }

pub const sample_efforts = Efforts {
  hold_one: 5,
  hold_three: 20,
  energize: 10,
  power_at: 45,
  continuity: 90,
  diode: 120,
}

pub fn sample() -> Wiring {
  Wiring {
    ground: "ground",
    supplies: ["50V", "12V"],
    fuses: [link("F1", "50V", "F1 out"), link("F2", "12V", "F2 out")],
    connectors: [
      Connector {
        name: "J1",
        pins: [
          link("J1-1", "F1 out", "sling coil power lug"),
          link("J1-2", "playfield braid", "ground"),
        ],
      },
      Connector {
        name: "J2",
        pins: [
          link("J2-1", "driver 1", "outhole column lug"),
          link("J2-2", "driver 2", "sling column lug"),
          link("J2-3", "driver 3", "left target column lug"),
        ],
      },
      Connector {
        name: "J3",
        pins: [link("J3-1", "receiver 1", "J3-1 plug"), link("J3-2", "receiver 2", "J3-2 plug")],
      },
    ],
    wires: [
      link("red, sling to bumper", "sling coil power lug", "bumper coil power lug"),
      link("green-brown, outhole to tilt", "outhole column lug", "tilt column lug"),
      link("green-red, sling to bumper", "sling column lug", "bumper column lug"),
      link("green-orange, target to target", "left target column lug", "right target column lug"),
      link("white-brown, J3 to outhole", "J3-1 plug", "outhole row lug"),
      link("white-brown, outhole to sling", "outhole row lug", "sling row lug"),
      link("white-brown, sling to left target", "sling row lug", "left target row lug"),
      link("white-red, J3 to tilt", "J3-2 plug", "tilt row lug"),
      link("white-red, tilt to bumper", "tilt row lug", "bumper row lug"),
      link("white-red, bumper to right target", "bumper row lug", "right target row lug"),
    ],
    loads: [
      link("sling coil", "sling coil power lug", "playfield braid"),
      link("bumper coil", "bumper coil power lug", "playfield braid"),
    ],
    grid: Grid {
      power: "F2 out",
      columns: [1, 2, 3].map(at => Line { name: "column {at}", point: "driver {at}" }),
      rows: [1, 2].map(at => Line { name: "row {at}", point: "receiver {at}" }),
      switches: [
        switch(11, "outhole"),
        switch(21, "sling"),
        switch(31, "left target"),
        switch(12, "tilt"),
        switch(22, "bumper"),
        switch(32, "right target"),
      ],
    },
  }
}

// The same machine, whose left target, 31, is closed at rest.
pub fn sample_with_opto() -> Wiring {
  var wiring = sample()
  wiring.grid.switches[2].is_closed_at_rest = true
  wiring
}

fn switch(number: Int, name: Str) -> Switch {
  Switch { number, name, column_side: "{name} column lug", row_side: "{name} row lug" }
}
