// The wiring of a small, made-up machine, with two coils and these switches:
//
//            column 1       column 2      column 3
//   row 1    11 outhole     21 sling      31 left target
//   row 2    12 tilt        22 bumper     32 right target
#ifndef SAMPLE_H
#define SAMPLE_H

#include "literals.h"

// Compile with -DHAS_OPTO=true to make the left target an opto, which is closed at rest.
#ifndef HAS_OPTO
#define HAS_OPTO false
#endif

#define SWITCH(number, name, is_closed_at_rest) \
  {number, TEXT(name), TEXT(name " column lug"), TEXT(name " row lug"), is_closed_at_rest}

static const pinball_Wiring sample_wiring = {
  .ground = TEXT("ground"),
  .supplies = LIST(pinball_Text, TEXT("50V"), TEXT("12V")),
  .fuses = LIST(pinball_Link,
    LINK("F1", "50V", "F1 out"),
    LINK("F2", "12V", "F2 out")),
  .connectors = LIST(pinball_Connector,
    {TEXT("J1"), LIST(pinball_Link,
      LINK("J1-1", "F1 out", "sling coil power lug"),
      LINK("J1-2", "playfield braid", "ground"))},
    {TEXT("J2"), LIST(pinball_Link,
      LINK("J2-1", "driver 1", "outhole column lug"),
      LINK("J2-2", "driver 2", "sling column lug"),
      LINK("J2-3", "driver 3", "left target column lug"))},
    {TEXT("J3"), LIST(pinball_Link,
      LINK("J3-1", "receiver 1", "J3-1 plug"),
      LINK("J3-2", "receiver 2", "J3-2 plug"))}),
  .wires = LIST(pinball_Link,
    LINK("red, sling to bumper", "sling coil power lug", "bumper coil power lug"),
    LINK("green-brown, outhole to tilt", "outhole column lug", "tilt column lug"),
    LINK("green-red, sling to bumper", "sling column lug", "bumper column lug"),
    LINK("green-orange, target to target", "left target column lug", "right target column lug"),
    LINK("white-brown, J3 to outhole", "J3-1 plug", "outhole row lug"),
    LINK("white-brown, outhole to sling", "outhole row lug", "sling row lug"),
    LINK("white-brown, sling to left target", "sling row lug", "left target row lug"),
    LINK("white-red, J3 to tilt", "J3-2 plug", "tilt row lug"),
    LINK("white-red, tilt to bumper", "tilt row lug", "bumper row lug"),
    LINK("white-red, bumper to right target", "bumper row lug", "right target row lug")),
  .loads = LIST(pinball_Link,
    LINK("sling coil", "sling coil power lug", "playfield braid"),
    LINK("bumper coil", "bumper coil power lug", "playfield braid")),
  .grid = {
    .power = {true, TEXT("F2 out")},
    .columns = LIST(pinball_Line,
      {TEXT("column 1"), TEXT("driver 1")},
      {TEXT("column 2"), TEXT("driver 2")},
      {TEXT("column 3"), TEXT("driver 3")}),
    .rows = LIST(pinball_Line,
      {TEXT("row 1"), TEXT("receiver 1")},
      {TEXT("row 2"), TEXT("receiver 2")}),
    .switches = LIST(pinball_Switch,
      SWITCH(11, "outhole", false), SWITCH(21, "sling", false), SWITCH(31, "left target", HAS_OPTO),
      SWITCH(12, "tilt", false), SWITCH(22, "bumper", false), SWITCH(32, "right target", false)),
  },
};

// In seconds.
static const pinball_Efforts sample_efforts = {
  .hold_one = 5, .hold_three = 20, .energize = 10, .power_at = 45, .continuity = 90, .diode = 120,
};

#endif
