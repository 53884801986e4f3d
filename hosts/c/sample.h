// The wiring of a small, made-up machine.
#ifndef SAMPLE_H
#define SAMPLE_H

#include "literals.h"

static const pinball_Wiring sample_wiring = {
  .ground = TEXT("ground"),
  .supplies = LIST(pinball_Text, TEXT("50V"), TEXT("12V")),
  .fuses = LIST(pinball_Link,
    LINK("F1", "50V", "F1 out"),
    LINK("F2", "12V", "F2 out")),
  .connectors = LIST(pinball_Connector,
    {TEXT("J1"), LIST(pinball_Link,
      LINK("J1-1", "F1 out", "sling coil power lug"),
      LINK("J1-2", "playfield braid", "ground"))}),
  .wires = LIST(pinball_Link,
    LINK("red, sling to bumper", "sling coil power lug", "bumper coil power lug")),
  .loads = LIST(pinball_Link,
    LINK("sling coil", "sling coil power lug", "playfield braid"),
    LINK("bumper coil", "bumper coil power lug", "playfield braid")),
};

#endif
