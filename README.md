# Pinball Fault Finder

A library for C programs. Describe a pinball machine's fuses, connectors, shared wires and switch
grid, and it works out what each single fault would do. Give it the tests tried so far, and it
returns the remaining suspects and the test that best divides them for the effort.

## Try it

    stet release pinball.stet --lib c -o out
    cc -O2 -iquote out hosts/c/workshop.c out/pinball_rt.c out/libpinball.a -pthread -o out/workshop
    out/workshop 22

That starts a search of the machine in hosts/c/sample.h, whose switch 22 has gone silent. Answer
`21`, `none`, `yes` and `no`, and it finds a bad pin in J3. `undo` takes an answer back.

## Call it

```c
#include <stdio.h>
#include "hosts/c/sample.h"

int main(void) {
  pinball_MachineOrWiringProblem made = pinball_Machine_new(&sample_wiring);
  if (made.kind != pinball_MachineOrWiringProblem_ok) return 1;
  pinball_OfferList offers = pinball_Machine_usual_tests(&made.ok, &sample_efforts);

  // With 11, 12, 22 and 32 held, only 11 shows. All of row 2 is silent.
  pinball_Observation notes[] = {{
    .test = {.kind = pinball_Test_hold, .hold = LIST(int64_t, 11, 12, 22, 32)},
    .reading = {.kind = pinball_Reading_shows, .shows = LIST(int64_t, 11)},
  }};
  pinball_DiagnosisOrMistake result = pinball_Machine_diagnose(
      &made.ok, (pinball_ObservationSlice){notes, 1}, (pinball_OfferSlice){offers.data, offers.size});
  if (result.kind != pinball_DiagnosisOrMistake_ok) return 1;

  for (size_t i = 0; i < result.ok.suspects.size; i++) {
    printf("%.*s\n", PRINTED(result.ok.suspects.data[i].part));
  }
  if (result.ok.next.is_some) printf("Next, do offer %d.\n", (int)result.ok.next.value);

  pinball_drop_Diagnosis(&result.ok);
  pinball_drop_OfferList(&offers);
  pinball_drop_Machine(&made.ok);
}
```

out/pinball.h documents each type and function. Your program keeps the notes, and the library keeps
nothing between calls, so threads can share a machine.

| `pinball_Machine_…` | What it does |
|-|-|
| `new` | Checks the wiring, and compiles each fault's signature |
| `faults` | Lists every single fault |
| `usual_tests` | Lists tests to offer. You may change their efforts, drop some or add your own |
| `diagnose` | Returns the suspects, the position of the offer to do next, and a verdict |
| `predict` | Says what a test would show under one fault, or in a sound machine |
| `symptoms` | Lists the offers that reveal a fault, to confirm a last suspect or check a repair |

**Wiring** is parts between named points. It may branch or loop. Give a shared wire as one link for
each stretch, and the library follows the wires to find each switch's column and row.

**Faults** are a blown fuse, a broken wire, an unplugged connector, a bad pin, a dead lamp or coil,
a switch that's stuck open or closed, a shorted diode, and a column or row that's dead on the board
or shorted to ground. Lamp grids, coil drivers and shorts between two lines aren't modeled.

**Tests** are holding any set of switches and noting all that the screen shows, energizing a load,
and using a meter to check for power, continuity or a diode that blocks.

| Verdict | Meaning |
|-|-|
| `keep_testing` | There's a test to do next |
| `found` | Something is wrong, and just one single fault explains it |
| `tied` | Several do, and no offered test separates them |
| `unexplained` | Something is wrong, and no single fault explains it. No part is blamed |
| `unconfirmed` | Every result is normal, and no offered test separates the suspects that are left |
| `nothing_wrong` | Every result is normal, and no suspect is left |

An 8 by 8 grid with 64 lamps has about 500 faults, and a suggestion takes about 20 ms. Time and
memory grow with the square of the machine's size: 32 by 32 takes about 5 s and 200 MB.

## What's proved

For every call of `diagnose` that returns, taking what a fault would do to be what `predict` says:

- A fault is a suspect exactly when it agrees with every observation.
- A suggested test separates two remaining suspects, so whatever it shows rules one out. There's a
  suggestion whenever any offer would separate two.
- No offer separates more pairs of suspects for its effort than the suggested one.
- The verdict is `unexplained` exactly when a result is abnormal and there's no suspect. It's never
  `found` or `tied` while every result is normal, nor `found` while a second fault fits.
- The call is refused exactly when a test or a reading names a switch, a load or a point that the
  compiled machine doesn't have, or a reading is the wrong kind for its test.

## What's only tested

- That `predict` is right about the electricity. It's compared with a plain model that follows the
  current, on random machines. It hasn't been compared with a real machine.
- The list of faults, the checks on a description, `symptoms`, and how ties between tests are broken.
- That the usual tests separate any two faults that some test can.
- The C programs in hosts/c, which test/hosts.sh builds and runs.

Indexes and sums are checked at run time. If one of those checks fails, memory runs out, or C passes
text that isn't UTF-8 or an unknown `kind`, the process aborts, unless the call is in `pinball_TRY`.
