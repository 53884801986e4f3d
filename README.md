# Pinball Fault Finder

A library for C programs. Describe a pinball machine's fuses, connectors, shared wires and switch
grid, and it works out what each single fault would do. Give it the tests tried so far, and it
returns the remaining suspects and the test that best divides them for the effort.

## Try it

    stet release pinball.stet --lib c -o out
    cc -O2 -iquote out hosts/c/workshop.c out/pinball_rt.c out/libpinball.a -pthread -o out/workshop
    out/workshop 22

That starts a search of the machine in hosts/c/sample.h, whose switch 22 has gone silent. Answer
`21`, `none`, `yes` and `no`, and it finds a bad pin in J3. `undo` takes an answer back.

Compile it with `-DHAS_OPTO=true` to make switch 31 closed at rest. The questions then say what
holding it means. Given a silent switch, the workshop first asks what does show while that's held.

## Call it

```c
#include <stdio.h>
#include "hosts/c/sample.h"

int main(void) {
  pinball_MachineOrWiringProblem made = pinball_Machine_new(&sample_wiring);
  if (made.kind != pinball_MachineOrWiringProblem_ok) return 1;
  pinball_OfferList offers = pinball_Machine_usual_tests(&made.ok, &sample_efforts);

  // With 11, 12, 22 and 32 held, only 11 shows. All of row 2 is silent.
  pinball_Observation notes[] = {{
    .test = {.kind = pinball_Test_hold, .hold = LIST(int64_t, 11, 12, 22, 32)},
    .reading = {.kind = pinball_Reading_shows, .shows = LIST(int64_t, 11)},
  }};
  pinball_DiagnosisOrMistake result = pinball_Machine_diagnose(
      &made.ok, (pinball_ObservationSlice){notes, 1}, (pinball_OfferSlice){offers.data, offers.size});
  if (result.kind != pinball_DiagnosisOrMistake_ok) return 1;

  for (size_t i = 0; i < result.ok.suspects.size; i++) {
    printf("%.*s\n", PRINTED(result.ok.suspects.data[i].part));
  }
  if (result.ok.next.is_some) printf("Next, do offer %d.\n", (int)result.ok.next.value);

  pinball_drop_Diagnosis(&result.ok);
  pinball_drop_OfferList(&offers);
  pinball_drop_Machine(&made.ok);
}
```

out/pinball.h documents each type and function. Your program keeps the notes, and the library keeps
nothing between calls, so threads can share a machine.

| `pinball_Machine_…` | What it does |
|-|-|
| `new` | Checks the wiring, and compiles each fault's signature |
| `faults` | Lists every single fault |
| `usual_tests` | Lists tests to offer. You may change their efforts, drop some or add your own |
| `diagnose` | Returns the suspects, the position of the offer to do next, and a verdict |
| `predict` | Says what a test would show under one fault, or in a sound machine |
| `symptoms` | Lists the offers that reveal a fault, to confirm a last suspect or check a repair |

**Wiring** is parts between named points. It may branch or loop. Give a shared wire as one link for
each stretch, and the library follows the wires to find each switch's column and row. Set
`is_closed_at_rest` on each switch that conducts until it's operated, such as an opto. Points
aren't declared, so a misspelled one passes if everything would still work, as on one of two pins
side by side. Names have to be UTF-8, and other text is the caller's mistake.

**Faults** are a blown fuse, a broken wire, an unplugged connector, a bad pin, a dead lamp or coil,
a switch that's stuck open or closed, a shorted diode, and a column or row that's dead on the board
or shorted to ground. Lamp grids, coil drivers and shorts between two lines aren't modeled. Stuck
open and stuck closed are about the contact, whatever its state at rest. A fault of another kind can
pass for one of these until a test tells them apart.

**Tests** are holding any set of switches and noting all that the screen shows, energizing a load,
and using a meter to check for power, continuity or a diode that blocks. A switch that a ball
operates counts as held, so tell the restorer to take the balls out, or a sound part may be blamed.

To hold a switch is to operate it. An ordinary one closes, and one that's closed at rest opens. A
reading is all that the screen shows as closed, held or not. A usual test for a ghost has three
corners of a rectangle closed and the fourth open. It holds whichever of the four that takes, at the
effort `hold_three`.

Continuity means a path with no load in it, but a meter beeps through lamps and coils too. A test
*can be fooled* if counting every working load as a wire would change its answer, in a sound machine
or under any single fault. `usual_tests` leaves those out, so a search may end as `tied`, as between
a lamp and its return wire. You may still offer or note any continuity test, but for one that isn't
among the usual tests, the loads may have to be disconnected.

The best test is the one that separates the most pairs of suspects for its effort, with every fault
taken to be as likely as any other.

| Verdict | Meaning |
|-|-|
| `keep_testing` | There's a test to do next |
| `found` | Something is wrong, and just one single fault explains it |
| `tied` | Several do, and no offered test separates them |
| `unexplained` | Something is wrong, and no single fault explains it. No part is blamed |
| `unconfirmed` | Every result is normal, and no offered test separates the suspects that are left |
| `nothing_wrong` | Every result is normal, and no suspect is left |

`found` takes it that just one thing is wrong. Two faults at once can pass for a third.

"Nothing is wrong" isn't a suspect, so no test is suggested just to tell a last suspect from a sound
machine. Don't stop at `unconfirmed`, since the suspect that's left may be real. Do one of its
`symptoms`, if it has any, and call `diagnose` again. See `next_offer` in hosts/c/workshop.c.

An 8 by 8 grid with 64 lamps has about 500 faults, and a suggestion takes about 20 ms. Time and
memory grow with the square of the machine's size: 32 by 32 takes about 5 s and 200 MB. Switches
that are closed at rest add to every reading. A suggestion takes about 60 ms if all of the 8 by 8
are, and 10 s if 32 of the 32 by 32 are.

## What's proved

These hold for machines of any size, on every call that returns. The claims are in pinball.stet.

**Descriptions**

- `new` refuses a description exactly when it has one of these slips: a blank name, two parts with
  one name, a part with both ends at one point, a connector with no pins, a supply wired to ground,
  a load or a grid that wouldn't work, a line wired to ground, a supply or another line, or a switch
  that isn't wired from a column to a row or shares its number or its place.
- `faults` lists every fault named above for every described part, once each, and nothing else.
- `predict` gives what following the current through the described wiring gives, for every test,
  under each fault and in a sound machine. So a sound machine is expected to show each ordinary
  switch just while it's held, and each one that's closed at rest just while it isn't.

**Searches**

- No usual test can be fooled by a meter that beeps through loads.
- A fault is a suspect exactly when it agrees with every observation, so true observations never
  clear the real fault. Suspects are listed once each, in the order of `faults`.
- A suggested test separates two remaining suspects, so whatever it shows rules one out. There's a
  suggestion whenever any offer would separate two.
- No offer separates more pairs of suspects for its effort than the suggested one. Of those that are
  as good, it's the one that separates the most pairs, and then the first.
- Each verdict is given exactly when the table above says. So no part is blamed while every result
  is normal, and a machine with an abnormal result is never `unconfirmed` or `nothing_wrong`.
- True observations of a sound machine never have a part blamed, whichever of its switches are
  closed at rest.
- `symptoms` lists exactly the offers that show something abnormal under the fault, in order.
- `diagnose`, `predict` and `symptoms` refuse a call exactly when it names a switch, a load, a point
  or a fault that the description doesn't have, or a reading is the wrong kind for its test.

**Where the proofs stop.** What counts as a slip, which faults a part can have, how current flows
and what fools a meter are defined in src/spec, apart from the code. There, a wire conducts fully or
not at all, a diode conducts one way, and one thing is wrong at a time. Those definitions haven't
been compared with a real machine. Nor can a proof tell that a description with no slip is that of
your machine: a misspelled point is accepted if everything would still work. The proofs take the
claims of Stet's own libraries as given, and don't show that a call returns.

## What's only tested

- Which slip or mistake a refusal reports, the names in it, and the words of its message.
- Which tests `usual_tests` lists, and that they tell faults from each other and from a sound
  machine whenever some test that can't be fooled does.
- Calls from C, also on several threads, and the programs in hosts/c. test/hosts.sh runs those,
  and checks that the workshop finds each fault of its machine, and passes a sound one, with and
  without the opto.

The tests also compare predictions, faults and refusals with plain models of their own, on random
machines. For predictions, those have grids of up to 12 by 12.

Indexes and sums are checked at run time. If one of those checks fails, memory runs out, or C passes
text that isn't UTF-8 or an unknown `kind`, the process aborts, unless the call is in `pinball_TRY`.
