# Pinball Fault Finder

This library helps a C program find what's wrong with a pinball machine's wiring. You describe the
fuses, connectors, shared wires and switch grid, and note the tests that you've tried. It returns the
faults that could explain them, and the test that best divides those suspects for the effort.

## Build it

Run every command here from the project's top. This one proves and tests the library, which takes
a few minutes, and ends with `release: passed.` It writes the library to out/, along with pinball.h,
which documents each type and function.

    stet release pinball.stet --lib c -o out

## Find a fault

This small machine has two lamps on one fuse, and two switches on one row. Both circuits go through
the connector J1. Parts are in brackets, and the points between them aren't.

    6V --[F1]-- fused --[J1-1]-- A hot --[yellow]-- B hot
                                   |                  |
                                [lamp A]           [lamp B]
                                   |                  |
                                 ground             ground

    receiver 1 --[J1-2]-- outhole lug --[white]-- sling lug
                               |                      |
                          [11 outhole]            [21 sling]
                               |                      |
                            driver 1               driver 2

To describe it, give each part a name and the points at its two ends. Parts that name the same point
meet there, so the wiring may branch or loop. A shared wire is one link for each stretch. The library
follows the wires to find each switch's column and row. Save this as machine.h.

```c machine.h
#include "hosts/c/literals.h"

static const pinball_Wiring wiring = {
  .ground = TEXT("ground"),
  .supplies = LIST(pinball_Text, TEXT("6V")),
  .fuses = LIST(pinball_Link, LINK("F1", "6V", "fused")),
  .wires = LIST(pinball_Link, LINK("yellow", "A hot", "B hot"), LINK("white", "outhole lug", "sling lug")),
  .connectors = LIST(pinball_Connector, {TEXT("J1"), LIST(pinball_Link,
    LINK("J1-1", "fused", "A hot"), LINK("J1-2", "receiver 1", "outhole lug"))}),
  .loads = LIST(pinball_Link, LINK("lamp A", "A hot", "ground"), LINK("lamp B", "B hot", "ground")),
  .grid = {
    .columns = LIST(pinball_Line, {TEXT("column 1"), TEXT("driver 1")}, {TEXT("column 2"), TEXT("driver 2")}),
    .rows = LIST(pinball_Line, {TEXT("row 1"), TEXT("receiver 1")}),
    // The last field says whether the switch is closed at rest, as an opto is.
    .switches = LIST(pinball_Switch,
      {11, TEXT("outhole"), TEXT("driver 1"), TEXT("outhole lug"), false},
      {21, TEXT("sling"), TEXT("driver 2"), TEXT("sling lug"), false}),
  },
};

// How many seconds each kind of test takes you.
static const pinball_Efforts efforts = {
  .hold_one = 5, .hold_three = 20, .energize = 10, .power_at = 45, .continuity = 90, .diode = 120,
};
```

Say that you hold both switches, and the machine's switch test shows neither. This program, find.c,
asks what could cause that.

```c find.c
#include <stdio.h>
#include "machine.h"

// These are in the order of pinball_FaultKind.
static const char *kinds[] = {"blown", "broken", "unplugged", "bad pin", "dead", "stuck open",
                              "stuck closed", "shorted diode", "dead on the board", "shorted to ground"};

int main(void) {
  pinball_MachineOrWiringProblem made = pinball_Machine_new(&wiring);
  if (made.kind != pinball_MachineOrWiringProblem_ok) return 1;
  pinball_OfferList offers = pinball_Machine_usual_tests(&made.ok, &efforts);

  pinball_Observation notes[] = {{
    .test = {.kind = pinball_Test_hold, .hold = LIST(int64_t, 11, 21)},
    .reading = {.kind = pinball_Reading_shows},  // Its list of switches is empty.
  }};
  pinball_DiagnosisOrMistake result = pinball_Machine_diagnose(
      &made.ok, (pinball_ObservationSlice){notes, 1}, (pinball_OfferSlice){offers.data, offers.size});
  if (result.kind != pinball_DiagnosisOrMistake_ok) return 1;

  for (size_t i = 0; i < result.ok.suspects.size; i++) {
    pinball_Fault suspect = result.ok.suspects.data[i];
    printf("%.*s: %s\n", PRINTED(suspect.part), kinds[suspect.kind]);
  }
  if (result.ok.next.is_some) {
    // `print_test` in hosts/c/workshop.c words the other kinds of test.
    pinball_Test next = offers.data[result.ok.next.value].test;
    if (next.kind == pinball_Test_energize) printf("Next, see if %.*s works.\n", PRINTED(next.energize));
  }

  pinball_drop_Diagnosis(&result.ok);
  pinball_drop_OfferList(&offers);
  pinball_drop_Machine(&made.ok);
}
```

```console
$ cc -iquote out find.c out/libpinball.a -pthread -o out/find
$ out/find
J1: unplugged
J1-2: bad pin
row 1: dead on the board
Next, see if lamp A works.
```

Do that test, add it to the notes, and call `diagnose` again. Its `verdict` says how things stand.

| Verdict | Meaning |
|-|-|
| `keep_testing` | There's a test to do next. |
| `found` | Something is wrong, and just one suspect explains it. |
| `tied` | Several suspects explain it, and no offered test separates them. |
| `unexplained` | Something is wrong, and no suspect explains it. No part is blamed. |
| `unconfirmed` | Every result is normal, and no offered test separates the suspects that are left. |
| `nothing_wrong` | Every result is normal, and no suspect is left. |

Don't stop at `unconfirmed`, since a suspect that's left may be real. No test is suggested just to
tell it from a sound machine, but `symptoms` lists the offers that would. You can also call `faults`
to list every single fault, and `predict` or `predict_together` to see what a test would show under
one or several. The library keeps nothing between calls, so threads can share a machine.

A **fault** is a blown fuse, a broken wire, an unplugged connector, a bad pin, a dead lamp or coil,
a switch that's stuck open or closed, a shorted diode, or a column or row that's dead on the board
or shorted to ground.

A **test** is holding some switches and noting all that show as closed, energizing a lamp or a coil,
or using a meter to check for power, continuity or a diode that blocks. Holding a switch that's
closed at rest opens it. An **offer** is a test with its effort. You may change the usual offers,
drop some or add your own.

## Follow several faults through their repairs

`follow` takes a log of observations and repairs, and a limit of one to three faults. It finds the
smallest **explanations**, which are sets of faults that the machine could have begun with. Each suspect
is what one of those leaves after the repairs, which may be nothing. A repair removes all of a part's
faults. Repairing a connector mends its pins too, but repairing a pin doesn't plug in its connector.

A fault that the suspects all share is **ready to repair**, once some result is abnormal. An **open
complaint** is a test whose latest result is abnormal. When the only suspect is the empty one, the
verdict is `retest` while a complaint is open, and then `repaired`.

In this program, repair.c, lamp A is dead and the outhole is stuck closed.

```c repair.c
#include <stdio.h>
#include "machine.h"

// These are in the order of pinball_Verdict.
static const char *verdicts[] = {"keep_testing", "nothing_wrong", "unexplained", "unconfirmed",
                                 "found", "tied", "retest", "repaired"};

int main(void) {
  pinball_MachineOrWiringProblem made = pinball_Machine_new(&wiring);
  if (made.kind != pinball_MachineOrWiringProblem_ok) return 1;
  pinball_OfferList offers = pinball_Machine_usual_tests(&made.ok, &efforts);

  pinball_Test light_a = {pinball_Test_energize, .energize = TEXT("lamp A")};
  pinball_Test hold_nothing = {.kind = pinball_Test_hold};
  pinball_Entry log[] = {
    {pinball_Entry_observed, .observed = {light_a, {.kind = pinball_Reading_no}}},
    {pinball_Entry_observed, .observed = {hold_nothing, {pinball_Reading_shows, .shows = LIST(int64_t, 11)}}},
    {pinball_Entry_repaired, .repaired = TEXT("outhole")},
    {pinball_Entry_repaired, .repaired = TEXT("lamp A")},
    {pinball_Entry_observed, .observed = {light_a, {.kind = pinball_Reading_yes}}},
    {pinball_Entry_observed, .observed = {hold_nothing, {.kind = pinball_Reading_shows}}},
  };
  for (size_t size = 1; size <= 6; size++) {
    pinball_ProgressOrMistake result = pinball_Machine_follow(
        &made.ok, (pinball_EntrySlice){log, size}, (pinball_OfferSlice){offers.data, offers.size}, 3);
    if (result.kind != pinball_ProgressOrMistake_ok) return 1;

    printf("After entry %zu: %s\n", size, verdicts[result.ok.verdict]);
    pinball_FaultList ready = result.ok.ready_to_repair;
    for (size_t i = 0; i < ready.size; i++) printf("  Ready to repair: %.*s\n", PRINTED(ready.data[i].part));
    pinball_drop_Progress(&result.ok);
  }

  pinball_drop_OfferList(&offers);
  pinball_drop_Machine(&made.ok);
}
```

```console
$ cc -iquote out repair.c out/libpinball.a -pthread -o out/repair
$ out/repair
After entry 1: keep_testing
After entry 2: keep_testing
  Ready to repair: outhole
After entry 3: keep_testing
After entry 4: keep_testing
After entry 5: retest
After entry 6: repaired
```

## Try the workshop

hosts/c/workshop.c is a whole program to copy. It asks for one test after another on the machine in
hosts/c/sample.h. Here switch 22 has gone silent. Leave out both pipes to type the answers yourself.

```console
$ cc -iquote out hosts/c/workshop.c out/libpinball.a -pthread -o out/workshop
$ printf '21\nnone\nyes\nno\n' | out/workshop 22 | tail -n 6
2 suspects.
  J3-2: bad pin
  row 2: dead on the board
Power off. Is there continuity from J3-2 plug to receiver 2? (yes or no)
One fault explains these results:
  J3-2: bad pin
```

Type `undo` to take an answer back. With `--faults 1`, `2` or `3`, it follows that many faults, and
takes `repaired PART` at any question. Compile it with `-DHAS_OPTO=true` to make switch 31 an opto.

## Limits

- **Lamp grids, coil drivers and shorts between two lines aren't modeled.** Such a fault can pass for
  one that is. A short between two lines can pass for a switch stuck closed.
- **A short to ground beyond a break isn't modeled.** A line's short is taken to be where the line
  begins on the board, so one beyond a break can be `unexplained`.
- **A fault that comes and goes can get a sound part blamed,** since every fault is taken to be there
  from the first note until it's repaired.
- **Fewer faults can pass for more,** whatever your limit. Two dead lamps look like their fuse until a
  test tells them apart. So a sound part can be `found` or ready to repair, and a later result can
  take it off the list.
- **A repair is taken to hold, and to mend the whole part.** If a new fuse blows again, a sound part
  may be blamed. Redo such a repair, and take back the notes that follow it.
- **A `repaired` machine can still have a fault** that no noted test shows, so check it out again.
- **A ball can hold a switch.** Take the balls out, or list their switches as held, or a sound part
  may be blamed.
- **A meter can be fooled,** since it reads through lamps and coils, while power and continuity here
  mean a path with no load in it. The usual tests leave out any that could be fooled under one fault
  or none, so a search may end `tied`, as between a lamp and its return wire. For other meter tests,
  or with two faults, you may have to disconnect the loads.
- **A meter can beep through a transformer's winding,** so that a blown fuse seems sound. To allow for
  that, describe the winding as a load from its supply to ground.
- **A misspelled point is accepted if everything would still work,** as on one of two pins side by side.
- **Every fault is taken to be as likely as any other** when the next test is chosen.
- **Some failures abort the process,** unless the call is in `pinball_TRY`. Those are text that isn't
  UTF-8, an unknown `kind`, running out of memory, and a failed check of an index or a sum.
- **Large machines are slow.** Time and memory grow with the square of the machine's size, and
  switches that are closed at rest add to every reading.
- **A few symptoms on long strings of lamps are slow,** since they leave many suspects to try against
  each offer. If a string's return is broken partway, the order of its wires also affects the time.

## Times

These come from one run of slow/times.sh. Each machine has a full grid, and a lamp for each switch
unless strings are given. The usual tests are on offer, and `follow` has a limit of 3. A checkout
holds each switch and lights each lamp.

| Call | Grid | Time | Memory |
|-|-|-|-|
| `diagnose` with no notes | 8 by 8 | 8 ms | 2 MB |
| | 8 by 8, all closed at rest | 50 ms | 3 MB |
| | 32 by 32 | 2 s | 190 MB |
| | 32 by 32, with 32 closed at rest | 7 s | 190 MB |
| `follow` with no notes | 8 by 8 | 25 ms | 4 MB |
| | 32 by 32 | 46 s | 240 MB |
| `follow` after a checkout, for two sets of three faults | 32 by 32 | 0.2 and 3 s | 100 MB |
| `follow` after a checkout of three strings of 50 with broken returns, for nine orders of the wires | 8 by 8 | 0.02 to 0.4 s | 7 MB |
| `follow` with only the last lamp noted dead, on each of three strings of 21 | 8 by 8 | 9 s | 200 MB |

After checkouts of 8 by 8 machines with up to five random faults, the slowest of 500 calls of `follow`
took 0.1 s. It was 0.5 s with the lamps on a shared return, and 1.5 s with every switch closed at rest.

## What's proved

These hold for machines of any size, on every call that returns. The claims are in pinball.stet.

- A description is refused exactly when it has one of these slips: a blank name, two parts with one
  name, a part with both ends at one point, a connector with no pins, a supply wired to ground, a
  load or a grid that wouldn't work, a line wired to ground, a supply or another line, or a switch
  that isn't wired from a column to a row or shares its number or its place.
- Any other call is refused exactly when it names a switch, load, point, part or fault that the machine
  doesn't have, or has the wrong kind of reading for a test, a switch stuck both open and closed, or
  a limit other than 1, 2 or 3.
- `faults` lists each fault named above for every part, once, and nothing else.
- Each prediction is what following the current through your wiring gives. `symptoms` lists exactly
  the offers that a fault makes abnormal, in order.
- `diagnose` keeps a suspect exactly when it agrees with every observation, and lists each once, in
  the order of `faults`. The suspects of `follow` are exactly what the smallest explanations leave,
  once each. Its `fault_count` is the number of faults in such an explanation, or 0 if there's none
  or every result is normal.
- A suggested test separates two suspects, and there's one whenever any offer would. No offer
  separates more pairs for its effort. A tie goes to the one that separates more, and then the first.
- The verdicts, the open complaints and the faults that are ready to repair are exactly as described
  above. So no part is blamed while every result is normal, and `repaired` is never given while a
  test that failed hasn't passed since. The ready faults are in the order of `faults`, and none has
  been repaired already.
- No usual test can be fooled through the loads that you described, under one fault or none.

The proofs rest on the definitions in src/spec, where a wire conducts fully or not at all, and a sound
diode conducts one way. Those haven't been compared with a real machine. The proofs also take the
claims of Stet's own libraries as given.

## What's only tested

- A refusal reports a slip that's really there, with the right names and words.
- `usual_tests` lists the expected tests. They tell single faults from each other, and from a sound
  machine, whenever some test that can't be fooled does.
- `follow` lists its suspects and their faults in order, and no suspect has a fault twice.
- With no repairs, `follow` agrees with `diagnose`, unless that says `unexplained` and the limit is
  above 1.
- `follow` is quick after a checkout of an 8 by 8 machine, whichever fuse is listed first.
- The calls work from C, also on several threads, and the examples here print what's shown.
- The workshop finds each fault of its machine, passes a sound one, and reaches the end of a session
  with any pair of faults. Through random typos and repairs, it never loses the silent switch, warns
  of each repair that may not have held, and offers `undo` when nothing explains the results.

The tests also compare the library with slow, plain models on random machines and logs. To run every
check, use `stet prove --thorough`, and then `stet test --thorough --scripts`. NOTES.md has the finer
rules, and AGENTS.md says where things are.
