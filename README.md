# Pinball Fault Finder

A library for C programs. Describe a pinball machine's fuses, connectors, shared wires and switch
grid, and it works out what each single fault would do. Give it the tests tried so far, and it
returns the remaining suspects and the test that best divides them for the effort. A second search
allows up to three faults at once, and follows them through their repairs.

## Try it

    stet release pinball.stet --lib c -o out
    cc -O2 -iquote out hosts/c/workshop.c out/pinball_rt.c out/libpinball.a -pthread -o out/workshop
    out/workshop 22

That starts a search of the machine in hosts/c/sample.h, whose switch 22 has gone silent. Answer
`21`, `none`, `yes` and `no`, and it finds a bad pin in J3. `undo` takes an answer back. Whenever the
workshop has no reading for the silent switch, as after a typo or `undo`, it asks for that first.
If nothing explains your answers, it asks whether one was wrong, so that you can undo it.

Compile it with `-DHAS_OPTO=true` to make switch 31 closed at rest. The questions then say what
holding it means. Given a silent switch, the workshop first asks what does show while that's held.

With `--faults 1`, `2` or `3` it follows that many faults. It lists each suspect's faults on one
line, joined by `+`. It takes `repaired PART` or `undo` at any question, and waits for one once it
has found what's wrong, or can't narrow it down further. Then it retests what failed. Any faults that
are ready to repair are listed before each question, unless it has just listed them as found. It
also warns of each repair that may not have held, while a test that failed after it is still failing.

    out/workshop --faults 2 22

Answer `11`, and the outhole stuck closed is ready to repair, though eight suspects are left. Go on
with `11 32`, `11 21` and `yes`, and it finds the bumper stuck open too. Type `repaired outhole` and
`repaired bumper`, and pass the retests with `22`, `32` and `21`.

## Call it

```c
#include <stdio.h>
#include "hosts/c/sample.h"

int main(void) {
  pinball_MachineOrWiringProblem made = pinball_Machine_new(&sample_wiring);
  if (made.kind != pinball_MachineOrWiringProblem_ok) return 1;
  pinball_OfferList offers = pinball_Machine_usual_tests(&made.ok, &sample_efforts);

  // With 11, 12, 22 and 32 held, only 11 shows. All of row 2 is silent.
  pinball_Observation notes[] = {{
    .test = {.kind = pinball_Test_hold, .hold = LIST(int64_t, 11, 12, 22, 32)},
    .reading = {.kind = pinball_Reading_shows, .shows = LIST(int64_t, 11)},
  }};
  pinball_DiagnosisOrMistake result = pinball_Machine_diagnose(
      &made.ok, (pinball_ObservationSlice){notes, 1}, (pinball_OfferSlice){offers.data, offers.size});
  if (result.kind != pinball_DiagnosisOrMistake_ok) return 1;

  for (size_t i = 0; i < result.ok.suspects.size; i++) {
    printf("%.*s\n", PRINTED(result.ok.suspects.data[i].part));
  }
  if (result.ok.next.is_some) printf("Next, do offer %d.\n", (int)result.ok.next.value);

  pinball_drop_Diagnosis(&result.ok);
  pinball_drop_OfferList(&offers);
  pinball_drop_Machine(&made.ok);
}
```

out/pinball.h documents each type and function. Your program keeps the notes, and the library keeps
nothing between calls, so threads can share a machine.

| `pinball_Machine_…` | What it does |
|-|-|
| `new` | Checks the wiring, and compiles each fault's signature |
| `faults` | Lists every single fault |
| `usual_tests` | Lists tests to offer. You may change their efforts, drop some or add your own |
| `diagnose` | Returns the suspects, the position of the offer to do next, and a verdict |
| `predict` | Says what a test would show under one fault, or in a sound machine |
| `symptoms` | Lists the offers that reveal a fault, to confirm a last suspect or check a repair |
| `follow` | Like `diagnose`, for a log with repairs, and up to three faults. It also lists those that are ready to repair |
| `predict_together` | Says what a test would show under any combination of faults |

**Wiring** is parts between named points. It may branch or loop. Give a shared wire as one link for
each stretch, and the library follows the wires to find each switch's column and row. Set
`is_closed_at_rest` on each switch that conducts until it's operated, such as an opto. Points
aren't declared, so a misspelled one passes if everything would still work, as on one of two pins
side by side. Names have to be UTF-8, and other text is the caller's mistake.

**Faults** are a blown fuse, a broken wire, an unplugged connector, a bad pin, a dead lamp or coil,
a switch that's stuck open or closed, a shorted diode, and a column or row that's dead on the board
or shorted to ground. Lamp grids, coil drivers and shorts between two lines aren't modeled. Stuck
open and stuck closed are about the contact, whatever its state at rest. A fault of another kind can
pass for one of these until a test tells them apart.

**Tests** are holding any set of switches and noting all that the screen shows, energizing a load,
and using a meter to check for power, continuity or a diode that blocks. A switch that a ball
operates counts as held, so tell the restorer to take the balls out, or a sound part may be blamed.

To hold a switch is to operate it. An ordinary one closes, and one that's closed at rest opens. A
reading is all that the screen shows as closed, held or not. A usual test for a ghost has three
corners of a rectangle closed and the fourth open. It holds whichever of the four that takes, at the
effort `hold_three`.

Continuity and power both mean a path with no load in it, but a meter reads through lamps and coils
too. A test for continuity *can be fooled* if counting every working load as a wire would change its
answer, in a sound machine or under any single fault. A test for power can be fooled if, under some
single fault, its point isn't wired to a supply, but a path from a supply reaches it through working
loads without touching any point that's then wired to ground.

`usual_tests` leaves those out, so a search may end as `tied`, as between a lamp and its return wire,
or a connector and its return pin. You may still offer or note any test for continuity or power, but
for one that isn't among the usual tests, the loads may have to be disconnected.

The best test is the one that separates the most pairs of suspects for its effort, with every fault
taken to be as likely as any other.

| Verdict | Meaning |
|-|-|
| `keep_testing` | There's a test to do next |
| `found` | Something is wrong, and just one single fault explains it |
| `tied` | Several do, and no offered test separates them |
| `unexplained` | Something is wrong, and no single fault explains it. No part is blamed |
| `unconfirmed` | Every result is normal, and no offered test separates the suspects that are left |
| `nothing_wrong` | Every result is normal, and no suspect is left |

`found` takes it that just one thing is wrong. Two faults at once can pass for a third.

"Nothing is wrong" isn't a suspect, so no test is suggested just to tell a last suspect from a sound
machine. Don't stop at `unconfirmed`, since the suspect that's left may be real. Do one of its
`symptoms`, if it has any, and call `diagnose` again. See `easiest_symptom` in hosts/c/workshop.c.

An 8 by 8 grid with 64 lamps has about 500 faults, and a suggestion takes about 20 ms. Time and
memory grow with the square of the machine's size: 32 by 32 takes about 5 s and 200 MB. Switches
that are closed at rest add to every reading. A suggestion takes about 60 ms if all of the 8 by 8
are, and 10 s if 32 of the 32 by 32 are.

## Several faults, and repairs

```c
#include <stdio.h>
#include "hosts/c/sample.h"

static pinball_Entry works(pinball_Text load, bool does_work) {
  return (pinball_Entry){pinball_Entry_observed, .observed = {
    {pinball_Test_energize, .energize = load},
    {.kind = does_work ? pinball_Reading_yes : pinball_Reading_no},
  }};
}

int main(void) {
  pinball_MachineOrWiringProblem made = pinball_Machine_new(&sample_wiring);
  if (made.kind != pinball_MachineOrWiringProblem_ok) return 1;
  pinball_OfferList offers = pinball_Machine_usual_tests(&made.ok, &sample_efforts);

  pinball_Text sling = TEXT("sling coil"), bumper = TEXT("bumper coil");
  pinball_Entry log[] = {
    works(sling, false),
    works(bumper, false),
    {pinball_Entry_repaired, .repaired = TEXT("F1")},
    works(sling, true),
    works(bumper, false),
    {pinball_Entry_repaired, .repaired = bumper},
    works(bumper, true),
  };
  for (size_t size = 2; size <= 7; size++) {
    pinball_ProgressOrMistake result = pinball_Machine_follow(
        &made.ok, (pinball_EntrySlice){log, size}, (pinball_OfferSlice){offers.data, offers.size}, 3);
    if (result.kind != pinball_ProgressOrMistake_ok) return 1;
    printf("count %d, %zu suspects, %zu open complaints\n", (int)result.ok.fault_count,
           result.ok.suspects.size, result.ok.open_complaints.size);
    pinball_drop_Progress(&result.ok);
  }

  pinball_drop_OfferList(&offers);
  pinball_drop_Machine(&made.ok);
}
```

| After | Count | Suspects | Open complaints | Verdict |
|-|-|-|-|-|
| Neither coil works | 1 | F1, J1, J1-1 or J1-2 | 0, 1 | `keep_testing` |
| F1 is repaired | 1 | Nothing, J1, J1-1 or J1-2 | 0, 1 | `keep_testing` |
| The sling works | 1 | Nothing | 1 | `retest` |
| The bumper still doesn't | 2 | The red wire or the bumper coil | 4 | `keep_testing` |
| The bumper coil is repaired | 2 | Nothing or the red wire | 4 | `keep_testing` |
| The bumper works | 2 | Nothing | None | `repaired` |

**A combination** is any set of the machine's faults, except one switch stuck both open and closed.
They act together, so one may hide or reveal another. A line's short to ground is at the point where
that line begins on the board.

**A repair** removes all of a part's faults from then on. Repairing a connector mends its pins too,
but repairing a pin doesn't plug in its connector. No fault ever appears during a log.

**An explanation** is a combination, within your limit, that the machine could have begun with: each
observation agrees with what was left of it at the time. Only those with the fewest faults count,
repaired ones included. `fault_count` is that number. It's 0 if there's no explanation, or if every
result is normal.

**A suspect** is what an explanation leaves after all of the repairs, which may be nothing. While
every result is normal, the explanations are single faults, and the empty suspect is left out.

**The faults that are ready to repair** are those that all of the suspects have in common, so you can
mend them, or order the parts, while you look for the others. `ready_to_repair` lists each once, in
the order of `faults`, whichever tests you offer. Two different faults of one part aren't the same
fault. The list is empty with no suspects, or with the empty one among them. It's also empty while
every result is normal, even with just one suspect left, since the machine may be sound.

The list rests on the smallest explanations, so a later result can take a fault off it. With two of
J2's pins open, J2 unplugged is ready to repair. If its third pin then conducts, the two bad pins
take its place.

**The open complaints** are the log positions of each test's latest observation, where that's
abnormal. Holding the same switches in another order, or swapping the leads, is the same test.

The next test and the verdicts are those above, with "suspect" for "single fault". There are two
more verdicts for when the only suspect is the empty one: `retest` if a complaint is open, and else
`repaired`.

The search has these limits:

- **Fewer faults can pass for more.** Two dead lamps look like their fuse, until a test tells them
  apart. A higher limit doesn't change that.
- **A repair is taken to hold, and to mend the whole part.** Otherwise a sound part may be blamed, as
  when a new fuse blows again, or only the diode of a stuck switch is replaced. Redo such a repair,
  and take back the notes that follow it.
- **A repair can uncover a fault that no noted test shows.** `repaired` only says that the tests
  that failed now pass, so check the machine out again.
- **The usual tests are safe from being fooled only under one fault.** With two wires side by side
  both broken, a meter may beep round through the loads. With a feed and a shared return both broken,
  it may read power through them. So disconnect the loads if in doubt.

These times are for an 8 by 8 grid with 64 lamps and a limit of 3, from test/c/neglected.c. Each
machine had random faults, and a whole checkout of 129 tests, then a repair and another checkout.

| Faults in the machine | Average | Longest | Longest if every switch is closed at rest |
|-|-|-|-|
| 1 | 3 ms | 13 ms | 10 ms |
| 2 | 5 ms | 12 ms | 0.2 s |
| 3 | 30 ms | 0.11 s | 2 s |
| 4 or 5, often `unexplained` | 50 ms | 0.12 s | 0.6 s |

Long shared wires cost more. With the lamps on a shared return as well, grounded at the far end, the
slowest log that was tried took 3.4 s. Few tests can cost more than many, since each suspect is
tried against each offer: three symptoms and nothing else left 21,000 suspects, and took 2.8 s. On
32 by 32, a whole checkout with three faults took 16 s, and an empty log 60 s and 250 MB.

The order of the fuses makes little difference. With the fuse of one long string of lamps blown and
two switches stuck open, test/c/reordered.c takes about 0.2 s either way, at 8 by 8 with connectors
or 12 by 12 without. The order of a string's own wires can matter if its return is broken partway:
with 148 lamps on three faulty strings, one log took from 0.07 to 1.2 s.

## What's proved

These hold for machines of any size, on every call that returns. The claims are in pinball.stet.

**Descriptions**

- `new` refuses a description exactly when it has one of these slips: a blank name, two parts with
  one name, a part with both ends at one point, a connector with no pins, a supply wired to ground,
  a load or a grid that wouldn't work, a line wired to ground, a supply or another line, or a switch
  that isn't wired from a column to a row or shares its number or its place.
- `faults` lists every fault named above for every described part, once each, and nothing else.
- `predict` gives what following the current through the described wiring gives, for every test,
  under each fault and in a sound machine. So a sound machine is expected to show each ordinary
  switch just while it's held, and each one that's closed at rest just while it isn't.

**The search for a single fault**

- No usual test can be fooled through the loads that you described, by a beeper or a voltmeter, under
  one fault or none. A meter can also beep through a transformer's winding, so that a blown fuse
  seems sound. That's covered only if you describe the winding as a load from its supply to ground.
- A fault is a suspect exactly when it agrees with every observation. So if it's the machine's only
  fault, true observations never clear it. Suspects are listed once each, in the order of `faults`.
- A suggested test separates two remaining suspects, so whatever it shows rules one out. There's a
  suggestion whenever any offer would separate two.
- No offer separates more pairs of suspects for its effort than the suggested one. Of those that are
  as good, it's the one that separates the most pairs, and then the first.
- Each verdict is given exactly when the table of verdicts says. So no part is blamed while every
  result is normal, and a machine with an abnormal result is never `unconfirmed` or `nothing_wrong`.
- True observations of a sound machine never have a part blamed, whichever of its switches are
  closed at rest.
- `symptoms` lists exactly the offers that show something abnormal under the fault, in order.
- `diagnose`, `predict` and `symptoms` refuse a call exactly when it names a switch, a load, a point
  or a fault that the description doesn't have, or a reading is the wrong kind for its test.

**Several faults, and repairs**

- `predict_together` gives what following the current gives, for every test and combination, in any
  order and with any repeats.
- The suspects of `follow` are exactly what the smallest explanations of the whole log leave, once
  each. `fault_count` is the number of faults in such an explanation, or 0 if there's none or every
  result is normal.
- A suggested test separates two of them. It's the best by the same rule as above, and there's a
  suggestion whenever any offer would separate two.
- The open complaints and the verdict are exactly as described above. `repaired` is never given
  while a test that failed in the log hasn't passed since.
- Once a result is abnormal, the faults that are ready to repair are exactly those that all of the
  suspects have, once each and in the order of `faults`. There are none before that, or with no
  suspects. So each is in every suspect, and none is a fault that the log has already repaired.
- `predict_together` and `follow` refuse a call exactly when it has one of the mistakes above, a
  switch stuck both open and closed, a repair of an unknown part, or a limit other than 1, 2 or 3.

**Where the proofs stop.** What counts as a slip, which faults a part can have, how current flows,
what fools a meter and what explains a log are defined in src/spec, apart from the code. There, a
wire conducts fully or not at all, and a sound diode conducts one way. Those definitions haven't
been compared with a real machine. Nor can a proof tell that a description with no slip is that of
your machine: a misspelled point is accepted if everything would still work. The proofs take the
claims of Stet's own libraries as given, and don't show that a call returns.

A machine may have more faults than it takes to explain your results. Then a sound part can be
`found` or ready to repair, and a machine that's `repaired` can still have a fault.

## What's only tested

- Which slip or mistake a refusal reports, the names in it, and the words of its message.
- Which tests `usual_tests` lists, and that they tell faults from each other and from a sound
  machine whenever some test that can't be fooled does.
- The order of the suspects of `follow`, and of the faults in each, and that no suspect lists a
  fault twice.
- That with no repairs, `follow` gives the suspects, next test and verdict of `diagnose`, unless
  that's `unexplained` and the limit is above 1.
- How long a call takes, also with a description's parts in other orders.
- Calls from C, also on several threads, and the workshop. The scripts in test/ run those,
  and check that the workshop finds each fault of its machine, and passes a sound one, with and
  without the opto. With `--faults 2`, they play every pair of faults to the end of a session.
- That the workshop never loses the silent switch, warns of each repair that may not have held, and
  offers `undo` when nothing explains the results. Random sessions with typos, wrong answers, repairs
  and `undo` check those, and the warning is also checked after a failed repair of each fault.

The tests also compare predictions, faults and refusals with plain models of their own, on random
machines. For predictions, those have grids of up to 12 by 12. Random logs are compared with a
model that tries every combination.

Indexes and sums are checked at run time. If one of those checks fails, memory runs out, or C passes
text that isn't UTF-8 or an unknown `kind`, the process aborts, unless the call is in `pinball_TRY`.
