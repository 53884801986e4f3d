# Reviews

## 2027-01-07, at 0d6b798

One bug, in the workshop. None was found in the library.

### Bug: a typo in the first answer loses the silent switch, and the workshop says it's repaired

The sample machine has its outhole stuck closed and its bumper, switch 22, stuck open. The restorer
types `11.` for `11`, and then answers each question truly:

    printf '11.\n11 32\nrepaired outhole\n32\n' | out/workshop --faults 2 22

**The right answer** is to refuse `11.` and ask about 22 again, as happens at every other question.
README.md and NOTES.md say that the search begins with what shows while the silent switch is held,
and rule 11 forbids `repaired` until a test that failed has passed. With `11`, both faults are found.

**What it did** was to go on as if 22 had never been given, and exit with 0 while 22 was still dead:

    Hold 22. Which switches show? (numbers, or none)
    Sorry, that isn't an answer.
    52 suspects.
    Hold 32. Which switches show? (numbers, or none)
    ...
    It's repaired. Each test that failed has passed since.

It ends the same way if the first answer is `111` or `repaired F1`, or is taken back with `undo`.
Someone who just retypes `11` has it noted as what holding 32 shows. Of the 495 pairs of faults that
silence 22, 89 ended as repaired with 22 still silent after a first answer of `None`. With no typo,
none did.

### Gaps for the owner to decide

Each of these was tried. README.md or NOTES.md already named all but the first.

- **A meter can also beep through a transformer's winding.** Take a supply, a fuse and a dead lamp,
  with continuity as the easier meter test. The suggestion is continuity across the fuse. A blown
  fuse left in its holder would beep through the lamp and the winding, and `yes` gives `found` for
  the sound lamp. Describing the winding as a load from the supply to ground drops that test.
- **`repaired` often leaves a fault behind.** With `--faults 3` and no silent switch, it did in 1,629
  of 2,640 sessions with two faults. The workshop exits without advising another checkout.
- **A sound part can be ready to repair.** One was in 31 of 3,000 sessions with three faults, and
  never with fewer. With J2-2 bad, column 1 dead and the opto at 31 stuck open, it's "row 1: dead
  on the board". The workshop doesn't warn that a later result can take a fault off the list.
- **A few symptoms on long strings of lamps are slow.** Take an 8 by 8 grid and three fused strings,
  each with a shared feed and return. Note only that each string's last lamp is dead, with limit 3.
  With 21 lamps to a string, `follow` took 14 s and 200 MB for 85,184 suspects. With 40, it took 93 s
  and 1.6 GB for 551,368. README.md's example of this takes 2.8 s.
- **One wrong answer can end a session.** The workshop exits at `unexplained`, so it's too late for
  `undo`, and all of the answers are lost. Try `12` for `21` after `workshop --faults 1 22`.
- **A sound part is `found`** if a ball is left in the outhole, or if two wires side by side are both
  broken and the meter beeps round through the lamps. The outhole or the far lamp is blamed.
- **A misspelled point hides a wire.** With a typo in the end of one of two wires side by side, and
  both broken, just the other is `found`.
- **A short to ground beyond a break is `unexplained`,** even with limit 3, as with J2-1 open and the
  outhole's column lug grounded.
- **A name that isn't UTF-8 aborts the caller,** such as a repair of "café" in Latin-1.

### What else was tried

- 1,500 random machines from C, with loops, shared connectors, optos, holes in the grid, odd names,
  and the extremes of switch numbers and efforts. The usual tests told apart all that any hold or
  safe meter test did. In 37,500 calls of `follow`, the suspects were in order, the ready faults were
  right, and rule 12 held.
- 5,746 workshop sessions against a separate model of the sample, with and without the opto: a sound
  machine, every fault and pair, and 1,500 triples. Each fault was repaired as soon as it was ready.
  Every session reached a verdict, and no sound machine had a part blamed.
- Bad answers and arguments, a repair made twice, and `undo`, under the C sanitizers.
- Logs with 64 repairs on an 8 by 8 machine, which took about three times as long as with none.
- README.md's two sessions and two C programs, which do what it says.

## 2027-01-07, a second review, at 5c716df

One new bug, in the speed of `follow`. No wrong answer was found for faults that the library models.
The bug above is still open. It doesn't need `--faults`: with the opto, `workshop 22` also forgets
the silent switch after a first answer of `31.`.

### Bug: with the grid's fuse listed first, `follow` takes 50 to 600 times as long

1. Take `describe(side)` from hosts/c/large.h. Put the lamps on a shared return, with one wire for
   each lamp, grounded at the last lamp's end.
2. Add a supply "12V" and a fuse F2 from it to "logic", and make that the grid's `power`.
3. With F1 blown, and switches 4.4 and 5.5 stuck open, note a whole checkout: hold nothing, hold
   each switch and energize each lamp. Call `follow` with the usual tests and a limit of 3.

**The right answer** takes about as long whichever fuse is listed first, since it's the same machine
and F2 is sound. The ticket in 34c7728 asks for under five seconds on an 8 by 8 grid with 64 lamps.
README.md's slowest log with such a return is 3.4 s, and it gives 16 s for a 32 by 32 checkout.

**What it did** was to take these times, each with nothing else running:

| Machine | Suspects | F1 listed first | F2 listed first |
|-|-|-|-|
| 8 by 8 | 3 | 0.03 s | 1.5 s |
| 8 by 8, with connectors | 18 | 0.11 s | 5.3 to 5.5 s |
| 12 by 12 | 3 | 0.07 s | 18 s |
| 16 by 16 | 3 | 0.17 s | 104 s |

In the second row, the columns, the rows, the grid's power, and the lamps' feed and return together,
each go through three connectors of their own, with a wire after each pin. That makes 672 faults.
So at a real machine's size the limit is only just missed, and only with one long string of lamps.
Unlike the slow case in the first review, this is a whole checkout that leaves few suspects.

### Gaps for the owner to decide

Each of these was tried. They follow from limits that README.md, NOTES.md or pinball.h states, but
the workshop warns of none of them.

- **A repair that doesn't hold gets a sound part blamed.** It did for 29 of the sample's 52 faults,
  with `--faults 3`. If a new F1 blows again, J1-1 is "what's left to repair", and the meter test
  that condemned F1 hasn't been asked again. A failed repair of J2-3 blames the board:
  `printf 'none\n12\nnone\nno\nrepaired J2-3\nnone\nnone\n' | out/workshop --faults 3`
- **So does mending just the fault that's named.** The list names a fault, but a repair clears the
  whole part. In the ticket's case 5, replace only the diode of a bumper that's also stuck open, and
  the sound "green-red, sling to bumper" is `found` after one more test. Plugging in an unplugged
  connector that also has a bad pin got a sound part blamed for 6 of the sample's 7 pins.
- **A fault that comes and goes gets a sound part blamed.** NOTES.md expects `unexplained`, but the
  search for a single fault doesn't repeat a test. If J3-2 makes contact again after `workshop 22`
  starts, the true answers `21`, `12`, `32` and `yes` give "bumper: stuck open".
- **A short between two lines is `found` as a switch stuck closed,** for 9 of the sample's 10 pairs
  of lines, and for 8 of them after one answer. With columns 2 and 3 shorted, `22 32` ends
  `workshop` by blaming the bumper. README.md says that a test may tell them apart, but none is asked.
- **A voltmeter can be fooled through loads under one fault.** Let lamp A's feed and a return that it
  shares with lamp B go through J1, and feed B directly. With J1 unplugged, A's feed would read live
  through both lamps. That usual test is suggested, and `yes` gives `found` for the return's pin.
  The reading is reasoned from the circuit, and wasn't measured.

### What else was tried

- 15,000 whole checkouts of 8 by 8 machines with up to 20 faults, for their time. They had
  connectors, optos, doubled pins, ring feeds and one to four strings of lamps. None crashed.
  Reordering the wires or the notes made little difference.
- A caller that wipes and frees every argument before it reads the result, under the C sanitizers.
  Nothing dangled or leaked, and 3,900 predictions for up to three faults matched a separate model.
- `pinball_TRY` on eight threads that share a machine, with 128 KB stacks. Each of 32,000 calls with
  bad UTF-8 or an unknown `kind` was stopped, and the call after it was right.
- 639 workshop sessions with refused answers and `undo` mixed in after the first question. Each
  ended as it did without them.
- A diode fitted backward at each switch. The workshop names the right switch, as stuck open.
