# Reviews

## 2027-01-07, at 0d6b798

One bug, in the workshop. None was found in the library.

### Bug: a typo in the first answer loses the silent switch, and the workshop says it's repaired

The sample machine has its outhole stuck closed and its bumper, switch 22, stuck open. The restorer
types `11.` for `11`, and then answers each question truly:

    printf '11.\n11 32\nrepaired outhole\n32\n' | out/workshop --faults 2 22

**The right answer** is to refuse `11.` and ask about 22 again, as happens at every other question.
README.md and NOTES.md say that the search begins with what shows while the silent switch is held,
and rule 11 forbids `repaired` until a test that failed has passed. With `11`, both faults are found.

**What it did** was to go on as if 22 had never been given, and exit with 0 while 22 was still dead:

    Hold 22. Which switches show? (numbers, or none)
    Sorry, that isn't an answer.
    52 suspects.
    Hold 32. Which switches show? (numbers, or none)
    ...
    It's repaired. Each test that failed has passed since.

It ends the same way if the first answer is `111` or `repaired F1`, or is taken back with `undo`.
Someone who just retypes `11` has it noted as what holding 32 shows. Of the 495 pairs of faults that
silence 22, 89 ended as repaired with 22 still silent after a first answer of `None`. With no typo,
none did.

### Gaps for the owner to decide

Each of these was tried. README.md or NOTES.md already named all but the first.

- **A meter can also beep through a transformer's winding.** Take a supply, a fuse and a dead lamp,
  with continuity as the easier meter test. The suggestion is continuity across the fuse. A blown
  fuse left in its holder would beep through the lamp and the winding, and `yes` gives `found` for
  the sound lamp. Describing the winding as a load from the supply to ground drops that test.
- **`repaired` often leaves a fault behind.** With `--faults 3` and no silent switch, it did in 1,629
  of 2,640 sessions with two faults. The workshop exits without advising another checkout.
- **A sound part can be ready to repair.** One was in 31 of 3,000 sessions with three faults, and
  never with fewer. With J2-2 bad, column 1 dead and the opto at 31 stuck open, it's "row 1: dead
  on the board". The workshop doesn't warn that a later result can take a fault off the list.
- **A few symptoms on long strings of lamps are slow.** Take an 8 by 8 grid and three fused strings,
  each with a shared feed and return. Note only that each string's last lamp is dead, with limit 3.
  With 21 lamps to a string, `follow` took 14 s and 200 MB for 85,184 suspects. With 40, it took 93 s
  and 1.6 GB for 551,368. README.md's example of this takes 2.8 s.
- **One wrong answer can end a session.** The workshop exits at `unexplained`, so it's too late for
  `undo`, and all of the answers are lost. Try `12` for `21` after `workshop --faults 1 22`.
- **A sound part is `found`** if a ball is left in the outhole, or if two wires side by side are both
  broken and the meter beeps round through the lamps. The outhole or the far lamp is blamed.
- **A misspelled point hides a wire.** With a typo in the end of one of two wires side by side, and
  both broken, just the other is `found`.
- **A short to ground beyond a break is `unexplained`,** even with limit 3, as with J2-1 open and the
  outhole's column lug grounded.
- **A name that isn't UTF-8 aborts the caller,** such as a repair of "café" in Latin-1.

### What else was tried

- 1,500 random machines from C, with loops, shared connectors, optos, holes in the grid, odd names,
  and the extremes of switch numbers and efforts. The usual tests told apart all that any hold or
  safe meter test did. In 37,500 calls of `follow`, the suspects were in order, the ready faults were
  right, and rule 12 held.
- 5,746 workshop sessions against a separate model of the sample, with and without the opto: a sound
  machine, every fault and pair, and 1,500 triples. Each fault was repaired as soon as it was ready.
  Every session reached a verdict, and no sound machine had a part blamed.
- Bad answers and arguments, a repair made twice, and `undo`, under the C sanitizers.
- Logs with 64 repairs on an 8 by 8 machine, which took about three times as long as with none.
- README.md's two sessions and two C programs, which do what it says.
