# Notes

## Rules that must always hold
1. A suspect stays on my list exactly when it agrees with every observation that I've made. When I
   follow a log, the suspects are exactly what the smallest explanations of the whole log leave.
2. A suggested test always separates at least two of my suspects, and no test that I could do divides
   them better for the effort. I'm never left without one while some test would separate two.
3. If no single fault explains my results, I'm told so. No part is then blamed, unless I've allowed
   several faults, and a combination within my limit explains them.
4. While all of my results are those of a sound machine, no part is blamed or ready to repair,
   whichever of its switches are closed at rest.
5. What the library says a fault, or a combination of them, would do is what it does in the wiring
   that I described.
6. The slips that README.md lists, in my description or my notes, are refused and never guessed at.
7. While at most one thing is wrong, no usual test can be fooled through the loads that I described,
   by a beeper or a voltmeter. The usual tests tell single faults from each other, and from a sound
   machine, whenever some test that can't be fooled does.
8. I'm never told `repaired` while a test that failed hasn't passed since.
9. The two searches agree. With no repairs in my log, they give the same suspects, next test and
   verdict, unless no single fault explains it and my limit is above 1.
10. A fault that's ready to repair is in every one of my suspects, and is never one that my log has
    already repaired.
11. Whatever I mistype or undo, the workshop gives no verdict without a reading for my silent switch.

## Other rules
- Suspects are listed in the order of `Machine.faults`, which isn't one of likelihood: fuses, wires,
  each connector and its pins, loads, columns, rows and switches, each in the description's order.
- A log's suspects have their faults in that order. They're sorted by their first fault, then their
  second and third, with a missing fault first.
- While every result is normal, a log's explanations are single faults whatever the limit, and the
  empty suspect is left out.
- What's ready to repair doesn't depend on the offers, and nothing is ready if there are no suspects.
  Two faults of one part are different faults, so one may be ready while the other is in doubt.
- An effort may be 0, and such a test comes first if it separates anything.
- Observations that contradict each other are `unexplained`, unless a repair between them accounts
  for it.
- Holding the same switches in another order or with one listed twice, or swapping a meter's leads,
  is the same test, so it closes a complaint. Any other test leaves the complaint open.
- Every switch has a diode and a place of its own. Describe two contacts side by side as one switch.
- Stuck open and stuck closed are about a switch's contact, whatever its state at rest.
- A usual test for a ghost has three corners of a rectangle closed and the fourth open. It holds
  whichever of the four that takes, at the effort `hold_three`.
- A ghost at a place in the grid that has no switch isn't shown. With no power, the grid shows nothing.
- Continuity means a path of fuses, wires, pins and a line's short to ground, and never one through
  a load or a switch.
- A test for continuity can be fooled if counting every working load as a wire would change its answer,
  in a sound machine or under any single fault.
- A test for power can be fooled if, under some single fault, its point isn't wired to a supply, but
  a path from one reaches it through working loads without touching a point that's wired to ground.
- Names are compared exactly.
- Supplies may be joined to each other, and a spare wire or pin may lead nowhere.
- A description or a call with several slips is refused for just one of them.
- Given a silent switch, the workshop takes it that nothing shows while that's held. With an opto, or
  with `--faults 2` or `3`, others may show, so it first asks which do.
- The workshop says what holding a switch means, whenever that switch is closed at rest.
- At `unconfirmed`, the workshop asks for the easiest symptom of the suspects, if they have any.
- At `unexplained`, the workshop asks whether an answer was wrong. It takes only `undo`, `no`, which
  ends the session, and a repair with `--faults`.
- With `--faults`, the workshop waits for a repair at `found` and `tied`, asks the open complaints
  again from the oldest, and stops at `repaired` and `nothing_wrong`. `undo` takes back a repair too.
- With `--faults`, the workshop joins a suspect's faults by `+`. After the verdict and any suspects, it
  lists those that are ready to repair, one to a line, unless there are none or the verdict is `found`.
- While an open complaint comes later in my notes than a repair, the workshop warns of it just before
  each question. It lists each such part once, in the order first repaired.
- A line that's typed at the workshop may end with a carriage return too, and the last with nothing.
- The workshop exits with 0, or with 1 if the input ends while it's asking for a test's result. It
  refuses bad arguments or an unknown silent switch on standard error alone, and exits with 2.
