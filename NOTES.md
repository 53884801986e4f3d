# Notes

## Open questions
None.

## Rules that must always hold
1. A suspect stays on my list exactly when it agrees with every observation that I've made. When I
   follow a log, the suspects are exactly what the smallest explanations of the whole log leave.
2. A suggested test always separates at least two of my remaining suspects, so it's never wasted.
3. No test that I could do divides the suspects better for the effort than the suggested one, and
   I'm never left without a suggestion while one of them would separate two suspects.
4. If no single fault explains my results, I'm told so. No part is then blamed, unless I've allowed
   several faults, and a combination within my limit explains them.
5. A part is never named as the fault while all of my results are those of a sound machine.
6. What the library says a fault, or a combination of them, would do is what it does in the wiring
   that I described.
7. The slips that README.md lists, in my description or my notes, are refused and never guessed at.
   A misspelled point in my description passes if everything would still work.
8. No usual test can be fooled through the loads that I described, by a beeper or a voltmeter, while
   at most one thing is wrong.
9. The usual tests tell single faults from each other, and from a sound machine, whenever some test
   that can't be fooled does.
10. A sound machine never has a part blamed, whichever of its switches are closed at rest.
11. I'm never told `repaired` while a test that failed hasn't passed since.
12. With no repairs in my log, the suspects, next test and verdict are those of the single-fault
    search, unless that says `unexplained` and my limit is above 1.
13. A fault that's ready to repair is in every one of my suspects.
14. I'm never told to repair a fault that my log has already repaired.
15. Nothing is ready to repair while every result is normal.
16. Whatever I mistype or undo, the workshop gives no verdict without a reading for my silent switch.

## Other rules
- Suspects are listed in the order of `Machine.faults`, which isn't one of likelihood: fuses, wires,
  each connector and its pins, loads, columns, rows and switches, each in the description's order.
- A log's suspects have their faults in that order. They're sorted by their first fault, then their
  second and third, with a missing fault first.
- Of two equally good offers, the one that separates more pairs is suggested, and then the earlier.
  An effort may be 0, and such a test comes first if it separates anything.
- Observations that contradict each other, as a fault that comes and goes gives, are `unexplained`,
  unless a repair between them accounts for it.
- Holding the same switches in another order or with one listed twice, or swapping a meter's leads,
  is the same test, so it closes a complaint. Any other test leaves the complaint open.
- Switches that aren't held are at rest, so take the balls out, or list those that they operate.
- Every switch has a diode and a place of its own. Describe two contacts side by side as one switch.
- A ghost at a place in the grid that has no switch isn't shown. With no power, the grid shows nothing.
- Continuity means a path of fuses, wires, pins and a line's short to ground, and never one through
  a load or a switch.
- Names are compared exactly, and can't be blank. A point needs no declaration.
- A description is refused if the machine couldn't work when sound: a load or the grid has no power,
  a switch isn't wired from a column to a row, or lines, ground and supplies are wired together.
  Supplies may be joined to each other, and a spare wire or pin may lead nowhere.
- A description or a call with several slips is refused for just one of them.
- With `--faults`, the workshop asks the open complaints again from the oldest. It stops at
  `repaired` and `nothing_wrong`. `undo` takes back the last answer or repair.
- At `unexplained`, the workshop takes only `undo`, `no`, and a repair with `--faults`. On `no` or the
  end of the input, it exits with 0.
- With `--faults`, the workshop lists the faults that are ready to repair after the verdict and any
  suspects, one to a line, unless there are none or the verdict is `found`.
- With `--faults 2` or `3` and a silent switch, the workshop first asks what does show while that's
  held, since a second fault may make others show.
- The workshop refuses an unknown silent switch on standard error alone, and exits with 2.
- While an open complaint comes later in my notes than a repair, the workshop warns of it just before
  each question. It lists each such part once, in the order first repaired.
- Following a log takes about as long whichever fuse I list first.
