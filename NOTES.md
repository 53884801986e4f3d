# Notes

## Open questions
- **Which faults count?** SPEC.md names only the broken wire. We took the breaks, stuck switches,
  shorted diodes and shorts to ground that README.md lists. A fault of another kind can pass for one
  of those until a test tells them apart.
- **Should `found` be checked before a part is replaced?** A search ends as soon as one suspect is
  left, so two faults at once can be `found` as a third, sound part. In a 3 by 3 machine, that
  happened for 66 of the 435 pairs of breaks. Doing all of that part's `symptoms` turned 60 of them
  into `unexplained`. The workshop could ask for those, at the cost of more tests in every search.
- **Should points be declared?** They aren't, so a misspelled point is refused only if something then
  couldn't work. On one of two pins side by side, it passes for a spare pin, in spite of rule 7.
  Declared points would catch it, but make each description longer.
- **Should a name that isn't UTF-8 be refused like other slips?** It aborts the caller's process,
  unless the call is in `pinball_TRY`. That matters if names come from old files, as in Latin-1.
- **Is "nothing is wrong" a suspect?** We say no: a suspect is always a fault in a part. So when one
  suspect is left and every result has been normal, there's no pair to separate and no test is
  suggested. The verdict is then `unconfirmed`, and not `found`, and `Machine.symptoms` lists the tests
  that would settle it. The workshop program goes on to ask for the easiest of those.
- **What "best divides them for the effort" means.** We take the test that separates the most pairs
  of suspects for each unit of effort, with every fault as likely as any other.

## Rules that must always hold
1. A suspect stays on my list exactly when it agrees with every observation that I've made.
2. A suggested test always separates at least two of my remaining suspects, so it's never wasted.
3. No test that I could do divides the suspects better for the effort than the suggested one, and
   I'm never left without a suggestion while one of them would separate two suspects.
4. If no single fault explains my results, I'm told so, and no part is blamed.
5. A part is never named as the fault while all of my results are those of a sound machine.
6. What the library says a fault would do is what that fault does in the wiring that I described.
7. A slip in my description or my notes, such as an unknown name, is refused and never guessed at.
8. No usual test can be fooled by a meter that beeps through loads.
9. The usual tests tell faults from each other, and from a sound machine, whenever some test that
   can't be fooled does.
10. A sound machine never has a part blamed, whichever of its switches are closed at rest.

## Other rules
- Suspects are listed in the order of `Machine.faults`, which isn't one of likelihood: fuses, wires,
  each connector and its pins, loads, columns, rows and switches, each in the description's order.
- Of two equally good offers, the one that separates more pairs is suggested, and then the earlier.
  An effort may be 0, and such a test comes first if it separates anything.
- Observations that contradict each other, as a fault that comes and goes gives, are `unexplained`.
- Switches that aren't held are at rest, so take the balls out, or list the switches that they operate.
- Every switch has a diode and a place of its own. Describe two contacts side by side as one switch.
- A ghost at a place in the grid that has no switch isn't shown. With no power, the grid shows nothing.
- Continuity means a path of fuses, wires, pins and a line's short to ground, and never one through a
  load or a switch.
- Names are compared exactly, and can't be blank. A point needs no declaration.
- A description is refused if the machine couldn't work when sound: a load or the grid has no power,
  a switch isn't wired from a column to a row, or lines, ground and supplies are wired together.
  Supplies may be joined to each other, and a spare wire or pin may lead nowhere.
- A description with several slips is refused for just one of them.
