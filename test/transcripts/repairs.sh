# Sessions with --faults that make or call for repairs.

# The outhole is stuck closed, and the bumper is stuck open. Each is repaired, and then retested.
prints 0 '11\n11 32\n11 21\nyes\nwhat\nrepaired J9\nrepaired outhole\nrepaired tilt\nundo\nrepaired bumper\n22\n32\n21\n' ./workshop --faults 2 22 <<'END'
Take the balls out first.
At any question, you can type undo, or repaired and the name of a part.
Hold 22. Which switches show? (numbers, or none)
No single fault explains these results. It takes 2, counting any that you've repaired.
8 suspects.
Ready to repair:
  outhole: stuck closed
Hold 32. Which switches show? (numbers, or none)
No single fault explains these results. It takes 2, counting any that you've repaired.
4 suspects.
  green-red, sling to bumper: broken + outhole: stuck closed
  J2-2: bad pin + outhole: stuck closed
  column 2: dead on the board + outhole: stuck closed
  outhole: stuck closed + bumper: stuck open
Ready to repair:
  outhole: stuck closed
Hold 21. Which switches show? (numbers, or none)
No single fault explains these results. It takes 2, counting any that you've repaired.
2 suspects.
  green-red, sling to bumper: broken + outhole: stuck closed
  outhole: stuck closed + bumper: stuck open
Ready to repair:
  outhole: stuck closed
Power off. Is there continuity from sling column lug to bumper column lug? (yes or no)
No single fault explains these results. It takes 2, counting any that you've repaired.
This is what's left to repair:
  outhole: stuck closed + bumper: stuck open
What have you repaired? (repaired PART, or undo)
Sorry, that isn't an answer.
No single fault explains these results. It takes 2, counting any that you've repaired.
This is what's left to repair:
  outhole: stuck closed + bumper: stuck open
What have you repaired? (repaired PART, or undo)
Sorry, there's no part named J9.
No single fault explains these results. It takes 2, counting any that you've repaired.
This is what's left to repair:
  outhole: stuck closed + bumper: stuck open
What have you repaired? (repaired PART, or undo)
No single fault explains these results. It takes 2, counting any that you've repaired.
This is what's left to repair:
  bumper: stuck open
What have you repaired? (repaired PART, or undo)
No single fault explains these results. It takes 2, counting any that you've repaired.
This is what's left to repair:
  bumper: stuck open
What have you repaired? (repaired PART, or undo)
No single fault explains these results. It takes 2, counting any that you've repaired.
This is what's left to repair:
  bumper: stuck open
What have you repaired? (repaired PART, or undo)
No single fault explains these results. It takes 2, counting any that you've repaired.
The repairs may have mended it. Retest what failed.
Hold 22. Which switches show? (numbers, or none)
No single fault explains these results. It takes 2, counting any that you've repaired.
The repairs may have mended it. Retest what failed.
Hold 32. Which switches show? (numbers, or none)
No single fault explains these results. It takes 2, counting any that you've repaired.
The repairs may have mended it. Retest what failed.
Hold 21. Which switches show? (numbers, or none)
No single fault explains these results. It takes 2, counting any that you've repaired.
It's repaired. Each test that failed has passed since.
END

# The outhole is ready to repair long before the other fault is settled.
prints 1 '11\nrepaired outhole\nundo\n' ./workshop --faults 2 22 <<'END'
Take the balls out first.
At any question, you can type undo, or repaired and the name of a part.
Hold 22. Which switches show? (numbers, or none)
No single fault explains these results. It takes 2, counting any that you've repaired.
8 suspects.
Ready to repair:
  outhole: stuck closed
Hold 32. Which switches show? (numbers, or none)
No single fault explains these results. It takes 2, counting any that you've repaired.
8 suspects.
Hold 32. Which switches show? (numbers, or none)
No single fault explains these results. It takes 2, counting any that you've repaired.
8 suspects.
Ready to repair:
  outhole: stuck closed
Hold 32. Which switches show? (numbers, or none)
END

# A repair is taken at any question. No two faults then explain what shows.
prints 0 'repaired F1\n11 12 21\n' ./workshop --faults 2 <<'END'
Take the balls out first.
At any question, you can type undo, or repaired and the name of a part.
52 suspects.
Hold 32. Which switches show? (numbers, or none)
51 suspects.
Hold 32. Which switches show? (numbers, or none)
No single fault explains these results.
Nor do up to 2 together.
A test has failed since these repairs. If one didn't hold, redo it and undo back to it:
  F1
Was an answer wrong? (undo, or no)
END

# With --faults 1, a silent switch needs no question. The input may end at the wait for a repair.
ends_with 0 '21\nnone\nyes\nno\n' ./workshop 22 --faults 1 <<'END'
One fault explains these results:
  J3-2: bad pin
What have you repaired? (repaired PART, or undo)
END

# The repair of J2-3 doesn't hold. No test has failed since that of F1. Then J2-3 is redone.
prints 0 'none\n12\nnone\nno\nrepaired J2-3\nnone\nnone\nrepaired F1\nundo\nundo\nundo\n32\n31\nyes\n' ./workshop --faults 3 <<'END'
Take the balls out first.
At any question, you can type undo, or repaired and the name of a part.
52 suspects.
Hold 32. Which switches show? (numbers, or none)
12 suspects.
Hold 12. Which switches show? (numbers, or none)
6 suspects.
  green-orange, target to target: broken
  white-red, tilt to bumper: broken
  white-red, bumper to right target: broken
  J2-3: bad pin
  column 3: dead on the board
  right target: stuck open
Hold 31. Which switches show? (numbers, or none)
2 suspects.
  J2-3: bad pin
  column 3: dead on the board
Power off. Is there continuity from left target column lug to driver 3? (yes or no)
One fault explains these results:
  J2-3: bad pin
What have you repaired? (repaired PART, or undo)
The repairs may have mended it. Retest what failed.
Hold 32. Which switches show? (numbers, or none)
No single fault explains these results. It takes 2, counting any that you've repaired.
5 suspects.
  green-orange, target to target: broken
  white-red, tilt to bumper: broken
  white-red, bumper to right target: broken
  column 3: dead on the board
  right target: stuck open
A test has failed since these repairs. If one didn't hold, redo it and undo back to it:
  J2-3
Hold 31. Which switches show? (numbers, or none)
No single fault explains these results. It takes 2, counting any that you've repaired.
This is what's left to repair:
  column 3: dead on the board
A test has failed since these repairs. If one didn't hold, redo it and undo back to it:
  J2-3
What have you repaired? (repaired PART, or undo)
No single fault explains these results. It takes 2, counting any that you've repaired.
This is what's left to repair:
  column 3: dead on the board
A test has failed since these repairs. If one didn't hold, redo it and undo back to it:
  J2-3
What have you repaired? (repaired PART, or undo)
No single fault explains these results. It takes 2, counting any that you've repaired.
This is what's left to repair:
  column 3: dead on the board
A test has failed since these repairs. If one didn't hold, redo it and undo back to it:
  J2-3
What have you repaired? (repaired PART, or undo)
No single fault explains these results. It takes 2, counting any that you've repaired.
5 suspects.
  green-orange, target to target: broken
  white-red, tilt to bumper: broken
  white-red, bumper to right target: broken
  column 3: dead on the board
  right target: stuck open
A test has failed since these repairs. If one didn't hold, redo it and undo back to it:
  J2-3
Hold 31. Which switches show? (numbers, or none)
The repairs may have mended it. Retest what failed.
Hold 32. Which switches show? (numbers, or none)
The repairs may have mended it. Retest what failed.
Hold 31. Which switches show? (numbers, or none)
The repairs may have mended it. Retest what failed.
Power off. Is there continuity from left target column lug to driver 3? (yes or no)
It's repaired. Each test that failed has passed since.
END

# A repair that didn't hold may be why nothing explains the results.
ends_with 0 '21\nnone\nyes\nno\nrepaired J3-2\nnone\n' ./workshop --faults 1 22 <<'END'
No single fault explains these results.
A test has failed since these repairs. If one didn't hold, redo it and undo back to it:
  J3-2
Was an answer wrong? (undo, or no)
END
