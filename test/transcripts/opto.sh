# Sessions in which the left target, 31, is closed at rest.

# The left target is stuck closed.
prints 0 '31\n' ./opto_workshop 31 <<'END'
Take the balls out first.
Switch 31 (left target) is closed at rest, and holding it opens it. List it whenever it shows.
Hold 31. 31 is closed at rest, so hold it open. Which switches show? (numbers, or none)
One fault explains these results:
  left target: stuck closed
END

# The bumper is stuck open. The left target still shows, since it isn't held.
prints 0 '31\n31 32\n21 31\nyes\n' ./opto_workshop 22 <<'END'
Take the balls out first.
Switch 31 (left target) is closed at rest, and holding it opens it. List it whenever it shows.
Hold 22. Which switches show? (numbers, or none)
8 suspects.
Hold 32. Which switches show? (numbers, or none)
4 suspects.
  green-red, sling to bumper: broken
  J2-2: bad pin
  column 2: dead on the board
  bumper: stuck open
Hold 21. Which switches show? (numbers, or none)
2 suspects.
  green-red, sling to bumper: broken
  bumper: stuck open
Power off. Is there continuity from sling column lug to bumper column lug? (yes or no)
One fault explains these results:
  bumper: stuck open
END

# A typo doesn't lose the silent switch without --faults either.
prints 1 '31.\n31\n' ./opto_workshop 22 <<'END'
Take the balls out first.
Switch 31 (left target) is closed at rest, and holding it opens it. List it whenever it shows.
Hold 22. Which switches show? (numbers, or none)
Sorry, that isn't an answer.
Hold 22. Which switches show? (numbers, or none)
8 suspects.
Hold 32. Which switches show? (numbers, or none)
END

# Tied suspects can share faults too, and each has a line of its own.
ends_with 0 '11\n11\n11 32\nno\nyes\n' ./opto_workshop --faults 3 22 <<'END'
No test on offer tells these apart:
  white-brown, outhole to sling: broken + column 2: dead on the board + outhole: stuck closed
  white-brown, outhole to sling: broken + outhole: stuck closed + bumper: stuck open
Ready to repair:
  white-brown, outhole to sling: broken
  outhole: stuck closed
What have you repaired? (repaired PART, or undo)
END
