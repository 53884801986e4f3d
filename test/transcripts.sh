#!/bin/sh
# Types fixed answers at the workshop, and checks its exact words and exit codes.
. test/c/build.sh

compile workshop hosts/c/workshop.c
compile opto_workshop hosts/c/workshop.c -DHAS_OPTO=true
cd "$out"

# run CODE ANSWERS COMMAND... types the answers at the command, which has to exit with that code.
run() {
  wanted=$1 typed=$2
  shift 2
  code=0
  printf "$typed" | "$@" > screen.txt 2> errors.txt || code=$?
  if [ $code != "$wanted" ]; then
    printf '%s\n' "$* exited with $code, and not $wanted, after $typed" | cat - errors.txt >&2
    exit 1
  fi
}

# Does that, and compares all that's printed with standard input.
prints() {
  run "$@"
  diff -u - screen.txt
}

# The same, for just the last lines.
ends_with() {
  run "$@"
  cat > ending.txt
  tail -n $(wc -l < ending.txt) screen.txt | diff -u ending.txt -
}

# refuses MESSAGE COMMAND... checks that it prints only this, on standard error, and exits with 2.
refuses() {
  message=$1
  shift
  prints 2 '' "$@" < /dev/null
  echo "$message" | diff -u - errors.txt
}

# Switch 22 is silent because J3-2 is bad.
prints 0 '21\nnone\nyes\nno\n' ./workshop 22 <<'END'
Take the balls out first.
11 suspects.
Hold 21. Which switches show? (numbers, or none)
6 suspects.
  green-red, sling to bumper: broken
  white-red, J3 to tilt: broken
  white-red, tilt to bumper: broken
  J3-2: bad pin
  row 2: dead on the board
  bumper: stuck open
Hold 12. Which switches show? (numbers, or none)
3 suspects.
  white-red, J3 to tilt: broken
  J3-2: bad pin
  row 2: dead on the board
Power off. Is there continuity from J3-2 plug to tilt row lug? (yes or no)
2 suspects.
  J3-2: bad pin
  row 2: dead on the board
Power off. Is there continuity from J3-2 plug to receiver 2? (yes or no)
One fault explains these results:
  J3-2: bad pin
END

# A slip is refused, and the question is asked again.
prints 0 '99\nyes\nwhat\n32\nundo\n32, 11 21\n' ./workshop <<'END'
Take the balls out first.
52 suspects.
Hold 32. Which switches show? (numbers, or none)
Sorry, there's no switch 99.
52 suspects.
Hold 32. Which switches show? (numbers, or none)
Sorry, holding switches shows switches, and other tests show yes or no.
52 suspects.
Hold 32. Which switches show? (numbers, or none)
Sorry, that isn't an answer.
52 suspects.
Hold 32. Which switches show? (numbers, or none)
32 suspects.
Hold 21. Which switches show? (numbers, or none)
52 suspects.
Hold 32. Which switches show? (numbers, or none)
No single fault explains these results.
Was an answer wrong? (undo, or no)
END

# The right target's diode is shorted, which none of the first 13 tests shows.
normal='32\n21\n12\nyes\n31\n22\n11\nyes\n11 12 21\n11 21 22\n11 31 32\n11 12 22\n12 21 22\n'
ends_with 0 "${normal}11 12 31 32\n" ./workshop <<'END'
Every result is normal, but these aren't ruled out:
  right target: shorted diode
Hold 32 31 12. Which switches show? (numbers, or none)
One fault explains these results:
  right target: shorted diode
END

# The outhole is stuck closed, and the bumper is stuck open. Each is repaired, and then retested.
prints 0 '11\n11 32\n11 21\nyes\nwhat\nrepaired J9\nrepaired outhole\nrepaired tilt\nundo\nrepaired bumper\n22\n32\n21\n' ./workshop --faults 2 22 <<'END'
Take the balls out first.
At any question, you can type undo, or repaired and the name of a part.
Hold 22. Which switches show? (numbers, or none)
No single fault explains these results. It takes 2, counting any that you've repaired.
8 suspects.
Ready to repair:
  outhole: stuck closed
Hold 32. Which switches show? (numbers, or none)
No single fault explains these results. It takes 2, counting any that you've repaired.
4 suspects.
  green-red, sling to bumper: broken + outhole: stuck closed
  J2-2: bad pin + outhole: stuck closed
  column 2: dead on the board + outhole: stuck closed
  outhole: stuck closed + bumper: stuck open
Ready to repair:
  outhole: stuck closed
Hold 21. Which switches show? (numbers, or none)
No single fault explains these results. It takes 2, counting any that you've repaired.
2 suspects.
  green-red, sling to bumper: broken + outhole: stuck closed
  outhole: stuck closed + bumper: stuck open
Ready to repair:
  outhole: stuck closed
Power off. Is there continuity from sling column lug to bumper column lug? (yes or no)
No single fault explains these results. It takes 2, counting any that you've repaired.
This is what's left to repair:
  outhole: stuck closed + bumper: stuck open
What have you repaired? (repaired PART, or undo)
Sorry, that isn't an answer.
No single fault explains these results. It takes 2, counting any that you've repaired.
This is what's left to repair:
  outhole: stuck closed + bumper: stuck open
What have you repaired? (repaired PART, or undo)
Sorry, there's no part named J9.
No single fault explains these results. It takes 2, counting any that you've repaired.
This is what's left to repair:
  outhole: stuck closed + bumper: stuck open
What have you repaired? (repaired PART, or undo)
No single fault explains these results. It takes 2, counting any that you've repaired.
This is what's left to repair:
  bumper: stuck open
What have you repaired? (repaired PART, or undo)
No single fault explains these results. It takes 2, counting any that you've repaired.
This is what's left to repair:
  bumper: stuck open
What have you repaired? (repaired PART, or undo)
No single fault explains these results. It takes 2, counting any that you've repaired.
This is what's left to repair:
  bumper: stuck open
What have you repaired? (repaired PART, or undo)
No single fault explains these results. It takes 2, counting any that you've repaired.
The repairs may have mended it. Retest what failed.
Hold 22. Which switches show? (numbers, or none)
No single fault explains these results. It takes 2, counting any that you've repaired.
The repairs may have mended it. Retest what failed.
Hold 32. Which switches show? (numbers, or none)
No single fault explains these results. It takes 2, counting any that you've repaired.
The repairs may have mended it. Retest what failed.
Hold 21. Which switches show? (numbers, or none)
No single fault explains these results. It takes 2, counting any that you've repaired.
It's repaired. Each test that failed has passed since.
END

# The outhole is ready to repair long before the other fault is settled.
prints 1 '11\nrepaired outhole\nundo\n' ./workshop --faults 2 22 <<'END'
Take the balls out first.
At any question, you can type undo, or repaired and the name of a part.
Hold 22. Which switches show? (numbers, or none)
No single fault explains these results. It takes 2, counting any that you've repaired.
8 suspects.
Ready to repair:
  outhole: stuck closed
Hold 32. Which switches show? (numbers, or none)
No single fault explains these results. It takes 2, counting any that you've repaired.
8 suspects.
Hold 32. Which switches show? (numbers, or none)
No single fault explains these results. It takes 2, counting any that you've repaired.
8 suspects.
Ready to repair:
  outhole: stuck closed
Hold 32. Which switches show? (numbers, or none)
END

# A sound machine comes down to one suspect too, which isn't ready to repair.
for limit in 1 2 3; do
  ends_with 0 "${normal}12 31 32\n" ./workshop --faults $limit <<'END'
Every result is normal, but these aren't ruled out:
  right target: shorted diode
Hold 32 31 12. Which switches show? (numbers, or none)
Every result is normal, and no suspect is left.
END
done

# A repair is taken at any question. No two faults then explain what shows.
prints 0 'repaired F1\n11 12 21\n' ./workshop --faults 2 <<'END'
Take the balls out first.
At any question, you can type undo, or repaired and the name of a part.
52 suspects.
Hold 32. Which switches show? (numbers, or none)
51 suspects.
Hold 32. Which switches show? (numbers, or none)
No single fault explains these results.
Nor do up to 2 together.
A test has failed since these repairs. If one didn't hold, redo it and undo back to it:
  F1
Was an answer wrong? (undo, or no)
END

# With --faults 1, a silent switch needs no question. The input may end at the wait for a repair.
ends_with 0 '21\nnone\nyes\nno\n' ./workshop 22 --faults 1 <<'END'
One fault explains these results:
  J3-2: bad pin
What have you repaired? (repaired PART, or undo)
END

# A name that isn't UTF-8 is refused like any other. Without --faults, a repair isn't an answer.
run 1 'repaired \377\n' ./workshop --faults 3
grep -aq "^Sorry, there's no part named" screen.txt
run 1 'repaired F1\n' ./workshop
grep -q "^Sorry, that isn't an answer" screen.txt

for arguments in 'abc' '--faults' '--faults 0' '--faults 4' '--faults 2x' '--faults 2 --faults 2' '11 12'; do
  refuses 'usage: workshop [--faults 1|2|3] [SILENT_SWITCH]' ./workshop $arguments
done

# The silent switch is asked about until it has a reading, and again if that's taken back.
prints 1 '11.\n111\nyes\nundo\nrepaired F1\n11\nundo\n' ./workshop --faults 2 22 <<'END'
Take the balls out first.
At any question, you can type undo, or repaired and the name of a part.
Hold 22. Which switches show? (numbers, or none)
Sorry, that isn't an answer.
Hold 22. Which switches show? (numbers, or none)
Sorry, there's no switch 111.
Hold 22. Which switches show? (numbers, or none)
Sorry, holding switches shows switches, and other tests show yes or no.
Hold 22. Which switches show? (numbers, or none)
Sorry, that isn't an answer.
Hold 22. Which switches show? (numbers, or none)
Hold 22. Which switches show? (numbers, or none)
No single fault explains these results. It takes 2, counting any that you've repaired.
8 suspects.
Ready to repair:
  outhole: stuck closed
A test has failed since these repairs. If one didn't hold, redo it and undo back to it:
  F1
Hold 32. Which switches show? (numbers, or none)
Hold 22. Which switches show? (numbers, or none)
END

# The silent switch is asked about if its assumed reading is taken back.
prints 1 'undo\nnone\n' ./workshop 22 <<'END'
Take the balls out first.
11 suspects.
Hold 21. Which switches show? (numbers, or none)
Hold 22. Which switches show? (numbers, or none)
11 suspects.
Hold 21. Which switches show? (numbers, or none)
END

# A silent switch that the machine doesn't have is refused before anything else is printed.
refuses "Sorry, there's no switch 99." ./workshop 99
refuses "Sorry, there's no switch 99." ./workshop --faults 2 99

# The repair of J2-3 doesn't hold. No test has failed since that of F1. Then J2-3 is redone.
prints 0 'none\n12\nnone\nno\nrepaired J2-3\nnone\nnone\nrepaired F1\nundo\nundo\nundo\n32\n31\nyes\n' ./workshop --faults 3 <<'END'
Take the balls out first.
At any question, you can type undo, or repaired and the name of a part.
52 suspects.
Hold 32. Which switches show? (numbers, or none)
12 suspects.
Hold 12. Which switches show? (numbers, or none)
6 suspects.
  green-orange, target to target: broken
  white-red, tilt to bumper: broken
  white-red, bumper to right target: broken
  J2-3: bad pin
  column 3: dead on the board
  right target: stuck open
Hold 31. Which switches show? (numbers, or none)
2 suspects.
  J2-3: bad pin
  column 3: dead on the board
Power off. Is there continuity from left target column lug to driver 3? (yes or no)
One fault explains these results:
  J2-3: bad pin
What have you repaired? (repaired PART, or undo)
The repairs may have mended it. Retest what failed.
Hold 32. Which switches show? (numbers, or none)
No single fault explains these results. It takes 2, counting any that you've repaired.
5 suspects.
  green-orange, target to target: broken
  white-red, tilt to bumper: broken
  white-red, bumper to right target: broken
  column 3: dead on the board
  right target: stuck open
A test has failed since these repairs. If one didn't hold, redo it and undo back to it:
  J2-3
Hold 31. Which switches show? (numbers, or none)
No single fault explains these results. It takes 2, counting any that you've repaired.
This is what's left to repair:
  column 3: dead on the board
A test has failed since these repairs. If one didn't hold, redo it and undo back to it:
  J2-3
What have you repaired? (repaired PART, or undo)
No single fault explains these results. It takes 2, counting any that you've repaired.
This is what's left to repair:
  column 3: dead on the board
A test has failed since these repairs. If one didn't hold, redo it and undo back to it:
  J2-3
What have you repaired? (repaired PART, or undo)
No single fault explains these results. It takes 2, counting any that you've repaired.
This is what's left to repair:
  column 3: dead on the board
A test has failed since these repairs. If one didn't hold, redo it and undo back to it:
  J2-3
What have you repaired? (repaired PART, or undo)
No single fault explains these results. It takes 2, counting any that you've repaired.
5 suspects.
  green-orange, target to target: broken
  white-red, tilt to bumper: broken
  white-red, bumper to right target: broken
  column 3: dead on the board
  right target: stuck open
A test has failed since these repairs. If one didn't hold, redo it and undo back to it:
  J2-3
Hold 31. Which switches show? (numbers, or none)
The repairs may have mended it. Retest what failed.
Hold 32. Which switches show? (numbers, or none)
The repairs may have mended it. Retest what failed.
Hold 31. Which switches show? (numbers, or none)
The repairs may have mended it. Retest what failed.
Power off. Is there continuity from left target column lug to driver 3? (yes or no)
It's repaired. Each test that failed has passed since.
END

# A wrong answer that nothing explains can be taken back.
prints 0 '12\nyes\nundo\n21\nnone\nyes\nno\n' ./workshop 22 <<'END'
Take the balls out first.
11 suspects.
Hold 21. Which switches show? (numbers, or none)
No single fault explains these results.
Was an answer wrong? (undo, or no)
Sorry, that isn't an answer.
No single fault explains these results.
Was an answer wrong? (undo, or no)
11 suspects.
Hold 21. Which switches show? (numbers, or none)
6 suspects.
  green-red, sling to bumper: broken
  white-red, J3 to tilt: broken
  white-red, tilt to bumper: broken
  J3-2: bad pin
  row 2: dead on the board
  bumper: stuck open
Hold 12. Which switches show? (numbers, or none)
3 suspects.
  white-red, J3 to tilt: broken
  J3-2: bad pin
  row 2: dead on the board
Power off. Is there continuity from J3-2 plug to tilt row lug? (yes or no)
2 suspects.
  J3-2: bad pin
  row 2: dead on the board
Power off. Is there continuity from J3-2 plug to receiver 2? (yes or no)
One fault explains these results:
  J3-2: bad pin
END

# If it wasn't wrong, or the input ends there, the verdict stands.
for answers in '12\nno\nundo\n' '12\n'; do
  prints 0 "$answers" ./workshop 22 <<'END'
Take the balls out first.
11 suspects.
Hold 21. Which switches show? (numbers, or none)
No single fault explains these results.
Was an answer wrong? (undo, or no)
END
done

# A repair that didn't hold may be why nothing explains the results.
ends_with 0 '21\nnone\nyes\nno\nrepaired J3-2\nnone\n' ./workshop --faults 1 22 <<'END'
No single fault explains these results.
A test has failed since these repairs. If one didn't hold, redo it and undo back to it:
  J3-2
Was an answer wrong? (undo, or no)
END

# A fault that comes and goes gets a sound part blamed. J3-2 was open, and now makes contact.
ends_with 0 '21\n12\n32\nyes\n' ./workshop 22 <<'END'
One fault explains these results:
  bumper: stuck open
END

# A short between columns 2 and 3 passes for a switch stuck closed.
prints 0 '22 32\n' ./workshop <<'END'
Take the balls out first.
52 suspects.
Hold 32. Which switches show? (numbers, or none)
One fault explains these results:
  bumper: stuck closed
END

# The warning lists each part once, in the order first repaired.
ends_with 1 'repaired J2\nrepaired F1\nrepaired J2\nnone\n' ./workshop --faults 2 <<'END'
10 suspects.
A test has failed since these repairs. If one didn't hold, redo it and undo back to it:
  J2
  F1
Hold 12. Which switches show? (numbers, or none)
END

# A line may end with a carriage return too, and the last with nothing.
run 0 '21\nnone\nyes\nno\n' ./workshop 22
mv screen.txt plain.txt
prints 0 '21\r\nnone\r\nyes\r\nno' ./workshop 22 < plain.txt

# The left target is closed at rest, and stuck closed.
prints 0 '31\n' ./opto_workshop 31 <<'END'
Take the balls out first.
Switch 31 (left target) is closed at rest, and holding it opens it. List it whenever it shows.
Hold 31. 31 is closed at rest, so hold it open. Which switches show? (numbers, or none)
One fault explains these results:
  left target: stuck closed
END

# The bumper is stuck open. The left target still shows, since it isn't held.
prints 0 '31\n31 32\n21 31\nyes\n' ./opto_workshop 22 <<'END'
Take the balls out first.
Switch 31 (left target) is closed at rest, and holding it opens it. List it whenever it shows.
Hold 22. Which switches show? (numbers, or none)
8 suspects.
Hold 32. Which switches show? (numbers, or none)
4 suspects.
  green-red, sling to bumper: broken
  J2-2: bad pin
  column 2: dead on the board
  bumper: stuck open
Hold 21. Which switches show? (numbers, or none)
2 suspects.
  green-red, sling to bumper: broken
  bumper: stuck open
Power off. Is there continuity from sling column lug to bumper column lug? (yes or no)
One fault explains these results:
  bumper: stuck open
END

# A typo doesn't lose the silent switch without --faults either.
prints 1 '31.\n31\n' ./opto_workshop 22 <<'END'
Take the balls out first.
Switch 31 (left target) is closed at rest, and holding it opens it. List it whenever it shows.
Hold 22. Which switches show? (numbers, or none)
Sorry, that isn't an answer.
Hold 22. Which switches show? (numbers, or none)
8 suspects.
Hold 32. Which switches show? (numbers, or none)
END

# Tied suspects can share faults too, and each has a line of its own.
ends_with 0 '11\n11\n11 32\nno\nyes\n' ./opto_workshop --faults 3 22 <<'END'
No test on offer tells these apart:
  white-brown, outhole to sling: broken + column 2: dead on the board + outhole: stuck closed
  white-brown, outhole to sling: broken + outhole: stuck closed + bumper: stuck open
Ready to repair:
  white-brown, outhole to sling: broken
  outhole: stuck closed
What have you repaired? (repaired PART, or undo)
END
