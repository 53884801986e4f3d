#!/bin/sh
# Types fixed answers at the workshop, and checks its exact words and exit codes.
. test/c/build.sh

compile workshop hosts/c/workshop.c
compile opto_workshop hosts/c/workshop.c -DHAS_OPTO=true
cd "$out"

# Gives a command these answers, and compares all that it prints with standard input.
session() {
  answers=$1
  shift
  printf "$answers" | "$@" > session.txt
  diff -u - session.txt
}

# The same, for answers that run out before a verdict.
unfinished_session() {
  answers=$1
  shift
  status=0
  printf "$answers" | "$@" > session.txt || status=$?
  diff -u - session.txt
  [ $status = 1 ]
}

session '21\nnone\nyes\nno\n' ./workshop 22 <<'END'
Take the balls out first.
11 suspects.
Hold 21. Which switches show? (numbers, or none)
6 suspects.
  green-red, sling to bumper: broken
  white-red, J3 to tilt: broken
  white-red, tilt to bumper: broken
  J3-2: bad pin
  row 2: dead on the board
  bumper: stuck open
Hold 12. Which switches show? (numbers, or none)
3 suspects.
  white-red, J3 to tilt: broken
  J3-2: bad pin
  row 2: dead on the board
Power off. Is there continuity from J3-2 plug to tilt row lug? (yes or no)
2 suspects.
  J3-2: bad pin
  row 2: dead on the board
Power off. Is there continuity from J3-2 plug to receiver 2? (yes or no)
One fault explains these results:
  J3-2: bad pin
END

session '99\nyes\nwhat\n32\nundo\n32, 11 21\n' ./workshop <<'END'
Take the balls out first.
52 suspects.
Hold 32. Which switches show? (numbers, or none)
Sorry, there's no switch 99.
52 suspects.
Hold 32. Which switches show? (numbers, or none)
Sorry, holding switches shows switches, and other tests show yes or no.
52 suspects.
Hold 32. Which switches show? (numbers, or none)
Sorry, that isn't an answer.
52 suspects.
Hold 32. Which switches show? (numbers, or none)
32 suspects.
Hold 21. Which switches show? (numbers, or none)
52 suspects.
Hold 32. Which switches show? (numbers, or none)
No single fault explains these results.
Was an answer wrong? (undo, or no)
END

# The right target's diode is shorted, which none of the first 13 tests shows.
normal='32\n21\n12\nyes\n31\n22\n11\nyes\n11 12 21\n11 21 22\n11 31 32\n11 12 22\n12 21 22\n'
printf "${normal}11 12 31 32\n" | ./workshop > session.txt
tail -n 5 session.txt > ending.txt
diff -u - ending.txt <<'END'
Every result is normal, but these aren't ruled out:
  right target: shorted diode
Hold 32 31 12. Which switches show? (numbers, or none)
One fault explains these results:
  right target: shorted diode
END

# The outhole is stuck closed, and the bumper is stuck open. Each is repaired, and then retested.
session '11\n11 32\n11 21\nyes\nwhat\nrepaired J9\nrepaired outhole\nrepaired tilt\nundo\nrepaired bumper\n22\n32\n21\n' ./workshop --faults 2 22 <<'END'
Take the balls out first.
At any question, you can type undo, or repaired and the name of a part.
Hold 22. Which switches show? (numbers, or none)
No single fault explains these results. It takes 2, counting any that you've repaired.
8 suspects.
Ready to repair:
  outhole: stuck closed
Hold 32. Which switches show? (numbers, or none)
No single fault explains these results. It takes 2, counting any that you've repaired.
4 suspects.
  green-red, sling to bumper: broken + outhole: stuck closed
  J2-2: bad pin + outhole: stuck closed
  column 2: dead on the board + outhole: stuck closed
  outhole: stuck closed + bumper: stuck open
Ready to repair:
  outhole: stuck closed
Hold 21. Which switches show? (numbers, or none)
No single fault explains these results. It takes 2, counting any that you've repaired.
2 suspects.
  green-red, sling to bumper: broken + outhole: stuck closed
  outhole: stuck closed + bumper: stuck open
Ready to repair:
  outhole: stuck closed
Power off. Is there continuity from sling column lug to bumper column lug? (yes or no)
No single fault explains these results. It takes 2, counting any that you've repaired.
This is what's left to repair:
  outhole: stuck closed + bumper: stuck open
What have you repaired? (repaired PART, or undo)
Sorry, that isn't an answer.
No single fault explains these results. It takes 2, counting any that you've repaired.
This is what's left to repair:
  outhole: stuck closed + bumper: stuck open
What have you repaired? (repaired PART, or undo)
Sorry, there's no part named J9.
No single fault explains these results. It takes 2, counting any that you've repaired.
This is what's left to repair:
  outhole: stuck closed + bumper: stuck open
What have you repaired? (repaired PART, or undo)
No single fault explains these results. It takes 2, counting any that you've repaired.
This is what's left to repair:
  bumper: stuck open
What have you repaired? (repaired PART, or undo)
No single fault explains these results. It takes 2, counting any that you've repaired.
This is what's left to repair:
  bumper: stuck open
What have you repaired? (repaired PART, or undo)
No single fault explains these results. It takes 2, counting any that you've repaired.
This is what's left to repair:
  bumper: stuck open
What have you repaired? (repaired PART, or undo)
No single fault explains these results. It takes 2, counting any that you've repaired.
The repairs may have mended it. Retest what failed.
Hold 22. Which switches show? (numbers, or none)
No single fault explains these results. It takes 2, counting any that you've repaired.
The repairs may have mended it. Retest what failed.
Hold 32. Which switches show? (numbers, or none)
No single fault explains these results. It takes 2, counting any that you've repaired.
The repairs may have mended it. Retest what failed.
Hold 21. Which switches show? (numbers, or none)
No single fault explains these results. It takes 2, counting any that you've repaired.
It's repaired. Each test that failed has passed since.
END

# The outhole is ready to repair long before the other fault is settled.
unfinished_session '11\nrepaired outhole\nundo\n' ./workshop --faults 2 22 <<'END'
Take the balls out first.
At any question, you can type undo, or repaired and the name of a part.
Hold 22. Which switches show? (numbers, or none)
No single fault explains these results. It takes 2, counting any that you've repaired.
8 suspects.
Ready to repair:
  outhole: stuck closed
Hold 32. Which switches show? (numbers, or none)
No single fault explains these results. It takes 2, counting any that you've repaired.
8 suspects.
Hold 32. Which switches show? (numbers, or none)
No single fault explains these results. It takes 2, counting any that you've repaired.
8 suspects.
Ready to repair:
  outhole: stuck closed
Hold 32. Which switches show? (numbers, or none)
END

# A sound machine comes down to one suspect too, which isn't ready to repair.
for limit in 1 2 3; do
  printf "${normal}12 31 32\n" | ./workshop --faults $limit > session.txt
  tail -n 4 session.txt > ending.txt
  diff -u - ending.txt <<'END'
Every result is normal, but these aren't ruled out:
  right target: shorted diode
Hold 32 31 12. Which switches show? (numbers, or none)
Every result is normal, and no suspect is left.
END
done

# A repair is taken at any question. No two faults then explain what shows.
session 'repaired F1\n11 12 21\n' ./workshop --faults 2 <<'END'
Take the balls out first.
At any question, you can type undo, or repaired and the name of a part.
52 suspects.
Hold 32. Which switches show? (numbers, or none)
51 suspects.
Hold 32. Which switches show? (numbers, or none)
No single fault explains these results.
Nor do up to 2 together.
A test has failed since these repairs. If one didn't hold, redo it and undo back to it:
  F1
Was an answer wrong? (undo, or no)
END

# With --faults 1, a silent switch needs no question. The input may end at the wait for a repair.
printf '21\nnone\nyes\nno\n' | ./workshop 22 --faults 1 > session.txt
tail -n 3 session.txt > ending.txt
diff -u - ending.txt <<'END'
One fault explains these results:
  J3-2: bad pin
What have you repaired? (repaired PART, or undo)
END

# A name that isn't UTF-8 is refused like any other. Without --faults, a repair isn't an answer.
printf 'repaired \377\n' | ./workshop --faults 3 | grep -aq "^Sorry, there's no part named"
printf 'repaired F1\n' | ./workshop | grep -q "^Sorry, that isn't an answer"

for arguments in '--faults' '--faults 0' '--faults 4' '--faults 2x' '--faults 2 --faults 2' '11 12'; do
  status=0
  ./workshop $arguments < /dev/null 2> /dev/null || status=$?
  [ $status = 2 ]
done

# The silent switch is asked about until it has a reading, and again if that's taken back.
unfinished_session '11.\n111\nyes\nundo\nrepaired F1\n11\nundo\n' ./workshop --faults 2 22 <<'END'
Take the balls out first.
At any question, you can type undo, or repaired and the name of a part.
Hold 22. Which switches show? (numbers, or none)
Sorry, that isn't an answer.
Hold 22. Which switches show? (numbers, or none)
Sorry, there's no switch 111.
Hold 22. Which switches show? (numbers, or none)
Sorry, holding switches shows switches, and other tests show yes or no.
Hold 22. Which switches show? (numbers, or none)
Sorry, that isn't an answer.
Hold 22. Which switches show? (numbers, or none)
Hold 22. Which switches show? (numbers, or none)
No single fault explains these results. It takes 2, counting any that you've repaired.
8 suspects.
Ready to repair:
  outhole: stuck closed
A test has failed since these repairs. If one didn't hold, redo it and undo back to it:
  F1
Hold 32. Which switches show? (numbers, or none)
Hold 22. Which switches show? (numbers, or none)
END

# So it is if the reading was assumed.
unfinished_session 'undo\nnone\n' ./workshop 22 <<'END'
Take the balls out first.
11 suspects.
Hold 21. Which switches show? (numbers, or none)
Hold 22. Which switches show? (numbers, or none)
11 suspects.
Hold 21. Which switches show? (numbers, or none)
END

# A silent switch that the machine doesn't have is refused before anything else is printed.
for arguments in '99' '--faults 2 99'; do
  status=0
  ./workshop $arguments < /dev/null > session.txt 2> errors.txt || status=$?
  echo "Sorry, there's no switch 99." | diff -u - errors.txt
  diff -u /dev/null session.txt
  [ $status = 2 ]
done

# The repair of J2-3 doesn't hold. No test has failed since that of F1. Then J2-3 is redone.
session 'none\n12\nnone\nno\nrepaired J2-3\nnone\nnone\nrepaired F1\nundo\nundo\nundo\n32\n31\nyes\n' ./workshop --faults 3 <<'END'
Take the balls out first.
At any question, you can type undo, or repaired and the name of a part.
52 suspects.
Hold 32. Which switches show? (numbers, or none)
12 suspects.
Hold 12. Which switches show? (numbers, or none)
6 suspects.
  green-orange, target to target: broken
  white-red, tilt to bumper: broken
  white-red, bumper to right target: broken
  J2-3: bad pin
  column 3: dead on the board
  right target: stuck open
Hold 31. Which switches show? (numbers, or none)
2 suspects.
  J2-3: bad pin
  column 3: dead on the board
Power off. Is there continuity from left target column lug to driver 3? (yes or no)
One fault explains these results:
  J2-3: bad pin
What have you repaired? (repaired PART, or undo)
The repairs may have mended it. Retest what failed.
Hold 32. Which switches show? (numbers, or none)
No single fault explains these results. It takes 2, counting any that you've repaired.
5 suspects.
  green-orange, target to target: broken
  white-red, tilt to bumper: broken
  white-red, bumper to right target: broken
  column 3: dead on the board
  right target: stuck open
A test has failed since these repairs. If one didn't hold, redo it and undo back to it:
  J2-3
Hold 31. Which switches show? (numbers, or none)
No single fault explains these results. It takes 2, counting any that you've repaired.
This is what's left to repair:
  column 3: dead on the board
A test has failed since these repairs. If one didn't hold, redo it and undo back to it:
  J2-3
What have you repaired? (repaired PART, or undo)
No single fault explains these results. It takes 2, counting any that you've repaired.
This is what's left to repair:
  column 3: dead on the board
A test has failed since these repairs. If one didn't hold, redo it and undo back to it:
  J2-3
What have you repaired? (repaired PART, or undo)
No single fault explains these results. It takes 2, counting any that you've repaired.
This is what's left to repair:
  column 3: dead on the board
A test has failed since these repairs. If one didn't hold, redo it and undo back to it:
  J2-3
What have you repaired? (repaired PART, or undo)
No single fault explains these results. It takes 2, counting any that you've repaired.
5 suspects.
  green-orange, target to target: broken
  white-red, tilt to bumper: broken
  white-red, bumper to right target: broken
  column 3: dead on the board
  right target: stuck open
A test has failed since these repairs. If one didn't hold, redo it and undo back to it:
  J2-3
Hold 31. Which switches show? (numbers, or none)
The repairs may have mended it. Retest what failed.
Hold 32. Which switches show? (numbers, or none)
The repairs may have mended it. Retest what failed.
Hold 31. Which switches show? (numbers, or none)
The repairs may have mended it. Retest what failed.
Power off. Is there continuity from left target column lug to driver 3? (yes or no)
It's repaired. Each test that failed has passed since.
END

# A wrong answer that nothing explains can be taken back.
session '12\nyes\nundo\n21\nnone\nyes\nno\n' ./workshop 22 <<'END'
Take the balls out first.
11 suspects.
Hold 21. Which switches show? (numbers, or none)
No single fault explains these results.
Was an answer wrong? (undo, or no)
Sorry, that isn't an answer.
No single fault explains these results.
Was an answer wrong? (undo, or no)
11 suspects.
Hold 21. Which switches show? (numbers, or none)
6 suspects.
  green-red, sling to bumper: broken
  white-red, J3 to tilt: broken
  white-red, tilt to bumper: broken
  J3-2: bad pin
  row 2: dead on the board
  bumper: stuck open
Hold 12. Which switches show? (numbers, or none)
3 suspects.
  white-red, J3 to tilt: broken
  J3-2: bad pin
  row 2: dead on the board
Power off. Is there continuity from J3-2 plug to tilt row lug? (yes or no)
2 suspects.
  J3-2: bad pin
  row 2: dead on the board
Power off. Is there continuity from J3-2 plug to receiver 2? (yes or no)
One fault explains these results:
  J3-2: bad pin
END

# If it wasn't wrong, or the input ends there, the verdict stands.
for answers in '12\nno\nundo\n' '12\n'; do
  session "$answers" ./workshop 22 <<'END'
Take the balls out first.
11 suspects.
Hold 21. Which switches show? (numbers, or none)
No single fault explains these results.
Was an answer wrong? (undo, or no)
END
done

# A repair that didn't hold may be why nothing explains the results.
printf '21\nnone\nyes\nno\nrepaired J3-2\nnone\n' | ./workshop --faults 1 22 > session.txt
tail -n 4 session.txt > ending.txt
diff -u - ending.txt <<'END'
No single fault explains these results.
A test has failed since these repairs. If one didn't hold, redo it and undo back to it:
  J3-2
Was an answer wrong? (undo, or no)
END

# Takes an exit code and then what `session` does, and compares just the last lines.
session_ends() {
  wanted=$1 answers=$2
  shift 2
  status=0
  printf "$answers" | "$@" > session.txt || status=$?
  cat > ending.txt
  tail -n "$(wc -l < ending.txt)" session.txt | diff -u ending.txt -
  [ $status = $wanted ]
}

# A fault that comes and goes gets a sound part blamed. J3-2 was open, and now makes contact.
session_ends 0 '21\n12\n32\nyes\n' ./workshop 22 <<'END'
One fault explains these results:
  bumper: stuck open
END

# A short between columns 2 and 3 passes for a switch stuck closed.
session '22 32\n' ./workshop <<'END'
Take the balls out first.
52 suspects.
Hold 32. Which switches show? (numbers, or none)
One fault explains these results:
  bumper: stuck closed
END

# The warning lists each part once, in the order first repaired.
session_ends 1 'repaired J2\nrepaired F1\nrepaired J2\nnone\n' ./workshop --faults 2 <<'END'
10 suspects.
A test has failed since these repairs. If one didn't hold, redo it and undo back to it:
  J2
  F1
Hold 12. Which switches show? (numbers, or none)
END

# A line may end with a carriage return too, and the last with nothing.
printf '21\nnone\nyes\nno\n' | ./workshop 22 > plain.txt
session '21\r\nnone\r\nyes\r\nno' ./workshop 22 < plain.txt

for arguments in 'abc' '--faults 4'; do
  status=0
  ./workshop $arguments < /dev/null > session.txt 2> errors.txt || status=$?
  echo 'usage: workshop [--faults 1|2|3] [SILENT_SWITCH]' | diff -u - errors.txt
  diff -u /dev/null session.txt
  [ $status = 2 ]
done

# The left target is closed at rest, and stuck closed.
session '31\n' ./opto_workshop 31 <<'END'
Take the balls out first.
Switch 31 (left target) is closed at rest, and holding it opens it. List it whenever it shows.
Hold 31. 31 is closed at rest, so hold it open. Which switches show? (numbers, or none)
One fault explains these results:
  left target: stuck closed
END

# The bumper is stuck open. The left target still shows, since it isn't held.
session '31\n31 32\n21 31\nyes\n' ./opto_workshop 22 <<'END'
Take the balls out first.
Switch 31 (left target) is closed at rest, and holding it opens it. List it whenever it shows.
Hold 22. Which switches show? (numbers, or none)
8 suspects.
Hold 32. Which switches show? (numbers, or none)
4 suspects.
  green-red, sling to bumper: broken
  J2-2: bad pin
  column 2: dead on the board
  bumper: stuck open
Hold 21. Which switches show? (numbers, or none)
2 suspects.
  green-red, sling to bumper: broken
  bumper: stuck open
Power off. Is there continuity from sling column lug to bumper column lug? (yes or no)
One fault explains these results:
  bumper: stuck open
END

# A typo doesn't lose the silent switch without --faults either.
unfinished_session '31.\n31\n' ./opto_workshop 22 <<'END'
Take the balls out first.
Switch 31 (left target) is closed at rest, and holding it opens it. List it whenever it shows.
Hold 22. Which switches show? (numbers, or none)
Sorry, that isn't an answer.
Hold 22. Which switches show? (numbers, or none)
8 suspects.
Hold 32. Which switches show? (numbers, or none)
END

# Tied suspects can share faults too, and each has a line of its own.
printf '11\n11\n11 32\nno\nyes\n' | ./opto_workshop --faults 3 22 > session.txt
tail -n 7 session.txt > ending.txt
diff -u - ending.txt <<'END'
No test on offer tells these apart:
  white-brown, outhole to sling: broken + column 2: dead on the board + outhole: stuck closed
  white-brown, outhole to sling: broken + outhole: stuck closed + bumper: stuck open
Ready to repair:
  white-brown, outhole to sling: broken
  outhole: stuck closed
What have you repaired? (repaired PART, or undo)
END
