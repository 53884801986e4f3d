# Typos, wrong answers and bad arguments.

# A slip is refused, and the question is asked again.
prints 0 '99\nyes\nwhat\n32\nundo\n32, 11 21\n' ./workshop <<'END'
Take the balls out first.
52 suspects.
Hold 32. Which switches show? (numbers, or none)
Sorry, there's no switch 99.
52 suspects.
Hold 32. Which switches show? (numbers, or none)
Sorry, holding switches shows switches, and other tests show yes or no.
52 suspects.
Hold 32. Which switches show? (numbers, or none)
Sorry, that isn't an answer.
52 suspects.
Hold 32. Which switches show? (numbers, or none)
32 suspects.
Hold 21. Which switches show? (numbers, or none)
52 suspects.
Hold 32. Which switches show? (numbers, or none)
No single fault explains these results.
Was an answer wrong? (undo, or no)
END

# A name that isn't UTF-8 is refused like any other. Without --faults, a repair isn't an answer.
run 1 'repaired \377\n' ./workshop --faults 3
grep -aq "^Sorry, there's no part named" screen.txt
run 1 'repaired F1\n' ./workshop
grep -q "^Sorry, that isn't an answer" screen.txt

for arguments in 'abc' '--faults' '--faults 0' '--faults 4' '--faults 2x' '--faults 2 --faults 2' '11 12'; do
  refuses 'usage: workshop [--faults 1|2|3] [SILENT_SWITCH]' ./workshop $arguments
done

# The silent switch is asked about until it has a reading, and again if that's taken back.
prints 1 '11.\n111\nyes\nundo\nrepaired F1\n11\nundo\n' ./workshop --faults 2 22 <<'END'
Take the balls out first.
At any question, you can type undo, or repaired and the name of a part.
Hold 22. Which switches show? (numbers, or none)
Sorry, that isn't an answer.
Hold 22. Which switches show? (numbers, or none)
Sorry, there's no switch 111.
Hold 22. Which switches show? (numbers, or none)
Sorry, holding switches shows switches, and other tests show yes or no.
Hold 22. Which switches show? (numbers, or none)
Sorry, that isn't an answer.
Hold 22. Which switches show? (numbers, or none)
Hold 22. Which switches show? (numbers, or none)
No single fault explains these results. It takes 2, counting any that you've repaired.
8 suspects.
Ready to repair:
  outhole: stuck closed
A test has failed since these repairs. If one didn't hold, redo it and undo back to it:
  F1
Hold 32. Which switches show? (numbers, or none)
Hold 22. Which switches show? (numbers, or none)
END

# The silent switch is asked about if its assumed reading is taken back.
prints 1 'undo\nnone\n' ./workshop 22 <<'END'
Take the balls out first.
11 suspects.
Hold 21. Which switches show? (numbers, or none)
Hold 22. Which switches show? (numbers, or none)
11 suspects.
Hold 21. Which switches show? (numbers, or none)
END

# A silent switch that the machine doesn't have is refused before anything else is printed.
refuses "Sorry, there's no switch 99." ./workshop 99
refuses "Sorry, there's no switch 99." ./workshop --faults 2 99

# A wrong answer that nothing explains can be taken back.
prints 0 '12\nyes\nundo\n21\nnone\nyes\nno\n' ./workshop 22 <<'END'
Take the balls out first.
11 suspects.
Hold 21. Which switches show? (numbers, or none)
No single fault explains these results.
Was an answer wrong? (undo, or no)
Sorry, that isn't an answer.
No single fault explains these results.
Was an answer wrong? (undo, or no)
11 suspects.
Hold 21. Which switches show? (numbers, or none)
6 suspects.
  green-red, sling to bumper: broken
  white-red, J3 to tilt: broken
  white-red, tilt to bumper: broken
  J3-2: bad pin
  row 2: dead on the board
  bumper: stuck open
Hold 12. Which switches show? (numbers, or none)
3 suspects.
  white-red, J3 to tilt: broken
  J3-2: bad pin
  row 2: dead on the board
Power off. Is there continuity from J3-2 plug to tilt row lug? (yes or no)
2 suspects.
  J3-2: bad pin
  row 2: dead on the board
Power off. Is there continuity from J3-2 plug to receiver 2? (yes or no)
One fault explains these results:
  J3-2: bad pin
END

# If it wasn't wrong, or the input ends there, the verdict stands.
for answers in '12\nno\nundo\n' '12\n'; do
  prints 0 "$answers" ./workshop 22 <<'END'
Take the balls out first.
11 suspects.
Hold 21. Which switches show? (numbers, or none)
No single fault explains these results.
Was an answer wrong? (undo, or no)
END
done

# The warning lists each part once, in the order first repaired.
ends_with 1 'repaired J2\nrepaired F1\nrepaired J2\nnone\n' ./workshop --faults 2 <<'END'
10 suspects.
A test has failed since these repairs. If one didn't hold, redo it and undo back to it:
  J2
  F1
Hold 12. Which switches show? (numbers, or none)
END

# A line may end with a carriage return too, and the last with nothing.
run 0 '21\nnone\nyes\nno\n' ./workshop 22
mv screen.txt plain.txt
prints 0 '21\r\nnone\r\nyes\r\nno' ./workshop 22 < plain.txt
