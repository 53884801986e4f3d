# Searches that end at a verdict, with no repairs.

# Switch 22 is silent because J3-2 is bad.
prints 0 '21\nnone\nyes\nno\n' ./workshop 22 <<'END'
Take the balls out first.
11 suspects.
Hold 21. Which switches show? (numbers, or none)
6 suspects.
  green-red, sling to bumper: broken
  white-red, J3 to tilt: broken
  white-red, tilt to bumper: broken
  J3-2: bad pin
  row 2: dead on the board
  bumper: stuck open
Hold 12. Which switches show? (numbers, or none)
3 suspects.
  white-red, J3 to tilt: broken
  J3-2: bad pin
  row 2: dead on the board
Power off. Is there continuity from J3-2 plug to tilt row lug? (yes or no)
2 suspects.
  J3-2: bad pin
  row 2: dead on the board
Power off. Is there continuity from J3-2 plug to receiver 2? (yes or no)
One fault explains these results:
  J3-2: bad pin
END

# The right target's diode is shorted, which none of the first 13 tests shows.
normal='32\n21\n12\nyes\n31\n22\n11\nyes\n11 12 21\n11 21 22\n11 31 32\n11 12 22\n12 21 22\n'
ends_with 0 "${normal}11 12 31 32\n" ./workshop <<'END'
Every result is normal, but these aren't ruled out:
  right target: shorted diode
Hold 32 31 12. Which switches show? (numbers, or none)
One fault explains these results:
  right target: shorted diode
END

# A sound machine comes down to one suspect too, which isn't ready to repair.
for limit in 1 2 3; do
  ends_with 0 "${normal}12 31 32\n" ./workshop --faults $limit <<'END'
Every result is normal, but these aren't ruled out:
  right target: shorted diode
Hold 32 31 12. Which switches show? (numbers, or none)
Every result is normal, and no suspect is left.
END
done

# A fault that comes and goes gets a sound part blamed. J3-2 was open, and now makes contact.
ends_with 0 '21\n12\n32\nyes\n' ./workshop 22 <<'END'
One fault explains these results:
  bumper: stuck open
END

# A short between columns 2 and 3 passes for a switch stuck closed.
prints 0 '22 32\n' ./workshop <<'END'
Take the balls out first.
52 suspects.
Hold 32. Which switches show? (numbers, or none)
One fault explains these results:
  bumper: stuck closed
END
