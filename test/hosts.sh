#!/bin/sh
# Builds the library for C, and runs the programs that call it.
set -eu

stet build --lib c pinball.stet -o dist/c

# Any arguments after the program's name are for the compiler.
compile() {
  program=$1
  shift
  cc -O2 -Wall -Wextra -Werror "$@" -iquote dist/c "hosts/c/$program.c" dist/c/pinball_rt.c \
    dist/c/libpinball.a -pthread -o "dist/$program"
}

compile checks
dist/checks

compile large
dist/large 16

compile neglected
dist/neglected 10 0
dist/neglected 4 8

compile workshop
compile restorer
dist/restorer dist/workshop

# Gives the workshop these answers, and compares all that it prints with standard input.
session() {
  answers=$1
  shift
  printf "$answers" | dist/workshop "$@" > dist/session.txt
  diff -u - dist/session.txt
}

session '21\nnone\nyes\nno\n' 22 <<'END'
Take the balls out first.
11 suspects.
Hold 21. Which switches show? (numbers, or none)
6 suspects.
  green-red, sling to bumper: broken
  white-red, J3 to tilt: broken
  white-red, tilt to bumper: broken
  J3-2: bad pin
  row 2: dead on the board
  bumper: stuck open
Hold 12. Which switches show? (numbers, or none)
3 suspects.
  white-red, J3 to tilt: broken
  J3-2: bad pin
  row 2: dead on the board
Power off. Is there continuity from J3-2 plug to tilt row lug? (yes or no)
2 suspects.
  J3-2: bad pin
  row 2: dead on the board
Power off. Is there continuity from J3-2 plug to receiver 2? (yes or no)
One fault explains these results:
  J3-2: bad pin
END

session '99\nyes\nwhat\n32\nundo\n32, 11 21\n' <<'END'
Take the balls out first.
52 suspects.
Hold 32. Which switches show? (numbers, or none)
Sorry, there's no switch 99.
52 suspects.
Hold 32. Which switches show? (numbers, or none)
Sorry, holding switches shows switches, and other tests show yes or no.
52 suspects.
Hold 32. Which switches show? (numbers, or none)
Sorry, that isn't an answer.
52 suspects.
Hold 32. Which switches show? (numbers, or none)
32 suspects.
Hold 21. Which switches show? (numbers, or none)
52 suspects.
Hold 32. Which switches show? (numbers, or none)
No single fault explains these results.
END

# The right target's diode is shorted, which none of the first 13 tests shows.
normal='32\n21\n12\nyes\n31\n22\n11\nyes\n11 12 21\n11 21 22\n11 31 32\n11 12 22\n12 21 22\n'
printf "${normal}11 12 31 32\n" | dist/workshop > dist/session.txt
tail -n 5 dist/session.txt > dist/ending.txt
diff -u - dist/ending.txt <<'END'
Every result is normal, but these aren't ruled out:
  right target: shorted diode
Hold 32 31 12. Which switches show? (numbers, or none)
One fault explains these results:
  right target: shorted diode
END

# From here on, the left target is closed at rest.
compile workshop -DHAS_OPTO=true
compile restorer -DHAS_OPTO=true
dist/restorer dist/workshop

# It's stuck closed.
session '31\n' 31 <<'END'
Take the balls out first.
Switch 31 (left target) is closed at rest, and holding it opens it. List it whenever it shows.
Hold 31. 31 is closed at rest, so hold it open. Which switches show? (numbers, or none)
One fault explains these results:
  left target: stuck closed
END

# The bumper is stuck open. The left target still shows, since it isn't held.
session '31\n31 32\n21 31\nyes\n' 22 <<'END'
Take the balls out first.
Switch 31 (left target) is closed at rest, and holding it opens it. List it whenever it shows.
Hold 22. Which switches show? (numbers, or none)
8 suspects.
Hold 32. Which switches show? (numbers, or none)
4 suspects.
  green-red, sling to bumper: broken
  J2-2: bad pin
  column 2: dead on the board
  bumper: stuck open
Hold 21. Which switches show? (numbers, or none)
2 suspects.
  green-red, sling to bumper: broken
  bumper: stuck open
Power off. Is there continuity from sling column lug to bumper column lug? (yes or no)
One fault explains these results:
  bumper: stuck open
END
