#!/bin/sh
# Measures all of the times in README.md. Run it from the project's top, with nothing else running.
. test/c/build.sh

compile times slow/times.c -iquote test/c
"$out/times"

compile neglected test/c/neglected.c
"$out/neglected" 50 0
"$out/neglected" 50 64
"$out/neglected" 50 0 --shared-return

compile reordered test/c/reordered.c
"$out/reordered"
