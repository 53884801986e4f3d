#!/bin/sh
# Runs both searches on large machines, and checks that `follow` doesn't take too long.
. test/c/build.sh

compile large test/c/large.c
"$out/large" 16

compile neglected test/c/neglected.c
"$out/neglected" 10 0
"$out/neglected" 4 8

compile reordered test/c/reordered.c
"$out/reordered"
