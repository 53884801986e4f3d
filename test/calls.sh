#!/bin/sh
# Calls the library from C, also on several threads.
. test/c/build.sh

compile checks test/c/checks.c
"$out/checks"
