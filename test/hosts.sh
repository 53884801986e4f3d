#!/bin/sh
# Builds the library for C, and runs the programs that call it.
set -eu

stet build --lib c pinball.stet -o dist/c

compile() {
  cc -O2 -Wall -Wextra -Werror -iquote dist/c "hosts/c/$1.c" dist/c/pinball_rt.c dist/c/libpinball.a \
    -pthread -o "dist/$1"
}

compile checks
dist/checks
