#!/bin/sh
# Types fixed answers at the workshop, and checks its exact words and exit codes. The sessions are
# in test/transcripts/.
. test/c/build.sh

compile workshop hosts/c/workshop.c
compile opto_workshop hosts/c/workshop.c -DHAS_OPTO=true
transcripts=$PWD/test/transcripts
cd "$out"

# run CODE ANSWERS COMMAND... types the answers at the command, which has to exit with that code.
run() {
  wanted=$1 typed=$2
  shift 2
  code=0
  printf "$typed" | "$@" > screen.txt 2> errors.txt || code=$?
  if [ $code != "$wanted" ]; then
    printf '%s\n' "$* exited with $code, and not $wanted, after $typed" | cat - errors.txt >&2
    exit 1
  fi
}

# Does that, and compares all that's printed with standard input.
prints() {
  run "$@"
  diff -u - screen.txt
}

# The same, for just the last lines.
ends_with() {
  run "$@"
  cat > ending.txt
  tail -n $(wc -l < ending.txt) screen.txt | diff -u ending.txt -
}

# refuses MESSAGE COMMAND... checks that it prints only this, on standard error, and exits with 2.
refuses() {
  message=$1
  shift
  prints 2 '' "$@" < /dev/null
  echo "$message" | diff -u - errors.txt
}

for file in "$transcripts"/*.sh; do . "$file"; done
