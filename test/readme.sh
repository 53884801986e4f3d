#!/bin/sh
# Saves README.md's C files, runs its commands, and compares what they print with what it shows.
. test/c/build.sh

# This folder stands in for the project's top, and the library just built for the release.
top=$PWD
rm -rf "$out/top"
mkdir "$out/top"
cd "$out/top"
cp -R "$top/hosts" hosts
cp -R ../lib out

awk '
  /^```c / { file = $2; next }
  /^```console$/ { file = "shown.txt"; next }
  /^```/ { file = "" }
  file { print > file }
' "$top/README.md"

grep '^\$ ' shown.txt > commands.txt
while read -r _ command; do
  printf '$ %s\n' "$command"
  sh -c "$command" < /dev/null 2>&1 || echo "It exited with $?."
done < commands.txt > printed.txt
diff -u shown.txt printed.txt
