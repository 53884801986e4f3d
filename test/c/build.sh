# Each script that calls the library from C begins by reading this. The scripts run side by side, so
# each builds the library in a folder of its own, $out.
set -eu

out=dist/scripts/$(basename "$0" .sh)
stet build --lib c pinball.stet -o "$out/lib"

# compile NAME SOURCE [FLAG...] makes the program $out/NAME.
compile() {
  name=$1
  shift
  cc -O2 -Wall -Wextra -Werror -iquote "$out/lib" -iquote hosts/c "$@" "$out/lib/pinball_rt.c" \
    "$out/lib/libpinball.a" -pthread -o "$out/$name"
}
