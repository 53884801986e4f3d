#!/bin/sh
# Has a careful restorer and a fumbler play sessions at the workshop, without and with the opto.
. test/c/build.sh

play() {
  machine=$1 has_opto=$2
  compile "workshop_$machine" hosts/c/workshop.c -DHAS_OPTO="$has_opto"
  for player in restorer fumbler; do
    compile "${player}_$machine" "test/c/$player.c" -DHAS_OPTO="$has_opto"
    "$out/${player}_$machine" "$out/workshop_$machine"
  done
}

play plain false
play opto true
