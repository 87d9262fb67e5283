#!/bin/sh
# Runs the built program, $PROGRAM, on real files, with the real /sys and dd.
set -eu

mkdir -p card/DCIM red also_red
head -c 3000001 /dev/urandom > card/DCIM/C0001.MP4

# These folders are on the system's drive, as a bare mount point is.
code=0
"$PROGRAM" card --to red --trusted also_red > out 2> errors || code=$?
[ "$code" = 2 ]
[ "$(grep -c 'give it with --internal$' errors)" = 2 ]
[ -z "$(cat out; ls -A red; ls -A also_red)" ]

# Two folders on one drive get one copy, which doesn't clear the card, even on the editor's word.
code=0
"$PROGRAM" card --internal red --internal also_red > out || code=$?
[ "$code" = 1 ]
grep -q '^DO NOT ERASE card: 1 of 1 file' out
cmp card/DCIM/C0001.MP4 ./*red/card_*/DCIM/C0001.MP4
