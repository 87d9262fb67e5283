#!/bin/sh
# Runs the built program, $PROGRAM, on real files.
set -eu

mkdir card
echo take > card/a.mov
"$PROGRAM" card | grep -q a.mov
