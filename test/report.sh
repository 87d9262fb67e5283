#!/bin/sh
# Saves a report that's larger than a pipe holds, while its reader is slow or has gone.
set -eu

mkdir -p card red blue
echo odd > "card/$(printf 'not utf8 \377\nSAFE TO REUSE')"

# The cards that aren't there all finish at once.
offload() {
  code=0
  "$PROGRAM" card $(seq -f 'missing-%g' 1000) --internal red --internal blue "$@" || code=$?
  echo "$code" > code
}

offload --report slow.txt 2> errors | { sleep 1; cat; } > out
[ "$(cat code)" = 1 ]
for drive in red blue; do
  cmp out "$drive/slow.txt"
  grep -aq "report saved as $drive/slow.txt$" errors
  [ ! -e "$drive/.offload-unfinished" ]
done

offload --report lost.txt 2>&1 | true
[ "$(cat code)" = 3 ]
cmp red/lost.txt blue/lost.txt
[ "$(LC_ALL=C sort out | cksum)" = "$(LC_ALL=C sort red/lost.txt | cksum)" ]
