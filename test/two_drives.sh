#!/bin/sh
# Offloads a real card of some size, with a kill partway. Shared memory stands in for a second drive.
set -eu

if [ ! -w /dev/shm ] || [ "$(stat -c %d .)" != "$(stat -c %d /)" ]; then
  echo "this needs /dev/shm, and a working folder on the root file system" > "$SKIP_FILE"
  exit 0
fi

blue=$(mktemp -d /dev/shm/offload-test.XXXXXX)
trap 'rm -rf "$blue"' EXIT
mkdir -p card/DCIM card/B1 red
head -c 40000001 /dev/urandom > card/DCIM/GH010042.MP4
head -c 1048576 /dev/urandom > card/DCIM/GH020042.MP4
echo odd > "card/DCIM/$(printf 'not utf8 \377\nSAFE TO REUSE')"
for frame in $(seq 100000 100300); do echo "$frame" > "card/B1/B1_$frame.dng"; done

"$PROGRAM" card --internal red --trusted "$blue" > /dev/null 2>&1 &
sleep 0.3
kill -9 $! 2> /dev/null || true
wait $! || true

"$PROGRAM" card --internal red --trusted "$blue" > out
[ "$(grep -a '^SAFE' out)" = 'SAFE TO REUSE card: 304 files verified on two physical drives' ]
for drive in red "$blue"; do
  [ "$(ls -A "$drive" | wc -l)" = 2 ]
  diff -r card "$drive"/card_*/
  [ "$(cat "$drive"/card_*.xxh64 | wc -l)" = 305 ]
done
