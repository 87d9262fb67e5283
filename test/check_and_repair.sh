#!/bin/sh
# Offloads a real card, erases it, and damages both drives. Shared memory stands in for the second.
set -eu

if [ ! -w /dev/shm ] || [ "$(stat -c %d .)" != "$(stat -c %d /)" ]; then
  echo "this needs /dev/shm, and a working folder on the root file system" > "$SKIP_FILE"
  exit 0
fi

blue=$(mktemp -d /dev/shm/offload-test.XXXXXX)
trap 'rm -rf "$blue"' EXIT
mkdir -p card/DCIM card/B1 red
head -c 20000001 /dev/urandom > card/DCIM/GH010042.MP4
head -c 1048576 /dev/urandom > card/DCIM/GH020042.MP4
echo odd > "card/DCIM/$(printf 'not utf8 \377 \\\nSAFE TO REUSE')"
for frame in $(seq 100000 100100); do echo "$frame" > "card/B1/B1_$frame.dng"; done
"$PROGRAM" card --internal red --trusted "$blue" > /dev/null 2>&1
mv card original
name=$(basename red/card_*/)

# Runs with the option $1, and expects the exit code $2 and a verdict that begins with $3.
expect() {
  code=0
  "$PROGRAM" "$1" --internal red --trusted "$blue" > out 2> errors || code=$?
  [ "$code" = "$2" ]
  grep -aq "^$3" out
  [ "$(grep -ac '^SAFE' out)" = 0 ]
}

snapshot() { find red "$blue" -printf '%p %s %T@ %C@\n' | sort; }

expect --check 0 "PROTECTED $name: 104 files"

printf damaged | dd of="red/$name/DCIM/GH010042.MP4" bs=1 seek=15000000 conv=notrunc status=none
rm "$blue/$name/DCIM/GH020042.MP4" "$blue/$name.xxh64"
mkfifo "$blue/pipe_0000000a.xxh64"
snapshot > before
expect --check 1 "AT RISK $name: 2 of 104 files"
snapshot | cmp - before

# The pipe is a damaged list, and no drive has a usable one of its name.
expect --repair 1 "PROTECTED $name: 104 files"
mv out repaired
rm "$blue/pipe_0000000a.xxh64"
expect --check 0 "PROTECTED $name: 104 files"
cmp out repaired
grep -aq "^    damaged: red/$name/DCIM/GH010042.MP4" out
cmp original/DCIM/GH010042.MP4 "red/$name~2/DCIM/GH010042.MP4"
diff -r original "$blue/$name"
cmp "red/$name.xxh64" "$blue/$name.xxh64"
