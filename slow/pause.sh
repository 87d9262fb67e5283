#!/bin/sh
# Pauses real runs for over five minutes, by suspending them and by stopping their terminal. Run it
# in an empty folder on the root file system, with the built program's full path in PROGRAM.
set -eu

memory=$(mktemp -d /dev/shm/offload-test.XXXXXX)
trap 'rm -rf "$memory"' EXIT
mkdir card
for clip in $(seq 100); do head -c 500000 /dev/urandom > "card/C$clip.MOV"; done

# Prepares drives named $1 for the job $2, and sets `command`.
prepare() {
  mkdir "$1" "$memory/$1"
  drives="--internal $1 --trusted $memory/$1"
  case $2 in
    --check) "$PROGRAM" card $drives > /dev/null 2>&1 ;;
    --repair) "$PROGRAM" card --internal "$1" > /dev/null 2>&1 || true ;;
  esac
  command="$PROGRAM $2 $drives"
}

await_news() { until grep -qs 'checking\|verified' "$1"; do sleep 0.01; done; }

suspend_run() {
  $command > "$1.out" 2>&1 &
  await_news "$1.out"
  kill -STOP $!
  sleep 310
  [ "$(grep -c '^Cleared\|^Protected' "$1.out")" = 0 ]
  kill -CONT $!
  wait $!
}

stop_terminal() {
  {
    await_news "$1.out"
    printf '\023'
    sleep 310
    grep -c '^Cleared\|^Protected' "$1.out" > "$1.early" || true
    printf '\021'
    until grep -q '^Cleared\|^Protected' "$1.out"; do sleep 0.1; done
  } | script -qec "$command" /dev/null > "$1.out"
  [ "$(cat "$1.early")" = 0 ]
}

runs=
for pause in suspend_run stop_terminal; do
  for job in card --check --repair; do
    prepare "$pause$job" "$job"
    "$pause" "$pause$job" &
    runs="$runs $!"
  done
done

for run in $runs; do wait "$run"; done
[ "$(cat ./*.out | grep -c 'stopped answering\|is slow\|timed out')" = 0 ]
