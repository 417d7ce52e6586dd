#!/bin/sh
# Gives the built program, $PROGRAM, outputs that fill up, close or lag.
set -eu
. "$(dirname "$0")/helpers.sh"

# A run that didn't stop would take days, and `timeout` would end it with 124.
endless="--generations 1000000000"

# The file has room for just one block, so the run gets going before a write fails.
expect_stop() {
  status=0
  message=$(ulimit -f 1 && timeout 30 "$PROGRAM" "$@" 2>&1 > saved) || status=$?
  [ "$status" -eq 101 ] || fail "a run that couldn't save ended with $status: $*"
  [ -s saved ] || fail "a run saved nothing while it had room: $*"
  case $message in
    *"output couldn't be written"*"last line may be cut short"*) ;;
    *) fail "a run that couldn't save said \"$message\": $*" ;;
  esac
}

expect_stop --seed 3 --snails 100 $endless --csv
expect_stop --seed 3 --snails 100 $endless --csv --trials 2 --size-cost 1
expect_stop --seed 3 --snails 100 $endless
expect_stop --seed 3 --snails 100 $endless --listings
expect_stop --seed 3 --snails 10 --generations 1 --trials 1000000000

# Runs the program into a pipe, and keeps its exit code and its standard error.
piped() {
  status=0
  timeout 60 "$PROGRAM" "$@" 2> errors || status=$?
  echo "$status" > status
}

piped --seed 3 --snails 2 $endless --csv | head -n 1 > /dev/null
[ "$(cat status)" -eq 141 ] && [ ! -s errors ] || fail "a closed pipe didn't end quietly with 141"

# This is several times what a pipe holds, so the run has to wait for its reader.
"$PROGRAM" --seed 3 --snails 2 --generations 8000 --csv > expected
piped --seed 3 --snails 2 --generations 8000 --csv | { sleep 6 && cat; } > received
[ "$(cat status)" -eq 0 ] && [ ! -s errors ] || fail "a slow reader counted as a failure"
cmp expected received || fail "a slow reader lost some output"
