#!/bin/sh
# Stops long runs of the built program, $PROGRAM, whose output goes to a file. The file has to have
# the seed and the results so far, or nobody could repeat the run.
set -eu
. "$(dirname "$0")/helpers.sh"

# Starts a run, and kills it once the file `stopped` has this many lines.
stop_after() {
  count=$1
  shift
  : > stopped
  timeout 60 "$PROGRAM" "$@" >> stopped &
  run=$!
  for _ in $(seq 500); do
    [ "$(wc -l < stopped)" -lt "$count" ] || break
    sleep 0.1
  done
  kill "$run"
  wait "$run" || true
}

# Two snails seldom have a new champion, so no buffer is written just because it's full. The first
# champion is on line 5.
stop_after 5 --seed 5 --snails 2 --generations 1000000000
first_row=$("$PROGRAM" --seed 5 --snails 2 --generations 0 | champion_rows)
grep -q 'seed 5$' stopped && [ "$(champion_rows < stopped | head -n 1)" = "$first_row" ] ||
  fail "a stopped run lost its seed or its first champion, and left $(wc -c < stopped) bytes"

# Stops an experiment once it has written this many lines, which have to be those in `expected`.
# Its last line has to be whole.
expect_kept() {
  stop_after "$@"
  count=$1
  shift
  [ "$(head -n "$count" stopped)" = "$(head -n "$count" expected)" ] && [ -z "$(tail -c 1 stopped)" ] ||
    fail "a stopped run lost what it had finished: $*"
}

"$PROGRAM" --seed 5 --snails 3000 --generations 1 --csv > expected
expect_kept 3 --seed 5 --snails 3000 --generations 1000000000 --csv

"$PROGRAM" --seed 5 --generations 100 --size-cost 1 --trials 1 > expected
expect_kept 6 --seed 5 --generations 100 --size-cost 1 --trials 9223372036854775807
