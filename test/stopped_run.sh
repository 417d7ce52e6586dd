#!/bin/sh
# Stops a long run of the built program, $PROGRAM, whose output goes to a file. The file has to have
# the seed and the champions so far, or nobody could repeat the run.
set -eu

rows() { awk '$4 ~ /%$/ && $5 ~ /%$/'; }

# Two snails seldom have a new champion, so no buffer is written just because it's full.
: > stopped
timeout 60 "$PROGRAM" --seed 5 --snails 2 --generations 1000000000 >> stopped &
run=$!
for _ in $(seq 200); do
  [ -z "$(rows < stopped)" ] || break
  sleep 0.1
done
kill "$run"
wait "$run" || true

first_row=$("$PROGRAM" --seed 5 --snails 2 --generations 0 | rows)
if ! grep -q 'seed 5$' stopped || [ "$(rows < stopped | head -n 1)" != "$first_row" ]; then
  echo "a stopped run lost its seed or its first champion, and left $(wc -c < stopped) bytes"
  exit 1
fi

# Stops an experiment once it has written this many lines, which have to be those in `expected`.
# Its last line has to be whole.
expect_kept() {
  count=$1
  shift
  : > stopped
  timeout 60 "$PROGRAM" "$@" >> stopped &
  run=$!
  for _ in $(seq 500); do
    [ "$(wc -l < stopped)" -lt "$count" ] || break
    sleep 0.1
  done
  kill "$run"
  wait "$run" || true

  if [ "$(head -n "$count" stopped)" != "$(head -n "$count" expected)" ] || [ -n "$(tail -c 1 stopped)" ]; then
    echo "a stopped run lost what it had finished: $*"
    exit 1
  fi
}

"$PROGRAM" --seed 5 --snails 3000 --generations 1 --csv > expected
expect_kept 3 --seed 5 --snails 3000 --generations 1000000000 --csv

"$PROGRAM" --seed 5 --generations 100 --size-cost 1 --trials 1 > expected
expect_kept 6 --seed 5 --generations 100 --size-cost 1 --trials 9223372036854775807
