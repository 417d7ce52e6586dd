#!/bin/sh
# Stops a long run of the built program, $PROGRAM, whose output goes to a file. The file has to have
# the seed and the champions so far, or nobody could repeat the run.
set -eu

rows() { awk '$4 ~ /%$/ && $5 ~ /%$/'; }

# Two snails seldom have a new champion, so no buffer is written just because it's full.
: > stopped
timeout 60 "$PROGRAM" --seed 5 --snails 2 --generations 1000000000 >> stopped &
run=$!
for _ in $(seq 200); do
  [ -z "$(rows < stopped)" ] || break
  sleep 0.1
done
kill "$run"
wait "$run" || true

first_row=$("$PROGRAM" --seed 5 --snails 2 --generations 0 | rows)
if ! grep -q 'seed 5$' stopped || [ "$(rows < stopped | head -n 1)" != "$first_row" ]; then
  echo "a stopped run lost its seed or its first champion, and left $(wc -c < stopped) bytes"
  exit 1
fi
