#!/bin/sh
# Runs the built program, $PROGRAM, at the size that SPEC.md speaks of.
set -eu
. "$(dirname "$0")/helpers.sh"

# This takes half a second on four cores. The limit leaves room for a slow or busy machine.
start=$(date +%s)
"$PROGRAM" --seed 3 --snails 400 --generations 400 > all_cores
seconds=$(($(date +%s) - start))
[ "$seconds" -le 30 ] || fail "400 snails took $seconds seconds for 400 generations"

STET_CORES=1 "$PROGRAM" --seed 3 --snails 400 --generations 400 > one_core
cmp all_cores one_core || fail "the same seed bred other champions on one core"

champion_rows < all_cores > champions
awk 'NR > 1 && $2 >= best { exit 1 } { best = $2 }' champions || fail "a slower snail took the title"
tail -n 1 champions | awk '{ exit !($2 < 250 && $3 > 50 && $4 + 0 > 50) }' ||
  fail "the last champion should be fast, long and mostly junk: $(tail -n 1 champions)"

grep -q '^Junk share of the whole stable' all_cores || fail "the chart is missing"

# These sums are of the runs that the program bred when it raced every snail to the end, an
# instruction at a time. The second stable is bred in several waves.
[ "$(cksum < all_cores)" = "2741167971 16793" ] || fail "seed 3 bred other snails than it used to"
[ "$("$PROGRAM" --seed 5 --snails 2000 --generations 8 | cksum)" = "2619521695 5160" ] ||
  fail "seed 5 bred other snails than it used to"
