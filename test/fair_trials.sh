#!/bin/sh
# Runs an experiment through the built program, $PROGRAM, with a stable that takes every shortcut.
set -eu
. "$(dirname "$0")/helpers.sh"

snails() { "$PROGRAM" --snails 300 --generations 40 "$@"; }
changed() { snails --tournament 16 --mutations 16 --size-cost 5 "$@"; }

changed --seed 3 --trials 2 --csv | tail -n +2 > together
changed --seed 3 --trials 2 > table
snails --seed 3 --trials 1 --prefer-small --csv | tail -n +2 > small_together

export STET_CORES=1
for seed in 3 4; do
  snails --seed "$seed" --csv | tail -n +2
  changed --seed "$seed" --csv | tail -n +2
done > apart
[ "$(wc -l < apart)" -eq 164 ] || fail "a CSV lacks a line for each generation"
cmp together apart || fail "the trials on all cores differ from single runs on one"

# Alone, the usual run has no column for preferring small.
head -n 41 apart | sed 's/$/,0/' > small_apart
snails --seed 3 --prefer-small --csv | tail -n +2 >> small_apart
[ "$(grep -c ',1$' small_apart)" -eq 41 ] || fail "a CSV that prefers small lacks a generation"
cmp small_together small_apart || fail "a trial of preferring small differs from its single runs"

# The table's rows, worked out from each run's last line.
awk -F, '$6 == 40 {
  size = $10 + $11
  printf "%8.2f%6d%5d%%", int($7 * 100 / 16 + 0.5) / 100, size / $2 + 0.5, 100 * $11 / size + 0.5
  if ($3 == 16) print "  " $1
}' apart > rows
sed -n 6,7p table | cmp - rows || fail "the table of trials differs from the CSV"

shown=$(changed --seed 4 | champion_rows | awk '{ time = $2 } END { print time }')
[ "$shown" = "$(tail -n 1 rows | awk '{ print $4 }')" ] || fail "a trial differs from its display"
