#!/bin/sh
# Checks that README.md's findings rest on what a hundred seeds print. It takes about two minutes
# after `stet build`.
set -eu

program=${PROGRAM:-tmp/main}
readme="$(dirname "$0")/../README.md"

# README.md shows the end of each table, from the row `all` on.
for rule in "--tournament 1" "--prefer-small"; do
  experiment="--seed 11 --trials 100 $rule"
  shown=$(sed -n "/^\\\$ tmp\/snails $experiment\$/,/^\`\`\`/p" "$readme" | sed '$d' | sed -n '/  all$/,$p')
  if [ "$("$program" $experiment | sed -n '/  all$/,$p')" != "$shown" ]; then
    echo "README.md doesn't show what a hundred seeds print for $rule"
    exit 1
  fi
done
