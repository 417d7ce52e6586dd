#!/bin/sh
# Checks runs that are long enough for the genomes to fill up. They take seconds after `stet build`,
# but minutes in the development build that `stet test --scripts` uses.
set -eu

program=${PROGRAM:-tmp/main}

# These sums are of the runs that the program bred when it raced every snail to the end, an
# instruction at a time.
expect_sum() {
  expected=$1
  shift
  if [ "$("$program" "$@" | cksum)" != "$expected" ]; then
    echo "the output has changed for $*"
    exit 1
  fi
}

expect_sum "4052991498 26310" --seed 1 --snails 500 --generations 1000
expect_sum "3014675684 42515" --seed 2 --snails 500 --generations 1000
expect_sum "2514021148 33278" --seed 3 --snails 500 --generations 1000
expect_sum "1509018511 5703" --seed 5 --snails 20000 --generations 10

# README.md's experiment runs as it's shown there.
experiment="--seed 1 --trials 10 --tournament 1"
shown=$(sed -n "/^\\\$ tmp\/snails $experiment\$/,/^\`\`\`/p" "$(dirname "$0")/../README.md" | sed '1d;$d')
if [ "$("$program" $experiment)" != "$shown" ]; then
  echo "README.md doesn't show what its experiment prints"
  exit 1
fi

# These are the figures that README.md gives for preferring small.
pooled=$("$program" --seed 1 --trials 10 --prefer-small | grep '  all$')
if [ "$pooled" != "  222.34   145   79%  223.74    78   68%  all" ]; then
  echo "preferring small no longer does what README.md says: $pooled"
  exit 1
fi
