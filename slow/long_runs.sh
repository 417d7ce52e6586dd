#!/bin/sh
# Checks runs that are long enough for the genomes to fill up. They take seconds after `stet build`,
# but minutes in the development build that `stet test --scripts` uses.
set -eu
. "$(dirname "$0")/../test/helpers.sh"

# These sums are of the runs that the program bred when it raced every snail to the end, an
# instruction at a time.
expect_sum() {
  expected=$1
  shift
  [ "$("$PROGRAM" "$@" | cksum)" = "$expected" ] || fail "the output has changed for $*"
}

expect_sum "4052991498 26310" --seed 1 --snails 500 --generations 1000
expect_sum "3014675684 42515" --seed 2 --snails 500 --generations 1000
expect_sum "2514021148 33278" --seed 3 --snails 500 --generations 1000
expect_sum "1509018511 5703" --seed 5 --snails 20000 --generations 10
