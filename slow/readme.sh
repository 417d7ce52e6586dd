#!/bin/sh
# Checks that README.md's examples and findings are what the program prints. It takes about two
# minutes after `stet build`.
set -eu
. "$(dirname "$0")/../test/helpers.sh"

readme="$(dirname "$0")/../README.md"

# Prints what README.md shows below `$ tmp/snails` with these options.
shown() { sed -n "/^\\\$ tmp\/snails $*\$/,/^\`\`\`/p" "$readme" | sed '1d;$d'; }

# Cuts a table of trials as README.md does, with dots in place of all that's before the row `all`.
ending() {
  echo ...
  sed -n '/  all$/,$p'
}

# Takes a filter for the output, and then the options.
expect_shown() {
  filter=$1
  shift
  [ "$("$PROGRAM" "$@" | "$filter")" = "$(shown "$@")" ] || fail "README.md doesn't show what $* prints"
}

expect_shown cat --seed 7 --snails 20 --generations 10
expect_shown cat --seed 1 --trials 10 --tournament 1
expect_shown ending --seed 11 --trials 100 --tournament 1
expect_shown ending --seed 11 --trials 100 --prefer-small

# Of this row, README.md quotes just the two times.
pooled=$("$PROGRAM" --seed 1 --trials 10 --prefer-small | grep '  all$')
[ "$pooled" = "  222.34   145   79%  223.74    78   68%  all" ] ||
  fail "ten seeds that prefer small now come to: $pooled"
grep -q '223.74 ticks against 222.34' "$readme" || fail "README.md misquotes ten seeds that prefer small"
