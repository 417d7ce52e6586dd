# What the scripts in test/ and slow/ share. It has no #! line, so `stet test` doesn't run it.

# `stet test --scripts` names its own build. A script that's run by hand gets that of `stet build`.
PROGRAM=${PROGRAM:-tmp/main}

fail() {
  echo "$1"
  exit 1
}

# Keeps the rows of the table of champions, whose columns are: generation, time, size, junk, the
# stable's junk and genome.
champion_rows() { awk '$4 ~ /%$/ && $5 ~ /%$/'; }
