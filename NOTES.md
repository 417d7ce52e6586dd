# Notes

## Rules that must always hold
1. A snail makes exactly the same moves with its junk stripped as with its whole brain, including around conditional skips and registers remembered between ticks.
2. Code is shown as working only if its result can flow to a move. All the rest is shown as junk, and isn't run.
3. Children inherit from their parents' whole genomes, junk included.
4. Every child is a valid program that finishes its tick, whatever arithmetic it tries.
5. The same seed and options give the same champions and exactly the same figures, on any number of cores, whether the run is alone, in a trial or in a CSV. A seed has the same courses and founders under any rules.
6. Under any breeding rules, each tournament goes to the lowest true score and each title to the lowest true time, as if every snail raced to the end, so a shortcut never changes a result. Preferring small only settles exact ties, and even then a champion only loses its title to a snail that beats it on the same courses. Every time that's shown is exact, and has no size cost in it.
7. A few hundred snails race for a few hundred generations in seconds.
8. After a failed write, a run breeds no further, and never exits with 0.
9. A bar in the chart of genome sizes shows working code exactly when its generations have some, and likewise junk, with `▒` showing both.
10. A run is reported as stuck exactly when it is: from the first generation, counting the founders and the last, in which every genome has exactly one instruction. It still breeds to its end. A CSV gets no warning.

## Other rules
- A seed that's chosen at random is printed on the first line, or in a CSV's first column.
- A seed's champions depend on `--snails` too. More `--generations` only carry the same run further.
- A stable needs at least 2 snails. Only memory limits `--snails`, and a run that can't get enough exits with 102, after its heading.
- A bad option, or `--listings` with `--trials` or `--csv`, exits with 2, names the option and prints nothing on standard output.
- A rule that's given at its usual value, such as `--tournament 4`, isn't a change.
- A number that's rounded for display has its halves go up.
- The heading, each champion, each seed's row of trials and each line of a CSV are written at once, even to a file or a pipe.
- A closed pipe ends a run quietly with 141, and a slow reader is waited for. A run only finds that its output is closed or full at its next write, which in a single run is its next champion.
- A swap that would pass 256 instructions takes less from the father, so in a long run the genomes level off just below that.
- The stable's junk share is its junk instructions over all its instructions, so a long genome counts for more than a short one.
- A champion's marks wrap at 80 columns.
- A snail that turns against a wall stays in its lane, and still loses a quarter of its move.
- The map marks a slope only if it's 2 or steeper.
- Only a terminal gets colors, and `NO_COLOR` turns them off. `▒` has the color of working code.
