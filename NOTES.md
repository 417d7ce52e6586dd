# Notes

## Open questions
None.

## Rules that must always hold
1. A snail makes exactly the same moves with its junk stripped as with its whole brain, including around conditional skips and registers remembered between ticks.
2. Code is shown as working only if its result can flow to a move. All the rest is shown as junk, and isn't run.
3. Children inherit from their parents' whole genomes, junk included.
4. Every child is a valid program that finishes its tick, whatever arithmetic it tries.
5. The same seed and options breed the same champions, on any number of cores.
6. A champion only loses its title to a snail that beats it on the same courses. A tie isn't enough, even with `--prefer-small`.
7. A few hundred snails race for a few hundred generations in seconds.
8. A shortcut never changes a result. Under any breeding rules, each tournament goes to the lowest true score and each title to the lowest true time, as if every snail raced to the end. Preferring small only settles exact ties, and never gives a tournament to a higher score or a title to a higher time. Every time that's shown is exact, and has no size cost in it.
9. An experiment is fair. A seed has the same courses and founders under any rules, and each run in a trial or a CSV has exactly the figures of the single run with its seed and options, on any number of cores.
10. The options for experiments, including `--prefer-small`, cost a run that doesn't use them nothing: not a byte of its output, and no speed.
11. After a failed write, a run breeds no further, and never exits with 0.
12. A bar in the chart of genome sizes shows working code exactly when its generations have some, and likewise junk, with `▒` showing both.
13. A run is reported as stuck exactly when it is: from the first generation, counting the founders and the last, in which every genome has exactly one instruction. It still breeds to its end. A CSV gets no warning.

## Other rules
- Without `--seed`, a random seed is chosen, and printed on the first line, or in a CSV's first column.
- A seed's champions depend on `--snails` too. More `--generations` only carry the same run further.
- The founders are generation 0, and have 1 to 16 random instructions.
- A stable needs at least 2 snails. Only memory limits `--snails`, and a run that can't get enough exits with 102, after its heading.
- A bad option, or `--listings` with `--trials` or `--csv`, exits with 2, names the option and prints nothing on standard output.
- A rule that's given at its usual value, such as `--tournament 4`, isn't a change.
- Figures are only rounded for display, with halves going up. The tally of trials compares exact values, so it can count a difference between two figures that look the same.
- The heading, each champion, each seed's row of trials and each line of a CSV are written at once, even to a file or a pipe.
- A failed write ends the run with 101, and standard error says that the output's last line may be cut short. A closed pipe ends it quietly with 141, and a slow reader is waited for. A run only finds out at its next write, which in a single run is its next champion.
- A swap that would pass 256 instructions takes less from the father, so in a long run the genomes level off just below that.
- The stable's junk share is its junk instructions over all its instructions, so a long genome counts for more than a short one.
- A champion's marks wrap at 80 columns.
- A snail that turns against a wall stays in its lane, and still loses a quarter of its move.
- The map marks a slope only if it's 2 or steeper.
- Only a terminal gets colors, and `NO_COLOR` turns them off. `▒` has the color of working code.
