# Notes

## Open questions
- The spec says that each champion is displayed with its junk marked. A run has dozens of champions, so each gets a row with a mark for every instruction, and only the last is listed in full, unless `--listings` is given.
- The spec's junk is what a backward pass can rule out. Code that feeds an output but happens to change nothing, such as `pace = pace + 0`, counts as working code, so the junk share is a lower bound.

## Rules that must always hold
1. A snail makes exactly the same moves with its junk stripped as with its whole brain, including around conditional skips and registers remembered between ticks.
2. Code is shown as working only if its result can flow to a move. All the rest is shown as junk, and isn't run.
3. Children inherit from their parents' whole genomes, junk included.
4. Every child is a valid program that finishes its tick, whatever arithmetic it tries.
5. The same seed breeds the same champions, on any number of cores.
6. A champion only loses its title to a snail that beats it on the same courses.
7. A few hundred snails race for a few hundred generations in seconds.
8. A shortcut never changes a result. Each tournament and each title goes to the snail that would win if all raced to the end, and every time that's shown is exact.

## Other rules
- Without `--seed`, a random seed is chosen, and printed on the first line.
- A seed's champions depend on `--snails` too. More `--generations` only carry the same run further.
- The founders are generation 0, and have 1 to 16 random instructions.
- A stable needs at least 2 snails, and only memory limits how many. A bad option exits with 2.
- A swap that would pass 256 instructions takes less from the father, so in a long run the genomes level off just below that.
- The stable's junk share is its junk instructions over all its instructions, so a long genome counts for more than a short one.
- A snail that turns against a wall stays in its lane, and still loses a quarter of its move.
- The map marks a slope only if it's 2 or steeper.
- Only a terminal gets colors, and `NO_COLOR` turns them off.
