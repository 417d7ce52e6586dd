# Notes

## Open questions
- The spec says that each champion is displayed with its junk marked. A run has dozens of champions, so each gets a row with a mark for every instruction, and only the last is listed in full, unless `--listings` is given.
- The spec's junk is what a backward pass can rule out. Code that feeds an output but happens to change nothing, such as `pace = pace + 0`, counts as working code, so the junk share is a lower bound. The last champions of seeds 0 to 19 are shown as 69% junk, and at least 79% of their code can be deleted with no change to any trail or time. A third mark could show that code, at the cost of a race for each instruction.
- Neither stretch in a swap is longer than the shorter parent. So once every genome has one instruction, none can ever grow, as with `--seed 8 --snails 10`. Of 100 seeds, 21 ended at an average of one instruction with 2 snails, 7 with 10, and none with 20 or more. Limiting each stretch by its own parent would end that, but would change every seed's champions.
- Only memory limits `--snails`, and a run that can't get enough exits with 102, after its heading. The spec gives no largest stable, so none is refused.

## Rules that must always hold
1. A snail makes exactly the same moves with its junk stripped as with its whole brain, including around conditional skips and registers remembered between ticks.
2. Code is shown as working only if its result can flow to a move. All the rest is shown as junk, and isn't run.
3. Children inherit from their parents' whole genomes, junk included.
4. Every child is a valid program that finishes its tick, whatever arithmetic it tries.
5. The same seed breeds the same champions, on any number of cores.
6. A champion only loses its title to a snail that beats it on the same courses.
7. A few hundred snails race for a few hundred generations in seconds.
8. A shortcut never changes a result. Each tournament and each title goes to the snail that would win if all raced to the end, and every time that's shown is exact.

## Other rules
- Without `--seed`, a random seed is chosen, and printed on the first line.
- A seed's champions depend on `--snails` too. More `--generations` only carry the same run further.
- The founders are generation 0, and have 1 to 16 random instructions.
- A stable needs at least 2 snails. A bad option exits with 2.
- The seed and each champion are written at once, even to a file or a pipe. A closed pipe ends the run with 141 at its next write. After any other failed write it goes on, and exits with 101.
- A swap that would pass 256 instructions takes less from the father, so in a long run the genomes level off just below that.
- The stable's junk share is its junk instructions over all its instructions, so a long genome counts for more than a short one.
- The chart of genome sizes rounds to whole rows, so working code of under half a row isn't drawn, and its bar looks like all junk.
- A champion's marks wrap at 80 columns.
- A snail that turns against a wall stays in its lane, and still loses a quarter of its move.
- The map marks a slope only if it's 2 or steeper.
- Only a terminal gets colors, and `NO_COLOR` turns them off.
