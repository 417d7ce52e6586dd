# Reviews

## 2027-01-07, at 283cd5f: no bug found

What I tried, all with the built program:
- **A separate model,** written in C, which races every whole genome to the end and finds junk by a forward search. It agreed in about 1,200 runs on every CSV line, champion's row, mark, listing and trail map. The runs mixed all four rules at their edges, on 1 to 9 threads. They went up to 5,000 snails, 20,000 generations and genomes of 256, with seeds 0 and 2^64 - 1.
- **40 sets of trials** against that model: the rows, pooling, tally and CSV, also where the seed wraps to 0.
- **The 16 given cases** and slow/long_runs.sh, which pass.
- **About 40 odd command lines,** a closed pipe, a full disk, a terminal and `NO_COLOR`. Each did what NOTES.md says.
- **Speed.** Seeds 1 to 100 each took under a second by the usual rules. The slowest run of that size under changed rules took 4 s (`--seed 4 --mutations 0`). 500,000 snails for 5 generations took 8 s and 282 MB. I didn't try a stable that only just outgrows the machine's memory.

For the owner to decide. README.md or NOTES.md names each of these, so I don't count them as bugs:
1. **With `--prefer-small`, a smaller snail that ties the reigning champion doesn't get the title,** though the ticket's words give it to the smallest of a generation's fastest. In `--seed 1 --snails 20 --generations 2 --prefer-small`, generation 2 has a snail of 3 instructions with the champion's time of 534.00, and the champion of 6 stays. That's common: `--seed 1 --prefer-small` has such a snail in 170 of its 301 generations. So the champions that are shown have more junk than the ticket would give them. This is NOTES.md's open question.
2. **An experiment can get stuck at one instruction, and the output doesn't warn of it.** README.md names small stables and tournaments of 1, but a full stable can do it too. With `--size-cost 500 --tournament 16`, every genome had one instruction by generation 35 in 18 of seeds 1 to 20. None can grow after that, so the figures show that dead end as well as the rule being tried. It didn't happen in those seeds with `--prefer-small` alone, or with a size cost alone (tried at 1, 3, 5, 10, 20, 50 and 500).
3. **The chart of genome sizes can show a stable as all junk.** For `--seed 7`, its first 13 columns have no working code, though 28% of the founders' code works, and 25% in generation 50. The chart of the junk share, just above it, is right.
