# Reviews

## 2027-01-07, at 283cd5f: no bug found

What I tried, all with the built program:
- **A separate model,** written in C, which races every whole genome to the end and finds junk by a forward search. It agreed in about 1,200 runs on every CSV line, champion's row, mark, listing and trail map. The runs mixed all four rules at their edges, on 1 to 9 threads. They went up to 5,000 snails, 20,000 generations and genomes of 256, with seeds 0 and 2^64 - 1.
- **40 sets of trials** against that model: the rows, pooling, tally and CSV, also where the seed wraps to 0.
- **The 16 given cases** and slow/long_runs.sh, which pass.
- **About 40 odd command lines,** a closed pipe, a full disk, a terminal and `NO_COLOR`. Each did what NOTES.md says.
- **Speed.** Seeds 1 to 100 each took under a second by the usual rules. The slowest run of that size under changed rules took 4 s (`--seed 4 --mutations 0`). 500,000 snails for 5 generations took 8 s and 282 MB. I didn't try a stable that only just outgrows the machine's memory.

For the owner to decide. README.md or NOTES.md names each of these, so I don't count them as bugs:
1. **With `--prefer-small`, a smaller snail that ties the reigning champion doesn't get the title,** though the ticket's words give it to the smallest of a generation's fastest. In `--seed 1 --snails 20 --generations 2 --prefer-small`, generation 2 has a snail of 3 instructions with the champion's time of 534.00, and the champion of 6 stays. That's common: `--seed 1 --prefer-small` has such a snail in 170 of its 301 generations. So the champions that are shown have more junk than the ticket would give them. This is NOTES.md's open question.
2. **An experiment can get stuck at one instruction, and the output doesn't warn of it.** README.md names small stables and tournaments of 1, but a full stable can do it too. With `--size-cost 500 --tournament 16`, every genome had one instruction by generation 35 in 18 of seeds 1 to 20. None can grow after that, so the figures show that dead end as well as the rule being tried. It didn't happen in those seeds with `--prefer-small` alone, or with a size cost alone (tried at 1, 3, 5, 10, 20, 50 and 500).
3. **The chart of genome sizes can show a stable as all junk.** For `--seed 7`, its first 13 columns have no working code, though 28% of the founders' code works, and 25% in generation 50. The chart of the junk share, just above it, is right.

## 2027-01-07, a second look, at 697d206: no bug found

I read the code that takes options and prints, and tried what the review above didn't:
- **Other processors and loads.** The output was the same byte for byte with no AVX-512 (a `--no-avx512` build, and under valgrind), with `STET_CORES` up to 256 on one core, with 16 runs at once and with a 64 KB stack. I didn't try arm64, or a processor without AVX2.
- **Too little memory,** by `prlimit`, for 100,000 snails. Each run gave its whole output, or a true start of it and exit 102, whether it ran out in founding or in breeding. Under 50 MB or less it stopped before its heading. I didn't fill the machine's real memory, where the system may kill the run before it can exit with 102.
- **Awkward output.** A slow reader on a non-blocking pipe, about 800 pauses of one run, and three runs appending to one file lost nothing. 100 CSVs that were killed at random, by four signals, each ended on a whole, true line. Seven terminal settings gave the same text. `NO_COLOR` leaves bold and dim on.
- **Randomness,** which isn't proved. In 89,700 streams made as the stalls' are, the draws were even, and showed no link within a stall, between neighbors or from one generation to the next.
- **Long runs.** 2 snails for 3,000,000 generations, 10 for 300,000, and 20,000 trials all finished, in 75 MB at most.
- **1,000 random seeds** by the usual rules. None failed or got stuck at one instruction, and the slowest took 1.2 s. 500 snails for 1,000 generations took 0.8 to 7.1 s over seeds 1 to 25, where README.md says about 1 to 5. The slowest of 96 runs of 500 for 500 under changed rules took 9.5 s (`--seed 5 --mutations 1 --tournament 16`).

For the owner to decide. I don't count these as bugs:
1. **After one failed write, a run works on to its end, but saves nothing more and says nothing until then.** NOTES.md says that it goes on, and exits with 101. I limited the file for `--seed 3 --snails 100 --generations 3000 --csv` to 2,000 bytes, with SIGXFSZ ignored so that the write failed, and lifted the limit after 0.3 s. The other 2,945 generations were bred and never written. The file's last line has all 11 columns and looks whole, but its `stable_junk` is 308, cut from 3085. When I stopped such a run with SIGINT, as Ctrl-C does, there was no message about the loss at all. So a disk that's full for a moment could waste a long experiment.
2. **README.md's ten seeds point the wrong way on two small effects.** Its figures are right for those seeds, and its main findings hold over seeds 11 to 110 (`--seed 11 --trials 100`): genomes average 147 instructions by the usual rules, 15 with `--tournament 1` and 82 with `--prefer-small`. But there, `--tournament 1` *raises* the junk share, from 70% to 75% and in 75 seeds, where README.md has it fall from 79% to 75%. And `--prefer-small` costs no time: its champions average 222.90 ticks against 227.18, and are faster in 57 seeds and slower in 42.
