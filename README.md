# Snail Racing Stable

This program is for anyone who's curious about why evolved programs fill up with junk. It breeds racing snails in your terminal. Each snail is steered by a short program, called its *genome*, and the faster snails pass theirs on. As each new champion appears, you see how much of its inherited code does nothing.

## Build and run it
You need the Stet toolchain. Build the program in this folder:

    stet build -o tmp/snails

Then try a small stable. The same seed and options always print the same thing.

```
$ tmp/snails --seed 7 --snails 20 --generations 10
Snail Racing Stable: 20 snails, 10 generations, seed 7

Champions, with a mark for each instruction: █ working  ░ junk
  gen    time size  junk stable  genome
    0  380.13   16   69%    72%  ░░░░░░░░█████░░░
    6  380.00   10   80%    78%  ░░█░░░░░░█
    9  376.75    7   86%    86%  ░░░░░░█

Champion of generation 9: 1 working and 6 junk (left column first)
░ pace = turn + e                       ░ if f < slope
░ f = min(energy, turn)                 ░   f = min(energy, turn)
░ pace = energy / 5                     █ pace = min(energy, 5)
░ c = a * b

The last champion's trail in its first heat
slope  ______\\\\\\\\\\\_\_\\\_____\\\\\\\\_\_\\\\________\\______/////
      |      *          *                                              |
      |                                                                |
      |                                                                |
 start|ooooooooooooooooooo@ooo@ooooo@oooooooooo@ooooooooooooooooooooooo|finish
      |~~~~~~..       .  ...~~~~~..... ..  .*~......~.  *   .  . ......|
      |...*..~~.......~..*~~.*...~~~~~.~~..~..~~~~~~.~......~..~.~~~~~~|
      |      ..~~~~~~~.~~...     .....~..~~.  ...... .~~~~~~.~~.~......|
       o trail  * lettuce  @ eaten  ~ wet  . moist  / uphill  \ downhill

Junk share of the whole stable: from 72% to 84%
 100% │                                              ▂▂▂▂▂▂▂
      │                                        ▂▂▂▂▂▂███████▆▆▆▆▆▆▇▇▇▇▇▇▇▆▆▆▆▆▆
      │▆▆▆▆▆▆▆▂▂▂▂▂▂▂▆▆▆▆▆▆▆▆▆▆▆▆▆▃▃▃▃▃▃▇▇▇▇▇▇▇████████████████████████████████
      │████████████████████████████████████████████████████████████████████████
  50% │████████████████████████████████████████████████████████████████████████
      │████████████████████████████████████████████████████████████████████████
      │████████████████████████████████████████████████████████████████████████
      │████████████████████████████████████████████████████████████████████████
    0 └────────────────────────────────────────────────────────────────────────
       0                                                          generation 10

Average genome: from 8 to 12 instructions  █ working  ░ junk  ▒ both
   24 │
      │
      │                    ░░░░░░░░░░░░░
      │              ░░░░░░░░░░░░░░░░░░░░░░░░░░░░░░░░░░░░░░░░░░░░░
   12 │       ░░░░░░░░░░░░░░░░░░░░░░░░░░░░░░░░░░░░░░░░░░░░░░░░░░░░░░░░░░░░░░░░░
      │░░░░░░░░░░░░░░░░░░░░░░░░░░░░░░░░░░░░░░░░░░░░░░░░░░░░░░░░░░░░░░░░░░░░░░░░
      │░░░░░░░░░░░░░░░░░░░░█████████████░░░░░░░░░░░░░░░░░░░░░░░░░░░░░░░░░░░░░░░
      │██████████████████████████████████████████████▒▒▒▒▒▒▒███████████████████
    0 └────────────────────────────────────────────────────────────────────────
       0                                                          generation 10
```

With no options, `tmp/snails` breeds 300 snails for 300 generations, in about a second. It prints its random seed, so that you can repeat the run. `--help` lists all the options.

### Reading the output
- **The table** has a row for each new champion, starting with the founders in generation 0. `time` is its average over 16 heats, in ticks of the race clock, so lower is better. `size` is its number of instructions, and `junk` is the share of them that are junk. `stable` is that share for all the snails together.
- **The listing** is the last champion's code. Here only the last of its seven instructions works, since that overwrites `pace` and nothing sets `turn`. To list every champion, add `--listings`.
- **The map** shows the first course from above, with that champion's trail. This one never turns.
- **The two charts** follow the whole stable through the generations. The second stacks the junk on the working code, in whole rows, and every bar has at least one. If a bar has both and rounding leaves either without a row, it gets a `▒`: at the bottom for working code, or at the top for junk.

*Junk* is code whose result can't flow to a move, in this tick or a later one. The real share of useless code is higher, since `pace = pace + 0` and `if 2 < 2` still count as working.

## Why the junk piles up
Nothing in the usual rules rewards size, and a swap of code is as likely to shrink a genome as to grow it. But most changes to working code make a snail slower, and changes to junk seldom do. The usual explanation is that a snail with more junk has more children that are as fast as it is, so its junk spreads. You can test that with an experiment.

## Experiments
You can change four of the breeding rules.

| Option | Range | Usually | Rule |
|-|-|-|-|
| `--tournament N` | 1 to 16 | 4 | Each parent is the winner among N snails drawn at random |
| `--mutations N` | 0 to 16 | 4 | A child gets 0 to N mutations, each count equally likely |
| `--size-cost N` | 0 to 500 | 0 | A tournament adds N ticks to a snail's total time over all 16 heats for each instruction in its genome, junk included |
| `--prefer-small` | No value | Off | A tie goes to the snail with the fewest instructions in its genome, junk included |

A size cost doesn't count for the title, the champion is always kept, and no time that's shown includes the cost. A seed has the same courses and founders under any rules.

`--prefer-small` decides among a tournament's entrants with the lowest score, which includes any size cost. For the title, it decides among a generation's fastest snails, starting with the founders. But a reigning champion has to be beaten, so it keeps its title against a smaller snail with the same time. If the sizes are equal too, the tie is settled as usual.

### Comparing rules
`--trials N` runs N seeds, counting up from the run's seed, each by the usual rules and then by the changed ones. If no rule is changed, each seed runs once. Does the junk still pile up if a parent needn't be fast? A tournament of 1 picks the parents by luck. This takes about 5 seconds:

```
$ tmp/snails --seed 1 --trials 10 --tournament 1
Snail Racing Stable: 300 snails, 300 generations, seed 1
Changed rules: tournament 1, mutations 4, size cost 0

         usual rules       changed rules
    time  size  junk    time  size  junk  seed
  224.19   173   74%  289.31    35   80%  1
  207.63   110   71%  329.63    16   73%  2
  218.44   151   84%  392.19     1   77%  3
  226.88   131   70%  342.50     8   74%  4
  220.00   169   87%  393.63    11   74%  5
  210.06   127   76%  323.50    17   74%  6
  212.50   125   88%  318.94    13   74%  7
  221.38   173   83%  345.13    12   76%  8
  255.31   144   82%  290.56    19   72%  9
  227.06   149   67%  341.13     9   71%  10
  222.34   145   79%  336.65    14   75%  all

With the changed rules:
  champion: faster in 0, slower in 10, the same in 0
  genomes: smaller in 10, larger in 0, the same in 0
  junk share: lower in 6, higher in 4, the same in 0
```

A row has each run's last generation: the champion's average time, and the stable's average genome size and junk share. The row `all` pools the seeds' times and instructions, and the tally compares exact values, not the rounded ones.

### Findings
**Ten seeds can't settle a small difference.** These ten have the junk share falling with tournaments of 1, and with `--prefer-small` they have slower champions, at 223.74 ticks against 222.34. A hundred seeds reverse both. So the findings below are from seeds 11 to 110, and each takes about a minute to repeat.

**Selection is what makes the genomes grow.** They averaged 147 instructions with it and 15 without, and were smaller without it in every seed. But the junk's *share* rose without it, from 70% to 75%, and in 75 seeds. Random code is mostly junk to begin with, so selection explains how much junk there is, and not why most code is junk. A little selection remains even here, since the champion is kept. Leaving out the 11 seeds that got stuck (see below) gives the same two shares.

```
$ tmp/snails --seed 11 --trials 100 --tournament 1
...
  227.18   147   70%  337.82    15   75%  all

With the changed rules:
  champion: faster in 0, slower in 100, the same in 0
  genomes: smaller in 100, larger in 0, the same in 0
  junk share: lower in 25, higher in 75, the same in 0

Runs stuck at one instruction: 0 usual, 11 changed
```

**Over 300 generations, preferring small nearly halves the genomes, and costs no time.** They averaged 82 instructions in place of 147, and were smaller in 96 seeds. The champions were a little faster, at 222.90 ticks against 227.18: faster in 57 seeds, and slower in 42.

```
$ tmp/snails --seed 11 --trials 100 --prefer-small
...
  227.18   147   70%  222.90    82   68%  all

With the changed rules:
  champion: faster in 57, slower in 42, the same in 1
  genomes: smaller in 96, larger in 4, the same in 0
  junk share: lower in 59, higher in 41, the same in 0
```

**Genomes can shrink to one instruction for good,** in a small stable (try `--seed 8 --snails 10`) or with tournaments of 1. A full stable can get stuck too: 18 of the changed runs do in `--seed 1 --trials 20 --size-cost 500 --tournament 16`. Neither stretch in a swap is longer than the shorter parent, so once every genome has one instruction, none can grow, and the figures show that dead end as well as the rule that you're trying. A stuck run still breeds to its end, and then says since which generation it was stuck. A table of trials counts its stuck runs, if it has any. A CSV gets no warning.

### Saving a run to plot
`--csv` prints only a header and a line of whole numbers for every generation, to plot. `champion_ticks` is the total over all 16 heats, and the stable's counts are totals over all its snails. It has one run, by the rules given, or with `--trials` all of their runs in order. With `--prefer-small` it has one more column at the end, `prefer_small`, which is 1, or 0 in a trial's usual run. Neither `--csv` nor `--trials` can be used with `--listings`.

    tmp/snails --seed 1 --trials 10 --tournament 1 --csv > tmp/runs.csv

If the output can't be written, as on a full disk, any kind of run stops there, says so and exits with 101. The last line that it saved may be cut short, even if it looks whole.

## The rules of the game
### Brains
A snail's genome is its brain. It has 1 to 256 instructions, which run once per tick, from top to bottom.
- **Registers** are `pace`, `turn` and `a` to `f`. They hold 16-bit numbers, start a heat at 0, and are remembered between ticks. The snail moves by `pace` and `turn`.
- **Assignments** apply `+`, `-`, `*`, `/`, `min` or `max` to two registers, senses or constants. Results stop at -32,768 and 32,767. Division rounds toward 0, and dividing by 0 gives 0.
- **Conditions** are `if x < y` and `if x == y`. The next assignment is skipped unless all the conditions just before it hold.

| Sense | What it reads |
|-|-|
| `slope` | -3 (downhill) to 3 (uphill) |
| `damp`, `damp_left`, `damp_right` | 0 to 7, underfoot and in the next lanes. A wall reads 0 |
| `lettuce` | How many lanes to the right the nearest lettuce is, within 6 columns ahead |
| `scent` | 6 if that lettuce is in the next column, down to 1. With none in range, both read 0 |
| `energy` | 0 to 100 percent |
| `lane` | 0 (left) to 6 (right) |

### Races
The seed makes 16 courses, each 7 lanes wide and 64 columns long, at 256 steps to a column. A snail crawls each alone, from the middle lane, and the lowest total time wins.
- In a tick it goes `pace × (7 + 2 × damp − 2 × slope)` steps, at a pace of 0 to 9. If it's moving and `turn` isn't 0, it changes lane (right for positive), and loses a quarter of those steps.
- A move costs `pace²` of its 400 energy, and it stalls if it hasn't enough. It regains 16 each tick, and 160 for each lettuce that it lands on.
- After 400 ticks it's stopped, and charged a tick for every 64 steps that are left.

### Breeding
The founders have 1 to 16 random instructions. Each later generation keeps the champion, and replaces the rest with children. By the usual rules, each parent is the fastest of four snails drawn at random, and a tie goes to the first drawn. A child is its mother's whole genome, with up to 6 instructions swapped for up to 6 of its father's, and up to 4 mutations.

## What's proved, and what's only tested
These are proved for every input, under any breeding rules. A snail's *true time* is what it would get by racing to the end with all its code.
- **Junk changes no move.** A snail moves just the same without the code that's marked as junk.
- **Every child is a valid program that finishes its ticks.** Founding a stable and breeding a generation always end, and never crash unless memory runs out.
- **A child is its mother's whole genome,** apart from one swap and its mutations.
- **The champion has the lowest true time,** and keeps its title until a snail is faster. With `--prefer-small`, a new champion is the smallest of the fastest.
- **Each tournament goes to the lowest true time plus any size cost,** with ties settled as above. So the shortcuts that make the program fast don't change who's bred.
- **A stuck stable stays stuck.**
- **After a failed write, nothing more is bred or written.**

These are only tested:
- All the junk is found. The proofs would allow some to be marked as working.
- The rules that the proofs start from are the ones on this page.
- A whole run uses the seed and options that you gave.
- A seed repeats its run on any number of cores, whether alone, in a trial or in a CSV. It has the same courses and founders under any rules.
- Tournaments have the size that you asked for, swaps and mutations can fall anywhere, and swaps alone don't make genomes grow.
- The tables, listings, map, charts, CSV, warnings and exit codes are right, and printing them doesn't crash.
- The program is fast.

## For programmers
NOTES.md has the rules that a change must keep. To check a change, run `stet prove --thorough` and `stet test --thorough --scripts`. After a plain `stet build`, slow/long_runs.sh checks some longer runs, and slow/readme.sh checks this page's examples.

In src/, main.stet reads the options, and single_run.stet, trials.stet and csv.stet each print one kind of output. stable.stet breeds the snails, junk.stet finds their junk, and race.stet races them. Tests are beside their modules, and the whole screens that they expect are in src/screens.

### How it's made fast
On four cores, 500 snails take 1 to 7 seconds for 1,000 generations, and about 10 MB.
- **Only working code runs.** compiler.stet simplifies it, and machine.stet runs all 16 heats at once, in vectors.
- **A slow snail's race is called off.** par.stet gives each course a *par*, which no snail can beat from a given place. A snail that's sure to be slow only crawls on if a tournament can't be decided without it.
- **Most children crawl just as an earlier snail did.** form_book.stet keeps *replays* of the common ways, and a child that remembers nothing between ticks only races from where it would first move differently.

### Where the proofs stop
The proofs compare the fast code with plain definitions, in meaning.stet, racing.stet and true_breeding.stet. The tests have their own models, in the plain_*.tests files. Keep both apart from the code that they check, so that one slip can't change both.

The definitions do share the numbers in rules.stet and course.stet, the constants, and how an instruction's bits are read. They also use the real code to draw entrants, swaps and mutations, so nothing proves that those are random. The proofs trust Stet to build the vector code, and would pass a shortcut that was never taken.

Some pieces of the output are proved too: a generation's counts and whether it's stuck, a trial's seeds and times, the places in a trail, and that a bar's cells show just what's in its counts. Adding those up and printing them is only tested. `stet prove --list-claims` lists every claim.
