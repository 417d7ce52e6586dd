# Snail Racing Stable

Evolves small register-machine programs to steer racing snails, and shows how much of each champion's inherited code does nothing.

    stet build -o tmp/snails
    tmp/snails                                  # 300 snails for 300 generations, in a second or less
    tmp/snails --seed 7                         # the same seed breeds the same champions
    tmp/snails --snails 500 --generations 1000
    tmp/snails --seed 7 --listings              # list every champion's code, not just the last one's

Each new champion gets a row, with its average time in ticks, its size, its junk share and the whole stable's. Then come the last champion's code, its trail, and charts of the junk share and of the genomes' size. These are parts of seed 7's output:

```
  gen    time size  junk stable  genome
    0  380.13   16   69%    72%  ░░░░░░░░█████░░░
   34  328.75   25   92%    83%  ░░░░░░░░░░░░░░█░░░░░░░░░█

░ b = min(lettuce, 20)                  █   b = 4 - -10
░ a = pace * damp                       █ if lettuce < b
░ if pace < 20                          █ and damp_left < c

 start|o.....             * ..*..   *       .. *    .                  |finish
      |ooooooo.       .  ...oooooo.... ..  .@oo.....oo  *   .  . ......|
      |...*..ooo......oo.@ooo*...ooooooooo.oo.ooooooooo.....oo.oooooooo|

Average genome: from 8 to 125 instructions  █ working  ░ junk  ▒ both
```

The chart of genome sizes stacks the junk on the working code, in whole rows, and every bar has at least one. If a bar has both and rounding leaves either without a row, it gets a `▒`: at the bottom for working code, or at the top for junk.

## Why the junk piles up
Nothing in the usual rules rewards size, and a swap of code is as likely to shrink a genome as to grow it. But most changes to working code make a snail slower, and changes to junk seldom do. The usual explanation is that a snail with more junk has more children that are as fast as it is, so its junk spreads. You can test that with an experiment.

Junk is code whose result can't flow to a move, in this tick or a later one. The real share of useless code is higher, since `pace = pace + 0` and `if 2 < 2` still count as working.

## Experiments
You can change four of the breeding rules.

| Option | Range | Usually | Rule |
|-|-|-|-|
| `--tournament N` | 1 to 16 | 4 | Each parent is the winner among N snails drawn at random |
| `--mutations N` | 0 to 16 | 4 | A child gets 0 to N mutations, each count equally likely |
| `--size-cost N` | 0 to 500 | 0 | A tournament adds N ticks to a snail's total time over all 16 heats for each instruction in its genome, junk included |
| `--prefer-small` | No value | Off | A tie goes to the snail with the fewest instructions in its genome, junk included |

A size cost doesn't count for the title, the champion is always kept, and no time that's shown includes the cost. A seed has the same courses and founders under any rules.

`--prefer-small` decides among a tournament's entrants with the lowest score, which includes any size cost. For the title, it decides among a generation's fastest snails, starting with the founders. But a reigning champion has to be beaten, so it keeps its title against a smaller snail with the same time. If the sizes are equal too, the tie is settled as usual.

`--trials N` runs N seeds, counting up from the run's seed, each by the usual rules and then by the changed ones. If no rule is changed, each seed runs once. Does the junk still pile up if a parent needn't be fast? A tournament of 1 picks the parents by luck. This takes about 5 seconds:

```
$ tmp/snails --seed 1 --trials 10 --tournament 1
Snail Racing Stable: 300 snails, 300 generations, seed 1
Changed rules: tournament 1, mutations 4, size cost 0

         usual rules       changed rules
    time  size  junk    time  size  junk  seed
  224.19   173   74%  289.31    35   80%  1
  207.63   110   71%  329.63    16   73%  2
  218.44   151   84%  392.19     1   77%  3
  226.88   131   70%  342.50     8   74%  4
  220.00   169   87%  393.63    11   74%  5
  210.06   127   76%  323.50    17   74%  6
  212.50   125   88%  318.94    13   74%  7
  221.38   173   83%  345.13    12   76%  8
  255.31   144   82%  290.56    19   72%  9
  227.06   149   67%  341.13     9   71%  10
  222.34   145   79%  336.65    14   75%  all

With the changed rules:
  champion: faster in 0, slower in 10, the same in 0
  genomes: smaller in 10, larger in 0, the same in 0
  junk share: lower in 6, higher in 4, the same in 0
```

A row has each run's last generation: the champion's average time, and the stable's average genome size and junk share. The row `all` pools the seeds' times and instructions, and the tally compares exact values, not the rounded ones.

**Ten seeds can't settle a small difference.** These ten have the junk share falling with tournaments of 1, and with `--prefer-small` they have slower champions, at 223.74 ticks against 222.34. A hundred seeds reverse both. So the findings below are from seeds 11 to 110, and each takes about a minute to repeat.

**Selection is what makes the genomes grow.** They averaged 147 instructions with it and 15 without, and were smaller without it in every seed. But the junk's *share* rose without it, from 70% to 75%, and in 75 seeds. Random code is mostly junk to begin with, so selection explains how much junk there is, and not why most code is junk. A little selection remains even here, since the champion is kept. Leaving out the 11 seeds that got stuck (see below) gives the same two shares.

```
$ tmp/snails --seed 11 --trials 100 --tournament 1
...
  227.18   147   70%  337.82    15   75%  all

With the changed rules:
  champion: faster in 0, slower in 100, the same in 0
  genomes: smaller in 100, larger in 0, the same in 0
  junk share: lower in 25, higher in 75, the same in 0

Runs stuck at one instruction: 0 usual, 11 changed
```

**Over 300 generations, preferring small nearly halves the genomes, and costs no time.** They averaged 82 instructions in place of 147, and were smaller in 96 seeds. The champions were a little faster, at 222.90 ticks against 227.18: faster in 57 seeds, and slower in 42.

```
$ tmp/snails --seed 11 --trials 100 --prefer-small
...
  227.18   147   70%  222.90    82   68%  all

With the changed rules:
  champion: faster in 57, slower in 42, the same in 1
  genomes: smaller in 96, larger in 4, the same in 0
  junk share: lower in 59, higher in 41, the same in 0
```

**Genomes can shrink to one instruction for good,** in a small stable (try `--seed 8 --snails 10`) or with tournaments of 1. A full stable can get stuck too: 18 of the changed runs do in `--seed 1 --trials 20 --size-cost 500 --tournament 16`. Neither stretch in a swap is longer than the shorter parent, so once every genome has one instruction, none can grow, and the figures show that dead end as well as the rule that you're trying. A stuck run still breeds to its end, and then says since which generation it was stuck. A table of trials counts its stuck runs, if it has any. A CSV gets no warning.

`--csv` prints only a header and a line of whole numbers for every generation, to plot. `champion_ticks` is the total over all 16 heats, and the stable's counts are totals over all its snails. It has one run, by the rules given, or with `--trials` all of their runs in order. With `--prefer-small` it has one more column at the end, `prefer_small`, which is 1, or 0 in a trial's usual run. Neither `--csv` nor `--trials` can be used with `--listings`.

    tmp/snails --seed 1 --trials 10 --tournament 1 --csv > tmp/figures.csv

If the output can't be written, as on a full disk, any kind of run stops there, says so and exits with 101. The last line that it saved may be cut short, even if it looks whole.

## Brains
A brain has 1 to 256 instructions, which run once per tick, from top to bottom.
- **Registers** are `pace`, `turn` and `a` to `f`. They hold 16-bit numbers, start a heat at 0, and are remembered between ticks. The snail moves by `pace` and `turn`.
- **Assignments** apply `+`, `-`, `*`, `/`, `min` or `max` to two registers, senses or constants. Results stop at -32,768 and 32,767. Division rounds toward 0, and dividing by 0 gives 0.
- **Conditions** are `if x < y` and `if x == y`. The next assignment is skipped unless all the conditions just before it hold.

| Sense | What it reads |
|-|-|
| `slope` | -3 (downhill) to 3 (uphill) |
| `damp`, `damp_left`, `damp_right` | 0 to 7, underfoot and in the next lanes. A wall reads 0 |
| `lettuce` | How many lanes to the right the nearest lettuce is, within 6 columns ahead |
| `scent` | 6 if that lettuce is in the next column, down to 1. With none in range, both read 0 |
| `energy` | 0 to 100 percent |
| `lane` | 0 (left) to 6 (right) |

## Races and breeding
The seed makes 16 courses, each 7 lanes wide and 64 columns long, at 256 steps to a column. A snail crawls each alone, from the middle lane, and the lowest total time wins.
- In a tick it goes `pace × (7 + 2 × damp − 2 × slope)` steps, at a pace of 0 to 9. If it's moving and `turn` isn't 0, it changes lane (right for positive), and loses a quarter of those steps.
- A move costs `pace²` of its 400 energy, and it stalls if it hasn't enough. It regains 16 each tick, and 160 for each lettuce that it lands on.
- After 400 ticks it's stopped, and charged a tick for every 64 steps that are left.

Each generation keeps the champion, and replaces the rest with children. By the usual rules, each parent is the fastest of four snails drawn at random, and a tie goes to the first drawn. A child is its mother's whole genome, with up to 6 instructions swapped for up to 6 of its father's, and up to 4 mutations.

## How it's made fast
On four cores, 500 snails take about 1 to 7 seconds for 1,000 generations, depending on the seed (13 is a slow one), and about 10 MB. None of these shortcuts changes which snails are bred.
- **Only working code runs,** after a compiler has folded its constants and settled what conditions it can (src/compiler.stet). A child whose program is its mother's gets her time. The interpreter runs all 16 heats at once, in vectors (src/machine.stet).
- **A slow snail's race is called off.** Each course has a par, which no snail can beat from a given place (src/par.stet). Once a snail is sure to be among the slowest, it only crawls on if a tournament can't be decided without it (src/stable.stet).
- **Most children crawl just as an earlier snail did.** A form book keeps replays of the common ways (src/form_book.stet). A brain that remembers nothing between ticks is quizzed on a replay's situations, 128 at a time, and only races from where it first moves differently.

## What's proved, and what's tested
The proofs compare the fast code with two plain definitions, which are never built: src/meaning.stet says what a genome does, and src/racing.stet says how a heat is run and timed. A snail's *true time* is what those give its whole genome, junk included. Its *true score* is that plus any size cost.

Proved, for every input and under any breeding rules:
- **Junk changes no move.** The stripped code gives the same pace and turn as the whole genome, after any number of ticks and whatever it has sensed. Just that code is marked as working, even where an instruction has copies.
- **The junk share's counts take each instruction once,** as working if it's in the stripped code and otherwise as junk.
- **Compiled code makes the same moves as its genome,** in a race or in a quiz. The compiler relies on each sense staying within its range, and that's proved too.
- **Every child is a valid program that finishes its ticks.** Founding a stable and breeding a generation always end, and never crash, unless memory runs out. That covers stripping, compiling, pars, replays and races.
- **A recorded time is the true time,** whether it was raced, followed from a replay or taken from the mother. If the race was called off, it's no more than the true time. No brain beats a par.
- **The champion really is the fastest.** Its race was finished, and no snail in the stable has a lower true time. It keeps its title until a snail is faster, and the courses don't change. With `--prefer-small`, a new champion is the smallest of the fastest.
- **No shortcut changes who's bred.** Each tournament goes to the entrant with the lowest true score. A tie goes to the smallest if the rules prefer small, and then to the first drawn. So each generation's genomes are those that racing every snail to the end would give, for a stable of any size or age, and no shortcut uses up a later generation's random numbers.
- **A child is its mother's whole genome,** with up to 6 instructions swapped for up to 6 of its father's, and then at most `--mutations` instructions changed.
- **A trial gives its runs the same seed, number of snails and number of generations.** The usual rules go first, and the seeds count up, with 0 after the largest. That the runs then get the same courses and founders is only tested.
- **A run's time in a trial** is the lowest true time in its stable, with no size cost in it.
- **A stuck stable stays stuck,** and its census says that it's stuck exactly when every genome has one instruction. A trial counts a run as stuck just when its last generation is. Finding the first such generation, adding up the stuck runs and printing the warnings are only tested.
- **A trail** has the column and the lane that the rules give for each tick.
- **A bar of genome sizes hides nothing.** Its bottom cell shows any working code in its counts, its top cell shows any junk, and no cell shows what isn't there. Adding up its generations, fitting it to the scale and drawing its cells are only tested.
- **After a failed write, nothing more is bred or written,** in any kind of run.

Where the proofs stop:
- They cover founding a stable, and breeding one generation from any other. That a whole run uses the seed, rules and number of generations that you asked for, and prints the right figures, is only tested.
- The two definitions share some things with the fast code: the numbers in src/rules.stet and src/course.stet, the constants, and how an instruction's bits are read. That the definitions match this page is only tested, by comparing the fast code with a separate plain interpreter and plain race, and on examples.
- The proof about who's bred takes the drawing of entrants, swaps and mutations from the real code, so it doesn't show that they're random.
- The proofs say nothing of speed. A shortcut that was never taken would pass them.
- They're about the source, and trust Stet to build the vector code. After `stet build`, slow/long_runs.sh checks the output of some longer runs, and slow/readme.sh the tables above.

Only tested:
- That all the junk is found, against a plain forward search. The proofs would allow junk to be marked as working.
- That a tournament draws as many snails as it's asked to, that a child can have any number of mutations up to the limit, that swaps and mutations can fall anywhere, that mutation can bring in every operation, target and operand, and that swaps alone don't make genomes grow.
- That a seed repeats its run, on one core or on many, and has the same figures alone, in a trial and in a CSV.
- That a seed has the same courses and founders under any rules. The code that makes them isn't given the rules.
- That slow snails are called off and replays are followed, and the speed of 400 snails for 400 generations.
- The options and the display: the rows and their percentages, the listings, map and charts, the trials' pooling and tally, the CSV, and that printing them doesn't crash.
- That a run which is stopped has already written its seed and its champions, rows or lines so far, even to a file.
- The exit code and the message after a failed write, that a closed pipe ends a run quietly, and that a slow reader loses nothing.

The tests also compare breeding with plain breeding, under changed rules, past the form book's fresh start and with genomes of 256 instructions. None of the rules in NOTES.md is left to a check at run time.
