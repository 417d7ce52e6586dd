Snail Racing Stable: 20 snails, 2 generations, seed 1
Changed rules: tournament 4, mutations 4, size cost 0, prefer small

Champions, with a mark for each instruction: █ working  ░ junk
  gen    time size  junk stable  genome
    0  555.25   13   85%    74%  ░░█░░░░░█░░░░
    1  534.00    6   50%    85%  ░█░██░

Champion of generation 1: 3 working and 3 junk (left column first)
░ e = slope / damp_left                 █ f = -1 - lane
█ pace = min(20, 10)                    █ turn = 2 / f
░ f = scent * lane                      ░ b = damp + pace

The last champion's trail in its first heat
slope  ____\\__\__\\\\\\\\\_________/_____________\\\\\\\\\\\\\\\\\\\\\
      |                        ~. .               *    .~.             |
      |   ....                 .~.*     ....     .... .~.~....         |
      |...~~~~.*. *             .~.     ~~~~.....~~~~.~. .~~~~         |
 start|ooooooooooooooooooooooooooooooooooooooooooooooooooo..*.         |finish
      |...    ...~~~* .~~~~~...    ~~~~~    .....    .  *       ...    |
      |          ...~.~.....~~~    .....                      ..~~~....|
      |          *  .~.     ...          *                    ~~...~~~~|
       o trail  * lettuce  @ eaten  ~ wet  . moist  / uphill  \ downhill

Junk share of the whole stable: from 74% to 83%
 100% │
      │                        ▆▆▆▆▆▆▆▆▆▆▆▆▆▆▆▆▆▆▆▆▆▆▆▆▅▅▅▅▅▅▅▅▅▅▅▅▅▅▅▅▅▅▅▅▅▅▅▅
      │▇▇▇▇▇▇▇▇▇▇▇▇▇▇▇▇▇▇▇▇▇▇▇▇████████████████████████████████████████████████
      │████████████████████████████████████████████████████████████████████████
  50% │████████████████████████████████████████████████████████████████████████
      │████████████████████████████████████████████████████████████████████████
      │████████████████████████████████████████████████████████████████████████
      │████████████████████████████████████████████████████████████████████████
    0 └────────────────────────────────────────────────────────────────────────
       0                                                           generation 2

Average genome: from 8 to 8 instructions  █ working  ░ junk  ▒ both
   16 │
      │
      │
      │
    8 │░░░░░░░░░░░░░░░░░░░░░░░░░░░░░░░░░░░░░░░░░░░░░░░░░░░░░░░░░░░░░░░░░░░░░░░░
      │░░░░░░░░░░░░░░░░░░░░░░░░░░░░░░░░░░░░░░░░░░░░░░░░░░░░░░░░░░░░░░░░░░░░░░░░
      │░░░░░░░░░░░░░░░░░░░░░░░░░░░░░░░░░░░░░░░░░░░░░░░░░░░░░░░░░░░░░░░░░░░░░░░░
      │████████████████████████████████████████████████████████████████████████
    0 └────────────────────────────────────────────────────────────────────────
       0                                                           generation 2
