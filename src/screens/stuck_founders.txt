Snail Racing Stable: 2 snails, 0 generations, seed 5

Champions, with a mark for each instruction: █ working  ░ junk
  gen    time size  junk stable  genome
    0  651.75    1    0%    50%  █

Champion of generation 0: 1 working and 0 junk (left column first)
█ pace = lane / lettuce

The last champion's trail in its first heat
slope  _______//////_/_/_____\\\\\\_____/_________/______\_____\\\\\\\\
      |      *      .~*~~~~~~...                  ..    *              |
      |           ..~........~~~.                 ~~.                  |
      |.          ~~.        ...~     . *         ..~            ......|
 start|oo..      *..            ......~........ ..  .         ...~~~~~~|finish
      |.~~~                      ~~~~~.~~~~~~~~.~~          ..~~~......|
      | ..........               ..... ........~.*   .......~~...      |
      | *  ~~~~*~~                             .     ~~~~~~~..         |
       o trail  * lettuce  @ eaten  ~ wet  . moist  / uphill  \ downhill

Junk share of the whole stable: from 50% to 50%
 100% │
      │
      │
      │
  50% │████████████████████████████████████████████████████████████████████████
      │████████████████████████████████████████████████████████████████████████
      │████████████████████████████████████████████████████████████████████████
      │████████████████████████████████████████████████████████████████████████
    0 └────────────────────────────────────────────────────────────────────────
       0                                                           generation 0

Average genome: from 1 to 1 instructions  █ working  ░ junk  ▒ both
    8 │
      │
      │
      │
    4 │
      │
      │
      │▒▒▒▒▒▒▒▒▒▒▒▒▒▒▒▒▒▒▒▒▒▒▒▒▒▒▒▒▒▒▒▒▒▒▒▒▒▒▒▒▒▒▒▒▒▒▒▒▒▒▒▒▒▒▒▒▒▒▒▒▒▒▒▒▒▒▒▒▒▒▒▒
    0 └────────────────────────────────────────────────────────────────────────
       0                                                           generation 0

Stuck at one instruction since generation 0, so no genome can grow.
