Snail Racing Stable: 60 snails, 40 generations, seed 7
Changed rules: tournament 4, mutations 4, size cost 3

Champions, with a mark for each instruction: █ working  ░ junk
  gen    time size  junk stable  genome
    0  380.13   16   69%    66%  ░░░░░░░░█████░░░
   12  380.06    3   67%    77%  ░░█
   27  380.00    3   33%    62%  █░█
   34  376.75    3   67%    65%  ░░█

Champion of generation 34: 1 working and 2 junk (left column first)
░ pace = energy - slope                 █ pace = min(energy, 5)
░ pace = e / lane

The last champion's trail in its first heat
slope  ______\\\\\\\\\\\_\_\\\_____\\\\\\\\_\_\\\\________\\______/////
      |      *          *                                              |
      |                                                                |
      |                                                                |
 start|ooooooooooooooooooo@ooo@ooooo@oooooooooo@ooooooooooooooooooooooo|finish
      |~~~~~~..       .  ...~~~~~..... ..  .*~......~.  *   .  . ......|
      |...*..~~.......~..*~~.*...~~~~~.~~..~..~~~~~~.~......~..~.~~~~~~|
      |      ..~~~~~~~.~~...     .....~..~~.  ...... .~~~~~~.~~.~......|
       o trail  * lettuce  @ eaten  ~ wet  . moist  / uphill  \ downhill

Junk share of the whole stable: from 66% to 72%
 100% │
      │        ▁▄▄▂▂▄▄▄▇▇██▅▅▂▃▃▂▂▂▂▁▂▂▁▁
      │▂▂  ▄▄▆▆██████████████████████████▅▅▆▄▄    ▆▄▄▅▅  ▃▁▁▂▂   ▂▂▁▁▂▂▅▆▆▇▇▅▅▆
      │███████████████████████████████████████▇▇███████▇▇█████▇▇▄██████████████
  50% │████████████████████████████████████████████████████████████████████████
      │████████████████████████████████████████████████████████████████████████
      │████████████████████████████████████████████████████████████████████████
      │████████████████████████████████████████████████████████████████████████
    0 └────────────────────────────────────────────────────────────────────────
       0                                                          generation 40

Average genome: from 9 to 4 instructions  █ working  ░ junk  ▒ both
   16 │
      │    ░░░░░
      │    ░░░░░░░
      │  ░░░░░░░░░░░░░░  ░░
    8 │░░░░░░░░░░░░░░░░░░░░░░
      │░░░░░░░░░░░░░░░░░░░░░░░░░  ░░░
      │░░███████░░░░░░░░░░░░░░░░░░░░░░░░░░░░░░     ░░░░░░       ░░░░░░░░░░░░░░░
      │████████████████████████████████████▒▒▒▒▒▒▒▒▒▒▒▒██▒▒▒▒▒▒▒███████████████
    0 └────────────────────────────────────────────────────────────────────────
       0                                                          generation 40
