Snail Racing Stable: 8 snails, 1 generation, seed 7

Champions, with a mark for each instruction: █ working  ░ junk
  gen    time size  junk stable  genome
    0  502.88   16   81%    74%  ██░░░░░░░░░░░█░░
Champion of generation 0: 3 working and 13 junk (left column first)
█ if lane == -2                         ░ f = 4 - damp
█   turn = max(pace, 10)                ░ if lane < 8
░ a = min(-3, damp_right)               ░   pace = damp_left - lettuce
░ b = e / 3                             ░ if damp < damp
░ e = min(c, pace)                      ░   f = d * lettuce
░ c = 10 * energy                       █ pace = max(damp_left, 20)
░ if 100 == a                           ░ b = max(scent, d)
░   pace = max(turn, b)                 ░ c = energy - -2


The last champion's trail in its first heat
slope  ______\\\\\\\\\\\_\_\\\_____\\\\\\\\_\_\\\\________\\______/////
      |      *          *                                              |
      |                                                                |
      |                                                                |
 start|ooooooooooooooooooo@ooo@ooooo@oooooooooo@oooooooo               |finish
      |~~~~~~..       .  ...~~~~~..... ..  .*~......~.  *   .  . ......|
      |...*..~~.......~..*~~.*...~~~~~.~~..~..~~~~~~.~......~..~.~~~~~~|
      |      ..~~~~~~~.~~...     .....~..~~.  ...... .~~~~~~.~~.~......|
       o trail  * lettuce  @ eaten  ~ wet  . moist  / uphill  \ downhill

Junk share of the whole stable: from 74% to 70%
 100% │
      │
      │▇▇▇▇▇▇▇▇▇▇▇▇▇▇▇▇▇▇▇▇▇▇▇▇▇▇▇▇▇▇▇▇▇▇▇▇▅▅▅▅▅▅▅▅▅▅▅▅▅▅▅▅▅▅▅▅▅▅▅▅▅▅▅▅▅▅▅▅▅▅▅▅
      │████████████████████████████████████████████████████████████████████████
  50% │████████████████████████████████████████████████████████████████████████
      │████████████████████████████████████████████████████████████████████████
      │████████████████████████████████████████████████████████████████████████
      │████████████████████████████████████████████████████████████████████████
    0 └────────────────────────────────────────────────────────────────────────
       0                                                           generation 1

Average genome: from 9 to 13 instructions  █ working  ░ junk  ▒ both
   16 │
      │
      │                                    ░░░░░░░░░░░░░░░░░░░░░░░░░░░░░░░░░░░░
      │░░░░░░░░░░░░░░░░░░░░░░░░░░░░░░░░░░░░░░░░░░░░░░░░░░░░░░░░░░░░░░░░░░░░░░░░
    8 │░░░░░░░░░░░░░░░░░░░░░░░░░░░░░░░░░░░░░░░░░░░░░░░░░░░░░░░░░░░░░░░░░░░░░░░░
      │░░░░░░░░░░░░░░░░░░░░░░░░░░░░░░░░░░░░░░░░░░░░░░░░░░░░░░░░░░░░░░░░░░░░░░░░
      │░░░░░░░░░░░░░░░░░░░░░░░░░░░░░░░░░░░░████████████████████████████████████
      │████████████████████████████████████████████████████████████████████████
    0 └────────────────────────────────────────────────────────────────────────
       0                                                           generation 1
