Snail Racing Stable: 30 snails, 4 generations, seed 80
Changed rules: tournament 4, mutations 4, size cost 0, prefer small

Champions, with a mark for each instruction: █ working  ░ junk
  gen    time size  junk stable  genome
    0  521.13   14   43%    77%  ██░░░░░████░██
Champion of generation 0: 8 working and 6 junk (left column first)
█ b = 8 * lane                          █ if lane == turn
█ pace = max(b, 100)                    █ and damp_left < damp_left
░ if lettuce < d                        █ and scent == energy
░   c = lane / f                        █   pace = lettuce - slope
░ b = -2 + 20                           ░ e = b * 1
░ b = min(scent, lane)                  █ if lettuce < turn
░ a = lettuce / e                       █   pace = max(lane, 5)

    1  512.63    8   75%    58%  ░░█░░░░█
Champion of generation 1: 2 working and 6 junk (left column first)
░ if 4 < e                              ░   e = max(damp_left, slope)
░   f = 20 - -3                         ░ f = max(b, damp_left)
█ pace = c + 3                          ░ e = 50 + e
░ if b < -10                            █ turn = max(scent, a)

    2  508.88   10   30%    54%  ██░█░░████
Champion of generation 2: 7 working and 3 junk (left column first)
█ b = 8 * 6                             ░ d = max(energy, f)
█ pace = max(b, 100)                    █ if lettuce < turn
░ b = min(scent, lane)                  █   turn = max(energy, f)
█ turn = 6 + 3                          █ if lettuce < turn
░ a = 100 / lettuce                     █   pace = max(2, 5)

    3  500.69   14   64%    62%  ██░░░░░░░░█░██
Champion of generation 3: 5 working and 9 junk (left column first)
█ b = e / 4                             ░ c = damp_left + 1
█ pace = max(b, 100)                    ░ d = turn - damp_right
░ if lettuce < d                        ░ b = 50 - 50
░   c = lane / f                        █ e = 8 - 50
░ if -2 == 20                           ░ c = 8 * 5
░   b = min(scent, lane)                █ if 20 < energy
░ a = lettuce / e                       █   pace = max(lane, 5)

    4  456.56   17   94%    66%  ░░░░░░░░░░░░░░░░█
Champion of generation 4: 1 working and 16 junk (left column first)
░ b = 8 * lane                          ░ and damp_left == 1
░ pace = max(b, 100)                    ░   c = turn - 50
░ if lettuce < d                        ░ b = 50 - 50
░   c = lane * f                        ░ if lane == 50
░ b = lettuce + 20                      ░   a = slope + d
░ b = min(energy, lane)                 ░ d = min(a, energy)
░ e = 8 - 50                            ░ a = max(pace, 1)
░ c = 8 * 5                             █ pace = max(lane, 5)
░ if 20 < b


The last champion's trail in its first heat
slope  _\_\___\\\_\\\\\\\\_\\\\\\\\\\\\_\\____________/______\_\\_\___/
      |    .~..                           ............~~.....   ....~~~|
      |   .~.~~........             ......~~~~~~~~~~~~..~~~~~...~~~~...|
      |...~. ..~~~~~~~~..       .  .~~~~~~............  .....~~~....   |
 start|ooooooooooooooooooooooooooooooooooooooooooooooooooooooooooo@oooo|finish
      |...             ..~~...~~.~~.                                   |
      |                  ..~~*.. .. *             *                    |
      |*                   ...                                         |
       o trail  * lettuce  @ eaten  ~ wet  . moist  / uphill  \ downhill

Junk share of the whole stable: from 77% to 66%
 100% │
      │▁▁▁▁▁▁▁▁▁▁▁▁▁▁▁
      │███████████████                                           ▂▂▂▂▂▂▂▂▂▂▂▂▂▂
      │███████████████▅▅▅▅▅▅▅▅▅▅▅▅▅▅▃▃▃▃▃▃▃▃▃▃▃▃▃▃▃████████████████████████████
  50% │████████████████████████████████████████████████████████████████████████
      │████████████████████████████████████████████████████████████████████████
      │████████████████████████████████████████████████████████████████████████
      │████████████████████████████████████████████████████████████████████████
    0 └────────────────────────────────────────────────────────────────────────
       0                                                           generation 4

Average genome: from 10 to 15 instructions  █ working  ░ junk  ▒ both
   16 │
      │                                            ░░░░░░░░░░░░░░░░░░░░░░░░░░░░
      │                             ░░░░░░░░░░░░░░░░░░░░░░░░░░░░░░░░░░░░░░░░░░░
      │░░░░░░░░░░░░░░░              ░░░░░░░░░░░░░░░░░░░░░░░░░░░░░░░░░░░░░░░░░░░
    8 │░░░░░░░░░░░░░░░░░░░░░░░░░░░░░░░░░░░░░░░░░░░░░░░░░░░░░░░░░░░░░░░░░░░░░░░░
      │░░░░░░░░░░░░░░░░░░░░░░░░░░░░░███████████████████████████████████████████
      │░░░░░░░░░░░░░░░█████████████████████████████████████████████████████████
      │████████████████████████████████████████████████████████████████████████
    0 └────────────────────────────────────────────────────────────────────────
       0                                                           generation 4
