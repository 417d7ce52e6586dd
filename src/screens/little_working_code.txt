Snail Racing Stable: 30 snails, 200 generations, seed 8

Champions, with a mark for each instruction: █ working  ░ junk
  gen    time size  junk stable  genome
    0  536.50    8   88%    70%  ░░█░░░░░
    2  501.63    3   67%    83%  █░░
    3  462.88    3   67%    84%  █░░
    5  457.00    2   50%    82%  █░
   12  427.50   10   90%    89%  █░░░░░░░░░
   17  375.19   13   85%    87%  ░░░░░░░█░░░█░
   23  367.94   15   80%    75%  ░░░░░░░█░░░░██░
   25  367.50   21   86%    80%  ░░░░░░░░░░░█░░░░█░░█░
   27  365.56   15   73%    82%  ░░░█░░░░██░░░█░
   33  363.50   15   73%    74%  ░█░░░░█░░░░░██░
   37  360.56   19   68%    71%  ░░░███░░░██░░░░░░█░
   42  357.44   30   77%    79%  ░░░░░░░░░░░█░░░░█░░░░░░░█████░
   55  355.38   36   53%    73%  █████░██░░░░░░███░█░░░█░░░░░░░█████░
   56  355.25   38   47%    73%  █████░██░░░░░░███░██░░█░░░░░███░░████░
   63  355.06   52   52%    57%  █░░░░░██████░░░░░░░░████░████░░░░░░░░░█░█████░░
                                 ████░
   75  354.63   62   71%    70%  █░░░░██████░░░░░░██░░░██░░░██░░░░░░░░░░░░░░░░░░
                                 ░░░░░░░░░░█████
   82  354.56   62   73%    73%  ░░░░░█░███░█░░░░██░░██░░░██░░░██░░░░░░░░░░░░░░░
                                 ░░░░░░░░░░████░
   88  354.38   60   73%    72%  ░░░░░█░███░█░░░░███░░░░█░░░░░░░█░░░██░░░░░░░░░░
                                 ░░░░░░░░████░
   97  315.31   64   81%    79%  ░░░░█░░░█░░░░█░░░█░░█░░░░░░░░█░░░░░░░░█░░░░░░░░
                                 ░░░░░░░░░░░░█████
  100  312.50   64   86%    81%  ░░░░░░░░░░░░░░░░░░░░█░█░░░░░░█░░░░░░░░█░░░░░░░░
                                 ░░░░░░░░░░░░█████
  105  311.69   65   86%    86%  ░░░░░░░░░░░░░░░░░░█░░░░█░░░░░░░░█░░░░░░░░█░░░░░
                                 ░░░░░░░░░░░░░█████
  112  310.88   68   87%    84%  ░░░░░░░░░░░░░░░░█░░░░█░░░░░░░░█░░░░░░░░█░░░░░░░
                                 ░░░░░░░░░░░░░░░░█████
  122  310.81   67   78%    86%  ░░░░░░░░░░░░░░░░░█░░░░░░░░░░░░░█░░░░░░░░█░░░░░░
                                 ░░░████░█░██░░░█████
  125  310.50   83   88%    81%  ░░░░░░░░░░░░░░░░░░░░░░█░░░░░░░░░░░░░░░░░░█░█░░░
                                 ░░█░░░░░░░░░░░░░░░░░░░░█░░░░░░░█████
  137  310.31   95   77%    88%  ░░░█░██░░░███░░░░░░░░░░░░░░██░░░░░░░░█░░░░░░░██
                                 █░█░░█░░░░██░░░░░░░░░░░░░░░░░░░░░░░█░░░░░░░████
                                 █
  145  309.56   99   92%    81%  ░░░░░░█░░░░░█░░░░░░░░░░░░░░░█░░░░░░░░░░░░░░░░░░
                                 ░░░░░░░░░░░░░░░░░░░░░░░░░░░░░░░░░░░░░░░█░░░░░░░
                                 ████░
  148  308.63  101   91%    87%  ░█░░░░░█░░░░░░░░░░█░░░░░░█░░░░░░░░░░░░░░░░░░░░░
                                 ░░░░░░░░░░░░░░░░░░░░░░░░░░░░░░░░░░░░░░█░░░░░███
                                 █░░░░░░
  157  304.38  104   98%    91%  ░░░░░░░░░░░░░░░░░░░░░░░░░░░░░░░░░░░░░░░░░░░█░░░
                                 ░░░░░░░░░░░░░░░░░░░░░░░░░░░░░░░░░░░░░░░░░░░░░░░
                                 ░█░░░░░░░░

Champion of generation 157: 2 working and 102 junk (left column first)
░ b = energy - d                        ░   turn = min(2, damp_left)
░ d = -2 + energy                       ░ f = damp_left / slope
░ a = max(a, 4)                         ░ c = c / energy
░ turn = 4 + e                          ░ d = max(8, b)
░ turn = max(c, b)                      ░ f = damp_left / slope
░ if f == energy                        ░ if b < 20
░   c = max(damp_left, -2)              ░ and f == energy
░ a = d - pace                          ░   c = max(energy, a)
░ turn = 2 - damp_left                  ░ a = 6 - pace
░ if damp_right < -2                    ░ turn = 2 - damp_left
░   b = max(d, pace)                    ░ e = damp_right - slope
░ e = -1 * b                            ░ if d == 100
░ pace = max(6, 4)                      ░   b = min(lane, lettuce)
░ turn = slope - a                      ░ if 3 < a
░ b = min(-1, lettuce)                  ░   b = c / lettuce
░ d = -2 + energy                       ░ e = -1 * b
░ a = max(a, 4)                         ░ e = -1 * b
░ turn = 4 + e                          ░ if 1 == 1
░ b = 2 - d                             ░ and f == energy
░ if lettuce < damp_right               ░   c = max(damp_left, -2)
░ and pace == a                         ░ a = d - -1
░   b = c / lettuce                     ░ d = max(10, 6)
░ pace = damp_right + f                 ░ b = 20 / lettuce
░ b = c / lettuce                       ░ b = slope - 4
░ pace = max(50, 4)                     ░ b = c / lettuce
░ a = min(d, 20)                        ░ e = -1 - energy
░ turn = 2 - damp_left                  ░ turn = 2 - damp_left
░ d = lane + -10                        ░ e = d - 20
░ d = -2 + energy                       ░ turn = min(2, damp_left)
░ e = 100 - slope                       ░ b = -2 + turn
░ d = -2 + energy                       ░ a = max(a, lettuce)
░ e = 100 - d                           ░ d = damp_right + -10
░ e = damp_right - slope                ░ d = slope + energy
░ d = -2 + energy                       ░ e = 100 - slope
░ e = 100 - slope                       ░ f = damp_left / -2
░ f = damp_left / slope                 ░ turn = damp_right - 20
░ c = damp_right - c                    ░ f = scent - pace
░ if f == energy                        ░ b = min(-1, lettuce)
░   c = max(damp_left, -2)              ░ c = max(damp_left, -2)
░ a = -2 - pace                         ░ a = d - pace
░ turn = 2 - 0                          ░ turn = 2 - damp_left
░ if damp_right < -2                    ░ a = max(a, 4)
░   d = -2 + energy                     ░ a = scent * pace
█ pace = min(5, energy)                 █ turn = damp_right - damp_left
░ e = -1 * b                            ░ if f == a
░ b = energy - d                        ░   b = max(-10, lane)
░ if 3 < a                              ░ d = -10 - 3
░   b = c / lettuce                     ░ b = 20 / lettuce
░ e = -1 * b                            ░ f = min(3, energy)
░ e = -1 * b                            ░ f = -2 * b
░ if 1 == 1                             ░ d = -2 / energy
░ and f == energy                       ░ a = max(a, 4)

The last champion's trail in its first heat
slope  ____\\\\\\\\\\________\\\\\____\\\\___\________\____///////////_
      |           .oo.ooooo.                       ooo       *         |
      |           ooooooooooo                   .ooooo                 |
      |.          o o.     .o                .. oooo.o.                |
 start|oo...      o         o        ......o.oooo.. *ooo             o.|finish
      |.ooooo....oo         o        ooooooooo.o      oooo...o....oo.oo|
      | ooo.oooooo          ooooooooooo.oooo.  .       .oooooooooooooo.|
      |     ooo...          .ooooooooo            *     ...oo....o...  |
       o trail  * lettuce  @ eaten  ~ wet  . moist  / uphill  \ downhill

Junk share of the whole stable: from 70% to 98%
 100% │                                                 ▁    ▁▂▂▅▆▆▇▆▆▅▅▆▆▇▆▇▆▇
      │ ▅▄▆██▆▁▁▂▅    ▂▁ ▁              ▁▂▂▄▆▆▅▇▇▇▆▆▅▇████▆▄███████████████████
      │▅██████████▇▇▆███▇█▇▄    ▂▃▅▅▇█▇▇███████████████████████████████████████
      │█████████████████████▄▄▄▅███████████████████████████████████████████████
  50% │████████████████████████████████████████████████████████████████████████
      │████████████████████████████████████████████████████████████████████████
      │████████████████████████████████████████████████████████████████████████
      │████████████████████████████████████████████████████████████████████████
    0 └────────────────────────────────────────────────────────────────────────
       0                                                         generation 200

Average genome: from 8 to 108 instructions  █ working  ░ junk  ▒ both
  120 │                                                                   ░
      │                                                     ░░░░░░░░░░░░░░░░░░░
      │                                               ░░░░░░░░░░░░░░░░░░░░░░░░░
      │                                        ░░░░░░░░░░░░░░░░░░░░░░░░░░░░░░░░
   60 │                         ░░░░░░░░░░░░░░░░░░░░░░░░░░░░░░░░░░░░░░░░░░░░░░░
      │                      ░░░░░░░░░░░░░░░░░░░░░░░░░░░░░░░░░░░░░░░░░░░░░░░░░░
      │               ░░░░░░░░░░░░░░░░░░░░░░░░░░░░░░░░░░░░░░░░░░░░░░░░░░░░░░░░░
      │▒▒▒▒▒▒▒▒▒▒▒▒▒▒▒▒▒████████████████████████████████████████▒▒▒▒▒▒▒▒▒▒▒▒▒▒▒
    0 └────────────────────────────────────────────────────────────────────────
       0                                                         generation 200
