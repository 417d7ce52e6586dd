Snail Racing Stable: 12 snails, 0 generations, seed 21
Changed rules: tournament 4, mutations 4, size cost 0, prefer small

Champions, with a mark for each instruction: █ working  ░ junk
  gen    time size  junk stable  genome
    0  522.44    2   50%    55%  ░█

Champion of generation 0: 1 working and 1 junk (left column first)
░ f = 6 / damp_left                     █ pace = max(e, 20)

The last champion's trail in its first heat
slope  _\_____\__\\\\\\_\___________////________\_\\\\\\\\_\\______\\\\
      |         .~~~~~~~~~......~~..                       .        ~..|
      |         ~*.......*~~~~~~..~~            ..     ..  ~..   .  .~~|
      |         .         ......  ..          ..~~.....~~.*.~~...~.  ..|
 start|oooooooooooooooooooooooooooooooo ......~~..~~~~~..~~ ..~~~.~ *  |finish
      |.......~~                    .. *~~*~~~..  .....  ..   ... *.   |
      |~~~~~~~..            *       ~~.~......                     ~   |
      |.......                      ..~. *                         .   |
       o trail  * lettuce  @ eaten  ~ wet  . moist  / uphill  \ downhill

Junk share of the whole stable: from 55% to 55%
 100% │
      │
      │
      │▃▃▃▃▃▃▃▃▃▃▃▃▃▃▃▃▃▃▃▃▃▃▃▃▃▃▃▃▃▃▃▃▃▃▃▃▃▃▃▃▃▃▃▃▃▃▃▃▃▃▃▃▃▃▃▃▃▃▃▃▃▃▃▃▃▃▃▃▃▃▃▃
  50% │████████████████████████████████████████████████████████████████████████
      │████████████████████████████████████████████████████████████████████████
      │████████████████████████████████████████████████████████████████████████
      │████████████████████████████████████████████████████████████████████████
    0 └────────────────────────────────────────────────────────────────────────
       0                                                           generation 0

Average genome: from 8 to 8 instructions  █ working  ░ junk  ▒ both
    8 │░░░░░░░░░░░░░░░░░░░░░░░░░░░░░░░░░░░░░░░░░░░░░░░░░░░░░░░░░░░░░░░░░░░░░░░░
      │░░░░░░░░░░░░░░░░░░░░░░░░░░░░░░░░░░░░░░░░░░░░░░░░░░░░░░░░░░░░░░░░░░░░░░░░
      │░░░░░░░░░░░░░░░░░░░░░░░░░░░░░░░░░░░░░░░░░░░░░░░░░░░░░░░░░░░░░░░░░░░░░░░░
      │░░░░░░░░░░░░░░░░░░░░░░░░░░░░░░░░░░░░░░░░░░░░░░░░░░░░░░░░░░░░░░░░░░░░░░░░
    4 │░░░░░░░░░░░░░░░░░░░░░░░░░░░░░░░░░░░░░░░░░░░░░░░░░░░░░░░░░░░░░░░░░░░░░░░░
      │████████████████████████████████████████████████████████████████████████
      │████████████████████████████████████████████████████████████████████████
      │████████████████████████████████████████████████████████████████████████
    0 └────────────────────────────────────────────────────────────────────────
       0                                                           generation 0
