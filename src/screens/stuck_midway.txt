Snail Racing Stable: 3 snails, 70 generations, seed 111

Champions, with a mark for each instruction: █ working  ░ junk
  gen    time size  junk stable  genome
    0  656.00    2  100%   100%  ░░
    5  593.94    2   50%    83%  ░█
    8  492.56    2   50%    57%  ░█
   10  414.25    2   50%    71%  ░█
   33  396.63    1    0%    29%  █
   58  378.19    1    0%     0%  █

Champion of generation 58: 1 working and 0 junk (left column first)
█ pace = energy + -2

The last champion's trail in its first heat
slope  __\\\\\\\\\\\\\\\_____\\________////////////////////////////////
      |                          ~..*                        *         |
      |          ... ....        .~~      **              .....  .     |
      |.....    .~~~.~~~~..       ..             ...      ~~~~~..~. ...|
 start|@ooooooooooooooooooooooooooooooooooooooooooooooo   .....~~.~.~~~|finish
      |.....~~~~.   .    ..~~~~~.     .....~~*..~...*          .. .~...|
      |     ....           .....~   ..~~~~~...~~.   ......         .   |
      |             *     *     .   ~~.....   ..    ~~~~~~             |
       o trail  * lettuce  @ eaten  ~ wet  . moist  / uphill  \ downhill

Junk share of the whole stable: from 100% to 33%
 100% │██████
      │██████▅       ▃            ▅ ▅ █
      │████████▃ ▆▆  █▃     █▃  ▃ █▆█ █    ▃ ▃▃▃       ▃    ▃▃       ▃▃   ▃▃
      │█████████▅██ ▆██ ▆ ▆ ██▅▅█▅███▅█▅   █ ███       █    ██       ██   ██
  50% │████████████ █████▂██████████████▃ ▂█ ███       █    ██       ██   ██
      │████████████▂█████████████████████▂██▅███ ▅▅▅ ▅ █  ▅▅██▅▅▅▅ ▅▅██▅▅ ██▅ ▅
      │█████████████████████████████████████████ ███ █ █  ████████ ██████ ███ █
      │█████████████████████████████████████████ ███ █ █  ████████ ██████ ███ █
    0 └────────────────────────────────────────────────────────────────────────
       0                                                          generation 70

Average genome: from 5 to 1 instructions  █ working  ░ junk  ▒ both
    8 │
      │
      │
      │░░
    4 │░░░░░
      │░░░░░                          ░
      │░░░░░░░ ░░░░▒░░░░░░░░ ░░░░░░░░░░░░▒░
      │░░░░░░▒▒██████▒██████▒█████▒█▒█▒████▒▒▒▒▒█▒▒▒█▒█▒██▒▒▒▒▒▒▒▒█▒▒▒▒▒▒█▒▒▒█▒
    0 └────────────────────────────────────────────────────────────────────────
       0                                                          generation 70

Stuck at one instruction since generation 35, so no genome can grow.
