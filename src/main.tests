// These tests run the real main on a simulated machine.
import system { FakeEnv, FakeLog, FsError }
import unix { FakeTerminal }
import server/scenarios { CommandResult, run_command }
import ./junk
import ./plain_race { plain_time }

fn with_tool(scene: fn()) { scenarios.run(main, autostart: false, scene) }

test "a run prints its seed, and that seed repeats it" with scenarios {
  with_tool(() => {
    first = run_command("-n 8 -g 3")
    expect first.exit_code == 0 and first.stderr == ""
    (_, some(seed)) = first.stdout.lines()[0].cut_text("seed ") else panic("no seed was printed")
    expect run_command("--snails 8 --generations 3 --seed {seed}") == first
  })
}

test "the table has a row for each new champion, and no others" with scenarios {
  var stable = Stable.new(1, 20), expected: List<Text> = ["0"]
  for generation in 1..=10 {
    before = stable.champion(usual_rules).time
    stable.breed(usual_rules)
    if stable.champion(usual_rules).time < before { expected.push("{generation}") }
  }

  expect 1 < expected.size < 11
  with_tool(() => {
    expect champion_generations(run_command("-s 1 -n 20 -g 10").stdout) == expected
  })
}

fn junk_share(marks: [Bool]) -> Text {
  "{(F64(100 * marks.count(works => not works)) / F64(marks.size)).round()}%"
}

test "a row's figures are those of its own champion and generation" with scenarios {
  with_tool(() => {
    output = run_command("-s 1 -n 20 -g 10").stdout
    rows = output.lines().map(line => line.words().list().join(" "))
    crowned = champion_generations(output)
    expect crowned.size > 1
    var stable = Stable.new(1, 20)
    for generation in 0..=10 {
      if generation > 0 { stable.breed(usual_rules) }
      if not crowned.has("{generation}") { continue }
      genome = stable.champion(usual_rules).genome
      time = (F64(plain_time(stable.meeting.track.courses, genome)) / 16.0).to_fixed(2)
      (own, all) = (junk.mark(genome), stable.snails.flat_map(snail => junk.mark(snail.genome)))
      marks = own.map(works => if works { "█" } else { "░" }).join("")
      expect rows.has("{generation} {time} {own.size} {junk_share(own)} {junk_share(all)} {marks}")
    }
  })
}

test "only a terminal gets colors" with scenarios {
  with_tool(() => {
    expect not run_command("-s 1 -n 2 -g 0").stdout.contains("\u{1b}")
    expect run_command("-s 1 -n 2 -g 0", has_terminal: true).stdout.contains("\u{1b}")
  })
}

test "a bad option is refused before anything is bred" with scenarios {
  with_tool(() => {
    result = run_command(each("-n 1", "-n many", "-g -1", "--seed -1", "--slugs"))
    expect result.exit_code == 2 and result.stdout == "" and result.stderr.starts_with("snails: ")
  })
}

test "the last champion is listed, or with --listings each of them" with scenarios {
  with_tool(() => {
    brief = run_command("-s 1 -n 20 -g 10").stdout
    full = run_command("-s 1 -n 20 -g 10 --listings").stdout
    generations = champion_generations(brief)
    expect generations.size > 1 and champion_generations(full) == generations
    expect listed_generations(brief) == generations.last_items(1)
    expect listed_generations(full) == generations
  })
}

// Returns the first column of the table of champions.
fn champion_generations(output: Str) -> List<Text> {
  output.lines().filter_map(line => {
    [generation, _, _, _, stable_share, _] = line.words().list() else return none
    if stable_share.ends_with("%") { "{generation}" } else { none }
  })
}

fn listed_generations(output: Str) -> List<Text> {
  output.lines().filter_map(line => {
    rest = try line.strip_prefix("Champion of generation ")
    "{rest.cut(':').0}"
  })
}

fn expect_output(command: Str, lines: Str) {
  with_tool(() => {
    expect run_command(command) == CommandResult { stdout: "{lines}\n" }
  })
}

test "a size cost is named in the heading, and changes who's bred but no time that's shown"
    with scenarios {
  expected = """
    Snail Racing Stable: 60 snails, 40 generations, seed 7
    Changed rules: tournament 4, mutations 4, size cost 3

    Champions, with a mark for each instruction: █ working  ░ junk
      gen    time size  junk stable  genome
        0  380.13   16   69%    66%  ░░░░░░░░█████░░░
       12  380.06    3   67%    77%  ░░█
       27  380.00    3   33%    62%  █░█
       34  376.75    3   67%    65%  ░░█

    Champion of generation 34: 1 working and 2 junk (left column first)
    ░ pace = energy - slope                 █ pace = min(energy, 5)
    ░ pace = e / lane

    The last champion's trail in its first heat
    slope  ______\\\\\\\\\\\\\\\\\\\\\\_\\_\\\\\\_____\\\\\\\\\\\\\\\\_\\_\\\\\\\\________\\\\______/////
          |      *          *                                              |
          |                                                                |
          |                                                                |
     start|ooooooooooooooooooo@ooo@ooooo@oooooooooo@ooooooooooooooooooooooo|finish
          |~~~~~~..       .  ...~~~~~..... ..  .*~......~.  *   .  . ......|
          |...*..~~.......~..*~~.*...~~~~~.~~..~..~~~~~~.~......~..~.~~~~~~|
          |      ..~~~~~~~.~~...     .....~..~~.  ...... .~~~~~~.~~.~......|
           o trail  * lettuce  @ eaten  ~ wet  . moist  / uphill  \\ downhill

    Junk share of the whole stable: from 66% to 72%
     100% │
          │        ▁▄▄▂▂▄▄▄▇▇██▅▅▂▃▃▂▂▂▂▁▂▂▁▁
          │▂▂  ▄▄▆▆██████████████████████████▅▅▆▄▄    ▆▄▄▅▅  ▃▁▁▂▂   ▂▂▁▁▂▂▅▆▆▇▇▅▅▆
          │███████████████████████████████████████▇▇███████▇▇█████▇▇▄██████████████
      50% │████████████████████████████████████████████████████████████████████████
          │████████████████████████████████████████████████████████████████████████
          │████████████████████████████████████████████████████████████████████████
          │████████████████████████████████████████████████████████████████████████
        0 └────────────────────────────────────────────────────────────────────────
           0                                                          generation 40

    Average genome: from 9 to 4 instructions  █ working  ░ junk  ▒ both
       16 │
          │    ░░░░░
          │    ░░░░░░░
          │  ░░░░░░░░░░░░░░  ░░
        8 │░░░░░░░░░░░░░░░░░░░░░░
          │░░░░░░░░░░░░░░░░░░░░░░░░░  ░░░
          │░░███████░░░░░░░░░░░░░░░░░░░░░░░░░░░░░░     ░░░░░░       ░░░░░░░░░░░░░░░
          │████████████████████████████████████▒▒▒▒▒▒▒▒▒▒▒▒██▒▒▒▒▒▒▒███████████████
        0 └────────────────────────────────────────────────────────────────────────
           0                                                          generation 40
    """
  expect_output("--seed 7 --snails 60 --generations 40 --size-cost 3", expected)
}

test "a rule at its usual value is no change, and any other gets a second line" with scenarios {
  with_tool(() => {
    usual = run_command("-s 1 -n 8 -g 3")
    expect usual.stdout.lines()[1] == ""
    expect run_command("-s 1 -n 8 -g 3 --tournament 4 --mutations 4 --size-cost 0") == usual
    expect run_command("-s 1 -n 8 -g 3 --tournament 1").stdout.lines()[1]
      == "Changed rules: tournament 1, mutations 4, size cost 0"
    expect run_command("-s 1 -n 8 -g 3 --mutations 0").stdout.lines()[1]
      == "Changed rules: tournament 4, mutations 0, size cost 0"
  })
}

test "a refusal names the option" with scenarios {
  (option, rest) = each(
    ("--tournament", "0"),
    ("--tournament", "17"),
    ("--mutations", "-1"),
    ("--mutations", "17"),
    ("--size-cost", "-1"),
    ("--size-cost", "501"),
    ("--trials", "0"),
    ("--listings", "--csv"),
    ("--listings", "--trials 2"),
  )
  with_tool(() => {
    result = run_command("--seed 1 {option} {rest}")
    expect result.exit_code == 2 and result.stdout == "" and result.stderr.contains(option)
  })
}

test "--csv prints a header, and a line for every generation" with scenarios {
  expected = """
    seed,snails,tournament,mutations,size_cost,generation,champion_ticks,champion_working,champion_junk,stable_working,stable_junk
    3,100,7,9,0,0,6622,1,6,235,616
    3,100,7,9,0,1,6421,5,8,354,766
    3,100,7,9,0,2,6413,2,5,368,852
    3,100,7,9,0,3,6413,2,5,300,720
    3,100,7,9,0,4,6413,2,5,245,732
    3,100,7,9,0,5,6405,1,3,263,831
    3,100,7,9,0,6,6318,3,4,261,794
    3,100,7,9,0,7,6318,3,4,249,878
    3,100,7,9,0,8,6318,3,4,338,1096
    3,100,7,9,0,9,6318,3,4,303,1104
    3,100,7,9,0,10,6318,3,4,303,1092
    3,100,7,9,0,11,6318,3,4,366,1081
    3,100,7,9,0,12,6318,3,4,384,1117
    3,100,7,9,0,13,6318,3,4,414,1102
    3,100,7,9,0,14,6311,2,7,397,1065
    3,100,7,9,0,15,6001,3,5,334,932
    """
  expect_output(
    "--seed 3 --snails 100 --generations 15 --tournament 7 --mutations 9 --csv",
    expected,
  )
}

test "a CSV has no colors, even on a terminal" with scenarios {
  with_tool(() => {
    output = run_command("-s 1 -n 2 -g 1 --csv", has_terminal: true).stdout
    expect output.lines().size == 3 and not output.contains("\u{1b}")
  })
}

test "trials compare the rules seed by seed, and then pool and tally them" with scenarios {
  expected = """
    Snail Racing Stable: 30 snails, 20 generations, seed 5
    Changed rules: tournament 4, mutations 4, size cost 2

             usual rules       changed rules
        time  size  junk    time  size  junk  seed
      393.50    19   77%  393.63    12   77%  5
      373.63    21   86%  371.63     6   83%  6
      380.06    22   87%  380.06     4   65%  7
      375.19    12   74%  418.06     4   68%  8
      384.25    20   82%  390.88     6   61%  9
      381.33    19   82%  390.85     6   73%  all

    With the changed rules:
      champion: faster in 1, slower in 3, the same in 1
      genomes: smaller in 5, larger in 0, the same in 0
      junk share: lower in 5, higher in 0, the same in 0
    """
  expect_output("--seed 5 --snails 30 --generations 20 --size-cost 2 --trials 5", expected)
}

test "with no changed rule each seed runs once, and after the largest comes 0" with scenarios {
  expected = """
    Snail Racing Stable: 20 snails, 10 generations, seed 18446744073709551615

             usual rules
        time  size  junk  seed
      373.50    14   90%  18446744073709551615
      385.75    21   88%  0
      379.63    18   89%  all
    """
  expect_output(
    "--seed 18446744073709551615 --snails 20 --generations 10 --tournament 4 --trials 2",
    expected,
  )
}

test "a seed has the same founders under any rules" with scenarios {
  expected = """
    Snail Racing Stable: 20 snails, 0 generations, seed 9
    Changed rules: tournament 16, mutations 16, size cost 500

             usual rules       changed rules
        time  size  junk    time  size  junk  seed
      391.88     9   82%  391.88     9   82%  9
      391.88     9   82%  391.88     9   82%  all

    With the changed rules:
      champion: faster in 0, slower in 0, the same in 1
      genomes: smaller in 0, larger in 0, the same in 1
      junk share: lower in 0, higher in 0, the same in 1
    """
  expect_output(
    "--seed 9 --snails 20 --generations 0 --tournament 16 --mutations 16 --size-cost 500 --trials 1",
    expected,
  )
}

test "a CSV of trials has one header, and each seed's usual run first" with scenarios {
  expected = """
    seed,snails,tournament,mutations,size_cost,generation,champion_ticks,champion_working,champion_junk,stable_working,stable_junk
    1,10,4,4,0,0,8884,2,11,19,67
    1,10,4,4,0,1,8884,2,11,23,77
    1,10,4,4,0,2,8884,2,11,28,104
    1,10,1,0,0,0,8884,2,11,19,67
    1,10,1,0,0,1,8884,2,11,13,46
    1,10,1,0,0,2,8884,2,11,14,57
    2,10,4,4,0,0,8983,5,7,25,70
    2,10,4,4,0,1,8127,1,6,24,74
    2,10,4,4,0,2,8127,1,6,18,55
    2,10,1,0,0,0,8983,5,7,25,70
    2,10,1,0,0,1,8983,5,7,20,79
    2,10,1,0,0,2,8983,5,7,24,81
    """
  expect_output(
    "--seed 1 --snails 10 --generations 2 --tournament 1 --mutations 0 --trials 2 --csv",
    expected,
  )
}

test "each run in a CSV of trials is the single run with its seed and options" with scenarios {
  variants: List<Text> = each([""], ["", "--tournament 2 --size-cost 7"])
  with_tool(() => {
    header = Columns { has_prefer_small: false }.header()
    var expected = "{header}\n"
    for seed in ["18446744073709551615", "0", "1"] {
      for rules in variants {
        single = run_command("-s {seed} -n 12 -g 4 {rules} --csv").stdout
        expected.add(single.trim_prefix("{header}\n"))
      }
    }

    given = variants[variants.size - 1]
    expect run_command("-s 18446744073709551615 -n 12 -g 4 {given} --csv --trials 3").stdout
      == expected
  })
}

test "preferring small is named in the heading, and settles a tie among the founders"
    with scenarios {
  expected = """
    Snail Racing Stable: 12 snails, 0 generations, seed 21
    Changed rules: tournament 4, mutations 4, size cost 0, prefer small

    Champions, with a mark for each instruction: █ working  ░ junk
      gen    time size  junk stable  genome
        0  522.44    2   50%    55%  ░█

    Champion of generation 0: 1 working and 1 junk (left column first)
    ░ f = 6 / damp_left                     █ pace = max(e, 20)

    The last champion's trail in its first heat
    slope  _\\_____\\__\\\\\\\\\\\\_\\___________////________\\_\\\\\\\\\\\\\\\\_\\\\______\\\\\\\\
          |         .~~~~~~~~~......~~..                       .        ~..|
          |         ~*.......*~~~~~~..~~            ..     ..  ~..   .  .~~|
          |         .         ......  ..          ..~~.....~~.*.~~...~.  ..|
     start|oooooooooooooooooooooooooooooooo ......~~..~~~~~..~~ ..~~~.~ *  |finish
          |.......~~                    .. *~~*~~~..  .....  ..   ... *.   |
          |~~~~~~~..            *       ~~.~......                     ~   |
          |.......                      ..~. *                         .   |
           o trail  * lettuce  @ eaten  ~ wet  . moist  / uphill  \\ downhill

    Junk share of the whole stable: from 55% to 55%
     100% │
          │
          │
          │▃▃▃▃▃▃▃▃▃▃▃▃▃▃▃▃▃▃▃▃▃▃▃▃▃▃▃▃▃▃▃▃▃▃▃▃▃▃▃▃▃▃▃▃▃▃▃▃▃▃▃▃▃▃▃▃▃▃▃▃▃▃▃▃▃▃▃▃▃▃▃▃
      50% │████████████████████████████████████████████████████████████████████████
          │████████████████████████████████████████████████████████████████████████
          │████████████████████████████████████████████████████████████████████████
          │████████████████████████████████████████████████████████████████████████
        0 └────────────────────────────────────────────────────────────────────────
           0                                                           generation 0

    Average genome: from 8 to 8 instructions  █ working  ░ junk  ▒ both
        8 │░░░░░░░░░░░░░░░░░░░░░░░░░░░░░░░░░░░░░░░░░░░░░░░░░░░░░░░░░░░░░░░░░░░░░░░░
          │░░░░░░░░░░░░░░░░░░░░░░░░░░░░░░░░░░░░░░░░░░░░░░░░░░░░░░░░░░░░░░░░░░░░░░░░
          │░░░░░░░░░░░░░░░░░░░░░░░░░░░░░░░░░░░░░░░░░░░░░░░░░░░░░░░░░░░░░░░░░░░░░░░░
          │░░░░░░░░░░░░░░░░░░░░░░░░░░░░░░░░░░░░░░░░░░░░░░░░░░░░░░░░░░░░░░░░░░░░░░░░
        4 │░░░░░░░░░░░░░░░░░░░░░░░░░░░░░░░░░░░░░░░░░░░░░░░░░░░░░░░░░░░░░░░░░░░░░░░░
          │████████████████████████████████████████████████████████████████████████
          │████████████████████████████████████████████████████████████████████████
          │████████████████████████████████████████████████████████████████████████
        0 └────────────────────────────────────────────────────────────────────────
           0                                                           generation 0
    """
  expect_output("--seed 21 --snails 12 --generations 0 --prefer-small", expected)
}

test "preferring small adds a column to the CSV" with scenarios {
  expected = """
    seed,snails,tournament,mutations,size_cost,generation,champion_ticks,champion_working,champion_junk,stable_working,stable_junk,prefer_small
    2,20,4,4,0,0,6995,1,5,45,141,1
    2,20,4,4,0,1,6995,1,5,60,139,1
    2,20,4,4,0,2,6318,3,8,66,186,1
    2,20,4,4,0,3,6318,3,8,49,187,1
    2,20,4,4,0,4,6318,3,8,59,166,1
    """
  expect_output("--seed 2 --snails 20 --generations 4 --prefer-small --csv", expected)
}

test "preferring small, each champion gets its row and its listing" with scenarios {
  expected = """
    Snail Racing Stable: 30 snails, 4 generations, seed 80
    Changed rules: tournament 4, mutations 4, size cost 0, prefer small

    Champions, with a mark for each instruction: █ working  ░ junk
      gen    time size  junk stable  genome
        0  521.13   14   43%    77%  ██░░░░░████░██
    Champion of generation 0: 8 working and 6 junk (left column first)
    █ b = 8 * lane                          █ if lane == turn
    █ pace = max(b, 100)                    █ and damp_left < damp_left
    ░ if lettuce < d                        █ and scent == energy
    ░   c = lane / f                        █   pace = lettuce - slope
    ░ b = -2 + 20                           ░ e = b * 1
    ░ b = min(scent, lane)                  █ if lettuce < turn
    ░ a = lettuce / e                       █   pace = max(lane, 5)

        1  512.63    8   75%    58%  ░░█░░░░█
    Champion of generation 1: 2 working and 6 junk (left column first)
    ░ if 4 < e                              ░   e = max(damp_left, slope)
    ░   f = 20 - -3                         ░ f = max(b, damp_left)
    █ pace = c + 3                          ░ e = 50 + e
    ░ if b < -10                            █ turn = max(scent, a)

        2  508.88   10   30%    54%  ██░█░░████
    Champion of generation 2: 7 working and 3 junk (left column first)
    █ b = 8 * 6                             ░ d = max(energy, f)
    █ pace = max(b, 100)                    █ if lettuce < turn
    ░ b = min(scent, lane)                  █   turn = max(energy, f)
    █ turn = 6 + 3                          █ if lettuce < turn
    ░ a = 100 / lettuce                     █   pace = max(2, 5)

        3  500.69   14   64%    62%  ██░░░░░░░░█░██
    Champion of generation 3: 5 working and 9 junk (left column first)
    █ b = e / 4                             ░ c = damp_left + 1
    █ pace = max(b, 100)                    ░ d = turn - damp_right
    ░ if lettuce < d                        ░ b = 50 - 50
    ░   c = lane / f                        █ e = 8 - 50
    ░ if -2 == 20                           ░ c = 8 * 5
    ░   b = min(scent, lane)                █ if 20 < energy
    ░ a = lettuce / e                       █   pace = max(lane, 5)

        4  456.56   17   94%    66%  ░░░░░░░░░░░░░░░░█
    Champion of generation 4: 1 working and 16 junk (left column first)
    ░ b = 8 * lane                          ░ and damp_left == 1
    ░ pace = max(b, 100)                    ░   c = turn - 50
    ░ if lettuce < d                        ░ b = 50 - 50
    ░   c = lane * f                        ░ if lane == 50
    ░ b = lettuce + 20                      ░   a = slope + d
    ░ b = min(energy, lane)                 ░ d = min(a, energy)
    ░ e = 8 - 50                            ░ a = max(pace, 1)
    ░ c = 8 * 5                             █ pace = max(lane, 5)
    ░ if 20 < b


    The last champion's trail in its first heat
    slope  _\\_\\___\\\\\\_\\\\\\\\\\\\\\\\_\\\\\\\\\\\\\\\\\\\\\\\\_\\\\____________/______\\_\\\\_\\___/
          |    .~..                           ............~~.....   ....~~~|
          |   .~.~~........             ......~~~~~~~~~~~~..~~~~~...~~~~...|
          |...~. ..~~~~~~~~..       .  .~~~~~~............  .....~~~....   |
     start|ooooooooooooooooooooooooooooooooooooooooooooooooooooooooooo@oooo|finish
          |...             ..~~...~~.~~.                                   |
          |                  ..~~*.. .. *             *                    |
          |*                   ...                                         |
           o trail  * lettuce  @ eaten  ~ wet  . moist  / uphill  \\ downhill

    Junk share of the whole stable: from 77% to 66%
     100% │
          │▁▁▁▁▁▁▁▁▁▁▁▁▁▁▁
          │███████████████                                           ▂▂▂▂▂▂▂▂▂▂▂▂▂▂
          │███████████████▅▅▅▅▅▅▅▅▅▅▅▅▅▅▃▃▃▃▃▃▃▃▃▃▃▃▃▃▃████████████████████████████
      50% │████████████████████████████████████████████████████████████████████████
          │████████████████████████████████████████████████████████████████████████
          │████████████████████████████████████████████████████████████████████████
          │████████████████████████████████████████████████████████████████████████
        0 └────────────────────────────────────────────────────────────────────────
           0                                                           generation 4

    Average genome: from 10 to 15 instructions  █ working  ░ junk  ▒ both
       16 │
          │                                            ░░░░░░░░░░░░░░░░░░░░░░░░░░░░
          │                             ░░░░░░░░░░░░░░░░░░░░░░░░░░░░░░░░░░░░░░░░░░░
          │░░░░░░░░░░░░░░░              ░░░░░░░░░░░░░░░░░░░░░░░░░░░░░░░░░░░░░░░░░░░
        8 │░░░░░░░░░░░░░░░░░░░░░░░░░░░░░░░░░░░░░░░░░░░░░░░░░░░░░░░░░░░░░░░░░░░░░░░░
          │░░░░░░░░░░░░░░░░░░░░░░░░░░░░░███████████████████████████████████████████
          │░░░░░░░░░░░░░░░█████████████████████████████████████████████████████████
          │████████████████████████████████████████████████████████████████████████
        0 └────────────────────────────────────────────────────────────────────────
           0                                                           generation 4
    """
  expect_output("--seed 80 --snails 30 --generations 4 --prefer-small --listings", expected)
}

test "preferring small works with the other changed rules" with scenarios {
  expected = """
    seed,snails,tournament,mutations,size_cost,generation,champion_ticks,champion_working,champion_junk,stable_working,stable_junk,prefer_small
    191,60,8,2,1,0,7205,1,5,149,369,1
    191,60,8,2,1,1,7195,1,2,201,442,1
    191,60,8,2,1,2,7127,10,1,162,434,1
    191,60,8,2,1,3,7127,10,1,126,327,1
    """
  expect_output(
    "--seed 191 --snails 60 --generations 3 --tournament 8 --mutations 2 --size-cost 1 --prefer-small --csv",
    expected,
  )
}

test "trials compare preferring small with the usual rules, though nothing else is changed"
    with scenarios {
  expected = """
    Snail Racing Stable: 16 snails, 3 generations, seed 4
    Changed rules: tournament 4, mutations 4, size cost 0, prefer small

             usual rules       changed rules
        time  size  junk    time  size  junk  seed
      452.69     9   77%  418.38     8   81%  4
      399.31    10   73%  432.38    10   74%  5
      516.56     9   73%  516.56     9   73%  6
      456.19     9   74%  455.77     9   76%  all

    With the changed rules:
      champion: faster in 1, slower in 1, the same in 1
      genomes: smaller in 2, larger in 0, the same in 1
      junk share: lower in 0, higher in 2, the same in 1
    """
  expect_output("--seed 4 --snails 16 --generations 3 --trials 3 --prefer-small", expected)
}

test "a CSV of trials says which runs prefer small" with scenarios {
  expected = """
    seed,snails,tournament,mutations,size_cost,generation,champion_ticks,champion_working,champion_junk,stable_working,stable_junk,prefer_small
    4,10,4,4,0,0,8455,2,3,26,60,0
    4,10,4,4,0,1,6165,2,3,31,84,0
    4,10,4,4,0,2,6165,2,3,19,50,0
    4,10,4,4,0,0,8455,2,3,26,60,1
    4,10,4,4,0,1,6165,2,3,22,71,1
    4,10,4,4,0,2,6165,2,3,19,50,1
    5,10,4,4,0,0,6918,2,4,7,55,0
    5,10,4,4,0,1,6918,2,4,12,27,0
    5,10,4,4,0,2,6918,2,4,16,36,0
    5,10,4,4,0,0,6918,2,4,7,55,1
    5,10,4,4,0,1,6918,2,4,12,27,1
    5,10,4,4,0,2,6918,2,4,16,36,1
    """
  expect_output("--seed 4 --snails 10 --generations 2 --trials 2 --prefer-small --csv", expected)
}

test "a CSV of trials with a size cost has no column for preferring small" with scenarios {
  expected = """
    seed,snails,tournament,mutations,size_cost,generation,champion_ticks,champion_working,champion_junk,stable_working,stable_junk
    3,10,4,4,0,0,7277,1,8,18,75
    3,10,4,4,0,1,7277,1,8,14,74
    3,10,4,4,0,2,6622,1,7,12,64
    3,10,4,4,2,0,7277,1,8,18,75
    3,10,4,4,2,1,7277,1,8,14,67
    3,10,4,4,2,2,7277,1,8,11,64
    """
  expect_output("--seed 3 --snails 10 --generations 2 --trials 1 --size-cost 2 --csv", expected)
}

test "--prefer-small is in the help, and takes no value" with scenarios {
  with_tool(() => {
    expect run_command("--help").stdout.contains("--prefer-small  ")
    result = run_command("--prefer-small=1")
    expect result.exit_code == 2
      and result.stdout == ""
      and result.stderr.contains("--prefer-small")
  })
}

// Generation 2 has a snail of 3 instructions with the champion's time.
test "preferring small, a smaller snail that only ties the champion doesn't take its title"
    with scenarios {
  expected = """
    Snail Racing Stable: 20 snails, 2 generations, seed 1
    Changed rules: tournament 4, mutations 4, size cost 0, prefer small

    Champions, with a mark for each instruction: █ working  ░ junk
      gen    time size  junk stable  genome
        0  555.25   13   85%    74%  ░░█░░░░░█░░░░
        1  534.00    6   50%    85%  ░█░██░

    Champion of generation 1: 3 working and 3 junk (left column first)
    ░ e = slope / damp_left                 █ f = -1 - lane
    █ pace = min(20, 10)                    █ turn = 2 / f
    ░ f = scent * lane                      ░ b = damp + pace

    The last champion's trail in its first heat
    slope  ____\\\\__\\__\\\\\\\\\\\\\\\\\\_________/_____________\\\\\\\\\\\\\\\\\\\\\\\\\\\\\\\\\\\\\\\\\\
          |                        ~. .               *    .~.             |
          |   ....                 .~.*     ....     .... .~.~....         |
          |...~~~~.*. *             .~.     ~~~~.....~~~~.~. .~~~~         |
     start|ooooooooooooooooooooooooooooooooooooooooooooooooooo..*.         |finish
          |...    ...~~~* .~~~~~...    ~~~~~    .....    .  *       ...    |
          |          ...~.~.....~~~    .....                      ..~~~....|
          |          *  .~.     ...          *                    ~~...~~~~|
           o trail  * lettuce  @ eaten  ~ wet  . moist  / uphill  \\ downhill

    Junk share of the whole stable: from 74% to 83%
     100% │
          │                        ▆▆▆▆▆▆▆▆▆▆▆▆▆▆▆▆▆▆▆▆▆▆▆▆▅▅▅▅▅▅▅▅▅▅▅▅▅▅▅▅▅▅▅▅▅▅▅▅
          │▇▇▇▇▇▇▇▇▇▇▇▇▇▇▇▇▇▇▇▇▇▇▇▇████████████████████████████████████████████████
          │████████████████████████████████████████████████████████████████████████
      50% │████████████████████████████████████████████████████████████████████████
          │████████████████████████████████████████████████████████████████████████
          │████████████████████████████████████████████████████████████████████████
          │████████████████████████████████████████████████████████████████████████
        0 └────────────────────────────────────────────────────────────────────────
           0                                                           generation 2

    Average genome: from 8 to 8 instructions  █ working  ░ junk  ▒ both
       16 │
          │
          │
          │
        8 │░░░░░░░░░░░░░░░░░░░░░░░░░░░░░░░░░░░░░░░░░░░░░░░░░░░░░░░░░░░░░░░░░░░░░░░░
          │░░░░░░░░░░░░░░░░░░░░░░░░░░░░░░░░░░░░░░░░░░░░░░░░░░░░░░░░░░░░░░░░░░░░░░░░
          │░░░░░░░░░░░░░░░░░░░░░░░░░░░░░░░░░░░░░░░░░░░░░░░░░░░░░░░░░░░░░░░░░░░░░░░░
          │████████████████████████████████████████████████████████████████████████
        0 └────────────────────────────────────────────────────────────────────────
           0                                                           generation 2
    """
  expect_output("--seed 1 --snails 20 --generations 2 --prefer-small", expected)
}

test "the chart of genome sizes shows working code that is too little for a row" with scenarios {
  expected = """
    Snail Racing Stable: 30 snails, 200 generations, seed 8

    Champions, with a mark for each instruction: █ working  ░ junk
      gen    time size  junk stable  genome
        0  536.50    8   88%    70%  ░░█░░░░░
        2  501.63    3   67%    83%  █░░
        3  462.88    3   67%    84%  █░░
        5  457.00    2   50%    82%  █░
       12  427.50   10   90%    89%  █░░░░░░░░░
       17  375.19   13   85%    87%  ░░░░░░░█░░░█░
       23  367.94   15   80%    75%  ░░░░░░░█░░░░██░
       25  367.50   21   86%    80%  ░░░░░░░░░░░█░░░░█░░█░
       27  365.56   15   73%    82%  ░░░█░░░░██░░░█░
       33  363.50   15   73%    74%  ░█░░░░█░░░░░██░
       37  360.56   19   68%    71%  ░░░███░░░██░░░░░░█░
       42  357.44   30   77%    79%  ░░░░░░░░░░░█░░░░█░░░░░░░█████░
       55  355.38   36   53%    73%  █████░██░░░░░░███░█░░░█░░░░░░░█████░
       56  355.25   38   47%    73%  █████░██░░░░░░███░██░░█░░░░░███░░████░
       63  355.06   52   52%    57%  █░░░░░██████░░░░░░░░████░████░░░░░░░░░█░█████░░
                                     ████░
       75  354.63   62   71%    70%  █░░░░██████░░░░░░██░░░██░░░██░░░░░░░░░░░░░░░░░░
                                     ░░░░░░░░░░█████
       82  354.56   62   73%    73%  ░░░░░█░███░█░░░░██░░██░░░██░░░██░░░░░░░░░░░░░░░
                                     ░░░░░░░░░░████░
       88  354.38   60   73%    72%  ░░░░░█░███░█░░░░███░░░░█░░░░░░░█░░░██░░░░░░░░░░
                                     ░░░░░░░░████░
       97  315.31   64   81%    79%  ░░░░█░░░█░░░░█░░░█░░█░░░░░░░░█░░░░░░░░█░░░░░░░░
                                     ░░░░░░░░░░░░█████
      100  312.50   64   86%    81%  ░░░░░░░░░░░░░░░░░░░░█░█░░░░░░█░░░░░░░░█░░░░░░░░
                                     ░░░░░░░░░░░░█████
      105  311.69   65   86%    86%  ░░░░░░░░░░░░░░░░░░█░░░░█░░░░░░░░█░░░░░░░░█░░░░░
                                     ░░░░░░░░░░░░░█████
      112  310.88   68   87%    84%  ░░░░░░░░░░░░░░░░█░░░░█░░░░░░░░█░░░░░░░░█░░░░░░░
                                     ░░░░░░░░░░░░░░░░█████
      122  310.81   67   78%    86%  ░░░░░░░░░░░░░░░░░█░░░░░░░░░░░░░█░░░░░░░░█░░░░░░
                                     ░░░████░█░██░░░█████
      125  310.50   83   88%    81%  ░░░░░░░░░░░░░░░░░░░░░░█░░░░░░░░░░░░░░░░░░█░█░░░
                                     ░░█░░░░░░░░░░░░░░░░░░░░█░░░░░░░█████
      137  310.31   95   77%    88%  ░░░█░██░░░███░░░░░░░░░░░░░░██░░░░░░░░█░░░░░░░██
                                     █░█░░█░░░░██░░░░░░░░░░░░░░░░░░░░░░░█░░░░░░░████
                                     █
      145  309.56   99   92%    81%  ░░░░░░█░░░░░█░░░░░░░░░░░░░░░█░░░░░░░░░░░░░░░░░░
                                     ░░░░░░░░░░░░░░░░░░░░░░░░░░░░░░░░░░░░░░░█░░░░░░░
                                     ████░
      148  308.63  101   91%    87%  ░█░░░░░█░░░░░░░░░░█░░░░░░█░░░░░░░░░░░░░░░░░░░░░
                                     ░░░░░░░░░░░░░░░░░░░░░░░░░░░░░░░░░░░░░░█░░░░░███
                                     █░░░░░░
      157  304.38  104   98%    91%  ░░░░░░░░░░░░░░░░░░░░░░░░░░░░░░░░░░░░░░░░░░░█░░░
                                     ░░░░░░░░░░░░░░░░░░░░░░░░░░░░░░░░░░░░░░░░░░░░░░░
                                     ░█░░░░░░░░

    Champion of generation 157: 2 working and 102 junk (left column first)
    ░ b = energy - d                        ░   turn = min(2, damp_left)
    ░ d = -2 + energy                       ░ f = damp_left / slope
    ░ a = max(a, 4)                         ░ c = c / energy
    ░ turn = 4 + e                          ░ d = max(8, b)
    ░ turn = max(c, b)                      ░ f = damp_left / slope
    ░ if f == energy                        ░ if b < 20
    ░   c = max(damp_left, -2)              ░ and f == energy
    ░ a = d - pace                          ░   c = max(energy, a)
    ░ turn = 2 - damp_left                  ░ a = 6 - pace
    ░ if damp_right < -2                    ░ turn = 2 - damp_left
    ░   b = max(d, pace)                    ░ e = damp_right - slope
    ░ e = -1 * b                            ░ if d == 100
    ░ pace = max(6, 4)                      ░   b = min(lane, lettuce)
    ░ turn = slope - a                      ░ if 3 < a
    ░ b = min(-1, lettuce)                  ░   b = c / lettuce
    ░ d = -2 + energy                       ░ e = -1 * b
    ░ a = max(a, 4)                         ░ e = -1 * b
    ░ turn = 4 + e                          ░ if 1 == 1
    ░ b = 2 - d                             ░ and f == energy
    ░ if lettuce < damp_right               ░   c = max(damp_left, -2)
    ░ and pace == a                         ░ a = d - -1
    ░   b = c / lettuce                     ░ d = max(10, 6)
    ░ pace = damp_right + f                 ░ b = 20 / lettuce
    ░ b = c / lettuce                       ░ b = slope - 4
    ░ pace = max(50, 4)                     ░ b = c / lettuce
    ░ a = min(d, 20)                        ░ e = -1 - energy
    ░ turn = 2 - damp_left                  ░ turn = 2 - damp_left
    ░ d = lane + -10                        ░ e = d - 20
    ░ d = -2 + energy                       ░ turn = min(2, damp_left)
    ░ e = 100 - slope                       ░ b = -2 + turn
    ░ d = -2 + energy                       ░ a = max(a, lettuce)
    ░ e = 100 - d                           ░ d = damp_right + -10
    ░ e = damp_right - slope                ░ d = slope + energy
    ░ d = -2 + energy                       ░ e = 100 - slope
    ░ e = 100 - slope                       ░ f = damp_left / -2
    ░ f = damp_left / slope                 ░ turn = damp_right - 20
    ░ c = damp_right - c                    ░ f = scent - pace
    ░ if f == energy                        ░ b = min(-1, lettuce)
    ░   c = max(damp_left, -2)              ░ c = max(damp_left, -2)
    ░ a = -2 - pace                         ░ a = d - pace
    ░ turn = 2 - 0                          ░ turn = 2 - damp_left
    ░ if damp_right < -2                    ░ a = max(a, 4)
    ░   d = -2 + energy                     ░ a = scent * pace
    █ pace = min(5, energy)                 █ turn = damp_right - damp_left
    ░ e = -1 * b                            ░ if f == a
    ░ b = energy - d                        ░   b = max(-10, lane)
    ░ if 3 < a                              ░ d = -10 - 3
    ░   b = c / lettuce                     ░ b = 20 / lettuce
    ░ e = -1 * b                            ░ f = min(3, energy)
    ░ e = -1 * b                            ░ f = -2 * b
    ░ if 1 == 1                             ░ d = -2 / energy
    ░ and f == energy                       ░ a = max(a, 4)

    The last champion's trail in its first heat
    slope  ____\\\\\\\\\\\\\\\\\\\\________\\\\\\\\\\____\\\\\\\\___\\________\\____///////////_
          |           .oo.ooooo.                       ooo       *         |
          |           ooooooooooo                   .ooooo                 |
          |.          o o.     .o                .. oooo.o.                |
     start|oo...      o         o        ......o.oooo.. *ooo             o.|finish
          |.ooooo....oo         o        ooooooooo.o      oooo...o....oo.oo|
          | ooo.oooooo          ooooooooooo.oooo.  .       .oooooooooooooo.|
          |     ooo...          .ooooooooo            *     ...oo....o...  |
           o trail  * lettuce  @ eaten  ~ wet  . moist  / uphill  \\ downhill

    Junk share of the whole stable: from 70% to 98%
     100% │                                                 ▁    ▁▂▂▅▆▆▇▆▆▅▅▆▆▇▆▇▆▇
          │ ▅▄▆██▆▁▁▂▅    ▂▁ ▁              ▁▂▂▄▆▆▅▇▇▇▆▆▅▇████▆▄███████████████████
          │▅██████████▇▇▆███▇█▇▄    ▂▃▅▅▇█▇▇███████████████████████████████████████
          │█████████████████████▄▄▄▅███████████████████████████████████████████████
      50% │████████████████████████████████████████████████████████████████████████
          │████████████████████████████████████████████████████████████████████████
          │████████████████████████████████████████████████████████████████████████
          │████████████████████████████████████████████████████████████████████████
        0 └────────────────────────────────────────────────────────────────────────
           0                                                         generation 200

    Average genome: from 8 to 108 instructions  █ working  ░ junk  ▒ both
      120 │                                                                   ░
          │                                                     ░░░░░░░░░░░░░░░░░░░
          │                                               ░░░░░░░░░░░░░░░░░░░░░░░░░
          │                                        ░░░░░░░░░░░░░░░░░░░░░░░░░░░░░░░░
       60 │                         ░░░░░░░░░░░░░░░░░░░░░░░░░░░░░░░░░░░░░░░░░░░░░░░
          │                      ░░░░░░░░░░░░░░░░░░░░░░░░░░░░░░░░░░░░░░░░░░░░░░░░░░
          │               ░░░░░░░░░░░░░░░░░░░░░░░░░░░░░░░░░░░░░░░░░░░░░░░░░░░░░░░░░
          │▒▒▒▒▒▒▒▒▒▒▒▒▒▒▒▒▒████████████████████████████████████████▒▒▒▒▒▒▒▒▒▒▒▒▒▒▒
        0 └────────────────────────────────────────────────────────────────────────
           0                                                         generation 200
    """
  expect_output("--seed 8 --snails 30 --generations 200", expected)
}

test "a run that gets stuck breeds to its end, and then says since when" with scenarios {
  expected = """
    Snail Racing Stable: 3 snails, 70 generations, seed 111

    Champions, with a mark for each instruction: █ working  ░ junk
      gen    time size  junk stable  genome
        0  656.00    2  100%   100%  ░░
        5  593.94    2   50%    83%  ░█
        8  492.56    2   50%    57%  ░█
       10  414.25    2   50%    71%  ░█
       33  396.63    1    0%    29%  █
       58  378.19    1    0%     0%  █

    Champion of generation 58: 1 working and 0 junk (left column first)
    █ pace = energy + -2

    The last champion's trail in its first heat
    slope  __\\\\\\\\\\\\\\\\\\\\\\\\\\\\\\_____\\\\________////////////////////////////////
          |                          ~..*                        *         |
          |          ... ....        .~~      **              .....  .     |
          |.....    .~~~.~~~~..       ..             ...      ~~~~~..~. ...|
     start|@ooooooooooooooooooooooooooooooooooooooooooooooo   .....~~.~.~~~|finish
          |.....~~~~.   .    ..~~~~~.     .....~~*..~...*          .. .~...|
          |     ....           .....~   ..~~~~~...~~.   ......         .   |
          |             *     *     .   ~~.....   ..    ~~~~~~             |
           o trail  * lettuce  @ eaten  ~ wet  . moist  / uphill  \\ downhill

    Junk share of the whole stable: from 100% to 33%
     100% │██████
          │██████▅       ▃            ▅ ▅ █
          │████████▃ ▆▆  █▃     █▃  ▃ █▆█ █    ▃ ▃▃▃       ▃    ▃▃       ▃▃   ▃▃
          │█████████▅██ ▆██ ▆ ▆ ██▅▅█▅███▅█▅   █ ███       █    ██       ██   ██
      50% │████████████ █████▂██████████████▃ ▂█ ███       █    ██       ██   ██
          │████████████▂█████████████████████▂██▅███ ▅▅▅ ▅ █  ▅▅██▅▅▅▅ ▅▅██▅▅ ██▅ ▅
          │█████████████████████████████████████████ ███ █ █  ████████ ██████ ███ █
          │█████████████████████████████████████████ ███ █ █  ████████ ██████ ███ █
        0 └────────────────────────────────────────────────────────────────────────
           0                                                          generation 70

    Average genome: from 5 to 1 instructions  █ working  ░ junk  ▒ both
        8 │
          │
          │
          │░░
        4 │░░░░░
          │░░░░░                          ░
          │░░░░░░░ ░░░░▒░░░░░░░░ ░░░░░░░░░░░░▒░
          │░░░░░░▒▒██████▒██████▒█████▒█▒█▒████▒▒▒▒▒█▒▒▒█▒█▒██▒▒▒▒▒▒▒▒█▒▒▒▒▒▒█▒▒▒█▒
        0 └────────────────────────────────────────────────────────────────────────
           0                                                          generation 70

    Stuck at one instruction since generation 35, so no genome can grow.
    """
  expect_output("--seed 111 --snails 3 --generations 70", expected)
}

test "the founders can be stuck" with scenarios {
  expected = """
    Snail Racing Stable: 2 snails, 0 generations, seed 5

    Champions, with a mark for each instruction: █ working  ░ junk
      gen    time size  junk stable  genome
        0  651.75    1    0%    50%  █

    Champion of generation 0: 1 working and 0 junk (left column first)
    █ pace = lane / lettuce

    The last champion's trail in its first heat
    slope  _______//////_/_/_____\\\\\\\\\\\\_____/_________/______\\_____\\\\\\\\\\\\\\\\
          |      *      .~*~~~~~~...                  ..    *              |
          |           ..~........~~~.                 ~~.                  |
          |.          ~~.        ...~     . *         ..~            ......|
     start|oo..      *..            ......~........ ..  .         ...~~~~~~|finish
          |.~~~                      ~~~~~.~~~~~~~~.~~          ..~~~......|
          | ..........               ..... ........~.*   .......~~...      |
          | *  ~~~~*~~                             .     ~~~~~~~..         |
           o trail  * lettuce  @ eaten  ~ wet  . moist  / uphill  \\ downhill

    Junk share of the whole stable: from 50% to 50%
     100% │
          │
          │
          │
      50% │████████████████████████████████████████████████████████████████████████
          │████████████████████████████████████████████████████████████████████████
          │████████████████████████████████████████████████████████████████████████
          │████████████████████████████████████████████████████████████████████████
        0 └────────────────────────────────────────────────────────────────────────
           0                                                           generation 0

    Average genome: from 1 to 1 instructions  █ working  ░ junk  ▒ both
        8 │
          │
          │
          │
        4 │
          │
          │
          │▒▒▒▒▒▒▒▒▒▒▒▒▒▒▒▒▒▒▒▒▒▒▒▒▒▒▒▒▒▒▒▒▒▒▒▒▒▒▒▒▒▒▒▒▒▒▒▒▒▒▒▒▒▒▒▒▒▒▒▒▒▒▒▒▒▒▒▒▒▒▒▒
        0 └────────────────────────────────────────────────────────────────────────
           0                                                           generation 0

    Stuck at one instruction since generation 0, so no genome can grow.
    """
  expect_output("--seed 5 --snails 2 --generations 0", expected)
}

test "a table of trials counts the stuck runs of each kind" with scenarios {
  expected = """
    Snail Racing Stable: 30 snails, 5 generations, seed 1
    Changed rules: tournament 16, mutations 4, size cost 500

             usual rules       changed rules
        time  size  junk    time  size  junk  seed
      472.00    12   87%  417.44     1   43%  1
      420.25    11   74%  396.56     2   69%  2
      401.31     6   80%  426.44     1   53%  3
      396.63     8   78%  385.19     2   53%  4
      422.55     9   80%  406.41     1   57%  all

    With the changed rules:
      champion: faster in 3, slower in 1, the same in 0
      genomes: smaller in 4, larger in 0, the same in 0
      junk share: lower in 4, higher in 0, the same in 0

    Runs stuck at one instruction: 0 usual, 2 changed
    """
  expect_output(
    "--seed 1 --snails 30 --generations 5 --trials 4 --size-cost 500 --tournament 16",
    expected,
  )
}

test "with no changed rule only usual runs are counted, even if stuck at the very end"
    with scenarios {
  expected = """
    Snail Racing Stable: 10 snails, 26 generations, seed 7

             usual rules
        time  size  junk  seed
      388.06    20   86%  7
      427.50     1   30%  8
      391.88     5   83%  9
      402.48     9   83%  all

    Runs stuck at one instruction: 1 usual
    """
  expect_output("--seed 7 --snails 10 --generations 26 --trials 3", expected)
}

test "a run that would get stuck one generation later isn't counted" with scenarios {
  expected = """
    Snail Racing Stable: 10 snails, 25 generations, seed 7

             usual rules
        time  size  junk  seed
      388.06    20   89%  7
      427.50     1   42%  8
      391.88     7   67%  9
      402.48     9   82%  all
    """
  expect_output("--seed 7 --snails 10 --generations 25 --trials 3", expected)
}

test "a CSV has no warning of a stuck run" with scenarios {
  expected = """
    seed,snails,tournament,mutations,size_cost,generation,champion_ticks,champion_working,champion_junk,stable_working,stable_junk
    5,2,4,4,0,0,10428,1,0,1,1
    5,2,4,4,0,1,10428,1,0,1,1
    5,2,4,4,0,2,10428,1,0,1,1
    """
  expect_output("--seed 5 --snails 2 --generations 2 --csv", expected)
}

// Looks at the genomes themselves, in every generation.
fn first_stuck(seed: u64, snails: Population, generations: Int, rules: Rules) -> Int? {
  var stable = Stable.new(seed, snails)
  for generation in 0..=generations {
    if generation > 0 { stable.breed(rules) }
    if stable.snails.all(snail => snail.genome.size == 1) { return generation }
  }

  none
}

// Returns the lines that speak of being stuck.
fn warnings(command: Str) -> List<Text> {
  output = run_command(command).stdout
  found = output.lines().filter(line => line.lower_ascii().contains("stuck")).map(line => "{line}")
  if found is [line] { expect output.ends_with("\n\n{line}\n") }
  found
}

fn expect_true_warnings(seed: u64, snails: Population, generations: Int, rules: Rules) {
  ties = if rules.prefer_small { "--prefer-small" } else { "" }
  command = "-s {seed} -n {snails} -g {generations} --tournament {rules.tournament} "
    + "--mutations {rules.mutations} --size-cost {rules.size_cost} {ties}"
  var alone = List<Text>(), in_trials = List<Text>()
  if first_stuck(seed, snails, generations, rules) is some(since) {
    alone.push("Stuck at one instruction since generation {since}, so no genome can grow.")
  }

  seeds = [seed, seed +% 1]
  usual = seeds.count(own => first_stuck(own, snails, generations, usual_rules) is not none)
  changed = seeds.count(own => first_stuck(own, snails, generations, rules) is not none)
  if usual + changed > 0 {
    ending = if rules == usual_rules { "" } else { ", {changed} changed" }
    in_trials.push("Runs stuck at one instruction: {usual} usual{ending}")
  }

  with_tool(() => {
    expect warnings("{command} --listings") == alone
    expect warnings("{command} --trials 2") == in_trials
    expect warnings("{command} --trials 2 --csv").is_empty()
  })
}

test "the generation in a warning has no commas" with scenarios {
  with_tool(() => {
    expect warnings("-s 114 -n 2 -g 1156")
      == ["Stuck at one instruction since generation 1156, so no genome can grow."]
  })
}

// Stables this small often get stuck, and often don't.
type FewSnails = Int where 2 <= it <= 5
type FewGenerations = Int where 0 <= it <= 20

test "a run is reported as stuck exactly when it is, alone or in trials" (
  seed: u64,
  snails: FewSnails,
  generations: FewGenerations,
  rules: Rules,
) with scenarios {
  set_time_limit(120s)
  expect_true_warnings(seed, snails, generations, rules)
}

test "a run is reported as stuck from its very first stuck generation" with scenarios {
  expect first_stuck(17, 2, 3, usual_rules) == 2
  expect_true_warnings(17, 2, each(1, 2, 3), each(usual_rules, Rules { size_cost: 500 }))
}

// One write fails, and then there's room again. A print is written at the next flush.
shared type FlakyOutput { failing_write: Int, reason: FsError, writes: Int = 0 }

fn FlakyOutput.is_next_write_lost(edit self) -> Bool {
  @writes += 1
  @writes == @failing_write
}

FlakyOutput is Console {
  fn print(edit self, _text: Str) {}
  fn line(edit self, _line: LogLine) {}
}

FlakyOutput is Stdout {
  fn write(edit self, _data: [u8]) {}

  fn flush(edit self) -> Stdout.flush {
    if @is_next_write_lost() { :failed(@reason) } else { :done }
  }

  fn write_unbuffered(edit self, _data: [u8], _more_ms: Int) -> Stdout.write_unbuffered {
    if @is_next_write_lost() { :failed(@reason) } else { :done }
  }
}

// Runs main, and returns its exit code, how many writes it tried and what it logged.
fn run_flaky(command: Str, failing_write: Int, reason: FsError) -> (u8, Int, List<Text>) {
  with Env = FakeEnv { arguments: command.words().map(word => "{word}") },
      Terminal = FakeTerminal { attached: false },
      Log = FakeLog.new(),
      Stdout, Console = FlakyOutput { failing_write, reason } {
    code = main()
    (code, Stdout.writes, copy Log.lines)
  }
}

test "whichever write fails, in any kind of run, it's the last, and the run ends as a failure" {
  set_time_limit(120s)
  kind = each("", "--listings", "--csv", "--trials 2", "--trials 2 --size-cost 1 --csv")
  command = "--seed 5 --snails 2 --generations 2 {kind}"
  (0, writes, []) = run_flaky(command, 0, :full) else panic("it failed with nothing wrong")
  expect writes >= 4
  for failing in 1..=writes {
    expect run_flaky(command, failing, :closed) == (141, failing, [])
    for reason in [FsError.full, :too_large, :other] {
      (code, tried, log) = run_flaky(command, failing, reason)
      expect code == 101 and tried == failing
      expect log is [line]
        and line.contains("output couldn't be written")
        and line.contains("last line may be cut short")
    }
  }
}
