// These tests run the real main on a simulated machine.
import system { FakeEnv, FakeLog, FsError }
import unix { FakeTerminal }
import server/scenarios { CommandResult, run_command }
import ./junk
import ./plain_race { plain_time }

fn with_tool(scene: fn()) { scenarios.run(main, autostart: false, scene) }

test "a run prints its seed, and that seed repeats it" with scenarios {
  with_tool(() => {
    first = run_command("-n 8 -g 3")
    expect first.exit_code == 0 and first.stderr == ""
    (_, some(seed)) = first.stdout.lines()[0].cut_text("seed ") else panic("no seed was printed")
    expect run_command("--snails 8 --generations 3 --seed {seed}") == first
  })
}

test "the table has a row for each new champion, and no others" with scenarios {
  var stable = Stable.new(1, 20), expected: List<Text> = ["0"]
  for generation in 1..=10 {
    before = stable.champion(usual_rules).time
    stable.breed(usual_rules)
    if stable.champion(usual_rules).time < before { expected.push("{generation}") }
  }

  expect 1 < expected.size < 11
  with_tool(() => {
    expect champion_generations(run_command("-s 1 -n 20 -g 10").stdout) == expected
  })
}

fn junk_share(marks: [Bool]) -> Text {
  "{(F64(100 * marks.count(works => not works)) / F64(marks.size)).round()}%"
}

test "a row's figures are those of its own champion and generation" with scenarios {
  with_tool(() => {
    output = run_command("-s 1 -n 20 -g 10").stdout
    rows = output.lines().map(line => line.words().list().join(" "))
    crowned = champion_generations(output)
    expect crowned.size > 1
    var stable = Stable.new(1, 20)
    for generation in 0..=10 {
      if generation > 0 { stable.breed(usual_rules) }
      if not crowned.has("{generation}") { continue }
      genome = stable.champion(usual_rules).genome
      time = (F64(plain_time(stable.meeting.track.courses, genome)) / 16.0).to_fixed(2)
      (own, all) = (junk.mark(genome), stable.snails.flat_map(snail => junk.mark(snail.genome)))
      marks = own.map(works => if works { "█" } else { "░" }).join("")
      expect rows.has("{generation} {time} {own.size} {junk_share(own)} {junk_share(all)} {marks}")
    }
  })
}

test "only a terminal gets colors" with scenarios {
  with_tool(() => {
    expect not run_command("-s 1 -n 2 -g 0").stdout.contains("\u{1b}")
    expect run_command("-s 1 -n 2 -g 0", has_terminal: true).stdout.contains("\u{1b}")
  })
}

test "a bad option is refused before anything is bred" with scenarios {
  with_tool(() => {
    result = run_command(each("-n 1", "-n many", "-g -1", "--seed -1", "--slugs"))
    expect result.exit_code == 2 and result.stdout == "" and result.stderr.starts_with("snails: ")
  })
}

test "the last champion is listed, or with --listings each of them" with scenarios {
  with_tool(() => {
    brief = run_command("-s 1 -n 20 -g 10").stdout
    full = run_command("-s 1 -n 20 -g 10 --listings").stdout
    generations = champion_generations(brief)
    expect generations.size > 1 and champion_generations(full) == generations
    expect listed_generations(brief) == generations.last_items(1)
    expect listed_generations(full) == generations
  })
}

// Returns the first column of the table of champions.
fn champion_generations(output: Str) -> List<Text> {
  output.lines().filter_map(line => {
    [generation, _, _, _, stable_share, _] = line.words().list() else return none
    if stable_share.ends_with("%") { "{generation}" } else { none }
  })
}

fn listed_generations(output: Str) -> List<Text> {
  output.lines().filter_map(line => {
    rest = try line.strip_prefix("Champion of generation ")
    "{rest.cut(':').0}"
  })
}

fn expect_output(command: Str, lines: Str) {
  with_tool(() => {
    expect run_command(command) == CommandResult { stdout: "{lines}\n" }
  })
}

const screens = embed "screens/"

// Compares a run's whole output with a file in screens/, and returns its lines, so that a test can
// point at those that it's about.
fn expect_screen(command: Str, file: Str) -> List<Text> {
  (_, bytes) = screens.first_where(((name, _)) => name == file) else panic("no such screen")
  screen = bytes.utf8() else panic("a screen is text")
  expect_output(command, screen.trim_suffix("\n"))
  screen.lines().map(line => "{line}")
}

test "a size cost is named in the heading, and changes who's bred but no time that's shown"
    with scenarios {
  lines = expect_screen("--seed 7 --snails 60 --generations 40 --size-cost 3", "size_cost.txt")
  expect lines[1] == "Changed rules: tournament 4, mutations 4, size cost 3"

  // By the usual rules this founder has the same time, and the genomes grow to 39.
  expect lines.has("    0  380.13   16   69%    66%  ░░░░░░░░█████░░░")
  expect lines.has("Average genome: from 9 to 4 instructions  █ working  ░ junk  ▒ both")
}

test "a rule at its usual value is no change, and any other gets a second line" with scenarios {
  with_tool(() => {
    usual = run_command("-s 1 -n 8 -g 3")
    expect usual.stdout.lines()[1] == ""
    expect run_command("-s 1 -n 8 -g 3 --tournament 4 --mutations 4 --size-cost 0") == usual
    expect run_command("-s 1 -n 8 -g 3 --tournament 1").stdout.lines()[1]
      == "Changed rules: tournament 1, mutations 4, size cost 0"
    expect run_command("-s 1 -n 8 -g 3 --mutations 0").stdout.lines()[1]
      == "Changed rules: tournament 4, mutations 0, size cost 0"
  })
}

test "a refusal names the option" with scenarios {
  (option, rest) = each(
    ("--tournament", "0"),
    ("--tournament", "17"),
    ("--mutations", "-1"),
    ("--mutations", "17"),
    ("--size-cost", "-1"),
    ("--size-cost", "501"),
    ("--trials", "0"),
    ("--listings", "--csv"),
    ("--listings", "--trials 2"),
  )
  with_tool(() => {
    result = run_command("--seed 1 {option} {rest}")
    expect result.exit_code == 2 and result.stdout == "" and result.stderr.contains(option)
  })
}

test "--csv prints a header, and a line for every generation" with scenarios {
  expected = """
    seed,snails,tournament,mutations,size_cost,generation,champion_ticks,champion_working,champion_junk,stable_working,stable_junk
    3,100,7,9,0,0,6622,1,6,235,616
    3,100,7,9,0,1,6421,5,8,354,766
    3,100,7,9,0,2,6413,2,5,368,852
    3,100,7,9,0,3,6413,2,5,300,720
    3,100,7,9,0,4,6413,2,5,245,732
    3,100,7,9,0,5,6405,1,3,263,831
    3,100,7,9,0,6,6318,3,4,261,794
    3,100,7,9,0,7,6318,3,4,249,878
    3,100,7,9,0,8,6318,3,4,338,1096
    3,100,7,9,0,9,6318,3,4,303,1104
    3,100,7,9,0,10,6318,3,4,303,1092
    3,100,7,9,0,11,6318,3,4,366,1081
    3,100,7,9,0,12,6318,3,4,384,1117
    3,100,7,9,0,13,6318,3,4,414,1102
    3,100,7,9,0,14,6311,2,7,397,1065
    3,100,7,9,0,15,6001,3,5,334,932
    """
  expect_output(
    "--seed 3 --snails 100 --generations 15 --tournament 7 --mutations 9 --csv",
    expected,
  )
}

test "a CSV has no colors, even on a terminal" with scenarios {
  with_tool(() => {
    output = run_command("-s 1 -n 2 -g 1 --csv", has_terminal: true).stdout
    expect output.lines().size == 3 and not output.contains("\u{1b}")
  })
}

test "trials compare the rules seed by seed, and then pool and tally them" with scenarios {
  expected = """
    Snail Racing Stable: 30 snails, 20 generations, seed 5
    Changed rules: tournament 4, mutations 4, size cost 2

             usual rules       changed rules
        time  size  junk    time  size  junk  seed
      393.50    19   77%  393.63    12   77%  5
      373.63    21   86%  371.63     6   83%  6
      380.06    22   87%  380.06     4   65%  7
      375.19    12   74%  418.06     4   68%  8
      384.25    20   82%  390.88     6   61%  9
      381.33    19   82%  390.85     6   73%  all

    With the changed rules:
      champion: faster in 1, slower in 3, the same in 1
      genomes: smaller in 5, larger in 0, the same in 0
      junk share: lower in 5, higher in 0, the same in 0
    """
  expect_output("--seed 5 --snails 30 --generations 20 --size-cost 2 --trials 5", expected)
}

test "with no changed rule each seed runs once, and after the largest comes 0" with scenarios {
  expected = """
    Snail Racing Stable: 20 snails, 10 generations, seed 18446744073709551615

             usual rules
        time  size  junk  seed
      373.50    14   90%  18446744073709551615
      385.75    21   88%  0
      379.63    18   89%  all
    """
  expect_output(
    "--seed 18446744073709551615 --snails 20 --generations 10 --tournament 4 --trials 2",
    expected,
  )
}

test "a seed has the same founders under any rules" with scenarios {
  expected = """
    Snail Racing Stable: 20 snails, 0 generations, seed 9
    Changed rules: tournament 16, mutations 16, size cost 500

             usual rules       changed rules
        time  size  junk    time  size  junk  seed
      391.88     9   82%  391.88     9   82%  9
      391.88     9   82%  391.88     9   82%  all

    With the changed rules:
      champion: faster in 0, slower in 0, the same in 1
      genomes: smaller in 0, larger in 0, the same in 1
      junk share: lower in 0, higher in 0, the same in 1
    """
  expect_output(
    "--seed 9 --snails 20 --generations 0 --tournament 16 --mutations 16 --size-cost 500 --trials 1",
    expected,
  )
}

test "a CSV of trials has one header, and each seed's usual run first" with scenarios {
  expected = """
    seed,snails,tournament,mutations,size_cost,generation,champion_ticks,champion_working,champion_junk,stable_working,stable_junk
    1,10,4,4,0,0,8884,2,11,19,67
    1,10,4,4,0,1,8884,2,11,23,77
    1,10,4,4,0,2,8884,2,11,28,104
    1,10,1,0,0,0,8884,2,11,19,67
    1,10,1,0,0,1,8884,2,11,13,46
    1,10,1,0,0,2,8884,2,11,14,57
    2,10,4,4,0,0,8983,5,7,25,70
    2,10,4,4,0,1,8127,1,6,24,74
    2,10,4,4,0,2,8127,1,6,18,55
    2,10,1,0,0,0,8983,5,7,25,70
    2,10,1,0,0,1,8983,5,7,20,79
    2,10,1,0,0,2,8983,5,7,24,81
    """
  expect_output(
    "--seed 1 --snails 10 --generations 2 --tournament 1 --mutations 0 --trials 2 --csv",
    expected,
  )
}

test "each run in a CSV of trials is the single run with its seed and options" with scenarios {
  variants: List<Text> = each([""], ["", "--tournament 2 --size-cost 7"])
  with_tool(() => {
    header = Columns { has_prefer_small: false }.header()
    var expected = "{header}\n"
    for seed in ["18446744073709551615", "0", "1"] {
      for rules in variants {
        single = run_command("-s {seed} -n 12 -g 4 {rules} --csv").stdout
        expected.add(single.trim_prefix("{header}\n"))
      }
    }

    given = variants[variants.size - 1]
    expect run_command("-s 18446744073709551615 -n 12 -g 4 {given} --csv --trials 3").stdout
      == expected
  })
}

test "preferring small is named in the heading, and settles a tie among the founders"
    with scenarios {
  lines = expect_screen("--seed 21 --snails 12 --generations 0 --prefer-small", "tied_founders.txt")
  expect lines[1] == "Changed rules: tournament 4, mutations 4, size cost 0, prefer small"

  // By the usual rules, an earlier founder of 8 instructions wins with the same time.
  expect lines.has("    0  522.44    2   50%    55%  ░█")
}

test "preferring small adds a column to the CSV" with scenarios {
  expected = """
    seed,snails,tournament,mutations,size_cost,generation,champion_ticks,champion_working,champion_junk,stable_working,stable_junk,prefer_small
    2,20,4,4,0,0,6995,1,5,45,141,1
    2,20,4,4,0,1,6995,1,5,60,139,1
    2,20,4,4,0,2,6318,3,8,66,186,1
    2,20,4,4,0,3,6318,3,8,49,187,1
    2,20,4,4,0,4,6318,3,8,59,166,1
    """
  expect_output("--seed 2 --snails 20 --generations 4 --prefer-small --csv", expected)
}

test "preferring small, each champion gets its row and its listing" with scenarios {
  lines = expect_screen(
    "--seed 80 --snails 30 --generations 4 --prefer-small --listings",
    "every_listing.txt",
  )
  expect champion_generations(lines.join("\n")) == ["0", "1", "2", "3", "4"]
  expect listed_generations(lines.join("\n")) == ["0", "1", "2", "3", "4"]
}

test "preferring small works with the other changed rules" with scenarios {
  expected = """
    seed,snails,tournament,mutations,size_cost,generation,champion_ticks,champion_working,champion_junk,stable_working,stable_junk,prefer_small
    191,60,8,2,1,0,7205,1,5,149,369,1
    191,60,8,2,1,1,7195,1,2,201,442,1
    191,60,8,2,1,2,7127,10,1,162,434,1
    191,60,8,2,1,3,7127,10,1,126,327,1
    """
  expect_output(
    "--seed 191 --snails 60 --generations 3 --tournament 8 --mutations 2 --size-cost 1 --prefer-small --csv",
    expected,
  )
}

test "trials compare preferring small with the usual rules, though nothing else is changed"
    with scenarios {
  expected = """
    Snail Racing Stable: 16 snails, 3 generations, seed 4
    Changed rules: tournament 4, mutations 4, size cost 0, prefer small

             usual rules       changed rules
        time  size  junk    time  size  junk  seed
      452.69     9   77%  418.38     8   81%  4
      399.31    10   73%  432.38    10   74%  5
      516.56     9   73%  516.56     9   73%  6
      456.19     9   74%  455.77     9   76%  all

    With the changed rules:
      champion: faster in 1, slower in 1, the same in 1
      genomes: smaller in 2, larger in 0, the same in 1
      junk share: lower in 0, higher in 2, the same in 1
    """
  expect_output("--seed 4 --snails 16 --generations 3 --trials 3 --prefer-small", expected)
}

test "a CSV of trials says which runs prefer small" with scenarios {
  expected = """
    seed,snails,tournament,mutations,size_cost,generation,champion_ticks,champion_working,champion_junk,stable_working,stable_junk,prefer_small
    4,10,4,4,0,0,8455,2,3,26,60,0
    4,10,4,4,0,1,6165,2,3,31,84,0
    4,10,4,4,0,2,6165,2,3,19,50,0
    4,10,4,4,0,0,8455,2,3,26,60,1
    4,10,4,4,0,1,6165,2,3,22,71,1
    4,10,4,4,0,2,6165,2,3,19,50,1
    5,10,4,4,0,0,6918,2,4,7,55,0
    5,10,4,4,0,1,6918,2,4,12,27,0
    5,10,4,4,0,2,6918,2,4,16,36,0
    5,10,4,4,0,0,6918,2,4,7,55,1
    5,10,4,4,0,1,6918,2,4,12,27,1
    5,10,4,4,0,2,6918,2,4,16,36,1
    """
  expect_output("--seed 4 --snails 10 --generations 2 --trials 2 --prefer-small --csv", expected)
}

test "a CSV of trials with a size cost has no column for preferring small" with scenarios {
  expected = """
    seed,snails,tournament,mutations,size_cost,generation,champion_ticks,champion_working,champion_junk,stable_working,stable_junk
    3,10,4,4,0,0,7277,1,8,18,75
    3,10,4,4,0,1,7277,1,8,14,74
    3,10,4,4,0,2,6622,1,7,12,64
    3,10,4,4,2,0,7277,1,8,18,75
    3,10,4,4,2,1,7277,1,8,14,67
    3,10,4,4,2,2,7277,1,8,11,64
    """
  expect_output("--seed 3 --snails 10 --generations 2 --trials 1 --size-cost 2 --csv", expected)
}

test "--prefer-small is in the help, and takes no value" with scenarios {
  with_tool(() => {
    expect run_command("--help").stdout.contains("--prefer-small  ")
    result = run_command("--prefer-small=1")
    expect result.exit_code == 2
      and result.stdout == ""
      and result.stderr.contains("--prefer-small")
  })
}

// Generation 2 has a snail of 3 instructions with the champion's time.
test "preferring small, a smaller snail that only ties the champion doesn't take its title"
    with scenarios {
  lines = expect_screen("--seed 1 --snails 20 --generations 2 --prefer-small", "tied_champion.txt")
  expect lines.has("Champion of generation 1: 3 working and 3 junk (left column first)")
}

test "the chart of genome sizes shows working code that is too little for a row" with scenarios {
  lines = expect_screen("--seed 8 --snails 30 --generations 200", "little_working_code.txt")
  bottom_row = lines[lines.size - 3]
  expect bottom_row == "      │" + "▒".repeat(17) + "█".repeat(40) + "▒".repeat(15)
}

test "a run that gets stuck breeds to its end, and then says since when" with scenarios {
  lines = expect_screen("--seed 111 --snails 3 --generations 70", "stuck_midway.txt")
  expect lines[lines.size - 3].ends_with(" generation 70")
  expect lines.last() == "Stuck at one instruction since generation 35, so no genome can grow."
}

test "the founders can be stuck" with scenarios {
  lines = expect_screen("--seed 5 --snails 2 --generations 0", "stuck_founders.txt")
  expect lines.last() == "Stuck at one instruction since generation 0, so no genome can grow."
}

test "a table of trials counts the stuck runs of each kind" with scenarios {
  expected = """
    Snail Racing Stable: 30 snails, 5 generations, seed 1
    Changed rules: tournament 16, mutations 4, size cost 500

             usual rules       changed rules
        time  size  junk    time  size  junk  seed
      472.00    12   87%  417.44     1   43%  1
      420.25    11   74%  396.56     2   69%  2
      401.31     6   80%  426.44     1   53%  3
      396.63     8   78%  385.19     2   53%  4
      422.55     9   80%  406.41     1   57%  all

    With the changed rules:
      champion: faster in 3, slower in 1, the same in 0
      genomes: smaller in 4, larger in 0, the same in 0
      junk share: lower in 4, higher in 0, the same in 0

    Runs stuck at one instruction: 0 usual, 2 changed
    """
  expect_output(
    "--seed 1 --snails 30 --generations 5 --trials 4 --size-cost 500 --tournament 16",
    expected,
  )
}

test "with no changed rule only usual runs are counted, even if stuck at the very end"
    with scenarios {
  expected = """
    Snail Racing Stable: 10 snails, 26 generations, seed 7

             usual rules
        time  size  junk  seed
      388.06    20   86%  7
      427.50     1   30%  8
      391.88     5   83%  9
      402.48     9   83%  all

    Runs stuck at one instruction: 1 usual
    """
  expect_output("--seed 7 --snails 10 --generations 26 --trials 3", expected)
}

test "a run that would get stuck one generation later isn't counted" with scenarios {
  expected = """
    Snail Racing Stable: 10 snails, 25 generations, seed 7

             usual rules
        time  size  junk  seed
      388.06    20   89%  7
      427.50     1   42%  8
      391.88     7   67%  9
      402.48     9   82%  all
    """
  expect_output("--seed 7 --snails 10 --generations 25 --trials 3", expected)
}

test "a CSV has no warning of a stuck run" with scenarios {
  expected = """
    seed,snails,tournament,mutations,size_cost,generation,champion_ticks,champion_working,champion_junk,stable_working,stable_junk
    5,2,4,4,0,0,10428,1,0,1,1
    5,2,4,4,0,1,10428,1,0,1,1
    5,2,4,4,0,2,10428,1,0,1,1
    """
  expect_output("--seed 5 --snails 2 --generations 2 --csv", expected)
}

// Looks at the genomes themselves, in every generation.
fn first_stuck(seed: u64, snails: Population, generations: Int, rules: Rules) -> Int? {
  var stable = Stable.new(seed, snails)
  for generation in 0..=generations {
    if generation > 0 { stable.breed(rules) }
    if stable.snails.all(snail => snail.genome.size == 1) { return generation }
  }

  none
}

// Returns the lines that speak of being stuck.
fn warnings(command: Str) -> List<Text> {
  output = run_command(command).stdout
  found = output.lines().filter(line => line.lower_ascii().contains("stuck")).map(line => "{line}")
  if found is [line] { expect output.ends_with("\n\n{line}\n") }
  found
}

fn expect_true_warnings(seed: u64, snails: Population, generations: Int, rules: Rules) {
  ties = if rules.prefer_small { "--prefer-small" } else { "" }
  command = "-s {seed} -n {snails} -g {generations} --tournament {rules.tournament} "
    + "--mutations {rules.mutations} --size-cost {rules.size_cost} {ties}"
  var alone = List<Text>(), in_trials = List<Text>()
  if first_stuck(seed, snails, generations, rules) is some(since) {
    alone.push("Stuck at one instruction since generation {since}, so no genome can grow.")
  }

  seeds = [seed, seed +% 1]
  usual = seeds.count(own => first_stuck(own, snails, generations, usual_rules) is not none)
  changed = seeds.count(own => first_stuck(own, snails, generations, rules) is not none)
  if usual + changed > 0 {
    ending = if rules == usual_rules { "" } else { ", {changed} changed" }
    in_trials.push("Runs stuck at one instruction: {usual} usual{ending}")
  }

  with_tool(() => {
    expect warnings("{command} --listings") == alone
    expect warnings("{command} --trials 2") == in_trials
    expect warnings("{command} --trials 2 --csv").is_empty()
  })
}

test "the generation in a warning has no commas" with scenarios {
  with_tool(() => {
    expect warnings("-s 114 -n 2 -g 1156")
      == ["Stuck at one instruction since generation 1156, so no genome can grow."]
  })
}

// Stables this small often get stuck, and often don't.
type FewSnails = Int where 2 <= it <= 5
type FewGenerations = Int where 0 <= it <= 20

test "a run is reported as stuck exactly when it is, alone or in trials" (
  seed: u64,
  snails: FewSnails,
  generations: FewGenerations,
  rules: Rules,
) with scenarios {
  set_time_limit(120s)
  expect_true_warnings(seed, snails, generations, rules)
}

test "a run is reported as stuck from its very first stuck generation" with scenarios {
  expect first_stuck(17, 2, 3, usual_rules) == 2
  expect_true_warnings(17, 2, each(1, 2, 3), each(usual_rules, Rules { size_cost: 500 }))
}

// One write fails, and then there's room again. A print is written at the next flush.
shared type FlakyOutput { failing_write: Int, reason: FsError, writes: Int = 0 }

fn FlakyOutput.is_next_write_lost(edit self) -> Bool {
  @writes += 1
  @writes == @failing_write
}

FlakyOutput is Console {
  fn print(edit self, _text: Str) {}
  fn line(edit self, _line: LogLine) {}
}

FlakyOutput is Stdout {
  fn write(edit self, _data: [u8]) {}

  fn flush(edit self) -> Stdout.flush {
    if @is_next_write_lost() { :failed(@reason) } else { :done }
  }

  fn write_unbuffered(edit self, _data: [u8], _more_ms: Int) -> Stdout.write_unbuffered {
    if @is_next_write_lost() { :failed(@reason) } else { :done }
  }
}

// Runs main, and returns its exit code, how many writes it tried and what it logged.
fn run_flaky(command: Str, failing_write: Int, reason: FsError) -> (u8, Int, List<Text>) {
  with Env = FakeEnv { arguments: command.words().map(word => "{word}") },
      Terminal = FakeTerminal { attached: false },
      Log = FakeLog.new(),
      Stdout, Console = FlakyOutput { failing_write, reason } {
    code = main()
    (code, Stdout.writes, copy Log.lines)
  }
}

test "whichever write fails, in any kind of run, it's the last, and the run ends as a failure" {
  set_time_limit(120s)
  kind = each("", "--listings", "--csv", "--trials 2", "--trials 2 --size-cost 1 --csv")
  command = "--seed 5 --snails 2 --generations 2 {kind}"
  (0, writes, []) = run_flaky(command, 0, :full) else panic("it failed with nothing wrong")
  expect writes >= 4
  for failing in 1..=writes {
    expect run_flaky(command, failing, :closed) == (141, failing, [])
    for reason in [FsError.full, :too_large, :other] {
      (code, tried, log) = run_flaky(command, failing, reason)
      expect code == 101 and tried == failing
      expect log is [line]
        and line.contains("output couldn't be written")
        and line.contains("last line may be cut short")
    }
  }
}
