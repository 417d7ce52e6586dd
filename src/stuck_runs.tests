// What each kind of output says of a run that's stuck at one instruction.
import server/scenarios { run_command }
import ./breeding { Rules, usual_rules }
import ./main { expect_output, expect_screen, with_tool }
import ./stable { Population, Stable }

// Looks at the genomes themselves, in every generation.
fn first_stuck(seed: u64, snails: Population, generations: Int, rules: Rules) -> Int? {
  var stable = Stable.new(seed, snails)
  for generation in 0..=generations {
    if generation > 0 { stable.breed(rules) }
    if stable.snails.all(snail => snail.genome.size == 1) { return generation }
  }

  none
}

// Returns the lines that speak of being stuck.
fn warnings(command: Str) -> List<Text> {
  output = run_command(command).stdout
  found = output.lines().filter(line => line.lower_ascii().contains("stuck")).map(line => "{line}")
  if found is [line] { expect output.ends_with("\n\n{line}\n") }
  found
}

fn expect_true_warnings(seed: u64, snails: Population, generations: Int, rules: Rules) {
  ties = if rules.prefer_small { "--prefer-small" } else { "" }
  command = "-s {seed} -n {snails} -g {generations} --tournament {rules.tournament} "
    + "--mutations {rules.mutations} --size-cost {rules.size_cost} {ties}"
  var alone = List<Text>(), in_trials = List<Text>()
  if first_stuck(seed, snails, generations, rules) is some(since) {
    alone.push("Stuck at one instruction since generation {since}, so no genome can grow.")
  }

  seeds = [seed, seed +% 1]
  usual = seeds.count(own => first_stuck(own, snails, generations, usual_rules) is not none)
  changed = seeds.count(own => first_stuck(own, snails, generations, rules) is not none)
  if usual + changed > 0 {
    ending = if rules == usual_rules { "" } else { ", {changed} changed" }
    in_trials.push("Runs stuck at one instruction: {usual} usual{ending}")
  }

  with_tool(() => {
    expect warnings("{command} --listings") == alone
    expect warnings("{command} --trials 2") == in_trials
    expect warnings("{command} --trials 2 --csv").is_empty()
  })
}

test "a run that gets stuck breeds to its end, and then says since when" with scenarios {
  lines = expect_screen("--seed 111 --snails 3 --generations 70", "stuck_midway.txt")
  expect lines[lines.size - 3].ends_with(" generation 70")
  expect lines.last() == "Stuck at one instruction since generation 35, so no genome can grow."
}

test "the founders can be stuck" with scenarios {
  lines = expect_screen("--seed 5 --snails 2 --generations 0", "stuck_founders.txt")
  expect lines.last() == "Stuck at one instruction since generation 0, so no genome can grow."
}

test "the generation in a warning has no commas" with scenarios {
  with_tool(() => {
    expect warnings("-s 114 -n 2 -g 1156")
      == ["Stuck at one instruction since generation 1156, so no genome can grow."]
  })
}

test "a table of trials counts the stuck runs of each kind" with scenarios {
  expected = """
    Snail Racing Stable: 30 snails, 5 generations, seed 1
    Changed rules: tournament 16, mutations 4, size cost 500

             usual rules       changed rules
        time  size  junk    time  size  junk  seed
      472.00    12   87%  417.44     1   43%  1
      420.25    11   74%  396.56     2   69%  2
      401.31     6   80%  426.44     1   53%  3
      396.63     8   78%  385.19     2   53%  4
      422.55     9   80%  406.41     1   57%  all

    With the changed rules:
      champion: faster in 3, slower in 1, the same in 0
      genomes: smaller in 4, larger in 0, the same in 0
      junk share: lower in 4, higher in 0, the same in 0

    Runs stuck at one instruction: 0 usual, 2 changed
    """
  expect_output(
    "--seed 1 --snails 30 --generations 5 --trials 4 --size-cost 500 --tournament 16",
    expected,
  )
}

test "usual and changed runs can both be stuck" with scenarios {
  expected = """
    Snail Racing Stable: 4 snails, 30 generations, seed 46
    Changed rules: tournament 4, mutations 1, size cost 0

             usual rules       changed rules
        time  size  junk    time  size  junk  seed
      503.13    11   90%  521.56    13   76%  46
      319.25     1   25%  407.88     3   67%  47
      403.38     7   69%  403.38     9   83%  48
      455.31     1   25%  377.81     1    0%  49
      420.27     5   76%  427.66     6   75%  all

    With the changed rules:
      champion: faster in 1, slower in 2, the same in 1
      genomes: smaller in 0, larger in 3, the same in 1
      junk share: lower in 2, higher in 2, the same in 0

    Runs stuck at one instruction: 2 usual, 1 changed
    """
  expect_output("--seed 46 --snails 4 --generations 30 --trials 4 --mutations 1", expected)
}

test "a single trial counts its stuck run" with scenarios {
  expected = """
    Snail Racing Stable: 2 snails, 1,000 generations, seed 5

             usual rules
        time  size  junk  seed
      393.63     1   50%  5
      393.63     1   50%  all

    Runs stuck at one instruction: 1 usual
    """
  expect_output("--seed 5 --snails 2 --generations 1000 --trials 1", expected)
}

test "with no changed rule only usual runs are counted, even if stuck at the very end"
    with scenarios {
  expected = """
    Snail Racing Stable: 10 snails, 26 generations, seed 7

             usual rules
        time  size  junk  seed
      388.06    20   86%  7
      427.50     1   30%  8
      391.88     5   83%  9
      402.48     9   83%  all

    Runs stuck at one instruction: 1 usual
    """
  expect_output("--seed 7 --snails 10 --generations 26 --trials 3", expected)
}

test "a run that would get stuck one generation later isn't counted" with scenarios {
  expected = """
    Snail Racing Stable: 10 snails, 25 generations, seed 7

             usual rules
        time  size  junk  seed
      388.06    20   89%  7
      427.50     1   42%  8
      391.88     7   67%  9
      402.48     9   82%  all
    """
  expect_output("--seed 7 --snails 10 --generations 25 --trials 3", expected)
}

test "a CSV has no warning of a stuck run" with scenarios {
  expected = """
    seed,snails,tournament,mutations,size_cost,generation,champion_ticks,champion_working,champion_junk,stable_working,stable_junk
    5,2,4,4,0,0,10428,1,0,1,1
    5,2,4,4,0,1,10428,1,0,1,1
    5,2,4,4,0,2,10428,1,0,1,1
    """
  expect_output("--seed 5 --snails 2 --generations 2 --csv", expected)
}

// Stables this small often get stuck, and often don't.
type FewSnails = Int where 2 <= it <= 5
type FewGenerations = Int where 0 <= it <= 20

test "a run is reported as stuck exactly when it is, alone or in trials" (
  seed: u64,
  snails: FewSnails,
  generations: FewGenerations,
  rules: Rules,
) with scenarios {
  set_time_limit(120s)
  expect_true_warnings(seed, snails, generations, rules)
}

test "a run is reported as stuck from its very first stuck generation" with scenarios {
  expect first_stuck(17, 2, 3, usual_rules) == 2
  expect_true_warnings(17, 2, each(1, 2, 3), each(usual_rules, Rules { size_cost: 500 }))
}
