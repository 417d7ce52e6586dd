import server/scenarios
import ./main { expect_output }

fn outcome(champion_ticks: Int, snails: Size, working: Size, junk: Size) -> Outcome {
  Outcome { runs: 1, stuck_runs: 0, champion_ticks, census: Census { snails, working, junk } }
}

// Takes each trial's usual outcome, and any changed one.
fn summarized(trials: [(Outcome, Outcome?)]) -> List<Text> {
  var summary = Summary {}
  for (usual, changed) in trials { summary.add(Trial { usual, changed }) }
  summary.lines().map(line => ink.render([line], :plain))
}

test "trials compare the rules seed by seed, and then pool and tally them" with scenarios {
  expected = """
    Snail Racing Stable: 30 snails, 20 generations, seed 5
    Changed rules: tournament 4, mutations 4, size cost 2

             usual rules       changed rules
        time  size  junk    time  size  junk  seed
      393.50    19   77%  393.63    12   77%  5
      373.63    21   86%  371.63     6   83%  6
      380.06    22   87%  380.06     4   65%  7
      375.19    12   74%  418.06     4   68%  8
      384.25    20   82%  390.88     6   61%  9
      381.33    19   82%  390.85     6   73%  all

    With the changed rules:
      champion: faster in 1, slower in 3, the same in 1
      genomes: smaller in 5, larger in 0, the same in 0
      junk share: lower in 5, higher in 0, the same in 0
    """
  expect_output("--seed 5 --snails 30 --generations 20 --size-cost 2 --trials 5", expected)
}

test "with no changed rule each seed runs once, and after the largest comes 0" with scenarios {
  expected = """
    Snail Racing Stable: 20 snails, 10 generations, seed 18446744073709551615

             usual rules
        time  size  junk  seed
      373.50    14   90%  18446744073709551615
      385.75    21   88%  0
      379.63    18   89%  all
    """
  expect_output(
    "--seed 18446744073709551615 --snails 20 --generations 10 --tournament 4 --trials 2",
    expected,
  )
}

test "a seed has the same founders under any rules" with scenarios {
  expected = """
    Snail Racing Stable: 20 snails, 0 generations, seed 9
    Changed rules: tournament 16, mutations 16, size cost 500

             usual rules       changed rules
        time  size  junk    time  size  junk  seed
      391.88     9   82%  391.88     9   82%  9
      391.88     9   82%  391.88     9   82%  all

    With the changed rules:
      champion: faster in 0, slower in 0, the same in 1
      genomes: smaller in 0, larger in 0, the same in 1
      junk share: lower in 0, higher in 0, the same in 1
    """
  expect_output(
    "--seed 9 --snails 20 --generations 0 --tournament 16 --mutations 16 --size-cost 500 --trials 1",
    expected,
  )
}

test "trials compare preferring small with the usual rules, though nothing else is changed"
    with scenarios {
  expected = """
    Snail Racing Stable: 16 snails, 3 generations, seed 4
    Changed rules: tournament 4, mutations 4, size cost 0, prefer small

             usual rules       changed rules
        time  size  junk    time  size  junk  seed
      452.69     9   77%  418.38     8   81%  4
      399.31    10   73%  432.38    10   74%  5
      516.56     9   73%  516.56     9   73%  6
      456.19     9   74%  455.77     9   76%  all

    With the changed rules:
      champion: faster in 1, slower in 1, the same in 1
      genomes: smaller in 2, larger in 0, the same in 1
      junk share: lower in 0, higher in 2, the same in 1
    """
  expect_output("--seed 4 --snails 16 --generations 3 --trials 3 --prefer-small", expected)
}

test "the last row pools the instructions, and doesn't average the seeds' shares" {
  expect summarized([(outcome(1600, 2, 2, 0), none), (outcome(3200, 2, 8, 90), none)])
    == ["  150.00    25   90%  all"]
}

test "halves go up, even those that a float can't hold" {
  census = Census { snails: 80, working: 171, junk: 29 }
  for whole in 100..=655 {
    pooled = Outcome { runs: 5, stuck_runs: 0, champion_ticks: 80 * whole + 2, census }
    expect pooled.cells() == "  {whole}.03     3   15%"
  }
}

test "the tally sees differences that are too small to show, in a stable of any size" {
  snails = each(1000, 1 << 40)
  usual = outcome(6000, snails, 10 * snails, 90 * snails)
  changed = outcome(6001, snails, 10 * snails - 1, 90 * snails)
  expect summarized([(usual, changed)]) == [
    "  375.00   100   90%  375.06   100   90%  all",
    "",
    "With the changed rules:",
    "  champion: faster in 0, slower in 1, the same in 0",
    "  genomes: smaller in 1, larger in 0, the same in 0",
    "  junk share: lower in 0, higher in 1, the same in 0",
  ]
}

test "equal shares of different totals are the same" {
  lines = summarized([(outcome(6000, 2, 1, 2), outcome(6000, 2, 7, 14))])
  expect lines[5] == "  junk share: lower in 0, higher in 0, the same in 1"
}

test "a stuck usual run is counted, though no changed run is stuck" {
  stuck = Outcome { ..outcome(6000, 2, 1, 1), stuck_runs: 1 }
  free = outcome(6000, 2, 1, 2)
  expect summarized([(stuck, free), (free, free), (stuck, free)]).last_items(2)
    == ["", "Runs stuck at one instruction: 2 usual, 0 changed"]
}
