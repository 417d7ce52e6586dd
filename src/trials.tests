fn outcome(champion_ticks: Int, snails: Size, working: Size, junk: Size) -> Outcome {
  Outcome { runs: 1, stuck_runs: 0, champion_ticks, census: Census { snails, working, junk } }
}

fn summarized(trials: [List<Outcome>]) -> List<Text> {
  var summary = Summary.new()
  for trial in trials { summary.add(trial) }
  summary.lines().map(line => ink.render([line], :plain))
}

test "the last row pools the instructions, and doesn't average the seeds' shares" {
  expect summarized([[outcome(1600, 2, 2, 0)], [outcome(3200, 2, 8, 90)]])
    == ["  150.00    25   90%  all"]
}

test "halves go up, even those that a float can't hold" {
  census = Census { snails: 80, working: 171, junk: 29 }
  for whole in 100..=655 {
    pooled = Outcome { runs: 5, stuck_runs: 0, champion_ticks: 80 * whole + 2, census }
    expect pooled.figures() == "  {whole}.03     3   15%"
  }
}

test "the tally sees differences that are too small to show, in a stable of any size" {
  snails = each(1000, 1 << 40)
  usual = outcome(6000, snails, 10 * snails, 90 * snails)
  changed = outcome(6001, snails, 10 * snails - 1, 90 * snails)
  expect summarized([[usual, changed]]) == [
    "  375.00   100   90%  375.06   100   90%  all",
    "",
    "With the changed rules:",
    "  champion: faster in 0, slower in 1, the same in 0",
    "  genomes: smaller in 1, larger in 0, the same in 0",
    "  junk share: lower in 0, higher in 1, the same in 0",
  ]
}

test "equal shares of different totals are the same" {
  lines = summarized([[outcome(6000, 2, 1, 2), outcome(6000, 2, 7, 14)]])
  expect lines[5] == "  junk share: lower in 0, higher in 0, the same in 1"
}

test "a stuck usual run is counted, though no changed run is stuck" {
  stuck = Outcome { ..outcome(6000, 2, 1, 1), stuck_runs: 1 }
  free = outcome(6000, 2, 1, 2)
  expect summarized([[stuck, free], [free, free], [stuck, free]]).last_items(2)
    == ["", "Runs stuck at one instruction: 2 usual, 0 changed"]
}
