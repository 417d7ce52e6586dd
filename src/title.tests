import ./breeding { usual_rules }

test "a champion keeps its title until it's beaten" {
  var stable = Stable.new(each(u64(1), 2, 3), each(2, 12))
  rules = each(usual_rules, Rules { tournament: 1 }, Rules { size_cost: 500 }, preferring_small)
  for _ in 0..8 {
    before = copy stable.champion(rules)
    stable.breed(rules)
    after = stable.champion(rules)
    expect after == before or after.time < before.time
    expect stable.snails.all(snail => after.time <= snail.time)
  }
}

test "preferring small, a title goes to the fastest, then the smallest, then the earliest" {
  var stable = founded_by([steady(3, 1), steady(4, 9), steady(4, 2), steady(4, 2).reversed()])
  stable.has_defender = each(false, true)
  expect stable.champion(usual_rules) == stable.snails[1]
  expect stable.champion(preferring_small) == stable.snails[2]
}

test "a smaller snail wins a tie with the first founder, but not with a reigning champion" {
  var stable = founded_by([steady(4, 9), steady(4, 5)])
  expect stable.champion(preferring_small).genome == steady(4, 5)
  stable.breed(preferring_small)
  stable.snails[1] = Snail.raced(steady(4, 1), copy stable.meeting)
  expect stable.champion(preferring_small).genome == steady(4, 5)
}
