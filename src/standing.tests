fn leader_of(entrants: [(Int, Int)], prefer_small: Bool) -> Size {
  leader(entrants, prefer_small, ((score, size)) => Standing { score, size })
}

test "the lowest score leads, whatever its size" {
  expect leader_of([(11, 1), (10, 256), (12, 1)], prefer_small: each(false, true)) == 1
}

test "a tie goes to the smallest only if that's preferred, and then to the first" {
  entrants = [(11, 1), (10, 9), (10, 2), (10, 2)]
  expect leader_of(entrants, prefer_small: false) == 1
  expect leader_of(entrants, prefer_small: true) == 2
}
