import ./breeding { usual_rules }
import ./plain_race { plain_time }

// The slower a snail is here, the less junk it has. All but the first have been called off.
fn slower_and_shorter() -> Stable {
  genomes = [steady(4, 21), steady(3, 9), steady(2, 1)]
  var stable = founded_by(genomes), paddock = Paddock {}
  stable.meeting.pars = stable.meeting.track.pars()
  mother = copy stable.snails[0]
  for stall in 1..genomes.size {
    stable.snails[stall] =
      mother.offspring(mother.time, genomes[stall], stable.meeting, mother.time, edit paddock)
  }

  stable
}

test "a tournament charges for junk, and a tie goes to the first drawn" {
  stable = founded_by([steady(4, 2), steady(4, 1)])
  var paddock = Paddock {}
  time = stable.snails[0].time
  expect stable.winner([0, 1], usual_rules, edit paddock) == Parent { stall: 0, time }
  expect stable.winner([1, 0], usual_rules, edit paddock) == Parent { stall: 1, time }
  expect stable.winner([0, 1], Rules { size_cost: 1 }, edit paddock) == Parent { stall: 1, time }
}

test "a short snail that was called off can beat a faster one, but only by its true score" {
  stable = slower_and_shorter()
  expect called_off_in(stable) == 2
  times = stable.snails.map(snail => plain_time(stable.meeting.track.courses, snail.genome))
  entrants: List<Size> = each([0, 1], [2, 0], [1, 2], [2, 1, 0, 2])
  var paddock = Paddock {}, winners = Set<Size>()
  for size_cost in 0..=500 {
    stall = entrants.min_by(at => times[at] + size_cost * stable.snails[at].genome.size)
      else panic("none")
    expect stable.winner(entrants, Rules { size_cost }, edit paddock)
      == Parent { stall, time: times[stall] }
    winners.add(stall)
  }

  expect winners.size > 1
}

test "preferring small, a tournament goes to the fastest, then the smallest, then the first drawn" {
  stable = founded_by([steady(4, 256), steady(4, 2), steady(4, 2), steady(3, 1)])
  var paddock = Paddock {}
  expect stable.winner([3, 0], preferring_small, edit paddock).stall == 0
  expect stable.winner([3, 0, 1, 2], preferring_small, edit paddock).stall == 1
  expect stable.winner([0, 2, 1, 3], preferring_small, edit paddock).stall == 2
}

test "preferring small settles a tie between snails that were called off" {
  var stable = slower_and_shorter(), paddock = Paddock {}
  mother = copy stable.snails[0]
  time = plain_time(stable.meeting.track.courses, steady(3, 1))

  // The later that the small one is called off, if at all, the slower it looks.
  cutoff = each(Int(mother.time), (mother.time + time) / 2, time)
  stable.snails[2] =
    mother.offspring(mother.time, steady(3, 1), stable.meeting, cutoff, edit paddock)
  expect called_off_in(stable) == if cutoff < time { 2 } else { 1 }
  expect stable.winner([1, 2], usual_rules, edit paddock) == Parent { stall: 1, time }
  expect stable.winner([1, 2], preferring_small, edit paddock) == Parent { stall: 2, time }
  expect stable.winner([2, 1], preferring_small, edit paddock) == Parent { stall: 2, time }
}

test "preferring small settles a tie in the score, with its size cost, and not in the time" {
  stable = founded_by([steady(4, 10), steady(3, 1)])

  // The faster snail's junk costs exactly its lead.
  size_cost = 97
  expect stable.snails[1].time - stable.snails[0].time == 9 * size_cost
  var paddock = Paddock {}
  expect stable.winner([0, 1], Rules { size_cost }, edit paddock).stall == 0
  expect stable.winner([0, 1], Rules { size_cost, prefer_small: true }, edit paddock).stall == 1
}
