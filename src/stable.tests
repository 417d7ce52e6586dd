import ./assembler { assemble }
import ./plain_race { plain_time }

fn bred(seed: u64, population: Population, generations: Int) -> Stable {
  var stable = Stable.new(seed, population)
  for _ in 0..generations { stable.breed() }
  stable
}

test "the same seed breeds the same snails, and another seed doesn't" {
  expect bred(7, 10, 4).snails == bred(7, 10, 4).snails
  expect bred(7, 10, 4).snails != bred(8, 10, 4).snails
}

test "a champion keeps its title until it's beaten" {
  var stable = Stable.new(each(u64(1), 2, 3), each(2, 12))
  for _ in 0..8 {
    before = copy stable.champion()
    stable.breed()
    after = stable.champion()
    expect after == before or after.time < before.time
    expect stable.snails.all(snail => after.time <= snail.time)
  }
}

test "evolved snails have the times that their whole genomes get in the plain race" {
  stable = bred(3, 24, 12)
  expect stable.snails.any(snail => snail.junk_size() > 0 and snail.code.size > 0)
  for snail in stable.snails {
    expect snail.time == plain_time(stable.track.courses, snail.genome)
  }
}

test "selection makes the whole stable faster" {
  (first, later) = (bred(1, 40, 0), bred(1, 40, 10))
  expect later.champion().time < first.champion().time
  expect later.snails.count(snail => snail.time <= first.champion().time) >= 10
}

test "a child has its own time, whether it differs from its mother in junk or in working code" {
  track = Stable.new(1, 2).track
  mother = Snail.raced(assemble("a = damp + 1; pace = 4 + 0"), track)
  genome = assemble(each("b = lane * lane; pace = 4 + 0", "a = damp + 1; pace = 3 + 0"))
  expect mother.offspring(genome, track) == Snail.raced(genome, track)
}
