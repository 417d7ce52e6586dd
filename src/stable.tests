import ./assembler { assemble }
import ./plain_race { plain_time }

fn bred(seed: u64, population: Population, generations: Int) -> Stable {
  var stable = Stable.new(seed, population)
  for _ in 0..generations { stable.breed() }
  stable
}

test "the same seed breeds the same snails, and another seed doesn't" {
  expect bred(7, 10, 4).snails == bred(7, 10, 4).snails
  expect bred(7, 10, 4).snails != bred(8, 10, 4).snails
}

test "a champion keeps its title until it's beaten" {
  var stable = Stable.new(each(u64(1), 2, 3), each(2, 12))
  for _ in 0..8 {
    before = copy stable.champion()
    stable.breed()
    after = stable.champion()
    expect after == before or after.time < before.time
    expect stable.snails.all(snail => after.time <= snail.time)
  }
}

test "evolved snails have the times that their whole genomes get in the plain race" {
  set_time_limit(120s)
  stable = each(bred(3, 24, 12), bred(3, 60, 25))
  expect stable.snails.any(snail => snail.junk_size() > 0 and snail.code.size > 0)
  for snail in stable.snails {
    time = plain_time(stable.meeting.track.courses, snail.genome)
    race = snail.unfinished else {
      expect snail.time == time
      continue
    }

    var resumed = copy race.value, paddock = Paddock {}
    resumed.run(stable.meeting, snail.program, Int.max_value(), edit paddock)
    expect stable.champion().time < snail.time <= time and resumed.progress.time == time
  }
}

// Breeds as README.md says, and races every snail to the end. Returns the last generation.
fn plainly_bred(seed: u64, population: Population, generations: Int) -> List<Genome> {
  var rng = random.new(seed)
  meeting = Meeting { track: Track.new(List.filled_by(heat_count, _ => Course.random(edit rng))) }
  founders_seed = rng.next()
  var genomes = List.filled_by(population, stall => {
    var own_rng = random.stream(founders_seed, stall)
    breeding.founder(edit own_rng)
  })

  for _ in 0..generations {
    times = genomes.map(genome => race.full_time(meeting, race.compile(genome)))
    brood_seed = rng.next()
    genomes = List.filled_by(population, stall => {
      if stall == 0 {
        return genomes[times.find_min_by(time => time) else panic("no snails")]
      }

      var own_rng = random.stream(brood_seed, stall)
      mother = plain_winner(times, edit own_rng)
      father = plain_winner(times, edit own_rng)
      breeding.child(genomes[mother], genomes[father], edit own_rng)
    })
  }

  genomes
}

fn plain_winner(times: [Int], edit rng: Rng) -> Int {
  List.filled_by(4, _ => rng.below(times.size)).min_by(stall => times[stall]) else panic("none")
}

test "the shortcuts breed the snails that racing each to the end would" {
  set_time_limit(120s)
  (seed, population, generations) = each((u64(1), 2, 30), (2, 5, 30), (3, 60, 25))
  stable = bred(seed, population, generations)
  expect stable.snails.map(snail => snail.genome) == plainly_bred(seed, population, generations)
  if population == 60 {
    expect stable.meeting.pars.size == heat_count
    expect stable.snails.any(snail => snail.unfinished is not none)
  }
}

test "selection makes the whole stable faster" {
  (first, later) = (bred(1, 40, 0), bred(1, 40, 10))
  expect later.champion().time < first.champion().time
  expect later.snails.count(snail => snail.time <= first.champion().time) >= 10
}

test "a child has its own time, whether it differs from its mother in junk or in working code" {
  var stable = Stable.new(1, 2), paddock = Paddock {}
  meeting = copy stable.meeting
  mother = Snail.raced(assemble("a = damp + 1; pace = 4 + 0"), meeting)
  genome = assemble(each("b = lane * lane; pace = 4 + 0", "a = damp + 1; pace = 3 + 0"))
  stable.snails[0] = mother
  expect stable.offspring(
    Parent { stall: 0, time: mother.time },
    genome,
    Int.max_value(),
    edit paddock,
  ) == Snail.raced(genome, meeting)
}

test "a stable that takes several waves breeds the same snails" {
  set_time_limit(120s)
  stable = bred(4, wave_size + 7, 1)
  expect stable.snails.map(snail => snail.genome) == plainly_bred(4, wave_size + 7, 1)
}
