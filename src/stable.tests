import ./assembler { assemble }
import ./plain_race { plain_time }

fn bred(seed: u64, population: Population, generations: Int) -> Stable {
  var stable = Stable.new(seed, population)
  for _ in 0..generations { stable.breed() }
  stable
}

test "the same seed breeds the same snails, and another seed doesn't" {
  expect bred(7, 10, 4).snails == bred(7, 10, 4).snails
  expect bred(7, 10, 4).snails != bred(8, 10, 4).snails
}

test "a champion keeps its title until it's beaten" {
  var stable = Stable.new(each(u64(1), 2, 3), each(2, 12))
  for _ in 0..8 {
    before = copy stable.champion()
    stable.breed()
    after = stable.champion()
    expect after == before or after.time < before.time
    expect stable.snails.all(snail => after.time <= snail.time)
  }
}

test "evolved snails have the times that their whole genomes get in the plain race" {
  set_time_limit(120s)
  stable = each(bred(3, 24, 12), bred(3, 60, 25))
  expect stable.snails.any(snail => snail.junk_size() > 0 and snail.code.size > 0)
  for snail in stable.snails {
    time = plain_time(stable.meeting.track.courses, snail.genome)
    race = snail.unfinished else {
      expect snail.time == time
      continue
    }

    var resumed = copy race.value, paddock = Paddock {}
    resumed.run(stable.meeting, snail.program, Int.max_value(), edit paddock)
    expect stable.champion().time < snail.time <= time and resumed.progress.time == time
  }
}

// Breeds as README.md says, and races every snail to the end. Returns the last generation.
fn plainly_bred(seed: u64, population: Population, generations: Int) -> List<Genome> {
  var rng = random.new(seed)
  meeting = Meeting { track: Track.new(List.filled_by(heat_count, _ => Course.random(edit rng))) }
  founders_seed = rng.next()
  var genomes = List.filled_by(population, stall => {
    var own_rng = random.stream(founders_seed, stall)
    breeding.founder(edit own_rng)
  })

  for _ in 0..generations { genomes = plain_generation(genomes, meeting, rng.next()) }
  genomes
}

fn plain_generation(genomes: [Genome], meeting: Meeting, brood_seed: u64) -> List<Genome> {
  times = genomes.map(genome => race.full_time(meeting, race.compile(genome)))
  List.filled_by(genomes.size, stall => {
    if stall == 0 {
      return genomes[times.find_min_by(time => time) else panic("no snails")]
    }

    var rng = random.stream(brood_seed, stall)
    mother = plain_winner(times, edit rng)
    father = plain_winner(times, edit rng)
    breeding.child(genomes[mother], genomes[father], edit rng)
  })
}

fn plain_winner(times: [Int], edit rng: Rng) -> Int {
  List.filled_by(4, _ => rng.below(times.size)).min_by(stall => times[stall]) else panic("none")
}

test "the shortcuts breed the snails that racing each to the end would" {
  set_time_limit(120s)
  (seed, population, generations) = each((u64(1), 2, 30), (2, 5, 30), (3, 60, 25))
  stable = bred(seed, population, generations)
  expect stable.snails.map(snail => snail.genome) == plainly_bred(seed, population, generations)
  if population == 60 {
    expect stable.meeting.pars.size == heat_count
    expect stable.snails.any(snail => snail.unfinished is not none)
  }
}

test "selection makes the whole stable faster" {
  (first, later) = (bred(1, 40, 0), bred(1, 40, 10))
  expect later.champion().time < first.champion().time
  expect later.snails.count(snail => snail.time <= first.champion().time) >= 10
}

test "a child has its own time, whether it differs from its mother in junk or in working code" {
  var stable = Stable.new(1, 2), paddock = Paddock {}
  meeting = copy stable.meeting
  mother = Snail.raced(assemble("a = damp + 1; pace = 4 + 0"), meeting)
  genome = assemble(each("b = lane * lane; pace = 4 + 0", "a = damp + 1; pace = 3 + 0"))
  stable.snails[0] = mother
  expect stable.offspring(
    Parent { stall: 0, time: mother.time },
    genome,
    Int.max_value(),
    edit paddock,
  ) == Snail.raced(genome, meeting)
}

test "a stable that takes several waves breeds the same snails" {
  set_time_limit(120s)
  stable = bred(4, wave_size + 7, 1)
  expect stable.snails.map(snail => snail.genome) == plainly_bred(4, wave_size + 7, 1)
}

// Breeds one generation, and compares it and its champion's time with the plain ones.
fn expect_plain_generation(edit stable: Stable) {
  var rng = copy stable.rng
  track = copy stable.meeting.track
  genomes = stable.snails.map(snail => snail.genome)
  stable.breed()
  expect stable.snails.map(snail => snail.genome)
    == plain_generation(genomes, Meeting { track }, rng.next())
  champion = stable.champion()
  expect champion.unfinished is none
  if champion.genome != genomes[0] {
    expect champion.time == plain_time(track.courses, champion.genome)
  }
}

fn called_off_in(stable: Stable) -> Int {
  stable.snails.count(snail => snail.unfinished is not none)
}

test "the shortcuts change nothing when the form book starts again" {
  set_time_limit(120s)
  var stable = Stable.new(6, 12), called_off = 0
  for generation in 1..=book_life + 12 {
    expect_plain_generation(edit stable)
    if generation > book_life { called_off += called_off_in(stable) }
  }

  // The run got past the fresh start, and still took shortcuts there.
  expect stable.meeting.book.age == 12 and stable.meeting.pars.size == heat_count
  expect called_off > 0
}

// Puts random instructions in front of the code, until it has this size.
fn padded(code: [Instruction], size: Int, edit rng: Rng) -> Genome {
  var padding = List<Instruction>()
  while padding.size < size { padding.extend(breeding.founder(edit rng)) }
  padding[..size - code.size] + code
}

// Random code seldom gets far enough for a cutoff to matter, so these snails end as foragers. The
// second ending reads the other registers, which brings much of the random code to life.
test "the shortcuts change nothing when the genomes are full" {
  set_time_limit(120s)
  var stable = Stable.new(1, 24), rng = random.new(1), full = 0, called_off = 0
  meeting = copy stable.meeting
  ending = each("", "if a < b; pace = pace - 1; if c == d; turn = e + f")
  code = assemble("pace = energy / 10; turn = damp_right - damp_left; {ending}")
  for stall, edit snail in stable.snails {
    snail = Snail.raced(padded(code, breeding.max_genome_size - stall % 3, edit rng), meeting)
  }

  for _ in 0..12 {
    expect_plain_generation(edit stable)
    full += stable.snails.count(snail => snail.genome.size == breeding.max_genome_size)
    called_off += called_off_in(stable)
  }

  expect full >= 12 and called_off > 0
}
