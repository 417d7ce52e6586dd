import ./assembler { assemble }
import ./breeding { usual_rules }
import ./plain_breeding { plain_generation, plainly_bred }
import ./plain_race { plain_time }

const preferring_small = Rules { prefer_small: true }

fn bred(seed: u64, population: Population, generations: Int, rules: Rules = usual_rules) -> Stable {
  var stable = Stable.new(seed, population)
  for _ in 0..generations { stable.breed(rules) }
  stable
}

// It keeps to one pace, and the rest of it is junk. Up to 4, a higher pace is faster.
fn steady(pace: Int, size: Int) -> Genome {
  assemble("a = damp + 1;".repeat(size - 1) + "pace = {pace} + 0")
}

fn founded_by(genomes: [Genome]) -> Stable {
  var stable = Stable.new(1, genomes.size)
  meeting = copy stable.meeting
  for stall, genome in genomes { stable.snails[stall] = Snail.raced(genome, meeting) }
  stable
}

fn called_off_in(stable: Stable) -> Int {
  stable.snails.count(snail => snail.unfinished is not none)
}

// Breeds one generation, and compares it and its champion's time with the plain ones.
fn expect_plain_generation(edit stable: Stable, rules: Rules = usual_rules) {
  var rng = copy stable.rng
  track = copy stable.meeting.track
  genomes = stable.snails.map(snail => snail.genome)
  are_founders = not stable.has_defender
  stable.breed(rules)
  expect stable.has_defender
  expect stable.snails.map(snail => snail.genome)
    == plain_generation(genomes, are_founders, Meeting { track }, rules, rng.next())
  champion = stable.champion(rules)
  expect champion.unfinished is none
  if champion.genome != genomes[0] {
    expect champion.time == plain_time(track.courses, champion.genome)
  }
}

test "the same seed breeds the same snails, and another seed doesn't" {
  expect bred(7, 10, 4).snails == bred(7, 10, 4).snails
  expect bred(7, 10, 4).snails != bred(8, 10, 4).snails
}

test "evolved snails have the times that their whole genomes get in the plain race" {
  set_time_limit(120s)
  stable = each(bred(3, 24, 12), bred(3, 60, 25))
  expect stable.snails.any(snail => snail.junk_size() > 0 and snail.code.size > 0)
  for snail in stable.snails {
    time = plain_time(stable.meeting.track.courses, snail.genome)
    race = snail.unfinished else {
      expect snail.time == time
      continue
    }

    var resumed = copy race.value, paddock = Paddock {}
    resumed.run(stable.meeting, snail.program, Int.max_value(), edit paddock)
    expect stable.champion(usual_rules).time < snail.time <= time and resumed.progress.time == time
  }
}

test "the shortcuts breed the snails that racing each to the end would" {
  set_time_limit(120s)
  (seed, population, generations) = each((u64(1), 2, 30), (2, 5, 30), (3, 60, 25))
  stable = bred(seed, population, generations)
  expect stable.snails.map(snail => snail.genome) == plainly_bred(seed, population, generations)
  if population == 60 {
    expect stable.meeting.pars.size == heat_count
    expect stable.snails.any(snail => snail.unfinished is not none)
  }
}

test "selection makes the whole stable faster" {
  (first, later) = (bred(1, 40, 0), bred(1, 40, 10))
  expect later.champion(usual_rules).time < first.champion(usual_rules).time
  expect later.snails.count(snail => snail.time <= first.champion(usual_rules).time) >= 10
}

test "a stable that takes several waves breeds the same snails" {
  set_time_limit(120s)
  stable = bred(4, wave_size + 7, 1)
  expect stable.snails.map(snail => snail.genome) == plainly_bred(4, wave_size + 7, 1)
}

test "the shortcuts change nothing when the form book starts again" {
  set_time_limit(120s)
  var stable = Stable.new(6, 12), called_off = 0
  for generation in 1..=book_life + 12 {
    expect_plain_generation(edit stable)
    if generation > book_life { called_off += called_off_in(stable) }
  }

  // The run got past the fresh start, and still took shortcuts there.
  expect stable.meeting.book.age == 12 and stable.meeting.pars.size == heat_count
  expect called_off > 0
}

// Puts random instructions in front of the code, until it has this size.
fn padded(code: [Instruction], size: Int, edit rng: Rng) -> Genome {
  var padding = List<Instruction>()
  while padding.size < size { padding.extend(breeding.founder(edit rng)) }
  padding[..size - code.size] + code
}

// Random code seldom gets far enough for a cutoff to matter, so these snails end as foragers. The
// second ending reads the other registers, which brings much of the random code to life.
test "the shortcuts change nothing when the genomes are full" {
  set_time_limit(120s)
  var rng = random.new(1), full = 0, called_off = 0
  ending = each("", "if a < b; pace = pace - 1; if c == d; turn = e + f")
  code = assemble("pace = energy / 10; turn = damp_right - damp_left; {ending}")
  genomes =
    List.filled_by(24, stall => padded(code, breeding.max_genome_size - stall % 3, edit rng))
  var stable = founded_by(genomes)
  rules = each(usual_rules, Rules { tournament: 3, mutations: 16, size_cost: 1 })
  for _ in 0..12 {
    expect_plain_generation(edit stable, rules)
    full += stable.snails.count(snail => snail.genome.size == breeding.max_genome_size)
    called_off += called_off_in(stable)
  }

  expect full >= 12 and called_off > 0
}

test "any rules breed the snails that plain breeding does" (seed: u64, rules: Rules) {
  set_time_limit(120s)
  expect bred(seed, 5, 3, rules).snails.map(snail => snail.genome)
    == plainly_bred(seed, 5, 3, rules)
}

// Races are seldom called off until there are pars, and selection has lowered the cutoff.
fn seasoned(population: Population) -> Stable {
  var stable = Stable.new(3, population)
  stable.meeting.pars = stable.meeting.track.pars()
  for _ in 0..6 { stable.breed(usual_rules) }
  stable
}

test "the shortcuts change nothing under changed rules" {
  set_time_limit(120s)
  rules = each(
    Rules { tournament: 1 },
    Rules { tournament: 2, mutations: 0, size_cost: 40 },
    Rules { size_cost: 3 },
    Rules { tournament: 16, mutations: 16, size_cost: 500 },
    Rules { prefer_small: true },
    Rules { tournament: 2, mutations: 1, size_cost: 1, prefer_small: true },
  )
  var stable = seasoned(40), called_off = 0
  for _ in 0..10 {
    expect_plain_generation(edit stable, rules)
    called_off += called_off_in(stable)
  }

  expect called_off > 0
}
