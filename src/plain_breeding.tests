// A plain model of breeding, for the tests. It shares none of the stable's code for choosing
// champions and parents, so that one slip can't change both.
import random { Rng }
import ./breeding { Genome, Rules, usual_rules }
import ./course { Course }
import ./machine { heat_count }
import ./race { Meeting }
import ./stable { Population }
import ./track { Track }

// Breeds as README.md says, and races every snail to the end. Returns the last generation.
pub fn plainly_bred(
  seed: u64,
  population: Population,
  generations: Int,
  rules: Rules = usual_rules,
) -> List<Genome> {
  var rng = random.new(seed)
  meeting = Meeting { track: Track.new(List.filled_by(heat_count, _ => Course.random(edit rng))) }
  founders_seed = rng.next()
  var genomes = List.filled_by(population, stall => {
    var own_rng = random.stream(founders_seed, stall)
    breeding.founder(edit own_rng)
  })

  for generation in 0..generations {
    genomes = plain_generation(genomes, generation == 0, meeting, rules, rng.next())
  }

  genomes
}

pub fn plain_generation(
  genomes: [Genome],
  are_founders: Bool,
  meeting: Meeting,
  rules: Rules,
  brood_seed: u64,
) -> List<Genome> {
  times = genomes.map(genome => race.full_time(meeting, race.compile(genome)))
  List.filled_by(genomes.size, stall => {
    if stall == 0 {
      return genomes[plain_champion(genomes, are_founders, times, rules)]
    }

    var rng = random.stream(brood_seed, stall)
    mother = plain_winner(genomes, times, rules, edit rng)
    father = plain_winner(genomes, times, rules, edit rng)
    breeding.child(genomes[mother], genomes[father], rules.mutations, edit rng)
  })
}

fn plain_champion(genomes: [Genome], are_founders: Bool, times: [Int], rules: Rules) -> Int {
  if not are_founders and times.all(time => time >= times[0]) { return 0 }
  lowest(List.filled_by(times.size, stall => stall), genomes, rules, stall => times[stall])
}

fn plain_winner(genomes: [Genome], times: [Int], rules: Rules, edit rng: Rng) -> Int {
  entrants = List.filled_by(rules.tournament, _ => rng.below(times.size))
  lowest(entrants, genomes, rules, stall => times[stall] + rules.size_cost * genomes[stall].size)
}

// Finds all the stalls that tie for the lowest figure, and then settles the tie.
fn lowest(stalls: [Int], genomes: [Genome], rules: Rules, figure: fn(Int) -> Int) -> Int {
  best = stalls.map(stall => figure(stall)).min()
  tied = stalls.filter(stall => figure(stall) == best)
  if not rules.prefer_small { return tied[0] }
  tied.min_by(stall => genomes[stall].size) else panic("no stalls")
}
