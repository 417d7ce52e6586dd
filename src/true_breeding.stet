// What the stable's claims mean, in plain definitions that are never built. They take no shortcuts
// and settle ties for themselves, so that a slip in `leader` can't change them too.
part of stable

pub spec fn is_stuck(snails: [Snail]) -> Bool {
  every snail in snails { snail.genome.size == 1 }
}

// No snail's whole genome is faster than this stall's. Of those that are as fast, it's the first,
// or by size the first of the smallest.
pub spec fn is_fastest(stall: Int, snails: [Snail], courses: [Course], by_size: Bool) -> Bool {
  0 <= stall < snails.size and every other in 0..snails.size {
    (own, rival) = (snails[stall].genome, snails[other].genome)
    lead = true_time(rival, courses) - true_time(own, courses)
    wins_tie = if by_size and own.size != rival.size {
      own.size < rival.size
    } else {
      stall <= other
    }

    lead > 0 or (lead == 0 and wins_tie)
  }
}

// The true time, plus the cost of each instruction, junk included.
spec fn true_score(genome: Genome, courses: [Course], size_cost: Int) -> Int {
  true_time(genome, courses) + size_cost * genome.size
}

// Scores are compared first. Size only counts if they're equal, and the rules prefer small.
spec fn true_rank(genome: Genome, courses: [Course], rules: Rules) -> (Int, Int) {
  (true_score(genome, courses, rules.size_cost), if rules.prefer_small { genome.size } else { 0 })
}

// The stall that wins if all race to the end, with their whole genomes. Of equal ranks, the first
// that was drawn wins.
spec fn true_winner(stalls: [Size], snails: [Snail], courses: [Course], rules: Rules) -> Size {
  require stalls.size > 0, every stall in stalls { stall < snails.size }
  claim result < snails.size

  ranks = stalls.map(stall => true_rank(snails[stall].genome, courses, rules))
  stalls[first_lowest(ranks)]
}

spec fn first_lowest(ranks: [(Int, Int)]) -> Int {
  require ranks.size > 0
  claim is_first_lowest(result, ranks)

  var best = 0
  for at in 1..ranks.size {
    invariant is_first_lowest(best, ranks[..at])

    if ranks[at] < ranks[best] { best = at }
  }

  best
}

// The genome that a stall gets by README.md's rules, if every snail races to the end.
spec fn true_child(
  parents: [Snail],
  courses: [Course],
  rules: Rules,
  brood_seed: u64,
  stall: Int,
) -> [Instruction] {
  opaque

  if not (1 <= stall < parents.size <= 1 << 48) { return [] }
  var rng = random.stream(brood_seed, stall)
  mothers = draw(parents.size, rules.tournament, edit rng)
  fathers = draw(parents.size, rules.tournament, edit rng)
  mother = parents[true_winner(mothers[..rules.tournament], parents, courses, rules)]
  father = parents[true_winner(fathers[..rules.tournament], parents, courses, rules)]
  genome = breeding.child(mother.genome, father.genome, rules.mutations, edit rng)
  genome
}

spec fn next_seed(rng: Rng) -> u64 {
  var next = rng
  seed = next.next()
  seed
}

spec fn after_one_draw(rng: Rng) -> Rng {
  var next = rng
  _ = next.next()
  next
}
