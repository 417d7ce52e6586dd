// A population of snails, and how one generation leads to the next.
//
// A slow snail's exact time seldom matters, since it loses its tournaments either way. So its race
// is called off once it's sure to miss a cutoff, and only taken up again by a tournament that can't
// be decided without it.
part stable_proof

import parallel
import random { Rng }
import ./breeding { Genome, Rules, SizeCost, TournamentSize, max_tournament_size }
import ./course { Course }
import ./form_book { Finding }
import ./heats
import ./instruction { Instruction }
import ./machine { heat_count }
import ./race { Meeting, Paddock, Race }
import ./racing
import ./snail { Snail, Ticks, true_time }
import ./standing { Standing, leader }
import ./track { Track }

// These only affect how long breeding takes.
const batch_size = 6  // A core takes this many stalls at a time.
const wave_size = 128 * batch_size
const book_life = 128  // After this many waves, the form book starts again from the champion.
const cutoff_sample_size = 64
const cutoff_percentile = 60
const snails_before_pars = 1000

// There has to be room for the champion and a challenger.
pub type Population = Int where it >= 2, "needs at least 2 snails"

pub spec fn is_stuck(snails: [Snail]) -> Bool {
  every snail in snails { snail.genome.size == 1 }
}

// A tournament's winner, with its exact time, which leaves out its handicap.
data Parent { stall: Size, time: Ticks }

// The courses never change, so times from different generations can be compared.
pub type Stable {
  pub readonly meeting: Meeting,
  pub readonly snails: List<Snail>,
  // The generation before. Each core frees these as it overwrites them, and reuses the memory at
  // once.
  retired: List<Snail> = [],
  rng: Rng,
  snails_bred: Int = 0,
  // Whether the first stall holds the last generation's champion. No founder has a title to defend.
  has_defender: Bool = false,
} where snails.size >= 2
  claim @retired.size <= @snails.size and 0 <= @meeting.book.age <= book_life
  claim @snails_bred < snails_before_pars or not @meeting.pars.is_empty()

  // The pars, the replays and the recorded times are all true to the courses.
  claim @meeting.is_true() and every snail in @snails { snail.is_true_to(@meeting.track.courses) }

  // A race is only called off once it's slower than the last champion's, which was finished.
  claim every snail in @snails { snail.unfinished is none or snail.time > @snails[0].time }

// It isn't told the breeding rules, so a seed has the same courses and founders under any of them.
pub fn Stable.new(seed: u64, population: Population) -> Stable {
  claim result.snails.size == population and not result.has_defender
  claim never panics
  claim terminates

  var rng = random.new(seed)
  meeting = Meeting { track: Track.new(List.filled_by(heat_count, _ => Course.random(edit rng))) }
  brood_seed = rng.next()
  snails = parallel.filled_by(population, stall => {
    var own_rng = random.stream(brood_seed, stall)
    Snail.raced(breeding.founder(edit own_rng), meeting)
  })

  Stable { meeting, snails, rng }
}

// No snail's whole genome is faster than this stall's. Of those that are as fast, it's the first,
// or by size the first of the smallest.
pub spec fn is_fastest(stall: Int, snails: [Snail], courses: [Course], by_size: Bool) -> Bool {
  0 <= stall < snails.size and every other in 0..snails.size {
    (own, rival) = (snails[stall].genome, snails[other].genome)
    lead = true_time(rival, courses) - true_time(own, courses)
    wins_tie = if by_size and own.size != rival.size {
      own.size < rival.size
    } else {
      stall <= other
    }

    lead > 0 or (lead == 0 and wins_tie)
  }
}

// The last champion, in the first stall, wins any tie that it's in. Another tie goes to the
// smallest snail if the rules prefer small, and then to the earlier stall.
pub fn Stable.champion(self, rules: Rules) -> read Snail {
  claim @snails.has(result) and every snail in @snails { result.time <= snail.time }
  claim if @has_defender or not rules.prefer_small {
    result == @snails[0] or result.time < @snails[0].time
  }

  // Its race was finished, its time is exact, and it would win if every snail raced to the end.
  spec courses = @meeting.track.courses
  claim result.unfinished is none and result.time == true_time(result.genome, courses)
  claim any stall in 0..@snails.size {
    is_defended = @has_defender and stall == 0
    result == @snails[stall]
      and is_fastest(stall, @snails, courses, rules.prefer_small and not is_defended)
  }

  // However a tie is settled, the title never goes to a slower snail.
  claim every snail in @snails { result.time <= true_time(snail.genome, courses) }
  claim never panics

  best = leader(@snails, rules.prefer_small, snail => snail.standing(size_cost: 0))
  is_unbeaten = @has_defender and @snails[best].time == @snails[0].time
  @snails[if is_unbeaten { 0 } else { best }]
}

// The genome that a stall gets by README.md's rules, if every snail races to the end.
spec fn true_child(
  parents: [Snail],
  courses: [Course],
  rules: Rules,
  brood_seed: u64,
  stall: Int,
) -> [Instruction] {
  opaque

  if not (1 <= stall < parents.size <= 1 << 48) { return [] }
  var rng = random.stream(brood_seed, stall)
  mothers = draw(parents.size, rules.tournament, edit rng)
  fathers = draw(parents.size, rules.tournament, edit rng)
  mother = parents[true_winner(mothers[..rules.tournament], parents, courses, rules)]
  father = parents[true_winner(fathers[..rules.tournament], parents, courses, rules)]
  genome = breeding.child(mother.genome, father.genome, rules.mutations, edit rng)
  genome
}

spec fn next_seed(rng: Rng) -> u64 {
  var next = rng
  seed = next.next()
  seed
}

spec fn after_one_draw(rng: Rng) -> Rng {
  var next = rng
  _ = next.next()
  next
}

// Replaces every snail but the champion with a child. Each stall has its own random numbers, so the
// result doesn't depend on which core breeds it.
pub fn Stable.breed(edit self, rules: Rules) {
  // The champion stays the champion unless it's beaten, on the same courses.
  spec defender = (old self).champion(rules)
  claim @champion(rules) == defender or @champion(rules).time < defender.time
  claim @meeting.track == old @meeting.track

  // No shortcut changes who's bred.
  spec parents = old @snails
  spec courses = old @meeting.track.courses
  claim @snails.size == parents.size and @snails[0] == defender and @has_defender
  claim every stall in 1..@snails.size {
    @snails[stall].genome == true_child(parents, courses, rules, next_seed(old @rng), stall)
  }

  // Nor does one use up random numbers, which would change the generations after this.
  claim @rng == after_one_draw(old @rng)

  // Once every genome has one instruction, none can grow.
  claim if is_stuck(parents) { is_stuck(@snails) }
  claim never panics
  claim terminates

  // The pars take as long as a few hundred races, so a short run is quicker without them.
  if @meeting.pars.is_empty() {
    @snails_bred += @snails.size
    if @snails_bred >= snails_before_pars { @meeting.pars = @meeting.track.pars() }
  }

  (brood_seed, cutoff) = (@rng.next(), @cutoff())
  var children = replace(edit @retired, [])
  children.grow_to(@snails.size, @snails[0])
  for wave in 0..(children.size - 1).ceil_div(wave_size) {
    invariant children.size == @snails.size and @retired.is_empty()
    invariant every stall in 1..min(1 + wave * wave_size, children.size) {
      is_child(children[stall], parents, courses, rules, brood_seed, stall, cutoff)
    }

    start = 1 + wave * wave_size
    end = min(start + wave_size, children.size)
    @breed_wave(start, edit children[start..end], rules, brood_seed, cutoff)
  }

  children[0] = @champion(rules)
  @retired = replace(edit @snails, children)
  @has_defender = true
}

// The form book is only written between waves, so their size limits how much waits to go into it.
fn Stable.breed_wave(
  edit self,
  first_stall: Size,
  edit stalls: [Snail],
  rules: Rules,
  brood_seed: u64,
  cutoff: Int,
) {
  spec courses = old @meeting.track.courses
  spec parents = old @snails
  proved require first_stall >= 1 and first_stall + stalls.size <= @snails.size
  claim @snails == old @snails and @retired == old @retired and @meeting.track == old @meeting.track
  claim @rng == old @rng
  claim every at, snail in stalls {
    is_child(snail, parents, courses, rules, brood_seed, first_stall + at, cutoff)
  }

  claim never panics
  claim terminates

  if @meeting.book.age % book_life == 0 { @meeting.open_book(copy @champion(rules).program) }
  var findings = List.filled(stalls.size.ceil_div(batch_size), List<Finding>())
  parallel.each_index(findings.size, batch => {
    invariant every at in 0..min(batch * batch_size, stalls.size) {
      is_child(stalls[at], parents, courses, rules, brood_seed, first_stall + at, cutoff)
    }

    invariant every found in findings { are_true(found, courses) }

    edit own_stalls = stalls.chunk_up_to(batch, batch_size)
    findings[batch] =
      @breed_batch(first_stall + batch * batch_size, edit own_stalls, rules, brood_seed, cutoff)
  })

  for found in take findings {
    invariant @meeting.book.is_true_to(courses) and 0 <= @meeting.book.age < book_life

    for finding in take found {
      invariant @meeting.book.is_true_to(courses) and 0 <= @meeting.book.age < book_life

      @meeting.book.add(finding)
    }
  }

  @meeting.book.end_wave()
}

fn Stable.breed_batch(
  self,
  first_stall: Size,
  edit stalls: [Snail],
  rules: Rules,
  brood_seed: u64,
  cutoff: Int,
) -> List<Finding> {
  spec courses = @meeting.track.courses
  proved require first_stall >= 1 and first_stall + stalls.size <= @snails.size
  claim every at, snail in stalls {
    is_child(snail, @snails, courses, rules, brood_seed, first_stall + at, cutoff)
  }

  claim are_true(result, courses)
  claim never panics
  claim terminates

  var paddock = Paddock {}
  for at in 0..stalls.size {
    var rng = random.stream(brood_seed, first_stall + at)
    mothers = draw(@snails.size, rules.tournament, edit rng)
    fathers = draw(@snails.size, rules.tournament, edit rng)
    mother = @winner(mothers[..rules.tournament], rules, edit paddock)
    father = @winner(fathers[..rules.tournament], rules, edit paddock)
    genome = breeding.child(
      @snails[mother.stall].genome,
      @snails[father.stall].genome,
      rules.mutations,
      edit rng,
    )
    prove genome == true_child(@snails, courses, rules, brood_seed, first_stall + at)
    stalls[at] =
      @snails[mother.stall].offspring(mother.time, genome, @meeting, cutoff, edit paddock)
  }

  take paddock.findings
}

// It's never below the champion's time, so a snail that's called off can't be the next champion.
fn Stable.cutoff(self) -> Int {
  claim every rules: Rules { result >= @champion(rules).time }
  claim never panics

  var times = @snails.first_items(cutoff_sample_size).map(snail => snail.time)
  times.sort()
  times[times.size * cutoff_percentile / 100]
}

// The stalls that are in a tournament are the first `count` of these. An array saves allocating.
inline fn draw(
  population: Size,
  count: TournamentSize,
  edit rng: Rng,
) -> [Size; max_tournament_size] {
  require population > 0
  claim every stall in result { stall < population }

  var stalls: [Size; max_tournament_size] = [0; max_tournament_size]
  for at in 0..count { stalls[at] = rng.below(population) }
  stalls
}

// The true time, plus the cost of each instruction, junk included.
spec fn true_score(genome: Genome, courses: [Course], size_cost: Int) -> Int {
  true_time(genome, courses) + size_cost * genome.size
}

// Scores are compared first. Size only counts if they're equal, and the rules prefer small.
spec fn true_rank(genome: Genome, courses: [Course], rules: Rules) -> (Int, Int) {
  (true_score(genome, courses, rules.size_cost), if rules.prefer_small { genome.size } else { 0 })
}

// The stall that wins if all race to the end, with their whole genomes. Of equal ranks, the first
// that was drawn wins.
spec fn true_winner(stalls: [Size], snails: [Snail], courses: [Course], rules: Rules) -> Size {
  require stalls.size > 0, every stall in stalls { stall < snails.size }
  claim result < snails.size

  ranks = stalls.map(stall => true_rank(snails[stall].genome, courses, rules))
  stalls[first_lowest(ranks)]
}

spec fn first_lowest(ranks: [(Int, Int)]) -> Int {
  require ranks.size > 0
  claim is_first_lowest(result, ranks)

  var best = 0
  for at in 1..ranks.size {
    invariant is_first_lowest(best, ranks[..at])

    if ranks[at] < ranks[best] { best = at }
  }

  best
}

// The lowest score wins. By the usual rules, size is neither rewarded nor punished.
fn Stable.winner(self, stalls: [Size], rules: Rules, edit paddock: Paddock) -> Parent {
  spec courses = @meeting.track.courses
  proved require paddock.is_true_to(courses) and @has_entrants(stalls)
  claim result.stall == true_winner(stalls, @snails, courses, rules) and @has_parent(result)
  claim paddock.is_true_to(courses)

  // However a tie is settled, a tournament never goes to a higher score.
  claim stalls.has(result.stall) and every stall in stalls {
    @true_score_of(result.stall, rules.size_cost) <= @true_score_of(stall, rules.size_cost)
  }

  claim never panics
  claim terminates

  best = leader(stalls, rules.prefer_small, stall => @snails[stall].standing(rules.size_cost))
  snail = @snails[stalls[best]]
  if snail.unfinished is none {
    // The leader's score is exact, and racing on could only raise the others'.
    spec standings = stalls.map(stall => @snails[stall].standing(rules.size_cost))
    proof leader_wins(self, stalls, rules, standings, best)
    return Parent { stall: stalls[best], time: snail.time }
  }

  @race_off(stalls, rules, edit paddock)
}

// The winner has to finish, and the others only have to fall behind its score. So the first to go
// on is the one that lasted longest before it was called off.
fn Stable.race_off(self, stalls: [Size], rules: Rules, edit paddock: Paddock) -> Parent {
  spec courses = @meeting.track.courses
  proved require paddock.is_true_to(courses) and @has_entrants(stalls)
  claim result.stall == true_winner(stalls, @snails, courses, rules) and @has_parent(result)
  claim paddock.is_true_to(courses)
  claim never panics
  claim terminates

  size_cost = rules.size_cost
  spec true_scores = @true_scores(stalls, size_cost)
  var standings = stalls.map(stall => @snails[stall].standing(size_cost))
  var best = Int.max_value(), waiting = List<(Int, Race)>()
  for at, stall in stalls {
    invariant every done in 0..at {
      standings[done].score == true_scores[done] or is_waiting(done, waiting, 0)
    }

    if @snails[stall].unfinished is some(race) {
      waiting.push((at, race.value))
    } else {
      best = min(best, standings[at].score)
    }
  }

  waiting.sort_by(((_, race)) => (-Int(race.progress.clock), race.progress.time))
  spec queue = waiting
  prove every entry in queue { @is_paused(stalls, entry) }
  for turn, (at, paused) in take waiting {
    invariant paddock.is_true_to(courses) and is_best(best, standings, true_scores)
    invariant every entrant in 0..stalls.size {
      standings[entrant].score <= true_scores[entrant]
        and (standings[entrant].score == true_scores[entrant]
          or standings[entrant].score > best
          or is_waiting(entrant, queue, turn))
    }

    snail = @snails[stalls[at]]
    proof heats.same_time(courses, snail.program, snail.genome)
    var race = copy paused
    race.run(@meeting, snail.program, best - snail.handicap(size_cost), edit paddock)
    standings[at].score = race.progress.time + snail.handicap(size_cost)
    best = min(best, standings[at].score)
  }

  winner = leader(standings, rules.prefer_small, standing => standing)
  proof leader_wins(self, stalls, rules, standings, winner)
  stall = stalls[winner]
  proof racing.time_bounds(courses, :whole(@snails[stall].genome))
  Parent { stall, time: standings[winner].score - @snails[stall].handicap(size_cost) }
}
