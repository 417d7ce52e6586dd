// A population of snails, and how one generation leads to the next.
//
// A slow snail's exact time seldom matters, since it loses its tournaments either way. So its race
// is called off once it's sure to miss a cutoff, and only taken up again by a tournament that can't
// be decided without it.
part title, tournament, true_breeding, stable_proof

import parallel
import random { Rng }
import ./breeding { Genome, Rules, SizeCost, TournamentSize, max_tournament_size }
import ./course { Course }
import ./form_book { Finding }
import ./heats
import ./instruction { Instruction }
import ./machine { heat_count }
import ./race { Meeting, Paddock, Race }
import ./racing
import ./snail { Snail, Ticks, true_time }
import ./standing { Standing, leader }
import ./track { Track }

// These only affect how long breeding takes.
const batch_size = 6  // A core takes this many stalls at a time.
const wave_size = 128 * batch_size
const book_life = 128  // After this many waves, the form book starts again from the champion.
const cutoff_sample_size = 64
const cutoff_percentile = 60
const snails_before_pars = 1000

// There has to be room for the champion and a challenger.
pub type Population = Int where it >= 2, "needs at least 2 snails"

// The courses never change, so times from different generations can be compared.
pub type Stable {
  pub readonly meeting: Meeting,
  pub readonly snails: List<Snail>,
  // The generation before. Each core frees these as it overwrites them, and reuses the memory at
  // once.
  retired: List<Snail> = [],
  rng: Rng,
  snails_bred: Int = 0,
  // Whether the first stall holds the last generation's champion. No founder has a title to defend.
  has_defender: Bool = false,
} where snails.size >= 2
  claim @retired.size <= @snails.size and 0 <= @meeting.book.age <= book_life
  claim @snails_bred < snails_before_pars or not @meeting.pars.is_empty()

  // The pars, the replays and the recorded times are all true to the courses.
  claim @meeting.is_true() and every snail in @snails { snail.is_true_to(@meeting.track.courses) }

  // A race is only called off once it's slower than the last champion's, which was finished.
  claim every snail in @snails { snail.unfinished is none or snail.time > @snails[0].time }

// It isn't told the breeding rules, so a seed has the same courses and founders under any of them.
pub fn Stable.new(seed: u64, population: Population) -> Stable {
  claim result.snails.size == population and not result.has_defender
  claim never panics
  claim terminates

  var rng = random.new(seed)
  meeting = Meeting { track: Track.new(List.filled_by(heat_count, _ => Course.random(edit rng))) }
  brood_seed = rng.next()
  snails = parallel.filled_by(population, stall => {
    var own_rng = random.stream(brood_seed, stall)
    Snail.raced(breeding.founder(edit own_rng), meeting)
  })

  Stable { meeting, snails, rng }
}

// Replaces every snail but the champion with a child. Each stall has its own random numbers, so the
// result doesn't depend on which core breeds it.
pub fn Stable.breed(edit self, rules: Rules) {
  // The champion stays the champion unless it's beaten, on the same courses.
  spec defender = (old self).champion(rules)
  claim @champion(rules) == defender or @champion(rules).time < defender.time
  claim @meeting.track == old @meeting.track

  // No shortcut changes who's bred.
  spec parents = old @snails
  spec courses = old @meeting.track.courses
  claim @snails.size == parents.size and @snails[0] == defender and @has_defender
  claim every stall in 1..@snails.size {
    @snails[stall].genome == true_child(parents, courses, rules, next_seed(old @rng), stall)
  }

  // Nor does one use up random numbers, which would change the generations after this.
  claim @rng == after_one_draw(old @rng)

  // Once every genome has one instruction, none can grow.
  claim if is_stuck(parents) { is_stuck(@snails) }
  claim never panics
  claim terminates

  // The pars take as long as a few hundred races, so a short run is quicker without them.
  if @meeting.pars.is_empty() {
    @snails_bred += @snails.size
    if @snails_bred >= snails_before_pars { @meeting.pars = @meeting.track.pars() }
  }

  (brood_seed, cutoff) = (@rng.next(), @cutoff())
  var children = replace(edit @retired, [])
  children.grow_to(@snails.size, @snails[0])
  for wave in 0..(children.size - 1).ceil_div(wave_size) {
    invariant every stall in 1..min(1 + wave * wave_size, children.size) {
      is_child(children[stall], parents, courses, rules, brood_seed, stall, cutoff)
    }

    start = 1 + wave * wave_size
    end = min(start + wave_size, children.size)
    @breed_wave(start, edit children[start..end], rules, brood_seed, cutoff)
  }

  children[0] = @champion(rules)
  @retired = replace(edit @snails, children)
  @has_defender = true
}

// The form book is only written between waves, so their size limits how much waits to go into it.
fn Stable.breed_wave(
  edit self,
  first_stall: Size,
  edit stalls: [Snail],
  rules: Rules,
  brood_seed: u64,
  cutoff: Int,
) {
  spec courses = old @meeting.track.courses
  spec parents = old @snails
  proved require first_stall >= 1 and first_stall + stalls.size <= @snails.size
  claim @snails == old @snails and @retired == old @retired and @meeting.track == old @meeting.track
  claim @rng == old @rng
  claim every at, snail in stalls {
    is_child(snail, parents, courses, rules, brood_seed, first_stall + at, cutoff)
  }

  claim never panics
  claim terminates

  if @meeting.book.age % book_life == 0 { @meeting.open_book(copy @champion(rules).program) }
  var findings = List.filled(stalls.size.ceil_div(batch_size), List<Finding>())
  parallel.each_index(findings.size, batch => {
    invariant every at in 0..min(batch * batch_size, stalls.size) {
      is_child(stalls[at], parents, courses, rules, brood_seed, first_stall + at, cutoff)
    }

    invariant every found in findings { are_true(found, courses) }

    edit own_stalls = stalls.chunk_up_to(batch, batch_size)
    findings[batch] =
      @breed_batch(first_stall + batch * batch_size, edit own_stalls, rules, brood_seed, cutoff)
  })

  for found in take findings {
    invariant @meeting.book.is_true_to(courses) and 0 <= @meeting.book.age < book_life

    for finding in take found {
      invariant @meeting.book.is_true_to(courses) and 0 <= @meeting.book.age < book_life

      @meeting.book.add(finding)
    }
  }

  @meeting.book.end_wave()
}

fn Stable.breed_batch(
  self,
  first_stall: Size,
  edit stalls: [Snail],
  rules: Rules,
  brood_seed: u64,
  cutoff: Int,
) -> List<Finding> {
  spec courses = @meeting.track.courses
  proved require first_stall >= 1 and first_stall + stalls.size <= @snails.size
  claim every at, snail in stalls {
    is_child(snail, @snails, courses, rules, brood_seed, first_stall + at, cutoff)
  }

  claim are_true(result, courses)
  claim never panics
  claim terminates

  var paddock = Paddock {}
  for at in 0..stalls.size {
    var rng = random.stream(brood_seed, first_stall + at)
    mothers = draw(@snails.size, rules.tournament, edit rng)
    fathers = draw(@snails.size, rules.tournament, edit rng)
    mother = @winner(mothers[..rules.tournament], rules, edit paddock)
    father = @winner(fathers[..rules.tournament], rules, edit paddock)
    genome = breeding.child(
      @snails[mother.stall].genome,
      @snails[father.stall].genome,
      rules.mutations,
      edit rng,
    )
    prove genome == true_child(@snails, courses, rules, brood_seed, first_stall + at)
    stalls[at] =
      @snails[mother.stall].offspring(mother.time, genome, @meeting, cutoff, edit paddock)
  }

  take paddock.findings
}

// It's never below the champion's time, so a snail that's called off can't be the next champion.
fn Stable.cutoff(self) -> Int {
  claim every rules: Rules { result >= @champion(rules).time }
  claim never panics

  var times = @snails.first_items(cutoff_sample_size).map(snail => snail.time)
  times.sort()
  times[times.size * cutoff_percentile / 100]
}
