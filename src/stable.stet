// A population of snails, and how one generation leads to the next.
//
// A slow snail's exact time seldom matters, since it loses its tournaments either way. So its race
// is called off once it's sure to miss a cutoff, and only taken up again by a tournament that can't
// be decided without it.
import parallel
import random { Rng }
import ./breeding { Genome }
import ./course { Course }
import ./form_book { Finding }
import ./instruction { Instruction }
import ./junk
import ./machine { heat_count }
import ./program { Program }
import ./race { Meeting, Paddock, Race }
import ./track { Track }

// Each parent is the fastest of this many snails, drawn at random.
const tournament_size = 4

// The rest of these only affect how long breeding takes.
const batch_size = 6  // A core takes this many stalls at a time.
const wave_size = 128 * batch_size
const book_life = 128  // After this many waves, the form book starts again from the champion.
const cutoff_sample_size = 64
const cutoff_percentile = 60
const snails_before_pars = 1000

// There has to be room for the champion and a challenger.
pub type Population = Int where it >= 2, "needs at least 2 snails"

// The code is the genome without its junk, and the time is its total over all the heats. If its
// race was called off, the time is the least that it could have come to.
pub type Snail {
  pub readonly genome: Genome,
  pub readonly code: List<Instruction>,
  pub readonly program: Program,
  pub readonly time: Int,
  unfinished: Box<Race>?,
}

pub fn Snail.junk_size(self) -> Int { @genome.size - @code.size }

pub fn Snail.raced(take genome: Genome, meeting: Meeting) -> Snail {
  code = junk.strip(genome)
  program = race.compile(code)
  time = race.full_time(meeting, program)
  Snail { genome, code, program, time, unfinished: none }
}

// A tournament's winner, with its exact time.
data Parent { stall: Size, time: Int }

// The courses never change, so times from different generations can be compared.
pub type Stable {
  pub readonly meeting: Meeting,
  pub readonly snails: List<Snail>,
  // The generation before. Each core frees these as it overwrites them, and reuses the memory at
  // once.
  retired: List<Snail> = [],
  rng: Rng,
  snails_bred: Int = 0,
} where snails.size >= 2

pub fn Stable.new(seed: u64, population: Population) -> Stable {
  var rng = random.new(seed)
  meeting = Meeting { track: Track.new(List.filled_by(heat_count, _ => Course.random(edit rng))) }
  brood_seed = rng.next()
  snails = parallel.filled_by(population, stall => {
    var own_rng = random.stream(brood_seed, stall)
    Snail.raced(breeding.founder(edit own_rng), meeting)
  })

  Stable { meeting, snails, rng }
}

// A tie goes to the earlier stall, and the last champion is in the first.
pub fn Stable.champion(self) -> read Snail {
  claim @snails.has(result) and every snail in @snails { result.time <= snail.time }
  claim result == @snails[0] or result.time < @snails[0].time

  @snails.min_by(snail => snail.time) else panic("a stable is never empty")
}

// Replaces every snail but the champion with a child. Each stall has its own random numbers, so the
// result doesn't depend on which core breeds it.
pub fn Stable.breed(edit self) {
  // The champion stays the champion unless it's beaten, on the same courses.
  claim @champion() == (old self).champion() or @champion().time < (old self).champion().time
  claim @meeting.track == old @meeting.track

  // The pars take as long as a few hundred races, so a short run is quicker without them.
  if @meeting.pars.is_empty() {
    @snails_bred += @snails.size
    if @snails_bred >= snails_before_pars { @meeting.pars = @meeting.track.pars() }
  }

  (brood_seed, cutoff) = (@rng.next(), @cutoff())
  var children = replace(edit @retired, [])
  children.grow_to(@snails.size, @snails[0])
  for start in 1..children.size by wave_size {
    end = min(start + wave_size, children.size)
    @breed_wave(start, edit children[start..end], brood_seed, cutoff)
  }

  children[0] = @champion()
  @retired = replace(edit @snails, children)
}

// The form book is only written between waves, so their size limits how much waits to go into it.
fn Stable.breed_wave(
  edit self,
  first_stall: Size,
  edit stalls: [Snail],
  brood_seed: u64,
  cutoff: Int,
) {
  claim @snails == old @snails and @meeting.track == old @meeting.track

  if @meeting.book.age % book_life == 0 { @meeting.open_book(copy @champion().program) }
  var findings = List.filled(stalls.size.ceil_div(batch_size), List<Finding>())
  parallel.each_index(findings.size, batch => {
    edit own_stalls = stalls.chunk_up_to(batch, batch_size)
    findings[batch] =
      @breed_batch(first_stall + batch * batch_size, edit own_stalls, brood_seed, cutoff)
  })

  for found in take findings {
    for finding in take found { @meeting.book.add(finding) }
  }

  @meeting.book.end_wave()
}

fn Stable.breed_batch(
  self,
  first_stall: Size,
  edit stalls: [Snail],
  brood_seed: u64,
  cutoff: Int,
) -> List<Finding> {
  var paddock = Paddock {}
  for at in 0..stalls.size {
    var rng = random.stream(brood_seed, first_stall + at)
    mother = @pick_parent(edit rng, edit paddock)
    father = @pick_parent(edit rng, edit paddock)
    genome = breeding.child(@snails[mother.stall].genome, @snails[father.stall].genome, edit rng)
    stalls[at] = @offspring(mother, genome, cutoff, edit paddock)
  }

  take paddock.findings
}

// It's never below the champion's time, so a snail that's called off can't be the next champion.
fn Stable.cutoff(self) -> Int {
  var times = @snails.first_items(cutoff_sample_size).map(snail => snail.time)
  times.sort()
  times[times.size * cutoff_percentile / 100]
}

// Many children differ from their mother only in junk, or in code that compiles to nothing. They
// would make her moves, so they get her time without racing.
fn Stable.offspring(
  self,
  parent: Parent,
  take genome: Genome,
  cutoff: Int,
  edit paddock: Paddock,
) -> Snail {
  mother = @snails[parent.stall]
  code = junk.strip(genome)
  program = if code == mother.code { copy mother.program } else { race.compile(code) }
  if program == mother.program {
    return Snail { genome, code, program, time: parent.time, unfinished: none }
  }

  var race = Race.new()
  race.run(@meeting, program, cutoff, edit paddock)
  time = Int(race.progress.time)
  Snail {
    genome,
    code,
    program,
    time,
    unfinished: if race.progress.is_over { none } else { Box.of(race) },
  }
}

// Only the time counts. Size is neither rewarded nor punished.
fn Stable.pick_parent(self, edit rng: Rng, edit paddock: Paddock) -> Parent {
  var stalls: [Size; tournament_size] = [0; tournament_size], times = [0; tournament_size]
  for at in 0..tournament_size {
    stalls[at] = rng.below(@snails.size)
    times[at] = @snails[stalls[at]].time
  }

  leader = first_lowest(times)
  if @snails[stalls[leader]].unfinished is none {
    return Parent { stall: stalls[leader], time: times[leader] }
  }

  @race_off(stalls, times, edit paddock)
}

// The winner has to finish, and the others only have to fall behind it. So the first to go on is
// the one that lasted longest before it was called off.
fn Stable.race_off(
  self,
  stalls: [Size; tournament_size],
  take times: [Int; tournament_size],
  edit paddock: Paddock,
) -> Parent {
  var best = Int.max_value(), waiting = List<(Int, Race)>()
  for at, stall in stalls {
    if @snails[stall].unfinished is some(race) {
      waiting.push((at, race.value))
    } else {
      best = min(best, times[at])
    }
  }

  waiting.sort_by(((_, race)) => (-race.progress.clock, race.progress.time))
  for (at, paused) in take waiting {
    var race = copy paused
    race.run(@meeting, @snails[stalls[at]].program, best, edit paddock)
    times[at] = race.progress.time
    best = min(best, times[at])
  }

  winner = first_lowest(times)
  Parent { stall: stalls[winner], time: times[winner] }
}

inline fn first_lowest(times: [Int; tournament_size]) -> Size {
  var lowest = times[0], place = 0
  for at in 1..tournament_size {
    place = if times[at] < lowest { at } else { place }
    lowest = min(lowest, times[at])
  }

  place
}
