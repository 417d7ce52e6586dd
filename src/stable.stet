// A population of snails, and how one generation leads to the next.
import parallel
import random { Rng }
import ./breeding { Genome }
import ./course { Course }
import ./instruction { Instruction }
import ./junk
import ./machine { heat_count }
import ./race { Track }

// Each parent is the fastest of this many snails, drawn at random.
const tournament_size = 4

// There has to be room for the champion and a challenger.
pub type Population = Int where it >= 2, "needs at least 2 snails"

// The code is the genome without its junk, and the time is its total over all the heats.
pub type Snail {
  pub readonly genome: Genome,
  pub readonly code: List<Instruction>,
  pub readonly time: Int,
}

pub fn Snail.junk_size(self) -> Int { @genome.size - @code.size }

pub fn Snail.raced(take genome: Genome, track: Track) -> Snail {
  code = junk.strip(genome)
  time = track.time(race.compile(code))
  Snail { genome, code, time }
}

// Many children differ from their mother only in junk. They would make her moves, so they get her
// time without racing.
fn Snail.offspring(self, take genome: Genome, track: Track) -> Snail {
  code = junk.strip(genome)
  time = if code == @code { @time } else { track.time(race.compile(code)) }
  Snail { genome, code, time }
}

// The courses never change, so times from different generations can be compared.
pub type Stable { pub readonly track: Track, pub readonly snails: List<Snail>, rng: Rng }
  where snails.size >= 2

pub fn Stable.new(seed: u64, population: Population) -> Stable {
  var rng = random.new(seed)
  track = Track.new(List.filled_by(heat_count, _ => Course.random(edit rng)))
  brood_seed = rng.next()
  snails = parallel.filled_by(population, stall => {
    var own_rng = random.stream(brood_seed, stall)
    Snail.raced(breeding.founder(edit own_rng), track)
  })

  Stable { track, snails, rng }
}

// A tie goes to the earlier stall, and the last champion is in the first.
pub fn Stable.champion(self) -> read Snail {
  claim @snails.has(result) and every snail in @snails { result.time <= snail.time }
  claim result == @snails[0] or result.time < @snails[0].time

  @snails.min_by(snail => snail.time) else panic("a stable is never empty")
}

// Replaces every snail but the champion with a child. Each stall has its own random numbers, so the
// result doesn't depend on which core breeds it.
pub fn Stable.breed(edit self) {
  // The champion stays the champion unless it's beaten, on the same courses.
  claim @champion() == (old self).champion() or @champion().time < (old self).champion().time
  claim @track == old @track

  brood_seed = @rng.next()
  @snails = parallel.filled_by(@snails.size, stall => {
    if stall == 0 { return @champion() }
    var own_rng = random.stream(brood_seed, stall)
    mother = @snails[@pick_parent(edit own_rng)]
    father = @snails[@pick_parent(edit own_rng)]
    mother.offspring(breeding.child(mother.genome, father.genome, edit own_rng), @track)
  })
}

// Only the time counts. Size is neither rewarded nor punished.
fn Stable.pick_parent(self, edit rng: Rng) -> Size {
  var winner = rng.below(@snails.size)
  for _ in 1..tournament_size {
    rival = rng.below(@snails.size)
    if @snails[rival].time < @snails[winner].time { winner = rival }
  }

  winner
}
