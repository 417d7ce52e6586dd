// Makes genomes. Nothing here knows which code is junk, so junk is inherited like any other code.
import random { Rng }
import ./instruction { Instruction, Operation, Part, Register, Slot, register_count }

pub const max_genome_size = instruction.max_code_size
pub const max_tournament_size = 16

const max_founder_size = 16
const max_stretch_size = 6

pub type Genome = List<Instruction> where 1 <= it.size <= max_genome_size

pub type TournamentSize = Int where 1 <= it <= max_tournament_size
pub type MutationLimit = Int where 0 <= it <= 16
pub type SizeCost = Int where 0 <= it <= 500

// What an experiment can change.
pub data Rules {
  tournament: TournamentSize = 4,  // Each parent is the winner among this many snails.
  mutations: MutationLimit = 4,    // A child gets from none up to this many.
  size_cost: SizeCost = 0,         // A tournament adds this many ticks for each instruction.
  prefer_small: Bool = false,      // A tie goes to the snail with the fewest instructions.
}

pub Rules is Shown {
  fn text(self) -> Text {
    ties = if @prefer_small { ", prefer small" } else { "" }
    "tournament {@tournament}, mutations {@mutations}, size cost {@size_cost}{ties}"
  }
}

pub const usual_rules = Rules {}

pub fn founder(edit rng: Rng) -> Genome {
  claim never panics

  List.filled_by(rng.between(1, max_founder_size), _ => random_instruction(edit rng))
}

// A child is its mother's genome, with one stretch swapped for a stretch of its father's, and up to
// `max_mutations` mutations.
pub fn child(
  mother: Genome,
  father: Genome,
  max_mutations: MutationLimit,
  edit rng: Rng,
) -> Genome {
  // Nothing else of its mother's is lost or moved, whether it's working code or junk. The limits
  // in `is_crossover` are README.md's, written out so that they check the constant above.
  claim any crossed: Genome {
    is_crossover(crossed, mother, father)
      and crossed.size == result.size
      and differences(result, crossed, result.size) <= max_mutations
  }

  claim never panics

  var genome = crossover(mother, father, edit rng)
  spec swapped = genome
  for done in 0..rng.between(0, max_mutations) {
    invariant genome.size == swapped.size and differences(genome, swapped, genome.size) <= done

    spec before = genome
    at = rng.below(genome.size)
    genome[at] = mutated(genome[at], edit rng)
    proof one_change(genome, before, swapped, at, genome.size)
  }

  genome
}

// It's the mother, with a short stretch of hers swapped for a short stretch of the father's.
spec fn is_crossover(genome: [Instruction], mother: [Instruction], father: [Instruction]) -> Bool {
  any cut in 0..mother.size, removed in 1..=6, from in 0..father.size {
    is_swap(genome, mother, father, cut, removed, from)
  }
}

spec fn is_swap(
  genome: [Instruction],
  mother: [Instruction],
  father: [Instruction],
  cut: Int,
  removed: Int,
  from: Int,
) -> Bool {
  added = genome.size - (mother.size - removed)
  0 <= cut <= cut + removed <= mother.size
    and 0 <= from < from + added <= min(father.size, from + 6)
    and genome == mother[..cut] + father[from..from + added] + mother[cut + removed..]
}

// How many of the first `count` instructions differ.
spec fn differences(a: [Instruction], b: [Instruction], count: Int) -> Int {
  claim if a == b { result == 0 }

  if not (0 < count <= min(a.size, b.size)) { return 0 }
  differences(a, b, count - 1) + Int(a[count - 1] != b[count - 1])
}

proof fn one_change(
  after: [Instruction],
  before: [Instruction],
  original: [Instruction],
  at: Int,
  count: Int,
) {
  require 0 <= count <= after.size, after.size == before.size == original.size
  require every other in 0..after.size { other == at or after[other] == before[other] }
  decreases count
  claim differences(after, original, count)
    <= differences(before, original, count) + Int(at < count)

  if count > 0 { one_change(after, before, original, at, count - 1) }
}

// The two stretches are chosen alike, so a swap is as likely to shrink a genome as to grow it. Any
// lasting growth comes from selection.
fn crossover(mother: Genome, father: Genome, edit rng: Rng) -> Genome {
  claim is_crossover(result, mother, father)

  longest = min(max_stretch_size, min(mother.size, father.size))
  removed = rng.between(1, longest)
  added = min(rng.between(1, longest), max_genome_size - (mother.size - removed))
  cut = rng.between(0, mother.size - removed)
  from = rng.between(0, father.size - added)

  // As genomes grow, the heap keeps spare blocks of each size that they had. Rounding makes few
  // sizes.
  var genome = List<Instruction>()
  genome.reserve(1 << u64(mother.size - removed + added - 1).bit_width())
  genome.extend(mother[..cut])
  genome.extend(father[from..from + added])
  genome.extend(mother[cut + removed..])
  genome
}

// Redraws one part of the instruction, or all of it.
fn mutated(instruction: Instruction, edit rng: Rng) -> Instruction {
  fresh = random_instruction(edit rng)
  instruction.with_part_of(fresh, Part.all[rng.below(Part.all.size)])
}

fn random_instruction(edit rng: Rng) -> Instruction {
  Instruction.from_parts(
    Operation.all[rng.below(Operation.all.size)],
    Register(rng.below(register_count)),
    random_operand(edit rng),
    random_operand(edit rng),
  )
}

// The kind is drawn first, so that a register, a sense and a constant are equally likely.
inline fn random_operand(edit rng: Rng) -> Slot {
  // The 8 registers start at slot 0, the 8 senses at 8, and the 16 constants at 16. So apart from
  // the registers, a kind's count is its first slot, which is quicker than looking it up.
  first = register_count * rng.below(3)
  count = max(first, register_count)
  Slot(first + rng.below(count))
}
