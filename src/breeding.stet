// Makes genomes. Nothing here knows which code is junk, so junk is inherited like any other code.
import random { Rng }
import ./instruction { Instruction, Operation, Part, Register, Slot, register_count }

pub const max_genome_size = instruction.max_code_size

const max_founder_size = 16
const max_stretch_size = 6
const max_mutations = 4

pub type Genome = List<Instruction> where 1 <= it.size <= max_genome_size

pub fn founder(edit rng: Rng) -> Genome {
  claim never panics

  List.filled_by(rng.between(1, max_founder_size), _ => random_instruction(edit rng))
}

// A child is its mother's genome, with one stretch swapped for a stretch of its father's, and up to
// four mutations.
pub fn child(mother: Genome, father: Genome, edit rng: Rng) -> Genome {
  claim never panics

  var genome = crossover(mother, father, edit rng)
  for _ in 0..rng.between(0, max_mutations) {
    at = rng.below(genome.size)
    genome[at] = mutated(genome[at], edit rng)
  }

  genome
}

// The two stretches are chosen alike, so a swap is as likely to shrink a genome as to grow it. Any
// lasting growth comes from selection.
fn crossover(mother: Genome, father: Genome, edit rng: Rng) -> Genome {
  longest = min(max_stretch_size, min(mother.size, father.size))
  removed = rng.between(1, longest)
  added = min(rng.between(1, longest), max_genome_size - (mother.size - removed))
  cut = rng.between(0, mother.size - removed)
  from = rng.between(0, father.size - added)

  // As genomes grow, the heap keeps spare blocks of each size that they had. Rounding makes few
  // sizes.
  var genome = List<Instruction>()
  genome.reserve(1 << u64(mother.size - removed + added - 1).bit_width())
  genome.extend(mother[..cut])
  genome.extend(father[from..from + added])
  genome.extend(mother[cut + removed..])
  genome
}

// Redraws one part of the instruction, or all of it.
fn mutated(instruction: Instruction, edit rng: Rng) -> Instruction {
  fresh = random_instruction(edit rng)
  instruction.with_part_of(fresh, Part.all[rng.below(Part.all.size)])
}

fn random_instruction(edit rng: Rng) -> Instruction {
  Instruction.from_parts(
    Operation.all[rng.below(Operation.all.size)],
    Register(rng.below(register_count)),
    random_operand(edit rng),
    random_operand(edit rng),
  )
}

// A register, a sense and a constant are equally likely. Their slots start at 0, 8 and 16.
inline fn random_operand(edit rng: Rng) -> Slot {
  first = 8 * rng.below(3)
  Slot(first + rng.below(max(first, 8)))
}
