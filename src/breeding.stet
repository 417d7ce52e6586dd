// Makes genomes. Nothing here knows which code is junk, so junk is inherited like any other code.
import random { Rng }
import ./instruction {
  Instruction, Operation, Register, Slot, first_constant, first_sense, register_count, sense_count,
  slot_count,
}

pub const max_genome_size = instruction.max_code_size

const max_founder_size = 16
const max_stretch_size = 6
const max_mutations = 4

pub type Genome = List<Instruction> where 1 <= it.size <= max_genome_size

pub fn founder(edit rng: Rng) -> Genome {
  claim never panics

  List.filled_by(rng.between(1, max_founder_size), _ => random_instruction(edit rng))
}

// A child is its mother's genome, with one stretch swapped for a stretch of its father's, and up to
// four mutations.
pub fn child(mother: Genome, father: Genome, edit rng: Rng) -> Genome {
  claim never panics

  var genome = crossover(mother, father, edit rng)
  for _ in 0..rng.between(0, max_mutations) {
    at = rng.below(genome.size)
    genome[at] = mutated(genome[at], edit rng)
  }

  genome
}

// The two stretches are chosen alike, so a swap is as likely to shrink a genome as to grow it. Any
// lasting growth comes from selection.
fn crossover(mother: Genome, father: Genome, edit rng: Rng) -> Genome {
  longest = min(max_stretch_size, min(mother.size, father.size))
  removed = rng.between(1, longest)
  added = min(rng.between(1, longest), max_genome_size - (mother.size - removed))
  cut = rng.between(0, mother.size - removed)
  from = rng.between(0, father.size - added)

  var genome = List<Instruction>()
  genome.reserve(mother.size - removed + added)
  genome.extend(mother[..cut])
  genome.extend(father[from..from + added])
  genome.extend(mother[cut + removed..])
  genome
}

// Redraws one part of the instruction, or all of it.
fn mutated(instruction: Instruction, edit rng: Rng) -> Instruction {
  fresh = random_instruction(edit rng)
  match rng.below(5) {
    0 => Instruction { ..instruction, operation: fresh.operation }
    1 => Instruction { ..instruction, target: fresh.target }
    2 => Instruction { ..instruction, left: fresh.left }
    3 => Instruction { ..instruction, right: fresh.right }
    else => fresh
  }
}

fn random_instruction(edit rng: Rng) -> Instruction {
  Instruction {
    operation: Operation.all[rng.below(Operation.all.size)],
    target: Register(rng.below(register_count)),
    left: random_operand(edit rng),
    right: random_operand(edit rng),
  }
}

// A register, a sense and a constant are equally likely.
fn random_operand(edit rng: Rng) -> Slot {
  match rng.below(3) {
    0 => Slot(rng.below(register_count))
    1 => Slot(first_sense + rng.below(sense_count))
    else => Slot(rng.between(first_constant, slot_count - 1))
  }
}
