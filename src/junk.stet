// Finds the instructions that could affect a snail's moves. The rest are junk.
import ./instruction { Instruction, Slot, pace_register, turn_register }

// A set of slots, with one bit for each.
type Slots = u32

const outputs: Slots = just(pace_register) | just(turn_register)

// Returns the genome without its junk.
pub fn strip(genome: [Instruction]) -> List<Instruction> {
  is_working = mark(genome)
  var code = List<Instruction>()
  for at, instruction in genome {
    if is_working[at] { code.push(instruction) }
  }

  code
}

// Returns true for each instruction that's working code, and false for each that's junk.
pub fn mark(genome: [Instruction]) -> List<Bool> {
  var is_working = List.filled(genome.size, false), needed_at_end = outputs
  loop {
    // What a tick needs when it starts is what the tick before has to leave behind. That can bring
    // more code to life, so go around until nothing more is needed.
    needed_at_start = pass_backward(genome, needed_at_end, edit is_working)
    if (needed_at_start & ~needed_at_end) == 0 { return is_working }
    needed_at_end |= needed_at_start
  }
}

// Marks the code that one tick needs in order to leave the right values in these slots, and returns
// the slots whose earlier values that code reads.
fn pass_backward(genome: [Instruction], needed_at_end: Slots, edit is_working: [Bool]) -> Slots {
  require is_working.size == genome.size

  var needed = needed_at_end, works = false
  for at in reverse 0..genome.size {
    instruction = genome[at]

    // A condition works just when the assignment that it guards does, so it leaves `works` alone.
    if not instruction.is_condition() {
      works = (needed & just(instruction.target)) != 0

      // An assignment that may be skipped may leave the old value, so that is still needed.
      is_guarded = at > 0 and genome[at - 1].is_condition()
      if not is_guarded { needed &= ~just(instruction.target) }
    }

    if works { needed |= just(instruction.left) | just(instruction.right) }
    is_working[at] = works
  }

  needed
}

inline fn just(slot: Slot) -> Slots { u32(1) << slot }
