// Finds the instructions that could affect a snail's moves. The rest are junk.
part junk_proof, quick_strip, quick_strip_proof

import masks
import ./instruction { Instruction, Slot, max_code_size, pace_register, slot_count, turn_register }
import ./meaning { Senses, State, Values }

// A set of slots, with one bit for each.
type Slots = u32

const outputs: Slots = just(pace_register) | just(turn_register)

// What the backward pass keeps.
pub spec fn working_code(genome: [Instruction]) -> [Instruction] {
  kept(genome, remembered(genome, outputs), genome.size)
}

// Returns the genome without its junk. `strip` does the same, several times faster.
fn plain_strip(genome: [Instruction]) -> List<Instruction> {
  // Whatever the snail has sensed, for however many ticks, it makes the same move.
  claim every start: Values, history: List<Senses> {
    meaning.move(result, start, history) == meaning.move(genome, start, history)
  }

  claim result == working_code(genome)
  claim never panics
  claim terminates

  (is_working, carried) = analyze(genome)
  var code = List<Instruction>()
  for at, instruction in genome {
    invariant code == kept(genome, carried, at)

    if is_working[at] { code.push(instruction) }
  }

  prove every start: Values, history: List<Senses> {
    meaning.move(code, start, history) == meaning.move(genome, start, history)
  } by {
    same_after_ticks(genome, carried, start, history)
  }

  proof only_registers_are_kept(genome, carried, genome.size)

  code
}

// Returns true for each instruction that's working code, and false for each that's junk.
pub fn mark(genome: [Instruction]) -> List<Bool> {
  // The marks on screen are on just the code that's run.
  claim result.size == genome.size and marked(genome, result, genome.size) == working_code(genome)

  // Genomes are full of repeats, so it also matters which copy of an instruction has the mark.
  claim are_marks(result, genome, remembered(genome, outputs))
  claim never panics
  claim terminates

  (is_working, _carried) = analyze(genome)
  prove every at in 0..genome.size {
    is_working[at] == need_at(genome, _carried & 255, at).works
  } by {
    only_registers_matter(genome, _carried, at)
  }

  proof only_registers_are_kept(genome, _carried, genome.size)
  proof marked_is_kept(genome, is_working, _carried, genome.size)
  is_working
}

// The marked instructions among the first `count`.
spec fn marked(genome: [Instruction], marks: [Bool], count: Int) -> [Instruction] {
  if not (0 < count <= min(genome.size, marks.size)) { return [] }
  earlier = marked(genome, marks, count - 1)
  if marks[count - 1] { earlier + [genome[count - 1]] } else { earlier }
}

// Returns the marks, and the slots that each tick has to leave right for the move and the next
// tick.
fn analyze(genome: [Instruction]) -> (List<Bool>, Slots) {
  claim are_marks(result.0, genome, result.1) and is_enough(genome, result.1)
  claim result.1 & 255 == remembered(genome, outputs)
  claim never panics
  claim terminates

  var is_working = List.filled(genome.size, false), carried = outputs
  loop {
    invariant remembered(genome, carried & 255) == remembered(genome, outputs)
    decreases u32.max_value() - carried

    proof same_remembered(genome, carried)

    // What a tick needs when it starts is what the tick before has to leave behind. That can bring
    // more code to life, so go around until nothing more is needed.
    needed_at_start = pass_backward(genome, carried, edit is_working)
    if (needed_at_start & ~carried) == 0 { return (is_working, carried) }
    carried |= needed_at_start
  }
}

// Marks the code that one tick needs in order to leave the right values in these slots, and returns
// the slots whose earlier values that code reads.
fn pass_backward(genome: [Instruction], carried: Slots, edit is_working: [Bool]) -> Slots {
  require is_working.size == genome.size
  claim are_marks(is_working, genome, carried) and result == need_at(genome, carried, 0).slots

  var need = Need { slots: carried, works: false }
  for at in reverse 0..genome.size {
    invariant need == need_at(genome, carried, at)

    // Each mark that has been made is the one that the spec gives.
    invariant every done in at..genome.size {
      is_working[done] == need_at(genome, carried, done).works
    }

    need = need.before(genome[at], at > 0 and genome[at - 1].is_condition())
    is_working[at] = need.works
  }

  need.slots
}

// At one instruction: the slots whose values matter from there on, and whether it's working code.
data Need { slots: Slots, works: Bool }

// Takes one step backward, over this instruction.
inline fn Need.before(self, instruction: Instruction, is_guarded: Bool) -> Need {
  var slots = @slots, works = @works

  // A condition works just when the assignment that it guards does, so it leaves `works` alone.
  if not instruction.is_condition() {
    works = (slots & just(instruction.target())) != 0

    // An assignment that may be skipped may leave the old value, so that is still needed.
    if not is_guarded { slots &= ~just(instruction.target()) }
  }

  if works {
    slots |= just(instruction.left()) | just(instruction.right())
  }

  Need { slots, works }
}

inline fn just(slot: Slot) -> Slots { u32(1) << slot }
