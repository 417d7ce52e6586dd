// Why stripped code makes the same moves. Run it beside the whole genome. At each instruction, the
// two agree on every slot that the backward pass found to be needed there.
part of junk

spec fn has(slots: Slots, slot: Int) -> Bool { 0 <= slot < slot_count and (slots >> slot) & 1 == 1 }

spec fn agree(a: Values, b: Values, slots: Slots) -> Bool {
  every slot in 0..slot_count {
    if has(slots, slot) { a[slot] == b[slot] }
  }
}

spec fn is_guarded(genome: [Instruction], at: Int) -> Bool {
  0 < at <= genome.size and genome[at - 1].is_condition()
}

// What the backward pass has found when it gets to this instruction.
spec fn need_at(genome: [Instruction], carried: Slots, at: Int) -> Need {
  decreases genome.size - at

  if not (0 <= at < genome.size) { return Need { slots: carried, works: false } }
  need_at(genome, carried, at + 1).before(genome[at], is_guarded(genome, at))
}

spec fn are_marks(is_working: [Bool], genome: [Instruction], carried: Slots) -> Bool {
  is_working.size == genome.size
    and every at in 0..genome.size { is_working[at] == need_at(genome, carried, at).works }
}

// These slots hold the move, and all that the next tick needs.
spec fn is_enough(genome: [Instruction], carried: Slots) -> Bool {
  (outputs & ~carried) == 0 and (need_at(genome, carried, 0).slots & ~carried) == 0
}

// The working code among the first `count` instructions.
spec fn kept(genome: [Instruction], carried: Slots, count: Int) -> [Instruction] {
  if not (0 < count <= genome.size) { return [] }
  earlier = kept(genome, carried, count - 1)
  if need_at(genome, carried, count - 1).works { earlier + [genome[count - 1]] } else { earlier }
}

// The two runs are about to skip the same working code, and the stripped one skips nothing else.
spec fn in_step(whole: State, stripped: State, need: Need) -> Bool {
  agree(whole.values, stripped.values, need.slots)
    and stripped.is_enabled == (whole.is_enabled or not need.works)
}

proof fn same_after_step(
  instruction: Instruction,
  guarded: Bool,
  after: Need,
  whole: State,
  stripped: State,
) {
  spec need = after.before(instruction, guarded)

  require in_step(whole, stripped, need), guarded or whole.is_enabled

  claim in_step(
    meaning.step(instruction, whole),
    if need.works { meaning.step(instruction, stripped) } else { stripped },
    after,
  )
}

proof fn same_within_tick(genome: [Instruction], carried: Slots, a: Values, b: Values, count: Int) {
  require 0 <= count <= genome.size, agree(a, b, need_at(genome, carried, 0).slots)
  decreases count
  claim in_step(
    meaning.run(genome[..count], a),
    meaning.run(kept(genome, carried, count), b),
    need_at(genome, carried, count),
  )
  claim is_guarded(genome, count) or meaning.run(genome[..count], a).is_enabled

  if count > 0 {
    at = count - 1
    same_within_tick(genome, carried, a, b, at)
    whole = meaning.run(genome[..at], a)
    stripped = meaning.run(kept(genome, carried, at), b)
    same_after_step(
      genome[at],
      is_guarded(genome, at),
      need_at(genome, carried, count),
      whole,
      stripped,
    )
  }
}

proof fn same_after_ticks(genome: [Instruction], carried: Slots, start: Values, history: [Senses]) {
  require is_enough(genome, carried)

  spec code = kept(genome, carried, genome.size)
  claim agree(meaning.lived(genome, start, history), meaning.lived(code, start, history), carried)
  claim meaning.move(code, start, history) == meaning.move(genome, start, history)

  if history.last() is some(senses) {
    earlier = history[..history.size - 1]
    same_after_ticks(genome, carried, start, earlier)
    a = meaning.sensed(meaning.lived(genome, start, earlier), senses)
    b = meaning.sensed(meaning.lived(code, start, earlier), senses)
    same_within_tick(genome, carried, a, b, genome.size)
  }
}

proof fn marked_is_kept(genome: [Instruction], marks: [Bool], carried: Slots, count: Int) {
  require are_marks(marks, genome, carried), 0 <= count <= genome.size
  claim marked(genome, marks, count) == kept(genome, carried, count)
}
