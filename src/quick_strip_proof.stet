// Why the quick pass keeps what the plain one does. Only registers can bring code to life, and both
// passes add the same ones to what's carried between ticks.
part of junk

// The registers that are carried once going around again adds none.
spec fn remembered(genome: [Instruction], carried: Slots) -> Slots {
  decreases u32.max_value() - carried

  needed = need_at(genome, carried, 0).slots & 255
  if needed & ~carried == 0 { carried } else { remembered(genome, carried | needed) }
}

// A need, in the quick pass's form.
spec fn packed(need: Need) -> u16 {
  u16(need.slots & 255) | if need.works { 256 } else { 0 }
}

proof fn only_registers_matter(genome: [Instruction], carried: Slots, at: Int) {
  decreases genome.size - at
  claim need_at(genome, carried, at).works == need_at(genome, carried & 255, at).works
  claim need_at(genome, carried, at).slots & 255 == need_at(genome, carried & 255, at).slots & 255

  if 0 <= at < genome.size {
    only_registers_matter(genome, carried, at + 1)
    (whole, low) = (need_at(genome, carried, at + 1), need_at(genome, carried & 255, at + 1))
    only_registers_matter_once(whole, low, genome[at], is_guarded(genome, at))
  }
}

proof fn only_registers_matter_once(a: Need, b: Need, instruction: Instruction, guarded: Bool) {
  require a.works == b.works, a.slots & 255 == b.slots & 255
  claim a.before(instruction, guarded).works == b.before(instruction, guarded).works
  claim a.before(instruction, guarded).slots & 255 == b.before(instruction, guarded).slots & 255
}

proof fn same_remembered(genome: [Instruction], carried: Slots) {
  spec needed = need_at(genome, carried, 0).slots
  claim remembered(genome, (carried | needed) & 255) == remembered(genome, carried & 255)
  claim if needed & ~carried == 0 { remembered(genome, carried & 255) == carried & 255 }

  only_registers_matter(genome, carried, 0)
  prove (carried | needed) & 255 == (carried & 255) | (needed & 255)
  prove if (needed & 255) & ~(carried & 255) == 0 { (carried | needed) & 255 == carried & 255 }
}

proof fn only_registers_are_kept(genome: [Instruction], carried: Slots, count: Int) {
  decreases count
  claim kept(genome, carried, count) == kept(genome, carried & 255, count)

  if count > 0 {
    only_registers_matter(genome, carried, count - 1)
    only_registers_are_kept(genome, carried, count - 1)
  }
}

spec fn trigger_of(instruction: Instruction) -> u16 {
  if instruction.is_condition() { works_bit } else { instruction.target_bit() }
}

spec fn kept_by(instruction: Instruction, guarded: Bool) -> u16 {
  if instruction.is_condition() or guarded { 0xffff } else { ~instruction.target_bit() }
}

spec fn quick_step(need: u16, trigger: u16, kept_bits: u16, added: u16) -> u16 {
  if need & trigger != 0 { (need & kept_bits) | added } else { need & 255 }
}

proof fn same_step(need: Need, instruction: Instruction, guarded: Bool) {
  claim quick_step(
    packed(need),
    trigger_of(instruction),
    kept_by(instruction, guarded),
    instruction.operand_bits() | works_bit,
  ) == packed(need.before(instruction, guarded))
}

spec fn is_padded(padded: [Instruction], genome: [Instruction]) -> Bool {
  padded.size == max_code_size + 1
    and genome.size <= max_code_size
    and not padded[0].is_condition()
    and (every at in 0..genome.size { padded[at + 1] == genome[at] })
    and (every at in genome.size..max_code_size { padded[at + 1].is_condition() })
}

spec fn are_effects(
  effects: Effects,
  padded: [Instruction; max_code_size + 1],
  count: Int,
) -> Bool {
  every at in 0..min(count, max_code_size) {
    effects.trigger[at] == trigger_of(padded[at + 1])
      and effects.kept[at] == kept_by(padded[at + 1], padded[at].is_condition())
      and effects.added[at] == padded[at + 1].operand_bits() | works_bit
  }
}

// A step of the quick pass, over the genome or the padding after it.
proof fn same_step_at(
  genome: [Instruction],
  padded: [Instruction; max_code_size + 1],
  effects: Effects,
  carried: Slots,
  at: Int,
) {
  require is_padded(padded, genome), 0 <= at < max_code_size, are_effects(effects, padded, at + 1)
  claim quick_step(
    packed(need_at(genome, carried, at + 1)),
    effects.trigger[at],
    effects.kept[at],
    effects.added[at],
  ) == packed(need_at(genome, carried, at))

  if at < genome.size {
    same_step(need_at(genome, carried, at + 1), genome[at], is_guarded(genome, at))
  }
}

spec fn are_needs(needs: [u16], genome: [Instruction], carried: Slots, from: Int) -> Bool {
  every at in max(from, 0)..needs.size {
    (needs[at] >= works_bit) == need_at(genome, carried, at).works
  }
}

proof fn junk_adds_nothing(genome: [Instruction], carried: Slots, from: Int, to: Int) {
  require 0 <= from <= to <= genome.size
  require every at in from..to { not need_at(genome, carried, at).works }
  decreases to - from
  claim kept(genome, carried, to) == kept(genome, carried, from)

  if from < to { junk_adds_nothing(genome, carried, from, to - 1) }
}
