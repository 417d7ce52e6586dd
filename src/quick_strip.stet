// The backward pass again, with no branches. A vector loop first works out what each instruction
// does to the set of needed registers, which leaves the pass itself only a few operations for each.
part of junk

// The low byte is a bit for each register that's needed, and this bit is set in working code.
const works_bit = 256

// An instruction works if any bit of its trigger is set. It then keeps some bits, and adds others.
type Effects {
  trigger: [u16; max_code_size] = [0; max_code_size],
  kept: [u16; max_code_size] = [0; max_code_size],
  added: [u16; max_code_size] = [0; max_code_size],
}

const block_size = 16

// Returns the genome without its junk.
pub simd fn strip(genome: [Instruction]) -> List<Instruction> {
  tested claim same as plain_strip
  claim never panics
  claim terminates

  if genome.size > max_code_size { return plain_strip(genome) }

  // The padding has an assignment before the genome, and conditions that guard nothing after it.
  var padded = [Instruction.from_parts(:if_less, 0, 0, 0); max_code_size + 1], effects = Effects {}
  padded[0] = Instruction.from_parts(:add, 0, 0, 0)
  padded[1..genome.size + 1].copy_from(genome)
  blocks = genome.size.ceil_div(block_size)
  for block in 0..blocks {
    start = block * block_size
    for k in 0..block_size {
      instruction = padded[start + k + 1]
      effects.trigger[start + k] = if instruction.is_condition() {
        works_bit
      } else {
        instruction.target_bit()
      }
    }

    for k in 0..block_size {
      instruction = padded[start + k + 1]
      keeps_all = instruction.is_condition() | padded[start + k].is_condition()
      effects.kept[start + k] = if keeps_all { 0xffff } else { ~instruction.target_bit() }
    }

    for k in 0..block_size {
      effects.added[start + k] = padded[start + k + 1].operand_bits() | works_bit
    }
  }

  var needs = [u16(0); max_code_size], carried = u16(outputs)
  loop {
    decreases u16.max_value() - carried

    var need = carried
    for block in reverse 0..blocks {
      for k in reverse 0..block_size {
        at = block * block_size + k
        (if_working, if_junk) = ((need & effects.kept[at]) | effects.added[at], need & 255)
        need = if need & effects.trigger[at] != 0 { if_working } else { if_junk }
        needs[at] = need
      }
    }

    if need & 255 & ~carried == 0 { break }
    carried |= need & 255
  }

  var code = [Instruction.from_parts(:add, 0, 0, 0); max_code_size], size = 0
  for start in 0..genome.size by 64 {
    invariant 0 <= size <= start

    var working = masks.bitmask_x64(k => needs[start + k] >= works_bit)
    while working != 0 {
      invariant 0 <= size <= start + masks.first_set_bit(working)

      code[size] = padded[start + masks.first_set_bit(working) + 1]
      size += 1
      working = masks.clear_first_set_bit(working)
    }
  }

  copy code[..size]
}
