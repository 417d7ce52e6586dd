// The backward pass again, with no branches. A vector loop first works out what each instruction
// does to the set of needed registers, which leaves the pass itself only a few operations for each.
part of junk

// The low byte is a bit for each register that's needed, and this bit is set in working code.
const works_bit = 256

// An instruction works if any bit of its trigger is set. It then keeps some bits, and adds others.
type Effects {
  trigger: [u16; max_code_size] = [0; max_code_size],
  kept: [u16; max_code_size] = [0; max_code_size],
  added: [u16; max_code_size] = [0; max_code_size],
}

const block_size = 16

// The padding has an assignment before the genome, and conditions that guard nothing after it.
type Padded = [Instruction; max_code_size + 1]

// Returns the genome without its junk.
pub simd fn strip(genome: [Instruction]) -> List<Instruction> {
  claim same as plain_strip

  // Whatever the snail has sensed, for however many ticks, it makes the same move.
  claim every start: Values, history: List<Senses> {
    meaning.move(result, start, history) == meaning.move(genome, start, history)
  }

  claim result == working_code(genome) and result.size <= genome.size
  claim never panics
  claim terminates

  if genome.size > max_code_size { return plain_strip(genome) }

  var padded: Padded = [Instruction.from_parts(:if_less, 0, 0, 0); max_code_size + 1]
  padded[0] = Instruction.from_parts(:add, 0, 0, 0)
  padded[1..genome.size + 1].copy_from(genome)
  prove is_padded(padded, genome)
  blocks = genome.size.ceil_div(block_size)
  var effects = Effects {}
  effects.fill(padded, blocks)

  var needs = [u16(0); max_code_size], carried = u16(outputs)
  loop {
    invariant carried < 256 and remembered(genome, carried) == remembered(genome, outputs)
    invariant every at in blocks * block_size..max_code_size { needs[at] == 0 }
    decreases u16.max_value() - carried

    var need = carried
    for block in reverse 0..blocks {
      invariant need == packed(need_at(genome, carried, block * block_size))
      invariant are_needs(needs, genome, carried, block * block_size)
      invariant every at in blocks * block_size..max_code_size { needs[at] == 0 }

      for k in reverse 0..block_size {
        invariant need == packed(need_at(genome, carried, block * block_size + k))
        invariant are_needs(needs, genome, carried, block * block_size + k)
        invariant every at in blocks * block_size..max_code_size { needs[at] == 0 }

        at = block * block_size + k
        proof same_step_at(genome, padded, effects, carried, at)
        (if_working, if_junk) = ((need & effects.kept[at]) | effects.added[at], need & 255)
        need = if need & effects.trigger[at] != 0 { if_working } else { if_junk }
        prove need == packed(need_at(genome, carried, at))
        prove (need >= works_bit) == need_at(genome, carried, at).works
        needs[at] = need
      }
    }

    prove need & 255 == need_at(genome, carried, 0).slots & 255
    if need & 255 & ~carried == 0 { break }
    carried |= need & 255
  }

  prove carried == remembered(genome, outputs)
  var code = [Instruction.from_parts(:add, 0, 0, 0); max_code_size], size = 0
  for word in 0..genome.size.ceil_div(64) {
    invariant 0 <= size <= min(64 * word, genome.size)

    // All the working code before this word has been gathered, in order.
    invariant code[..size] == kept(genome, carried, min(64 * word, genome.size))

    start = 64 * word
    var working = masks.bitmask_x64(k => needs[start + k] >= works_bit)
    spec var done = start
    while working != 0 {
      invariant start <= done <= min(start + 64, genome.size) and 0 <= size <= done
      invariant 0 <= size <= start + masks.first_set_bit(working)
      invariant code[..size] == kept(genome, carried, done)
      invariant every at in start..start + 64 {
        has_bit(working, at - start) == (at >= done and need_at(genome, carried, at).works)
      }

      at = start + masks.first_set_bit(working)
      prove need_at(genome, carried, at).works and done <= at < genome.size
      proof junk_adds_nothing(genome, carried, done, at)
      code[size] = padded[at + 1]
      size += 1
      working = masks.clear_first_set_bit(working)
      spec done = at + 1
    }

    proof junk_adds_nothing(genome, carried, done, min(start + 64, genome.size))
  }

  prove code[..size] == plain_strip(genome)
  copy code[..size]
}

inline fn Effects.fill(edit self, padded: Padded, blocks: Size) {
  require blocks <= max_code_size / block_size
  claim are_effects(self, padded, blocks * block_size)

  for block in 0..blocks {
    start = block * block_size
    for k in 0..block_size {
      instruction = padded[start + k + 1]
      @trigger[start + k] = if instruction.is_condition() {
        works_bit
      } else {
        instruction.target_bit()
      }
    }

    for k in 0..block_size {
      instruction = padded[start + k + 1]
      keeps_all = instruction.is_condition() | padded[start + k].is_condition()
      @kept[start + k] = if keeps_all { 0xffff } else { ~instruction.target_bit() }
    }

    for k in 0..block_size {
      @added[start + k] = padded[start + k + 1].operand_bits() | works_bit
    }
  }
}
