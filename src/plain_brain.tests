// A slow and obvious interpreter for one heat, which the tests compare the real code with. It has a
// program counter, really jumps over what's skipped, and does its arithmetic on Ints.
import ./instruction { Instruction, Slot, constants, register_count, sense_count }

pub type Senses = [i16; sense_count]

pub data PlainBrain { registers: [Int; register_count] = [0; register_count] }

// Returns the pace and the turn.
pub fn PlainBrain.tick(edit self, code: [Instruction], senses: Senses) -> (Int, Int) {
  var counter = 0
  while counter < code.size {
    instruction = code[counter]
    counter += 1
    (a, b) = (@read(instruction.left(), senses), @read(instruction.right(), senses))
    exact = match instruction.operation() {
      :add => a + b
      :subtract => a - b
      :multiply => a * b
      :divide => if b == 0 { 0 } else { a / b }
      :minimum => min(a, b)
      :maximum => max(a, b)
      :if_less | :if_equal => {
        holds = if instruction.operation() is :if_less { a < b } else { a == b }
        if not holds { counter = past_next_assignment(code, counter) }
        continue
      }
    }

    @registers[instruction.target()] = exact.clamp(-32_768, 32_767)
  }

  (@registers[0], @registers[1])
}

fn PlainBrain.read(self, slot: Slot, senses: Senses) -> Int {
  if slot < 8 {
    @registers[slot]
  } else if slot < 16 {
    senses[slot - 8]
  } else {
    constants[slot - 16]
  }
}

fn past_next_assignment(code: [Instruction], from: Int) -> Int {
  var at = from
  while at < code.size and code[at].operation() is :if_less | :if_equal { at += 1 }
  at + 1
}
