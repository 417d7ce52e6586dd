// What a genome means, for one heat, an instruction at a time and in exact arithmetic. This is
// never built. Stripping junk, compiling and the machine's arithmetic are proved against it.
import ./instruction {
  Instruction, Operation, constants, first_constant, first_sense, pace_register, sense_count,
  slot_count, turn_register,
}

pub type Values = [i16; slot_count]
pub type Senses = [i16; sense_count]

// Part of the way through a tick. `is_enabled` is false while the next assignment is to be skipped.
pub data State { values: Values, is_enabled: Bool }

// A condition gives 1 if it holds, and 0 if it doesn't.
pub spec fn calculated(operation: Operation, a: i16, b: i16) -> i16 {
  exact = match operation {
    :add => Int(a) + b
    :subtract => Int(a) - b
    :multiply => Int(a) * b
    :divide => if b == 0 { 0 } else { Int(a) / b }
    :minimum => Int(min(a, b))
    :maximum => Int(max(a, b))
    :if_less => if a < b { 1 } else { 0 }
    :if_equal => if a == b { 1 } else { 0 }
  }

  i16(max(-32_768, min(exact, 32_767)))
}

pub spec fn step(instruction: Instruction, state: State) -> State {
  var values = state.values
  value =
    calculated(instruction.operation(), values[instruction.left()], values[instruction.right()])
  if instruction.operation() is :if_less | :if_equal {
    return State { values, is_enabled: state.is_enabled and value == 1 }
  }

  if state.is_enabled { values[instruction.target()] = value }
  State { values, is_enabled: true }
}

// One tick.
pub spec fn run(code: [Instruction], values: Values) -> State {
  last = code.last() else return State { values, is_enabled: true }
  step(last, run(code[..code.size - 1], values))
}

pub spec fn sensed(values: Values, senses: Senses) -> Values {
  claim every slot in 0..slot_count {
    result[slot]
      == if first_sense <= slot < first_sense + sense_count {
        senses[slot - first_sense]
      } else {
        values[slot]
      }
  }

  var updated = values
  for at in 0..sense_count { updated[first_sense + at] = senses[at] }
  updated
}

// The slots when a heat starts.
pub spec fn fresh() -> Values {
  claim every slot in 0..slot_count {
    result[slot] == if slot < first_constant { 0 } else { constants[slot - first_constant] }
  }

  var values: Values = [0; slot_count]
  for at in 0..constants.size { values[first_constant + at] = constants[at] }
  values
}

// The slots after a tick for each item of the history.
pub spec fn lived(code: [Instruction], start: Values, history: [Senses]) -> Values {
  senses = history.last() else return start
  run(code, sensed(lived(code, start, history[..history.size - 1]), senses)).values
}

// The pace and the turn in the history's last tick.
pub spec fn move(code: [Instruction], start: Values, history: [Senses]) -> (i16, i16) {
  values = lived(code, start, history)
  (values[pace_register], values[turn_register])
}
