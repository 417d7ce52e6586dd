// The interpreter. A snail races several heats, each on its own course, and the machine runs its
// brain for all of them at once. Each instruction is decoded once, and carried out by a few vector
// instructions. The heats may disagree about a condition, so a skip is a mask and not a jump.
import ./instruction {
  Instruction, Sense, constants, first_constant, pace_register, slot_count, turn_register,
}

// Sixteen 16-bit numbers fill one AVX2 register.
pub const heat_count = 16

// One number for each heat.
pub type Row = [i16; heat_count]

pub type Machine { slots: [Row; slot_count] }

pub fn Machine.new() -> Machine {
  var slots = [[i16(0); heat_count]; slot_count]
  for at, constant in constants { slots[first_constant + at] = [constant; heat_count] }
  Machine { slots }
}

pub inline fn Machine.feel(edit self, sense: Sense, values: Row) { @slots[sense.slot()] = values }

pub inline fn Machine.pace(self) -> Row { @slots[pace_register] }

pub inline fn Machine.turn(self) -> Row { @slots[turn_register] }

// Runs the code once, in every heat. Call it from a `simd fn`, to get the wide vectors.
pub inline fn Machine.tick(edit self, code: [Instruction]) {
  // This is -1 in each heat that will carry out the next assignment, and 0 in those that skip it.
  var enabled = [i16(-1); heat_count]
  for instruction in code {
    (left, right) = (@slots[instruction.left], @slots[instruction.right])
    var value = [i16(0); heat_count]
    match instruction.operation {
      :add => value = combine(left, right, (a, b) => a.saturating_add(b))
      :subtract => value = combine(left, right, (a, b) => a.saturating_sub(b))
      :multiply => value = combine(left, right, (a, b) => product(a, b))
      :divide => value = combine(left, right, (a, b) => quotient(a, b))
      :minimum => value = combine(left, right, (a, b) => min(a, b))
      :maximum => value = combine(left, right, (a, b) => max(a, b))
      :if_less => {
        for heat in 0..heat_count {
          enabled[heat] &= if left[heat] < right[heat] { -1 } else { 0 }
        }

        continue
      }
      :if_equal => {
        for heat in 0..heat_count {
          enabled[heat] &= if left[heat] == right[heat] { -1 } else { 0 }
        }

        continue
      }
    }

    var target = @slots[instruction.target]
    for heat in 0..heat_count {
      target[heat] = if enabled[heat] != 0 { value[heat] } else { target[heat] }
    }

    @slots[instruction.target] = target
    enabled = [i16(-1); heat_count]
  }
}

inline fn combine(left: Row, right: Row, operation: fn(i16, i16) -> i16) -> Row {
  var row = [i16(0); heat_count]
  for heat in 0..heat_count { row[heat] = operation(left[heat], right[heat]) }
  row
}

inline fn product(a: i16, b: i16) -> i16 {
  i16((i32(a) * i32(b)).clamp(i16.min_value(), i16.max_value()))
}

// Processors can divide a vector of floats, but not one of integers. The answer is exact: a
// quotient that isn't whole is at least 1/|b| from a whole number, and rounding to an F32 moves it
// by less than 1/(256 |b|).
inline fn quotient(a: i16, b: i16) -> i16 {
  if b == 0 {
    0
  } else {
    i16((F32(a) / F32(b)).to_int_clamped(i16.min_value(), i16.max_value()))
  }
}
