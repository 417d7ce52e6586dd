// The interpreter. A snail races several heats, each on its own course, and the machine runs its
// brain for all of them at once. Each instruction is decoded once, and carried out by a few vector
// instructions. The heats may disagree about a condition, so a skip is a mask and not a jump.
import ./instruction {
  Instruction, Sense, constants, first_constant, pace_register, slot_count, turn_register,
}
import ./meaning { Values }

// Sixteen 16-bit numbers fill one AVX2 register.
pub const heat_count = 16

// One number for each heat.
pub type Row = [i16; heat_count]

pub type Machine { slots: [Row; slot_count] }

pub fn Machine.new() -> Machine {
  var slots = [[i16(0); heat_count]; slot_count]
  for at, constant in constants { slots[first_constant + at] = [constant; heat_count] }
  Machine { slots }
}

pub inline fn Machine.feel(edit self, sense: Sense, values: Row) { @slots[sense.slot()] = values }

pub inline fn Machine.pace(self) -> Row { @slots[pace_register] }

pub inline fn Machine.turn(self) -> Row { @slots[turn_register] }

// Runs the code once, in every heat. Call it from a `simd fn`, to get the wide vectors.
pub inline fn Machine.tick(edit self, code: [Instruction]) {
  // Each heat gets just what the program means, and is never affected by another.
  claim every heat in 0..heat_count {
    values_in(@slots, heat) == meaning.run(code, values_in(old @slots, heat)).values
  }

  claim never panics
  claim terminates

  // This is -1 in each heat that will carry out the next assignment, and 0 in those that skip it.
  var enabled = [i16(-1); heat_count]
  for at, instruction in code {
    invariant every heat in 0..heat_count {
      meaning.run(code[..at], values_in(old @slots, heat))
        == meaning.State { values: values_in(@slots, heat), is_enabled: enabled[heat] != 0 }
    }

    (left, right) = (@slots[instruction.left], @slots[instruction.right])
    var value = [i16(0); heat_count]
    match instruction.operation {
      :add => value = combine(left, right, (a, b) => a.saturating_add(b))
      :subtract => value = combine(left, right, (a, b) => a.saturating_sub(b))
      :multiply => value = combine(left, right, (a, b) => product(a, b))
      :divide => value = combine(left, right, (a, b) => quotient(a, b))
      :minimum => value = combine(left, right, (a, b) => min(a, b))
      :maximum => value = combine(left, right, (a, b) => max(a, b))
      :if_less => {
        for heat in 0..heat_count {
          enabled[heat] &= if left[heat] < right[heat] { -1 } else { 0 }
        }

        continue
      }
      :if_equal => {
        for heat in 0..heat_count {
          enabled[heat] &= if left[heat] == right[heat] { -1 } else { 0 }
        }

        continue
      }
    }

    var target = @slots[instruction.target]
    for heat in 0..heat_count {
      target[heat] = if enabled[heat] != 0 { value[heat] } else { target[heat] }
    }

    @slots[instruction.target] = target
    enabled = [i16(-1); heat_count]
  }
}

inline fn combine(left: Row, right: Row, operation: fn(i16, i16) -> i16) -> Row {
  var row = [i16(0); heat_count]
  for heat in 0..heat_count { row[heat] = operation(left[heat], right[heat]) }
  row
}

inline fn product(a: i16, b: i16) -> i16 {
  i16((i32(a) * i32(b)).clamp(i16.min_value(), i16.max_value()))
}

// Processors can divide a vector of floats, but not one of integers. The dividend is stretched by
// more than rounding can take back, but by less than 1, so the whole part of the ratio is exact.
inline fn quotient(a: i16, b: i16) -> i16 {
  claim result == meaning.calculated(:divide, a, b)

  if b == 0 { return 0 }
  ratio = F32(a) * 1.00001 / F32(b)
  spec whole = ratio.to_int_clamped(-40_000, 40_000)
  prove if a > 0 { F64(a) <= F64(ratio) * F64(b) < F64(a) + 0.5 }
  prove if a < 0 { F64(a) >= F64(ratio) * F64(b) > F64(a) - 0.5 }
  prove if a > 0 and b > 0 { whole * b <= a < whole * b + b }
  prove if a > 0 and b < 0 { whole * b <= a < whole * b - b }
  prove if a < 0 and b > 0 { whole * b >= a > whole * b - b }
  prove if a < 0 and b < 0 { whole * b >= a > whole * b + b }
  prove whole == Int(a) / b
  i16(ratio.to_int_clamped(i16.min_value(), i16.max_value()))
}

// What the slots hold in one heat.
spec fn values_in(slots: [Row; slot_count], heat: Int) -> Values {
  require 0 <= heat < heat_count
  claim every slot in 0..slot_count { result[slot] == slots[slot][heat] }

  var values = [i16(0); slot_count]
  for slot in 0..slot_count { values[slot] = slots[slot][heat] }
  values
}
