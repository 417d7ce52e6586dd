// The instruction set of a snail's brain.
//
// A brain has 32 slots, which each hold a 16-bit number: 8 registers, then 8 senses, then 16
// constants. An instruction can read any slot, but can only write a register. There are no jumps,
// so any list of instructions is a valid program, and it ends after one pass.

pub const register_count = 8
pub const sense_count = 8
pub const first_sense = register_count
pub const first_constant = first_sense + sense_count
pub const slot_count = 32

// This is all that fits in a snail's head.
pub const max_code_size = 256

pub type Slot = u8 where it < slot_count
pub type Register = u8 where it < register_count

// Registers start a race at 0, and keep their values from one tick to the next. The snail moves by
// what's in these two when a tick ends.
pub const pace_register: Register = 0
pub const turn_register: Register = 1

const register_names: [Str; register_count] = ["pace", "turn", "a", "b", "c", "d", "e", "f"]

pub type Sense = slope | damp | damp_left | damp_right | lettuce | scent | energy | lane

pub fn Sense.slot(self) -> Slot { Slot(first_sense + Int(self)) }

pub const constants: [i16; slot_count - first_constant] = [
  -10, -3, -2, -1, 0, 1, 2, 3, 4, 5, 6, 8, 10, 20, 50, 100,
]

// Arithmetic stops at the ends of the 16-bit range. Division rounds toward 0, and dividing by 0
// gives 0.
//
// A condition that's false skips the next assignment, so the assignment after a run of conditions
// happens only if all of them hold. A skip never carries over into the next tick.
pub table Operation | symbol: Str | is_condition: Bool {
  add               | "+"         | false
  subtract          | "-"         | false
  multiply          | "*"         | false
  divide            | "/"         | false
  minimum           | "min"       | false
  maximum           | "max"       | false
  if_less           | "<"         | true
  if_equal          | "=="        | true
}

// A condition ignores its target, but still carries one, which a mutation may bring into use.
// Every pattern of 16 bits is an instruction.
pub type Instruction = distinct u16

pub table Part | mask: u16 {
  operation    | 0xe000
  target       | 0x1c00
  left         | 0x03e0
  right        | 0x001f
  whole        | 0xffff
}

pub inline fn Instruction.from_parts(
  operation: Operation,
  target: Register,
  left: Slot,
  right: Slot,
) -> Instruction {
  Instruction(u16(Int(operation) * 8192 + Int(target) * 1024 + Int(left) * 32 + right))
}

pub inline fn Instruction.operation(self) -> Operation { Operation.all[u16(self) / 8192] }

pub inline fn Instruction.target(self) -> Register { Register((u16(self) >> 10) & 7) }

pub inline fn Instruction.left(self) -> Slot { Slot((u16(self) >> 5) & 31) }

pub inline fn Instruction.right(self) -> Slot { Slot(u16(self) & 31) }

// These give a register's bit in a set of registers, or 0 for any other slot. They stay in 16 bits,
// so that a loop over many instructions becomes vector code.
pub inline fn Instruction.target_bit(self) -> u16 { register_bit((u16(self) >> 10) & 7) }

pub inline fn Instruction.operand_bits(self) -> u16 {
  register_bit((u16(self) >> 5) & 31) | register_bit(u16(self) & 31)
}

const register_bits: [u16; 16] = [1, 2, 4, 8, 16, 32, 64, 128, 0, 0, 0, 0, 0, 0, 0, 0]

inline fn register_bit(slot: u16) -> u16 { register_bits[min(slot, 15)] }

// The conditions are the last two operations.
pub inline fn Instruction.is_condition(self) -> Bool {
  claim result == @operation().is_condition

  u16(self) >= 0xc000
}

pub inline fn Instruction.with_part_of(self, other: Instruction, part: Part) -> Instruction {
  Instruction((u16(self) & ~part.mask) | (u16(other) & part.mask))
}

pub Instruction is Shown {
  fn text(self) -> Text {
    (target, left, right) = (slot_name(@target()), slot_name(@left()), slot_name(@right()))
    symbol = @operation().symbol
    match @operation() {
      :add | :subtract | :multiply | :divide => "{target} = {left} {symbol} {right}"
      :minimum | :maximum => "{target} = {symbol}({left}, {right})"
      :if_less | :if_equal => "if {left} {symbol} {right}"
    }
  }
}

pub fn slot_name(slot: Slot) -> Text {
  if slot < first_sense { return register_names[slot] }
  if slot < first_constant { return Sense.all[slot - first_sense].name }
  "{constants[slot - first_constant]}"
}
