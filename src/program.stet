// A brain's working code, in the form that the machine runs.
//
// Each step works out one value and puts it in a cell of its own, so no step overwrites another's
// result. The cells are the registers as the last tick left them, the senses, the program's
// constants, and then the steps' results.
import ./instruction { first_constant, max_code_size, register_count, slot_count }

// An instruction leads to at most one step or one new constant.
pub const cell_count = slot_count + max_code_size

pub type Cell = u16 where it < cell_count

// The small kinds are quicker, and are only used where the operands are known to be small enough.
pub type Kind =
  | add
  | subtract
  | multiply
  | multiply_small
  | divide
  | divide_small
  | minimum
  | maximum
  | choose_less
  | choose_equal

// A choice compares left with right, and gives `chosen` if its condition holds.
pub data Step { kind: Kind, left: Cell, right: Cell, chosen: Cell, otherwise: Cell }

pub data Program {
  constants: List<i16>,
  steps: List<Step>,
  pace: Cell,
  turn: Cell,
  // Where each register's next value is, or none if no move depends on an earlier tick.
  memory: [Cell; register_count]?,
} where first_constant + constants.size + steps.size <= cell_count

pub inline fn Program.first_result(self) -> Size { first_constant + @constants.size }

// `divide_small` is exact for a dividend or a divisor that's no farther from 0 than these.
pub const small_divisor = 15
pub const small_dividend = 1023
