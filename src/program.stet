// A brain's working code, in the form that the machine runs.
//
// Each step works out one value and puts it in a cell of its own, so no step overwrites another's
// result. The cells are the registers as the last tick left them, the senses, the program's
// constants, and then the steps' results.
import ./arithmetic
import ./instruction {
  Instruction, first_constant, first_sense, max_code_size, register_count, sense_count, slot_count,
}
import ./meaning { Senses }
import ./span { Span }

// An instruction leads to at most one step or one new constant.
pub const cell_count = slot_count + max_code_size

pub type Cell = u16 where it < cell_count

// The small kinds are quicker, and are only used where the operands are known to be small enough.
pub type Kind =
  | add
  | subtract
  | multiply
  | multiply_small
  | divide
  | divide_small
  | minimum
  | maximum
  | choose_less
  | choose_equal

// A choice compares left with right, and gives `chosen` if its condition holds.
pub data Step { kind: Kind, left: Cell, right: Cell, chosen: Cell, otherwise: Cell }

pub type Program {
  pub readonly constants: List<i16>,
  pub readonly steps: List<Step>,
  pub readonly pace: Cell,
  pub readonly turn: Cell,
  // Where each register's next value is, or none if no move depends on an earlier tick.
  pub readonly memory: [Cell; register_count]?,
} where first_constant + constants.size + steps.size <= cell_count
  claim reads_filled_cells(first_constant + @constants.size, @steps, @pace, @turn, @memory)

pub inline fn Program.new(
  take constants: List<i16>,
  take steps: List<Step>,
  pace: Cell,
  turn: Cell,
  memory: [Cell; register_count]?,
) -> Program {
  require first_constant + constants.size + steps.size <= cell_count
  proved require reads_filled_cells(first_constant + constants.size, steps, pace, turn, memory)

  Program { constants, steps, pace, turn, memory }
}

pub inline fn Program.first_result(self) -> Size { first_constant + @constants.size }

// `divide_small` is exact for a dividend or a divisor that's no farther from 0 than these.
pub const small_divisor = 15
pub const small_dividend = 1023

// The rest says what a program means, for one heat. It's never built.

// One heat's registers.
pub type Memory = [i16; register_count]

pub const blank_memory: Memory = [0; register_count]

pub spec fn Step.reads_below(self, cell: Int) -> Bool {
  @left < cell and @right < cell and @chosen < cell and @otherwise < cell
}

// No cell is read before it's filled, if the first step fills the cell `first`.
pub spec fn reads_filled_cells(
  first: Int,
  steps: [Step],
  pace: Cell,
  turn: Cell,
  memory: [Cell; register_count]?,
) -> Bool {
  end = first + steps.size
  (every at in 0..steps.size { steps[at].reads_below(first + at) })
    and pace < end
    and turn < end
    and if memory is some(sources) {
      every register in 0..register_count { sources[register] < end }
    } else {
      true
    }
}

// The small kinds have a value for any operands, even if it isn't the product or the quotient.
pub spec fn Kind.of(self, left: i16, right: i16, chosen: i16, otherwise: i16) -> i16 {
  opaque

  match self {
    :add => meaning.calculated(:add, left, right)
    :subtract => meaning.calculated(:subtract, left, right)
    :multiply => meaning.calculated(:multiply, left, right)
    :multiply_small => left *% right
    :divide => meaning.calculated(:divide, left, right)
    :divide_small => arithmetic.small_quotient(left, right)
    :minimum => min(left, right)
    :maximum => max(left, right)
    :choose_less => if left < right { chosen } else { otherwise }
    :choose_equal => if left == right { chosen } else { otherwise }
  }
}

// What a tick puts in a cell.
pub spec fn Program.value(self, memory: Memory, senses: Senses, cell: Cell) -> i16 {
  opaque

  decreases cell

  if cell < first_sense { return memory[cell] }
  if cell < first_constant { return senses[cell - first_sense] }
  first = first_constant + @constants.size
  if cell < first { return @constants[cell - first_constant] }
  if cell >= first + @steps.size { return 0 }
  step = @steps[cell - first]
  if not step.reads_below(cell) { return 0 }
  step.kind.of(
    @value(memory, senses, step.left),
    @value(memory, senses, step.right),
    @value(memory, senses, step.chosen),
    @value(memory, senses, step.otherwise),
  )
}

// The pace and the turn that a tick asks for.
pub spec fn Program.move(self, memory: Memory, senses: Senses) -> (i16, i16) {
  (@value(memory, senses, @pace), @value(memory, senses, @turn))
}

// The registers that a tick leaves for the next.
pub spec fn Program.next_memory(self, memory: Memory, senses: Senses) -> Memory {
  sources = @memory else return memory
  [
    @value(memory, senses, sources[0]),
    @value(memory, senses, sources[1]),
    @value(memory, senses, sources[2]),
    @value(memory, senses, sources[3]),
    @value(memory, senses, sources[4]),
    @value(memory, senses, sources[5]),
    @value(memory, senses, sources[6]),
    @value(memory, senses, sources[7]),
  ]
}

// The registers after a tick for each item of the history.
pub spec fn Program.memory_after(self, history: [Senses]) -> Memory {
  claim if @memory is none { result == blank_memory }

  senses = history.last() else return blank_memory
  @next_memory(@memory_after(history[..history.size - 1]), senses)
}

// The pace and the turn in the history's last tick.
pub spec fn Program.last_move(self, history: [Senses]) -> (i16, i16) {
  senses = history.last() else return (0, 0)
  @move(@memory_after(history[..history.size - 1]), senses)
}

// It makes the code's moves, for any number of ticks, while the senses stay within these spans.
pub spec fn Program.acts_like(self, code: [Instruction], spans: [Span; sense_count]) -> Bool {
  every history: List<Senses> {
    if every senses in history { span.are_within(senses, spans) } {
      @last_move(history) == meaning.move(code, meaning.fresh(), history)
    }
  }
}
