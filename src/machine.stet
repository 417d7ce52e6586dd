// The interpreter. A snail races several heats, each on its own course, and the machine runs its
// brain for all of them at once. Each step is decoded once, and carried out by a few vector
// instructions. The heats may disagree about a condition, so a skip is a choice and not a jump.
part machine_proof

import ./arithmetic { product, quotient, small_quotient }
import ./instruction { Sense, first_constant, first_sense, register_count }
import ./meaning { Senses }
import ./program { Cell, Memory, Program, Step, cell_count }

// Sixteen 16-bit numbers fill one AVX2 register.
pub const heat_count = 16

// One number for each heat.
pub type Row = [i16; heat_count]

pub type Registers = [Row; register_count]

pub const blank_registers: Registers = [[0; heat_count]; register_count]

// Where a cell's row starts. The processor can add this to an address for free.
type Offset = u16 where it <= (cell_count - 1) * heat_count

// Most steps use the result of the one before, and a name such as `subtract_last` says which
// operand that is. It's still in one of the processor's registers, so there's no wait for memory.
type Opcode =
  | add
  | add_last
  | subtract
  | subtract_from_last
  | subtract_last
  | multiply
  | multiply_small
  | multiply_last
  | divide
  | divide_small
  | divide_last
  | divide_by_last
  | minimum
  | minimum_last
  | maximum
  | maximum_last
  | less
  | less_last_left
  | less_last_right
  | less_last_chosen
  | less_last_otherwise
  | equal
  | equal_last
  | equal_last_chosen
  | equal_last_otherwise

// The opcode for each kind of step, by which operand is the last result: none, left, right, chosen
// or otherwise.
const opcodes: [[Opcode; 5]; 10] = [
  [:add, :add_last, :add_last, :add, :add],
  [:subtract, :subtract_from_last, :subtract_last, :subtract, :subtract],
  [:multiply; 5],
  [:multiply_small, :multiply_last, :multiply_last, :multiply_small, :multiply_small],
  [:divide; 5],
  [:divide_small, :divide_last, :divide_by_last, :divide_small, :divide_small],
  [:minimum, :minimum_last, :minimum_last, :minimum, :minimum],
  [:maximum, :maximum_last, :maximum_last, :maximum, :maximum],
  [:less, :less_last_left, :less_last_right, :less_last_chosen, :less_last_otherwise],
  [:equal, :equal_last, :equal_last, :equal_last_chosen, :equal_last_otherwise],
]

// Beside the cells is the loaded step that fills each of them.
pub type Machine {
  cells: [i16; cell_count * heat_count] = [0; cell_count * heat_count],
  opcodes: [Opcode; cell_count] = [:add; cell_count],
  lefts: [Offset; cell_count] = [0; cell_count],
  rights: [Offset; cell_count] = [0; cell_count],
  chosens: [Offset; cell_count] = [0; cell_count],
  otherwises: [Offset; cell_count] = [0; cell_count],
}

pub inline fn Machine.new() -> Machine { Machine {} }

// Gets ready to run the program, from these registers on.
pub inline fn Machine.load(edit self, program: Program, registers: Registers) {
  claim @has_loaded(program)
  claim every heat in 0..heat_count { @memory(heat) == memory_in(registers, heat) }
  claim never panics
  claim terminates

  for at, values in registers {
    invariant every cell in 0..at { @holds(cell, registers[cell]) }

    @put(at, values)
  }

  for at, constant in program.constants {
    invariant @has_constants(program, at)

    @put(first_constant + at, [constant; heat_count])
  }

  for at, step in program.steps {
    cell = program.first_result() + at
    (opcode, right) = decoded(step, if at == 0 { cell_count } else { cell - 1 })
    @opcodes[cell] = opcode
    @lefts[cell] = offset(step.left)
    @rights[cell] = offset(right)
    @chosens[cell] = offset(step.chosen)
    @otherwises[cell] = offset(step.otherwise)
  }
}

// Returns the opcode for a step that follows the one in the cell `last`, and what goes in `rights`.
inline fn decoded(step: Step, last: Int) -> (Opcode, Cell) {
  var use = 0
  use = if step.otherwise == last { 4 } else { use }
  use = if step.chosen == last { 3 } else { use }
  use = if step.right == last { 2 } else { use }
  use = if step.left == last { 1 } else { use }
  opcode = opcodes[Int(step.kind)][use]

  // If the last result is one of the two sides, the opcode reads the other from `rights`.
  swaps = (use == 2) & (opcode != opcodes[Int(step.kind)][0])
  (opcode, if swaps { step.left } else { step.right })
}

inline fn offset(cell: Cell) -> Offset { Offset(cell * heat_count) }

inline fn Machine.get(self, start: Offset) -> Row {
  claim every heat in 0..heat_count { result[heat] == @cells[start + heat] }

  row(k => @cells[Int(start) + k])
}

inline fn Machine.put(edit self, cell: Size, values: Row) {
  require cell < cell_count
  claim @holds(cell, values)
  claim every other in 0..cell_count {
    every heat in 0..heat_count {
      other == cell or @at(other, heat) == (old self).at(other, heat)
    }
  }

  for k in 0..heat_count { @cells[cell * heat_count + k] = values[k] }
}

pub inline fn Machine.registers(self) -> Registers {
  claim every heat in 0..heat_count { memory_in(result, heat) == @memory(heat) }

  var registers = blank_registers
  for at in 0..register_count { registers[at] = @get(offset(Cell(at))) }

  registers
}

pub inline fn Machine.feel(edit self, sense: Sense, values: Row) { @put(sense.slot(), values) }

// Runs the loaded program once in every heat, and returns the paces and the turns. Call it from a
// `simd fn`, to get the wide vectors.
pub inline fn Machine.tick(edit self, program: Program) -> (Row, Row) {
  proved require @has_loaded(program)

  // Each heat gets what the program means, whatever the others do.
  claim every heat in 0..heat_count {
    (memory, senses) = ((old self).memory(heat), (old self).senses(heat))
    (result.0[heat], result.1[heat]) == program.move(memory, senses)
      and @memory(heat) == program.next_memory(memory, senses)
  }

  claim @has_loaded(program)
  claim never panics
  claim terminates

  var last = [i16(0); heat_count]
  for cell in program.first_result()..program.first_result() + program.steps.size {
    invariant @has_loaded(program) and @has_filled(old self, program, cell)

    // This is why an opcode may read `last` in place of the cell before.
    invariant cell == program.first_result() or @holds(cell - 1, last)

    spec earlier = last
    last = @run_step(cell, last)
    proof step_is_right(self, old self, program, cell, earlier, last)
    @put(cell, last)
  }

  move = (@get(offset(program.pace)), @get(offset(program.turn)))
  prove every heat in 0..heat_count {
    move.0[heat] == @at(program.pace, heat) and move.1[heat] == @at(program.turn, heat)
  }

  spec filled = self
  if program.memory is some(sources) {
    @remember(sources)
    proof memory_is_right(self, filled, old self, program, sources)
  } else {
    proof memory_is_kept(self, old self, program)
  }

  move
}

inline fn Machine.run_step(self, cell: Size, last: Row) -> Row {
  require cell < cell_count
  claim every heat in 0..heat_count { result[heat] == @step_result(cell, last[heat], heat) }

  match @opcodes[cell] {
    :add => sum(@left(cell), @right(cell))
    :add_last => sum(last, @right(cell))
    :subtract => difference(@left(cell), @right(cell))
    :subtract_from_last => difference(last, @right(cell))
    :subtract_last => difference(@right(cell), last)
    :multiply => combine(@left(cell), @right(cell), (a, b) => product(a, b))
    :multiply_small => combine(@left(cell), @right(cell), (a, b) => a *% b)
    :multiply_last => combine(last, @right(cell), (a, b) => a *% b)
    :divide => combine(@left(cell), @right(cell), (a, b) => quotient(a, b))
    :divide_small => ratio(@left(cell), @right(cell))
    :divide_last => ratio(last, @right(cell))
    :divide_by_last => ratio(@right(cell), last)
    :minimum => combine(@left(cell), @right(cell), (a, b) => min(a, b))
    :minimum_last => combine(last, @right(cell), (a, b) => min(a, b))
    :maximum => combine(@left(cell), @right(cell), (a, b) => max(a, b))
    :maximum_last => combine(last, @right(cell), (a, b) => max(a, b))
    :less => if_less(@left(cell), @right(cell), @chosen(cell), @otherwise(cell))
    :less_last_left => if_less(last, @right(cell), @chosen(cell), @otherwise(cell))
    :less_last_right => if_less(@right(cell), last, @chosen(cell), @otherwise(cell))
    :less_last_chosen => if_less(@left(cell), @right(cell), last, @otherwise(cell))
    :less_last_otherwise => if_less(@left(cell), @right(cell), @chosen(cell), last)
    :equal => if_equal(@left(cell), @right(cell), @chosen(cell), @otherwise(cell))
    :equal_last => if_equal(last, @right(cell), @chosen(cell), @otherwise(cell))
    :equal_last_chosen => if_equal(@left(cell), @right(cell), last, @otherwise(cell))
    :equal_last_otherwise => if_equal(@left(cell), @right(cell), @chosen(cell), last)
  }
}

// One register may take another's old value, so all are read before any is written.
inline fn Machine.remember(edit self, sources: [Cell; register_count]) {
  claim @has_remembered(old self, sources)

  (r0, r1) = (@get(offset(sources[0])), @get(offset(sources[1])))
  (r2, r3) = (@get(offset(sources[2])), @get(offset(sources[3])))
  (r4, r5) = (@get(offset(sources[4])), @get(offset(sources[5])))
  (r6, r7) = (@get(offset(sources[6])), @get(offset(sources[7])))
  rows = [r0, r1, r2, r3, r4, r5, r6, r7]
  for at, values in rows {
    invariant every cell in 0..at { @holds(cell, rows[cell]) }
    invariant every cell in at..cell_count {
      every heat in 0..heat_count { @at(cell, heat) == (old self).at(cell, heat) }
    }

    @put(at, values)
  }
}

inline fn Machine.left(self, cell: Size) -> Row { @get(@lefts[cell]) }

inline fn Machine.right(self, cell: Size) -> Row { @get(@rights[cell]) }

inline fn Machine.chosen(self, cell: Size) -> Row { @get(@chosens[cell]) }

inline fn Machine.otherwise(self, cell: Size) -> Row { @get(@otherwises[cell]) }

inline fn sum(a: Row, b: Row) -> Row { row(k => a[k].saturating_add(b[k])) }

inline fn difference(a: Row, b: Row) -> Row { row(k => a[k].saturating_sub(b[k])) }

inline fn ratio(a: Row, b: Row) -> Row { row(k => small_quotient(a[k], b[k])) }

inline fn if_less(a: Row, b: Row, chosen: Row, otherwise: Row) -> Row {
  row(k => if a[k] < b[k] { chosen[k] } else { otherwise[k] })
}

inline fn if_equal(a: Row, b: Row, chosen: Row, otherwise: Row) -> Row {
  row(k => if a[k] == b[k] { chosen[k] } else { otherwise[k] })
}

inline fn combine(left: Row, right: Row, operation: fn(i16, i16) -> i16) -> Row {
  row(k => operation(left[k], right[k]))
}

pub inline fn row(value: fn(Size) -> i16) -> Row {
  var values = [i16(0); heat_count]
  for heat in 0..heat_count { values[heat] = value(heat) }
  values
}
