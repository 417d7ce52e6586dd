// The interpreter. A snail races several heats, each on its own course, and the machine runs its
// brain for all of them at once. Each step is decoded once, and carried out by a few vector
// instructions. The heats may disagree about a condition, so a skip is a choice and not a jump.
import ./arithmetic { product, quotient, small_quotient }
import ./instruction { Sense, first_constant, register_count }
import ./program { Cell, Program, cell_count }

// Sixteen 16-bit numbers fill one AVX2 register.
pub const heat_count = 16

// One number for each heat.
pub type Row = [i16; heat_count]

pub type Registers = [Row; register_count]

pub const blank_registers: Registers = [[0; heat_count]; register_count]

// Where a cell's row starts. The processor can add this to an address for free.
type Offset = u16 where it <= (cell_count - 1) * heat_count

// Most steps use the result of the one before, and a name such as `subtract_last` says which
// operand that is. It's still in one of the processor's registers, so there's no wait for memory.
type Opcode =
  | add
  | add_last
  | subtract
  | subtract_from_last
  | subtract_last
  | multiply
  | multiply_small
  | multiply_last
  | divide
  | divide_small
  | divide_last
  | divide_by_last
  | minimum
  | minimum_last
  | maximum
  | maximum_last
  | less
  | less_last_left
  | less_last_right
  | less_last_chosen
  | less_last_otherwise
  | equal
  | equal_last
  | equal_last_chosen
  | equal_last_otherwise

// The opcode for each kind of step, by which operand is the last result: none, left, right, chosen
// or otherwise.
const opcodes: [[Opcode; 5]; 10] = [
  [:add, :add_last, :add_last, :add, :add],
  [:subtract, :subtract_from_last, :subtract_last, :subtract, :subtract],
  [:multiply; 5],
  [:multiply_small, :multiply_last, :multiply_last, :multiply_small, :multiply_small],
  [:divide; 5],
  [:divide_small, :divide_last, :divide_by_last, :divide_small, :divide_small],
  [:minimum, :minimum_last, :minimum_last, :minimum, :minimum],
  [:maximum, :maximum_last, :maximum_last, :maximum, :maximum],
  [:less, :less_last_left, :less_last_right, :less_last_chosen, :less_last_otherwise],
  [:equal, :equal_last, :equal_last, :equal_last_chosen, :equal_last_otherwise],
]

// Beside the cells is the loaded step that fills each of them.
pub type Machine {
  cells: [i16; cell_count * heat_count] = [0; cell_count * heat_count],
  opcodes: [Opcode; cell_count] = [:add; cell_count],
  lefts: [Offset; cell_count] = [0; cell_count],
  rights: [Offset; cell_count] = [0; cell_count],
  chosens: [Offset; cell_count] = [0; cell_count],
  otherwises: [Offset; cell_count] = [0; cell_count],
}

pub inline fn Machine.new() -> Machine { Machine {} }

// Gets ready to run the program, from these registers on.
pub inline fn Machine.load(edit self, program: Program, registers: Registers) {
  for at, values in registers { @put(at, values) }
  for at, constant in program.constants { @put(first_constant + at, [constant; heat_count]) }
  for at, step in program.steps {
    cell = program.first_result() + at
    last = if at == 0 { cell_count } else { cell - 1 }
    var use = 0
    use = if step.otherwise == last { 4 } else { use }
    use = if step.chosen == last { 3 } else { use }
    use = if step.right == last { 2 } else { use }
    use = if step.left == last { 1 } else { use }
    opcode = opcodes[Int(step.kind)][use]

    // If the last result is one of the two sides, the opcode reads the other from `rights`.
    swaps = (use == 2) & (opcode != opcodes[Int(step.kind)][0])
    @opcodes[cell] = opcode
    @lefts[cell] = offset(step.left)
    @rights[cell] = offset(if swaps { step.left } else { step.right })
    @chosens[cell] = offset(step.chosen)
    @otherwises[cell] = offset(step.otherwise)
  }
}

inline fn offset(cell: Cell) -> Offset { Offset(cell * heat_count) }

inline fn Machine.get(self, start: Offset) -> Row { row(k => @cells[Int(start) + k]) }

inline fn Machine.put(edit self, cell: Size, values: Row) {
  require cell < cell_count

  for k in 0..heat_count { @cells[cell * heat_count + k] = values[k] }
}

pub inline fn Machine.registers(self) -> Registers {
  var registers = blank_registers
  for at in 0..register_count { registers[at] = @get(offset(Cell(at))) }
  registers
}

pub inline fn Machine.feel(edit self, sense: Sense, values: Row) { @put(sense.slot(), values) }

// Runs the loaded program once in every heat, and returns the paces and the turns. Call it from a
// `simd fn`, to get the wide vectors.
pub inline fn Machine.tick(edit self, program: Program) -> (Row, Row) {
  var last = [i16(0); heat_count]
  for cell in program.first_result()..program.first_result() + program.steps.size {
    last = match @opcodes[cell] {
      :add => sum(@left(cell), @right(cell))
      :add_last => sum(last, @right(cell))
      :subtract => difference(@left(cell), @right(cell))
      :subtract_from_last => difference(last, @right(cell))
      :subtract_last => difference(@right(cell), last)
      :multiply => combine(@left(cell), @right(cell), (a, b) => product(a, b))
      :multiply_small => combine(@left(cell), @right(cell), (a, b) => a *% b)
      :multiply_last => combine(last, @right(cell), (a, b) => a *% b)
      :divide => combine(@left(cell), @right(cell), (a, b) => quotient(a, b))
      :divide_small => ratio(@left(cell), @right(cell))
      :divide_last => ratio(last, @right(cell))
      :divide_by_last => ratio(@right(cell), last)
      :minimum => combine(@left(cell), @right(cell), (a, b) => min(a, b))
      :minimum_last => combine(last, @right(cell), (a, b) => min(a, b))
      :maximum => combine(@left(cell), @right(cell), (a, b) => max(a, b))
      :maximum_last => combine(last, @right(cell), (a, b) => max(a, b))
      :less => if_less(@left(cell), @right(cell), @chosen(cell), @otherwise(cell))
      :less_last_left => if_less(last, @right(cell), @chosen(cell), @otherwise(cell))
      :less_last_right => if_less(@right(cell), last, @chosen(cell), @otherwise(cell))
      :less_last_chosen => if_less(@left(cell), @right(cell), last, @otherwise(cell))
      :less_last_otherwise => if_less(@left(cell), @right(cell), @chosen(cell), last)
      :equal => if_equal(@left(cell), @right(cell), @chosen(cell), @otherwise(cell))
      :equal_last => if_equal(last, @right(cell), @chosen(cell), @otherwise(cell))
      :equal_last_chosen => if_equal(@left(cell), @right(cell), last, @otherwise(cell))
      :equal_last_otherwise => if_equal(@left(cell), @right(cell), @chosen(cell), last)
    }

    @put(cell, last)
  }

  move = (@get(offset(program.pace)), @get(offset(program.turn)))
  if program.memory is some(sources) {
    // One register may take another's old value, so all are read before any is written.
    (r0, r1) = (@get(offset(sources[0])), @get(offset(sources[1])))
    (r2, r3) = (@get(offset(sources[2])), @get(offset(sources[3])))
    (r4, r5) = (@get(offset(sources[4])), @get(offset(sources[5])))
    (r6, r7) = (@get(offset(sources[6])), @get(offset(sources[7])))
    for at, values in [r0, r1, r2, r3, r4, r5, r6, r7] { @put(at, values) }
  }

  move
}

inline fn Machine.left(self, cell: Size) -> Row { @get(@lefts[cell]) }

inline fn Machine.right(self, cell: Size) -> Row { @get(@rights[cell]) }

inline fn Machine.chosen(self, cell: Size) -> Row { @get(@chosens[cell]) }

inline fn Machine.otherwise(self, cell: Size) -> Row { @get(@otherwises[cell]) }

inline fn sum(a: Row, b: Row) -> Row { row(k => a[k].saturating_add(b[k])) }

inline fn difference(a: Row, b: Row) -> Row { row(k => a[k].saturating_sub(b[k])) }

inline fn ratio(a: Row, b: Row) -> Row { row(k => small_quotient(a[k], b[k])) }

inline fn if_less(a: Row, b: Row, chosen: Row, otherwise: Row) -> Row {
  row(k => if a[k] < b[k] { chosen[k] } else { otherwise[k] })
}

inline fn if_equal(a: Row, b: Row, chosen: Row, otherwise: Row) -> Row {
  row(k => if a[k] == b[k] { chosen[k] } else { otherwise[k] })
}

inline fn combine(left: Row, right: Row, operation: fn(i16, i16) -> i16) -> Row {
  row(k => operation(left[k], right[k]))
}

pub inline fn row(value: fn(Size) -> i16) -> Row {
  var values = [i16(0); heat_count]
  for heat in 0..heat_count { values[heat] = value(heat) }
  values
}
