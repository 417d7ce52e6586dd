// Turns working code into a program that makes the same moves in fewer steps.
//
// Evolved code is full of sums of constants, conditions that always hold and values that are worked
// out twice. The compiler follows one tick, and notes which value each register holds and what span
// it lies in. It then keeps only the values that a move depends on.
part compiler_proof, layout_proof

import ./hashing { bucket }
import ./instruction {
  Instruction, Operation, constants, first_constant, first_sense, max_code_size, pace_register,
  register_count, sense_count, slot_count, turn_register,
}
import ./meaning { Senses, Values }
import ./program { Cell, Kind, Memory, Program, Step, cell_count, small_dividend, small_divisor }
import ./span { Span }

// The program is only right for senses that stay within these spans.
pub fn compile(code: [Instruction], senses: [Span; sense_count]) -> Program {
  require code.size <= max_code_size
  proved require every sense in senses { sense.is_valid() }
  claim result.acts_like(code, senses)
  claim never panics
  claim terminates

  var graph = Graph {}
  graph.start(senses)
  at_start = held_at_start(code)
  held = graph.follow(code, at_start)
  var is_needed = [false; cell_count]
  remembered = graph.mark_needs(held, edit is_needed)
  compiled = graph.program(held, is_needed, remembered)
  proof same_moves(graph, code, senses, at_start, held, is_needed, compiled)
  compiled
}

// The value that each slot holds.
type Held = [Cell; slot_count]

// Adds the code's values, and returns those that the slots are left with.
inline fn Graph.follow(edit self, code: [Instruction], at_start: Held) -> Held {
  proved require @is_sound() and @has_all(at_start) and @size + code.size <= cell_count
  claim @extends(old self, code.size) and @has_all(result) and @follows(code, at_start, result)
  claim never panics
  claim terminates

  var held = at_start, first_condition = 0
  for at, instruction in code {
    // The slots hold what the code has left in them, up to the conditions that are still open.
    invariant is_chain(code, first_condition, at)
      and @follows(code[..first_condition], at_start, held)

    if instruction.is_condition() { continue }
    spec before = self
    conditions = code[first_condition..at]
    value = @assigned(instruction, conditions, held)
    proof follows_assignment(before, self, code, first_condition, at, at_start, held, value)
    held[instruction.target()] = value
    first_condition = at + 1
  }

  proof follows_to_end(self, code, first_condition, at_start, held)
  held
}

// Returns the value that an assignment leaves in its target, if it has these conditions.
inline fn Graph.assigned(
  edit self,
  assignment: Instruction,
  conditions: [Instruction],
  held: Held,
) -> Cell {
  proved require @is_sound() and @has_all(held) and @size + conditions.size < cell_count
  proved require not assignment.is_condition() and every test in conditions { test.is_condition() }
  claim @extends(old self, conditions.size + 1) and result < @size
  claim every cells: Cells {
    if @fits(cells) {
      cells[result] == assigned_in(cells, held, assignment, conditions)
    }
  }

  claim never panics
  claim terminates

  var value = @calculate(assignment.operation(), held[assignment.left()], held[assignment.right()])
  for done, condition in conditions {
    invariant @extends(old self, done + 1) and value < @size

    (left, right) = (held[condition.left()], held[condition.right()])
    value = @choose(condition.operation(), left, right, value, held[assignment.target()])
  }

  value
}

const zero = Cell(first_constant + (constants.find(0) else panic("0 is a constant")))

// Returns the value that each slot holds when a tick starts. A register that's never written is 0.
inline fn held_at_start(code: [Instruction]) -> Held {
  claim is_start(code, result)

  var written: u32 = 0, held: Held = [0; slot_count]
  for at, instruction in code {
    invariant every earlier in 0..at {
      code[earlier].is_condition() or (written >> code[earlier].target()) & 1 == 1
    }

    written |= u32(Int(not instruction.is_condition())) << instruction.target()
  }

  for slot in 0..slot_count { held[slot] = Cell(slot) }
  for register in 0..register_count {
    held[register] = if (written >> register) & 1 == 1 { Cell(register) } else { zero }
  }

  held
}

// An operand that isn't used names a sense, since nothing has to be kept for one.
const unused = Cell(first_sense)
const no_step = Step { kind: :add, left: unused, right: unused, chosen: unused, otherwise: unused }
const bucket_bits = 8

// The values of one tick, each with the step that makes it from earlier ones. The first are those
// of the slots. A value whose span is fixed is a constant, and has no step.
type Graph {
  size: Size = slot_count,
  steps: [Step; cell_count] = [no_step; cell_count],
  spans: [Span; cell_count] = [Span.of(0); cell_count],
  // The latest value with each hash. A collision only means that a value is worked out twice.
  recent: [Cell; 1 << bucket_bits] = [0; 1 << bucket_bits],
}

inline fn Graph.start(edit self, senses: [Span; sense_count]) {
  proved require self == Graph {} and every sense in senses { sense.is_valid() }
  claim @is_sound() and @size == slot_count and @has_slots(senses)

  for register in 0..register_count { @spans[register] = span.anything }
  for at, sense in senses { @spans[first_sense + at] = sense }
  for at, constant in constants {
    @spans[first_constant + at] = Span.of(constant)
    @recent[bucket(u64.wrap(constant), bucket_bits)] = Cell(first_constant + at)
  }
}

inline fn Graph.calculate(edit self, operation: Operation, left: Cell, right: Cell) -> Cell {
  proved require @has_room() and left < @size and right < @size and not operation.is_condition
  claim @extends(old self, 1) and result < @size
  claim every cells: Cells {
    if @fits(cells) {
      cells[result] == meaning.calculated(operation, cells[left], cells[right])
    }
  }

  claim never panics

  (a, b) = (@spans[left], @spans[right])
  result = Span.after(operation, a, b)
  if result.is_fixed() { return @constant(result.low) }
  kind: Kind = match operation {
    :add if a.is_just(0) => return right
    :add | :subtract if b.is_just(0) => return left
    :add => :add
    :subtract if left == right => return @constant(0)
    :subtract => :subtract
    :multiply if a.is_just(1) => return right
    :multiply | :divide if b.is_just(1) => return left
    :multiply => if result.reach() < i16.max_value() { :multiply_small } else { :multiply }
    :divide => if is_small_division(a, b) { :divide_small } else { :divide }
    :minimum | :maximum if left == right => return left
    :minimum if a.high <= b.low => return left
    :minimum if b.high <= a.low => return right
    :minimum => :minimum
    :maximum if a.low >= b.high => return left
    :maximum if b.low >= a.high => return right
    :maximum => :maximum
    :if_less | :if_equal => panic("a condition has no value of its own")
  }

  @add(Step { kind, left, right, chosen: unused, otherwise: unused }, result)
}

// A dividend that's below the small divisors gives 0 for all the larger ones too.
inline fn is_small_division(dividend: Span, divisor: Span) -> Bool {
  dividend.reach() < small_divisor
    or (dividend.reach() <= small_dividend and divisor.reach() <= small_divisor)
}

inline fn Graph.choose(
  edit self,
  condition: Operation,
  left: Cell,
  right: Cell,
  chosen: Cell,
  otherwise: Cell,
) -> Cell {
  proved require @has_room() and condition.is_condition
  proved require left < @size and right < @size and chosen < @size and otherwise < @size
  claim @extends(old self, 1) and result < @size
  claim every cells: Cells {
    if @fits(cells) {
      holds = meaning.calculated(condition, cells[left], cells[right]) == 1
      cells[result] == cells[if holds { chosen } else { otherwise }]
    }
  }

  claim never panics

  if left == right {
    return if condition is :if_equal { chosen } else { otherwise }
  }

  verdict = Span.after(condition, @spans[left], @spans[right])
  if verdict.is_fixed() {
    return if verdict.low == 1 { chosen } else { otherwise }
  }

  // A choice within another that has the same condition goes the same way.
  kind: Kind = if condition is :if_equal { :choose_equal } else { :choose_less }
  var step = Step { kind, left, right, chosen, otherwise }
  if test_alike(@steps[chosen], step) { step.chosen = @steps[chosen].chosen }
  if test_alike(@steps[otherwise], step) { step.otherwise = @steps[otherwise].otherwise }
  prove every cells: Cells {
    if @fits(cells) {
      holds = meaning.calculated(condition, cells[left], cells[right]) == 1
      cells[if holds { step.chosen } else { step.otherwise }]
        == cells[if holds { chosen } else { otherwise }]
    }
  }

  if step.chosen == step.otherwise { return step.chosen }

  result = @spans[step.chosen].joined(@spans[step.otherwise])
  if result.is_fixed() { @constant(result.low) } else { @add(step, result) }
}

inline fn test_alike(a: Step, b: Step) -> Bool {
  (a.kind == b.kind) & (a.left == b.left) & (a.right == b.right)
}

inline fn Graph.constant(edit self, value: i16) -> Cell {
  proved require @has_room()
  claim @extends(old self, 1) and result < @size
  claim every cells: Cells {
    if @fits(cells) { cells[result] == value }
  }

  claim never panics

  at = bucket(u64.wrap(value), bucket_bits)
  if not @spans[@recent[at]].is_just(value) { @recent[at] = @push(no_step, Span.of(value)) }
  @recent[at]
}

inline fn Graph.add(edit self, step: Step, bounds: Span) -> Cell {
  proved require @has_room() and @can_add(step, bounds, @size) and not bounds.is_fixed()
  claim @extends(old self, 1) and result < @size
  claim every cells: Cells {
    if @fits(cells) { cells[result] == step_in(cells, step) }
  }

  claim never panics

  // A cell needs less than 10 of its 16 bits, which leaves a gap in the key for the kind.
  operands =
    u64(step.left) | u64(step.right) << 16 | u64(step.chosen) << 32 | u64(step.otherwise) << 48
  at = bucket(operands +% (u64(Int(step.kind)) << 10), bucket_bits)
  known = @recent[at]
  if known < slot_count or @steps[known] != step or @spans[known] != bounds {
    @recent[at] = @push(step, bounds)
  }

  @recent[at]
}

inline fn Graph.push(edit self, step: Step, bounds: Span) -> Cell {
  proved require @has_room() and @can_add(step, bounds, @size)
  claim @extends(old self, 1) and result == old @size and @size == old @size + 1
  claim @steps[result] == step and @spans[result] == bounds
  claim never panics

  cell = Cell(@size)
  (@steps[cell], @spans[cell]) = (step, bounds)
  @size += 1
  cell
}

// For each value, whether the program keeps it.
type Needs = [Bool; cell_count]

// Marks the values that a move depends on, in this tick or a later one. Returns a bit for each
// register that has to be remembered.
inline fn Graph.mark_needs(self, held: Held, edit is_needed: Needs) -> u32 {
  proved require @is_sound() and @has_all(held)
  claim @is_closed(held, is_needed) and are_remembered(result, is_needed)
  claim never panics
  claim terminates

  var remembered: u32 = 0
  (is_needed[held[pace_register]], is_needed[held[turn_register]]) = (true, true)
  loop {
    invariant is_needed[held[pace_register]] and is_needed[held[turn_register]]
    decreases u32.max_value() - remembered

    spec at_first = is_needed
    for cell in reverse slot_count..@size {
      invariant includes(is_needed, at_first) and @has_operands(is_needed, cell)

      // Reading the first slot's lack of a step is quicker than a branch.
      step = @steps[if is_needed[cell] { cell } else { 0 }]
      (is_needed[step.left], is_needed[step.right]) = (true, true)
      (is_needed[step.chosen], is_needed[step.otherwise]) = (true, true)
    }

    before = remembered
    spec swept = is_needed
    for register in 0..register_count {
      invariant includes(is_needed, swept) and keeps_memory(remembered, held, is_needed)
      invariant remembered < 256 and remembered & before == before
      invariant if remembered == before {
        includes(swept, is_needed) and every earlier in 0..register {
          not is_needed[earlier] or has_register(before, earlier)
        }
      }

      if is_needed[register] {
        remembered |= u32(1) << register
        is_needed[held[register]] = true
      }
    }

    if remembered == before { return remembered }
  }
}

// Keeps the values that are needed, and gives them cells with no gaps.
inline fn Graph.program(self, held: Held, is_needed: Needs, remembered: u32) -> Program {
  proved require @is_sound() and @has_constants() and @has_all(held)
  proved require @is_closed(held, is_needed) and are_remembered(remembered, is_needed)
  claim @is_laid_out(held, is_needed, result)
  claim never panics
  claim terminates

  var fixed: [Cell; cell_count] = [0; cell_count], varying: [Cell; cell_count] = [0; cell_count]
  var fixed_count = 0, varying_count = 0
  for cell in first_constant..@size {
    invariant fixed_count + varying_count <= cell - first_constant
    invariant @lists(is_needed, true, cell, fixed, fixed_count)
    invariant @lists(is_needed, false, cell, varying, varying_count)

    (fixed[fixed_count], varying[varying_count]) = (Cell(cell), Cell(cell))
    fixed_count += Int(is_needed[cell] & @spans[cell].is_fixed())
    varying_count += Int(is_needed[cell] & (not @spans[cell].is_fixed()))
  }

  var renamed: [Cell; cell_count] = [0; cell_count]
  for slot in 0..first_constant { renamed[slot] = Cell(slot) }
  values = List.filled_by(fixed_count, at => {
    invariant @has_renamed(is_needed, renamed, first_constant + at)

    renamed[fixed[at]] = Cell(first_constant + at)
    @spans[fixed[at]].low
  })

  prove every at in 0..fixed_count { values[at] == @spans[fixed[at]].low }
  steps = List.filled_by(varying_count, at => {
    invariant @has_renamed(is_needed, renamed, first_constant + fixed_count + at)

    renamed[varying[at]] = Cell(first_constant + fixed_count + at)
    proof operands_come_first(self, held, is_needed, varying[at])
    step = @steps[varying[at]]
    Step {
      kind: step.kind,
      left: renamed[step.left],
      right: renamed[step.right],
      chosen: renamed[step.chosen],
      otherwise: renamed[step.otherwise],
    }
  })

  prove every at in 0..varying_count { @is_moved(is_needed, @steps[varying[at]], steps[at]) }
  var memory: [Cell; register_count] = [0; register_count]
  for register in 0..register_count {
    // A register that's needed takes its next value from the cell that the tick leaves it in.
    invariant every done in 0..register_count {
      memory[done] == if done < register and is_needed[done] { renamed[held[done]] } else { 0 }
    }

    if (remembered >> register) & 1 == 1 { memory[register] = renamed[held[register]] }
  }

  (pace, turn) = (renamed[held[pace_register]], renamed[held[turn_register]])
  Program(values, steps, pace, turn, if remembered == 0 { none } else { memory })
}
