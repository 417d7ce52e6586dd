// Why each heat gets what the program means. The cells are filled in order, each from earlier ones.
part of machine

// What one heat has in a cell.
pub spec fn Machine.at(self, cell: Int, heat: Int) -> i16 {
  if 0 <= cell < cell_count and 0 <= heat < heat_count {
    @cells[cell * heat_count + heat]
  } else {
    0
  }
}

pub spec fn Machine.holds(self, cell: Int, values: Row) -> Bool {
  every heat in 0..heat_count { @at(cell, heat) == values[heat] }
}

spec fn Machine.eight_from(self, cell: Int, heat: Int) -> [i16; 8] {
  [
    @at(cell, heat),
    @at(cell + 1, heat),
    @at(cell + 2, heat),
    @at(cell + 3, heat),
    @at(cell + 4, heat),
    @at(cell + 5, heat),
    @at(cell + 6, heat),
    @at(cell + 7, heat),
  ]
}

pub spec fn Machine.memory(self, heat: Int) -> Memory { @eight_from(0, heat) }

pub spec fn Machine.senses(self, heat: Int) -> Senses { @eight_from(first_sense, heat) }

pub spec fn memory_in(rows: Registers, heat: Int) -> Memory {
  require 0 <= heat < heat_count

  [
    rows[0][heat],
    rows[1][heat],
    rows[2][heat],
    rows[3][heat],
    rows[4][heat],
    rows[5][heat],
    rows[6][heat],
    rows[7][heat],
  ]
}

pub spec fn Machine.has_loaded(self, program: Program) -> Bool {
  @has_constants(program, program.constants.size) and @has_steps(program, program.steps.size)
}

spec fn Machine.has_constants(self, program: Program, count: Int) -> Bool {
  every cell in first_constant..first_constant + min(count, program.constants.size) {
    every heat in 0..heat_count { @at(cell, heat) == program.constants[cell - first_constant] }
  }
}

spec fn Machine.has_steps(self, program: Program, count: Int) -> Bool {
  first = program.first_result()
  every cell in first..first + min(count, program.steps.size) {
    step = program.steps[cell - first]
    (opcode, right) = decoded(step, if cell == first { cell_count } else { cell - 1 })
    @opcodes[cell] == opcode
      and @lefts[cell] == step.left * heat_count
      and @rights[cell] == right * heat_count
      and @chosens[cell] == step.chosen * heat_count
      and @otherwises[cell] == step.otherwise * heat_count
  }
}

// The first `count` cells have their values, for the tick that began with the machine at `start`.
spec fn Machine.has_filled(self, start: Machine, program: Program, count: Int) -> Bool {
  every cell in 0..min(count, cell_count) {
    every heat in 0..heat_count {
      @at(cell, heat) == program.value(start.memory(heat), start.senses(heat), Cell(cell))
    }
  }
}

spec fn Machine.has_remembered(self, before: Machine, sources: [Cell; register_count]) -> Bool {
  every cell in 0..cell_count {
    every heat in 0..heat_count {
      @at(cell, heat) == before.at(if cell < register_count { sources[cell] } else { cell }, heat)
    }
  }
}

spec fn Opcode.of(self, last: i16, left: i16, right: i16, chosen: i16, otherwise: i16) -> i16 {
  match self {
    :add => left.saturating_add(right)
    :add_last => last.saturating_add(right)
    :subtract => left.saturating_sub(right)
    :subtract_from_last => last.saturating_sub(right)
    :subtract_last => right.saturating_sub(last)
    :multiply => product(left, right)
    :multiply_small => left *% right
    :multiply_last => last *% right
    :divide => quotient(left, right)
    :divide_small => small_quotient(left, right)
    :divide_last => small_quotient(last, right)
    :divide_by_last => small_quotient(right, last)
    :minimum => min(left, right)
    :minimum_last => min(last, right)
    :maximum => max(left, right)
    :maximum_last => max(last, right)
    :less => if left < right { chosen } else { otherwise }
    :less_last_left => if last < right { chosen } else { otherwise }
    :less_last_right => if right < last { chosen } else { otherwise }
    :less_last_chosen => if left < right { last } else { otherwise }
    :less_last_otherwise => if left < right { chosen } else { last }
    :equal => if left == right { chosen } else { otherwise }
    :equal_last => if last == right { chosen } else { otherwise }
    :equal_last_chosen => if left == right { last } else { otherwise }
    :equal_last_otherwise => if left == right { chosen } else { last }
  }
}

spec fn Machine.step_result(self, cell: Int, last: i16, heat: Int) -> i16 {
  require 0 <= cell < cell_count, 0 <= heat < heat_count

  @opcodes[cell].of(
    last,
    @cells[@lefts[cell] + heat],
    @cells[@rights[cell] + heat],
    @cells[@chosens[cell] + heat],
    @cells[@otherwises[cell] + heat],
  )
}

proof fn decoding_is_right(machine: Machine, step: Step, last_cell: Int, last: i16, heat: Int) {
  require 0 <= last_cell <= cell_count
  require last_cell == cell_count or machine.at(last_cell, heat) == last

  spec left = machine.at(step.left, heat)
  spec chosen = machine.at(step.chosen, heat)
  spec otherwise = machine.at(step.otherwise, heat)
  spec loaded = decoded(step, last_cell)
  claim loaded.0.of(last, left, machine.at(loaded.1, heat), chosen, otherwise)
    == step.kind.of(left, machine.at(step.right, heat), chosen, otherwise)
}

proof fn step_is_right(
  machine: Machine,
  start: Machine,
  program: Program,
  cell: Int,
  last: Row,
  next: Row,
) {
  spec first = program.first_result()

  require machine.has_loaded(program), machine.has_filled(start, program, cell)
  require first <= cell < first + program.steps.size, cell == first or machine.holds(cell - 1, last)
  require every heat in 0..heat_count { next[heat] == machine.step_result(cell, last[heat], heat) }

  claim every heat in 0..heat_count {
    next[heat] == program.value(start.memory(heat), start.senses(heat), Cell(cell))
  } by {
    step = program.steps[cell - first]
    last_cell = if cell == first { cell_count } else { cell - 1 }
    decoding_is_right(machine, step, last_cell, last[heat], heat)
  }
}

proof fn memory_is_right(
  after: Machine,
  filled: Machine,
  start: Machine,
  program: Program,
  sources: [Cell; register_count],
) {
  require program.memory == sources, after.has_remembered(filled, sources)
  require filled.has_filled(start, program, program.first_result() + program.steps.size)
  claim every heat in 0..heat_count {
    after.memory(heat) == program.next_memory(start.memory(heat), start.senses(heat))
  }
}

proof fn memory_is_kept(filled: Machine, start: Machine, program: Program) {
  require filled.has_filled(start, program, register_count)
  claim every heat in 0..heat_count { filled.memory(heat) == start.memory(heat) }
}
