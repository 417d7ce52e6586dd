// Why each situation gets what the program means. The sheets are filled in order, each from earlier
// ones.
part of quiz

spec fn has_blank_registers(cells: [Sheet]) -> Bool {
  every cell in 0..min(register_count, cells.size), at in 0..quiz_size { cells[cell][at] == 0 }
}

spec fn has_constants(cells: [Sheet], program: Program, count: Int) -> Bool {
  cells.size >= program.first_result() + program.steps.size
    and every cell in first_constant..first_constant + min(count, program.constants.size) {
      every at in 0..quiz_size { cells[cell][at] == program.constants[cell - first_constant] }
    }
}

pub spec fn Examiner.has_loaded(self, program: Program) -> Bool {
  has_constants(@cells, program, program.constants.size)
}

spec fn Quiz.value(self, program: Program, cell: Int, at: Int) -> i16 {
  require 0 <= cell < cell_count, 0 <= at < quiz_size

  program.value(blank_memory, patch.readings(@grounds[at], @statuses[at]), Cell(cell))
}

spec fn are_filled(cells: [Sheet], program: Program, quiz: Quiz, count: Int) -> Bool {
  count <= min(cells.size, cell_count) and every cell in 0..count, at in 0..quiz_size {
    cells[cell][at] == quiz.value(program, cell, at)
  }
}

spec fn is_result(sheet: Sheet, cells: [Sheet], step: Step) -> Bool {
  step.reads_below(cells.size) and every at in 0..quiz_size {
    (chosen, otherwise) = (cells[step.chosen][at], cells[step.otherwise][at])
    sheet[at] == step.kind.of(cells[step.left][at], cells[step.right][at], chosen, otherwise)
  }
}

proof fn step_is_right(cells: [Sheet], program: Program, quiz: Quiz, cell: Int, sheet: Sheet) {
  spec first = program.first_result()

  require first <= cell < first + program.steps.size, are_filled(cells, program, quiz, cell)
  require is_result(sheet, cells, program.steps[cell - first])

  claim every at in 0..quiz_size { sheet[at] == quiz.value(program, cell, at) }
}
