// Why the program makes the code's moves. It keeps each value that a move depends on, in a new
// cell, and remembers the registers that those values read.
part of compiler

spec fn has_register(set: u32, register: Int) -> Bool {
  0 <= register < register_count and (set >> register) & 1 == 1
}

spec fn includes(more: Needs, fewer: Needs) -> Bool {
  every cell in 0..cell_count { more[cell] or not fewer[cell] }
}

spec fn keeps_memory(remembered: u32, held: Held, is_needed: Needs) -> Bool {
  every register in 0..register_count {
    if has_register(remembered, register) { is_needed[register] and is_needed[held[register]] }
  }
}

spec fn are_remembered(remembered: u32, is_needed: Needs) -> Bool {
  every register in 0..register_count { has_register(remembered, register) == is_needed[register] }
}

// Each needed value from this one on has its operands.
spec fn Graph.has_operands(self, is_needed: Needs, from: Int) -> Bool {
  every cell in max(from, slot_count)..min(@size, cell_count) {
    step = @steps[cell]
    if is_needed[cell] {
      is_needed[step.left]
        and is_needed[step.right]
        and is_needed[step.chosen]
        and is_needed[step.otherwise]
    }
  }
}

// The move is needed, and so is all that a needed value depends on.
spec fn Graph.is_closed(self, held: Held, is_needed: Needs) -> Bool {
  is_needed[held[pace_register]]
    and is_needed[held[turn_register]]
    and @has_operands(is_needed, slot_count)
    and every register in 0..register_count {
      if is_needed[register] { is_needed[held[register]] }
    }
}

// It becomes one of the program's constants if `fixed` is true, and otherwise one of its steps.
spec fn Graph.keeps(self, is_needed: Needs, fixed: Bool, cell: Int) -> Bool {
  first_constant <= cell < min(@size, cell_count)
    and is_needed[cell]
    and @spans[cell].is_fixed() == fixed
}

// How many such values come before this one.
spec fn Graph.rank(self, is_needed: Needs, fixed: Bool, cell: Int) -> Int {
  decreases cell
  claim result >= 0

  if cell <= first_constant { return 0 }
  @rank(is_needed, fixed, cell - 1) + if @keeps(is_needed, fixed, cell - 1) { 1 } else { 0 }
}

// The first `count` of the cells are such values, up to `end`.
spec fn Graph.lists(
  self,
  is_needed: Needs,
  fixed: Bool,
  end: Int,
  cells: [Cell; cell_count],
  count: Int,
) -> Bool {
  count == @rank(is_needed, fixed, end)
    and count <= cell_count
    and (every at in 0..count {
      @keeps(is_needed, fixed, cells[at]) and @rank(is_needed, fixed, cells[at]) == at
    })
    and every cell in first_constant..end {
      if @keeps(is_needed, fixed, cell) {
        @rank(is_needed, fixed, cell) < count and cells[@rank(is_needed, fixed, cell)] == cell
      }
    }
}

// Where a needed value is in the program.
spec fn Graph.place(self, is_needed: Needs, cell: Cell) -> Int {
  if cell < first_constant { return cell }
  if @spans[cell].is_fixed() { return first_constant + @rank(is_needed, true, cell) }
  first_constant + @rank(is_needed, true, @size) + @rank(is_needed, false, cell)
}

spec fn Graph.has_place(self, is_needed: Needs, cell: Cell) -> Bool {
  cell < @size and is_needed[cell]
}

// Each value whose place is below `end` has been given it.
spec fn Graph.has_renamed(self, is_needed: Needs, renamed: [Cell; cell_count], end: Int) -> Bool {
  every cell: Cell {
    if @has_place(is_needed, cell) and @place(is_needed, cell) < end {
      renamed[cell] == @place(is_needed, cell)
    }
  }
}

spec fn Graph.comes_first(self, is_needed: Needs, operand: Cell, cell: Cell) -> Bool {
  operand < cell
    and @has_place(is_needed, operand)
    and @place(is_needed, operand) < @place(is_needed, cell)
}

proof fn operands_come_first(graph: Graph, held: Held, is_needed: Needs, cell: Cell) {
  require graph.is_sound(), graph.is_closed(held, is_needed), graph.keeps(is_needed, false, cell)
  require cell >= slot_count

  spec step = graph.steps[cell]
  claim graph.comes_first(is_needed, step.left, cell)
  claim graph.comes_first(is_needed, step.right, cell)
  claim graph.comes_first(is_needed, step.chosen, cell)
  claim graph.comes_first(is_needed, step.otherwise, cell)
}

spec fn Graph.is_moved(self, is_needed: Needs, step: Step, moved: Step) -> Bool {
  moved.kind == step.kind
    and moved.left == @place(is_needed, step.left)
    and moved.right == @place(is_needed, step.right)
    and moved.chosen == @place(is_needed, step.chosen)
    and moved.otherwise == @place(is_needed, step.otherwise)
}

spec fn Graph.has_values(self, is_needed: Needs, compiled: Program) -> Bool {
  compiled.constants.size == @rank(is_needed, true, @size)
    and (every cell: Cell {
      at = @rank(is_needed, true, cell)
      if @keeps(is_needed, true, cell) {
        at < compiled.constants.size and compiled.constants[at] == @spans[cell].low
      }
    })
    and every cell: Cell {
      at = @rank(is_needed, false, cell)
      if @keeps(is_needed, false, cell) {
        at < compiled.steps.size and @is_moved(is_needed, @steps[cell], compiled.steps[at])
      }
    }
}

spec fn Graph.is_laid_out(self, held: Held, is_needed: Needs, compiled: Program) -> Bool {
  @has_values(is_needed, compiled)
    and compiled.pace == @place(is_needed, held[pace_register])
    and compiled.turn == @place(is_needed, held[turn_register])
    and every register in 0..register_count {
      if is_needed[register] {
        compiled.memory is some(sources) and sources[register] == @place(is_needed, held[register])
      }
    }
}

// A value's number, in a tick that starts with these slots.
spec fn Graph.number(self, start: Values, cell: Cell) -> i16 {
  opaque

  decreases cell

  if cell < slot_count { return start[cell] }
  step = @steps[cell]
  if @spans[cell].is_fixed() or not step.reads_below(cell) { return @spans[cell].low }
  step.kind.of(
    @number(start, step.left),
    @number(start, step.right),
    @number(start, step.chosen),
    @number(start, step.otherwise),
  )
}

spec fn Graph.numbers(self, start: Values) -> Cells {
  opaque

  claim every cell in 0..cell_count { result[cell] == @number(start, Cell(cell)) }

  var cells: Cells = [0; cell_count]
  for cell in 0..cell_count { cells[cell] = @number(start, Cell(cell)) }
  cells
}

spec fn Graph.allows(self, start: Values) -> Bool {
  every slot in 0..slot_count { @spans[slot].has(start[slot]) }
}

proof fn numbers_fit(graph: Graph, start: Values) {
  require graph.is_sound(), graph.allows(start)
  claim graph.fits(graph.numbers(start))
}

// The program has these senses, and the registers that it needs.
spec fn starts_alike(is_needed: Needs, memory: Memory, senses: Senses, start: Values) -> Bool {
  every slot in 0..first_constant {
    if slot >= first_sense {
      start[slot] == senses[slot - first_sense]
    } else {
      not is_needed[slot] or start[slot] == memory[slot]
    }
  }
}

proof fn same_value(
  graph: Graph,
  held: Held,
  is_needed: Needs,
  compiled: Program,
  memory: Memory,
  senses: Senses,
  start: Values,
  cell: Cell,
  place: Cell,
) {
  require graph.is_sound(), graph.has_constants(), graph.is_closed(held, is_needed)
  require graph.has_values(is_needed, compiled)
  require graph.allows(start), starts_alike(is_needed, memory, senses, start)
  require graph.has_place(is_needed, cell), place == graph.place(is_needed, cell)
  decreases cell
  claim compiled.value(memory, senses, place) == graph.number(start, cell)

  if graph.keeps(is_needed, false, cell) {
    (step, moved) = (graph.steps[cell], compiled.steps[graph.rank(is_needed, false, cell)])
    same_value(graph, held, is_needed, compiled, memory, senses, start, step.left, moved.left)
    same_value(graph, held, is_needed, compiled, memory, senses, start, step.right, moved.right)
    same_value(graph, held, is_needed, compiled, memory, senses, start, step.chosen, moved.chosen)
    same_value(
      graph, held, is_needed, compiled, memory, senses, start, step.otherwise, moved.otherwise,
    )
  }
}

spec fn Graph.has_constants(self) -> Bool {
  every slot in first_constant..slot_count { @spans[slot].is_fixed() }
}

spec fn writes(code: [Instruction], slot: Int) -> Bool {
  any at in 0..code.size { not code[at].is_condition() and code[at].target() == slot }
}

// Each slot holds its own value, or 0 if it's a register that's never written.
spec fn is_start(code: [Instruction], held: Held) -> Bool {
  every slot in 0..slot_count {
    held[slot] == slot or (slot < register_count and held[slot] == zero and not writes(code, slot))
  }
}

proof fn run_keeps(code: [Instruction], values: Values, slot: Int) {
  require 0 <= slot < slot_count, not writes(code, slot)
  decreases code.size
  claim meaning.run(code, values).values[slot] == values[slot]

  if code.size > 0 { run_keeps(code[..code.size - 1], values, slot) }
}

proof fn life_keeps(code: [Instruction], history: [Senses], slot: Int) {
  require 0 <= slot < first_sense or first_constant <= slot < slot_count, not writes(code, slot)
  decreases history.size
  claim meaning.lived(code, meaning.fresh(), history)[slot] == meaning.fresh()[slot]

  if history.last() is some(senses) {
    earlier = history[..history.size - 1]
    life_keeps(code, earlier, slot)
    run_keeps(code, meaning.sensed(meaning.lived(code, meaning.fresh(), earlier), senses), slot)
  }
}

// All that the compiler's stages have shown.
spec fn Graph.is_compiled(
  self,
  code: [Instruction],
  spans: [Span; sense_count],
  at_start: Held,
  held: Held,
  is_needed: Needs,
  compiled: Program,
) -> Bool {
  @is_sound()
    and @has_slots(spans)
    and is_start(code, at_start)
    and @has_all(held)
    and @follows(code, at_start, held)
    and @is_closed(held, is_needed)
    and @is_laid_out(held, is_needed, compiled)
}

// After a tick, each slot has the number of the value that it holds.
proof fn tick_is_run(
  graph: Graph,
  code: [Instruction],
  spans: [Span; sense_count],
  at_start: Held,
  held: Held,
  earlier: [Senses],
  senses: Senses,
) {
  require graph.is_sound(), graph.has_slots(spans), is_start(code, at_start)
  require graph.follows(code, at_start, held), span.are_within(senses, spans)

  spec start = meaning.sensed(meaning.lived(code, meaning.fresh(), earlier), senses)
  claim graph.allows(start)
  claim every slot in 0..slot_count {
    meaning.run(code, start).values[slot] == graph.number(start, held[slot])
  }

  prove every slot in first_constant..slot_count {
    start[slot] == constants[slot - first_constant]
  } by {
    life_keeps(code, earlier, slot)
  }

  numbers_fit(graph, start)
  cells = graph.numbers(start)
  prove every slot in 0..slot_count { cells[at_start[slot]] == start[slot] } by {
    unfold graph.number(start, at_start[slot])
    if at_start[slot] != slot { life_keeps(code, earlier, slot) }
  }
}

proof fn same_after_ticks(
  graph: Graph,
  code: [Instruction],
  spans: [Span; sense_count],
  at_start: Held,
  held: Held,
  is_needed: Needs,
  compiled: Program,
  history: [Senses],
) {
  require graph.is_compiled(code, spans, at_start, held, is_needed, compiled)
  require every senses in history { span.are_within(senses, spans) }
  decreases history.size

  spec values = meaning.lived(code, meaning.fresh(), history)
  claim every register in 0..register_count {
    not is_needed[register] or compiled.memory_after(history)[register] == values[register]
  }

  claim compiled.last_move(history) == (values[pace_register], values[turn_register])

  if history.last() is some(senses) {
    earlier = history[..history.size - 1]
    same_after_ticks(graph, code, spans, at_start, held, is_needed, compiled, earlier)
    tick_is_run(graph, code, spans, at_start, held, earlier, senses)
    start = meaning.sensed(meaning.lived(code, meaning.fresh(), earlier), senses)
    memory = compiled.memory_after(earlier)
    (pace, turn) = (held[pace_register], held[turn_register])
    same_value(graph, held, is_needed, compiled, memory, senses, start, pace, compiled.pace)
    same_value(graph, held, is_needed, compiled, memory, senses, start, turn, compiled.turn)
    prove every register in 0..register_count {
      if is_needed[register] {
        compiled.next_memory(memory, senses)[register] == values[register]
      }
    } by {
      if compiled.memory is some(sources) {
        (cell, place) = (held[register], sources[register])
        same_value(graph, held, is_needed, compiled, memory, senses, start, cell, place)
      }
    }
  }
}

proof fn same_moves(
  graph: Graph,
  code: [Instruction],
  spans: [Span; sense_count],
  at_start: Held,
  held: Held,
  is_needed: Needs,
  compiled: Program,
) {
  require graph.is_compiled(code, spans, at_start, held, is_needed, compiled)
  claim compiled.acts_like(code, spans)

  prove every history: List<Senses> {
    if every senses in history { span.are_within(senses, spans) } {
      compiled.last_move(history) == meaning.move(code, meaning.fresh(), history)
    }
  } by {
    same_after_ticks(graph, code, spans, at_start, held, is_needed, compiled, history)
  }
}
