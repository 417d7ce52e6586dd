// Why a tick's values are those of the code. Each value stands for an equation, and adding one only
// narrows the numbers that fit them all. So what's shown of those numbers stays true to the end.
part of compiler

// A number for each value.
type Cells = [i16; cell_count]

spec fn step_in(cells: Cells, step: Step) -> i16 {
  step.kind.of(cells[step.left], cells[step.right], cells[step.chosen], cells[step.otherwise])
}

spec fn Graph.has_step(self, cell: Int) -> Bool {
  slot_count <= cell < cell_count and not @spans[cell].is_fixed()
}

// Each number is within its span, and is what its step gives.
spec fn Graph.fits(self, cells: Cells) -> Bool {
  every cell in 0..min(@size, cell_count) {
    @spans[cell].has(cells[cell])
      and (not @has_step(cell) or cells[cell] == step_in(cells, @steps[cell]))
  }
}

spec fn stays_within(kind: Kind, a: Span, b: Span, c: Span, d: Span, bounds: Span) -> Bool {
  every left: i16, right: i16, chosen: i16, otherwise: i16 {
    if a.has(left) and b.has(right) and c.has(chosen) and d.has(otherwise) {
      bounds.has(kind.of(left, right, chosen, otherwise))
    }
  }
}

// The value in this cell can have this step and span.
spec fn Graph.can_add(self, step: Step, bounds: Span, cell: Int) -> Bool {
  bounds.is_valid()
    and if cell < slot_count or bounds.is_fixed() {
      step == no_step
    } else {
      step.reads_below(cell)
        and stays_within(
          step.kind,
          @spans[step.left],
          @spans[step.right],
          @spans[step.chosen],
          @spans[step.otherwise],
          bounds,
        )
    }
}

spec fn Graph.is_sound(self) -> Bool {
  slot_count <= @size <= cell_count
    and (every cell in 0..@size { @can_add(@steps[cell], @spans[cell], cell) })
    and every at in 0..1 << bucket_bits { @recent[at] < @size }
}

spec fn Graph.has_room(self) -> Bool { @is_sound() and @size < cell_count }

spec fn Graph.has_all(self, held: Held) -> Bool {
  every slot in 0..slot_count { held[slot] < @size }
}

spec fn Graph.has_slots(self, senses: [Span; sense_count]) -> Bool {
  every slot in 0..slot_count {
    @spans[slot]
      == if slot < first_sense {
        span.anything
      } else if slot < first_constant {
        senses[slot - first_sense]
      } else {
        Span.of(constants[slot - first_constant])
      }
  }
}

// It's the earlier graph, with at most this many more values.
spec fn Graph.extends(self, earlier: Graph, most: Int) -> Bool {
  @is_sound()
    and earlier.size <= @size <= earlier.size + most
    and (every slot in 0..slot_count { @spans[slot] == earlier.spans[slot] })
    and every cells: Cells {
      if @fits(cells) { earlier.fits(cells) }
    }
}

spec fn holds(cells: Cells, held: Held, values: Values) -> Bool {
  every slot in 0..slot_count { cells[held[slot]] == values[slot] }
}

// If the slots start with the numbers of `at_start`, the code leaves them with those of `held`.
spec fn Graph.follows(self, code: [Instruction], at_start: Held, held: Held) -> Bool {
  every cells: Cells, start: Values {
    if @fits(cells) and holds(cells, at_start, start) {
      holds(cells, held, meaning.run(code, start).values)
    }
  }
}

spec fn result_in(cells: Cells, held: Held, instruction: Instruction) -> i16 {
  (left, right) = (held[instruction.left()], held[instruction.right()])
  meaning.calculated(instruction.operation(), cells[left], cells[right])
}

spec fn all_hold(cells: Cells, held: Held, conditions: [Instruction]) -> Bool {
  last = conditions.last() else return true
  all_hold(cells, held, conditions[..conditions.size - 1]) and result_in(cells, held, last) == 1
}

spec fn assigned_in(
  cells: Cells,
  held: Held,
  assignment: Instruction,
  conditions: [Instruction],
) -> i16 {
  if all_hold(cells, held, conditions) {
    result_in(cells, held, assignment)
  } else {
    cells[held[assignment.target()]]
  }
}

// These instructions are all conditions, and the one before them isn't.
spec fn is_chain(code: [Instruction], from: Int, to: Int) -> Bool {
  0 <= from <= to <= code.size
    and (from == 0 or not code[from - 1].is_condition())
    and every at in from..to { code[at].is_condition() }
}

proof fn run_of_chain(
  code: [Instruction],
  from: Int,
  to: Int,
  cells: Cells,
  held: Held,
  start: Values,
) {
  require is_chain(code, from, to), holds(cells, held, meaning.run(code[..from], start).values)
  decreases to - from
  claim meaning.run(code[..to], start).values == meaning.run(code[..from], start).values
  claim meaning.run(code[..to], start).is_enabled == all_hold(cells, held, code[from..to])

  if from < to { run_of_chain(code, from, to - 1, cells, held, start) }
}

proof fn follows_assignment(
  before: Graph,
  after: Graph,
  code: [Instruction],
  from: Int,
  at: Int,
  at_start: Held,
  held: Held,
  value: Cell,
) {
  require is_chain(code, from, at), at < code.size, not code[at].is_condition()
  require before.follows(code[..from], at_start, held)
  require every cells: Cells {
    if after.fits(cells) {
      before.fits(cells) and cells[value] == assigned_in(cells, held, code[at], code[from..at])
    }
  }

  spec next = with_held(held, code[at].target(), value)
  claim after.follows(code[..at + 1], at_start, next)

  prove every cells: Cells, start: Values {
    if after.fits(cells) and holds(cells, at_start, start) {
      holds(cells, next, meaning.run(code[..at + 1], start).values)
    }
  } by {
    run_of_chain(code, from, at, cells, held, start)
  }
}

spec fn with_held(held: Held, slot: u8, value: Cell) -> Held {
  var next = held
  if slot < slot_count { next[slot] = value }
  next
}

proof fn follows_to_end(graph: Graph, code: [Instruction], from: Int, at_start: Held, held: Held) {
  require is_chain(code, from, code.size), graph.follows(code[..from], at_start, held)
  claim graph.follows(code, at_start, held)
}
