// A quiz asks a brain what it would do in many situations at once. No answer has to wait for
// another, and each step is decoded once for them all, so this is several times quicker than
// racing. It only suits a program that has no memory.
part quiz_proof

import cpu/simd512
import ./arithmetic { product, quotient, small_quotient }
import ./heats { Pace, Turn, actual_pace, actual_turn }
import ./instruction { first_constant, first_sense, register_count }
import ./patch
import ./program { Cell, Program, Step, blank_memory, cell_count }

pub const quiz_size = 128

pub type Answers = [u8; quiz_size]

// The situations are in the form that `patch.reading` takes. In a blank one a snail has no energy,
// so every brain gives the answer 0.
pub data Quiz {
  grounds: [u16; quiz_size] = [0; quiz_size],
  statuses: [u16; quiz_size] = [0; quiz_size],
  answers: Answers = [0; quiz_size],
}

// A snail that doesn't move doesn't turn, so each move has its own answer.
pub inline fn answer_for(pace: Pace, turn: Turn) -> u8 { u8.wrap(pace * 4 + turn) }

// The answer for the move that a program with no memory makes in this situation.
pub spec fn right_answer(program: Program, ground: u16, status: u16) -> u8 {
  (pace, turn) = heats.move_in(program, blank_memory, ground, status)
  answer_for(pace, turn)
}

// Another core may have written the quiz, so it pays to ask for it early.
pub inline fn Quiz.prefetch(self) {
  for line in 0..quiz_size / 32 {
    @grounds.prefetch(line * 32)
    @statuses.prefetch(line * 32)
  }

  for line in 0..quiz_size / 64 { @answers.prefetch(line * 64) }
}

// A cell's value in each situation.
type Sheet = [i16; quiz_size]

// Starting with this much room leaves the heap with one size of spare block, and not dozens.
const usual_cells = 128

pub type Examiner { cells: List<Sheet> = [] }
  claim has_blank_registers(@cells)

pub fn Examiner.new() -> Examiner { Examiner {} }

pub simd fn Examiner.load(edit self, program: Program) {
  require program.memory is none
  claim @has_loaded(program)
  claim never panics
  claim terminates

  simd512.enable()
  if @cells.is_empty() { @cells.reserve(usual_cells) }
  @cells.grow_to(program.first_result() + program.steps.size, [0; quiz_size])
  for at, constant in program.constants { fill(edit @cells[first_constant + at], _ => constant) }
}

// Returns the loaded program's answers. Call it from a `simd fn`.
pub inline fn Examiner.ask(edit self, program: Program, quiz: Quiz) -> Answers {
  proved require @has_loaded(program)
  claim every at in 0..quiz_size {
    result[at] == right_answer(program, quiz.grounds[at], quiz.statuses[at])
  }

  claim @has_loaded(program)
  claim never panics
  claim terminates

  edit cells = @cells[..]
  patch.for_each_sense(sense => {
    fill(edit cells[sense.slot()], at => patch.reading(sense, quiz.grounds[at], quiz.statuses[at]))
  })

  for at, step in program.steps {
    cell = program.first_result() + at
    spec before = cells[..cell]
    run_step(cells[..cell], step, edit cells[cell])
    proof step_is_right(before, program, quiz, cell, cells[cell])
  }

  paces = cells[program.pace]
  turns = cells[program.turn]
  var answers = [u8(0); quiz_size]
  for strip in 0..quiz_size / strip_size {
    start = strip * strip_size
    for k in 0..strip_size {
      pace = actual_pace(paces[start + k], patch.energy_in(quiz.statuses[start + k]))
      answers[start + k] = answer_for(pace, actual_turn(turns[start + k], pace))
    }
  }

  answers
}

inline fn run_step(cells: [Sheet], step: Step, edit sheet: Sheet) {
  proved require step.reads_below(cells.size)
  claim is_result(sheet, cells, step)
  claim never panics

  left = cells[step.left]
  right = cells[step.right]
  match step.kind {
    :add => fill(edit sheet, at => left[at].saturating_add(right[at]))
    :subtract => fill(edit sheet, at => left[at].saturating_sub(right[at]))
    :multiply => fill_narrowly(edit sheet, at => product(left[at], right[at]))
    :multiply_small => fill(edit sheet, at => left[at] *% right[at])
    :divide => fill_narrowly(edit sheet, at => quotient(left[at], right[at]))
    :divide_small => fill(edit sheet, at => small_quotient(left[at], right[at]))
    :minimum => fill(edit sheet, at => min(left[at], right[at]))
    :maximum => fill(edit sheet, at => max(left[at], right[at]))
    :choose_less => {
      chosen = cells[step.chosen]
      otherwise = cells[step.otherwise]
      fill(edit sheet, at => if left[at] < right[at] { chosen[at] } else { otherwise[at] })
    }
    :choose_equal => {
      chosen = cells[step.chosen]
      otherwise = cells[step.otherwise]
      fill(edit sheet, at => if left[at] == right[at] { chosen[at] } else { otherwise[at] })
    }
  }
}

// This many numbers fill an AVX-512 register.
const strip_size = 32

inline fn fill(edit sheet: Sheet, value: fn(Size) -> i16) {
  claim every at in 0..quiz_size { sheet[at] == value(at) }

  for strip in 0..quiz_size / strip_size {
    var values = [i16(0); strip_size]
    for k in 0..strip_size { values[k] = value(strip * strip_size + k) }
    for k in 0..strip_size { sheet[strip * strip_size + k] = values[k] }
  }
}

// This is for arithmetic that widens to 32 bits on the way, and so fills a register with half as
// many.
inline fn fill_narrowly(edit sheet: Sheet, value: fn(Size) -> i16) {
  claim every at in 0..quiz_size { sheet[at] == value(at) }

  for strip in 0..quiz_size / 16 {
    var values = [i16(0); 16]
    for k in 0..16 { values[k] = value(strip * 16 + k) }
    for k in 0..16 { sheet[strip * 16 + k] = values[k] }
  }
}
