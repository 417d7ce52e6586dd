// Why following a replay is as good as racing. Each checkpoint is reached by every program with no
// memory that reaches the start, and gives the answers that come before it.
part of replay

// Every program that gets to this point has at least this time, or just this time if it's over.
pub spec fn Progress.is_fair(self, courses: [Course]) -> Bool {
  0 <= @clock <= time_limit
    and @clock % leg_ticks == 0
    and @time >= 0
    and (@is_over or @clock < time_limit)
    and every program: Program {
      time = racing.time(courses, :compiled(program))
      if @heats.is_at(courses, program, @clock) {
        if @is_over { @time == time } else { @time <= time }
      }
    }
}

// It's how far this program's race has got.
pub spec fn Progress.is_of(self, courses: [Course], program: Program) -> Bool {
  @is_fair(courses) and @heats.is_at(courses, program, @clock)
}

pub spec fn Progress.is_reached(self, courses: [Course], program: Program) -> Bool {
  program.memory is none and @heats.is_at(courses, program, @clock)
}

// A situation, and the answer to it.
type Question = (u16, u16, u8)

spec fn question(quizzes: [Box<Quiz>], at: Int) -> Question {
  if not (0 <= at < quizzes.size * quiz_size) { return (0, 0, 0) }
  (quiz, line) = (quizzes[at / quiz_size].value, at % quiz_size)
  (quiz.grounds[line], quiz.statuses[line], quiz.answers[line])
}

spec fn question_in(word: u64) -> Question {
  (u16.wrap(word), u16.wrap(word >> 16), u8.wrap(word >> 32))
}

// A snail with no energy has finished, so what it would do doesn't matter.
spec fn gives(program: Program, ground: u16, status: u16, answer: u8) -> Bool {
  patch.energy_in(status) == 0 or right_answer(program, ground, status) == answer
}

spec fn knows(program: Program, asked: Question) -> Bool {
  gives(program, asked.0, asked.1, asked.2)
}

// It gets the first `count` answers right.
spec fn passes(quizzes: [Box<Quiz>], program: Program, count: Int) -> Bool {
  every at in 0..count { knows(program, question(quizzes, at)) }
}

spec fn Replay.leads_to(self, point: Checkpoint, courses: [Course]) -> Bool {
  point.progress.is_fair(courses) and every program: Program {
    if @start().is_reached(courses, program) and passes(@quizzes, program, point.answers) {
      point.progress.is_reached(courses, program)
    }
  }
}

pub spec fn Replay.is_true_to(self, courses: [Course]) -> Bool {
  @checkpoints[0].answers == 0 and every point in @checkpoints { @leads_to(point, courses) }
}

pub spec fn Recorder.latest(self) -> Progress {
  @replay.checkpoints[@replay.checkpoints.size - 1].progress
}

spec fn Recorder.is_passed_by(self, program: Program) -> Bool {
  passes(@replay.quizzes, program, @size)
}

// It has just enough quizzes, and all that it would leave out as a repeat has been asked.
spec fn Recorder.is_tidy(self) -> Bool {
  @replay.quizzes.size == (@size + quiz_size - 1) / quiz_size
    and @recent.size == 1 << recent_bits
    and every program: Program {
      if @is_passed_by(program) {
        every word in @recent { knows(program, question_in(word)) }
      }
    }
}

pub spec fn Recorder.is_true_to(self, courses: [Course]) -> Bool {
  @is_tidy()
    and @replay.is_true_to(courses)
    and @size <= heat_count * @latest().clock
    and every point in @replay.checkpoints { point.answers <= @size }
}

// It's the earlier recorder, with at most this many more questions.
spec fn Recorder.extends(self, earlier: Recorder, most: Int) -> Bool {
  @is_tidy()
    and earlier.size <= @size <= earlier.size + most
    and @replay.checkpoints == earlier.replay.checkpoints
    and every at in 0..earlier.size {
      question(@replay.quizzes, at) == question(earlier.replay.quizzes, at)
    }
}

spec fn has_answer(program: Program, tick: Tick, heat: Int) -> Bool {
  require 0 <= heat < heat_count

  answer = answer_for(tick.paces[heat], tick.turns[heat])
  gives(program, tick.grounds[heat], tick.statuses[heat], answer)
}

proof fn checkpoint_is_true(
  recorder: Recorder,
  asked: Recorder,
  before: Recorder,
  progress: Progress,
  courses: [Course],
) {
  spec points = recorder.replay.checkpoints

  require before.is_true_to(courses), progress.is_fair(courses), asked.extends(before, asked.size)
  require recorder.replay.quizzes == asked.replay.quizzes, asked.size <= u16.max_value()
  require points == asked.replay.checkpoints + [Checkpoint { answers: u16(asked.size), progress }]
  require every program: Program {
    if before.latest().is_reached(courses, program) and asked.is_passed_by(program) {
      progress.is_reached(courses, program)
    }
  }

  claim recorder.replay.is_true_to(courses)

  earlier = before.replay.checkpoints
  prove every at in 0..points.size { recorder.replay.leads_to(points[at], courses) } by {
    last = earlier[min(at, earlier.size - 1)]
    prove before.replay.leads_to(last, courses) and last.answers <= points[at].answers
  }
}
