// The record of a stretch of one snail's race. It has each situation that the snail met, in order
// and mostly without repeats, and the move that it made there. A brain with no memory that gives
// the same answers would crawl just the same way, so it can skip to the end.
part replay_proof

import masks
import cpu/simd512
import ./course { Course }
import ./hashing
import ./heats { Snapshot, Tick }
import ./machine { heat_count }
import ./patch
import ./program { Program }
import ./quiz { Answers, Examiner, Quiz, answer_for, quiz_size, right_answer }
import ./racing
import ./rules { time_limit }

// A race can only be called off between legs of this many ticks, which divides the time limit.
pub const leg_ticks = 8

// How far a race has got.
pub data Progress {
  heats: Snapshot = Snapshot.at_start(),
  clock: i16 = 0,
  // The total of the snail's times in all the heats, in ticks. Until the race is over, this is the
  // least that it can come to.
  time: i16 = 0,
  is_over: Bool = false,
}

// A place where the race can be taken up, by a brain that gets this many of the answers right.
data Checkpoint { answers: u16, progress: Progress }

pub type Replay { quizzes: List<Box<Quiz>>, checkpoints: List<Checkpoint> }
  where checkpoints.size > 0

pub inline fn Replay.start(self) -> read Progress { @checkpoints[0].progress }

// Moves on to the last checkpoint that the program would reach. If that isn't the end, returns its
// answers to the first quiz that it got wrong. The examiner has the program loaded.
pub simd fn Replay.follow(
  self,
  program: Program,
  edit examiner: Examiner,
  edit progress: Progress,
  courses: ProofOnly<List<Course>>,
) -> Answers? {
  proved require program.memory is none and examiner.has_loaded(program)
  proved require @is_true_to(courses) and @start().is_of(courses, program)
  claim progress.is_of(courses, program) and examiner.has_loaded(program)
  claim never panics
  claim terminates

  simd512.enable()
  for at, boxed in @quizzes {
    invariant examiner.has_loaded(program) and passes(@quizzes, program, at * quiz_size)

    if @quizzes.get(at + 1) is some(next) { next.value.prefetch() }
    answers = examiner.ask(program, boxed.value)
    right = right_answers(answers, boxed.value.answers)
    prove passes(@quizzes, program, at * quiz_size + right)
    if right < quiz_size {
      reached = @checkpoints.partition_point(point => point.answers <= at * quiz_size + right)
      prove reached > 0 and passes(@quizzes, program, @checkpoints[reached - 1].answers)
      progress = @checkpoints[reached - 1].progress
      return answers
    }
  }

  prove passes(@quizzes, program, @checkpoints[@checkpoints.size - 1].answers)
  progress = @checkpoints[@checkpoints.size - 1].progress
  none
}

// Counts those before the first that's wrong.
inline fn right_answers(given: Answers, expected: Answers) -> Size {
  claim result <= quiz_size and every at in 0..result { given[at] == expected[at] }

  early = masks.bitmask_x64(k => given[k] != expected[k])
  late = masks.bitmask_x64(k => given[64 + k] != expected[64 + k])
  if early != 0 { masks.first_set_bit(early) } else { 64 + masks.first_set_bit(late) }
}

const recent_bits = 12

pub type Recorder {
  replay: Replay,
  size: Size = 0,
  // The latest situation and move with each hash. A collision only means that one is asked twice.
  recent: List<u64> = List.filled(1 << recent_bits, 0),
}

pub fn Recorder.new(start: Progress) -> Recorder {
  claim every courses: List<Course> {
    if start.is_fair(courses) { result.is_true_to(courses) }
  }

  claim result.latest() == start
  claim never panics

  Recorder {
    replay: Replay { quizzes: [], checkpoints: [Checkpoint { answers: 0, progress: start }] },
  }
}

// Adds the ticks that led to this progress.
pub fn Recorder.add(
  edit self,
  ticks: [Tick],
  progress: Progress,
  courses: ProofOnly<List<Course>>,
) {
  proved require @is_true_to(courses) and progress.is_fair(courses)
  proved require progress.clock == @latest().clock + ticks.size
  proved require every program: Program {
    if @latest().is_reached(courses, program) and every tick in ticks { tick.suits(program) } {
      progress.is_reached(courses, program)
    }
  }

  claim @is_true_to(courses) and @latest() == progress
  claim never panics
  claim terminates

  for at, tick in ticks {
    invariant @extends(old self, at * heat_count)
    invariant every program: Program {
      if @is_passed_by(program) {
        every done in 0..at { ticks[done].suits(program) }
      }
    }

    @add_tick(tick)
  }

  spec asked = self
  @replay.checkpoints.push(Checkpoint { answers: u16(@size), progress })
  proof checkpoint_is_true(self, asked, old self, progress, courses)
}

inline fn Recorder.add_tick(edit self, tick: Tick) {
  proved require @is_tidy() and @size < heat_count * time_limit
  claim @extends(old self, heat_count)
  claim every program: Program {
    if @is_passed_by(program) { tick.suits(program) }
  }

  claim never panics

  for heat in 0..heat_count {
    invariant every program: Program {
      if @is_passed_by(program) {
        every done in 0..heat { has_answer(program, tick, done) }
      }
    }

    @add_situation(
      tick.grounds[heat],
      tick.statuses[heat],
      answer_for(tick.paces[heat], tick.turns[heat]),
    )
  }
}

inline fn Recorder.add_situation(edit self, ground: u16, status: u16, answer: u8) {
  proved require @is_tidy() and @size < u16.max_value()
  claim @extends(old self, 1)
  claim every program: Program {
    if @is_passed_by(program) { gives(program, ground, status, answer) }
  }

  claim never panics

  word = word_for(ground, status, answer)
  edit known = @recent[hashing.bucket(word, recent_bits)]
  if known == word or patch.energy_in(status) == 0 { return }
  known = word

  at = @size % quiz_size
  if at == 0 { @replay.quizzes.push(Box.of(Quiz {})) }
  edit last = @replay.quizzes[@size / quiz_size].value
  (last.grounds[at], last.statuses[at], last.answers[at]) = (ground, status, answer)
  @size += 1
  prove every earlier in 0..old @size {
    question(@replay.quizzes, earlier) == question(old @replay.quizzes, earlier)
  }

  prove question(@replay.quizzes, old @size) == (ground, status, answer)
}

inline fn word_for(ground: u16, status: u16, answer: u8) -> u64 {
  claim question_in(result) == (ground, status, answer)

  u64(ground) | u64(status) << 16 | u64(answer) << 32
}

pub fn Recorder.finish(take self) -> Replay {
  claim every courses: List<Course> {
    if @is_true_to(courses) { result.is_true_to(courses) }
  }

  claim never panics

  // The copy has no spare room.
  Replay { quizzes: take @replay.quizzes, checkpoints: copy @replay.checkpoints[..] }
}
