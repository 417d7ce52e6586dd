// The record of a stretch of one snail's race. It has each situation that the snail met, in order
// and mostly without repeats, and the move that it made there. A brain with no memory that gives
// the same answers would crawl just the same way, so it can skip to the end.
import masks
import cpu/simd512
import ./heats { Snapshot, Tick }
import ./machine { heat_count }
import ./patch
import ./program { Program }
import ./quiz { Answers, Examiner, Quiz, answer_for, quiz_size }

// How far a race has got.
pub data Progress {
  heats: Snapshot = Snapshot.at_start(),
  clock: i16 = 0,
  // The total of the snail's times in all the heats, in ticks. Until the race is over, this is the
  // least that it can come to.
  time: i16 = 0,
  is_over: Bool = false,
}

// A place where the race can be taken up, by a brain that gets this many of the answers right.
data Checkpoint { answers: u16, progress: Progress }

pub type Replay { quizzes: List<Box<Quiz>>, checkpoints: List<Checkpoint> }
  where checkpoints.size > 0

pub inline fn Replay.start(self) -> read Progress { @checkpoints[0].progress }

// Moves on to the last checkpoint that the program would reach. If that isn't the end, returns its
// answers to the first quiz that it got wrong. The examiner has the program loaded.
pub simd fn Replay.follow(
  self,
  program: Program,
  edit examiner: Examiner,
  edit progress: Progress,
) -> Answers? {
  simd512.enable()
  for at, boxed in @quizzes {
    if @quizzes.get(at + 1) is some(next) { next.value.prefetch() }
    answers = examiner.ask(program, boxed.value)
    right = right_answers(answers, boxed.value.answers)
    if right < quiz_size {
      reached = @checkpoints.partition_point(point => point.answers <= at * quiz_size + right)
      progress = @checkpoints[reached - 1].progress
      return answers
    }
  }

  progress = @checkpoints[@checkpoints.size - 1].progress
  none
}

// Counts those before the first that's wrong.
inline fn right_answers(given: Answers, expected: Answers) -> Size {
  early = masks.bitmask_x64(k => given[k] != expected[k])
  late = masks.bitmask_x64(k => given[64 + k] != expected[64 + k])
  if early != 0 { masks.first_set_bit(early) } else { 64 + masks.first_set_bit(late) }
}

const recent_bits = 12

pub type Recorder {
  replay: Replay,
  size: Size = 0,
  // The latest situation and move with each hash. A collision only means that one is asked twice.
  recent: List<u64> = List.filled(1 << recent_bits, 0),
}

pub fn Recorder.new(start: Progress) -> Recorder {
  Recorder {
    replay: Replay { quizzes: [], checkpoints: [Checkpoint { answers: 0, progress: start }] },
  }
}

// Adds the ticks that led to this progress.
pub fn Recorder.add(edit self, ticks: [Tick], progress: Progress) {
  for tick in ticks {
    for heat in 0..heat_count {
      @add_situation(
        tick.grounds[heat],
        tick.statuses[heat],
        answer_for(tick.paces[heat], tick.turns[heat]),
      )
    }
  }

  @replay.checkpoints.push(Checkpoint { answers: u16(@size), progress })
}

inline fn Recorder.add_situation(edit self, ground: u16, status: u16, answer: u8) {
  word = u64(ground) | u64(status) << 16 | u64(answer) << 32
  edit known = @recent[Int((word *% 0x9e37_79b9_7f4a_7c15) >> (64 - recent_bits))]
  if known == word or patch.energy_in(status) == 0 { return }
  known = word

  at = @size % quiz_size
  if at == 0 { @replay.quizzes.push(Box.of(Quiz {})) }
  edit last = @replay.quizzes[@size / quiz_size].value
  (last.grounds[at], last.statuses[at], last.answers[at]) = (ground, status, answer)
  @size += 1
}

pub fn Recorder.finish(take self) -> Replay {
  // The copy has no spare room.
  Replay { quizzes: take @replay.quizzes, checkpoints: copy @replay.checkpoints[..] }
}
