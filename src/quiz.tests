import random
import ./breeding
import ./course { Course, column_count, lane_count }
import ./instruction { Instruction, Sense }
import ./patch { Patch }
import ./plain_brain { PlainBrain }
import ./race

test "a quiz gets the moves that the plain brain makes in each situation" (seed: u64) {
  var rng = random.new(seed), quiz = Quiz {}, expected = [u8(0); quiz_size]
  garden = Course.random(edit rng)

  // Every register is cleared first, so that the brain has no memory.
  var code = List.filled_by(8, register => Instruction.from_parts(:subtract, u8(register), 8, 8))
  for _ in 0..rng.between(1, 8) { code.extend(breeding.founder(edit rng)) }

  // The last situation stays blank.
  for at in 0..quiz_size - 1 {
    (here, energy) =
      (Patch.at(garden, rng.below(column_count), rng.below(lane_count)), rng.between(16, 400))
    (quiz.grounds[at], quiz.statuses[at]) =
      (here.ground(), patch.with_energy(here.site(), i16(energy)))
    var brain = PlainBrain {}, senses = [i16(0); 8]
    for sense in Sense.all {
      senses[Int(sense)] = patch.reading(sense, quiz.grounds[at], quiz.statuses[at])
    }

    (output, turn) = brain.tick(code, senses)
    pace = min(output, 9)
    if pace > 0 and pace * pace <= energy { expected[at] = u8(4 * pace + turn.sign()) }
  }

  program = race.compile(code)
  var examiner = Examiner.new()
  examiner.load(program)
  expect examiner.ask(program, quiz) == expected
}
