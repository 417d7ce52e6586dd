import random
import ./assembler { assemble }
import ./instruction { register_count, sense_count }
import ./plain_brain { PlainBrain }

// Returns the pace after each tick, for a snail that feels these slopes in turn.
fn paces(source: Str, slopes: [i16]) -> List<i16> {
  var machine = Machine.new()
  slopes.map(slope => {
    machine.feel(:slope, [slope; heat_count])
    machine.tick(assemble(source))
    machine.pace()[0]
  })
}

test "arithmetic stops at the ends of the range" {
  expect paces("pace = slope + 100", [1, 32_700]) == [101, 32_767]
  expect paces("pace = 0 - slope", [5, -32_768]) == [-5, 32_767]
  expect paces("pace = slope * -10", [3, 4000, -4000]) == [-30, -32_768, 32_767]
  expect paces("pace = slope / -1", [7, -32_768]) == [-7, 32_767]
}

test "division rounds toward 0, and dividing by 0 gives 0" {
  expect paces("pace = 20 / slope", [3, -3, 0]) == [6, -6, 0]
  expect paces("pace = slope / slope", [0]) == [0]
}

test "registers are remembered between ticks" {
  expect paces("pace = a + 0; a = a + slope", [1, 2, 3, 4]) == [0, 1, 3, 6]
}

test "an assignment after several conditions needs all of them" {
  source = "pace = 0 + 0; if 1 < slope; if slope < 4; pace = 10 + 0; pace = pace + 1"
  expect paces(source, [1, 2, 3, 4]) == [1, 11, 11, 1]
}

test "a condition at the end skips nothing in the next tick" {
  expect paces("pace = pace + 1; if 1 == 2", [0, 0]) == [1, 2]
}

test "each heat runs as the plain interpreter would run it alone" (
  code: List<Instruction>,
  seed: u64,
) {
  var rng = random.new(seed), machine = Machine.new(), brains = [PlainBrain {}; heat_count]
  for _ in 0..4 {
    var senses = [[i16(0); sense_count]; heat_count]
    for sense in Sense.all {
      var row = [i16(0); heat_count]
      for heat in 0..heat_count {
        // The shift makes small numbers, and so ties and zeros, as likely as large ones.
        row[heat] = i16.wrap(rng.next()) >> rng.below(16)
        senses[heat][Int(sense)] = row[heat]
      }

      machine.feel(sense, row)
    }

    machine.tick(code)
    for heat in 0..heat_count {
      move = brains[heat].tick(code, senses[heat])
      expect move == (Int(machine.pace()[heat]), Int(machine.turn()[heat]))
      for register in 0..register_count {
        expect machine.slots[register][heat] == brains[heat].registers[register]
      }
    }
  }
}

// Rounding could only matter next to a multiple of the divisor, and most where that is largest.
test "dividing as floats is exact for every divisor, around its largest multiples" {
  for divisor in 1..=32_768 {
    multiple = 32_768 / divisor * divisor
    for a in [multiple - 1, multiple, -multiple, 1 - multiple].filter_map(n => i16.of(n)) {
      for b in [divisor, -divisor].filter_map(n => i16.of(n)) {
        expect quotient(a, b) == min(Int(a) / b, 32_767)
      }
    }
  }
}
