import random { Rng }
import ./assembler { assemble }
import ./breeding
import ./compiler { compile }
import ./instruction { Instruction, max_code_size, sense_count, slot_name }
import ./plain_brain { PlainBrain }
import ./span { Span }

// Returns the pace after each tick, for a snail that feels these slopes in turn.
fn paces(source: Str, slopes: [i16]) -> List<i16> {
  program = compile(assemble(source), [span.anything; sense_count])
  var machine = Machine.new()
  machine.load(program, blank_registers)
  slopes.map(slope => {
    machine.feel(:slope, [slope; heat_count])
    machine.tick(program).0[0]
  })
}

test "arithmetic stops at the ends of the range" {
  expect paces("pace = slope + 100", [1, 32_700]) == [101, 32_767]
  expect paces("pace = 0 - slope", [5, -32_768]) == [-5, 32_767]
  expect paces("pace = slope * -10", [3, 4000, -4000]) == [-30, -32_768, 32_767]
  expect paces("pace = slope / -1", [7, -32_768]) == [-7, 32_767]
}

test "division rounds toward 0, and dividing by 0 gives 0" {
  expect paces("pace = 20 / slope", [3, -3, 0]) == [6, -6, 0]
  expect paces("pace = slope / slope", [0]) == [0]
}

test "registers are remembered between ticks" {
  expect paces("pace = a + 0; a = a + slope", [1, 2, 3, 4]) == [0, 1, 3, 6]
}

test "an assignment after several conditions needs all of them" {
  source = "pace = 0 + 0; if 1 < slope; if slope < 4; pace = 10 + 0; pace = pace + 1"
  expect paces(source, [1, 2, 3, 4]) == [1, 11, 11, 1]
}

test "a condition at the end skips nothing in the next tick" {
  expect paces("pace = pace + 1; if 1 == 2", [0, 0]) == [1, 2]
}

test "registers can trade values between ticks" {
  expect paces("c = a + 0; a = b + 0; b = c + slope; pace = c + 0", [1, 2, 3, 4, 5])
    == [0, 0, 1, 2, 4]
}

fn expect_plain_moves(code: [Instruction], spans: [Span; sense_count], edit rng: Rng) {
  program = compile(code, spans)
  var machine = Machine.new(), brains = [PlainBrain {}; heat_count]
  machine.load(program, blank_registers)
  for _ in 0..4 {
    var senses = [[i16(0); sense_count]; heat_count]
    for at, sense in Sense.all {
      for heat in 0..heat_count {
        senses[heat][at] = any_number(edit rng).clamp(spans[at].low, spans[at].high)
      }

      machine.feel(sense, row(heat => senses[heat][at]))
    }

    (paces, turns) = machine.tick(program)
    for heat in 0..heat_count {
      expect brains[heat].tick(code, senses[heat]) == (Int(paces[heat]), Int(turns[heat]))
    }
  }
}

// The shift makes small numbers, and so ties and zeros, as likely as large ones.
fn any_number(edit rng: Rng) -> i16 { i16.wrap(rng.next()) >> rng.below(16) }

test "each heat runs as the plain interpreter would run it alone" (
  code: List<Instruction>,
  seed: u64,
) {
  var rng = random.new(seed)

  // Only the pace and the turn come out, so each register is copied to the pace in turn.
  for register in 0..register_count {
    shown = code.first_items(max_code_size - 1) + assemble("pace = {slot_name(u8(register))} + 0")
    expect_plain_moves(shown, [span.anything; sense_count], edit rng)
  }
}

test "a program makes the plain moves for any senses within the spans that it was compiled for" (
  seed: u64,
) {
  var rng = random.new(seed), code = List<Instruction>(), spans = [span.anything; sense_count]
  for _ in 0..rng.between(1, 6) { code.extend(breeding.founder(edit rng)) }
  for edit sense in spans {
    sense = Span.of(any_number(edit rng) >> 6).joined(Span.of(any_number(edit rng) >> 6))
  }

  expect_plain_moves(code, spans, edit rng)
}

test "the longest program fits, even if it uses every constant" {
  var code = List<Instruction>(), rng = random.new(1)
  for at in 0..max_code_size {
    code.push(Instruction.from_parts(:subtract, 0, u8(at % 32), 0))
  }

  expect_plain_moves(code, [span.anything; sense_count], edit rng)
}
