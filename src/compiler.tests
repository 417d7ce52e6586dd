import ./assembler { assemble }

fn compiled(source: Str) -> Program {
  compile(assemble(source), [Span { low: 0, high: 7 }; sense_count])
}

fn kinds(source: Str) -> List<Kind> { compiled(source).steps.map(step => step.kind) }

test "constants are worked out ahead" {
  program = compiled("a = 6 * 8; pace = a - 3; turn = b + 0")
  expect program.steps == [] and Set.of(program.constants) == Set.of([i16(45), 0])
}

test "a condition that's settled by the spans takes no step" {
  expect kinds("pace = damp + 1; if damp < 8; pace = lane - 1") == [:subtract]
  expect kinds("pace = damp + 1; if damp == 8; pace = lane - 1") == [:add]
  expect kinds("pace = damp + 1; if damp == 6; pace = lane - 1") == [:add, :subtract, :choose_equal]
}

test "a value is worked out only once" {
  expect kinds("pace = damp - lane; turn = damp - lane") == [:subtract]
  expect kinds("pace = 1 + 1; if damp < 3; pace = lane + 0; if damp < 3; pace = scent + 0")
    == [:choose_less]
}

test "small numbers get the quick arithmetic" {
  expect kinds("a = damp * 100; pace = a / lane") == [:multiply_small, :divide_small]
  expect kinds("pace = pace * damp; pace = pace / lane") == [:multiply, :divide]
}

test "a program has memory only if a move depends on an earlier tick" {
  expect compiled("pace = a + 0; a = damp + 1").memory is not none
  expect compiled("pace = a * 0; a = damp + 1; turn = a + 0").memory is none
  expect compiled("if 1 < 2; pace = damp + 1").memory is none
}
