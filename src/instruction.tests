import ./assembler { assemble }

test "an instruction is listed by the names of its slots" {
  expect "{Instruction { operation: :add, target: 0, left: 2, right: 8 }}" == "pace = a + slope"
  expect "{Instruction { operation: :minimum, target: 1, left: 15, right: 16 }}"
    == "turn = min(lane, -10)"
  expect "{Instruction { operation: :if_less, target: 7, left: 7, right: 31 }}" == "if f < 100"
}

test "a listing says all that an instruction does" (original: Instruction) {
  target = if original.is_condition() { pace_register } else { original.target }
  expect assemble("{original}") == [Instruction { ..original, target }]
}

test "the senses fill their slots" {
  expect Sense.all.size == sense_count
  for sense in Sense.all { expect slot_name(sense.slot()) == sense.name }
}
