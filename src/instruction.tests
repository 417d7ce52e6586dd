import ./assembler { assemble }

test "an instruction is listed by the names of its slots" {
  expect "{Instruction.from_parts(:add, 0, 2, 8)}" == "pace = a + slope"
  expect "{Instruction.from_parts(:minimum, 1, 15, 16)}" == "turn = min(lane, -10)"
  expect "{Instruction.from_parts(:if_less, 7, 7, 31)}" == "if f < 100"
}

test "a listing says all that an instruction does" (original: Instruction) {
  target = if original.is_condition() { pace_register } else { original.target() }
  expect assemble("{original}")
    == [Instruction.from_parts(original.operation(), target, original.left(), original.right())]
}

test "an instruction gives back its parts" (
  operation: Operation,
  target: Register,
  left: Slot,
  right: Slot,
) {
  made = Instruction.from_parts(operation, target, left, right)
  expect (made.operation(), made.target(), made.left(), made.right())
    == (operation, target, left, right)
  expect made.is_condition() == operation.is_condition
}

test "one part can be taken from another instruction" {
  [own, other] = assemble("pace = a + 1; f = min(lane, 100)") else panic("two instructions")
  expect Part.all.map(part => "{own.with_part_of(other, part)}")
    == ["pace = min(a, 1)", "f = a + 1", "pace = lane + 1", "pace = a + 100", "f = min(lane, 100)"]
}

test "the senses fill their slots" {
  expect Sense.all.size == sense_count
  for sense in Sense.all { expect slot_name(sense.slot()) == sense.name }
}
