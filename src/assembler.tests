// Lets tests write a brain as it's listed, with a semicolon between instructions.
import ./instruction { Instruction, Operation, Register, Slot, slot_count, slot_name }

pub fn assemble(source: Str) -> List<Instruction> {
  source.split(';').filter(line => not line.is_blank()).map(line => assemble_line(line))
}

fn assemble_line(line: Str) -> Instruction {
  spaced = line.replace("(", " ").replace(",", " ").replace(")", " ")
  (target, left, symbol, right) = match spaced.words().list() {
    ["if", left, symbol, right] => ("pace", left, symbol, right)
    [target, "=", symbol, left, right] if symbol is "min" | "max" => (target, left, symbol, right)
    [target, "=", left, symbol, right] => (target, left, symbol, right)
    else => panic("not an instruction")
  }

  Instruction.from_parts(
    Operation.all.first_where(each => each.symbol == symbol) else panic("no such symbol"),
    Register(slot_named(target)),
    slot_named(left),
    slot_named(right),
  )
}

fn slot_named(name: Str) -> Slot {
  for slot in 0..slot_count {
    if slot_name(Slot(slot)) == name { return Slot(slot) }
  }

  panic("no such slot")
}
