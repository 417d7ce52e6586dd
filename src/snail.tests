import ./assembler { assemble }
import ./stable { Stable }

test "a child has its own time, whether it differs from its mother in junk or in working code" {
  meeting = Stable.new(1, 2).meeting
  mother = Snail.raced(assemble("a = damp + 1; pace = 4 + 0"), meeting)
  genome = assemble(each("b = lane * lane; pace = 4 + 0", "a = damp + 1; pace = 3 + 0"))
  var paddock = Paddock {}
  expect mother.offspring(mother.time, genome, meeting, Int.max_value(), edit paddock)
    == Snail.raced(genome, meeting)
}
