import random
import ./assembler { assemble }
import ./breeding
import ./instruction { Operation, Register }
import ./plain_brain { PlainBrain, Senses }

// Draws # for working code, and a period for junk.
fn marks(source: Str) -> Text {
  mark(assemble(source)).map(works => if works { "#" } else { "." }).join("")
}

test "a value that nothing reads, or that's overwritten first, is junk" {
  expect marks("") == ""
  expect marks("a = damp + 1; b = damp + 2; pace = a * 2; turn = lettuce + 0") == "#.##"
  expect marks("pace = damp + 1; pace = slope + 1") == ".#"
}

test "of two copies of an instruction, the mark is on the one whose result is used" {
  expect marks("pace = damp + 1; pace = damp + 1") == ".#"
  expect marks("a = damp + 1; pace = a + 0; a = damp + 1") == "##."
}

test "an assignment that may be skipped doesn't hide the one before" {
  expect marks("pace = damp + 1; if slope < 0; pace = slope + 1") == "###"
}

test "a condition shares the fate of the assignment that it guards" {
  expect marks("if slope < 0; a = damp + 1; pace = damp + 1") == "..#"
  expect marks("a = damp + 1; if a < 3; if slope < 0; pace = damp + 1") == "####"
  expect marks("pace = damp + 1; if pace < 3") == "#."
}

test "a register that's read in a later tick keeps its code alive" {
  expect marks("pace = a + 0; a = damp + 0") == "##"
  expect marks("pace = a + 0; a = b + 0; b = c + 0; c = d + 0; d = e + 0; e = f + 0; f = f + 1")
    == "#######"
  expect marks("a = 1 + 1; pace = a + 0; a = damp + 0") == "##."
}

test "registers that only feed each other are junk" {
  expect marks("a = b + 1; b = a + 1; pace = damp + 0") == "..#"
}

// These use only registers and two senses, so that instructions often depend on each other.
type NearSlot = u8 where it < 10
type Gene = (Operation, Register, NearSlot, NearSlot)

fn genome_of(genes: [Gene]) -> List<Instruction> {
  genes.map(
    ((operation, target, left, right)) => Instruction.from_parts(operation, target, left, right)
  )
}

test "a stripped brain makes the same moves" (genes: List<Gene>, history: [Senses; 12]) {
  genome = genome_of(genes)
  code = strip(genome)
  var whole = PlainBrain {}, stripped = PlainBrain {}
  for senses in history {
    expect stripped.tick(code, senses) == whole.tick(genome, senses)
  }
}

// The plain version follows each assignment's value forward, into the next tick if need be, and
// asks whether it gets to the end of a tick in an output, or to an instruction known to be working.
fn is_used(genome: [Instruction], is_working: [Bool], from: Int) -> Bool {
  register = genome[from].target()
  for step in 1..=genome.size {
    at = (from + step) % genome.size
    if at == 0 and register <= 1 { return true }
    next = genome[at]
    if is_working[at] and (next.left() == register or next.right() == register) { return true }
    always_runs = at == 0 or not genome[at - 1].is_condition()
    if always_runs and not next.is_condition() and next.target() == register { return false }
  }

  false
}

fn plain_mark(genome: [Instruction]) -> List<Bool> {
  var is_working = List.filled(genome.size, false)
  loop {
    next = List.filled_by(genome.size, at => {
      if genome[at].is_condition() { return is_working.get(at + 1) == true }
      is_used(genome, is_working, at)
    })

    if next == is_working { return next }
    is_working = next
  }
}

test "it marks just the code whose values can reach a move" (genes: List<Gene>) {
  genome = genome_of(genes)
  expect mark(genome) == plain_mark(genome)
}

test "stripped code is just what's marked as working, and has no junk left" (genes: List<Gene>) {
  genome = genome_of(genes)
  var marked = List<Instruction>()
  for at, works in mark(genome) {
    if works { marked.push(genome[at]) }
  }

  expect strip(genome) == marked
  expect not mark(marked).has(false)
}

test "the quick pass strips what the plain one does, at any size" (seed: u64) {
  var rng = random.new(seed), genome = List<Instruction>()
  while genome.size <= max_code_size { genome.extend(breeding.founder(edit rng)) }
  for size in [0, 1, 15, 16, 17, 64, 65, rng.below(max_code_size), max_code_size, genome.size] {
    expect strip(genome[..size]) == plain_strip(genome[..size])
  }
}
