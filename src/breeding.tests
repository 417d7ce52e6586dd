import random
import ./assembler { assemble }
import ./instruction { slot_count }
import ./junk

type GenomeSize = Int where 1 <= it <= max_genome_size

// Each instruction says which parent it's from, and where it was.
fn labeled(parent: Register, size: GenomeSize) -> Genome {
  List.filled_by(size, at => Instruction.from_parts(:add, parent, Slot(at / 32), Slot(at % 32)))
}

test "a crossover swaps one stretch of the mother for one of the father" (
  mother_size: GenomeSize,
  father_size: GenomeSize,
  seed: u64,
) {
  (mother, father) = (labeled(0, mother_size), labeled(1, father_size))
  var rng = random.new(seed)
  genome = crossover(mother, father, edit rng)
  start = genome.find_where(gene => gene.target() == 1) else panic("nothing from the father")
  end = start + genome.count(gene => gene.target() == 1)
  from = father.find(genome[start]) else panic("not the father's")
  removed = mother.size - start - (genome.size - end)
  expect 1 <= removed <= max_stretch_size and end - start <= max_stretch_size
  expect genome == mother[..start] + father[from..from + end - start] + mother[start + removed..]
}

test "the smallest and largest parents have valid children" {
  mother = labeled(0, each(1, 2, max_genome_size - 1, max_genome_size))
  father = labeled(1, each(1, 2, max_genome_size))
  max_mutations = each(0, 4, 16)
  var rng = random.new(1)
  for _ in 0..200 {
    expect 1 <= child(mother, father, max_mutations, edit rng).size <= max_genome_size
  }
}

test "junk is inherited from both parents" {
  mother = assemble("a = damp + 1; pace = 4 + 0; a = damp + 1")
  father = assemble("b = scent * 2; pace = 4 + 0; b = scent * 2")
  expect junk.mark(mother) == [false, true, false] and junk.mark(father) == [false, true, false]
  var rng = random.new(1)
  children = List.filled_by(100, _ => child(mother, father, 4, edit rng))
  expect children.count(genome => genome.has(mother[0]) and genome.has(father[0])) >= 20
}

test "mutation can bring in every operation, target and operand" {
  parent = assemble("pace = 4 + 0")
  var rng = random.new(1)
  genes = List.filled_by(5000, _ => child(parent, parent, 4, edit rng)[0])
  expect Set.of(genes.map(gene => gene.operation())).size == Operation.all.size
  expect Set.of(genes.map(gene => gene.target())).size == register_count
  expect Set.of(genes.map(gene => gene.left())).size == slot_count
  expect Set.of(genes.map(gene => gene.right())).size == slot_count
}

test "a swap can start anywhere in either parent" {
  (mother, father) = (labeled(0, 20), labeled(1, 30))
  var rng = random.new(1)
  children = List.filled_by(2000, _ => crossover(mother, father, edit rng))
  cuts = children.filter_map(genome => genome.find_where(gene => gene.target() == 1))
  sources = children.filter_map(genome => father.find_where(gene => genome.has(gene)))
  expect Set.of(cuts).size == mother.size and Set.of(sources).size == father.size
}

test "a child has 0 to 4 mutations, which can be anywhere" {
  parent = assemble("pace = 4 + 0;".repeat(20))
  var rng = random.new(1)
  children = List.filled_by(500, _ => child(parent, parent, 4, edit rng))
  counts = children.map(genome => genome.count(gene => gene != parent[0]))
  expect Set.of(counts).keys().sorted() == [0, 1, 2, 3, 4]
  for at in 0..parent.size {
    expect children.any(genome => at < genome.size and genome[at] != parent[0])
  }
}

test "a child can have any number of mutations up to the limit, and no more" {
  limit = each(0, 1, 9, 16)
  parent = assemble("pace = 4 + 0;".repeat(200))
  var rng = random.new(1)
  children = List.filled_by(1000, _ => child(parent, parent, limit, edit rng))
  counts = children.map(genome => genome.count(gene => gene != parent[0]))
  expect Set.of(counts).keys().sorted() == List.filled_by(limit + 1, count => count)
}

test "without selection, genomes don't tend to grow" {
  parent = labeled(0, 20)
  var rng = random.new(1), growth = 0
  for _ in 0..10_000 {
    growth += child(parent, parent, 4, edit rng).size - parent.size
  }

  expect growth.abs() < 750  // That's three standard deviations.
}
