// What's bred, apart from how it's shown. Every kind of output gets its
// generations from `Run.evolve`, so they can't disagree about a run.
import ./breeding { Rules }
import ./stable { Population, Stable }

pub type Generations = Int where it >= 0, "can't be negative"

// All that a run's snails depend on.
pub data Run { seed: u64, snails: Population, generations: Generations, rules: Rules }

// Visits each generation as soon as it's bred, starting with the founders, and returns the last.
pub fn Run.evolve(self, visit: fn(Int, Stable)) -> Stable {
  var stable = Stable.new(@seed, @snails)
  for generation in 0..=@generations {
    if generation > 0 { stable.breed(@rules) }
    visit(generation, stable)
  }

  stable
}
