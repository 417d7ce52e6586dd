// What's bred, apart from how it's shown. Every kind of output gets its
// generations from `Run.evolve`, so they can't disagree about a run.
import ./breeding { Rules, usual_rules }
import ./stable { Population, Stable }

pub type Generations = Int where it >= 0, "can't be negative"
pub type TrialCount = Int where it >= 1, "needs at least 1 trial"

// All that a run's snails depend on.
pub data Run { seed: u64, snails: Population, generations: Generations, rules: Rules }

// Visits each generation as soon as it's bred, starting with the founders, and returns the last.
// If a visit fails, it breeds no further.
pub fn Run.evolve<E>(self, visit: fn(Int, Stable) fails E) -> Stable {
  var stable = Stable.new(@seed, @snails)
  for generation in 0..=@generations {
    if generation > 0 { stable.breed(@rules) }
    visit(generation, stable)
  }

  stable
}

pub fn Run.has_changed_rules(self) -> Bool { @rules != usual_rules }

// One seed's runs, or their outcomes. There's only a changed one if a rule has been changed.
pub data Trial<T> { usual: T, changed: T? }

pub fn Trial.in_order<T: Copy>(self) -> List<T> {
  if @changed is some(changed) { [@usual, changed] } else { [@usual] }
}

// The runs that a trial compares. Trials count from 0, and after the largest seed comes 0.
pub fn Run.trial(self, number: Int) -> Trial<Run> {
  require number >= 0

  // They differ only in their rules. The usual ones go first, and no rules are run twice.
  claim every run in result.in_order() {
    run.seed == (@seed + number) % (1 << 64)
      and run.snails == @snails
      and run.generations == @generations
  }

  spec usual = Rules { tournament: 4, mutations: 4, size_cost: 0, prefer_small: false }
  claim result.usual.rules == usual and result.in_order()[0] == result.usual
  claim if @rules == usual {
    result.changed is none and result.in_order().size == 1
  } else {
    result.changed is some(changed)
      and changed.rules == @rules
      and result.in_order() == [result.usual, changed]
  }

  given = Run { ..self, seed: @seed +% u64(number) }
  Trial {
    usual: Run { ..given, rules: usual_rules },
    changed: if @has_changed_rules() { given } else { none },
  }
}
