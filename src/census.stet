// Counts instructions, in one snail or in many.
import ./stable { Snail }

pub data Census { snails: Size, working: Size, junk: Size }

pub fn Census.of(snails: [Snail]) -> Census {
  Census {
    snails: snails.size,
    working: snails.sum(snail => snail.code.size),
    junk: snails.sum(snail => snail.junk_size()),
  }
}

pub fn Census.size(self) -> Int { @working + @junk }

// Rounds to the nearest percent.
pub fn Census.junk_percent(self) -> Int {
  require @size() > 0

  (200 * @junk + @size()) / (2 * @size())
}
