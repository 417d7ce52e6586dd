// Counts instructions, in one snail or in many.
import ./junk
import ./snail { Snail }
import ./stable

pub data Census { snails: Size, working: Size, junk: Size }

pub fn Census.of(snails: [Snail]) -> Census {
  // Each instruction of each genome is counted once, and as working only if the backward pass keeps
  // it.
  claim result.snails == snails.size
  claim result.working == snails.sum(snail => junk.working_code(snail.genome).size)
  claim result.working + result.junk == snails.sum(snail => snail.genome.size)
  claim result.is_stuck() == stable.is_stuck(snails)

  Census {
    snails: snails.size,
    working: snails.sum(snail => snail.code.size),
    junk: snails.sum(snail => snail.junk_size()),
  }
}

pub fn Census.total(parts: [Census]) -> Census {
  Census {
    snails: parts.sum(part => part.snails),
    working: parts.sum(part => part.working),
    junk: parts.sum(part => part.junk),
  }
}

pub fn Census.size(self) -> Int { @working + @junk }

// Whether every genome has exactly one instruction, given that none can have fewer.
pub fn Census.is_stuck(self) -> Bool { @size() == @snails }

pub fn Census.mean_size(self) -> Int { rounded(@size(), @snails) }

pub fn Census.junk_percent(self) -> Int { rounded(100 * @junk, @size()) }

// Divides, and rounds to the nearest whole number.
pub fn rounded(amount: Int, divisor: Int) -> Int {
  require amount >= 0, divisor > 0
  claim -divisor < 2 * (result * divisor - amount) <= divisor

  (2 * amount + divisor) / (2 * divisor)
}
