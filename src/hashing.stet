// What the fast code's hashes share. A hash only says where to look, so none can change a result.

// This is 2^64 divided by the golden ratio, as in Fibonacci hashing. Multiplying by it lets every
// bit of a key affect the top bits, and sends similar keys far apart.
pub const golden_multiplier: u64 = 0x9e37_79b9_7f4a_7c15

// A prime near 2^32 divided by the golden ratio, for a hash that has to fit in a vector's lanes.
pub const golden_multiplier_32: u32 = 0x9e37_79b1

// Returns a key's place in a table of 2^bits entries. It takes the top bits, which are best mixed.
pub inline fn bucket(key: u64, bits: Int) -> Size {
  proved require 1 <= bits <= 32

  Int((key *% golden_multiplier) >> (64 - bits))
}
