// Multiplying and dividing, written so that a loop over many numbers becomes vector instructions.
import ./meaning
import ./program { small_dividend, small_divisor }

pub inline fn product(a: i16, b: i16) -> i16 {
  i16((i32(a) * i32(b)).clamp(i16.min_value(), i16.max_value()))
}

// Processors can divide a vector of floats, but not one of integers. The dividend is stretched by
// more than rounding can take back, but by less than 1, so the whole part of the ratio is exact.
pub inline fn quotient(a: i16, b: i16) -> i16 {
  claim result == meaning.calculated(:divide, a, b)

  if b == 0 { return 0 }
  ratio = F32(a) * 1.00001 / F32(b)
  spec whole = ratio.to_int_clamped(-40_000, 40_000)
  prove if a > 0 { F64(a) <= F64(ratio) * F64(b) < F64(a) + 0.5 }
  prove if a < 0 { F64(a) >= F64(ratio) * F64(b) > F64(a) - 0.5 }
  prove if a > 0 and b > 0 { whole * b <= a < whole * b + b }
  prove if a > 0 and b < 0 { whole * b <= a < whole * b - b }
  prove if a < 0 and b > 0 { whole * b >= a > whole * b - b }
  prove if a < 0 and b < 0 { whole * b >= a > whole * b + b }
  prove whole == Int(a) / b
  i16(ratio.to_int_clamped(i16.min_value(), i16.max_value()))
}

// 32,768 divided by each small divisor, and rounded up. The 0 makes dividing by 0 give 0.
const reciprocals: [u16; small_divisor + 1] = [
  0, 32_768, 16_384, 10_923, 8192, 6554, 5462, 4682, 4096, 3641, 3277, 2979, 2731, 2521, 2341, 2185,
]

// Divides by multiplying, in a third of the time.
pub inline fn small_quotient(a: i16, b: i16) -> i16 {
  reciprocal = reciprocals[min(magnitude(b), small_divisor)]
  size = i16.wrap((u32(magnitude(a) *% 2) * u32(reciprocal)) >> 16)
  if (a ^ b) < 0 { 0 -% size } else { size }
}

inline fn magnitude(n: i16) -> u16 { u16.wrap(max(n, 0 -% n)) }
