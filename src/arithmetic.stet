// Multiplying and dividing, written so that a loop over many numbers becomes vector instructions.
import ./meaning
import ./program { small_dividend, small_divisor }

pub inline fn product(a: i16, b: i16) -> i16 {
  claim result == meaning.calculated(:multiply, a, b)

  i16((i32(a) * i32(b)).clamp(i16.min_value(), i16.max_value()))
}

// Processors can divide a vector of floats, but not one of integers. The dividend is stretched by
// more than rounding can take back, but by less than 1, so the whole part of the ratio is exact.
pub inline fn quotient(a: i16, b: i16) -> i16 {
  claim result == meaning.calculated(:divide, a, b)

  if b == 0 { return 0 }
  ratio = F32(a) * 1.00001 / F32(b)
  spec whole = ratio.to_int_clamped(-40_000, 40_000)
  prove if a > 0 { F64(a) <= F64(ratio) * F64(b) < F64(a) + 0.5 }
  prove if a < 0 { F64(a) >= F64(ratio) * F64(b) > F64(a) - 0.5 }
  prove if a > 0 and b > 0 { whole * b <= a < whole * b + b }
  prove if a > 0 and b < 0 { whole * b <= a < whole * b - b }
  prove if a < 0 and b > 0 { whole * b >= a > whole * b - b }
  prove if a < 0 and b < 0 { whole * b >= a > whole * b + b }
  prove whole == Int(a) / b
  i16(ratio.to_int_clamped(i16.min_value(), i16.max_value()))
}

// Just over 16,384 divided by each small divisor. The 0 makes dividing by 0 give 0.
const reciprocals: [i16; small_divisor + 1] = [
  0, 16_385, 8193, 5462, 4097, 3277, 2731, 2341, 2049, 1821, 1639, 1490, 1366, 1261, 1171, 1093,
]

// Divides by multiplying, in a third of the time. The shift rounds down, and the product is never
// quite whole, so adding 1 to a negative one rounds it toward 0.
pub inline fn small_quotient(a: i16, b: i16) -> i16 {
  claim if -small_dividend <= a <= small_dividend and -small_divisor <= b <= small_divisor {
    result == meaning.calculated(:divide, a, b)
  }

  claim if -small_divisor < a < small_divisor { result == meaning.calculated(:divide, a, b) }

  reciprocal = reciprocals[min(u16.wrap(max(b, 0 -% b)), small_divisor)]
  dividend = (if b < 0 { 0 -% a } else { a }) <<% 2
  floor = i16.wrap((i32(dividend) * i32(reciprocal)) >> 16)
  floor -% (floor >> 15)
}
