// Rounding could only matter next to a multiple of the divisor, and most where that is largest.
test "dividing as floats is exact for every divisor, around its largest multiples" {
  for divisor in 1..=32_768 {
    multiple = 32_768 / divisor * divisor
    for a in [multiple - 1, multiple, -multiple, 1 - multiple].filter_map(n => i16.of(n)) {
      for b in [divisor, -divisor].filter_map(n => i16.of(n)) {
        expect quotient(a, b) == min(Int(a) / b, 32_767)
      }
    }
  }
}

test "dividing by multiplying is exact for all the numbers that it's used on" {
  for a in -small_dividend..=small_dividend {
    for b in -small_divisor..=small_divisor {
      expect small_quotient(i16(a), i16(b)) == if b == 0 { 0 } else { a / b }
    }
  }

  for a in 1 - small_divisor..small_divisor {
    for b in [-32_768, -32_767, -100, -16, 16, 17, 100, 32_767] {
      expect small_quotient(i16(a), i16(b)) == 0
    }
  }
}
