// The least and the greatest value that a number can have. The compiler uses these to settle
// conditions ahead of the race, and to choose cheaper arithmetic.
import ./instruction { Operation, sense_count }
import ./meaning { Senses }

pub data Span { low: i16, high: i16 }

pub const anything = Span { low: i16.min_value(), high: i16.max_value() }

pub spec fn Span.has(self, value: i16) -> Bool { @low <= value <= @high }

pub spec fn Span.is_valid(self) -> Bool { @low <= @high }

pub spec fn are_within(senses: Senses, spans: [Span; sense_count]) -> Bool {
  every at in 0..sense_count { spans[at].has(senses[at]) }
}

pub inline fn Span.of(value: i16) -> Span { Span { low: value, high: value } }

pub inline fn Span.is_fixed(self) -> Bool { @low == @high }

pub inline fn Span.is_just(self, value: i16) -> Bool { (@low == value) & (@high == value) }

// How far from 0 the number can be.
pub inline fn Span.reach(self) -> Int { max(-Int(@low), Int(@high)) }

pub inline fn Span.joined(self, other: Span) -> Span {
  Span { low: min(@low, other.low), high: max(@high, other.high) }
}

// Covers every result of the operation, and is fixed if both operands are. A condition gives 1 if
// it holds, and 0 if it doesn't.
pub inline fn Span.after(operation: Operation, a: Span, b: Span) -> Span {
  proved require a.is_valid() and b.is_valid()
  claim result.is_valid()
  claim every x: i16, y: i16 {
    if a.has(x) and b.has(y) { result.has(meaning.calculated(operation, x, y)) }
  }

  claim never panics

  match operation {
    :add => Span { low: a.low.saturating_add(b.low), high: a.high.saturating_add(b.high) }
    :subtract => Span { low: a.low.saturating_sub(b.high), high: a.high.saturating_sub(b.low) }
    :multiply => a.times_any(b)
    :divide => a.over_any(b)
    :minimum => Span { low: min(a.low, b.low), high: min(a.high, b.high) }
    :maximum => Span { low: max(a.low, b.low), high: max(a.high, b.high) }
    :if_less => verdict(a.high < b.low, a.low < b.high)
    :if_equal => verdict(a.is_fixed() & b.is_just(a.low), (a.low <= b.high) & (b.low <= a.high))
  }
}

inline fn verdict(must_hold: Bool, may_hold: Bool) -> Span {
  Span { low: i16(Int(must_hold)), high: i16(Int(may_hold)) }
}

inline fn Span.times(self, factor: i16) -> Span { between(Int(@low) * factor, Int(@high) * factor) }

inline fn Span.times_any(self, factors: Span) -> Span {
  claim result.is_valid()
  claim every x: i16, y: i16 {
    if @has(x) and factors.has(y) { result.has(meaning.calculated(:multiply, x, y)) }
  }

  @times(factors.low).joined(@times(factors.high))
}

// The quotients are farthest from 0 at the divisors that are nearest to it.
inline fn Span.over_any(self, divisors: Span) -> Span {
  proved require divisors.is_valid() and @is_valid()
  claim result.is_valid()
  claim every x: i16, y: i16 {
    if @has(x) and divisors.has(y) { result.has(meaning.calculated(:divide, x, y)) }
  } by {
    if divisors.low > 0 or divisors.high < 0 {
      quotient_is_between_divisors(x, y, divisors.low, divisors.high)
      quotient_is_between_dividends(x, divisors.low, @low, @high)
      quotient_is_between_dividends(x, divisors.high, @low, @high)
    }
  }

  if divisors.low > 0 or divisors.high < 0 {
    return @over(divisors.low).joined(@over(divisors.high))
  }

  var quotients = Span.of(0)
  if divisors.low < 0 { quotients = quotients.joined(@times(-1)) }
  if divisors.high > 0 { quotients = quotients.joined(self) }
  quotients
}

inline fn Span.over(self, divisor: i16) -> Span {
  between(i32(@low) / i32(divisor), i32(@high) / i32(divisor))
}

// Results stop at the ends of the 16-bit range.
inline fn between(one: Int, other: Int) -> Span {
  Span {
    low: i16(min(one, other).clamp(i16.min_value(), i16.max_value())),
    high: i16(max(one, other).clamp(i16.min_value(), i16.max_value())),
  }
}

spec fn is_between(value: Int, one: Int, other: Int) -> Bool {
  min(one, other) <= value <= max(one, other)
}

proof fn quotient_is_between_dividends(x: Int, y: Int, low: Int, high: Int) {
  require low <= x <= high, y != 0
  claim is_between(x / y, low / y, high / y)
}

proof fn quotient_is_between_divisors(x: Int, y: Int, low: Int, high: Int) {
  require low <= y <= high, low > 0 or high < 0
  claim is_between(x / y, x / low, x / high)
}
