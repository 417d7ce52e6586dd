// The least and the greatest value that a number can have. The compiler uses these to settle
// conditions ahead of the race, and to choose cheaper arithmetic.
import ./instruction { Operation }

pub data Span { low: i16, high: i16 }

pub const anything = Span { low: i16.min_value(), high: i16.max_value() }

pub inline fn Span.of(value: i16) -> Span { Span { low: value, high: value } }

pub inline fn Span.is_fixed(self) -> Bool { @low == @high }

pub inline fn Span.is_just(self, value: i16) -> Bool { (@low == value) & (@high == value) }

// How far from 0 the number can be.
pub inline fn Span.reach(self) -> Int { max(-Int(@low), Int(@high)) }

pub inline fn Span.joined(self, other: Span) -> Span {
  Span { low: min(@low, other.low), high: max(@high, other.high) }
}

// Covers every result of the operation, and is fixed if both operands are. A condition gives 1 if
// it holds, and 0 if it doesn't.
pub inline fn Span.after(operation: Operation, a: Span, b: Span) -> Span {
  match operation {
    :add => Span { low: a.low.saturating_add(b.low), high: a.high.saturating_add(b.high) }
    :subtract => Span { low: a.low.saturating_sub(b.high), high: a.high.saturating_sub(b.low) }
    :multiply => a.times(b.low).joined(a.times(b.high))
    :divide => a.over_any(b)
    :minimum => Span { low: min(a.low, b.low), high: min(a.high, b.high) }
    :maximum => Span { low: max(a.low, b.low), high: max(a.high, b.high) }
    :if_less => verdict(a.high < b.low, a.low < b.high)
    :if_equal => verdict(a.is_fixed() & b.is_just(a.low), (a.low <= b.high) & (b.low <= a.high))
  }
}

inline fn verdict(must_hold: Bool, may_hold: Bool) -> Span {
  Span { low: i16(Int(must_hold)), high: i16(Int(may_hold)) }
}

inline fn Span.times(self, factor: i16) -> Span { between(Int(@low) * factor, Int(@high) * factor) }

// The quotients are farthest from 0 at the divisors that are nearest to it.
inline fn Span.over_any(self, divisors: Span) -> Span {
  if divisors.low > 0 or divisors.high < 0 {
    return @over(divisors.low).joined(@over(divisors.high))
  }

  var quotients = Span.of(0)
  if divisors.low < 0 { quotients = quotients.joined(@times(-1)) }
  if divisors.high > 0 { quotients = quotients.joined(self) }
  quotients
}

inline fn Span.over(self, divisor: i16) -> Span {
  between(i32(@low) / i32(divisor), i32(@high) / i32(divisor))
}

// Results stop at the ends of the 16-bit range.
inline fn between(one: Int, other: Int) -> Span {
  Span {
    low: i16(min(one, other).clamp(i16.min_value(), i16.max_value())),
    high: i16(max(one, other).clamp(i16.min_value(), i16.max_value())),
  }
}
