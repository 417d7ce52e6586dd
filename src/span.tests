fn plain_result(operation: Operation, a: Int, b: Int) -> Int {
  exact = match operation {
    :add => a + b
    :subtract => a - b
    :multiply => a * b
    :divide => if b == 0 { 0 } else { a / b }
    :minimum => min(a, b)
    :maximum => max(a, b)
    :if_less => Int(a < b)
    :if_equal => Int(a == b)
  }

  exact.clamp(-32_768, 32_767)
}

const landmarks: [i16; 9] = [-32_768, -200, -3, -1, 0, 1, 2, 170, 32_767]

test "a span covers every result, and is no wider than the results at the landmarks" {
  operation = each(Operation.all)
  var stretches = List<[i16]>()
  for start in 0..landmarks.size {
    for end in start + 1..=landmarks.size { stretches.push(landmarks[start..end]) }
  }

  for lefts in stretches {
    for rights in stretches {
      results = lefts.flat_map(a => rights.map(b => plain_result(operation, a, b)))
      span = Span.after(operation, around(lefts), around(rights))
      expect span.low == results.min() and span.high == results.max()
    }
  }
}

fn around(values: [i16]) -> Span { Span { low: values[0], high: values[values.size - 1] } }

test "a span covers the result of any numbers that are in range" (
  operation: Operation,
  lefts: [i16; 3],
  rights: [i16; 3],
) {
  span = Span.after(operation, around(lefts.sorted()), around(rights.sorted()))
  for a in lefts {
    for b in rights {
      expect span.low <= plain_result(operation, a, b) <= span.high
    }
  }
}
