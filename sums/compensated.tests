import ../tests/exact { Exact }

// An F64 that's far from overflow.
type Moderate = F64 where it.abs() <= 1e300

fn exactly(x: Compensated) -> Exact { Exact.of(x.value).plus(Exact.of(x.error)) }

test "two_sum keeps a tiny number, on either side of a huge one" {
  expect two_sum(1e100, 1.0) == Compensated { value: 1e100, error: 1.0 }
  expect two_sum(1.0, 1e100) == Compensated { value: 1e100, error: 1.0 }
}

test "two_sum loses nothing" (a: Moderate, b: Moderate) {
  expect exactly(two_sum(a, b)).equals(Exact.of(a).plus(Exact.of(b)))
}

test "plus keeps both corrections when the values cancel" {
  expect two_sum(1e100, 1.0).plus(two_sum(-1e100, 2.0)) == Compensated.of(3.0)
}

test "plus is off by at most 3u² of the magnitudes" (a: [Moderate; 2], b: [Moderate; 2]) {
  left = two_sum(a[0], a[1])
  right = two_sum(b[0], b[1])
  error = exactly(left.plus(right)).minus(exactly(left).plus(exactly(right))).abs()
  magnitudes = exactly(left).abs().plus(exactly(right).abs())
  expect error.is_at_most(magnitudes.times(Exact.of(3.001.ldexp(-106))))
}

test "divided_by is off by at most 4u² of the quotient" (parts: [Moderate; 2], less_one: u32) {
  count = Int(less_one) + 1
  dividend = two_sum(parts[0], parts[1])
  quotient = exactly(dividend).over(count)
  error = exactly(dividend.divided_by(F64(count))).minus(quotient).abs()
  expect error.is_at_most(quotient.abs().times(Exact.of(4.001.ldexp(-106))).plus(Exact.of(5e-324)))
}

test "an overflow in just the error is noticed" {
  sum = two_sum((-1.5).ldexp(971), F64.max_value())
  expect sum.value.is_finite() and not sum.is_finite()
}

test "scaled_by scales the error too" {
  expect two_sum(1e100, 1.0).scaled_by(4.0) == two_sum(4e100, 4.0)
}
