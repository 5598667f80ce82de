const half_step = 1.0.ldexp(-53)  // 1 + half_step is halfway between two floats.

test "an estimate is rounded if its range is clear of the halfway points" {
  expect Estimate { value: 1.0, error: half_step * 0.9, doubt: half_step * 0.05 }.rounded() == 1.0

  above = Estimate { value: 1.0, error: half_step * 1.1, doubt: half_step * 0.05 }
  expect above.rounded() == 1.0.nextafter(2.0)
}

test "it isn't rounded if its range has one" {
  error = half_step * each(0.9, 1.0, 1.1, -0.5)
  expect Estimate { value: 1.0, error, doubt: half_step * 0.2 }.rounded() is none
}

test "it isn't rounded after an overflow" {
  expect Estimate { value: 1.0, error: 0.0, doubt: F64.infinity() }.rounded() is none
  expect Estimate { value: F64.infinity(), error: F64.nan(), doubt: 1.0 }.rounded() is none
  expect Estimate { value: F64.max_value(), error: 1e300, doubt: 1.0 }.rounded() is none
}

test "recentering moves what it can of the error into the value" {
  centered = Estimate { value: 1e16, error: 4.5, doubt: 0.25 }.recentered()
  expect centered == Estimate { value: 1e16 + 4.0, error: 0.5, doubt: 0.25 }
  expect Estimate { value: 1e16, error: 4.5, doubt: 0.75 }.recentered() is none
}

test "a quotient is rounded as a division is, though it comes from a reciprocal" {
  count = F64(each(1..100))
  value = each(1.0, 0.1, -49.0, 1e100)
  expect Estimate { value, error: 0.0, doubt: 0.0 }.divided_by(count).rounded() == value / count
}
