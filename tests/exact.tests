test "floats are read exactly" {
  expect Exact.of(-3.0).equals(Exact.of_int(-3))
  expect Exact.of(0.0).equals(Exact.of_int(0))
  expect Exact.of(5e-324).numerator == Integer.from_int(1)
  expect Exact.of(-1.5e-323).numerator == Integer.from_int(-3)
  expect Exact.of(F64.max_value()).numerator == Integer.from_int((1 << 53) - 1).shl(971 + 1074)
}

test "arithmetic isn't rounded" {
  sum = Exact.of(0.1).plus(Exact.of(0.2))
  expect not sum.equals(Exact.of(0.1 + 0.2))
  expect not sum.is_at_most(Exact.of(0.3)) and sum.is_at_most(Exact.of(0.30000000000000004))
  expect Exact.of_int(1).over(3).plus(Exact.of_int(1).over(6)).equals(Exact.of(0.5))
  expect Exact.of(1.5).times(Exact.of(-4.0)).abs().minus(Exact.of_int(2)).equals(Exact.of(4.0))
}
