test "each scale's factor is two to its exponent" {
  scale = each(Scale.all)
  expect scale.factor == 1.0.ldexp(scale.exponent)
}

test "the quantum is the smallest F64" { expect quantum == 0.0.nextafter(1.0) }

test "magnifying gives just what multiplying does, on both sides of the smallest normal number" {
  normal = F64.smallest_normal()
  number = each(0.0, quantum, 3e-310, normal.nextafter(0.0), normal, 0.1) * each(1.0, -1.0)
  factor = each(1.0 / F64.epsilon(), zoom)
  expect magnified(number, factor) == number * factor
  expect magnified_abs(number, factor) == number.abs() * factor
}
