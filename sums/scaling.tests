test "each scale's factor is two to its exponent" {
  scale = each(Scale.all)
  expect scale.factor == 1.0.ldexp(scale.exponent)
}

test "the quantum is the smallest F64" { expect quantum == 0.0.nextafter(1.0) }
