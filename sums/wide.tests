import ../tests/exact { Exact }

const largest = F64.max_value()

type Finite = F64 where it.is_finite()
data Term { a: Finite, b: Finite, copies: u32, shift: Shift }

fn Term.exactly(self) -> Exact {
  product = Exact.of(@a).times(Exact.of(@b))
  product.times(Exact.of(1.0.ldexp(@shift))).times(Exact.of_int(@copies))
}

fn WideSum.exactly(self) -> Exact {
  Exact.of_integer(@units()).times(Exact.of(5e-324)).times(Exact.of(5e-324))
}

test "the smallest product is kept beside the largest" {
  var sum = WideSum.new()
  sum.add_product(largest, largest)
  sum.add_product(5e-324, -5e-324)
  sum.add_product(-largest, largest)
  expect sum.units() == Integer.from_int(-1)
}

test "a sum of products loses nothing" (terms: List<Term>) {
  var sum = WideSum.new(), expected = Term { a: 0.0, b: 0.0, copies: 0, shift: 0 }.exactly()
  for term in terms {
    sum.add_product(term.a, term.b, term.copies, term.shift)
    expected = expected.plus(term.exactly())
  }

  expect sum.exactly().equals(expected)
}

// Each digit of the largest F64 is full, and it stays so if its exponent is one that needs no
// shift.
fn fullest_term() -> Term {
  a = each(
    largest,
    -largest,
    largest.ldexp(-5),
    F64.smallest_normal(),
    -F64.smallest_normal().nextafter(0.0),
  )
  Term { a, b: each(largest, largest.ldexp(-5), 5e-324), copies: 1, shift: each(33..=max_shift) }
}

test "the most terms fit, wherever they fall in a limb" {
  term = fullest_term()
  var sum = WideSum.new()
  for _ in 0..8 { sum.add_product(term.a, term.b, max_terms / 8, term.shift) }
  expect sum.exactly().equals(term.exactly().times(Exact.of_int(max_terms)))
}

test "carrying loses nothing, and keeps each limb small enough for a script" {
  term = fullest_term()
  var sum = WideSum.new()
  for _ in 0..2 * max_load - 1 { sum.add_product(term.a, term.b, 1, term.shift) }
  expect sum.limbs.all(limb => limb.abs() <= 1 << 51)

  for _ in 0..30 { sum.join(sum) }
  expect sum.limbs.all(limb => limb.abs() <= 1 << 51)
  expect sum.exactly().equals(term.exactly().times(Exact.of_int((2 * max_load - 1) << 30)))
}
