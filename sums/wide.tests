import ../tests/exact { Exact }

const largest = F64.max_value()

type Finite = F64 where it.is_finite()
data Term { a: Finite, b: Finite, copies: u32, shift: Shift }

fn Term.exactly(self) -> Exact {
  product = Exact.of(@a).times(Exact.of(@b))
  product.times(Exact.of(1.0.ldexp(@shift))).times(Exact.of_int(@copies))
}

fn WideSum.exactly(self) -> Exact {
  Exact.of_integer(@units()).times(Exact.of(5e-324)).times(Exact.of(5e-324))
}

test "the smallest product is kept beside the largest" {
  var sum = WideSum.new()
  sum.add_product(largest, largest)
  sum.add_product(5e-324, -5e-324)
  sum.add_product(-largest, largest)
  expect sum.units() == Integer.from_int(-1)
}

test "a sum of products loses nothing" (terms: List<Term>) {
  var sum = WideSum.new(), expected = Term { a: 0.0, b: 0.0, copies: 0, shift: 0 }.exactly()
  for term in terms {
    sum.add_product(term.a, term.b, term.copies, term.shift)
    expected = expected.plus(term.exactly())
  }

  expect sum.exactly().equals(expected)
}

test "the most terms fit, wherever they fall in a limb" {
  a = each(largest, -largest, F64.smallest_normal(), -F64.smallest_normal().nextafter(0.0))
  term = Term { a, b: each(largest, 5e-324), copies: 1, shift: each(33..=max_shift) }
  var sum = WideSum.new()
  sum.add_product(term.a, term.b, max_terms, term.shift)
  expect sum.exactly().equals(term.exactly().times(Exact.of_int(max_terms)))
}
