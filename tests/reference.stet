// The package's order of operations, written plainly, one number at a time. However the package
// is tuned, it has to give these answers to the last bit.

// An answer of none is an overflow.
pub data Answers { total: F64?, mean: F64, population_variance: F64?, sample_variance: F64? }

// Stands for the exact sum of its two floats.
type Pair = (F64, F64)

const shrink = 1.0.ldexp(-64)

// The numbers have to be finite.
pub fn answers(numbers: [F64]) -> Answers {
  require numbers.size >= 2

  var sum = sum_of(numbers), scale = 1.0
  if has_overflowed(sum) {
    (sum, scale) = (sum_of(numbers.map(x => x * shrink)), 1.0 / shrink)
  }

  center = divide(sum, numbers.size)
  deviations = numbers.map(x => (x - center.0 * scale) - center.1 * scale)
  var squares = sum_of(deviations.map(x => x * x)), squares_scale = 1.0
  if has_overflowed(squares) {
    squares = sum_of(deviations.map(x => (x * shrink) * (x * shrink)))
    squares_scale = 1.0 / (shrink * shrink)
  }

  Answers {
    total: if_finite(sum.0 * scale),
    mean: center.0 * scale,
    population_variance: if_finite(divide(squares, numbers.size).0 * squares_scale),
    sample_variance: if_finite(divide(squares, numbers.size - 1).0 * squares_scale),
  }
}

// Deals whole rows out to 16 lanes, joins the lanes from the left, and then adds what's left over.
fn sum_of(terms: [F64]) -> Pair {
  rows = terms.size / 16
  var sum = (0.0, 0.0)
  for lane in 0..16 {
    var running = (0.0, 0.0)
    for row in 0..rows {
      (value, error) = two_sum(running.0, terms[row * 16 + lane])
      running = (value, running.1 + error)
      if row % 64 == 63 or row == rows - 1 { running = two_sum(running.0, running.1) }
    }

    sum = add(sum, two_sum(running.0, running.1))
  }

  for term in terms[rows * 16..] { sum = add(sum, (term, 0.0)) }
  sum
}

fn two_sum(a: F64, b: F64) -> Pair {
  sum = a + b
  (sum, (a - (sum - (sum - a))) + (b - (sum - a)))
}

fn add(a: Pair, b: Pair) -> Pair {
  (value, error) = two_sum(a.0, b.0)
  two_sum(value, error + (a.1 + b.1))
}

fn divide(dividend: Pair, count: Int) -> Pair {
  quotient = dividend.0 / F64(count)
  two_sum(quotient, ((-quotient).mul_add(F64(count), dividend.0) + dividend.1) / F64(count))
}

fn has_overflowed(sum: Pair) -> Bool { not (sum.0.is_finite() and sum.1.is_finite()) }

fn if_finite(x: F64) -> F64? {
  if x.is_finite() { x } else { none }
}
