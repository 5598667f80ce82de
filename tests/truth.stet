// The true answers for a list of finite numbers, and the error bounds that README.md gives. The
// bounds are worked out exactly too, so a test has no tolerance of its own.

import ./exact { Exact }

pub type Truth { pub readonly count: Int, sum: Exact, magnitudes: Exact, squares: Exact }

pub fn Truth.of(numbers: [F64]) -> Truth {
  var sum = Exact.of(0.0), magnitudes = Exact.of(0.0), squares = sum.times(sum)
  for number in numbers {
    exact = Exact.of(number)
    sum = sum.plus(exact)
    magnitudes = magnitudes.plus(exact.abs())
    squares = squares.plus(exact.times(exact))
  }

  Truth { count: numbers.size, sum, magnitudes, squares }
}

// Returns the truth about a list that has `copies` of each of these numbers.
pub fn Truth.repeated(self, copies: Int) -> Truth {
  factor = Exact.of_int(copies)
  Truth {
    count: @count * copies,
    sum: @sum.times(factor),
    magnitudes: @magnitudes.times(factor),
    squares: @squares.times(factor),
  }
}

// Returns the truth about these numbers and the other's together.
pub fn Truth.plus(self, other: Truth) -> Truth {
  Truth {
    count: @count + other.count,
    sum: @sum.plus(other.sum),
    magnitudes: @magnitudes.plus(other.magnitudes),
    squares: @squares.plus(other.squares),
  }
}

// The bound is u|S| + 4nu²A.
pub fn Truth.allows_total(self, total: F64?) -> Bool {
  is_within(total, @sum, times_u(1, @sum.abs()).plus(@second_order(4 * @count)))
}

// The bound is u|S| + 4n²u²A.
pub fn Truth.allows_plain_total(self, total: F64) -> Bool {
  is_within(total, @sum, times_u(1, @sum.abs()).plus(@second_order(4 * @count * @count)))
}

// The bound is u|M| + 8u²A + 2^-1074.
pub fn Truth.allows_mean(self, mean: F64) -> Bool {
  truth = @sum.over(@count)
  is_within(mean, truth, times_u(1, truth.abs()).plus(@second_order(8)).plus(Exact.of(5e-324)))
}

// The bound is 8uV + 2^-1073. The divisor is n for a population, and n - 1 for a sample.
pub fn Truth.allows_variance(self, variance: F64?, divisor: Int) -> Bool {
  truth = @variance(divisor)
  is_within(variance, truth, times_u(8, truth).plus(Exact.of(1e-323)))
}

// The bound is 5uσ + 2^-1073. A root isn't a fraction, so this compares the squares of both sides.
// Numbers that are all the same have to give exactly 0, and no answer may have a minus sign.
pub fn Truth.allows_standard_deviation(self, answer: F64?, divisor: Int) -> Bool {
  variance = @variance(divisor)
  one = Exact.of_int(1)
  least = variance.times(square(one.minus(times_u(5, one))))
  most = variance.times(square(one.plus(times_u(5, one))))

  value = answer else return not most.is_at_most(square(Exact.of(F64.max_value())))
  if not value.is_finite() or value.bits() != value.abs().bits() { return false }
  if variance.equals(Exact.of_int(0)) { return value == 0.0 }

  slack = 1e-323
  least.is_at_most(square(Exact.of(value).plus(Exact.of(slack))))
    and (value <= slack or square(Exact.of(value).minus(Exact.of(slack))).is_at_most(most))
}

// With no rounding, the textbook shortcut is safe, and it's independent of the package's method.
fn Truth.variance(self, divisor: Int) -> Exact {
  @squares.minus(@sum.times(@sum).over(@count)).over(divisor)
}

fn square(x: Exact) -> Exact { x.times(x) }

// Returns factor * u²A.
fn Truth.second_order(self, factor: Int) -> Exact { times_u(factor, times_u(1, @magnitudes)) }

fn times_u(factor: Int, x: Exact) -> Exact { x.times(Exact.of_int(factor)).over(1 << 53) }

// An answer of none stands for an overflow, which is right if the bound reaches past every F64.
fn is_within(answer: F64?, truth: Exact, bound: Exact) -> Bool {
  value = answer else return not truth.abs().plus(bound).is_at_most(Exact.of(F64.max_value()))
  value.is_finite() and Exact.of(value).minus(truth).abs().is_at_most(bound)
}
