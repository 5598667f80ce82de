// The full calculation, which defines a whole list's answers. The shortcut has to agree with it.
//
// In the comments on error, u is 2^-53, n is how many numbers there are, and A is the sum of their
// magnitudes.

import ../careful_sums { Problem }
import ./compensated { are_finite }
import ./lanes
import ./rescaled { Rescaled }
import ./scaling { Sum, shrink }
import ./squares { Squares }

// An answer that overflowed isn't finite, and one that needs more numbers is 0.
pub data Answers {
  total: F64 = 0.0,
  mean: F64 = 0.0,
  population_variance: F64 = 0.0,
  sample_variance: F64 = 0.0,

  // The shortcut never needs this, since its doubt rules out a variance that's tiny or overflows.
  rescaled: Rescaled? = none,
}

pub spec fn Answers.has_finite_total_and_mean(self) -> Bool {
  @total.is_finite() and @mean.is_finite()
}

pub spec fn Answers.has_negative_variance(self) -> Bool {
  @population_variance < 0.0 or @sample_variance < 0.0
}

// The prover can follow the rounding of a sum of these numbers. Larger ones are left to the tests.
pub spec fn are_moderate(numbers: [F64]) -> Bool {
  numbers.size <= 1_000_000_000_000 and every number in numbers { number.abs() <= 1e25 }
}

// The result isn't finite if it overflows.
pub inline fn total(numbers: [F64]) -> F64 fails Problem { sum_of(numbers).rounded() }

// A mean lies among its numbers, so it can't overflow. Before it's rounded, it's off by an nth of
// the sum's 4nu²A, and by at most 4u²A more from the division.
pub inline fn mean(numbers: [F64]) -> F64 fails Problem {
  sum = sum_of(numbers)
  if numbers.is_empty() { fail :empty }
  sum.divided_by(numbers.size).value
}

pub fn answers(numbers: [F64]) -> Answers fails Problem {
  claim if are_moderate(numbers) { succeeds and result.has_finite_total_and_mean() }
  tested claim if succeeds { result.mean.is_finite() }
  tested claim if succeeds { not result.has_negative_variance() }

  sum = sum_of(numbers)
  if numbers.is_empty() { return Answers {} }

  center = sum.divided_by(numbers.size)
  Squares { sum: deviations, rescaled } = squares.of_numbers(numbers, center)
  Answers {
    total: sum.rounded(),
    mean: center.value,
    population_variance: deviations.divided_by(numbers.size).value,
    sample_variance: if numbers.size > 1 {
      deviations.divided_by(numbers.size - 1).value
    } else {
      0.0
    },
    rescaled,
  }
}

pub fn sum_of(numbers: [F64]) -> Sum fails Problem {
  claim succeeds == are_finite(numbers)
  claim if succeeds { result.scale is :unscaled | :shrunk }
  claim if are_moderate(numbers) { succeeds and result.is_moderate() }

  // An infinity or a NaN spoils any sum that it gets into, so the usual case needs no other check.
  sum = lanes.sum_of(numbers, number => number)
  if sum.is_finite() { return Sum { scaled: sum } }

  if numbers.find_where(number => not number.is_finite()) is some(index) {
    fail not_finite(numbers[index], index)
  }

  Sum { scaled: lanes.sum_of(numbers, number => number * shrink), scale: :shrunk }
}

pub fn not_finite(number: F64, index: Size) -> Problem {
  if number.is_nan() { :not_a_number(index) } else { :infinite(index) }
}
