// The full calculation, which defines a whole list's answers. The shortcut has to agree with it.
//
// In the comments on error, u is 2^-53, n is how many numbers there are, and A is the sum of their
// magnitudes.

import ../careful_sums { Problem }
import ./compensated { Compensated, are_finite }
import ./lanes
import ./moderate
import ./rescaled { Rescaled }
import ./squares { Squares }

// An answer that overflowed isn't finite, and one that needs more numbers is 0.
pub data Answers {
  total: F64 = 0.0,
  mean: F64 = 0.0,
  population_variance: F64 = 0.0,
  sample_variance: F64 = 0.0,

  // The shortcut never needs this, since its doubt rules out a variance that's tiny or overflows.
  rescaled: Rescaled? = none,
}

pub spec fn Answers.has_finite_total_and_mean(self) -> Bool {
  @total.is_finite() and @mean.is_finite()
}

pub spec fn Answers.has_negative_variance(self) -> Bool {
  @population_variance < 0.0 or @sample_variance < 0.0
}

// The prover can follow the rounding of a sum of these numbers. Larger ones are left to the tests.
pub spec fn are_moderate(numbers: [F64]) -> Bool {
  numbers.size <= 1_000_000_000_000 and every number in numbers { number.abs() <= 1e25 }
}

// The result isn't finite if it overflows.
pub inline fn total(numbers: [F64]) -> F64 fails Problem { sum_of(numbers).rounded() }

pub inline fn mean(numbers: [F64]) -> F64 fails Problem { sum_of(numbers).mean(numbers.size) }

pub fn answers(numbers: [F64]) -> Answers fails Problem {
  claim if are_moderate(numbers) { succeeds and result.has_finite_total_and_mean() }
  tested claim if succeeds { result.mean.is_finite() }
  tested claim if succeeds { not result.has_negative_variance() }

  sum = sum_of(numbers)
  if numbers.is_empty() { return Answers {} }

  center = sum.divided_by(numbers.size)
  Squares { sum: deviations, rescaled } = squares.of_numbers(numbers, center)
  Answers {
    total: sum.rounded(),
    mean: center.value,
    population_variance: deviations.divided_by(numbers.size).value,
    sample_variance: if numbers.size > 1 {
      deviations.divided_by(numbers.size - 1).value
    } else {
      0.0
    },
    rescaled,
  }
}

// A sum that overflows is done again with its terms scaled down by this. Scaling by a power of two
// only rounds the very smallest numbers, by far less than the error bound of a sum that's so large.
pub const shrink = 1.0.ldexp(-shrink_bits)
pub const shrink_bits = 64

// The scaled sum has to fit however long the list is, with room to spare for `two_sum`'s steps.
// Otherwise a mean could be a NaN, on a list that's too long for any test.
claim 0.0 < F64(Size.largest()) * shrink <= 0.25

// Stands for `scaled * scale`, which may be too large for an F64.
pub data Sum { scaled: Compensated, scale: F64 = 1.0 }

pub inline fn Sum.zero() -> Sum { Sum { scaled: Compensated.of(0.0) } }

spec fn Sum.is_moderate(self) -> Bool { moderate.is_sum(@scaled) and @scale == 1.0 }

fn Sum.rounded(self) -> F64 { @scaled.value * @scale }

// A mean lies among its numbers, so it can't overflow. Before it's rounded, it's off by an nth of
// the sum's 4nu²A, and by at most 4u²A more from the division.
pub fn Sum.mean(self, count: Size) -> F64 fails Problem {
  if count == 0 { fail :empty }
  @divided_by(count).value
}

// The division comes before the scaling, so that it only overflows if the quotient is too large.
fn Sum.divided_by(self, count: Size) -> Compensated {
  require count > 0
  claim if @is_moderate() and count <= moderate.max_count { result.value.is_finite() }

  @scaled.divided_by(F64(count)).scaled_by(@scale)
}

pub fn sum_of(numbers: [F64]) -> Sum fails Problem {
  claim succeeds == are_finite(numbers)
  claim if are_moderate(numbers) { succeeds and result.is_moderate() }

  // An infinity or a NaN spoils any sum that it gets into, so the usual case needs no other check.
  sum = lanes.sum_of(numbers, number => number)
  if sum.is_finite() { return Sum { scaled: sum } }

  if numbers.find_where(number => not number.is_finite()) is some(index) {
    fail not_finite(numbers[index], index)
  }

  Sum { scaled: lanes.sum_of(numbers, number => number * shrink), scale: 1.0 / shrink }
}

pub fn not_finite(number: F64, index: Size) -> Problem {
  if number.is_nan() { :not_a_number(index) } else { :infinite(index) }
}
