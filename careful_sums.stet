// Accurate totals and means of long lists of floats, by compensated summation.
//
// An answer is always finite. Where there's no such answer, the call fails with a Problem.
//
// In the error bounds, u is 2^-53 (about 1.1e-16), n is how many numbers there are, and A is the
// sum of their magnitudes.

pub module

import ./sums/compensated { Compensated }
import ./sums/lanes

// Why there's no answer. If several numbers aren't finite, it's about the first of them.
pub type Problem =
  | empty               // There are no numbers to take a mean of.
  | not_a_number(Size)  // The number at this index is a NaN.
  | infinite(Size)      // The number at this index is an infinity.
  | overflow            // The answer is too large for an F64.

Problem is Shown {
  fn text(self) -> Text {
    match self {
      :empty => "there are no numbers"
      :not_a_number(index) => "the value at index {index} isn't a number"
      :infinite(index) => "the value at index {index} is infinite"
      :overflow => "the answer is too large"
    }
  }
}

// Returns the sum of the numbers, or 0 if there are none. If the true sum is S, the result is
// within u|S| + 4nu²A of it. A running total that overflows on the way does no harm.
pub fn total(numbers: [F64]) -> F64 fails Problem { sum_of_numbers(numbers).total() }

// Returns the mean of the numbers, even if their total is too large for an F64. If the true mean is
// M, the result is within u|M| + 8u²A + 2^-1074 of it.
pub fn mean(numbers: [F64]) -> F64 fails Problem {
  if numbers.is_empty() { fail :empty }
  sum_of_numbers(numbers).divided_by(numbers.size).value
}

// A sum that overflows is done again with its terms scaled down by this. A list has at most 2^56
// numbers, so their sum then fits. Scaling by a power of two only rounds the very smallest numbers,
// by far less than the error bound of a sum that's so large.
const shrink = 1.0.ldexp(-64)

// Stands for `scaled * scale`, which may be too large for an F64.
type Sum { scaled: Compensated, scale: F64 = 1.0 }

fn Sum.total(self) -> F64 fails Problem {
  value = @scaled.value * @scale
  if not value.is_finite() { fail :overflow }
  value
}

// The division comes before the scaling, so that it only overflows if the quotient is too large.
fn Sum.divided_by(self, count: Size) -> Compensated {
  require count > 0

  @scaled.divided_by(F64(count)).scaled_by(@scale)
}

fn sum_of_numbers(numbers: [F64]) -> Sum fails Problem {
  // An infinity or a NaN spoils any sum that it gets into, so the usual case needs no other check.
  sum = lanes.sum_of(numbers, number => number)
  if sum.is_finite() { return Sum { scaled: sum } }

  if numbers.find_where(number => not number.is_finite()) is some(index) {
    fail if numbers[index].is_nan() { Problem.not_a_number(index) } else { :infinite(index) }
  }

  Sum { scaled: lanes.sum_of(numbers, number => number * shrink), scale: 1.0 / shrink }
}
