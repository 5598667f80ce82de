// The shortcut's vector loop, which adds a short list in the quickest order. It takes the same step
// as `lanes.sum_of`, but has to be a loop of its own for speed. It has half the lanes, no blocks
// and no leftovers, and joins its lanes in halves.
//
// In the comments on error, u is 2^-53, n is how many terms a sum has, and A is the sum of their
// magnitudes.

import ./compensated { are_finite, two_sum }

pub const lane_count = 8

// The most that may be tallied at once, since a tally's loss grows with the square of its size, and
// `loss_per_term` doesn't. On one core, the full calculation is as quick beyond this anyway.
pub const max_size = 2048

// A tally is off by at most this many times nu²A. The shortcut's doubt relies on it.
pub const loss_per_term = 33

claim every count in lane_count..=max_size { worst_loss(count) <= loss_per_term * count }

// The most that a tally can be off by, in units of u²A. This formula was derived by hand.
//
// With r rows, the errors come to at most (r + 2)uA, and each goes through at most r + 5 rounded
// additions.
spec fn worst_loss(count: Int) -> Int {
  rows = (count + lane_count - 1) / lane_count
  (rows + 2) * (rows + 5)
}

// The compensated sum of some terms, and an ordinary sum on the side that goes into its doubt.
pub data Tally { value: F64 = 0.0, error: F64 = 0.0, side: F64 = 0.0 }

pub fn Tally.plus(self, other: Tally) -> Tally {
  sum = two_sum(@value, @error).plus(two_sum(other.value, other.error))
  Tally { value: sum.value, error: sum.error, side: @side + other.side }
}

// This reaches past the end of a list, where the next column or part usually is.
const prefetch_distance = 1024

// Adds up `terms` of each number: the first with compensation, and the second on the side.
pub inline fn of(numbers: [F64], terms: pure fn(F64) -> (F64, F64)) -> Tally {
  require numbers.size >= lane_count
  proved require numbers.size <= max_size
  claim if result.value.is_finite() {
    every number in numbers { terms(number).0.is_finite() }
  }

  // The first row is the one that may be short, so that a whole row can be read and then masked.
  var at: Size = (numbers.size - 1) % lane_count + 1
  var values = [0.0; lane_count], errors = [0.0; lane_count], sides = [0.0; lane_count]
  for lane in 0..lane_count {
    (term, side) = terms(numbers[lane])
    values[lane] = if lane < at { term } else { 0.0 }
    sides[lane] = if lane < at { side } else { 0.0 }
  }

  while at + lane_count <= numbers.size {
    invariant (numbers.size - at) % lane_count == 0
    invariant if are_finite(values) {
      every i in 0..at { terms(numbers[i]).0.is_finite() }
    }

    numbers.prefetch(at + prefetch_distance)
    for lane in 0..lane_count {
      invariant if are_finite(values) {
        every i in 0..at + lane { terms(numbers[i]).0.is_finite() }
      }

      (term, side) = terms(numbers[at + lane])
      step = two_sum(values[lane], term)
      values[lane] = step.value
      errors[lane] += step.error
      sides[lane] += side
    }

    at += lane_count
  }

  four = halved<4>(values, errors, sides)
  two = halved<2>(four.values, four.errors, four.sides)
  one = halved<1>(two.values, two.errors, two.sides)
  Tally { value: one.values[0], error: one.errors[0], side: one.sides[0] }
}

type Lanes<n> { values: [F64; n], errors: [F64; n], sides: [F64; n] }

// Joins each of the first n lanes with one of the second n, and keeps the corrections of both.
inline fn halved<n>(values: [F64], errors: [F64], sides: [F64]) -> Lanes<n> {
  require values.size == 2 * n, errors.size == 2 * n, sides.size == 2 * n
  claim if are_finite(result.values) { are_finite(values) }

  var joined = Lanes<n> { values: [0.0; n], errors: [0.0; n], sides: [0.0; n] }
  for lane in 0..n {
    step = two_sum(values[lane], values[lane + n])
    joined.values[lane] = step.value
    joined.errors[lane] = (errors[lane] + errors[lane + n]) + step.error
    joined.sides[lane] = sides[lane] + sides[lane + n]
  }

  joined
}
