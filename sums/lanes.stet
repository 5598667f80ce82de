// The hot loop: several compensated sums that run side by side, one in each lane of a vector.

import ./compensated { Compensated, are_finite, two_sum }

// With AVX2 this is four vectors of values and four of errors, which keeps the adders busy and
// still fits in the registers. It's the same on every processor, so that the answers are too.
const lane_count = 16

// A lane adds up its errors with ordinary, rounded additions. Left alone, that sum could grow with
// n, and what it loses with n². So after each block it's moved into the lane's value.
const rows_per_block = 64

// A sum of n terms is off by at most this many times nu²A, where u is 2^-53 and A is the sum of the
// terms' magnitudes. README.md promises it, and the shortcut's doubt relies on it.
pub const loss_per_term = 4

claim every count: Size { worst_loss(count) <= loss_per_term * count }

// The most that `sum_of` can be off by, in units of u²A. This formula was derived by hand.
//
// In row k of a block the lanes' errors come to at most (k + 1)uA, so rounding them loses at most
// (k + 1)u²A. Each join of two lanes loses at most 3u²A, and each leftover number 2u²A.
spec fn worst_loss(count: Size) -> Int {
  rows = count / lane_count
  in_blocks = rows / rows_per_block * block_loss(rows_per_block) + block_loss(rows % rows_per_block)
  in_joins = if rows > 0 { 3 * (lane_count - 1) } else { 0 }
  in_blocks + in_joins + 2 * (count % lane_count)
}

spec fn block_loss(rows: Int) -> Int { rows * (rows + 3) / 2 }

// A long list is added faster than it arrives from memory, so it's asked for 8 KB early.
const prefetch_distance = 1024

// Returns the sum of `term` of each number.
pub simd fn sum_of(numbers: [F64], term: pure fn(F64) -> F64) -> Compensated {
  claim if numbers.is_empty() { result.value == 0.0 and result.error == 0.0 }

  // A term that isn't finite spoils its lane for good, and that lane spoils the sum.
  claim if result.value.is_finite() {
    every number in numbers { term(number).is_finite() }
  }

  var values = [0.0; lane_count], errors = [0.0; lane_count]
  var at: Size = 0
  while at + lane_count <= numbers.size {
    invariant if are_finite(values) {
      every i in 0..at { term(numbers[i]).is_finite() }
    }

    block_end = min(at + rows_per_block * lane_count, numbers.size)
    while at + lane_count <= block_end {
      invariant if are_finite(values) {
        every i in 0..at { term(numbers[i]).is_finite() }
      }

      // A row fills two cache lines.
      numbers.prefetch(at + prefetch_distance)
      numbers.prefetch(at + prefetch_distance + lane_count / 2)
      for lane in 0..lane_count {
        invariant if are_finite(values) {
          every i in 0..at + lane { term(numbers[i]).is_finite() }
        }

        step = two_sum(values[lane], term(numbers[at + lane]))
        values[lane] = step.value
        errors[lane] += step.error
      }

      at += lane_count
    }

    for lane in 0..lane_count {
      invariant if are_finite(values) {
        every i in 0..at { term(numbers[i]).is_finite() }
      }

      folded = two_sum(values[lane], errors[lane])
      values[lane] = folded.value
      errors[lane] = folded.error
    }
  }

  // Joining is slow, since each step waits for the last, so it's skipped if the lanes are empty.
  var sum = Compensated.of(0.0)
  if numbers.size >= lane_count {
    for lane in 0..lane_count {
      invariant if sum.value.is_finite() {
        every i in 0..lane { values[i].is_finite() }
      }

      sum = sum.plus(two_sum(values[lane], errors[lane]))
    }
  }

  for index in at..numbers.size {
    invariant if sum.value.is_finite() {
      every i in 0..index { term(numbers[i]).is_finite() }
    }

    sum = sum.plus(Compensated.of(term(numbers[index])))
  }

  sum
}
