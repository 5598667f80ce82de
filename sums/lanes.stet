// The hot loop: several compensated sums that run side by side, one in each lane of a vector.

import ./compensated { Compensated, are_finite, two_sum }
import ./moderate { is_moderate, lanes_fit, max_count, sum_fits }

// With AVX2 this is four vectors of values and four of errors, which keeps the adders busy and
// still fits in the registers. It's the same on every processor, so that the answers are too.
const lane_count = 16

// A lane adds up its errors with ordinary, rounded additions. Left alone, that sum could grow with
// n, and what it loses with n². So after each block it's moved into the lane's value.
const rows_per_block = 64

// A sum of n terms is off by at most this many times nu²A, where u is 2^-53 and A is the sum of the
// terms' magnitudes. README.md promises it, and the shortcut's doubt relies on it.
pub const loss_per_term = 4

claim every count: Size { worst_loss(count) <= loss_per_term * count }

// The most that `sum_of` can be off by, in units of u²A. This formula was derived by hand.
//
// In row k of a block the lanes' errors come to at most (k + 1)uA, so rounding them loses at most
// (k + 1)u²A. Each join of two lanes loses at most 3u²A, and each leftover number 2u²A.
spec fn worst_loss(count: Size) -> Int {
  rows = count / lane_count
  in_blocks = rows / rows_per_block * block_loss(rows_per_block) + block_loss(rows % rows_per_block)
  in_joins = if rows > 0 { 3 * (lane_count - 1) } else { 0 }
  in_blocks + in_joins + 2 * (count % lane_count)
}

spec fn block_loss(rows: Int) -> Int { rows * (rows + 3) / 2 }

// A long list is added faster than it arrives from memory, so it's asked for 8 KB early.
const prefetch_distance = 1024

// Returns the index of the first number that's wanted. On a long list, `find_where` by itself would
// wait for memory, and take longer than a sum does.
pub simd fn find(numbers: [F64], is_wanted: pure fn(F64) -> Bool) -> Size? {
  claim if result is some(index) {
    index < numbers.size
      and is_wanted(numbers[index])
      and every before in 0..index { not is_wanted(numbers[before]) }
  } else {
    every number in numbers { not is_wanted(number) }
  }

  var at: Size = 0
  while at + search_step <= numbers.size {
    for ahead in 0..search_step by 8 { numbers.prefetch(at + prefetch_distance + ahead) }
    if numbers[at..at + search_step].any(is_wanted) { break }
    at += search_step
  }

  at + try numbers[at..].find_where(is_wanted)
}

// This many numbers fill eight cache lines.
const search_step = 64

// If the first `zeros` terms are 0, this tail of the list has the same sum, to the last bit. It
// only leaves out whole blocks, so that each term keeps its lane and its place in a block.
pub inline fn after_zeros(numbers: [F64], zeros: Size) -> [F64] {
  require zeros <= numbers.size

  numbers[zeros - zeros % (rows_per_block * lane_count)..]
}

spec fn has_finite_terms(numbers: [F64], term: pure fn(F64) -> F64) -> Bool {
  every i in 0..numbers.size { term(numbers[i]).is_finite() }
}

// Returns the sum of `term` of each number.
pub simd fn sum_of(numbers: [F64], term: pure fn(F64) -> F64) -> Compensated {
  spec is_small = numbers.size <= max_count and every x in numbers { is_moderate(term(x)) }

  claim if numbers.is_empty() { result.value == 0.0 and result.error == 0.0 }

  // A term that isn't finite spoils its lane for good, and that lane spoils the sum.
  claim if result.value.is_finite() { has_finite_terms(numbers, term) }

  // A sum of moderate terms is far from overflow. The proof counts the steps that each lane takes.
  claim if is_small { moderate.is_sum(result) }

  var values = [0.0; lane_count], errors = [0.0; lane_count]
  var at: Size = 0
  spec var steps = 0
  while at + lane_count <= numbers.size {
    invariant at == 0 or numbers.size >= lane_count
    invariant if are_finite(values) { has_finite_terms(numbers[..at], term) }
    invariant if is_small { steps <= at and lanes_fit(values, errors, steps, 0) }

    block_end = min(at + rows_per_block * lane_count, numbers.size)
    while at + lane_count <= block_end {
      invariant if are_finite(values) { has_finite_terms(numbers[..at], term) }
      invariant if is_small { steps <= at and lanes_fit(values, errors, steps, 0) }
      invariant if is_small { steps < at or at + lane_count <= block_end }

      // A row fills two cache lines.
      numbers.prefetch(at + prefetch_distance)
      numbers.prefetch(at + prefetch_distance + lane_count / 2)
      for lane in 0..lane_count {
        invariant if are_finite(values) { has_finite_terms(numbers[..at + lane], term) }
        invariant if is_small { lanes_fit(values, errors, steps, lane) }

        proof moderate.after_adding(values[lane], errors[lane], steps, term(numbers[at + lane]))
        step = two_sum(values[lane], term(numbers[at + lane]))
        values[lane] = step.value
        errors[lane] += step.error
      }

      at += lane_count
      spec steps += 1
    }

    for lane in 0..lane_count {
      invariant if are_finite(values) { has_finite_terms(numbers[..at], term) }
      invariant if is_small { lanes_fit(values, errors, steps, lane) }

      proof moderate.after_folding(values[lane], errors[lane], steps)
      folded = two_sum(values[lane], errors[lane])
      values[lane] = folded.value
      errors[lane] = folded.error
    }

    spec steps += 1
  }

  proof moderate.lanes_fit_more(values, errors, steps, max_count)

  // Joining is slow, since each step waits for the last, so it's skipped if the lanes are empty.
  sum = if numbers.size >= lane_count { joined(values, errors) } else { Compensated.of(0.0) }
  prove if has_finite_terms(numbers[..at], term) and has_finite_terms(numbers[at..], term) {
    has_finite_terms(numbers, term)
  }

  with_leftovers(sum, numbers[at..], term)
}

inline fn joined(values: [F64; lane_count], errors: [F64; lane_count]) -> Compensated {
  spec is_small = lanes_fit(values, errors, max_count, 0)

  claim if result.value.is_finite() { are_finite(values) }
  claim if is_small { sum_fits(result, joined_steps) }

  var sum = Compensated.of(0.0)
  for lane in 0..lane_count {
    invariant if sum.value.is_finite() { are_finite(values[..lane]) }
    invariant if is_small { sum_fits(sum, lane * (max_count + 2)) }

    next = two_sum(values[lane], errors[lane])
    proof moderate.after_folding(values[lane], errors[lane], max_count)
    proof moderate.after_joining(sum, lane * (max_count + 2), next, max_count + 1)
    sum = sum.plus(next)
  }

  sum
}

// Each lane brings its own steps, and takes two more as it's joined.
const joined_steps = lane_count * (max_count + 2)

inline fn with_leftovers(
  start: Compensated,
  numbers: [F64],
  term: pure fn(F64) -> F64,
) -> Compensated {
  spec is_small = sum_fits(start, joined_steps)
    and numbers.size < lane_count
    and every x in numbers { is_moderate(term(x)) }

  claim if numbers.is_empty() { identical(result, start) }
  claim if result.value.is_finite() { start.value.is_finite() and has_finite_terms(numbers, term) }

  claim if is_small { moderate.is_sum(result) }

  var sum = start
  for index, number in numbers {
    invariant if sum.value.is_finite() {
      start.value.is_finite() and has_finite_terms(numbers[..index], term)
    }

    invariant if is_small { sum_fits(sum, joined_steps + 2 * index) }

    proof moderate.after_adding_last(sum, joined_steps + 2 * index, term(number))
    sum = sum.plus(Compensated.of(term(number)))
  }

  sum
}
