// A quicker way to the answers that full.stet defines, for a short list or on several cores.
//
// The full calculation joins its lanes and leftover numbers one after another, which is nearly all
// of its time on a short list, and it can't be split among cores. Any other order changes the last
// bits of the sum's correction, but those rarely matter once the answer is rounded. So this adds in
// the quickest order, and works out how far the full calculation could be from that. If everything
// in that range rounds the same way, that's the answer, to the last bit. Otherwise it returns none,
// and the caller does it in full.

import ./compensated { are_finite }
import ./cores { tally_in_parts }
import ./doubt { lens, needs_lens, squares_estimate, sum_estimate, tally_numbers, tally_squares }
import ./estimate { Estimate }
import ./full { Answers }
import ./tally { Tally, lane_count, max_size }

pub simd fn total(numbers: [F64]) -> F64? {
  claim if result is some(answer) { are_finite(numbers) and answer.is_finite() }

  if not lane_count <= numbers.size <= max_size { return none }
  sum_estimate(tally_numbers(numbers), numbers.size).rounded()
}

pub simd fn mean(numbers: [F64]) -> F64? {
  claim if result is some(answer) { are_finite(numbers) and answer.is_finite() }

  if not lane_count <= numbers.size <= max_size { return none }
  sum_estimate(tally_numbers(numbers), numbers.size).divided_by(F64(numbers.size)).rounded()
}

// Up to this size, a wasted try costs so little that it isn't worth looking out for.
const max_cheap_size = 128

pub simd fn answers(numbers: [F64]) -> Answers? {
  claim if result is some(found) { are_finite(numbers) and found.has_finite_total_and_mean() }
  tested claim if result is some(found) { not found.has_negative_variance() }

  if not lane_count <= numbers.size <= max_size { return none }
  if numbers.size > max_cheap_size and doubt.are_too_close(numbers) { return none }
  answers_from(
    numbers.size,
    tally_numbers(numbers),
    (center, scale) => tally_squares(numbers, center, scale),
  )
}

pub fn parallel_total(numbers: [F64]) -> F64? {
  require numbers.size >= lane_count
  claim if result is some(answer) { are_finite(numbers) and answer.is_finite() }

  sum_estimate(tally_in_parts(numbers, part => tally_numbers(part)), numbers.size).rounded()
}

pub fn parallel_answers(numbers: [F64]) -> Answers? {
  require numbers.size >= lane_count
  claim if result is some(found) { are_finite(numbers) and found.has_finite_total_and_mean() }
  tested claim if result is some(found) { not found.has_negative_variance() }

  answers_from(
    numbers.size,
    tally_in_parts(numbers, part => tally_numbers(part)),
    (center, scale) => tally_in_parts(numbers, part => tally_squares(part, center, scale)),
  )
}

inline fn answers_from(
  count: Size,
  numbers: Tally,
  squares_around: fn(Estimate, F64) -> Tally,
) -> Answers? {
  if not doubt.are_in_range(numbers) { return none }

  sum = sum_estimate(numbers, count)
  center = try sum.divided_by(F64(count)).recentered()
  rounded_sum = try sum.rounded()

  // Each branch has a constant scale, which is quicker than choosing one.
  (population_variance, sample_variance) = if needs_lens(center) {
    try variances(squares_around, center, count, lens)
  } else {
    try variances(squares_around, center, count, 1.0)
  }

  Answers { total: rounded_sum, mean: center.value, population_variance, sample_variance }
}

// Returns the population's and the sample's, from deviations that are multiplied by `scale`. The
// tally, its doubt and the unit all get that one scale, since they have to agree.
inline fn variances(
  squares_around: fn(Estimate, F64) -> Tally,
  center: Estimate,
  count: Size,
  scale: F64,
) -> (F64, F64)? {
  squares = squares_estimate(squares_around(center, scale), center, count, scale)
  unit = 1.0 / (scale * scale)
  population = try squares.divided_by(F64(count)).rounded()
  sample = try squares.divided_by(F64(count - 1)).rounded()
  (unit * population, unit * sample)
}
