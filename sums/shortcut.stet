// A quicker way to the answers that full.stet defines, for a short list or on several cores.
//
// The full calculation joins its lanes and leftover numbers one after another, which is nearly all
// of its time on a short list, and it can't be split among cores. Any other order changes the last
// bits of the sum's correction, but those rarely matter once the answer is rounded. So this adds in
// the quickest order, and works out how far the full calculation could be from that. If everything
// in that range rounds the same way, that's the answer, to the last bit. Otherwise it returns none,
// and the caller does it in full.
//
// In the comments on error, u is 2^-53, n is how many terms a sum has, and A is the sum of their
// magnitudes.

import ./compensated { are_finite }
import ./cores { tally_in_parts }
import ./estimate { Estimate }
import ./full { Answers }
import ./lanes
import ./tally { Tally, lane_count, max_size }

pub simd fn total(numbers: [F64]) -> F64? {
  claim if result is some(answer) { are_finite(numbers) and answer.is_finite() }

  if not lane_count <= numbers.size <= max_size { return none }
  sum_estimate(tally_numbers(numbers), numbers.size).rounded()
}

pub simd fn mean(numbers: [F64]) -> F64? {
  claim if result is some(answer) { are_finite(numbers) and answer.is_finite() }

  if not lane_count <= numbers.size <= max_size { return none }
  sum_estimate(tally_numbers(numbers), numbers.size).divided_by(F64(numbers.size)).rounded()
}

pub simd fn answers(numbers: [F64]) -> Answers? {
  claim if result is some(found) { are_finite(numbers) and found.has_finite_total_and_mean() }
  tested claim if result is some(found) { not found.has_negative_variance() }

  if not lane_count <= numbers.size <= max_size { return none }
  if numbers.size > max_cheap_size and are_too_close(numbers) { return none }
  answers_from(
    numbers.size,
    tally_numbers(numbers),
    (center, scale) => tally_squares(numbers, center, scale),
  )
}

// Up to this size, a wasted try costs so little that it isn't worth looking out for.
const max_cheap_size = 128

const reach_per_number = F64(doubt_budget).ldexp(-53)

// Says whether the numbers are so close together that their variance is sure to be in doubt. That's
// so within 64nu of their size, where the center's doubt reaches a deviation's last place, and
// wherever they're all tiny. Finding it out from the tallies would cost more than the full
// calculation does.
inline fn are_too_close(numbers: [F64]) -> Bool {
  require numbers.size >= lane_count

  reach = max(numbers[0].abs(), min_doubt) * F64(numbers.size) * reach_per_number
  (low, high) = (numbers[0] - reach, numbers[0] + reach)

  // The second number nearly always settles it. Either half alone would be hard to predict.
  (low <= numbers[1]) & (numbers[1] <= high)
    and lanes.find(numbers, number => (number < low) | (number > high)) is none
}

pub fn parallel_total(numbers: [F64]) -> F64? {
  require numbers.size >= lane_count
  claim if result is some(answer) { are_finite(numbers) and answer.is_finite() }

  sum_estimate(tally_in_parts(numbers, part => tally_numbers(part)), numbers.size).rounded()
}

pub fn parallel_answers(numbers: [F64]) -> Answers? {
  require numbers.size >= lane_count
  claim if result is some(found) { are_finite(numbers) and found.has_finite_total_and_mean() }
  tested claim if result is some(found) { not found.has_negative_variance() }

  answers_from(
    numbers.size,
    tally_in_parts(numbers, part => tally_numbers(part)),
    (center, scale) => tally_in_parts(numbers, part => tally_squares(part, center, scale)),
  )
}

inline fn answers_from(
  count: Size,
  numbers: Tally,
  squares_around: fn(Estimate, F64) -> Tally,
) -> Answers? {
  if not min_magnitudes <= numbers.side <= max_magnitudes { return none }

  sum = sum_estimate(numbers, count)
  center = try sum.divided_by(F64(count)).recentered()
  rounded_sum = try sum.rounded()

  // Each branch has a constant scale, which is quicker than choosing one.
  (population_variance, sample_variance) = if needs_lens(center) {
    try variances(squares_around, center, count, lens)
  } else {
    try variances(squares_around, center, count, 1.0)
  }

  Answers { total: rounded_sum, mean: center.value, population_variance, sample_variance }
}

// Returns the population's and the sample's, from deviations that are multiplied by `scale`. The
// tally, its doubt and the unit all get that one scale, since they have to agree.
inline fn variances(
  squares_around: fn(Estimate, F64) -> Tally,
  center: Estimate,
  count: Size,
  scale: F64,
) -> (F64, F64)? {
  squares = squares_estimate(squares_around(center, scale), center, count, scale)
  unit = 1.0 / (scale * scale)
  population = try squares.divided_by(F64(count)).rounded()
  sample = try squares.divided_by(F64(count - 1)).rounded()
  (unit * population, unit * sample)
}

// Numbers whose magnitudes come to less than this have a variance that `underflow_margin` hides.
const min_magnitudes = 1.0.ldexp(-480)

// Above this, the center's doubt reaches the last place of any deviation whose square fits.
const max_magnitudes = 1.0.ldexp(560)

// A number that's equal to the center has the center's doubt for its deviation. If that's below
// `min_doubt`, its square or that square's errors may be subnormal, which is many times slower. So
// the deviations are then multiplied by `lens`, which is enough given `min_magnitudes`. That
// changes no rounding unless the full calculation's square underflows, and the margin covers those.
const min_doubt = 1.0.ldexp(-440)
const lens = 1.0.ldexp(200)

inline fn needs_lens(center: Estimate) -> Bool { center.doubt < min_doubt }

inline fn tally_numbers(numbers: [F64]) -> Tally {
  require numbers.size >= lane_count
  proved require numbers.size <= max_size
  claim if result.value.is_finite() { are_finite(numbers) }

  tally.of(numbers, number => (number, number.abs()))
}

inline fn sum_estimate(numbers: Tally, count: Size) -> Estimate {
  Estimate { value: numbers.value, error: numbers.error, doubt: doubt_of_sum(numbers.side, count) }
}

// The ordinary case gets a loop of its own, with no multiplication by 1.
inline fn tally_squares(numbers: [F64], center: Estimate, scale: F64) -> Tally {
  require numbers.size >= lane_count

  if scale == 1.0 {
    tally_scaled_squares(numbers, center, distance => distance)
  } else {
    tally_scaled_squares(numbers, center, distance => distance * scale)
  }
}

// The full calculation rounds each deviation and each square, so this rounds them in the same way.
// It has the same center value, but only a range for the center's correction. So it tries both ends
// of that range, and adds up the gaps between their squares on the side. Nearly every gap is 0.
inline fn tally_scaled_squares(
  numbers: [F64],
  center: Estimate,
  scaled: pure fn(F64) -> F64,
) -> Tally {
  require numbers.size >= lane_count

  low = scaled(center.error - center.doubt)
  high = scaled(center.error + center.doubt)
  tally.of(numbers, number => {
    from_low = scaled(number - center.value) - low
    from_high = scaled(number - center.value) - high
    (from_low * from_low, (from_low * from_low - from_high * from_high).abs())
  })
}

// Rounding keeps numbers in order, so each of the full calculation's squares is between the two
// that were tried. The exception is a deviation whose range includes 0, and its square is at most
// about that of twice the center's doubt. Both amounts are doubled here, for their own roundings.
inline fn squares_estimate(squares: Tally, center: Estimate, count: Size, scale: F64) -> Estimate {
  center_doubt = center.doubt * scale
  around_zero = 4.0 * F64(count) * center_doubt * center_doubt
  magnitudes = squares.value + underflow_margin * scale * scale
  doubt = doubt_of_sum(magnitudes, count) + 2.0 * (squares.side + around_zero)
  Estimate { value: squares.value, error: squares.error, doubt }
}

// Returns 64nu²A, which covers how far apart the two calculations can be.
//
// The tiny number that's added to A covers any underflow. Multiplying by n first makes the doubt
// infinite wherever either calculation is near overflow.
inline fn doubt_of_sum(magnitudes: F64, count: Size) -> F64 {
  (magnitudes + underflow_margin) * F64(count) * doubt_per_term
}

const underflow_margin = 1.0.ldexp(-900)
const doubt_per_term = F64(doubt_budget).ldexp(-106)

// These are in units of nu²A. The doubt has to cover how far a tally is from the true sum, how far
// the full calculation is, and the roundings in both of their divisions and in Estimate.
const doubt_budget = 64
const rounding_budget = 8

claim tally.loss_per_term + lanes.loss_per_term + rounding_budget <= doubt_budget
