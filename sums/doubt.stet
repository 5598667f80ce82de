// How far the full calculation could be from a tally. Each of the shortcut's two passes is tallied
// with what its doubt needs on the side, and then made into an Estimate. At the end are the signs
// that the doubt will be too large for an answer.
//
// In the comments on error, u is 2^-53, n is how many terms a sum has, and A is the sum of their
// magnitudes.

import ./compensated { are_finite }
import ./estimate { Estimate }
import ./lanes
import ./tally { Tally, lane_count, max_size }

// These are in units of nu²A. The doubt has to cover how far a tally is from the true sum, how far
// the full calculation is, and the roundings in both of their divisions and in Estimate.
const doubt_budget = 64
const rounding_budget = 8

claim tally.loss_per_term + lanes.loss_per_term + rounding_budget <= doubt_budget

const doubt_per_term = F64(doubt_budget).ldexp(-106)

// This is added to a sum's magnitudes, and covers any underflow.
const underflow_margin = 1.0.ldexp(-900)

// Returns 64nu²A, which covers how far apart the two calculations can be. Multiplying by n first
// makes the doubt infinite wherever either calculation is near overflow.
inline fn doubt_of_sum(magnitudes: F64, count: Size) -> F64 {
  (magnitudes + underflow_margin) * F64(count) * doubt_per_term
}

pub inline fn tally_numbers(numbers: [F64]) -> Tally {
  require numbers.size >= lane_count
  proved require numbers.size <= max_size
  claim if result.value.is_finite() { are_finite(numbers) }

  tally.of(numbers, number => (number, number.abs()))
}

pub inline fn sum_estimate(numbers: Tally, count: Size) -> Estimate {
  Estimate { value: numbers.value, error: numbers.error, doubt: doubt_of_sum(numbers.side, count) }
}

// The ordinary case gets a loop of its own, with no multiplication by 1.
pub inline fn tally_squares(numbers: [F64], center: Estimate, scale: F64) -> Tally {
  require numbers.size >= lane_count
  proved require numbers.size <= max_size

  if scale == 1.0 {
    tally_scaled_squares(numbers, center, distance => distance)
  } else {
    tally_scaled_squares(numbers, center, distance => distance * scale)
  }
}

// The full calculation rounds each deviation and each square, so this rounds them in the same way.
// It has the same center value, but only a range for the center's correction. So it tries both ends
// of that range, and adds up the gaps between their squares on the side. Nearly every gap is 0.
inline fn tally_scaled_squares(
  numbers: [F64],
  center: Estimate,
  scaled: pure fn(F64) -> F64,
) -> Tally {
  require numbers.size >= lane_count

  low = scaled(center.error - center.doubt)
  high = scaled(center.error + center.doubt)
  tally.of(numbers, number => {
    from_low = scaled(number - center.value) - low
    from_high = scaled(number - center.value) - high
    (from_low * from_low, (from_low * from_low - from_high * from_high).abs())
  })
}

// Rounding keeps numbers in order, so each of the full calculation's squares is between the two
// that were tried. The exception is a deviation whose range includes 0, and its square is at most
// about that of twice the center's doubt. Both amounts are doubled here, for their own roundings.
pub inline fn squares_estimate(
  squares: Tally,
  center: Estimate,
  count: Size,
  scale: F64,
) -> Estimate {
  center_doubt = center.doubt * scale
  around_zero = 4.0 * F64(count) * center_doubt * center_doubt
  magnitudes = squares.value + underflow_margin * scale * scale
  doubt = doubt_of_sum(magnitudes, count) + 2.0 * (squares.side + around_zero)
  Estimate { value: squares.value, error: squares.error, doubt }
}

// A number that's equal to the center has the center's doubt for its deviation. If that's below
// `min_doubt`, its square or that square's errors may be subnormal, which is many times slower. So
// the deviations are then multiplied by `lens`, which is enough given `min_magnitudes`. That
// changes no rounding unless the full calculation's square underflows, and the margin covers those.
const min_doubt = 1.0.ldexp(-440)
pub const lens = 1.0.ldexp(200)

pub inline fn needs_lens(center: Estimate) -> Bool { center.doubt < min_doubt }

// Numbers whose magnitudes come to less than this have a variance that `underflow_margin` hides.
const min_magnitudes = 1.0.ldexp(-480)

// Above this, the center's doubt reaches the last place of any deviation whose square fits.
pub const max_magnitudes = 1.0.ldexp(560)

// Says whether the numbers' magnitudes leave any hope for their variance.
pub inline fn are_in_range(numbers: Tally) -> Bool {
  min_magnitudes <= numbers.side <= max_magnitudes
}

const reach_per_number = F64(doubt_budget).ldexp(-53)

// Says whether the numbers are so close together that their variance is sure to be in doubt. That's
// so within 64nu of their size, where the center's doubt reaches a deviation's last place, and
// wherever they're all tiny. Finding it out from the tallies would cost more than the full
// calculation does.
pub inline fn are_too_close(numbers: [F64]) -> Bool {
  require numbers.size >= lane_count

  reach = max(numbers[0].abs(), min_doubt) * F64(numbers.size) * reach_per_number
  (low, high) = (numbers[0] - reach, numbers[0] + reach)

  // The second number nearly always settles it. Either half alone would be hard to predict.
  (low <= numbers[1]) & (numbers[1] <= high)
    and lanes.find(numbers, number => (number < low) | (number > high)) is none
}
