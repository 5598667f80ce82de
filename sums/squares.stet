// The full calculation's second pass, which sums the squared deviations from the mean.
//
// In the comments on error, u is 2^-53, the largest relative error of one rounding.

import ./compensated { Compensated }
import ./lanes
import ./rescaled { Rescaled }
import ./scaling { Sum, magnified_abs, quantum_bits, shrink, shrink_bits, zoom, zoom_bits }

// The variances come from `sum`. So do the standard deviations, unless underflow or overflow has
// spoiled it, and then there's a `rescaled` sum for them.
pub data Squares { sum: Sum, rescaled: Rescaled? = none }

// Returns the `:reduced` sum if `sum` has overflowed even though it was shrunk. Otherwise `sum` is
// finite.
pub inline fn Squares.too_large_for_a_variance(self) -> Compensated? {
  if not @sum.scaled.is_finite() and @rescaled is some(:reduced(reduced)) { reduced } else { none }
}

// Sums the squared deviations from `center`. The shortcut's `doubt.tally_squares` has to round each
// square just as this does.
//
// Nothing is subtracted from these squares, which is why a variance is never negative. Each is off
// by at most 5u: 2u in its deviation, which counts twice, and u in the product. Rounding the
// variance makes that 6u, which leaves 2u of its bound for the errors of order u². One of those is
// the center's own error, which only adds its square. If the numbers are close together, their sum
// is exact and that error is tiny, and if they aren't, their variance dwarfs it.
pub inline fn of_numbers(numbers: [F64], center: Compensated) -> Squares {
  of_terms(numbers, center, number => number)
}

// Does the same for `term` of each number. That's for tiny.stet, which has to magnify a block's
// numbers or leave some out, and can't make a changed copy, since a step never allocates.
//
// The sum is too small for a standard deviation, in range, or too large. It's at least its first
// square, so that square usually rules out a case without a pass. The search for it costs no pass
// either, since the sums only take the `rest` of the list, from about where the search ended.
pub inline fn of_terms(numbers: [F64], center: Compensated, term: pure fn(F64) -> F64) -> Squares {
  (first, rest) = first_deviation(numbers, center, term) else return Squares { sum: Sum.zero() }

  if_too_small(square(first), numbers.size, rest, center, term)
    else if_in_range(square(first), rest, center, term)
    else too_large(numbers, rest, center, term)
}

// A square that underflows loses at most 2^-1075, which is only u/16 of this.
const min_mean_square = 1.0.ldexp(-1018)

// If a magnified sum is below this, the true one is below a quarter of the smallest F64, and each
// square rounds to 0.
const vanishing = 1.0.ldexp(2 * zoom_bits - quantum_bits - 2)

// Returns none unless the sum is so small that underflow could spoil a standard deviation.
inline fn if_too_small(
  first_square: F64,
  count: Size,
  rest: [F64],
  center: Compensated,
  term: pure fn(F64) -> F64,
) -> Squares? {
  min_sum = F64(count) * min_mean_square
  if not first_square < min_sum { return none }

  magnified = magnified_squares(rest, center, term)
  if not magnified.value < min_sum * zoom * zoom { return none }

  sum = if magnified.value < vanishing { Sum.zero() } else { plain_squares(rest, center, term) }
  Squares { sum, rescaled: :magnified(magnified) }
}

// Returns none if the sum overflows.
inline fn if_in_range(
  first_square: F64,
  rest: [F64],
  center: Compensated,
  term: pure fn(F64) -> F64,
) -> Squares? {
  if not first_square.is_finite() { return none }

  sum = plain_squares(rest, center, term)
  if sum.scaled.is_finite() { Squares { sum } } else { none }
}

// If a reduced sum is above this, the true one overflows even when it's scaled by `shrink`.
const boundless = 1.0.ldexp(1025 + 2 * shrink_bits - 2 * zoom_bits)

// If the shrunk sum overflows too, the true one is over 2^1150, and no count could bring a variance
// in range.
inline fn too_large(
  numbers: [F64],
  rest: [F64],
  center: Compensated,
  term: pure fn(F64) -> F64,
) -> Squares {
  reduced = reduced_squares(numbers, center, term)
  scaled = if reduced.value > boundless {
    Compensated.of(F64.infinity())
  } else {
    lanes.sum_of(rest, number => square(deviation(term(number), center) * shrink))
  }

  Squares { sum: Sum { scaled, scale: :shrunk_squares }, rescaled: :reduced(reduced) }
}

// Returns the first deviation that isn't 0, and the part of the list that the sums still need. It's
// nearly always the very first, which saves a call.
inline fn first_deviation(
  numbers: [F64],
  center: Compensated,
  term: pure fn(F64) -> F64,
) -> (F64, [F64])? {
  first = deviation(term(try numbers.first()), center)
  if first != 0.0 { return (first, numbers) }

  index = try lanes.find(numbers, number => deviation(term(number), center) != 0.0)
  (deviation(term(numbers[index]), center), lanes.after_zeros(numbers, index))
}

inline fn plain_squares(numbers: [F64], center: Compensated, term: pure fn(F64) -> F64) -> Sum {
  Sum { scaled: lanes.sum_of(numbers, number => square(deviation(term(number), center))) }
}

fn magnified_squares(
  numbers: [F64],
  center: Compensated,
  term: pure fn(F64) -> F64,
) -> Compensated {
  lanes.sum_of(numbers, number => square(magnified_abs(deviation(term(number), center), zoom)))
}

// The numbers are reduced before they're subtracted, since even a deviation can overflow. The root
// of the true sum is over 2^511, so a number below 2^200 can count as 0, which avoids subnormals.
fn reduced_squares(numbers: [F64], center: Compensated, term: pure fn(F64) -> F64) -> Compensated {
  reduced_center = center.scaled_by(1.0 / zoom)
  lanes.sum_of(numbers, number => {
    whole = term(number)
    kept = if whole.abs() < 1.0.ldexp(200) { 0.0 } else { whole }
    square(deviation(kept * (1.0 / zoom), reduced_center))
  })
}

// The center's correction matters when the numbers are close together. The mean of two neighboring
// floats is halfway between them, and measuring from either one would double their variance.
inline fn deviation(number: F64, center: Compensated) -> F64 {
  (number - center.value) - center.error
}

inline fn square(x: F64) -> F64 { x * x }
