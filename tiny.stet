// The two passes over a block of a running summary's list, if that list has tiny numbers.
//
// A processor can take a hundred times as long over a step whose result is subnormal. A block can
// be full of those though the whole list has none, since it has its own sum and its own mean. So
// these passes keep every step clear of that range.

part of careful_sums

// A block of numbers that are 0 or at least this large has deviations that are 0 or over 2^-477. So
// neither their squares nor the errors of adding those are subnormal.
const min_ordinary = 1.0.ldexp(-410)

// Says whether every number is finite, and none is tiny.
fn are_ordinary(numbers: [F64]) -> Bool {
  claim if result { are_finite(numbers) }

  lanes.find(numbers, number => {
    (not number.is_finite()) | ((number != 0.0) & (number.abs() < min_ordinary))
  }) is none
}

inline fn tiny_passes(block: [F64]) -> Passes fails Problem {
  require block.size >= 1

  sum = sum_with_tiny(block)
  center = sum.divided_by(block.size).value
  Passes { sum, center, deviations: squares_with_tiny(block, center) }
}

// Gives just what `full.sum_of` does. Scaling by a power of two changes no addition's rounding,
// and this one makes even `quantum` normal. A block that it would overflow has to go without.
fn sum_with_tiny(block: [F64]) -> Sum fails Problem {
  claim succeeds == are_finite(block)
  claim if succeeds { result.scale is :unscaled | :shrunk }

  sum = lanes.sum_of(block, number => magnified(number, 1.0 / F64.epsilon()))
  if sum.is_finite() { Sum { scaled: sum.scaled_by(F64.epsilon()) } } else { full.sum_of(block) }
}

// A block with no number above this can be magnified by `zoom`, and its squares won't overflow.
const max_small = 1.0.ldexp(-300)

// Among larger numbers, a deviation below this is left out, since its square or that square's
// errors could be subnormal. Changing it would move some variances' last bits.
const negligible = 1.0.ldexp(-466)

// Sums the squared deviations so that none underflows, and none has to be `:magnified` afterward.
fn squares_with_tiny(block: [F64], center: F64) -> Squares {
  if lanes.find(block, number => number.abs() > max_small) is none {
    magnified_center = Compensated.of(center * zoom)
    found = squares.of_terms(block, magnified_center, number => magnified(number, zoom))

    // 1 / zoom² is too small for an F64, so it's split in two. That's exact, since each of those
    // squares is a whole number of (quantum * zoom)²s.
    scaled = found.sum.scaled.scaled_by(1.0.ldexp(quantum_bits - 2 * zoom_bits))
    return Squares { sum: Sum { scaled, scale: :in_quanta } }
  }

  // A deviation can only be negligible if the center is far below `max_small`. Then some square is
  // over 2^-601, and leaving out all the negligible ones costs under 2^-300 of that.
  (low, high) = (center - negligible, center + negligible)
  squares.of_terms(block, Compensated.of(center), number => {
    if (low < number) & (number < high) { center } else { number }
  })
}
