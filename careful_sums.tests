// Tries every rule at once, on lists from the whole range of floats. The tests in tests/ take one
// answer at a time, on the lists that are hardest for it.

import ./tests/asking { none_if_overflow }
import ./tests/truth { Truth }

const largest = F64.max_value()

// These are where a number, a sum or a square overflows or underflows.
const extremes = [0.0, 5e-324, 2.3e-308, 1.6e-162, 1.0, 1.3e154, 1e292, largest / 3.0, largest]

test "any finite numbers get accurate answers, or a true overflow" (
  numbers: List<F64>,
  copies: u8,
) {
  finite = numbers.filter(number => number.is_finite())
  expect_right_answers(repeated([0.0, 0.0] + finite, 1 + Int(copies) % 20))
}

test "so does each mix of extreme numbers" {
  mix = [each(extremes), each(extremes) * each(1.0, -1.0), each(0.1, largest, -largest)]

  // One copy is too short for the lanes, and eleven fill two rows with one left over.
  expect_right_answers(repeated(mix, each(1, 11)))
}

test "the floor under a variance changes no true one, and hides no overflow" {
  variance = each(0.0, 5e-324, 2.5, largest)
  expect as_spread(variance).bits() == variance.bits()
  expect as_spread(each(-0.0, -5e-324)).bits() == 0
  expect as_spread(each(F64.infinity(), -F64.infinity(), F64.nan())) fails :overflow
}

fn repeated(numbers: [F64], copies: Size) -> List<F64> {
  List.filled_by(numbers.size * copies, i => numbers[i % numbers.size])
}

fn expect_right_answers(numbers: [F64]) {
  truth = Truth.of(numbers)
  expect truth.allows_total(none_if_overflow(() => total(numbers)))
  expect truth.allows_mean(mean(numbers))

  population = none_if_overflow(() => population_variance(numbers))
  sample = none_if_overflow(() => sample_variance(numbers))
  expect truth.allows_variance(population, numbers.size)
  expect truth.allows_variance(sample, numbers.size - 1)

  sample_root = none_if_overflow(() => sample_standard_deviation(numbers))
  expect truth.allows_standard_deviation(population_standard_deviation(numbers), numbers.size)
  expect truth.allows_standard_deviation(sample_root, numbers.size - 1)
}
