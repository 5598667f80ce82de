import careful_sums { parallel_summarize, population_standard_deviation }
import careful_sums { sample_standard_deviation, summarize }
import ./asking { none_if_overflow }
import ./samples { Shape }
import ./truth { Truth }

const largest = F64.max_value()
const infinity = F64.infinity()

// Returns the population's and the sample's, once it has checked that each route gives those bits.
// A sample's of none is an overflow.
fn by_every_route(numbers: [F64]) -> (F64, F64?) {
  population = population_standard_deviation(numbers)
  sample = none_if_overflow(() => sample_standard_deviation(numbers))
  for summary in [summarize(numbers), parallel_summarize(numbers)] {
    summarys_sample = none_if_overflow(() => summary.sample_standard_deviation())
    expect summary.population_standard_deviation().bits() == population.bits()
    expect summarys_sample.map(x => x.bits()) == sample.map(x => x.bits())
  }

  (population, sample)
}

fn expect_within_bounds(numbers: [F64], truth: Truth) {
  (population, sample) = by_every_route(numbers)
  expect truth.allows_standard_deviation(population, numbers.size)
  expect truth.allows_standard_deviation(sample, numbers.size - 1)
}

fn expect_accurate(numbers: [F64]) { expect_within_bounds(numbers, Truth.of(numbers)) }

test "the tests' bound on a root is 5u on each side" {
  truth = Truth.of([1.0, -1.0])
  u = 1.0.ldexp(-53)
  expect truth.allows_standard_deviation(each(1.0 - 5.0 * u, 1.0, 1.0 + 4.0 * u), 2)
  expect not truth.allows_standard_deviation(each(1.0 - 6.0 * u, 1.0 + 6.0 * u, -1.0, 0.0), 2)
  expect not truth.allows_standard_deviation(none, 2)
}

test "a textbook list has its textbook standard deviations" {
  expect by_every_route([2.0, 4.0, 4.0, 4.0, 5.0, 5.0, 7.0, 9.0]) == (2.0, some(2.138089935299395))
}

test "a large offset doesn't change a standard deviation" {
  offset = each(0.0, 1e15)
  numbers = [4.0, 7.0, 13.0, 16.0].map(number => number + offset)
  expect by_every_route(numbers) == (4.743416490252569, some(5.477225575051661))
}

test "a standard deviation needs enough numbers" {
  expect population_standard_deviation([]) fails :empty
  expect sample_standard_deviation([]) fails :empty
  expect summarize([]).population_standard_deviation() fails :empty
  expect summarize([]).sample_standard_deviation() fails :empty

  single = [each(7.0, -0.0, 5e-324, largest)]
  expect population_standard_deviation(single).bits() == 0
  expect sample_standard_deviation(single) fails :only_one
  expect summarize(single).population_standard_deviation().bits() == 0
  expect summarize(single).sample_standard_deviation() fails :only_one
}

test "a standard deviation reports the first number that isn't finite" {
  expect population_standard_deviation([1.0, F64.nan(), infinity]) fails :not_a_number(1)
  expect sample_standard_deviation([1.0, F64.nan(), infinity]) fails :not_a_number(1)
  expect population_standard_deviation([1.0, 2.0, -infinity]) fails :infinite(2)
  expect sample_standard_deviation([1.0, 2.0, -infinity]) fails :infinite(2)
}

test "copies of a number have standard deviations of exactly zero" (drawn: F64) {
  number = each(drawn, 0.1, -0.0, largest, -largest, 1e308 / 3.0, 1e-200, 2.5e-308, 5e-324)
  if not number.is_finite() { return }

  (population, sample) = by_every_route(List.filled(each(2, 3, 49, 1000), number))
  expect population.bits() == 0 and sample.map(x => x.bits()) == 0
}

test "standard deviations are within their bound" (shape: Shape, seed: Int, rows: u8, more: u8) {
  expect_accurate(samples.make(shape, Int(rows) * 16 + Int(more) + 2, seed))
}

test "so are those of a list that's long enough to share among cores" {
  set_time_limit(120s)
  short_list = samples.scaled(each(Shape.wild, :clustered), 301, 1, each(-1000, -500, 0, 560, 1024))
  numbers = List.filled_by(301_000, i => short_list[i % 301])
  expect_within_bounds(numbers, Truth.of(short_list).repeated(1_000))
}

test "a standard deviation is found even if its variance overflows or rounds to zero" {
  number = each(5e-324, 1e-300, 1e-170, 1e-160, 1e155, 1e200, 1e308, largest)
  expect population_standard_deviation([number, -number]) == number
  expect by_every_route([number, 0.0, -number]).1 == number
}

test "a standard deviation only overflows if it's too large itself" {
  expect by_every_route([largest, -largest]) == (largest, none)

  // The last number's deviation is too large for an F64.
  expect_accurate(List.filled(each(2, 3, 40), largest) + [-largest])
}

test "standard deviations are within their bound at every magnitude" {
  shape = each(Shape.all)
  for exponent in -1074..=1024 {
    expect_accurate(samples.scaled(shape, 2 + exponent.floor_mod(19), exponent, exponent))
  }
}

test "so are they if the first deviation is nothing like the others" {
  first = each(0.0, 5e-324, 1e-160, 1.0, 1e160)
  other = each(5e-324, 1e-170, 1e-160, 1e-154, 1e-150, 1.0, 1e154, 1e160, 1e174, largest)
  expect_accurate(List.filled(each(1, 40), 0.0) + [first, -first, other, -other])
}
