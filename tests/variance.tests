import careful_sums { population_variance, sample_variance }
import ./samples { Shape }
import ./truth { Truth }

const largest = F64.max_value()

test "a textbook list has its textbook variances" {
  numbers = [2.0, 4.0, 4.0, 4.0, 5.0, 5.0, 7.0, 9.0]
  expect population_variance(numbers) == 4.0
  expect sample_variance(numbers) == 32.0 / 7.0
}

test "a variance needs enough numbers" {
  expect population_variance([]) fails :empty
  expect sample_variance([]) fails :empty
  expect population_variance([7.0]) == 0.0
  expect sample_variance([7.0]) fails :only_one
}

test "a large offset doesn't change a variance" {
  offset = each(0.0, 1e9, -1e15)
  expect sample_variance([4.0, 7.0, 13.0, 16.0].map(number => number + offset)) == 30.0
}

test "deviations are measured from a mean that falls between two floats" {
  expect population_variance([1e16, 1e16 + 2.0]) == 1.0
}

test "copies of a number have a variance of exactly zero" (number: F64, more: u8) {
  if number.is_finite() {
    expect sample_variance(List.filled(Int(more) + 2, number)).bits() == 0
  }
}

test "copies of an extreme number have a variance of exactly zero" {
  number = each(largest, -largest, 1e308 / 3.0, 0.1, F64.smallest_normal() * 1.1, 5e-324)
  expect sample_variance(List.filled(each(2, 3, 49, 2001), number)).bits() == 0
}

test "one number that differs in its last bit is noticed" {
  number = each(0.1, 1e100 / 3.0, 1.0.nextafter(0.0))
  expect_accurate(List.filled(each(1, 2, 5000), number) + [number.nextafter(largest)])
}

test "a variance is found even if a square or their sum is too large" {
  expect_accurate(List.filled(999, 1.0) + [1e155])
  expect_accurate(List.filled_by(1000, i => if i % 2 == 0 { 1.3e154 } else { -1.3e154 }))
}

test "a variance that's too large is an overflow" {
  expect population_variance([1e155, -1e155]) fails :overflow
  expect population_variance([1e300, -1e300]) fails :overflow
  expect population_variance([largest, largest, -largest]) fails :overflow
  expect population_variance([1e154, -1e154]) == 1e308
  expect sample_variance([1e154, -1e154]) fails :overflow
}

test "a variance that's too small fades to zero" (seed: Int, more: u8) {
  expect population_variance([1e-170, -1e-170]).bits() == 0

  scale = 1.0.ldexp(each(-512, -525, -538, -541))
  expect_accurate(samples.make(:positive, Int(more) + 2, seed).map(number => number * scale))
}

test "variances are within their bound" (shape: Shape, seed: Int, rows: u8, more: u8) {
  expect_accurate(samples.make(shape, Int(rows) * 16 + Int(more) + 2, seed))
}

fn expect_accurate(numbers: [F64]) {
  truth = Truth.of(numbers)
  population = population_variance(numbers)
  sample = sample_variance(numbers)
  expect truth.allows_variance(population, numbers.size)
  expect truth.allows_variance(sample, numbers.size - 1)
  expect 0.0 <= population <= sample
}
