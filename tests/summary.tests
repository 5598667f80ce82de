// A Summary has all of a list's answers at once, from one core or several.

import careful_sums { mean, parallel_summarize, population_variance, summarize, total }
import ./samples { Shape }

const largest = F64.max_value()

test "a summary gives the same total and mean as the functions" (
  shape: Shape,
  seed: Int,
  more: u8,
) {
  numbers = samples.make(shape, Int(more) + 1, seed)
  summary = summarize(numbers)
  expect summary.count == numbers.size
  expect summary.total() == total(numbers) and summary.mean() == mean(numbers)
}

test "a summary keeps the answers that exist" {
  nothing = summarize([])
  expect nothing.count == 0 and nothing.total() == 0.0
  expect nothing.mean() fails :empty
  expect nothing.population_variance() fails :empty
  expect nothing.sample_variance() fails :empty

  single = summarize([7.0])
  expect single.total() == 7.0 and single.mean() == 7.0 and single.population_variance() == 0.0
  expect single.sample_variance() fails :only_one

  spread = summarize([1e300, 3.0, -1e300])
  expect spread.total() == 3.0 and spread.mean() == 1.0
  expect spread.sample_variance() fails :overflow

  huge = summarize([largest, largest])
  expect huge.total() fails :overflow
  expect huge.mean() == largest and huge.sample_variance() == 0.0
}

test "one number is its own total and mean, and has no variance" (generated: F64) {
  number = each(generated, largest, -largest, 1e200, 5e-324)
  if not number.is_finite() { return }

  expect total([number]) == number and careful_sums.parallel_total([number]) == number
  expect mean([number]) == number
  expect population_variance([number]).bits() == 0
  for summary in [summarize([number]), parallel_summarize([number])] {
    expect summary.total() == number and summary.mean() == number
    expect summary.population_variance().bits() == 0
  }
}

test "a long list of copies has that number as its mean, and no variance, on several cores" {
  number = each(0.1, -1e100 / 3.0, 5e-324, largest)
  summary = parallel_summarize(List.filled(300_003, number))
  expect summary.mean() == number
  expect summary.population_variance().bits() == 0 and summary.sample_variance().bits() == 0
}

test "consecutive numbers get exact answers on both sides of the sizes where the route changes" {
  (count, variance) =
    each((128, 1_376.0), (129, 1_397.5), (299_999, 7_499_975_000.0), (300_000, 7_500_025_000.0))
  numbers = List.filled_by(count, i => 1e15 + F64(i + 1))
  for summary in [summarize(numbers), parallel_summarize(numbers)] {
    expect summary.mean() == 1e15 + F64(count + 1) / 2.0 and summary.sample_variance() == variance
  }
}
