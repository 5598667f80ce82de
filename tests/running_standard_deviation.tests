import careful_sums { RunningSummary }
import ./asking { none_if_overflow }
import ./filled { as_a_list, one_at_a_time }
import ./running_helpers { either_way, expect_standard_deviations }
import ./samples { Shape }
import ./truth { Truth }

const largest = F64.max_value()

fn expect_accurate(summary: RunningSummary, truth: Truth) {
  sample = none_if_overflow(() => summary.sample_standard_deviation())
  expect truth.allows_standard_deviation(summary.population_standard_deviation(), truth.count)
  expect truth.allows_standard_deviation(sample, truth.count - 1)
}

test "a running standard deviation needs enough numbers" {
  expect RunningSummary.new().population_standard_deviation() fails :empty
  expect RunningSummary.new().sample_standard_deviation() fails :empty

  single = either_way([7.0])
  expect single.population_standard_deviation().bits() == 0
  expect single.sample_standard_deviation() fails :only_one
}

test "copies of a number have running standard deviations of exactly zero" {
  number = each(0.1, -0.0, largest, -1e308 / 3.0, 1e-200, 2.5e-308, 5e-324)
  expect_standard_deviations(either_way(List.filled(1000, number)), 0.0, 0.0)
}

test "standard deviations count each number by its frequency" {
  var summary = RunningSummary.new()
  summary.add(0.0, frequency: 500_000_000_000)
  summary.add(6.0, frequency: 500_000_000_000)
  expect_standard_deviations(summary, 3.0, 3.0000000000015)
}

test "running standard deviations are within their bound at every magnitude" {
  shape = each(Shape.all)
  for exponent in -1074..=1024 by 3 {
    numbers = samples.scaled(shape, 2 + exponent.floor_mod(19), exponent, exponent)
    truth = Truth.of(numbers)
    expect_accurate(one_at_a_time(numbers), truth)
    expect_accurate(as_a_list(numbers), truth)
  }
}

test "a running standard deviation only overflows while it's too large itself" {
  var summary = either_way([largest, -largest])
  expect summary.population_standard_deviation() == largest
  expect summary.sample_standard_deviation() fails :overflow

  summary.add(0.0)
  expect summary.sample_standard_deviation() == largest
}
