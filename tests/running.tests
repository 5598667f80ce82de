import careful_sums { RunningSummary }
import ./filled { as_a_list, one_at_a_time }
import ./running_checks { is_right }
import ./running_helpers { either_way, expect_variances }
import ./samples { Shape }
import ./truth { Truth }

const largest = F64.max_value()
const infinity = F64.infinity()
const most = 1_000_000_000_000

fn expect_empty(summary: RunningSummary) {
  expect summary.count == 0 and summary.total().bits() == 0
  expect summary.mean() fails :empty
  expect summary.population_variance() fails :empty
  expect summary.sample_variance() fails :empty
}

test "a running summary is empty until it has a number" {
  var summary = RunningSummary.new()
  expect_empty(summary)
  summary.add_all([])
  summary.join(RunningSummary.new())
  summary.add(5.0, frequency: 0)
  expect_empty(summary)

  summary.add(7.0)
  expect summary.count == 1 and summary.total() == 7.0 and summary.mean() == 7.0
  expect summary.population_variance().bits() == 0
  expect summary.sample_variance() fails :only_one
}

test "a total that overflowed is given again once it's in range" {
  var summary = either_way([1e308, 1e308])
  expect summary.total() fails :overflow
  expect summary.mean() == 1e308
  expect_variances(summary, 0.0, 0.0)

  summary.add(-1e308)
  expect summary.total() == 1e308
  expect summary.population_variance() fails :overflow
  expect summary.sample_variance() fails :overflow
}

test "a variance that overflowed is given again once it's in range" {
  var summary = either_way([1e155, -1e155])
  expect summary.population_variance() fails :overflow
  expect summary.sample_variance() fails :overflow

  summary.add(0.0, frequency: 1_999_998)
  expect summary.population_variance().is_near(1e304, 1e289)
  expect is_right(summary, Truth.of([1e155, -1e155]).plus(Truth.of([0.0]).repeated(1_999_998)))
}

test "a running total overflows just where it would round to infinity" {
  half_step = 1.0.ldexp(970)
  expect one_at_a_time([largest, half_step, -5e-324]).total() == largest
  expect one_at_a_time([largest, half_step]).total() fails :overflow
}

test "numbers that are added singly lose nothing, however much they cancel" {
  expect one_at_a_time([1e100, 1e50, 1.0, -1e100, -1e50]).total() == 1.0
  expect one_at_a_time([largest, largest, 5e-324, -largest, -largest]).total() == 5e-324
}

test "a running total or variance is never negative zero" {
  summary = either_way([-0.0, -0.0])
  expect summary.total().bits() == 0
  expect_variances(summary, 0.0, 0.0)
  expect either_way([-1.5, 1.5]).total().bits() == 0
  expect_variances(either_way([1e-170, -1e-170]), 0.0, 0.0)
}

test "a bad number is reported ahead of a frequency that's 0 or too large" {
  var summary = one_at_a_time([1.0, 2.0, 3.0])
  frequency = each(0, 1, most, Int.max_value())
  expect summary.add(F64.nan(), frequency) fails :not_a_number(3)
  expect summary.add(each(infinity, -infinity), frequency) fails :infinite(3)
  expect is_right(summary, Truth.of([1.0, 2.0, 3.0]))
}

test "a frequency can fill a running summary, and no more" {
  number = each(0.1, largest, -largest, 5e-324)
  var summary = one_at_a_time([number])
  expect summary.add(1.0, each(most, Int.max_value())) fails :too_many

  summary.add(number, most - 1)
  expect summary.add(1.0) fails :too_many
  expect summary.count == most and summary.mean() == number
  expect_variances(summary, 0.0, 0.0)
}

test "one number that differs in its last bit is noticed among the most" {
  number = each(0.1, 1e100 / 3.0, 1.0.nextafter(0.0), 1e-150, 1e175)
  other = number.nextafter(largest)
  var summary = one_at_a_time([other])
  summary.add(number, most - 1)
  expect is_right(summary, Truth.of([other]).plus(Truth.of([number]).repeated(most - 1)))
}

test "numbers with frequencies get accurate answers" (shape: Shape, seed: Int, counts: List<u32>) {
  var summary = RunningSummary.new(), truth = Truth.of([])
  for index, number in samples.make(shape, counts.size, seed) {
    summary.add(number, counts[index])
    truth = truth.plus(Truth.of([number]).repeated(counts[index]))
    expect is_right(summary, truth)
  }
}

test "frequencies count in full on both sides of 2^20, where they take a second digit" {
  var summary = RunningSummary.new()
  summary.add(3.0, frequency: 1_048_575)
  summary.add(3.0)
  summary.add(-1.0, frequency: 1_048_576)
  expect summary.count == 2_097_152 and summary.total() == 2_097_152.0 and summary.mean() == 1.0
  expect summary.population_variance() == 4.0 and summary.population_standard_deviation() == 2.0
}

test "negative subnormal numbers get the whole list's answers, singly or as a list" {
  numbers = [-5e-324, -1.5e-323]
  running = either_way(numbers)
  expect running.total() == -2e-323 and running.mean() == -1e-323
  expect_variances(running, 0.0, 0.0)
  expect running.population_standard_deviation() == 5e-324
  expect running.sample_standard_deviation() == 5e-324

  whole = careful_sums.summarize(numbers)
  expect whole.total() == -2e-323 and whole.mean() == -1e-323
  expect whole.population_variance().bits() == 0 and whole.sample_variance().bits() == 0
  expect whole.population_standard_deviation() == 5e-324
  expect whole.sample_standard_deviation() == 5e-324
}

test "a copy of a running summary is independent of it" {
  var summary = one_at_a_time([1e15 + 4.0, 1e15 + 7.0])
  expect_variances(summary, 2.25, 4.5)

  kept = summary
  summary.add_all([1e15 + 13.0, 1e15 + 16.0])
  expect summary.mean() == 1e15 + 10.0
  expect_variances(summary, 22.5, 30.0)
  expect kept.count == 2
  expect_variances(kept, 2.25, 4.5)
}

test "numbers, frequencies, lists and joins can be mixed" {
  var summary = RunningSummary.new()
  summary.add(2.0)
  summary.add(4.0, frequency: 3)
  summary.add(5.0, frequency: 2)
  summary.add_all([7.0, 9.0])
  expect summary.count == 8 and summary.total() == 40.0 and summary.mean() == 5.0
  expect_variances(summary, 4.0, 32.0 / 7.0)

  summary.join(summary)
  expect summary.count == 16 and summary.total() == 80.0 and summary.mean() == 5.0
  expect_variances(summary, 4.0, 64.0 / 15.0)
}

test "a running summary carries on after a refusal as if it hadn't happened" {
  var summary = as_a_list([1.0, 2.0, 3.0])
  expect summary.add_all([4.0, infinity, F64.nan()]) fails :infinite(4)
  expect summary.add(F64.nan(), frequency: 0) fails :not_a_number(3)
  expect summary.count == 3 and summary.total() == 6.0

  summary.add(6.0)
  expect summary.mean() == 3.0
  expect_variances(summary, 3.5, 14.0 / 3.0)
}

test "a long list is refused whole for a bad number at its end" {
  var summary = as_a_list([1.0, 2.0, 3.0])
  expect summary.add_all(List.filled(40_000, 1.0) + [F64.nan()]) fails :not_a_number(40_003)
  expect is_right(summary, Truth.of([1.0, 2.0, 3.0]))
}

test "a running summary holds 10^12 numbers, and a bad one is reported ahead of too many" {
  var summary = RunningSummary.new()
  summary.add(0.1, frequency: most - 1)
  expect summary.add_all([0.1, 0.1]) fails :too_many
  expect summary.add_all([0.1, F64.nan()]) fails :not_a_number(most)

  if each(true, false) { summary.add(0.1) } else { summary.add_all([0.1]) }
  expect summary.count == most and summary.mean() == 0.1
  expect_variances(summary, 0.0, 0.0)
  expect summary.add(5.0, frequency: 0) succeeds
  expect summary.add_all([]) succeeds
  expect summary.join(summary) fails :too_many
  expect is_right(summary, Truth.of([0.1]).repeated(most))
}

test "copies of a number have it as their mean, and no variance, however they come" (drawn: F64) {
  number = each(drawn, largest, -largest, 1e308 / 3.0, 0.1, F64.smallest_normal() * 1.1, 5e-324)
  if not number.is_finite() { return }

  var summary = as_a_list(List.filled(each(1, 3, 49), number))
  summary.add(number, frequency: 123_456_789_012)
  summary.join(as_a_list(List.filled(7, number)))
  expect summary.mean() == number
  expect_variances(summary, 0.0, 0.0)
}
