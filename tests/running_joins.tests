// A join adds all that another running summary holds, and leaves that one unchanged.

import careful_sums { RunningSummary }
import ./filled { as_a_list, one_at_a_time }
import ./running_checks { is_right }
import ./running_helpers { either_way, expect_standard_deviations, expect_variances }
import ./samples { Shape }
import ./truth { Truth }

const largest = F64.max_value()
const most = 1_000_000_000_000

test "two running summaries join either way round, and the other is unchanged" {
  low = either_way([1e16, 1e16 + 2.0])
  high = either_way([1e16 + 2.0, 1e16 + 4.0])
  (first, other) = if each(true, false) { (low, high) } else { (high, low) }
  var joined = copy first
  joined.join(other)
  expect joined.count == 4 and joined.mean() == 1e16 + 2.0
  expect_variances(joined, 2.0, 8.0 / 3.0)
  expect other.count == 2
  expect_variances(other, 1.0, 2.0)
}

test "standard deviations can be asked for before and after a join" {
  var summary = either_way([1e16, 1e16 + 2.0])
  expect_standard_deviations(summary, 1.0, 1.4142135623730951)

  summary.join(either_way([1e16 + 2.0, 1e16 + 4.0]))
  expect_standard_deviations(summary, 1.4142135623730951, 1.632993161855452)
}

test "a join can fill a running summary, and no more" {
  var summary = RunningSummary.new()
  summary.add(largest, most / 2)
  summary.join(summary)
  expect summary.join(one_at_a_time([1.0])) fails :too_many
  expect summary.join(RunningSummary.new()) succeeds
  expect is_right(summary, Truth.of([largest]).repeated(most))
}

test "squares that are too large for a variance are kept through a join and a refusal" {
  var summary = RunningSummary.new()
  summary.add(0.0, frequency: 6)
  summary.join(as_a_list([1e200, -1e200]))
  if each(false, true) {
    expect summary.add_all([1e300, -1e300, F64.nan()]) fails :not_a_number(10)
  }

  expect summary.count == 8 and summary.total() == 0.0 and summary.mean() == 0.0
  expect summary.population_variance() fails :overflow
  expect summary.sample_variance() fails :overflow
  expect summary.population_standard_deviation() == 5e199
  expect summary.sample_standard_deviation() == 5.345224838248488e199
}

test "tiny and huge lists stay accurate through later lists and joins" {
  exponents = [-1050, -700, -536, -520, -505, 0, 511, 560, 580, 1000]
  first = samples.scaled(each(Shape.positive, :clustered), 9, 1, each(exponents))
  second = samples.scaled(:canceling, 20, 2, each(exponents))
  truth = Truth.of(first + second)

  var summary = as_a_list(first)
  summary.add_all(second)
  expect is_right(summary, truth)

  var joined = as_a_list(first)
  joined.join(as_a_list(second))
  expect is_right(joined, truth)

  for _ in 0..35 { joined.join(joined) }
  expect is_right(joined, truth.repeated(1 << 35))
}
