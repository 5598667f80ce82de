// The ways to fill a new running summary, for the tests, the scripts and the benchmarks.

import careful_sums { RunningSummary }

pub fn one_at_a_time(numbers: [F64]) -> RunningSummary {
  var summary = RunningSummary.new()
  for number in numbers { summary.add(number) }
  summary
}

pub fn as_a_list(numbers: [F64]) -> RunningSummary {
  var summary = RunningSummary.new()
  summary.add_all(numbers)
  summary
}

pub fn in_lists(numbers: [F64], size: Size) -> RunningSummary {
  var summary = RunningSummary.new()
  for list in numbers.chunks(size) { summary.add_all(list) }
  summary
}
