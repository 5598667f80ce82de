// Helpers for a running summary's tests that only a .tests file can hold.

import careful_sums { RunningSummary }
import ./filled { as_a_list, one_at_a_time }

// The test that calls this runs once for each way.
pub fn either_way(numbers: [F64]) -> RunningSummary {
  if each(true, false) { one_at_a_time(numbers) } else { as_a_list(numbers) }
}

pub fn expect_variances(summary: RunningSummary, population: F64, sample: F64) {
  expect summary.population_variance().bits() == population.bits()
  expect summary.sample_variance().bits() == sample.bits()
}

pub fn expect_standard_deviations(summary: RunningSummary, population: F64, sample: F64) {
  expect summary.population_standard_deviation().bits() == population.bits()
  expect summary.sample_standard_deviation().bits() == sample.bits()
}
