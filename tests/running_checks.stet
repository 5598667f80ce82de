// Judges a running summary by the true answers for what went into it.

import careful_sums { Problem, RunningSummary }
import ./asking { none_if_overflow, problem_of }
import ./truth { Truth }

// Says whether each answer is within its bound, or else fails as README.md says that it should. A
// problem that no bound could allow is passed on.
pub fn is_right(summary: RunningSummary, truth: Truth) -> Bool fails Problem {
  total = none_if_overflow(() => summary.total())
  summary.count == truth.count
    and truth.allows_total(total)
    and total?.bits() != (-0.0).bits()
    and is_right_as_a_population(summary, truth)
    and is_right_as_a_sample(summary, truth)
}

fn is_right_as_a_population(summary: RunningSummary, truth: Truth) -> Bool fails Problem {
  if truth.count == 0 {
    return problem_of(() => summary.mean()) == :empty
      and problem_of(() => summary.population_variance()) == :empty
      and problem_of(() => summary.population_standard_deviation()) == :empty
  }

  truth.allows_mean(summary.mean())
    and is_variance(none_if_overflow(() => summary.population_variance()), truth, truth.count)
    and truth.allows_standard_deviation(summary.population_standard_deviation(), truth.count)
}

fn is_right_as_a_sample(summary: RunningSummary, truth: Truth) -> Bool fails Problem {
  if truth.count < 2 {
    expected: Problem = if truth.count == 0 { :empty } else { :only_one }
    return problem_of(() => summary.sample_variance()) == expected
      and problem_of(() => summary.sample_standard_deviation()) == expected
  }

  variance = none_if_overflow(() => summary.sample_variance())
  root = none_if_overflow(() => summary.sample_standard_deviation())
  is_variance(variance, truth, truth.count - 1)
    and truth.allows_standard_deviation(root, truth.count - 1)
}

fn is_variance(variance: F64?, truth: Truth, divisor: Int) -> Bool {
  truth.allows_variance(variance, divisor) and variance?.bits() == variance?.abs().bits()
}
