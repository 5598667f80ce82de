// Judges a running summary by the true answers for what went into it.

import careful_sums { Problem, RunningSummary }
import ./truth { Truth }

// Says whether each answer is within its bound, or else fails as README.md says that it should.
pub fn is_right(summary: RunningSummary, truth: Truth) -> Bool {
  count = truth.count
  total = outcome(() => summary.total())
  mean = outcome(() => summary.mean())
  population = outcome(() => summary.population_variance())
  sample = outcome(() => summary.sample_variance())
  population_root = outcome(() => summary.population_standard_deviation())
  sample_root = outcome(() => summary.sample_standard_deviation())
  if summary.count != count or not is_total(total, truth) { return false }
  if count == 0 {
    return [mean, population, sample, population_root, sample_root].all(
      each => each is :problem(:empty)
    )
  }

  mean is :answer(value)
    and truth.allows_mean(value)
    and is_variance(population, truth, count)
    and population_root is :answer(root)
    and truth.allows_standard_deviation(root, count)
    and if count == 1 {
      sample is :problem(:only_one) and sample_root is :problem(:only_one)
    } else {
      is_variance(sample, truth, count - 1) and is_standard_deviation(sample_root, truth, count - 1)
    }
}

type Outcome = answer(F64) | problem(Problem)

fn outcome(ask: fn() -> F64 fails Problem) -> Outcome {
  Outcome.answer(ask()) catch problem { :problem(problem) }
}

fn is_total(total: Outcome, truth: Truth) -> Bool {
  match total {
    :answer(value) => truth.allows_total(value) and value.bits() != (-0.0).bits()
    :problem(problem) => problem is :overflow and truth.allows_total(none)
  }
}

fn is_variance(variance: Outcome, truth: Truth, divisor: Int) -> Bool {
  match variance {
    :answer(value) => truth.allows_variance(value, divisor) and value.bits() == value.abs().bits()
    :problem(problem) => problem is :overflow and truth.allows_variance(none, divisor)
  }
}

fn is_standard_deviation(root: Outcome, truth: Truth, divisor: Int) -> Bool {
  match root {
    :answer(value) => truth.allows_standard_deviation(value, divisor)
    :problem(problem) => problem is :overflow and truth.allows_standard_deviation(none, divisor)
  }
}
