// Checks that a long run of a list's own mean doesn't slow its summary down.

import careful_sums { summarize }
import ../../tests/checks { check }
import ../../tests/stopwatch { check_ratio }
import ../../tests/truth { Truth }

const count = 20_000_000

// In percent of an ordinary list's time. README.md allows more for deviations that are rescaled.
const about_as_long = 130
const when_rescaled = 170

// Returns copies of `mean`, with one number on each side of it at this index. Every item is
// written, since a fresh list of zeros would all be one page of memory, and stay in the cache.
fn with_pair(mean: F64, deviation: F64, index: Size) -> List<F64> {
  List.filled_by(count, i => {
    if i == index { mean + deviation } else if i == index + 1 { mean - deviation } else { mean }
  })
}

fn check_speed(what: Str, percent: Int, numbers: [F64], ordinary: [F64]) {
  check_ratio(
    what,
    percent,
    () => summarize(numbers).mean(),
    baseline: () => summarize(ordinary).mean(),
  )
}

fn check_zeros_and_then_ones(ordinary: [F64]) {
  numbers = with_pair(0.0, 1.0, count - 2)
  summary = summarize(numbers)
  check("total and mean", summary.total() == 0.0 and summary.mean() == 0.0)
  check("variance", summary.population_variance() == 1e-7)
  check("root", summary.population_standard_deviation() == 3.1622776601683793e-4)
  check_speed("zeros and then ones", about_as_long, numbers, ordinary)
}

fn check_zeros_and_then_specks(ordinary: [F64]) {
  numbers = with_pair(0.0, 1e-160, count - 2)
  summary = summarize(numbers)
  check("total and mean", summary.total() == 0.0 and summary.mean() == 0.0)
  check("variances", summary.population_variance() == 0.0 and summary.sample_variance() == 0.0)

  truth = Truth.of([0.0]).repeated(count - 2).plus(Truth.of([1e-160, -1e-160]))
  root = summary.population_standard_deviation()
  check("root", truth.allows_standard_deviation(root, count))
  check("about the root", root.is_near(3.162277660168379e-164, 2e-179))
  check_speed("zeros and then specks", when_rescaled, numbers, ordinary)
}

// A deviation of 0 makes the whole list a run.
fn check_runs(mean: F64, deviation: F64, percent: Int, ordinary: [F64]) {
  for length in [0, count / 2 + 1, count - 2] {
    what = "{length} copies of {mean}, and then deviations of {deviation}"
    check_speed(what, percent, with_pair(mean, deviation, length), ordinary)
  }
}

fn main() {
  ordinary = with_pair(0.0, 1.0, 0)
  for (mean, deviation) in [(0.1, 0.0), (-3.0, 2.0), (1e15, 1.0), (0.0, 1e-140), (0.0, 1e150)] {
    check_runs(mean, deviation, about_as_long, ordinary)
  }

  for deviation in [5e-324, 1e-200, 1e-160, 1e200] {
    check_runs(0.0, deviation, when_rescaled, ordinary)
  }

  check_zeros_and_then_ones(ordinary)
  check_zeros_and_then_specks(ordinary)
}
