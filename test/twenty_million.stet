// Summarizes lists of the size that SPEC.md speaks of, and checks their answers and their time.
//
// Each list is a shuffle of many copies of a short one, so its true answers are quick to work out.

import careful_sums { Summary }
import ../tests/asking { none_if_overflow }
import ../tests/checks { check }
import ../tests/plain
import ../tests/reference
import ../tests/samples { Shape }
import ../tests/stopwatch { check_time }
import ../tests/truth { Truth }

const distinct_count = 5_001
const copies = 4_001
const time_limit = 3s

// Only a built program has real threads and vectors, so the reference is compared here too.
fn check_same_bits(numbers: [F64], summary: Summary) {
  expected = reference.answers(numbers)
  check("reference", answers_of(summary) == expected)

  check_time("parallel", time_limit, () => careful_sums.parallel_summarize(numbers).mean())
  parallel_summary = careful_sums.parallel_summarize(numbers)
  check("counts", summary.count == numbers.size and parallel_summary.count == numbers.size)
  check("parallel summary", answers_of(parallel_summary) == expected)
  check("parallel total", careful_sums.parallel_total(numbers) == expected.total)
  check("long total", careful_sums.total(numbers) == expected.total)
  check("long mean", careful_sums.mean(numbers) == expected.mean)

  for count in 2..2100 {
    column = numbers[count * 1000..][..count]
    short = reference.answers(column)
    check("short summary", answers_of(careful_sums.summarize(column)) == short)
    check("short total", none_if_overflow(() => careful_sums.total(column)) == short.total)
    check("short mean", careful_sums.mean(column) == short.mean)
  }
}

fn answers_of(summary: Summary) -> reference.Answers {
  reference.Answers {
    total: none_if_overflow(() => summary.total()),
    mean: summary.mean(),
    population_variance: none_if_overflow(() => summary.population_variance()),
    sample_variance: none_if_overflow(() => summary.sample_variance()),
  }
}

// Returns the population's and the sample's, once it has checked that each route gives them.
fn standard_deviations(numbers: [F64]) -> (F64, F64) {
  check_time("root", time_limit, () => careful_sums.population_standard_deviation(numbers))
  population = careful_sums.population_standard_deviation(numbers)
  sample = careful_sums.sample_standard_deviation(numbers)
  for summary in [careful_sums.summarize(numbers), careful_sums.parallel_summarize(numbers)] {
    check("same population root", summary.population_standard_deviation() == population)
    check("same sample root", summary.sample_standard_deviation() == sample)
  }

  (population, sample)
}

fn check_readings_near_a_billion() {
  readings = List.filled_by(20_000_000, index => 1e9 + F64(index % 1000))
  check("readings", standard_deviations(readings) == (288.6749902572095, 288.67499747408453))
}

fn check_summary(name: Str, short_list: [F64], variance_overflows: Bool = false) {
  truth = Truth.of(short_list).repeated(copies)
  numbers = samples.shuffled_copies(short_list, copies)

  check_time(name, time_limit, () => careful_sums.summarize(numbers).mean())
  summary = careful_sums.summarize(numbers)
  check_same_bits(numbers, summary)
  check("total", truth.allows_total(summary.total()))
  check("mean", truth.allows_mean(summary.mean()))

  (population, sample) = standard_deviations(numbers)
  check("population root", truth.allows_standard_deviation(population, numbers.size))
  check("sample root", truth.allows_standard_deviation(sample, numbers.size - 1))
  if variance_overflows {
    check("overflow", none_if_overflow(() => summary.sample_variance()) is none)
    return
  }

  check("plain total", truth.allows_plain_total(plain.total(numbers)))
  check("population variance", truth.allows_variance(summary.population_variance(), numbers.size))
  check("sample variance", truth.allows_variance(summary.sample_variance(), numbers.size - 1))
}

fn main() {
  check_readings_near_a_billion()
  for shape in Shape.all {
    check_summary(shape.name, samples.make(shape, distinct_count, 1))
  }

  // This is the slowest path, where each sum is done twice.
  check_summary(
    "overflowing",
    samples.overflowing(distinct_count / 2, 1e300, 1),
    variance_overflows: true,
  )
}
