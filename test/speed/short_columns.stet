// Checks that the shortcut never costs much, by timing the longest columns that try it beside the
// shortest that don't.

import careful_sums { summarize }
import ../../tests/checks { check }
import ../../tests/stopwatch { check_ratio }

const with_shortcut = 2_048
const without_shortcut = 2_049

// In percent of the longer columns' time. A try that only fails at its very end does all the work
// twice.
const given_up_early = 170
const given_up_late = 230

fn highest_mean(numbers: [F64], column_size: Size) -> F64 {
  var mean = 0.0
  for column in numbers.chunks(column_size) { mean = max(mean, summarize(column).mean()) }
  mean
}

// Fills about `count` numbers with columns of each size, and compares their times.
fn check_speed(what: Str, count: Size, percent: Int, number_in_row: fn(Int) -> F64) {
  short = List.filled_by(count, index => number_in_row(index % with_shortcut))
  long = List.filled_by(count, index => number_in_row(index % without_shortcut))
  check_ratio(
    what,
    percent,
    () => highest_mean(short, with_shortcut),
    baseline: () => highest_mean(long, without_shortcut),
  )
}

fn check_copies(number: F64) {
  for size in [with_shortcut, without_shortcut] {
    summary = summarize(List.filled(size, number))
    check("mean", summary.mean() == number)
    check("variances", summary.population_variance() == 0.0 and summary.sample_variance() == 0.0)
    check("population root", summary.population_standard_deviation() == 0.0)
    check("sample root", summary.sample_standard_deviation() == 0.0)
  }

  check_speed("copies of {number}", 20_000_000, given_up_early, _ => number)
}

// Each range of sizes in which some step is subnormal spans at least 50 powers of two.
fn check_every_size() {
  count = 2_000_000
  for exponent in -1070..=1020 by 30 {
    number = 1.1.ldexp(exponent)
    neighbor = number.nextafter(0.0)
    check_speed("copies of {number}", count, given_up_early, _ => number)
    check_speed("neighbors of {number}", count, given_up_early, row => {
      if row % 3 == 0 { neighbor } else { number }
    })

    check_speed("ten digits of {number}", count, given_up_late, row => {
      number * (1.0 + 1e-13 * F64(row * row % 1009))
    })

    // At these sizes, only the sum of the squares shows that it's too near underflow or overflow.
    is_at_edge = 1e-145 < number < 1e-139 or 1e150 < number < 1e166
    percent = if is_at_edge { given_up_late } else { given_up_early }
    check_speed("nearly all {number}", count, percent, row => {
      if row < 2 { F64(2 * row) * number } else { number }
    })
  }
}

fn main() {
  check_every_size()
  check_copies(1e-130)
  check_copies(1e-120)
}
