// Checks that a running summary takes lists of ten thousand at most three times as slowly as
// `summarize` takes all of their numbers, whatever their sizes.

import careful_sums { summarize }
import ../../tests/checks { check }
import ../../tests/filled { in_lists }
import ../../tests/stopwatch { check_ratio }

const list_size = 10_000
const allowed_percent = 300

fn check_speed(what: Str, numbers: [F64]) {
  check_ratio(
    what,
    allowed_percent,
    () => in_lists(numbers, list_size).mean(),
    baseline: () => summarize(numbers).mean(),
  )
}

fn check_answers(total: F64, mean: F64, sample_variance: F64, sample_root: F64) {
  check("total and mean", total == 1.0 and mean == 5e-8)
  check("variance", sample_variance.is_near(5e-8, 4e-23))
  check("root", sample_root.is_near(2.2360679774997897e-4, 1e-19))
}

fn check_one_and_then_specks(speck: F64) {
  numbers = List.filled_by(20_000_000, i => if i == 0 { 1.0 } else { speck * F64(i % 1000) })
  whole = summarize(numbers)
  check_answers(
    whole.total(),
    whole.mean(),
    whole.sample_variance(),
    whole.sample_standard_deviation(),
  )

  lists = in_lists(numbers, list_size)
  check_answers(
    lists.total(),
    lists.mean(),
    lists.sample_variance(),
    lists.sample_standard_deviation(),
  )
  check_speed("1 and then multiples of {speck}", numbers)
}

// A 1 in each lane keeps the whole list clear of subnormal numbers, while the later lists meet them
// in their sums or their squares. Each range of sizes where that's so spans over 40 powers of two.
fn check_every_size() {
  for exponent in -1070..=1010 by 30 {
    size = 1.1.ldexp(exponent)
    check_after_ones("copies of {size}", _ => size)
    check_after_ones("multiples of {size}", i => size * F64(i % 1000))
    check_after_ones("multiples of {size}, with 1 and -1 in each list", i => match i % list_size {
      16 => 1.0
      32 => -1.0
      else => size * F64(i % 1000 - 500)
    })
  }
}

fn check_after_ones(what: Str, number_at: fn(Int) -> F64) {
  check_speed(what, List.filled_by(4_000_000, i => if i < 16 { 1.0 } else { number_at(i) }))
}

fn main() {
  check_every_size()
  for speck in [1e-160, 1e-158, 1e-153] { check_one_and_then_specks(speck) }
}
