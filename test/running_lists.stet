// Checks that a running summary takes lists of ten thousand at most three times as slowly as
// `summarize` takes all of their numbers, whatever their sizes.

import careful_sums { RunningSummary, summarize }
import ../tests/stopwatch { check_ratio }

const list_size = 10_000
const allowed_percent = 300

data Mismatch { what: Text }

fn check(what: Str, holds: Bool) {
  if not holds { fail Mismatch { what } }
}

fn in_lists(numbers: [F64]) -> RunningSummary {
  var summary = RunningSummary.new()
  for list in numbers.chunks(list_size) { summary.add_all(list) }
  summary
}

fn check_speed(what: Str, numbers: [F64]) {
  check_ratio(
    what,
    allowed_percent,
    () => in_lists(numbers).mean(),
    baseline: () => summarize(numbers).mean(),
  )
}

fn check_answers(total: F64, mean: F64, sample_variance: F64, sample_root: F64) {
  check("total and mean", total == 1.0 and mean == 5e-8)
  check("variance", sample_variance.is_near(5e-8, 4e-23))
  check("root", sample_root.is_near(2.2360679774997897e-4, 1e-19))
}

fn check_one_and_then_specks(speck: F64) {
  numbers = List.filled_by(20_000_000, i => if i == 0 { 1.0 } else { speck * F64(i % 1000) })
  whole = summarize(numbers)
  check_answers(
    whole.total(),
    whole.mean(),
    whole.sample_variance(),
    whole.sample_standard_deviation(),
  )

  lists = in_lists(numbers)
  check_answers(
    lists.total(),
    lists.mean(),
    lists.sample_variance(),
    lists.sample_standard_deviation(),
  )
  check_speed("1 and then multiples of {speck}", numbers)
}

fn main() {
  for speck in [1e-160, 1e-158, 1e-153] { check_one_and_then_specks(speck) }
}
