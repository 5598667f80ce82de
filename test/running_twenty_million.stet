// Puts twenty million numbers into a running summary, and checks its answers and its time.

import careful_sums { RunningSummary }
import random
import ../tests/running_checks { is_right }
import ../tests/samples { Shape }
import ../tests/truth { Truth }

const distinct_count = 5_001
const copies = 4_001
const list_size = 10_000
const time_limit = 3s

// Times are compared by the best of this many, since other work on the machine only adds to them.
const rounds = 5

data Mismatch { what: Text }

fn check(what: Str, holds: Bool) {
  if not holds { fail Mismatch { what } }
}

fn one_at_a_time(numbers: [F64]) -> RunningSummary {
  var summary = RunningSummary.new()
  for number in numbers { summary.add(number) }
  summary
}

fn in_lists(numbers: [F64], size: Size) -> RunningSummary {
  var summary = RunningSummary.new()
  for list in numbers.chunks(size) { summary.add_all(list) }
  summary
}

fn check_readings_near_a_billion() {
  readings = List.filled_by(20_000_000, index => 1e9 + F64(index % 1000))
  var by_frequency = RunningSummary.new()
  for reading in readings[..1000] { by_frequency.add(reading, frequency: 20_000) }

  for summary in [one_at_a_time(readings), in_lists(readings, list_size), by_frequency] {
    check("count", summary.count == 20_000_000)
    check("total", summary.total() == 20_000_009_990_000_000.0)
    check("mean", summary.mean() == 1_000_000_499.5)
    check("variance", summary.population_variance() == 83_333.25)
    check("population root", summary.population_standard_deviation() == 288.6749902572095)
    check("sample root", summary.sample_standard_deviation() == 288.67499747408453)
  }
}

// The list is a shuffle of many copies of a short one, so its true answers are quick to work out.
fn check_copies(name: Str, short_list: [F64]) {
  truth = Truth.of(short_list).repeated(copies)
  var numbers = List<F64>(), rng = random.new(1)
  for _ in 0..copies { numbers.extend(short_list) }
  rng.shuffle(edit numbers)

  start = Clock.monotonic()
  summary = one_at_a_time(numbers)
  elapsed = Clock.monotonic() - start
  Console.print("{name}: one at a time in {elapsed}")

  check("time for one at a time", elapsed <= time_limit)
  check("one at a time", is_right(summary, truth))
  check("one list", is_right(in_lists(numbers, numbers.size), truth))
  check_lists(name, numbers, truth)
}

fn check_lists(name: Str, numbers: [F64], truth: Truth) {
  var best_whole = 1h, best_in_lists = 1h
  for _ in 0..rounds {
    start = Clock.monotonic()
    whole = careful_sums.summarize(numbers)
    middle = Clock.monotonic()
    summary = in_lists(numbers, list_size)
    best_in_lists = min(best_in_lists, Clock.monotonic() - middle)
    best_whole = min(best_whole, middle - start)

    check("whole list", truth.allows_mean(whole.mean()))
    check("lists", is_right(summary, truth))
  }

  Console.print("{name}: in lists in {best_in_lists}, and by `summarize` in {best_whole}")
  check("time for lists", best_in_lists <= best_whole * 3)
}

fn main() {
  check_readings_near_a_billion()
  for shape in Shape.all {
    check_copies(shape.name, samples.make(shape, distinct_count, 1))
  }

  // This is the slowest path for a list, where each sum is done twice.
  check_copies("overflowing", samples.overflowing(distinct_count / 2, 1e300, 1))
}
