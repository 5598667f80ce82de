// Puts twenty million numbers into a running summary, and checks its answers and its time.

import careful_sums { RunningSummary }
import ../tests/checks { check }
import ../tests/filled { as_a_list, in_lists, one_at_a_time }
import ../tests/running_checks { is_right }
import ../tests/samples { Shape }
import ../tests/stopwatch { check_ratio, check_time }
import ../tests/truth { Truth }

const distinct_count = 5_001
const copies = 4_001
const list_size = 10_000
const time_limit = 3s

fn check_readings_near_a_billion() {
  readings = List.filled_by(20_000_000, index => 1e9 + F64(index % 1000))
  var by_frequency = RunningSummary.new()
  for reading in readings[..1000] { by_frequency.add(reading, frequency: 20_000) }

  for summary in [one_at_a_time(readings), in_lists(readings, list_size), by_frequency] {
    check("count", summary.count == 20_000_000)
    check("total", summary.total() == 20_000_009_990_000_000.0)
    check("mean", summary.mean() == 1_000_000_499.5)
    check("variance", summary.population_variance() == 83_333.25)
    check("population root", summary.population_standard_deviation() == 288.6749902572095)
    check("sample root", summary.sample_standard_deviation() == 288.67499747408453)
  }
}

// The list is a shuffle of many copies of a short one, so its true answers are quick to work out.
fn check_copies(name: Str, short_list: [F64]) {
  truth = Truth.of(short_list).repeated(copies)
  numbers = samples.shuffled_copies(short_list, copies)

  check_time("{name}, one at a time", time_limit, () => one_at_a_time(numbers).mean())
  check("one at a time", is_right(one_at_a_time(numbers), truth))
  check("one list", is_right(as_a_list(numbers), truth))
  check("lists", is_right(in_lists(numbers, list_size), truth))
  check("whole list", truth.allows_mean(careful_sums.summarize(numbers).mean()))
  check_ratio(
    "{name}, in lists",
    300,
    () => in_lists(numbers, list_size).mean(),
    baseline: () => careful_sums.summarize(numbers).mean(),
  )
}

fn main() {
  check_readings_near_a_billion()
  for shape in Shape.all {
    check_copies(shape.name, samples.make(shape, distinct_count, 1))
  }

  // This is the slowest path for a list, where each sum is done twice.
  check_copies("overflowing", samples.overflowing(distinct_count / 2, 1e300, 1))
}
