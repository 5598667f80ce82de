// Times a running summary on twenty million numbers of wildly different sizes, beside `summarize`.

import careful_sums { RunningSummary }
import extra/timing
import ../tests/samples

fn one_at_a_time(numbers: [F64]) -> F64 {
  var summary = RunningSummary.new()
  for number in numbers { summary.add(number) }
  summary.sample_variance()
}

fn in_lists(numbers: [F64], list_size: Size) -> F64 {
  var summary = RunningSummary.new()
  for list in numbers.chunks(list_size) { summary.add_all(list) }
  summary.sample_variance()
}

fn main() {
  numbers = samples.make(:wild, 20_000_000, 1)
  var full = RunningSummary.new()
  full.add_all(numbers)

  counts = timing.inputs([numbers.size])
  summaries = timing.inputs([full])
  report = timing.run(timing.Options { time_per_case: 2s, rounds: 10 }, (edit bench) => {
    bench.time("summarize", counts, n => careful_sums.summarize(numbers[..n]).sample_variance())
    bench.time("one at a time", counts, n => one_at_a_time(numbers[..n]))
    bench.time("in lists of 10", counts, n => in_lists(numbers[..n], 10))
    bench.time("in lists of 10,000", counts, n => in_lists(numbers[..n], 10_000))
    bench.time("in one list", counts, n => in_lists(numbers[..n], n))
    bench.time("asking for a variance", summaries, summary => summary.sample_variance())
    bench.time("asking for its root", summaries, summary => summary.sample_standard_deviation())
  })

  Console.print(report.comparison_text("summarize"))
}
