// Times a running summary on twenty million numbers of wildly different sizes, beside `summarize`.

import careful_sums
import extra/timing
import ../tests/filled { as_a_list, in_lists, one_at_a_time }
import ../tests/samples

fn main() {
  numbers = samples.make(:wild, 20_000_000, 1)
  counts = timing.inputs([numbers.size])
  summaries = timing.inputs([as_a_list(numbers)])
  report = timing.run(timing.Options { time_per_case: 2s, rounds: 10 }, (edit bench) => {
    bench.time("summarize", counts, n => careful_sums.summarize(numbers[..n]).sample_variance())
    bench.time("one at a time", counts, n => one_at_a_time(numbers[..n]).sample_variance())
    bench.time("in lists of 10", counts, n => in_lists(numbers[..n], 10).sample_variance())
    bench.time("in lists of 10,000", counts, n => in_lists(numbers[..n], 10_000).sample_variance())
    bench.time("in one list", counts, n => as_a_list(numbers[..n]).sample_variance())
    bench.time("asking for a variance", summaries, summary => summary.sample_variance())
    bench.time("asking for its root", summaries, summary => summary.sample_standard_deviation())
  })

  Console.print(report.comparison_text("summarize"))
}
