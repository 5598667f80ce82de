// Times the package on twenty million numbers of wildly different sizes, beside two plain loops.

import careful_sums
import extra/timing
import ../tests/plain
import ../tests/samples

fn uncompensated_total(numbers: [F64]) -> F64 {
  var sum = 0.0
  for number in numbers { sum += number }
  sum
}

fn main() {
  numbers = samples.make(:wild, 20_000_000, 1)
  counts = timing.inputs([numbers.size])
  report = timing.run(timing.Options { time_per_case: 2s, rounds: 10 }, (edit bench) => {
    bench.time("plain compensated", counts, n => plain.total(numbers[..n]))
    bench.time("uncompensated", counts, n => uncompensated_total(numbers[..n]))
    bench.time("total", counts, n => careful_sums.total(numbers[..n]))
    bench.time("summarize", counts, n => careful_sums.summarize(numbers[..n]).sample_variance())
    bench.time("standard deviation", counts, n => {
      careful_sums.sample_standard_deviation(numbers[..n])
    })

    bench.time("parallel_total", counts, n => careful_sums.parallel_total(numbers[..n]))
    bench.time("parallel_summarize", counts, n => {
      careful_sums.parallel_summarize(numbers[..n]).sample_variance()
    })
  })

  Console.print(report.comparison_text("plain compensated"))
}
