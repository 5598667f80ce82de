// Fills a running summary, and prints its answers. test/as_a_script.py builds this natively and as
// a script.

import careful_sums { RunningSummary }

const count = 20_000_000

fn main() {
  var summary = RunningSummary.new()
  for i in 0..count { summary.add(1e9 + F64(i % 1000)) }
  Console.print("{summary.total()} {summary.mean()} {summary.population_variance()}")
}
