// Times a calculator app's heavy day: one list of twenty million numbers that's asked about fifty
// times, and then two million short columns. The fingerprints show whether any answer has changed.

import careful_sums { Summary }
import random
import ../tests/samples

const long_count = 20_000_000
const repeats = 50
const column_count = 2_000_000

// Nine columns in ten have 3 to 49 numbers, and the others have up to 1,000.
fn short_columns(source: [F64]) -> List<List<F64>> {
  var rng = random.new(2), columns = List<List<F64>>()
  for _ in 0..column_count {
    count = if rng.chance(0.9) { rng.between(3, 49) } else { rng.between(50, 1000) }
    start = rng.below(source.size - count)
    columns.push(copy source[start..start + count])
  }

  columns
}

// A hash of every bit of the answers.
type Fingerprint { hash: u64 = 0 }

fn Fingerprint.add(edit self, answer: F64) { @hash = @hash *% 31 +% answer.bits() }

fn Fingerprint.add_summary(edit self, summary: Summary) {
  @add(summary.total())
  @add(summary.mean())
  @add(summary.population_variance())
  @add(summary.sample_variance())
}

fn timed<E>(name: Str, work: fn(edit Fingerprint) fails E) fails E {
  var answers = Fingerprint {}
  start = Clock.monotonic()
  work(edit answers)
  elapsed = Clock.monotonic() - start
  Console.print("{name.pad_end(28)} {"{elapsed.ms()}".pad_start(5)} ms  {answers.hash.hex(16)}")
}

fn main() {
  numbers = samples.make(:wild, long_count, 1)
  columns = short_columns(numbers)

  timed("long totals", (edit answers) => {
    for _ in 0..repeats { answers.add(careful_sums.total(numbers)) }
  })

  timed("long summaries", (edit answers) => {
    for _ in 0..repeats { answers.add_summary(careful_sums.summarize(numbers)) }
  })

  timed("short totals and summaries", (edit answers) => {
    for column in columns {
      answers.add(careful_sums.total(column))
      answers.add_summary(careful_sums.summarize(column))
    }
  })
}
