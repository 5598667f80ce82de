// Fills a running summary by one kind of step, and prints its answers. test/as_a_script.py builds
// this natively and as a script.

import careful_sums { RunningSummary }
import ../../tests/filled { as_a_list }
import ../../tests/samples { Shape }

data Usage {}

// A multiple of each list's size. The numbers repeat after this many, so that making them is quick.
const period = 10_000

fn numbers_of(kind: Str) -> List<F64> {
  if kind == "readings" { return List.filled_by(period, i => 1e9 + F64(i % 1000)) }
  samples.make(Shape.from_name(kind) else fail Usage {}, period, 1)
}

fn add_by(step: Str, edit summary: RunningSummary, numbers: [F64]) {
  match step {
    "singles" => for number in numbers { summary.add(number) }
    "frequencies" => for index, number in numbers { summary.add(number, 1 << (index % 22)) }
    "tens" => for list in numbers.chunks(10) { summary.add_all(list) }
    "thousands" => summary.add_all(numbers)
    "joins" => for list in numbers.chunks(100) { summary.join(as_a_list(list)) }
    else => fail Usage {}
  }
}

fn main() {
  [step, kind, count] = Env.args() else fail Usage {}
  numbers = numbers_of(kind)
  var summary = RunningSummary.new()
  for _ in 0..(count.to_int() else fail Usage {}) / period { add_by(step, edit summary, numbers) }

  Console.print("{summary.total()} {summary.mean()} {summary.population_variance()}")
  Console.print("{summary.sample_standard_deviation()}")
}
