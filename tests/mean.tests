import careful_sums { mean, parallel_summarize, summarize }
import random
import ./samples { Shape }
import ./truth { Truth }

const largest = F64.max_value()

test "small lists have exact means" {
  expect mean([2.5]) == 2.5
  expect mean([1.0, 2.0, 6.0]) == 3.0
  expect mean([1e100, 3.0, -1e100]) == 1.0
}

test "no numbers have no mean" { expect mean([]) fails :empty }

test "the total isn't rounded before it's divided" {
  // The nearest float to this total is 0.30000000000000004, and a third of that isn't 0.1.
  expect mean([0.1, 0.1, 0.1]) == 0.1
}

test "a mean is found even if the total is too large" {
  expect mean([largest, largest / 2.0]) == largest * 0.75
  expect mean(List.filled(each(2, 3, 49, 2001), largest)) == largest
}

test "a mean is finite and accurate among the very largest floats" (seed: Int, more: u8) {
  // These are where a mean could round up to infinity, and they're beyond what's proved.
  var rng = random.new(seed)
  sign = each(1.0, -1.0)
  numbers = List.filled_by(Int(more) + 1, _ => {
    sign * if rng.chance(0.9) { largest } else { F64.from_bits(largest.bits() - u64(rng.below(4))) }
  })

  truth = Truth.of(numbers)
  expect truth.allows_mean(mean(numbers)) and truth.allows_mean(summarize(numbers).mean())
}

test "so is the mean of a long list of them, on several cores" {
  number = each(largest, -largest)
  numbers = List.filled(300_002, number) + [number.nextafter(0.0)]
  expect parallel_summarize(numbers).mean() == number
}

test "the mean of copies of a number is that number" (number: F64, more: u8) {
  if number.is_finite() { expect mean(List.filled(Int(more) + 1, number)) == number }
}

test "a mean is within its bound, and among the numbers" (
  shape: Shape,
  seed: Int,
  rows: u8,
  more: u8,
) {
  numbers = samples.make(shape, Int(rows) * 16 + Int(more) + 1, seed)
  answer = mean(numbers)
  expect Truth.of(numbers).allows_mean(answer)
  expect numbers.any(number => number <= answer) and numbers.any(number => number >= answer)
}

test "a mean whose total overflows on the way is within its bound" (pairs: u8, seed: Int) {
  numbers = samples.overflowing(pairs, each(0.0, 1e290, -largest / 3.0), seed)
  expect Truth.of(numbers).allows_mean(mean(numbers))
}
