// A list is the one step that rounds, so these try it on the lists that are hardest for it.

import careful_sums { RunningSummary }
import ./asking { none_if_overflow }
import ./filled { as_a_list, in_lists, one_at_a_time }
import ./running_checks { is_right }
import ./samples { Shape }
import ./truth { Truth }

const largest = F64.max_value()

// These are where a number, a sum or a square overflows or underflows.
const extremes = [0.0, 5e-324, 2.3e-308, 1.6e-162, 1.0, 1.3e154, 1e170, 1e292, largest]

test "a list is accurate at both sides of a block's end" (shape: Shape, seed: Int) {
  distinct_numbers = samples.make(shape, 128, seed).sorted()
  extra = distinct_numbers[..each(0, 1, 127)]
  copies = each(127, 128, 300)
  numbers = distinct_numbers.flat_map(number => List.filled(copies, number)) + extra
  truth = Truth.of(distinct_numbers).repeated(copies).plus(Truth.of(extra))
  expect is_right(as_a_list(numbers), truth)
}

test "each mix of extreme numbers is accurate, even after the most that could bring it in range" {
  mix = [each(extremes), each(extremes) * each(1.0, -1.0), each(0.1, largest)]
  copies = each(1, 11)
  var summary = as_a_list(mix.flat_map(number => List.filled(copies, number)))
  truth = Truth.of(mix).repeated(copies)
  expect is_right(summary, truth)

  more = 1_000_000_000_000 - summary.count
  summary.add(mix[0], more)
  expect is_right(summary, truth.plus(Truth.of(mix[..1]).repeated(more)))
}

test "a list whose squares overflow has a variance again if the count allows" {
  // With 10^12 numbers, the limit is near 9.5e159. The scaled squares overflow near 1.7e173.
  number = each(1e155, 9e159, 1e160, 1.7e173, 1.8e173, largest)
  var summary = RunningSummary.new()
  summary.join(as_a_list([number, -number]))
  summary.add(0.0, frequency: 999_999_999_998)
  expect is_right(
    summary,
    Truth.of([number, -number]).plus(Truth.of([0.0]).repeated(999_999_999_998)),
  )
}

test "a list whose total overflows keeps its correction" {
  var summary = as_a_list([largest, largest, 0.1])
  expect summary.total() fails :overflow

  summary.add(-largest, frequency: 2)
  expect summary.total() == 0.1
}

test "a list's squares keep their correction" {
  // The squares come to 2 and three quarters of its last bit. One of those quarters is the list's.
  small = 1.0.ldexp(-27)
  var summary = as_a_list([1.0, -1.0, small, -small])
  summary.add(small, frequency: 2)
  summary.add(-small, frequency: 2)
  expect summary.population_variance() == 0.25.nextafter(1.0)
}

test "a list that overflows on the way is accurate" (pairs: u8, seed: Int) {
  numbers = samples.overflowing(pairs, each(0.0, 5e-324, 1e290, -largest / 3.0), seed)
  expect is_right(as_a_list(numbers), Truth.of(numbers))
}

test "lists whose squares would underflow are accurate, and never give a negative variance" (
  shape: Shape,
  seed: Int,
  more: u8,
) {
  made = samples.make(shape, Int(more) + 2, seed)
  (_, exponent) = made[0].frexp()
  target = each(-460, -484, -512, -525, -538, -541)
  numbers = made.map(number => number.ldexp(target - exponent))
  expect is_right(in_lists(numbers, each(2, 100)), Truth.of(numbers))
}

test "no error builds up over many tiny or huge lists" {
  list = samples.scaled(:positive, 3, 1, each(-700, -535, 700))
  var summary = RunningSummary.new()
  for _ in 0..20_000 { summary.add_all(list) }
  expect is_right(summary, Truth.of(list).repeated(20_000))
}

test "a column that's typed in and the same column pasted may total differently" {
  column = [1e40, 1e20, 1.0, -1e40, -1e20]
  expect one_at_a_time(column).total() == 1.0
  expect as_a_list(column).total() == 0.0 and careful_sums.total(column) == 0.0
}

test "pairs of specks keep their variance and their standard deviation" {
  summary = as_a_list(List.filled_by(10_000, i => if i % 2 == 0 { 1e-160 } else { -1e-160 }))
  expect summary.total().bits() == 0 and summary.mean().bits() == 0
  expect summary.population_variance() == 1e-320
  expect summary.population_standard_deviation() == 1e-160
}

test "tiny numbers among larger ones are accurate, and have the whole list's total" {
  large = 1.0.ldexp(each(-470, -301, -299, 0, 520, 1000))
  tiny = samples.scaled(each(Shape.all), 40, 1, each(-1030, -990, -530, -466, -409))
  numbers = tiny[..20] + [large] + tiny[20..] + [each(-large, 0.0)]
  summary = as_a_list(numbers)
  expect is_right(summary, Truth.of(numbers))
  expect summary.total() == careful_sums.total(numbers)
}

test "a tiny number in a list doesn't cost it the squares of its small ones" {
  summary = as_a_list([1e-90, -1e-90, 1e-95, -1e-95, 1e-200])
  expect summary.total() == 1e-200
  expect summary.population_variance() == 4.0000000004e-181
  expect summary.sample_variance() == 5.0000000005e-181
}

test "among larger numbers, a deviation is left out just if it's below 2^-466" {
  // The other squares come to 2 and half of its last place, so any more rounds the variance up.
  is_kept = each(true, false)
  speck = if is_kept { 1.0.ldexp(-466) } else { 1.0.ldexp(-466).nextafter(0.0) }
  var summary = as_a_list([1.0, -1.0, speck, -speck])
  summary.add(1.0.ldexp(-27), frequency: 2)
  summary.add((-1.0).ldexp(-27), frequency: 2)
  expect summary.population_variance() == if is_kept { 0.25.nextafter(1.0) } else { 0.25 }
}

test "a tiny number in a block of its own is all of the total, as it is of the whole list's" {
  numbers = List.filled_by(2 * 8_192, i => if i % 2 == 0 { 1.0 } else { -1.0 }) + [1e-300]
  running = as_a_list(numbers)
  expect running.total() == 1e-300 and running.mean() == 6.103143118706134e-305
  expect running.population_variance() == 0.9999389685688129
  expect running.sample_variance() == 1.0 and running.sample_standard_deviation() == 1.0

  whole = careful_sums.summarize(numbers)
  expect whole.total() == 1e-300 and whole.mean() == 6.103143118706134e-305
  expect whole.population_variance() == 0.9999389685688129
  expect whole.sample_variance() == 1.0 and whole.sample_standard_deviation() == 1.0
}

test "a list's rounded squares aren't magnified by many copies of its mean" (seed: Int, more: u8) {
  numbers = samples.make(each(Shape.clustered, :positive), Int(more) + 2, seed)
  var summary = as_a_list(numbers)
  center = summary.mean()
  summary.add(center, frequency: 999_999_999_000)
  expect is_right(summary, Truth.of(numbers).plus(Truth.of([center]).repeated(999_999_999_000)))
}

test "the most numbers can come from lists of one" {
  var summary = as_a_list([-largest / 3.0])
  var doubled = copy summary
  for bit in 0..40 {
    if ((999_999_999_999 >> bit) & 1) == 1 { summary.join(doubled) }
    if bit < 39 { doubled.join(doubled) }
  }

  expect is_right(summary, Truth.of([-largest / 3.0]).repeated(1_000_000_000_000))
  expect summary.sample_variance().bits() == 0
}

// The expected value is just what one machine gave. Other processors, JavaScript and Wasm have to
// agree with it.
test "the same lists give the same bits everywhere" {
  var digest = u64(0)
  for shape in Shape.all {
    numbers = samples.make(shape, 40_000, 1)
    for size in [7, 100, 1_000, 40_000] {
      summary = in_lists(numbers, size)
      for answer in [summary.total(), summary.mean(), summary.sample_variance()] {
        digest = digest *% 31 +% answer.bits()
      }
    }
  }

  expect digest == 10_981_014_945_255_940_322
}

// The bounds would allow other bits, but an app's answers mustn't move when it's rebuilt.
test "lists of every magnitude keep their bits" {
  var digest = u64(0)
  for shape in Shape.all {
    for exponent in -1074..=1024 by 3 {
      summary = in_lists(samples.scaled(shape, 20, exponent, exponent), 7)
      answers: List<F64?> = [
        none_if_overflow(() => summary.total()),
        summary.mean(),
        none_if_overflow(() => summary.population_variance()),
        none_if_overflow(() => summary.sample_variance()),
        summary.population_standard_deviation(),
        none_if_overflow(() => summary.sample_standard_deviation()),
      ]

      for answer in answers { digest = digest *% 31 +% (answer else F64.infinity()).bits() }
    }
  }

  expect digest == 2_648_595_720_818_869_898
}
