// Compares the package with the reference, bit for bit.

import careful_sums
import random
import ./asking { none_if_overflow }
import ./samples { Shape }

fn bits_of(answer: F64?) -> u64? { answer.map(x => x.bits()) }

fn expect_same_answers(numbers: [F64]) {
  expected = answers(numbers)
  total = none_if_overflow(() => careful_sums.total(numbers))
  parallel_total = none_if_overflow(() => careful_sums.parallel_total(numbers))
  expect bits_of(total) == bits_of(expected.total)
  expect bits_of(parallel_total) == bits_of(expected.total)
  expect careful_sums.mean(numbers).bits() == expected.mean.bits()
  for summary in [careful_sums.summarize(numbers), careful_sums.parallel_summarize(numbers)] {
    expect summary.count == numbers.size
    expect_same_summary(summary, expected)
  }
}

fn expect_same_summary(summary: careful_sums.Summary, expected: Answers) {
  total = none_if_overflow(() => summary.total())
  population = none_if_overflow(() => summary.population_variance())
  sample = none_if_overflow(() => summary.sample_variance())
  expect bits_of(total) == bits_of(expected.total)
  expect summary.mean().bits() == expected.mean.bits()
  expect bits_of(population) == bits_of(expected.population_variance)
  expect bits_of(sample) == bits_of(expected.sample_variance)
}

test "any finite numbers get the reference's answers" (numbers: List<F64>, copies: u8) {
  finite = [0.0, -0.0] + numbers.filter(number => number.is_finite())
  count = finite.size * (1 + Int(copies) % 20)
  expect_same_answers(List.filled_by(count, i => finite[i % finite.size]))
}

test "so does each shape, at each short length and around the ends of blocks" {
  count = each(List.filled_by(70, i => i + 2) + [1023, 1024, 1025, 2047, 2048, 2049, 5000])
  expect_same_answers(samples.make(each(Shape.all), count, count))
}

test "so does each shape, in a list that's long enough to share among cores" {
  set_time_limit(120s)
  expect_same_answers(samples.make(each(Shape.all), 300_003, 1))
}

test "so do generated lists" (shape: Shape, seed: Int, rows: u8, more: u8) {
  expect_same_answers(samples.make(shape, Int(rows) * 16 + Int(more) + 2, seed))
  expect_same_answers(samples.make(shape, Int(more) % 48 + 2, seed))
}

test "so do lists that overflow on the way" (pairs: u8, seed: Int) {
  expect_same_answers(samples.overflowing(Int(pairs) + 1, each(0.0, 1e290), seed))
}

test "so do lists of every magnitude, where squares underflow or overflow" {
  shape = each(Shape.all)
  for exponent in -1074..=1024 {
    expect_same_answers(samples.scaled(shape, 2 + exponent.floor_mod(19), exponent, exponent))
  }
}

test "so do lists whose first deviation is nothing like the others" {
  first = each(0.0, 5e-324, 1e-160, 1.0, 1e160)
  other = each(5e-324, 1.5e-162, 1.6e-162, 1e-160, 1.0, 1e154, 1e155, 1e174)
  expect_same_answers(List.filled(each(1, 400), 0.0) + [first, -first, other, -other])
}

test "so do lists that start with a run of their mean, wherever in a block it ends" (seed: Int) {
  half = samples.scaled(:wild, 600, seed, each(-530, 0, 520))
  expect_same_answers(List.filled(each(1023, 1024, 2100), 0.0) + half.flat_map(x => [x, -x]))
}

test "so do prices, whose sums often fall halfway between two floats" (seed: Int) {
  var rng = random.new(seed)
  for count in 2..40 {
    expect_same_answers(List.filled_by(count, _ => F64(rng.between(-2000, 10_000)) / 100.0))
  }
}

test "so do copies of one number" {
  expect_same_answers(List.filled(each(2, 8, 17, 100), each(0.0, -0.0, 0.1, -5e-324, 1e308)))
}

test "so do sums so near a halfway point that the order of addition decides them" (seed: Int) {
  var rng = random.new(seed)
  for _ in 0..20 { expect_same_answers(near_halfway(edit rng)) }
}

test "so do such sums when they're spread among the cores" {
  set_time_limit(120s)
  var rng = random.new(each(0..4))
  var numbers = near_halfway(edit rng)
  numbers.grow_to(300_003, 0.0)
  rng.shuffle(edit numbers)
  expect_same_answers(numbers)
}

// Returns 1 and half of its last place, among specks near u² and pairs that cancel. Half of the
// counts are powers of two, so that the mean is near a halfway point too.
fn near_halfway(edit rng: random.Rng) -> List<F64> {
  count = if rng.chance(0.5) { 8 << rng.below(4) } else { rng.between(8, 70) }
  speck_exponent = rng.between(-112, -90)
  var numbers: List<F64> = [1.0, 1.0.ldexp(-53)]
  while numbers.size < count {
    if numbers.size + 2 <= count and rng.chance(0.3) {
      paired = rng.float().ldexp(rng.between(-60, 3))
      numbers.extend([paired, -paired])
    } else {
      numbers.push((rng.float() - 0.5).ldexp(speck_exponent))
    }
  }

  rng.shuffle(edit numbers)
  numbers
}

test "so do numbers so close together that the mean's correction decides their variance" (
  seed: Int,
) {
  var rng = random.new(seed)
  for spread_exponent in -52..-20 {
    count = rng.between(8, 40)
    expect_same_answers(List.filled_by(count, _ => 0.7 + rng.float().ldexp(spread_exponent)))
  }
}

test "so do squares whose sum is so near a halfway point that their order decides it" (seed: Int) {
  var rng = random.new(seed)
  for _ in 0..20 {
    // These and their opposites are the deviations. Their squares come to 2, half of its last
    // place, and specks near u². The count is a power of two, so dividing by it keeps all that.
    speck_exponent = rng.between(-58, -52)
    specks = List.filled_by((8 << rng.below(3)) - 3, _ => {
      F64(rng.below(1024)).ldexp(speck_exponent - 10)
    })

    half = [1.0, 1.0.ldexp(-27), 1.0.ldexp(-27)] + specks

    // The shortcut never answers for a mean of 0.
    mean = 1.5.ldexp(-20)
    var numbers = half.flat_map(deviation => [mean + deviation, mean - deviation])
    rng.shuffle(edit numbers)
    expect_same_answers(numbers)
  }
}
