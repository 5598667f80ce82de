// tests/reference.tests checks the answers. These check when the shortcut is taken, and when it
// gives up.

import random
import ../tests/reference
import ../tests/samples { Shape }

test "a long list takes the shortcut in parts" {
  numbers = samples.make(each(Shape.wild, :positive), 10_000, 1)
  expect parallel_total(numbers) is not none and parallel_answers(numbers) is not none
}

test "in parts, it gives the reference's variances or none, however close the numbers are" (
  seed: Int,
) {
  // The center's doubt decides these. It rarely does in a list that's long enough for the public
  // calls to share among cores, so this takes their route with short ones.
  var rng = random.new(seed)
  for spread_exponent in -52..-20 {
    numbers = List.filled_by(rng.between(8, 40), _ => 0.7 + rng.float().ldexp(spread_exponent))
    found = parallel_answers(numbers) else continue
    expected = reference.answers(numbers)
    expect found.population_variance == expected.population_variance
    expect found.sample_variance == expected.sample_variance
  }
}

test "nearly every wild list takes the shortcut" {
  lists = List.filled_by(200, seed => samples.make(:wild, lane_count + seed % 42, seed))
  expect lists.count(numbers => total(numbers) is none) <= 4
  expect lists.count(numbers => mean(numbers) is none) <= 4
  expect lists.count(numbers => answers(numbers) is none) <= 8
}

test "small numbers take it too, and get the reference's variances" {
  exponent = each(-330, -350, -400, -460)
  var taken = 0
  for seed in 0..100 {
    numbers = samples.scaled(:positive, 9 + seed, seed, exponent)
    found = answers(numbers) else continue
    expected = reference.answers(numbers)
    expect found.population_variance == expected.population_variance
    expect found.sample_variance == expected.sample_variance
    taken += 1
  }

  expect taken >= 80
}

test "numbers are only called too close if the tallies would have given no answer" (seed: Int) {
  var rng = random.new(seed)
  size = 0.7.ldexp(each(-500, -480, -440, 0))
  for spread_exponent in -52..=0 {
    count = rng.between(8, 200)
    numbers = List.filled_by(count, _ => size * (1.0 + rng.float().ldexp(spread_exponent)))
    expect not doubt.are_too_close(numbers) or parallel_answers(numbers) is none
  }
}

test "a total that's halfway between two floats is left to the full calculation" {
  expect total([1.0, 1.0.ldexp(-53)] + List.filled(6, 0.0)) is none
}

test "so is a list with a number that's huge or isn't finite" {
  var numbers = List.filled(11, 1.0)
  numbers[each(0..11)] = each(F64.nan(), F64.infinity(), -F64.infinity(), F64.max_value())
  expect total(numbers) is none and mean(numbers) is none and answers(numbers) is none
}

test "so is a list whose standard deviations need a rescaled sum" (shape: Shape, seed: Int) {
  numbers = samples.scaled(shape, 20, seed, each(-1000, -540, -505, 570, 1000))
  expect answers(numbers) is none and parallel_answers(numbers) is none
}

test "beyond `max_magnitudes`, the squares would have given no answer" (seed: Int) {
  var rng = random.new(seed)
  for spread_exponent in -52..=0 {
    count = rng.between(8, 200)
    size = doubt.max_magnitudes / F64(count)
    numbers = List.filled_by(count, _ => size * (1.0 + rng.float().ldexp(spread_exponent)))
    sum = sum_estimate(tally_numbers(numbers), count)
    center = sum.divided_by(F64(count)).recentered() else continue
    expect variances((around, scale) => tally_squares(numbers, around, scale), center, count, 1.0)
      is none
  }
}
