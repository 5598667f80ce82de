// Checks that a tally is as close as the doubt assumes, and that the doubt covers what it has to.

import random
import ../tests/exact { Exact }
import ../tests/samples { Shape }
import ./cores { tally_in_parts }

fn expect_tally_within_bound(numbers: [F64], tallied: Tally) {
  expect_estimate_within_bound(numbers, sum_estimate(tallied, numbers.size))
}

fn expect_estimate_within_bound(numbers: [F64], estimate: Estimate) {
  var sum = Exact.of(0.0), magnitudes = Exact.of(0.0)
  for number in numbers {
    sum = sum.plus(Exact.of(number))
    magnitudes = magnitudes.plus(Exact.of(number.abs()))
  }

  error = Exact.of(estimate.value).plus(Exact.of(estimate.error)).minus(sum).abs()
  unit = magnitudes.times(Exact.of(F64(numbers.size).ldexp(-106)))
  expect error.is_at_most(unit.times(Exact.of_int(33)))
  expect unit.times(Exact.of_int(33 + 4 + 8)).is_at_most(Exact.of(estimate.doubt))
}

test "a tally is within its bound, and the doubt covers that" (shape: Shape, seed: Int, more: u8) {
  numbers = samples.make(shape, lane_count + Int(more), seed)
  expect_tally_within_bound(numbers, tally_numbers(numbers))
}

test "so is one where every number goes into a lane's correction" {
  small = List.filled(max_size - lane_count, each(0.9, 0.7, 0.999).ldexp(-53))
  numbers = List.filled(lane_count, 1.0) + small
  expect_tally_within_bound(numbers, tally_numbers(numbers))
}

test "so is one where a lane's correction is rounded the same way in every row" {
  // This is about the worst case. It loses 10nu²A at 2,048 numbers, and over 33nu²A at 8,192.
  numbers = always_rounding_up(max_size / lane_count)
  expect_tally_within_bound(numbers, tally_numbers(numbers))
}

// The first lane gets a 1, and then numbers that are just too small to change it. Each is short of
// u by nearly half of the last place that the correction has by then. The other lanes get zeros.
fn always_rounding_up(rows: Size) -> List<F64> {
  var numbers = List.filled(rows * lane_count, 0.0)
  numbers[0] = 1.0
  for row in 1..rows {
    (_, exponent) = (F64(row) - 0.5).frexp()
    numbers[row * lane_count] = (1.0 - 0.99.ldexp(exponent - 54)).ldexp(-53)
  }

  numbers
}

test "so is one that's done in parts, whatever is left for the last" {
  count = each(cores.part_size, 2 * cores.part_size, cores.batch_size, 2 * cores.batch_size)
    + each(-1, 0, 1, lane_count - 1, lane_count)
  numbers = samples.make(each(Shape.positive, :canceling), count, count)
  expect_tally_within_bound(numbers, tally_in_parts(numbers, part => tally_numbers(part)))
}

test "the squares' doubt covers every correction that the center could have" (seed: Int, more: u8) {
  // These numbers are within 2 of the center's value, and the doubt is far wider than a real one.
  var rng = random.new(seed)
  numbers = List.filled_by(lane_count + Int(more) % 16, _ => 1e16 + F64(2 * rng.between(-1, 1)))
  center = Estimate { value: 1e16, error: each(0.0, 0.3), doubt: each(1e-16, 1e-9, 0.4) }
  expect_squares_covered(each(numbers, List.filled(numbers.size, 1e16)), center)
}

test "it covers the tally's own loss too, even if the center is certain" (seed: Int, more: u8) {
  numbers = samples.make(each(Shape.positive, :wild), lane_count + Int(more), seed)
  center = Estimate { value: 0.0, error: 0.0, doubt: 0.0 }
  estimate = unscaled_squares(numbers, center)
  expect_estimate_within_bound(numbers.map(number => number * number), estimate)
}

fn unscaled_squares(numbers: [F64], center: Estimate) -> Estimate {
  squares_estimate(tally_squares(numbers, center, 1.0), center, numbers.size, 1.0)
}

fn expect_squares_covered(numbers: [F64], center: Estimate) {
  estimate = unscaled_squares(numbers, center)
  for fraction in [-1.0, -0.75, 0.0, 0.5, 1.0] {
    var error = Exact.of(estimate.value).plus(Exact.of(estimate.error))
    for number in numbers {
      deviation = (number - center.value) - (center.error + fraction * center.doubt)
      error = error.minus(Exact.of(deviation * deviation))
    }

    expect error.abs().is_at_most(Exact.of(estimate.doubt))
  }
}
