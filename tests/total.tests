import careful_sums { total }
import ./plain
import ./samples { Shape }
import ./truth { Truth }

test "small lists have exact totals" {
  expect total([]) == 0.0
  expect total([2.5]) == 2.5
  expect total([0.1; 10]) == 1.0
  expect total([1e100, 1.0, -1e100]) == 1.0
  expect total([1.0, 1e100, 1.0, -1e100]) == 2.0
  expect total([5e-324, 5e-324]) == 1e-323
}

test "a total of zero is never negative zero" {
  expect total(List.filled(each(0, 1, 16, 17), -0.0)).bits() == 0
  expect careful_sums.summarize(List.filled(each(0, 1, 16), -0.0)).total().bits() == 0
}

test "nor is one that's added on several cores" {
  zeros = List.filled(300_003, -0.0)
  expect careful_sums.parallel_total(zeros).bits() == 0
  expect careful_sums.parallel_summarize(zeros).total().bits() == 0
}

test "every number is counted once, whatever is left over from the lanes and blocks" {
  count = each(0..50) + each(0, 1000, 2030)
  expect total(List.filled_by(count, i => F64(i + 1))) == F64(count * (count + 1) / 2)
}

test "a small number survives between huge ones, in the same lane or another" {
  var numbers = List.filled(35, 0.0)
  numbers[each(0..35)] = 1e100
  small_at = each(0..35)
  numbers.insert(small_at, 1.0)
  numbers.insert(each(0, 16, 36), -1e100)
  expect total(numbers) == 1.0
}

test "each lane's correction is kept when the lanes are joined" {
  // The lanes' values add up exactly, and cancel. The whole answer is in their corrections.
  expect total(ones_under(1.0.ldexp(300))) == 16.0
}

test "cancellation beyond twice a float's precision loses digits, but stays within the bound" {
  // 3e100 isn't a float, so joining the lanes makes a correction that dwarfs the ones.
  numbers = ones_under(1e100)
  expect Truth.of(numbers).allows_total(total(numbers))
}

// Gives eight lanes `huge` and eight its opposite, and then gives each lane a 1.
fn ones_under(huge: F64) -> List<F64> {
  List.filled(8, huge) + List.filled(8, -huge) + List.filled(16, 1.0)
}

test "the error doesn't grow with the square of the count" {
  // Each small number is just too small to change a 1, so all of them go into the corrections.
  small = List.filled(100_000, 0.9.ldexp(-53))
  numbers = List.filled(16, 1.0) + small + List.filled(16, -1.0)
  truth = Truth.of(numbers)
  expect truth.allows_total(total(numbers))

  // The plain loop never folds its correction in, so it only meets the looser bound.
  expect truth.allows_plain_total(plain.total(numbers))
  expect not truth.allows_total(plain.total(numbers))
}

test "totals are within their bounds" (shape: Shape, seed: Int, rows: u8, more: u8) {
  numbers = samples.make(shape, Int(rows) * 16 + Int(more), seed)
  truth = Truth.of(numbers)
  for ordered in [numbers, numbers.sorted_by(x => x), numbers.sorted_by(x => -x.abs())] {
    expect truth.allows_total(total(ordered))
    expect truth.allows_plain_total(plain.total(ordered))
  }
}

test "the bounds are tight enough to refuse an uncompensated sum" {
  numbers = samples.make(each(Shape.positive, :canceling), 3000, 1)
  var sum = 0.0
  for number in numbers { sum += number }
  expect not Truth.of(numbers).allows_plain_total(sum)
}
