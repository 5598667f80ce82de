import careful_sums { Problem, mean, population_variance, sample_variance, total }
import ./plain
import ./samples
import ./truth { Truth }

const largest = F64.max_value()
const infinity = F64.infinity()

// These are in the first row, at both sides of a block's end, in the last row and left over.
fn some_index() -> Size { each(0, 15, 1023, 1024, 1039, 1040, 1042) }

test "a NaN is reported wherever it is" {
  var numbers = List.filled(1043, each(1.0, largest))
  index = some_index()
  numbers[index] = F64.nan()
  expect total(numbers) fails :not_a_number(index)
  expect mean(numbers) fails :not_a_number(index)
  expect population_variance(numbers) fails :not_a_number(index)
  expect sample_variance(numbers) fails :not_a_number(index)
}

test "an infinity is reported wherever it is" {
  var numbers = List.filled(1043, each(1.0, largest))
  index = some_index()
  numbers[index] = each(infinity, -infinity)
  expect total(numbers) fails :infinite(index)
  expect mean(numbers) fails :infinite(index)
  expect population_variance(numbers) fails :infinite(index)
  expect sample_variance(numbers) fails :infinite(index)
}

test "the first bad number is the one that's reported" {
  expect total([1.0, infinity, -infinity, F64.nan()]) fails :infinite(1)
  expect total([1.0, F64.nan(), infinity]) fails :not_a_number(1)
  expect sample_variance([F64.nan()]) fails :not_a_number(0)
}

test "the parallel calls report the same problems" {
  var numbers = List.filled(300_003, 1.0)
  index = each(0, 150_000, 300_001)
  numbers[300_002] = infinity
  expect careful_sums.parallel_total(numbers) fails :infinite(300_002)

  numbers[index] = F64.nan()
  expect careful_sums.parallel_total(numbers) fails :not_a_number(index)
  expect careful_sums.parallel_summarize(numbers) fails :not_a_number(index)
  expect careful_sums.parallel_total(List.filled(300_003, largest)) fails :overflow
}

test "a total that's too large is an overflow" {
  expect total(List.filled(each(2, 16, 32, 2000), each(largest, -largest))) fails :overflow
}

test "a total overflows just where it would round to infinity" {
  half_step = 1.0.ldexp(970)
  expect total([largest, half_step * 0.999]) == largest
  expect total([largest, half_step]) fails :overflow
}

test "a running total may overflow on the way" {
  count = each(2, 16, 40, 2000)
  expect total(List.filled(count, largest) + List.filled(count - 1, -largest)) == largest
  expect total([largest, largest, -largest, -largest, 0.1]) == 0.1
}

test "a plain loop has no total once its running total overflows" {
  numbers = [1e308, 1e308, -1e308]
  expect total(numbers) == 1e308
  expect plain.total(numbers).is_nan()
}

test "an overflow on the way only costs the digits of numbers below 1e-288" {
  huge: List<F64> = [1e308, 1e308, -1e308, -1e308]
  kept = each(1e-288, 1e-288.nextafter(1.0))
  expect total(huge + [kept]) == kept

  lost = huge + [1e-305]
  expect total(lost) == 0.0 and Truth.of(lost).allows_total(0.0)
}

test "an overflow in just the correction isn't an overflow of the total" {
  near = (-1.5).ldexp(971)
  expect total([near, largest]) == near + largest
  expect total([largest, near]) == near + largest
}

test "a total that overflows on the way is within its bound" (pairs: u8, seed: Int) {
  numbers = samples.overflowing(pairs, each(0.0, 5e-324, 1e290, -largest / 3.0), seed)
  expect Truth.of(numbers).allows_total(total(numbers))
}

test "a problem reads as a sentence" {
  expect "{Problem.empty}" == "there are no numbers"
  expect "{Problem.only_one}" == "a sample needs at least two numbers"
  expect "{Problem.not_a_number(3)}" == "the value at index 3 isn't a number"
  expect "{Problem.infinite(0)}" == "the value at index 0 is infinite"
  expect "{Problem.overflow}" == "the answer is too large"
  expect "{Problem.too_many}" == "there are too many numbers"
}

test "a problem's sentence is true of any answer, since it names none" {
  problem = each(Problem.empty, :only_one, :not_a_number(0), :infinite(0), :overflow, :too_many)
  expect not "{problem}".contains(each("total", "mean", "variance", "deviation"))
}

test "a running summary of one number explains both of a sample's answers in the same words" {
  var summary = careful_sums.RunningSummary.new()
  summary.add(7.0)
  variance = "{summary.sample_variance()}" catch problem { "{problem}" }
  root = "{summary.sample_standard_deviation()}" catch problem { "{problem}" }
  expect variance == "a sample needs at least two numbers" and root == variance
}
