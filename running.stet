// A summary that takes its numbers as they come.
//
// It keeps their count n, their sum S and the sum Q of their squares. The variance is then
// (nQ - S²) / n², which is the textbook formula that loses its digits when S and Q are rounded.
// Here they never are, so no error builds up, and only an answer can overflow. A list is first
// boiled down to a few floats, for speed, and `add_block` says what that can lose.

part of careful_sums

const max_count = 1_000_000_000_000

// A list goes in this many numbers at a time. A block stays in the cache for its second pass, and
// `add_block`'s error bound needs it to be short.
const block_size = 16_384

// A block of n numbers adds n + 4 terms to the squares.
const max_terms_per_number = 5

// How many copies of a number there are.
pub type Frequency = Int where it >= 0

// Its answers have the same error bounds and problems as a Summary's, for all that has gone in. A
// step that fails changes nothing, and a copy is independent of its original.
pub type RunningSummary {
  pub readonly count: Size,

  // A WideSum takes products, so each number goes into `sum` multiplied by `quantum`. Then that
  // one's units are quanta, and those of `squares` are their squares.
  sum: WideSum,
  squares: WideSum,

  // The squared deviations of any blocks where they came to over 2^1150, as a `:reduced` sum. They
  // aren't in `squares`, and only the standard deviations use them. Once there are any, both
  // variances overflow for good, since more numbers can't lower that sum, and no count is large
  // enough to bring a variance in range.
  huge_squares: Compensated? = none,
}
  claim @count <= max_count
  claim @sum.terms <= max_terms_per_number * @count
  claim @squares.terms <= max_terms_per_number * @count

pub fn RunningSummary.new() -> RunningSummary {
  claim terminates
  claim never allocates
  claim result.count == 0 and result.sum.value() == 0 and result.squares.value() == 0

  RunningSummary { count: 0, sum: WideSum.new(), squares: WideSum.new() }
}

// Adds `frequency` copies of a number. A NaN or an infinity is refused even if that's 0.
pub fn RunningSummary.add(edit self, number: F64, frequency: Frequency = 1) fails Problem {
  spec held = old @count

  claim terminates
  claim never allocates
  claim if number.is_nan() { fails :not_a_number(held) }
  claim if not number.is_nan() and not number.is_finite() { fails :infinite(held) }
  claim if number.is_finite() {
    if held + frequency <= 1_000_000_000_000 { succeeds } else { fails :too_many }
  }

  claim if succeeds { @count == held + frequency } else { identical(self, old self) }

  // Nothing is rounded.
  claim if succeeds {
    @sum.value() == (old @sum).value() + frequency * quanta(number)
      and @squares.value() == (old @squares).value() + frequency * quanta(number) * quanta(number)
      and identical(@huge_squares, old @huge_squares)
  }

  if not number.is_finite() { fail not_finite(number, @count) }
  @check_room(frequency)

  // In a branch of their own, a single number's two products share the work of finding its digits.
  if frequency == 1 {
    @sum.add_product(number, quantum)
    @squares.add_product(number, number)
  } else {
    @sum.add_product(number, quantum, frequency)
    @squares.add_product(number, number, frequency)
  }

  @count += frequency
}

// Adds a list, whole or not at all. A bad number's index counts the numbers that were there before.
pub fn RunningSummary.add_all(edit self, numbers: [F64]) fails Problem {
  spec held = old @count

  claim terminates
  claim never allocates
  claim if not are_finite(numbers) { fails }
  claim if fails Problem(problem) {
    match problem {
      :not_a_number(index) => is_first_bad(numbers, index - held) and numbers[index - held].is_nan()
      :infinite(index) => is_first_bad(numbers, index - held) and not numbers[index - held].is_nan()
      :too_many => are_finite(numbers) and held + numbers.size > 1_000_000_000_000
      :empty | :only_one | :overflow => false
    }
  }

  claim if succeeds { @count == held + numbers.size } else { identical(self, old self) }

  is_ordinary = are_ordinary(numbers)
  if not is_ordinary and lanes.find(numbers, number => not number.is_finite()) is some(index) {
    fail not_finite(numbers[index], @count + index)
  }

  @check_room(numbers.size)

  for block in numbers.chunks(block_size) { @add_block(block, is_ordinary) }
}

// Adds n numbers by the two passes that `summarize` makes. The first finds their sum s, and the
// float c that's nearest to their mean. The second finds R = Σ(x - c)², and then their squares come
// to R + 2cs - nc². Those products go in exactly, so the only errors are those of s and R.
//
// The total and the mean get just the error of s, as a whole list's do. Let D be the sum of the
// squared deviations of all the numbers held, of which a variance may lose 8u:
// - Each square in R is off by at most 3u. No number is nearer to the block's mean than c is, so R
//   is at most twice the block's own squared deviations, and this costs at most 6uD. No square
//   underflows, and those that tiny.stet leaves out cost far less than u²D.
// - If the block's numbers are within a factor of two, s is exact. Otherwise their squared
//   deviations come to at least an eighth of the largest one's square, and the error of s costs at
//   most 12n√n·u²D. That's under a millionth of uD.
// - Rounding the variance costs u more.
fn RunningSummary.add_block(edit self, block: [F64], is_ordinary: Bool) fails Problem {
  require 1 <= block.size <= max_count - @count
  claim succeeds == are_finite(block)
  claim if succeeds { @count == old @count + block.size }

  Passes { sum, center, deviations } = if is_ordinary {
    ordinary_passes(block)
  } else {
    tiny_passes(block)
  }

  // Here and for R, the usual case has a call of its own, since with a constant scale it takes far
  // fewer multiplications.
  if sum.scale is :unscaled {
    @add_sum_and_center(block.size, Sum { scaled: sum.scaled }, center)
  } else {
    @add_sum_and_center(block.size, sum, center)
  }

  if deviations.too_large_for_a_variance() is some(reduced) {
    @add_huge_squares(reduced)
  } else if deviations.sum.scale is :unscaled {
    add_exactly(edit @squares, Sum { scaled: deviations.sum.scaled })
  } else {
    add_exactly(edit @squares, deviations.sum)
  }
}

// A block's s, c and R.
type Passes { sum: Sum, center: F64, deviations: Squares }

inline fn ordinary_passes(block: [F64]) -> Passes fails Problem {
  require block.size >= 1

  sum = full.sum_of(block)
  center = sum.divided_by(block.size).value
  Passes { sum, center, deviations: squares.of_numbers(block, Compensated.of(center)) }
}

// Adds n to the count, s to the sum, and 2cs - nc² to the squares.
inline fn RunningSummary.add_sum_and_center(edit self, count: Size, sum: Sum, center: F64) {
  proved require 1 <= count <= max_count - @count and sum.scale is :unscaled | :shrunk
  claim @count == old @count + count
  claim @squares.terms <= (old @squares).terms + count + 2

  shift = sum.scale.exponent
  @sum.add_product(sum.scaled.value, quantum, shift: shift)
  @sum.add_product(sum.scaled.error, quantum, shift: shift)
  @squares.add_product(center, sum.scaled.value, shift: shift + 1)
  @squares.add_product(center, sum.scaled.error, shift: shift + 1)
  @squares.add_product(-center, center, count)
  @count += count
}

inline fn add_exactly(edit wide_sum: WideSum, sum: Sum) {
  proved require wide_sum.terms + 2 <= wide.max_terms
  claim wide_sum.terms <= (old wide_sum).terms + 2

  wide_sum.add_product(sum.scaled.value, sum.scale.factor)
  wide_sum.add_product(sum.scaled.error, sum.scale.factor)
}

// Adds all the numbers that another running summary holds.
pub fn RunningSummary.join(edit self, other: RunningSummary) fails Problem {
  spec joined_count = old @count + other.count

  claim terminates
  claim never allocates
  claim if joined_count <= 1_000_000_000_000 { succeeds } else { fails :too_many }
  claim if succeeds { @count == joined_count } else { identical(self, old self) }
  claim if succeeds {
    @sum.value() == (old @sum).value() + other.sum.value()
      and @squares.value() == (old @squares).value() + other.squares.value()
      and (@huge_squares is none) == ((old @huge_squares) is none and other.huge_squares is none)
  }

  @check_room(other.count)

  @sum.join(other.sum)
  @squares.join(other.squares)
  @count += other.count
  if other.huge_squares is some(reduced) { @add_huge_squares(reduced) }
}

// Each of these additions is off by at most 3u², and even 10^12 of those are under u / 1000.
fn RunningSummary.add_huge_squares(edit self, reduced: Compensated) {
  @huge_squares = (@huge_squares else Compensated.of(0.0)).plus(reduced)
}

fn RunningSummary.check_room(self, more: Frequency) fails Problem {
  if more > max_count - @count { fail :too_many }
}

pub fn RunningSummary.total(self) -> F64 fails Problem {
  claim terminates
  claim if succeeds { result.is_finite() } else { fails :overflow }

  rounded_quotient(@sum.units(), quanta_in_one())
}

pub fn RunningSummary.mean(self) -> F64 fails Problem {
  claim terminates
  claim if @count == 0 { fails :empty }
  claim if @count > 0 {
    if succeeds { result.is_finite() } else { fails :overflow }
  }

  if @count == 0 { fail :empty }
  rounded_quotient(@sum.units(), quanta_in_one().mul_int(@count))
}

pub fn RunningSummary.population_variance(self) -> F64 fails Problem {
  claim terminates
  claim if @count == 0 { fails :empty }
  claim if @count > 0 {
    if succeeds { is_spread(result) } else { fails :overflow }
  }

  if @count == 0 { fail :empty }
  @variance(@count)
}

pub fn RunningSummary.sample_variance(self) -> F64 fails Problem {
  claim terminates
  claim if @count == 0 { fails :empty }
  claim if @count == 1 { fails :only_one }
  claim if @count > 1 {
    if succeeds { is_spread(result) } else { fails :overflow }
  }

  if @count == 0 { fail :empty }
  if @count == 1 { fail :only_one }
  @variance(@count - 1)
}

pub fn RunningSummary.population_standard_deviation(self) -> F64 fails Problem {
  claim terminates
  claim if @count == 0 { fails :empty }
  claim if @count > 0 {
    if succeeds { is_spread(result) } else { fails :overflow }
  }

  if @count == 0 { fail :empty }
  @standard_deviation(@count)
}

pub fn RunningSummary.sample_standard_deviation(self) -> F64 fails Problem {
  claim terminates
  claim if @count == 0 { fails :empty }
  claim if @count == 1 { fails :only_one }
  claim if @count > 1 {
    if succeeds { is_spread(result) } else { fails :overflow }
  }

  if @count == 0 { fail :empty }
  if @count == 1 { fail :only_one }
  @standard_deviation(@count - 1)
}

fn RunningSummary.variance(self, divisor: Size) -> F64 fails Problem {
  if @huge_squares is not none { fail :overflow }

  (spread, denominator) = @variance_fraction(@squares.units(), divisor)
  as_spread(rounded_quotient(spread, denominator))
}

// A power of four is taken out of the variance before it's rounded, so that only the root has to
// fit in an F64. The root halves that variance's error, to under 4u, and its own rounding adds u.
fn RunningSummary.standard_deviation(self, divisor: Size) -> F64 fails Problem {
  var all_squares = @squares.units()
  if @huge_squares is some(reduced) {
    all_squares = all_squares.add(rescaled.units_of_reduced(reduced))
  }

  (spread, denominator) = @variance_fraction(all_squares, divisor)
  exponent = (spread.magnitude.bit_length() - denominator.magnitude.bit_length()) / 2
  near_one = if exponent >= 0 {
    rounded_quotient(spread, denominator.shl(2 * exponent))
  } else {
    rounded_quotient(spread.shl(-2 * exponent), denominator)
  }

  as_spread(as_spread(near_one).sqrt().ldexp(exponent))
}

// Returns the two halves of (nQ - S²) / (n * divisor).
fn RunningSummary.variance_fraction(self, squares: Integer, divisor: Size) -> (Integer, Integer) {
  sum = @sum.units()
  spread = squares.mul_int(@count).sub(sum.mul(sum))
  (spread, Integer.from_int(@count).mul_int(divisor).shl(wide.fraction_bits))
}

fn quanta_in_one() -> Integer { Integer.from_int(1).shl(quantum_bits) }

// Returns the nearest F64. This is the only time that a total, a mean or a variance is rounded.
fn rounded_quotient(dividend: Integer, divisor: Integer) -> F64 fails Problem {
  unless_overflowed(dividend.divide_to_float(divisor) else F64.infinity())
}
