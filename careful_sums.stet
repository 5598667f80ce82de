// Accurate totals, means, variances and standard deviations of long lists of floats, by compensated
// summation.
//
// An answer is always finite. Where there's no such answer, the call fails with a Problem.
//
// In the error bounds, u is 2^-53 (about 1.1e-16), n is how many numbers there are, and A is the
// sum of their magnitudes.

pub module

part running, tiny

must not panic

import big { Integer }
import ./sums/compensated { Compensated, are_finite }
import ./sums/lanes
import ./sums/moderate
import ./sums/rescaled { Rescaled, zoom, zoom_bits }
import ./sums/shortcut { Answers }
import ./sums/wide { WideSum, quanta }

// Why there's no answer. If several numbers aren't finite, it's about the first of them.
pub type Problem =
  | empty               // Every answer but a total needs some numbers.
  | only_one            // A sample's variance or standard deviation needs at least two.
  | not_a_number(Size)  // The number at this index is a NaN.
  | infinite(Size)      // The number at this index is an infinity.
  | overflow            // The answer is too large for an F64.
  | too_many            // A running summary would hold more than 10^12 numbers.

Problem is Shown {
  fn text(self) -> Text {
    match self {
      :empty => "there are no numbers"
      :only_one => "a sample needs at least two numbers"
      :not_a_number(index) => "the value at index {index} isn't a number"
      :infinite(index) => "the value at index {index} is infinite"
      :overflow => "the answer is too large"
      :too_many => "there are too many numbers"
    }
  }
}

// Says whether the list really has this problem, and none that comes before it. Whether an overflow
// is real is left to the tests.
spec fn has_problem(numbers: [F64], problem: Problem) -> Bool {
  match problem {
    :empty => numbers.size == 0
    :only_one => numbers.size == 1 and are_finite(numbers)
    :not_a_number(index) => is_first_bad(numbers, index) and numbers[index].is_nan()
    :infinite(index) => is_first_bad(numbers, index) and not numbers[index].is_nan()
    :overflow => numbers.size > 0 and are_finite(numbers)
    :too_many => false
  }
}

spec fn is_first_bad(numbers: [F64], index: Int) -> Bool {
  0 <= index < numbers.size
    and not numbers[index].is_finite()
    and every before in 0..index { numbers[before].is_finite() }
}

// The prover can follow the rounding of a sum of these numbers. Larger ones are left to the tests.
spec fn are_moderate(numbers: [F64]) -> Bool {
  numbers.size <= 1_000_000_000_000 and every number in numbers { number.abs() <= 1e25 }
}

// A variance or a standard deviation is finite, and is never negative or negative zero.
spec fn is_spread(answer: F64) -> Bool {
  answer.is_finite() and (answer > 0.0 or identical(answer, 0.0))
}

// Returns the sum of the numbers, or 0 if there are none. If the true sum is S, the result is
// within u|S| + 4nu²A of it, even if a running total overflows on the way.
pub fn total(numbers: [F64]) -> F64 fails Problem {
  claim terminates
  claim never allocates
  claim if fails Problem(problem) { has_problem(numbers, problem) }
  claim if not are_finite(numbers) { fails }
  claim if succeeds { result.is_finite() }
  claim if numbers.is_empty() { succeeds and result == 0.0 }
  claim if are_moderate(numbers) { succeeds }

  unless_overflowed(shortcut.total(numbers) else sum_of_numbers(numbers).rounded())
}

// Returns the mean of the numbers, even if their total is too large for an F64. If the true mean is
// M, the result is within u|M| + 8u²A + 2^-1074 of it.
pub fn mean(numbers: [F64]) -> F64 fails Problem {
  claim terminates
  claim never allocates
  claim if fails Problem(problem) { has_problem(numbers, problem) }
  claim if numbers.is_empty() { fails :empty }
  claim succeeds == (numbers.size > 0 and are_finite(numbers))
  claim if succeeds and are_moderate(numbers) { result.is_finite() }
  tested claim if succeeds { result.is_finite() }

  shortcut.mean(numbers) else sum_of_numbers(numbers).mean(numbers.size)
}

// Returns the sum of the squared deviations from the mean, divided by n. If the true variance is V,
// the result is within 8uV + 2^-1073 of it.
pub fn population_variance(numbers: [F64]) -> F64 fails Problem {
  claim terminates
  claim never allocates
  claim if fails Problem(problem) { has_problem(numbers, problem) }
  claim if not are_finite(numbers) { fails }
  claim if succeeds { is_spread(result) }
  claim if numbers.is_empty() { fails :empty }

  summarize(numbers).population_variance()
}

// Like `population_variance`, but divides by n - 1, so it needs at least two numbers.
pub fn sample_variance(numbers: [F64]) -> F64 fails Problem {
  claim terminates
  claim never allocates
  claim if fails Problem(problem) { has_problem(numbers, problem) }
  claim if not are_finite(numbers) { fails }
  claim if succeeds { is_spread(result) }
  claim if numbers.is_empty() { fails :empty }
  claim if numbers.size == 1 and are_finite(numbers) { fails :only_one }

  summarize(numbers).sample_variance()
}

// Returns the square root of the population variance, even if that variance is too large or too
// small for an F64. If the true root is σ, the result is within 5uσ + 2^-1073 of it.
pub fn population_standard_deviation(numbers: [F64]) -> F64 fails Problem {
  claim terminates
  claim never allocates
  claim if fails Problem(problem) { has_problem(numbers, problem) }
  claim if not are_finite(numbers) { fails }
  claim if succeeds { is_spread(result) }
  claim if numbers.is_empty() { fails :empty }

  summarize(numbers).population_standard_deviation()
}

// Like `population_standard_deviation`, but of the sample variance.
pub fn sample_standard_deviation(numbers: [F64]) -> F64 fails Problem {
  claim terminates
  claim never allocates
  claim if fails Problem(problem) { has_problem(numbers, problem) }
  claim if not are_finite(numbers) { fails }
  claim if succeeds { is_spread(result) }
  claim if numbers.is_empty() { fails :empty }
  claim if numbers.size == 1 and are_finite(numbers) { fails :only_one }

  summarize(numbers).sample_standard_deviation()
}

// All the answers for one list. Each method returns or fails just as the function of that name
// does, so a variance that overflows doesn't cost you the total or the mean.
pub type Summary { pub readonly count: Size, answers: Answers }
  claim if @count == 0 { @answers.total == 0.0 }

// Does the work for all the answers, in two passes. It only fails for a NaN or an infinity.
pub fn summarize(numbers: [F64]) -> Summary fails Problem {
  claim terminates
  claim never allocates
  claim if fails Problem(problem) { has_problem(numbers, problem) }
  claim succeeds == are_finite(numbers)
  claim if succeeds { result.count == numbers.size }
  claim if are_moderate(numbers) { succeeds and result.answers.has_finite_total_and_mean() }

  answers = shortcut.answers(numbers) else answers_in_full(numbers)
  Summary { count: numbers.size, answers }
}

pub fn Summary.total(self) -> F64 fails Problem {
  claim terminates
  claim never allocates
  claim if @count == 0 { succeeds and result == 0.0 }
  claim if @answers.total.is_finite() { succeeds } else { fails :overflow }
  claim if succeeds { result.is_finite() and identical(result, @answers.total) }

  unless_overflowed(@answers.total)
}

pub fn Summary.mean(self) -> F64 fails Problem {
  claim terminates
  claim never allocates
  claim if @count == 0 { fails :empty } else { succeeds and identical(result, @answers.mean) }

  if @count == 0 { fail :empty }
  @answers.mean
}

pub fn Summary.population_variance(self) -> F64 fails Problem {
  spec variance = @answers.population_variance

  claim terminates
  claim never allocates
  claim if @count == 0 { fails :empty }
  claim if @count > 0 {
    if variance.is_finite() { succeeds } else { fails :overflow }
  }

  claim if succeeds { is_spread(result) }
  claim if succeeds and variance >= 0.0 { result == variance }

  if @count == 0 { fail :empty }
  as_spread(@answers.population_variance)
}

pub fn Summary.sample_variance(self) -> F64 fails Problem {
  spec variance = @answers.sample_variance

  claim terminates
  claim never allocates
  claim if @count == 0 { fails :empty }
  claim if @count == 1 { fails :only_one }
  claim if @count > 1 {
    if variance.is_finite() { succeeds } else { fails :overflow }
  }

  claim if succeeds { is_spread(result) }
  claim if succeeds and variance >= 0.0 { result == variance }

  if @count == 0 { fail :empty }
  if @count == 1 { fail :only_one }
  as_spread(@answers.sample_variance)
}

pub fn Summary.population_standard_deviation(self) -> F64 fails Problem {
  spec variance = @answers.population_variance

  claim terminates
  claim never allocates
  claim if @count == 0 { fails :empty }
  claim if @count > 0 {
    if succeeds { is_spread(result) } else { fails :overflow }
  }

  claim if @count > 0 and @answers.rescaled is none and is_spread(variance) {
    succeeds and result == variance.sqrt()
  }

  if @count == 0 { fail :empty }
  @standard_deviation(@answers.population_variance, @count)
}

pub fn Summary.sample_standard_deviation(self) -> F64 fails Problem {
  spec variance = @answers.sample_variance

  claim terminates
  claim never allocates
  claim if @count == 0 { fails :empty }
  claim if @count == 1 { fails :only_one }
  claim if @count > 1 {
    if succeeds { is_spread(result) } else { fails :overflow }
  }

  claim if @count > 1 and @answers.rescaled is none and is_spread(variance) {
    succeeds and result == variance.sqrt()
  }

  if @count == 0 { fail :empty }
  if @count == 1 { fail :only_one }
  @standard_deviation(@answers.sample_variance, @count - 1)
}

// A root halves the variance's relative error, to under 4u, and its own rounding adds u. A center
// may also be off by 2^-1075 through underflow, which moves the root by at most √2 times that.
fn Summary.standard_deviation(self, variance: F64, divisor: Size) -> F64 fails Problem {
  as_spread(@answers.rescaled?.root(divisor) else variance.sqrt())
}

// A shorter list takes about as long as waking the other cores does.
const min_parallel_size = 300_000

// Returns just what `total` does, but shares a long list among the processor's cores. It's a call
// of its own because starting threads allocates memory, which `total` promises never to do.
pub fn parallel_total(numbers: [F64]) -> F64 fails Problem {
  claim terminates
  claim if fails Problem(problem) { has_problem(numbers, problem) }
  claim if not are_finite(numbers) { fails }
  claim if succeeds { result.is_finite() }
  claim if numbers.is_empty() { succeeds and result == 0.0 }
  claim if are_moderate(numbers) { succeeds }

  // README.md gives this size, and the tests of the parallel route count on it.
  claim if numbers.size >= 300_000 { shortcut.parallel_total called }
  claim if shortcut.parallel_total returned some(_) { lanes.sum_of never called }

  if numbers.size < min_parallel_size { return total(numbers) }
  unless_overflowed(shortcut.parallel_total(numbers) else sum_of_numbers(numbers).rounded())
}

// Returns just what `summarize` does, on several cores, as `parallel_total` does for `total`.
pub fn parallel_summarize(numbers: [F64]) -> Summary fails Problem {
  claim terminates
  claim if fails Problem(problem) { has_problem(numbers, problem) }
  claim succeeds == are_finite(numbers)
  claim if succeeds { result.count == numbers.size }
  claim if are_moderate(numbers) { succeeds and result.answers.has_finite_total_and_mean() }
  claim if numbers.size >= 300_000 { shortcut.parallel_answers called }
  claim if shortcut.parallel_answers returned some(_) { lanes.sum_of never called }

  if numbers.size < min_parallel_size { return summarize(numbers) }
  answers = shortcut.parallel_answers(numbers) else answers_in_full(numbers)
  Summary { count: numbers.size, answers }
}

// The full calculation, which defines the answers. The shortcut has to agree with it.
fn answers_in_full(numbers: [F64]) -> Answers fails Problem {
  claim if are_moderate(numbers) { succeeds and result.has_finite_total_and_mean() }
  tested claim if succeeds { result.mean.is_finite() }
  tested claim if succeeds { not result.has_negative_variance() }

  sum = sum_of_numbers(numbers)
  if numbers.is_empty() { return Answers {} }

  center = sum.divided_by(numbers.size)
  Squares { sum: squares, rescaled } = squared_deviations(numbers, center, number => number)
  Answers {
    total: sum.rounded(),
    mean: center.value,
    population_variance: squares.divided_by(numbers.size).value,
    sample_variance: if numbers.size > 1 {
      squares.divided_by(numbers.size - 1).value
    } else {
      0.0
    },
    rescaled,
  }
}

// A sum that overflows is done again with its terms scaled down by this. Scaling by a power of two
// only rounds the very smallest numbers, by far less than the error bound of a sum that's so large.
const shrink = 1.0.ldexp(-shrink_bits)
const shrink_bits = 64

// The scaled sum has to fit however long the list is, with room to spare for `two_sum`'s steps.
// Otherwise a mean could be a NaN, on a list that's too long for any test.
claim 0.0 < F64(Size.largest()) * shrink <= 0.25

// Stands for `scaled * scale`, which may be too large for an F64.
type Sum { scaled: Compensated, scale: F64 = 1.0 }

spec fn Sum.is_moderate(self) -> Bool { moderate.is_sum(@scaled) and @scale == 1.0 }

fn Sum.rounded(self) -> F64 { @scaled.value * @scale }

// A mean lies among its numbers, so it can't overflow. Before it's rounded, it's off by an nth of
// the sum's 4nu²A, and by at most 4u²A more from the division.
fn Sum.mean(self, count: Size) -> F64 fails Problem {
  if count == 0 { fail :empty }
  @divided_by(count).value
}

// The division comes before the scaling, so that it only overflows if the quotient is too large.
fn Sum.divided_by(self, count: Size) -> Compensated {
  require count > 0
  claim if @is_moderate() and count <= moderate.max_count { result.value.is_finite() }

  @scaled.divided_by(F64(count)).scaled_by(@scale)
}

fn unless_overflowed(answer: F64) -> F64 fails Problem {
  if not answer.is_finite() { fail :overflow }
  answer
}

// No whole list should give a negative variance, and each calculation has a tested claim that it
// doesn't. The prover can't follow their corrections, so this floor is what makes it certain. It
// can only move an answer toward the true one.
fn as_spread(answer: F64) -> F64 fails Problem {
  if unless_overflowed(answer) > 0.0 { answer } else { 0.0 }
}

fn sum_of_numbers(numbers: [F64]) -> Sum fails Problem {
  claim succeeds == are_finite(numbers)
  claim if are_moderate(numbers) { succeeds and result.is_moderate() }

  // An infinity or a NaN spoils any sum that it gets into, so the usual case needs no other check.
  sum = lanes.sum_of(numbers, number => number)
  if sum.is_finite() { return Sum { scaled: sum } }

  if numbers.find_where(number => not number.is_finite()) is some(index) {
    fail not_finite(numbers[index], index)
  }

  Sum { scaled: lanes.sum_of(numbers, number => number * shrink), scale: 1.0 / shrink }
}

fn not_finite(number: F64, index: Size) -> Problem {
  if number.is_nan() { :not_a_number(index) } else { :infinite(index) }
}

// The variances come from `sum`. So do the standard deviations, unless underflow or overflow has
// spoiled it, and then there's a `rescaled` sum for them.
type Squares { sum: Sum, rescaled: Rescaled? = none }

// A square that underflows loses at most 2^-1075, which is only u/16 of this.
const min_mean_square = 1.0.ldexp(-1018)

// If a magnified sum is below this, the true one is below 2^-1076, and each square rounds to 0.
const vanishing = 1.0.ldexp(2 * zoom_bits - 1076)

// If a reduced sum is above this, the true one overflows even when it's scaled by `shrink`.
const boundless = 1.0.ldexp(1025 + 2 * shrink_bits - 2 * zoom_bits)

// Sums the squared deviations of `term` of each number. The shortcut's `tally_squares` has to round
// each square just as this does.
//
// Nothing is subtracted from these squares, which is why a variance is never negative. Each is off
// by at most 5u: 2u in its deviation, which counts twice, and u in the product. Rounding the
// variance makes that 6u, which leaves 2u of its bound for the errors of order u². One of those is
// the center's own error, which only adds its square. If the numbers are close together, their sum
// is exact and that error is tiny, and if they aren't, their variance dwarfs it.
//
// The sum is at least its first square, so that square says which scale to try first. A pass whose
// result is then certain is skipped, so that the rescaled sum seldom costs a pass of its own. The
// search for that square costs none either, since the sums start about where it ended.
fn squared_deviations(numbers: [F64], center: Compensated, term: pure fn(F64) -> F64) -> Squares {
  zero = Sum { scaled: Compensated.of(0.0) }
  (first, rest) = first_deviation(numbers, center, term) else return Squares { sum: zero }

  min_sum = F64(numbers.size) * min_mean_square
  var rescaled: Rescaled? = none
  if square(first) < min_sum {
    magnified = magnified_squares(rest, center, term)
    if magnified.value < min_sum * zoom * zoom { rescaled = :magnified(magnified) }
    if magnified.value < vanishing { return Squares { sum: zero, rescaled } }
  }

  if square(first).is_finite() {
    sum = lanes.sum_of(rest, number => square(deviation(term(number), center)))
    if sum.is_finite() { return Squares { sum: Sum { scaled: sum }, rescaled } }
  }

  // If this overflows too, the sum is over 2^1150, and no count could bring the variance in range.
  reduced = reduced_squares(numbers, center, term)
  scaled = if reduced.value > boundless {
    Compensated.of(F64.infinity())
  } else {
    lanes.sum_of(rest, number => square(deviation(term(number), center) * shrink))
  }

  Squares { sum: Sum { scaled, scale: 1.0 / square(shrink) }, rescaled: :reduced(reduced) }
}

// Returns the first deviation that isn't 0, and the part of the list that the sums still need. It's
// nearly always the very first, which saves a call.
inline fn first_deviation(
  numbers: [F64],
  center: Compensated,
  term: pure fn(F64) -> F64,
) -> (F64, [F64])? {
  first = deviation(term(try numbers.first()), center)
  if first != 0.0 { return (first, numbers) }

  index = try lanes.find(numbers, number => deviation(term(number), center) != 0.0)
  (deviation(term(numbers[index]), center), lanes.after_zeros(numbers, index))
}

// Multiplying a subnormal number is many times slower, so it's raised to a normal one, and what was
// added is taken off afterward. All of that is exact.
fn magnified_squares(
  numbers: [F64],
  center: Compensated,
  term: pure fn(F64) -> F64,
) -> Compensated {
  lanes.sum_of(numbers, number => {
    distance = deviation(term(number), center).abs()
    lift = if distance < F64.smallest_normal() { F64.smallest_normal() } else { 0.0 }
    square((distance + lift) * zoom - lift * zoom)
  })
}

// The numbers are reduced before they're subtracted, since even a deviation can overflow. The root
// of the true sum is over 2^511, so a number below 2^200 can count as 0, which avoids subnormals.
fn reduced_squares(numbers: [F64], center: Compensated, term: pure fn(F64) -> F64) -> Compensated {
  reduced_center = center.scaled_by(1.0 / zoom)
  lanes.sum_of(numbers, number => {
    whole = term(number)
    kept = if whole.abs() < 1.0.ldexp(200) { 0.0 } else { whole }
    square(deviation(kept * (1.0 / zoom), reduced_center))
  })
}

// The center's correction matters when the numbers are close together. The mean of two neighboring
// floats is halfway between them, and measuring from either one would double their variance.
inline fn deviation(number: F64, center: Compensated) -> F64 {
  (number - center.value) - center.error
}

inline fn square(x: F64) -> F64 { x * x }
