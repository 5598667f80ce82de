// Accurate totals, means, variances and standard deviations of long lists of floats, by compensated
// summation.
//
// An answer is always finite. Where there's no such answer, the call fails with a Problem.
//
// In the error bounds, u is 2^-53 (about 1.1e-16), n is how many numbers there are, and A is the
// sum of their magnitudes.

pub module

part running, tiny

must not panic

import big { Integer }
import ./sums/compensated { Compensated, are_finite }
import ./sums/digits { quanta }
import ./sums/full { Answers, are_moderate, not_finite }
import ./sums/lanes
import ./sums/rescaled
import ./sums/scaling { Sum, magnified, quantum, quantum_bits, zoom, zoom_bits }
import ./sums/shortcut
import ./sums/squares { Squares }
import ./sums/wide { WideSum }

// Why there's no answer. If several numbers aren't finite, it's about the first of them.
pub type Problem =
  | empty               // Every answer but a total needs some numbers.
  | only_one            // A sample's variance or standard deviation needs at least two.
  | not_a_number(Size)  // The number at this index is a NaN.
  | infinite(Size)      // The number at this index is an infinity.
  | overflow            // The answer is too large for an F64.
  | too_many            // A running summary would hold more than 10^12 numbers.

Problem is Shown {
  fn text(self) -> Text {
    match self {
      :empty => "there are no numbers"
      :only_one => "a sample needs at least two numbers"
      :not_a_number(index) => "the value at index {index} isn't a number"
      :infinite(index) => "the value at index {index} is infinite"
      :overflow => "the answer is too large"
      :too_many => "there are too many numbers"
    }
  }
}

// Says whether the list really has this problem, and none that comes before it. Whether an overflow
// is real is left to the tests.
spec fn has_problem(numbers: [F64], problem: Problem) -> Bool {
  match problem {
    :empty => numbers.size == 0
    :only_one => numbers.size == 1 and are_finite(numbers)
    :not_a_number(index) => is_first_bad(numbers, index) and numbers[index].is_nan()
    :infinite(index) => is_first_bad(numbers, index) and not numbers[index].is_nan()
    :overflow => numbers.size > 0 and are_finite(numbers)
    :too_many => false
  }
}

spec fn is_first_bad(numbers: [F64], index: Int) -> Bool {
  0 <= index < numbers.size
    and not numbers[index].is_finite()
    and every before in 0..index { numbers[before].is_finite() }
}

// A variance or a standard deviation is finite, and is never negative or negative zero.
spec fn is_spread(answer: F64) -> Bool {
  answer.is_finite() and (answer > 0.0 or identical(answer, 0.0))
}

// Returns the sum of the numbers, or 0 if there are none. If the true sum is S, the result is
// within u|S| + 4nu²A of it, even if a running total overflows on the way.
pub fn total(numbers: [F64]) -> F64 fails Problem {
  claim terminates
  claim never allocates
  claim if fails Problem(problem) { has_problem(numbers, problem) }
  claim if not are_finite(numbers) { fails }
  claim if succeeds { result.is_finite() }
  claim if numbers.is_empty() { succeeds and result == 0.0 }
  claim if are_moderate(numbers) { succeeds }

  unless_overflowed(shortcut.total(numbers) else full.total(numbers))
}

// Returns the mean of the numbers, even if their total is too large for an F64. If the true mean is
// M, the result is within u|M| + 8u²A + 2^-1074 of it.
pub fn mean(numbers: [F64]) -> F64 fails Problem {
  claim terminates
  claim never allocates
  claim if fails Problem(problem) { has_problem(numbers, problem) }
  claim if numbers.is_empty() { fails :empty }
  claim succeeds == (numbers.size > 0 and are_finite(numbers))
  claim if succeeds and are_moderate(numbers) { result.is_finite() }
  tested claim if succeeds { result.is_finite() }

  shortcut.mean(numbers) else full.mean(numbers)
}

// Returns the sum of the squared deviations from the mean, divided by n. If the true variance is V,
// the result is within 8uV + 2^-1073 of it.
pub fn population_variance(numbers: [F64]) -> F64 fails Problem {
  claim terminates
  claim never allocates
  claim if fails Problem(problem) { has_problem(numbers, problem) }
  claim if not are_finite(numbers) { fails }
  claim if succeeds { is_spread(result) }
  claim if numbers.is_empty() { fails :empty }

  summarize(numbers).population_variance()
}

// Like `population_variance`, but divides by n - 1, so it needs at least two numbers.
pub fn sample_variance(numbers: [F64]) -> F64 fails Problem {
  claim terminates
  claim never allocates
  claim if fails Problem(problem) { has_problem(numbers, problem) }
  claim if not are_finite(numbers) { fails }
  claim if succeeds { is_spread(result) }
  claim if numbers.is_empty() { fails :empty }
  claim if numbers.size == 1 and are_finite(numbers) { fails :only_one }

  summarize(numbers).sample_variance()
}

// Returns the square root of the population variance, even if that variance is too large or too
// small for an F64. If the true root is σ, the result is within 5uσ + 2^-1073 of it.
pub fn population_standard_deviation(numbers: [F64]) -> F64 fails Problem {
  claim terminates
  claim never allocates
  claim if fails Problem(problem) { has_problem(numbers, problem) }
  claim if not are_finite(numbers) { fails }
  claim if succeeds { is_spread(result) }
  claim if numbers.is_empty() { fails :empty }

  summarize(numbers).population_standard_deviation()
}

// Like `population_standard_deviation`, but of the sample variance.
pub fn sample_standard_deviation(numbers: [F64]) -> F64 fails Problem {
  claim terminates
  claim never allocates
  claim if fails Problem(problem) { has_problem(numbers, problem) }
  claim if not are_finite(numbers) { fails }
  claim if succeeds { is_spread(result) }
  claim if numbers.is_empty() { fails :empty }
  claim if numbers.size == 1 and are_finite(numbers) { fails :only_one }

  summarize(numbers).sample_standard_deviation()
}

// All the answers for one list. Each method returns or fails just as the function of that name
// does, so a variance that overflows doesn't cost you the total or the mean.
pub type Summary { pub readonly count: Size, answers: Answers }
  claim if @count == 0 { @answers.total == 0.0 }

// Does the work for all the answers, in two passes. It only fails for a NaN or an infinity.
pub fn summarize(numbers: [F64]) -> Summary fails Problem {
  claim terminates
  claim never allocates
  claim if fails Problem(problem) { has_problem(numbers, problem) }
  claim succeeds == are_finite(numbers)
  claim if succeeds { result.count == numbers.size }
  claim if are_moderate(numbers) { succeeds and result.answers.has_finite_total_and_mean() }

  answers = shortcut.answers(numbers) else full.answers(numbers)
  Summary { count: numbers.size, answers }
}

pub fn Summary.total(self) -> F64 fails Problem {
  claim terminates
  claim never allocates
  claim if @count == 0 { succeeds and result == 0.0 }
  claim if @answers.total.is_finite() { succeeds } else { fails :overflow }
  claim if succeeds { result.is_finite() and identical(result, @answers.total) }

  unless_overflowed(@answers.total)
}

pub fn Summary.mean(self) -> F64 fails Problem {
  claim terminates
  claim never allocates
  claim if @count == 0 { fails :empty } else { succeeds and identical(result, @answers.mean) }

  if @count == 0 { fail :empty }
  @answers.mean
}

pub fn Summary.population_variance(self) -> F64 fails Problem {
  spec variance = @answers.population_variance

  claim terminates
  claim never allocates
  claim if @count == 0 { fails :empty }
  claim if @count > 0 {
    if variance.is_finite() { succeeds } else { fails :overflow }
  }

  claim if succeeds { is_spread(result) }
  claim if succeeds and variance >= 0.0 { result == variance }

  if @count == 0 { fail :empty }
  as_spread(@answers.population_variance)
}

pub fn Summary.sample_variance(self) -> F64 fails Problem {
  spec variance = @answers.sample_variance

  claim terminates
  claim never allocates
  claim if @count == 0 { fails :empty }
  claim if @count == 1 { fails :only_one }
  claim if @count > 1 {
    if variance.is_finite() { succeeds } else { fails :overflow }
  }

  claim if succeeds { is_spread(result) }
  claim if succeeds and variance >= 0.0 { result == variance }

  if @count == 0 { fail :empty }
  if @count == 1 { fail :only_one }
  as_spread(@answers.sample_variance)
}

pub fn Summary.population_standard_deviation(self) -> F64 fails Problem {
  spec variance = @answers.population_variance

  claim terminates
  claim never allocates
  claim if @count == 0 { fails :empty }
  claim if @count > 0 {
    if succeeds { is_spread(result) } else { fails :overflow }
  }

  claim if @count > 0 and @answers.rescaled is none and is_spread(variance) {
    succeeds and result == variance.sqrt()
  }

  if @count == 0 { fail :empty }
  @standard_deviation(@answers.population_variance, @count)
}

pub fn Summary.sample_standard_deviation(self) -> F64 fails Problem {
  spec variance = @answers.sample_variance

  claim terminates
  claim never allocates
  claim if @count == 0 { fails :empty }
  claim if @count == 1 { fails :only_one }
  claim if @count > 1 {
    if succeeds { is_spread(result) } else { fails :overflow }
  }

  claim if @count > 1 and @answers.rescaled is none and is_spread(variance) {
    succeeds and result == variance.sqrt()
  }

  if @count == 0 { fail :empty }
  if @count == 1 { fail :only_one }
  @standard_deviation(@answers.sample_variance, @count - 1)
}

// A root halves the variance's relative error, to under 4u, and its own rounding adds u. A center
// may also be off by 2^-1075 through underflow, which moves the root by at most √2 times that.
fn Summary.standard_deviation(self, variance: F64, divisor: Size) -> F64 fails Problem {
  as_spread(@answers.rescaled?.root(divisor) else variance.sqrt())
}

// A shorter list takes about as long as waking the other cores does.
const min_parallel_size = 300_000

// Returns just what `total` does, but shares a long list among the processor's cores. It's a call
// of its own because starting threads allocates memory, which `total` promises never to do.
pub fn parallel_total(numbers: [F64]) -> F64 fails Problem {
  claim terminates
  claim if fails Problem(problem) { has_problem(numbers, problem) }
  claim if not are_finite(numbers) { fails }
  claim if succeeds { result.is_finite() }
  claim if numbers.is_empty() { succeeds and result == 0.0 }
  claim if are_moderate(numbers) { succeeds }

  // README.md gives this size, and the tests of the parallel route count on it.
  claim if numbers.size >= 300_000 { shortcut.parallel_total called }
  claim if shortcut.parallel_total returned some(_) { lanes.sum_of never called }

  if numbers.size < min_parallel_size { return total(numbers) }
  unless_overflowed(shortcut.parallel_total(numbers) else full.total(numbers))
}

// Returns just what `summarize` does, on several cores, as `parallel_total` does for `total`.
pub fn parallel_summarize(numbers: [F64]) -> Summary fails Problem {
  claim terminates
  claim if fails Problem(problem) { has_problem(numbers, problem) }
  claim succeeds == are_finite(numbers)
  claim if succeeds { result.count == numbers.size }
  claim if are_moderate(numbers) { succeeds and result.answers.has_finite_total_and_mean() }
  claim if numbers.size >= 300_000 { shortcut.parallel_answers called }
  claim if shortcut.parallel_answers returned some(_) { lanes.sum_of never called }

  if numbers.size < min_parallel_size { return summarize(numbers) }
  answers = shortcut.parallel_answers(numbers) else full.answers(numbers)
  Summary { count: numbers.size, answers }
}

fn unless_overflowed(answer: F64) -> F64 fails Problem {
  if not answer.is_finite() { fail :overflow }
  answer
}

// No whole list should give a negative variance, and each calculation has a tested claim that it
// doesn't. The prover can't follow their corrections, so this floor is what makes it certain. It
// can only move an answer toward the true one.
fn as_spread(answer: F64) -> F64 fails Problem {
  if unless_overflowed(answer) > 0.0 { answer } else { 0.0 }
}
