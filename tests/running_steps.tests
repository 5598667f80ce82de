// Takes generated steps in a running summary, and in a model that keeps exact fractions.

import careful_sums { Problem, RunningSummary }
import random
import ./asking { problem_of }
import ./filled { as_a_list }
import ./running_checks { is_right }
import ./samples { Shape }
import ./truth { Truth }

const most = 1_000_000_000_000

type Frequency = Int where 0 <= it <= most + 1
type Step = add(F64, Frequency) | add_all(List<F64>) | join_other | join_copy | switch_to_other
type Steps = List<Step> where it.size <= 24

type Tracked { summary: RunningSummary, truth: Truth }

fn Tracked.new() -> Tracked {
  Tracked { summary: RunningSummary.new(), truth: Truth.of([]) }
}

// README.md's rule for a step that offers these numbers, and would raise the count by `more`.
fn refusal(count: Int, offered: [F64], more: Int) -> Problem? {
  for place, number in offered {
    if number.is_nan() { return :not_a_number(count + place) }
    if not number.is_finite() { return :infinite(count + place) }
  }

  if count + more > most { :too_many } else { none }
}

fn Tracked.add(edit self, number: F64, frequency: Int) {
  if refusal(@truth.count, [number], frequency) is some(expected) {
    expect problem_of(() => @summary.add(number, frequency)) == expected
  } else {
    @summary.add(number, frequency)
    @truth = @truth.plus(Truth.of([number]).repeated(frequency))
  }
}

fn Tracked.add_all(edit self, numbers: [F64]) {
  if refusal(@truth.count, numbers, numbers.size) is some(expected) {
    expect problem_of(() => @summary.add_all(numbers)) == expected
  } else {
    @summary.add_all(numbers)
    @truth = @truth.plus(Truth.of(numbers))
  }
}

fn Tracked.join(edit self, other: Tracked) {
  if refusal(@truth.count, [], other.truth.count) is some(expected) {
    expect problem_of(() => @summary.join(other.summary)) == expected
  } else {
    @summary.join(other.summary)
    @truth = @truth.plus(other.truth)
  }
}

test "any steps give accurate answers, or are refused for the right reason" (steps: Steps) {
  var current = Tracked.new(), other = Tracked.new()
  for step in steps {
    match step {
      :add(number, frequency) => current.add(number, frequency)
      :add_all(numbers) => current.add_all(numbers)
      :join_other => current.join(other)
      :join_copy => current.join(current)
      :switch_to_other => swap(edit current, edit other)
    }

    expect is_right(current.summary, current.truth)
  }
}

test "hard numbers get accurate answers, however they're split up, ordered and joined" (
  shape: Shape,
  seed: Int,
  count: u8,
  is_sorted: Bool,
) {
  var numbers = samples.make(shape, Int(count) * 2, seed), rng = random.new(seed)
  if is_sorted { numbers.sort() }

  var parts = List.filled(4, RunningSummary.new()), at = 0
  while at < numbers.size {
    piece = numbers[at..].first_items(1 << rng.below(8))
    edit part = parts[rng.below(4)]
    if piece is [number] { part.add(number) } else { part.add_all(piece) }
    at += piece.size
  }

  var whole = RunningSummary.new()
  for part in parts { whole.join(part) }
  expect is_right(whole, Truth.of(numbers))
}

test "readings near 1.7e9 keep their variance when they come in a hundred pieces" {
  readings = List.filled_by(1_000, i => 1.7e9 + F64(i * 7_919 % 1_009) / 1_000.0)
  sorted = readings.sorted().flat_map(reading => List.filled(100, reading))
  var whole = RunningSummary.new()
  for piece in sorted.chunks(1_000) { whole.join(as_a_list(piece)) }
  expect is_right(whole, Truth.of(readings).repeated(100))
}
