// Lemmas that show that a sum of numbers of moderate size stays far from overflow.
//
// The limits are the prover's and not the package's, since it can't follow the rounding of much
// larger values.

import ./compensated { Compensated, two_sum }

pub const max_count = 1_000_000_000_000
const max_steps = 20 * max_count

pub spec fn is_moderate(number: F64) -> Bool { number.abs() <= 1e25 }

// Says whether this is small enough to be a sum of moderate numbers, however many there were.
pub spec fn is_sum(sum: Compensated) -> Bool { sum.value.abs() <= 1e40 and sum.error.abs() <= 1e40 }

// Says whether a value and its error are no larger than this many steps could make them. A step
// adds a moderate number or joins two sums, and is allowed 1e26, which pays for its rounding too.
pub spec fn fits(value: F64, error: F64, steps: Int) -> Bool {
  0 <= steps <= max_steps
    and value.abs() <= 1e40
    and error.abs() <= 1e40
    and value.abs() + error.abs() <= F64(steps) * 1e26
}

pub spec fn sum_fits(sum: Compensated, steps: Int) -> Bool { fits(sum.value, sum.error, steps) }

// The first `ahead` lanes have taken one step more than the others.
pub spec fn lanes_fit(values: [F64], errors: [F64], steps: Int, ahead: Int) -> Bool {
  values.size == errors.size and every lane in 0..values.size {
    fits(values[lane], errors[lane], if lane < ahead { steps + 1 } else { steps })
  }
}

pub proof fn lanes_fit_more(values: [F64], errors: [F64], steps: Int, more: Int) {
  claim if lanes_fit(values, errors, steps, 0) and steps <= more <= max_steps {
    lanes_fit(values, errors, more, 0)
  }
}

proof fn two_sum_is_close(a: F64, b: F64) {
  require a.abs() <= 1e40, b.abs() <= 1e40

  claim two_sum(a, b).error.abs() <= 2e25
  claim two_sum(a, b).value.abs() <= a.abs() + b.abs() + 1e25
}

pub proof fn after_adding(value: F64, error: F64, steps: Int, term: F64) {
  spec applies = fits(value, error, steps) and is_moderate(term) and steps < max_steps
  spec sum = two_sum(value, term)

  claim if applies { fits(sum.value, error + sum.error, steps + 1) }

  if applies { two_sum_is_close(value, term) }
}

pub proof fn after_folding(value: F64, error: F64, steps: Int) {
  spec applies = fits(value, error, steps) and steps < max_steps

  claim if applies { sum_fits(two_sum(value, error), steps + 1) }

  if applies { two_sum_is_close(value, error) }
}

pub proof fn after_joining(a: Compensated, a_steps: Int, b: Compensated, b_steps: Int) {
  spec applies = sum_fits(a, a_steps) and sum_fits(b, b_steps) and a_steps + b_steps < max_steps

  claim if applies { sum_fits(a.plus(b), a_steps + b_steps + 1) }

  if applies {
    two_sum_is_close(a.value, b.value)
    spec values = two_sum(a.value, b.value)
    spec errors = values.error + (a.error + b.error)
    prove errors.abs() <= a.error.abs() + b.error.abs() + 3e25
    prove errors.abs() <= 1e40 and values.value.abs() <= 1e40
    two_sum_is_close(values.value, errors)
  }
}

pub proof fn after_adding_last(sum: Compensated, steps: Int, term: F64) {
  spec applies = sum_fits(sum, steps) and is_moderate(term) and steps + 1 < max_steps

  claim if applies { sum_fits(sum.plus(Compensated.of(term)), steps + 2) }

  if applies { after_joining(sum, steps, Compensated.of(term), 1) }
}
