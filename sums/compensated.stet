// A float that carries its own rounding error, which doubles its precision.
//
// In the comments on error, u is 2^-53, the largest relative error of one rounding.

// Stands for the exact number `value + error`. The value is the F64 nearest to that number, so the
// error is at most u times as large.
pub type Compensated { pub readonly value: F64, pub readonly error: F64 }

pub fn Compensated.of(x: F64) -> Compensated { Compensated { value: x, error: 0.0 } }

// Next to the largest F64, `two_sum` can overflow in just its error, so this looks at both parts.
pub fn Compensated.is_finite(self) -> Bool { @value.is_finite() and @error.is_finite() }

pub spec fn are_finite(numbers: [F64]) -> Bool {
  every number in numbers { number.is_finite() }
}

// Returns a + b exactly, unless it overflows. This is Knuth's TwoSum. Unlike Kahan's step, it works
// whichever number is larger, and unlike Neumaier's, it has no comparison to slow vector code down.
pub inline fn two_sum(a: F64, b: F64) -> Compensated {
  value = a + b
  b_part = value - a
  a_part = value - b_part
  Compensated { value, error: (a - a_part) + (b - b_part) }
}

// Adds two numbers, and keeps the corrections of both. It's off by at most about 3u² times the sum
// of their magnitudes.
pub fn Compensated.plus(self, other: Compensated) -> Compensated {
  values = two_sum(@value, other.value)
  two_sum(values.value, values.error + (@error + other.error))
}

// Divides by a whole number. It's off by at most about 4u² times the quotient, unless that's tiny.
pub fn Compensated.divided_by(self, count: F64) -> Compensated {
  quotient = @value / count
  remainder = (-quotient).mul_add(count, @value)  // This is exact, since it's only rounded once.
  two_sum(quotient, (remainder + @error) / count)
}

// Multiplies by a power of two, which is exact unless it overflows or underflows.
pub fn Compensated.scaled_by(self, power_of_two: F64) -> Compensated {
  Compensated { value: @value * power_of_two, error: @error * power_of_two }
}
