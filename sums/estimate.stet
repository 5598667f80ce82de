// A number that's only known to be in a narrow range, which is usually enough to round it.
//
// In the comments on error, u is 2^-53, the largest relative error of one rounding.

// Stands for some number within `doubt` of the exact `value + error`. Unlike a Compensated's, the
// error may be more than half a step of the value.
//
// The methods' own roundings aren't added to the doubt, so whoever sets it leaves room for them.
pub data Estimate { value: F64, error: F64, doubt: F64 }

// Returns the F64 that everything in the range rounds to. It's none if they don't all agree on a
// finite one. This needs u|error| of room in the doubt.
pub inline fn Estimate.rounded(self) -> F64? {
  claim if result is some(answer) { answer.is_finite() and @value.is_finite() }

  low = @value + (@error - @doubt)
  high = @value + (@error + @doubt)
  if low == high and low.is_finite() { low } else { none }
}

// Returns the same range with `rounded` as its value, if there's one. This needs 3u|error| of room.
pub inline fn Estimate.recentered(self) -> Estimate? {
  value = try @rounded()
  Estimate { value, error: (@value - value) + @error, doubt: @doubt }
}

// Divides by a whole number. This needs 3u|error| + 7u²|value| of room in the doubt, and a little
// more if the quotient is tiny. The one division doesn't have to wait for the dividend.
pub inline fn Estimate.divided_by(self, count: F64) -> Estimate {
  reciprocal = 1.0 / count
  quotient = @value * reciprocal
  remainder = (-quotient).mul_add(count, @value)
  Estimate { value: quotient, error: (remainder + @error) * reciprocal, doubt: @doubt * reciprocal }
}
