// The powers of two that keep a sum clear of overflow and underflow, and a sum that knows which of
// them it has to undo. Multiplying by one changes no digits, unless that overflows or underflows.

import ./compensated { Compensated }
import ./moderate

// The smallest F64. Every finite one is a whole number of these.
pub const quantum = 1.0.ldexp(-quantum_bits)
pub const quantum_bits = 1074

// A sum that overflows is done again with its terms scaled down by this. Scaling by a power of two
// only rounds the very smallest numbers, by far less than the error bound of a sum that's so large.
pub const shrink = 1.0.ldexp(-shrink_bits)
pub const shrink_bits = 64

// The scaled sum has to fit however long the list is, with room to spare for `two_sum`'s steps.
// Otherwise a mean could be a NaN, on a list that's too long for any test.
claim 0.0 < F64(Size.largest()) * shrink <= 0.25

// Magnified by this, even 2^-1074 has a square that doesn't underflow. Reduced by it, the widest
// deviation's square is 2^850, so a list of any length has a sum that doesn't overflow.
pub const zoom = 1.0.ldexp(zoom_bits)
pub const zoom_bits = 600

// Multiplies by a power of two that's large enough to make `quantum` normal. It's exact, and is
// quick even for a subnormal number.
pub inline fn magnified(number: F64, factor: F64) -> F64 {
  away_from_zero = if number < 0.0 { -F64.smallest_normal() } else { F64.smallest_normal() }
  lifted_product(number, factor, if_subnormal(number, away_from_zero))
}

// The same without the sign, which a square doesn't need, and which takes time to keep.
pub inline fn magnified_abs(number: F64, factor: F64) -> F64 {
  lifted_product(number.abs(), factor, if_subnormal(number, F64.smallest_normal()))
}

// Multiplying a subnormal number is many times slower, so it's lifted to a normal one, and what was
// added is taken off afterward.
inline fn lifted_product(number: F64, factor: F64, lift: F64) -> F64 {
  (number + lift) * factor - lift * factor
}

inline fn if_subnormal(number: F64, lift: F64) -> F64 {
  if number.abs() < F64.smallest_normal() { lift } else { 0.0 }
}

// What a sum has to be multiplied by, to undo the scaling of its terms. The factor is 2^exponent.
pub table Scale  | exponent: Int   | factor: F64 {
  unscaled       | 0               | 1.0
  shrunk         | shrink_bits     | 1.0 / shrink
  shrunk_squares | 2 * shrink_bits | 1.0 / (shrink * shrink)
  in_quanta      | -quantum_bits   | quantum
}

// Stands for `scaled * scale.factor`, which may be out of an F64's range.
pub data Sum { scaled: Compensated, scale: Scale = :unscaled }

pub inline fn Sum.zero() -> Sum { Sum { scaled: Compensated.of(0.0) } }

pub spec fn Sum.is_moderate(self) -> Bool { moderate.is_sum(@scaled) and @scale is :unscaled }

pub fn Sum.rounded(self) -> F64 { @scaled.value * @scale.factor }

// The division comes before the scaling, so that it only overflows if the quotient is too large.
pub fn Sum.divided_by(self, count: Size) -> Compensated {
  require count > 0
  claim if @is_moderate() and count <= moderate.max_count { result.value.is_finite() }

  @scaled.divided_by(F64(count)).scaled_by(@scale.factor)
}
