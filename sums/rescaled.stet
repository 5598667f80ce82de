// A sum of squared deviations that's too small or too large for an F64, though its root may not be.
// The standard deviation of 1e-200 and -1e-200 is 1e-200, but their variance rounds to 0.

import big { Integer }
import ./compensated { Compensated }
import ./wide { WideSum }

// Magnified by this, even 2^-1074 has a square that doesn't underflow. Reduced by it, the widest
// deviation's square is 2^850, so a list of any length has a sum that doesn't overflow.
pub const zoom = 1.0.ldexp(zoom_bits)
pub const zoom_bits = 600

pub type Rescaled =
  | magnified(Compensated)  // Each deviation was multiplied by `zoom` before it was squared.
  | reduced(Compensated)    // Each was divided by it.

// Returns the square root of the true sum over the divisor. The scaling is undone last, so that it
// only underflows or overflows if the answer does.
pub fn Rescaled.root(self, divisor: Size) -> F64 {
  match self {
    :magnified(sum) => sum.divided_by(F64(divisor)).value.sqrt() / zoom
    :reduced(sum) => sum.divided_by(F64(divisor)).value.sqrt() * zoom
  }
}

// What underflow and overflow have kept out of a running sum of squares, at each of the two scales.
//
// Each addition is off by at most 3u² times the squares that it stands for, where u is 2^-53. Even
// 10^12 of those come to under a thousandth of u, so these needn't be as large as a WideSum.
pub type LostSquares { magnified: Compensated, reduced: Compensated }

pub fn LostSquares.new() -> LostSquares {
  LostSquares { magnified: Compensated.of(0.0), reduced: Compensated.of(0.0) }
}

// Records the part of a sum that underflowed, given what was kept of it. That part may be negative,
// since a square can round up.
pub fn LostSquares.add_underflow(edit self, magnified: Compensated, kept: Compensated) {
  @magnified = @magnified.plus(magnified.plus(kept.scaled_by(zoom).scaled_by(-zoom)))
}

// Records a sum of which nothing was kept.
pub fn LostSquares.add_overflow(edit self, reduced: Compensated) {
  @reduced = @reduced.plus(reduced)
}

pub fn LostSquares.join(edit self, other: LostSquares) {
  @magnified = @magnified.plus(other.magnified)
  @reduced = @reduced.plus(other.reduced)
}

// Returns all that was lost, in a WideSum's units. It's a whole number of those, so the shift to
// the right drops nothing.
pub fn LostSquares.units(self) -> Integer {
  units_of(@magnified).shr(2 * zoom_bits).add(units_of(@reduced).shl(2 * zoom_bits))
}

fn units_of(sum: Compensated) -> Integer {
  var exact = WideSum.new()
  exact.add_product(sum.value, 1.0)
  exact.add_product(sum.error, 1.0)
  exact.units()
}
