// A sum of squared deviations that's too small or too large for an F64, though its root may not be.
// The standard deviation of 1e-200 and -1e-200 is 1e-200, but their variance rounds to 0.

import big { Integer }
import ./compensated { Compensated }
import ./scaling { zoom, zoom_bits }
import ./wide { WideSum }

pub type Rescaled =
  | magnified(Compensated)  // Each deviation was multiplied by `zoom` before it was squared.
  | reduced(Compensated)    // Each was divided by it.

// Returns the square root of the true sum over the divisor. The scaling is undone last, so that it
// only underflows or overflows if the answer does.
pub fn Rescaled.root(self, divisor: Size) -> F64 {
  match self {
    :magnified(sum) => sum.divided_by(F64(divisor)).value.sqrt() / zoom
    :reduced(sum) => sum.divided_by(F64(divisor)).value.sqrt() * zoom
  }
}

// Returns the true sum that a `:reduced` one stands for, in a WideSum's units.
pub fn units_of_reduced(sum: Compensated) -> Integer {
  var exact = WideSum.new()
  exact.add_product(sum.value, 1.0)
  exact.add_product(sum.error, 1.0)
  exact.units().shl(2 * zoom_bits)
}
