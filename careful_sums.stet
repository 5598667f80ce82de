// Accurate totals of long lists of floats, by compensated summation.
//
// In the error bounds, u is 2^-53 (about 1.1e-16), n is how many numbers there are, and A is the
// sum of their magnitudes.

pub module

import ./sums/lanes

// Returns the sum of the numbers, or 0 if there are none. If the true sum is S, the result is
// within u|S| + 4nu²A of it.
pub fn total(numbers: [F64]) -> F64 { lanes.sum_of(numbers, number => number).value }
