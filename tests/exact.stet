// Fractions that are never rounded, from which the tests work out true answers. Nothing here is
// shared with the package.

import big { Integer }

// The denominator is positive. Fractions aren't reduced, so compare them with `equals`.
pub type Exact { numerator: Integer, denominator: Integer }

pub fn Exact.of_int(n: Int) -> Exact { Exact.of_integer(Integer.from_int(n)) }

pub fn Exact.of_integer(take n: Integer) -> Exact {
  Exact { numerator: n, denominator: Integer.from_int(1) }
}

// Every finite F64 is a whole number of 2^-1074ths. Using that one denominator for all of them
// keeps it from growing in a long sum.
pub fn Exact.of(x: F64) -> Exact {
  (fraction, exponent) = x.frexp()
  digits = Integer.from_float(fraction.ldexp(53)) else panic("{x} isn't finite")
  shift = exponent - 53 + 1074
  Exact {
    numerator: if shift >= 0 { digits.shl(shift) } else { digits.shr(-shift) },
    denominator: Integer.from_int(1).shl(1074),
  }
}

pub fn Exact.plus(self, other: Exact) -> Exact {
  if @denominator == other.denominator {
    return Exact { numerator: @numerator.add(other.numerator), denominator: copy @denominator }
  }

  Exact {
    numerator: @numerator.mul(other.denominator).add(other.numerator.mul(@denominator)),
    denominator: @denominator.mul(other.denominator),
  }
}

pub fn Exact.minus(self, other: Exact) -> Exact { @plus(other.times(Exact.of_int(-1))) }

pub fn Exact.times(self, other: Exact) -> Exact {
  Exact {
    numerator: @numerator.mul(other.numerator),
    denominator: @denominator.mul(other.denominator),
  }
}

pub fn Exact.over(self, divisor: Int) -> Exact {
  require divisor > 0

  Exact { numerator: @numerator, denominator: @denominator.mul_int(divisor) }
}

pub fn Exact.abs(self) -> Exact {
  Exact { numerator: @numerator.abs(), denominator: @denominator }
}

pub fn Exact.equals(self, other: Exact) -> Bool { @minus(other).numerator.is_zero() }

pub fn Exact.is_at_most(self, other: Exact) -> Bool { @minus(other).numerator.sign() <= 0 }
