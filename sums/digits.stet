// Splits a float into the digits that a WideSum multiplies.
//
// A digit has 20 bits, so that adding a product needs no integer of over 53 bits. A script would
// keep such an integer as a BigInt, and take about fifty times as long.

pub const digit_bits = 20
pub const radix = 1 << digit_bits
pub const max_exponent = 2046

// What a 1 is worth in the digit, or the limb, at this index.
pub spec fn weight(index: Int) -> Int { Int(2).power(digit_bits * index) }

// How many 2^-1074ths a finite float is, as IEEE 754 defines it.
pub spec fn quanta(number: F64) -> Int {
  bits = Int(number.bits() % (1 << 63))
  (biased, fraction) = (bits / (1 << 52), bits % (1 << 52))
  magnitude = if biased == 0 { fraction } else { (fraction + (1 << 52)) * Int(2).power(biased - 1) }
  if number.bits() >= 1 << 63 { -magnitude } else { magnitude }
}

// A float's mantissa is in two parts, so that each has room to be multiplied by a digit.
pub type Binary { sign: Sign, low: Digit, high: High, pub readonly exponent: Exponent }
type Sign = Int where -1 <= it <= 1
type High = Int where 0 <= it < 1 << (53 - digit_bits)
pub type Exponent = Int where 0 <= it <= max_exponent

pub spec fn Binary.mantissa(self) -> Int { @sign * (@low + radix * @high) }
pub spec fn Binary.value(self) -> Int { @mantissa() * Int(2).power(@exponent) }

pub inline fn Binary.of(number: F64) -> Binary {
  claim result.value() == quanta(number)

  bits = number.bits()
  biased = Int((bits >> 52) & 0x7ff)

  // A subnormal number has no leading 1, and the same exponent as the smallest normal one.
  leading = min(biased, 1)
  Binary {
    sign: 1 - 2 * Int(bits >> 63),
    low: Int(bits & (radix - 1)),
    high: Int((bits >> digit_bits) & 0xffff_ffff) + leading * (1 << 32),
    exponent: biased - leading,
  }
}

// Returns the digits of mantissa * 2^position, from the limb that has that position.
pub inline fn Binary.aligned(self, position: Int) -> Digits {
  proved require position >= 0
  claim result.value() * weight(position / digit_bits) == @mantissa() * Int(2).power(position)

  proof shift_is_power(position % digit_bits)
  proof power_of_sum(2, digit_bits * (position / digit_bits), position % digit_bits)

  // A script shifts a u32 directly, but would call its slow `**` for an Int.
  @times(Int(u32(1) << (position % digit_bits)))
}

pub inline fn Binary.times(self, factor: Digit) -> Digits {
  claim result.value() == @mantissa() * factor

  signed = @sign * factor
  low = @low * signed
  high = @high * signed + (low >> digit_bits)
  Digits {
    d0: low_digit(low),
    d1: low_digit(high),
    d2: low_digit(high >> digit_bits),
    d3: high >> (2 * digit_bits),
  }
}

pub data Digits { d0: Digit, d1: Digit, d2: Digit, d3: SignedDigit }
pub type Digit = Int where 0 <= it < radix
pub type SignedDigit = Int where -radix < it < radix

pub spec fn Digits.value(self) -> Int { @d0 + radix * (@d1 + radix * (@d2 + radix * @d3)) }

pub inline fn low_digit(number: Int) -> Digit { number & (radix - 1) }
