// A sum of products of floats that's never rounded, and never overflows or underflows.
//
// Every finite F64 is a whole number of 2^-1074ths, so a product of two is a whole number of
// 2^-2148ths. This keeps that whole number, in a fixed amount of memory.

import big { Integer }

// A WideSum counts in units of 2^-fraction_bits.
pub const fraction_bits = 2 * 1074

const digit_bits = 53
const max_exponent = 2046

// A product may be multiplied by up to 2^max_shift as it's added.
const max_shift = 65
pub type Shift = Int where 0 <= it <= max_shift

// Limb i counts in units of 2^(32i). It's far wider than those 32 bits, so it never has to carry
// into the next, and an addition touches just two limbs.
const limb_spacing = 32
const max_position = 2 * max_exponent + max_shift + digit_bits
const limb_count = max_position / limb_spacing + 1

// One product changes a limb by at most `max_step`, so an i128 has room for `max_terms` of them.
const max_step = i128(1) << (digit_bits + limb_spacing - 1)
pub const max_terms = 8_000_000_000_000
pub type TermCount = Int where 0 <= it <= max_terms

pub type WideSum { limbs: [i128; limb_count], pub readonly terms: TermCount }
  claim every limb in @limbs { -@terms * max_step <= limb <= @terms * max_step }

pub fn WideSum.new() -> WideSum { WideSum { limbs: [i128(0); limb_count], terms: 0 } }

// Adds `copies` terms, each of which is a * b * 2^shift. The two floats should be finite.
pub inline fn WideSum.add_product(
  edit self,
  a: F64,
  b: F64,
  copies: TermCount = 1,
  shift: Shift = 0,
) {
  require @terms + copies <= max_terms
  claim @terms == old @terms + copies

  left = Binary.of(a)
  right = Binary.of(b)
  product = i128(left.digits) * right.digits
  position = left.exponent + right.exponent + shift
  add_digits(edit @limbs, product & ((1 << digit_bits) - 1), position, copies)
  add_digits(edit @limbs, product >> digit_bits, position + digit_bits, copies)
  @terms += copies
}

inline fn add_digits(edit limbs: [i128; limb_count], digits: i128, position: Int, copies: Int) {
  spec at = position / limb_spacing

  proved require 0 <= position <= max_position and 0 <= copies <= max_terms
  proved require -(1 << digit_bits) <= digits <= 1 << digit_bits
  proved require -max_terms * max_step <= limbs[at] - copies * max_step
  proved require limbs[at] + copies * max_step <= max_terms * max_step
  claim -copies * max_step <= limbs[at] - (old limbs)[at] <= copies * max_step
  claim every index in 0..limb_count { index == at or limbs[index] == (old limbs)[index] }

  limbs[position / limb_spacing] += digits * (1 << (position % limb_spacing)) * copies
}

pub fn WideSum.join(edit self, other: WideSum) {
  require @terms + other.terms <= max_terms

  for index in 0..limb_count { @limbs[index] += other.limbs[index] }
  @terms += other.terms
}

// Returns the sum times 2^fraction_bits, which is a whole number.
pub fn WideSum.units(self) -> Integer {
  var units = Integer.from_int(0)
  for index, limb in @limbs {
    if limb != 0 {
      units = units.add(Integer.from_i128(limb).shl(index * limb_spacing))
    }
  }

  units
}

// Stands for digits * 2^(exponent - 1074).
type Binary { digits: Digits, exponent: Exponent }
type Digits = Int where -(1 << digit_bits) < it < 1 << digit_bits
type Exponent = Int where 0 <= it <= max_exponent

inline fn Binary.of(number: F64) -> Binary {
  bits = number.bits()
  fraction = Int(bits & ((1 << 52) - 1))
  biased = Int((bits >> 52) & 0x7ff)

  // A subnormal number has no leading 1, and the same exponent as the smallest normal one.
  magnitude = if biased == 0 { fraction } else { fraction + (1 << 52) }
  Binary {
    digits: if bits >> 63 == 0 { magnitude } else { -magnitude },
    exponent: max(biased - 1, 0),
  }
}
