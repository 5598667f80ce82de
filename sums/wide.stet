// A sum of products of floats that's never rounded, and never overflows or underflows.
//
// Every finite F64 is a whole number of 2^-1074ths, so a product of two is a whole number of
// 2^-2148ths. This keeps that whole number, in a fixed amount of memory.

import big { Integer }

// A WideSum counts in units of 2^-fraction_bits.
pub const fraction_bits = 2 * 1074

const digit_bits = 53
const max_exponent = 2046

// A product may be multiplied by up to 2^max_shift as it's added.
const max_shift = 65
pub type Shift = Int where 0 <= it <= max_shift

// Limb i counts in units of 2^(32i). It's far wider than those 32 bits, so it never has to carry
// into the next, and an addition touches just two limbs.
const limb_spacing = 32
const max_position = 2 * max_exponent + max_shift + digit_bits
const limb_count = max_position / limb_spacing + 1

// One product changes a limb by at most `max_step`, so an i128 has room for `max_terms` of them.
const max_step = i128(1) << (digit_bits + limb_spacing - 1)
pub const max_terms = 8_000_000_000_000
pub type TermCount = Int where 0 <= it <= max_terms

pub type WideSum { limbs: [i128; limb_count], pub readonly terms: TermCount }
  claim every limb in @limbs { -@terms * max_step <= limb <= @terms * max_step }

// The sum times 2^fraction_bits.
pub spec fn WideSum.value(self) -> Int { value_of(@limbs) }

spec fn value_of(limbs: [i128]) -> Int {
  last = limbs.last() else return 0
  value_of(limbs[..limbs.size - 1]) + last * Int(2).power(limb_spacing * (limbs.size - 1))
}

// How many 2^-1074ths a finite float is, as IEEE 754 defines it.
pub spec fn quanta(number: F64) -> Int {
  bits = Int(number.bits() % (1 << 63))
  (biased, fraction) = (bits / (1 << 52), bits % (1 << 52))
  magnitude = if biased == 0 { fraction } else { (fraction + (1 << 52)) * Int(2).power(biased - 1) }
  if number.bits() >= 1 << 63 { -magnitude } else { magnitude }
}

pub fn WideSum.new() -> WideSum {
  claim result.value() == 0 and result.terms == 0

  WideSum { limbs: [i128(0); limb_count], terms: 0 }
}

// Adds `copies` terms, each of which is a * b * 2^shift. The two floats should be finite.
pub inline fn WideSum.add_product(
  edit self,
  a: F64,
  b: F64,
  copies: TermCount = 1,
  shift: Shift = 0,
) {
  require @terms + copies <= max_terms
  claim @terms == old @terms + copies
  claim @value() == (old self).value() + copies * quanta(a) * quanta(b) * Int(2).power(shift)

  left = Binary.of(a)
  right = Binary.of(b)
  product = i128(left.digits) * right.digits
  position = left.exponent + right.exponent + shift
  proof splitting(left, right, shift, copies)
  add_digits(edit @limbs, product & ((1 << digit_bits) - 1), position, copies)
  add_digits(edit @limbs, product >> digit_bits, position + digit_bits, copies)
  @terms += copies
}

// Adds copies * digits * 2^position units.
inline fn add_digits(edit limbs: [i128; limb_count], digits: i128, position: Int, copies: Int) {
  spec at = position / limb_spacing

  proved require 0 <= position <= max_position and 0 <= copies <= max_terms
  proved require -(1 << digit_bits) <= digits <= 1 << digit_bits
  proved require -max_terms * max_step <= limbs[at] - copies * max_step
  proved require limbs[at] + copies * max_step <= max_terms * max_step
  claim -copies * max_step <= limbs[at] - (old limbs)[at] <= copies * max_step
  claim every index in 0..limb_count { index == at or limbs[index] == (old limbs)[index] }
  claim value_of(limbs) == value_of(old limbs) + copies * digits * Int(2).power(position)

  limbs[position / limb_spacing] += digits * (1 << (position % limb_spacing)) * copies
  proof one_limb_changed(old limbs, limbs, at)
  proof shift_is_power(position % limb_spacing)
  proof power_of_sum(2, limb_spacing * at, position % limb_spacing)
}

pub fn WideSum.join(edit self, other: WideSum) {
  require @terms + other.terms <= max_terms
  claim @terms == old @terms + other.terms
  claim @value() == (old self).value() + other.value()

  for index in 0..limb_count { @limbs[index] += other.limbs[index] }
  proof limbs_added(old @limbs, other.limbs, @limbs)
  @terms += other.terms
}

// Returns the sum times 2^fraction_bits, which is a whole number.
pub fn WideSum.units(self) -> Integer {
  claim result.value() == @value()

  var units = Integer.from_int(0)
  for index, limb in @limbs {
    invariant units.value() == value_of(@limbs[..index])

    proof same_power(index * limb_spacing)
    if limb != 0 {
      units = units.add(Integer.from_i128(limb).shl(index * limb_spacing))
    }
  }

  units
}

// Stands for digits * 2^(exponent - 1074).
type Binary { digits: Digits, exponent: Exponent }
type Digits = Int where -(1 << digit_bits) < it < 1 << digit_bits
type Exponent = Int where 0 <= it <= max_exponent

inline fn Binary.of(number: F64) -> Binary {
  claim result.digits * Int(2).power(result.exponent) == quanta(number)

  bits = number.bits()
  fraction = Int(bits & ((1 << 52) - 1))
  biased = Int((bits >> 52) & 0x7ff)

  // A subnormal number has no leading 1, and the same exponent as the smallest normal one.
  magnitude = if biased == 0 { fraction } else { fraction + (1 << 52) }
  Binary {
    digits: if bits >> 63 == 0 { magnitude } else { -magnitude },
    exponent: max(biased - 1, 0),
  }
}

proof fn one_limb_changed(before: [i128], after: [i128], at: Int) {
  require 0 <= at < before.size, after.size == before.size
  require every index in 0..before.size { index == at or after[index] == before[index] }
  claim value_of(after)
    == value_of(before) + (after[at] - before[at]) * Int(2).power(limb_spacing * at)

  last = before.size - 1
  if at < last { one_limb_changed(before[..last], after[..last], at) }
}

proof fn limbs_added(a: [i128], b: [i128], both: [i128]) {
  require a.size == both.size, b.size == both.size
  require every index in 0..both.size { both[index] == a[index] + b[index] }
  claim value_of(both) == value_of(a) + value_of(b)

  last = both.size - 1
  if last >= 0 { limbs_added(a[..last], b[..last], both[..last]) }
}

// A product's low digits and its high digits add up to all of it.
proof fn splitting(left: Binary, right: Binary, shift: Shift, copies: Int) {
  spec product = left.digits * right.digits
  spec position = left.exponent + right.exponent + shift
  claim copies * product.floor_mod(1 << digit_bits) * Int(2).power(position)
      + copies * product.floor_div(1 << digit_bits) * Int(2).power(position + digit_bits)
    == copies * (left.digits * Int(2).power(left.exponent))
      * (right.digits * Int(2).power(right.exponent)) * Int(2).power(shift)

  power_of_sum(2, position, digit_bits)
  power_of_sum(2, left.exponent + right.exponent, shift)
  power_of_sum(2, left.exponent, right.exponent)
}

// The package `big` has its own definition of a power.
proof fn same_power(exponent: Int) {
  require exponent >= 0
  claim big.power(2, exponent) == Int(2).power(exponent)
}
