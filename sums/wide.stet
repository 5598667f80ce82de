// A sum of products of floats that's never rounded, and never overflows or underflows.
//
// Every finite F64 is a whole number of 2^-1074ths, so a product of two is a whole number of
// 2^-2148ths. This keeps that whole number, in a fixed amount of memory.
//
// Adding to it mustn't need an integer of over 53 bits. digits.stet says why.

import big { Integer }
import ./digits { Binary, Digits, digit_bits, low_digit, max_exponent, quanta, radix, weight }
import ./limb_lemmas { value_of }
import ./scaling { quantum_bits, shrink_bits }

// A WideSum counts in units of 2^-fraction_bits.
pub const fraction_bits = 2 * quantum_bits

// A product may be multiplied by up to 2^max_shift as it's added, and by a number of copies. The
// most that a running summary needs is to undo `shrink` in a block's sum, and then double it.
const max_shift = shrink_bits + 1
pub type Shift = Int where 0 <= it <= max_shift
pub type Copies = Int where 0 <= it < radix * radix

// Limb i counts in units of radix^i. A step adds to seven limbs, from `max_at` at the highest.
const max_at = (2 * max_exponent + max_shift) / digit_bits + 1
const limb_count = (max_at + 7 + 3) / 4 * 4  // `units` takes them in fours.

// A step changes a limb by at most `max_step`, so the limbs only have to carry now and then. Even
// when two sums are joined, no limb passes 2^52.
const max_step = 4 * radix * radix
const max_load = 512
type Load = Int where 0 <= it <= max_load

// `top` has room for this many steps.
pub const max_terms = 8_000_000_000_000

pub type WideSum {
  limbs: [Int; limb_count],
  top: i128,   // What has been carried out of the last limb.
  load: Load,  // How many steps' worth a limb may hold.
  pub readonly terms: ProofOnly<Int>,
}
  claim is_within(@limbs, @load)
  claim @terms <= max_terms
  claim -(@terms - @load) * max_step <= @top <= (@terms - @load) * max_step

spec fn is_within(limbs: [Int], load: Int) -> Bool {
  every limb in limbs { -load * max_step <= limb <= load * max_step }
}

// The sum times 2^fraction_bits.
pub spec fn WideSum.value(self) -> Int { value_of(@limbs) + @top * weight(limb_count) }

pub fn WideSum.new() -> WideSum {
  claim result.value() == 0 and result.terms == 0

  WideSum { limbs: [0; limb_count], top: 0, load: 0, terms: proof_only(0) }
}

// Adds `copies` terms, each of which is a * b * 2^shift. The two floats should be finite.
pub inline fn WideSum.add_product(edit self, a: F64, b: F64, copies: Copies = 1, shift: Shift = 0) {
  proved require @terms + copies <= max_terms
  claim @terms <= old @terms + copies
  claim @value() == (old self).value() + copies * quanta(a) * quanta(b) * Int(2).power(shift)

  left = Binary.of(a)
  right = Binary.of(b)
  if copies == 1 {
    @add_once(left, right, shift)
  } else if copies > 1 {
    @add_copies(left, right, copies, shift)
  }
}

// Each float is lined up with the limbs by itself. That's quicker than `add_copies`, since a square
// needs it only once, and a constant not at all.
inline fn WideSum.add_once(edit self, left: Binary, right: Binary, shift: Shift) {
  proved require @terms + 1 <= max_terms
  claim @terms == old @terms + 1
  claim @value() == (old self).value() + left.value() * right.value() * Int(2).power(shift)

  position = left.exponent + shift
  at = position / digit_bits + right.exponent / digit_bits
  @step(at, left.aligned(position), right.aligned(right.exponent))
  proof power_of_sum(
    2,
    digit_bits * (position / digit_bits),
    digit_bits * (right.exponent / digit_bits),
  )
  proof power_of_sum(2, left.exponent, shift)
}

// The left float makes up for both exponents, which leaves the right room for a digit of `copies`.
inline fn WideSum.add_copies(edit self, left: Binary, right: Binary, copies: Copies, shift: Shift) {
  proved require @terms + 2 <= max_terms
  claim @terms <= old @terms + 2
  claim @value() == (old self).value() + copies * left.value() * right.value() * Int(2).power(shift)

  position = left.exponent + right.exponent + shift
  at = position / digit_bits
  aligned = left.aligned(position)
  @step(at, aligned, right.times(low_digit(copies)))
  if copies >= radix { @step(at + 1, aligned, right.times(copies >> digit_bits)) }
  proof limb_lemmas.next_weight(at)
  prove @value() == (old self).value() + copies * right.mantissa() * (aligned.value() * weight(at))
  proof limb_lemmas.exponents_add(left, right, shift, copies, aligned.value() * weight(at))
}

// Adds a * b * radix^at units.
inline fn WideSum.step(edit self, at: Int, a: Digits, b: Digits) {
  proved require 0 <= at <= max_at and @terms + 1 <= max_terms
  claim @terms == old @terms + 1
  claim @value() == (old self).value() + a.value() * b.value() * weight(at)

  add_to(edit @limbs, at, a.d0 * b.d0)
  add_to(edit @limbs, at + 1, a.d1 * b.d0 + a.d0 * b.d1)
  add_to(edit @limbs, at + 2, a.d2 * b.d0 + a.d1 * b.d1 + a.d0 * b.d2)
  add_to(edit @limbs, at + 3, a.d3 * b.d0 + a.d2 * b.d1 + a.d1 * b.d2 + a.d0 * b.d3)
  add_to(edit @limbs, at + 4, a.d3 * b.d1 + a.d2 * b.d2 + a.d1 * b.d3)
  add_to(edit @limbs, at + 5, a.d3 * b.d2 + a.d2 * b.d3)
  add_to(edit @limbs, at + 6, a.d3 * b.d3)
  proof limb_lemmas.next_weights(at)

  @terms = proof_only(@terms + 1)
  if @load < max_load {
    @load += 1
  } else {
    @top += carry(edit @limbs)
    @load = 1
  }
}

inline fn add_to(edit limbs: [Int; limb_count], at: Int, amount: Int) {
  proved require 0 <= at < limb_count and -(1 << 52) <= limbs[at] + amount <= 1 << 52
  claim limbs[at] == (old limbs)[at] + amount
  claim every index in 0..limb_count { index == at or limbs[index] == (old limbs)[index] }
  claim value_of(limbs) == value_of(old limbs) + amount * weight(at)

  limbs[at] += amount
  proof limb_lemmas.one_limb_changed(old limbs, limbs, at)
}

// Leaves each limb its lowest digit and the rest of the limb below, and returns the rest of the
// last.
fn carry(edit limbs: [Int; limb_count]) -> Int {
  proved require is_within(limbs, 2 * max_load)
  claim is_within(limbs, 1) and -max_step <= result <= max_step
  claim value_of(limbs) + result * weight(limb_count) == value_of(old limbs)

  var carried = 0
  for index in 0..limb_count {
    invariant -(1 << 32) <= carried <= 1 << 32
    invariant value_of(limbs) + carried * weight(index) == value_of(old limbs)

    spec before = limbs
    limb = limbs[index]
    limbs[index] = low_digit(limb) + carried
    carried = limb >> digit_bits
    proof limb_lemmas.one_limb_changed(before, limbs, index)
    proof limb_lemmas.next_weight(index)
  }

  carried
}

pub fn WideSum.join(edit self, other: WideSum) {
  proved require @terms + other.terms <= max_terms
  claim @terms == old @terms + other.terms
  claim @value() == (old self).value() + other.value()

  for index in 0..limb_count { @limbs[index] += other.limbs[index] }
  proof limb_lemmas.limbs_added(old @limbs, other.limbs, @limbs)
  @top += other.top
  @terms = proof_only(@terms + other.terms)
  if @load + other.load <= max_load {
    @load += other.load
  } else {
    @top += carry(edit @limbs)
    @load = 1
  }
}

// Returns the sum times 2^fraction_bits, which is a whole number. Adding to an Integer is slow, so
// the limbs go in four at a time.
pub fn WideSum.units(self) -> Integer {
  claim result.value() == @value()

  var units = Integer.from_i128(@top).shl(limb_count * digit_bits)
  proof limb_lemmas.same_power(limb_count * digit_bits)
  for group in 0..limb_count / 4 {
    invariant units.value() == value_of(@limbs[..4 * group]) + @top * weight(limb_count)

    at = 4 * group
    upper = @limbs[at + 2] + radix * i128(@limbs[at + 3])
    four = @limbs[at] + radix * (@limbs[at + 1] + radix * upper)
    proof limb_lemmas.same_power(at * digit_bits)
    proof limb_lemmas.four_more_limbs(@limbs, at)
    if four != 0 {
      units = units.add(Integer.from_i128(four).shl(at * digit_bits))
    }
  }

  units
}
