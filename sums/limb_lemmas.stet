// Lemmas that show that a WideSum's steps change its value by exactly the true amounts.

import big
import ./digits { Binary, radix, weight }

// The whole number that these limbs stand for.
pub spec fn value_of(limbs: [Int]) -> Int {
  last = limbs.last() else return 0
  value_of(limbs[..limbs.size - 1]) + last * weight(limbs.size - 1)
}

pub proof fn exponents_add(left: Binary, right: Binary, shift: Size, copies: Int, moved: Int) {
  require moved == left.mantissa() * Int(2).power(left.exponent + right.exponent + shift)
  claim copies * right.mantissa() * moved
    == copies * left.value() * right.value() * Int(2).power(shift)

  power_of_sum(2, left.exponent + right.exponent, shift)
  power_of_sum(2, left.exponent, right.exponent)
}

pub proof fn next_weight(at: Int) {
  require at >= 0
  claim weight(at + 1) == radix * weight(at)
}

pub proof fn next_weights(at: Int) {
  require at >= 0
  claim weight(at + 1) == radix * weight(at) and weight(at + 2) == radix * weight(at + 1)
  claim weight(at + 3) == radix * weight(at + 2) and weight(at + 4) == radix * weight(at + 3)
  claim weight(at + 5) == radix * weight(at + 4) and weight(at + 6) == radix * weight(at + 5)
}

pub proof fn four_more_limbs(limbs: [Int], at: Int) {
  require 0 <= at <= limbs.size - 4

  spec four = limbs[at] + radix * (limbs[at + 1] + radix * (limbs[at + 2] + radix * limbs[at + 3]))
  claim value_of(limbs[..at + 4]) == value_of(limbs[..at]) + four * weight(at)

  next_weights(at)
}

pub proof fn one_limb_changed(before: [Int], after: [Int], at: Int) {
  require 0 <= at < before.size, after.size == before.size
  require every index in 0..before.size { index == at or after[index] == before[index] }
  claim value_of(after) == value_of(before) + (after[at] - before[at]) * weight(at)

  last = before.size - 1
  if at < last { one_limb_changed(before[..last], after[..last], at) }
}

pub proof fn limbs_added(a: [Int], b: [Int], both: [Int]) {
  require a.size == both.size, b.size == both.size
  require every index in 0..both.size { both[index] == a[index] + b[index] }
  claim value_of(both) == value_of(a) + value_of(b)

  last = both.size - 1
  if last >= 0 { limbs_added(a[..last], b[..last], both[..last]) }
}

// The package `big` has its own definition of a power.
pub proof fn same_power(exponent: Int) {
  require exponent >= 0
  claim big.power(2, exponent) == Int(2).power(exponent)
}
