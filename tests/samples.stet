// Made-up lists of finite numbers, each kind of which is hard to add up in its own way.

import random

pub type Shape =
  | wild       // Either sign, and any size from 1e-120 to 1e120.
  | positive   // Nothing cancels, so the running total dwarfs each number.
  | canceling  // Large numbers and their opposites, with a few small ones among them.
  | clustered  // Neighboring floats, far from 0.
  | tiny       // Around and below the smallest normal float.

// Returns numbers near the largest F64 and their opposites, with `extra` among them. So the true
// sum is `extra`, though a running total soon overflows.
pub fn overflowing(pairs: Size, extra: F64, seed: Int) -> List<F64> {
  var rng = random.new(seed)
  huge = List.filled_by(pairs, _ => with_exponent(edit rng, 1018, 1022))
  var numbers = huge + huge.map(number => -number) + [extra]
  rng.shuffle(edit numbers)
  numbers
}

pub fn make(shape: Shape, count: Size, seed: Int) -> List<F64> {
  var rng = random.new(seed)
  center = with_exponent(edit rng, -400, 400)
  var numbers = List<F64>()
  while numbers.size < count {
    match shape {
      :wild => numbers.push(with_exponent(edit rng, -400, 400))
      :positive => numbers.push(with_exponent(edit rng, 0, 4).abs())
      :canceling => if numbers.size + 2 <= count and rng.chance(0.9) {
        large = with_exponent(edit rng, 0, 70)
        numbers.extend([large, -large])
      } else {
        numbers.push(with_exponent(edit rng, -4, 0))
      }
      :clustered => numbers.push(F64.from_bits(center.bits() + u64(rng.below(3))))
      :tiny => numbers.push(with_exponent(edit rng, -1074, -1010))
    }
  }

  rng.shuffle(edit numbers)
  numbers
}

// Returns a list of this shape, scaled so that its largest magnitude is just below 2^exponent.
pub fn scaled(shape: Shape, count: Size, seed: Int, exponent: Int) -> List<F64> {
  numbers = make(shape, count, seed)
  (_, present) = (numbers.map(number => number.abs()).max() else 0.0).frexp()
  numbers.map(number => number.ldexp(exponent - present))
}

// Returns a long list whose true answers are quick to work out from the short one's.
pub fn shuffled_copies(numbers: [F64], copies: Size) -> List<F64> {
  var all = List<F64>(), rng = random.new(1)
  for _ in 0..copies { all.extend(numbers) }
  rng.shuffle(edit all)
  all
}

// Returns a number with a random sign and random digits, whose exponent is from low to high.
fn with_exponent(edit rng: random.Rng, low: Int, high: Int) -> F64 {
  magnitude = (1.0 + rng.float()).ldexp(rng.between(low, high))
  if rng.chance(0.5) { magnitude } else { -magnitude }
}
