// Cuts a long list into parts that are short enough to tally, and shares them among the cores.
//
// In the comments on error, u is 2^-53, and A is the sum of the terms' magnitudes.

import parallel
import ./compensated { are_finite }
import ./tally { Tally, lane_count, max_size }

// This leaves room for the leftover numbers that the last part gets.
pub const part_size = max_size - lane_count

// A core takes this many numbers at a time, so that a busy core doesn't hold up the rest.
pub const batch_size = 8 * part_size

// Tallies the parts of a list on several cores. Each join loses at most 3u²A, and there's only one
// for each part and each batch, so this is well within `tally.loss_per_term`.
pub fn tally_in_parts(numbers: [F64], tally_of: pure fn([F64]) -> Tally) -> Tally {
  require numbers.size >= lane_count
  claim if result.value.is_finite() { are_finite(numbers) }

  batches = parallel.filled_by(piece_count(numbers, batch_size), index => {
    tally_batch(piece(numbers, batch_size, index), tally_of)
  })

  var sum = Tally {}
  for index, batch in batches {
    invariant if sum.value.is_finite() { are_finite(numbers[..start(numbers, batch_size, index)]) }

    sum = sum.plus(batch)
  }

  sum
}

fn tally_batch(numbers: [F64], tally_of: pure fn([F64]) -> Tally) -> Tally {
  require numbers.size >= lane_count
  claim if result.value.is_finite() { are_finite(numbers) }

  var sum = Tally {}
  for index in 0..piece_count(numbers, part_size) {
    invariant if sum.value.is_finite() { are_finite(numbers[..start(numbers, part_size, index)]) }

    sum = sum.plus(with_vectors(piece(numbers, part_size, index), tally_of))
  }

  sum
}

// Cuts a list into pieces of this size. The last one also gets any numbers that are too few for a
// row of their own.
inline fn piece(numbers: [F64], size: Size, index: Int) -> [F64] {
  numbers[start(numbers, size, index)..start(numbers, size, index + 1)]
}

inline fn start(numbers: [F64], size: Size, index: Int) -> Int {
  if index < piece_count(numbers, size) { index * size } else { numbers.size }
}

inline fn piece_count(numbers: [F64], size: Size) -> Size { (numbers.size - lane_count) / size + 1 }

simd fn with_vectors(part: [F64], tally_of: pure fn([F64]) -> Tally) -> Tally { tally_of(part) }
