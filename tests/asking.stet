// Turns a call that may fail into a value that a test can compare.

import careful_sums { Problem }

// Truth and the reference both take none for an overflow. Any other problem is passed on.
pub fn none_if_overflow(ask: fn() -> F64 fails Problem) -> F64? fails Problem {
  some(ask()) catch :overflow { none }
}

// Returns none if the call succeeds.
pub fn problem_of<T>(call: fn() -> T fails Problem) -> Problem? {
  _ = call() catch problem { return problem }
  none
}
