// Times the package in a way that a busy machine doesn't spoil. It counts only this thread's time
// on a core, and goes by the best of several rounds, since other work can only add to that.

import unix { Process }

// A test only gives up after this many rounds. One that passes seldom needs over `min_rounds`.
const max_rounds = 30
const min_rounds = 3

// Quick rounds go on for this long too, since a busy spell can outlast `max_rounds` of them.
const patience = 20s

pub data TooSlow { what: Text, took: Duration, allowed: Duration }

// Fails unless `work` takes at most this long.
pub fn check_time<E>(what: Str, allowed: Duration, work: fn() -> F64 fails E) fails E | TooSlow {
  var took = 1h
  for _ in 0..max_rounds {
    took = min(took, time(work))
    if took <= allowed { return }
  }

  fail TooSlow { what, took, allowed }
}

// Fails unless `work` takes at most this many percent of the time that `baseline` does. The two
// take turns, so that they meet the same conditions.
pub fn check_ratio<E>(
  what: Str,
  percent: Int,
  work: fn() -> F64 fails E,
  baseline: fn() -> F64 fails E,
) fails E | TooSlow {
  deadline = Clock.monotonic() + patience
  var took = 1h, baseline_took = 1h, round = 0
  while round < max_rounds or Clock.monotonic() < deadline {
    round += 1
    baseline_took = min(baseline_took, time(baseline))
    took = min(took, time(work))
    if round >= min_rounds and took * 100 <= baseline_took * percent { return }
  }

  fail TooSlow { what, took, allowed: baseline_took * percent / 100 }
}

// The answer is looked at so that the compiler can't drop the work.
fn time<E>(work: fn() -> F64 fails E) -> Duration fails E {
  start = Process.read_clock(:thread)
  if work().is_nan() { panic("the work gave no answer") }
  (Process.read_clock(:thread) - start) / 1000 * 1us
}
