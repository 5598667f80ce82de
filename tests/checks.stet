// What a script has in place of `expect`, which only a test can use.

pub data Mismatch { what: Text }

pub fn check(what: Str, holds: Bool) {
  if not holds { fail Mismatch { what } }
}
