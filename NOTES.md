# Notes

## Open questions about the spec
- SPEC.md allows for heavy cancellation in the bound, and doesn't say whether a caller should be told
  when it has cost every digit. Here they aren't. Eight of 1e100, eight of -1e100 and sixteen of 1
  get a total of 2, where the truth is 16. Such a list could be refused, or added again exactly,
  which takes about 150 ms for twenty million numbers. Either would change today's answers.
- SPEC.md asks for "clearly stated results" for empty input, infinities, invalid numbers and
  overflow, and doesn't say which. Here they are failures that name the problem, and never an
  infinity or a NaN. So the total of 1 and infinity is refused, where IEEE arithmetic gives infinity.
  The one exception is the total of no numbers, which is 0.
- SPEC.md doesn't say whether "variance" divides by n or by n - 1. Both are offered, each by name.
- SPEC.md doesn't say whether a call may use threads. `total` and `summarize` don't, since callers may
  rely on their never allocating. On four cores, the `parallel_` calls are four times as fast on a
  long list, and could take their place if that promise isn't wanted.
- SPEC.md lets the order of addition change an answer within its bound, but the tuning ticket says to
  keep every answer. That's taken to mean every bit, which is why the shortcut checks its rounding.

## Rules that must always hold
1. My total is within the documented bound of the true sum, however much the numbers cancel and
   whatever their order. A plain compensated loop's total is within its documented bound too, unless
   its running total overflows.
2. My mean and variance are within their documented bounds, even if the numbers are huge and close
   together.
3. A variance is never negative, and it's exactly 0 if all my numbers are the same.
4. An answer is always a finite number. If there's none, I'm told why, and which number was at fault.
5. I'm only told of an overflow if the answer itself is too large, and not just a step on the way.
6. No list of numbers crashes or hangs my app.
7. Twenty million numbers are summarized in a few seconds at most.

## Other rules
- The same list gives the same bits on any processor and any number of cores.
- The mean of copies of a number is exactly that number.
- A total or a variance of zero is never negative zero. A negative mean that rounds to zero may be.
