# Notes

## Open questions
- May a running summary's last bits move if a list has numbers above 1e150 among others below 1e-100?
  Such lists of ten thousand can take ten times as long as `summarize`, and not three. Leaving out the
  small numbers would mend that, but could break rule 10, so they stay slow.
- Is it acceptable that a shortcut which only fails at its very end costs about twice the full
  calculation, and not 1.7 times? Avoiding that would slow ordinary columns of 500 to 1,400 numbers.
  README.md says which lists the 1.7 covers.

## Rules that must always hold
1. My total is within the documented bound of the true sum, however much the numbers cancel and
   whatever their order. A plain compensated loop's total is within its documented bound too, unless
   its running total overflows.
2. My mean, variance and standard deviation are within their documented bounds, even if the numbers
   are huge and close together.
3. A variance or a standard deviation is never negative or negative zero, and it's exactly 0 if all
   my numbers are the same.
4. An answer is always a finite number. If there's none, I'm told why, and which number was at fault.
5. I'm only told of an overflow if the answer itself is too large, and not just a step on the way.
6. No list of numbers crashes or hangs my app.
7. Twenty million numbers are summarized in a few seconds at most, natively or as a script.
8. However my numbers are split up, ordered and joined, a running summary's answers are within the
   documented bounds of the true ones.
9. A step that's refused leaves my running summary exactly as it was.
10. Every answer that I get today stays the same, to the last bit, and is the same in every build.
    Only a running summary that was given a list with deviations below 1e-140 may have its variances
    and standard deviations move between versions, within their bounds.

## Other rules
- The same list gives the same bits by each call that takes a whole list, on any processor and any
  number of cores. A running summary's bits may differ from those, but the same steps give the same
  bits on any processor.
- Only the `parallel_` calls use threads.
- The mean of copies of a number is exactly that number.
- A total of zero is never negative zero. A negative mean that rounds to zero may be.
- A standard deviation is the root of the true variance, and not of the rounded one. So it keeps its
  digits where the variance overflows or rounds to zero.
- Getting a standard deviation takes about as long as getting a variance.
- A running summary holds at most 10^12 numbers. A step that would pass that is refused as too many,
  unless it has a NaN or an infinity, which is reported instead.
- A running summary refuses a NaN or an infinity even with a frequency of 0. Its index is the count
  so far, plus its place in the list if it came in one.
- A running summary's overflow is judged on the numbers that it holds when it's asked.
- A running summary's memory doesn't grow with its count. A step with any frequency takes at most a
  few times as long as a single number.
- A running summary takes twenty million numbers in under three seconds one at a time, natively or as
  a script. Natively, lists of ten thousand take at most three times as long as `summarize` takes for
  them all, except for the lists in the first question.
