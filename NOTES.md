# Notes

## Rules that must always hold
1. Each of my answers is within its documented bound of the true one, however much the numbers cancel,
   even if they're huge and close together, and however they're ordered, split up and joined. A plain
   compensated loop's total is within its documented bound too, unless its running total overflows.
2. A variance or a standard deviation is never negative or negative zero, and it's exactly 0 if all
   my numbers are the same.
3. An answer is always a finite number. If there's none, I'm told why, and which number was at fault.
4. I'm only told of an overflow if the answer itself is too large, and not just a step on the way.
5. No list of numbers crashes or hangs my app.
6. Twenty million numbers are summarized in a few seconds at most, and a running summary takes them
   one at a time in under three, natively or as a script. Natively, it takes them in lists of ten
   thousand in at most three times as long as `summarize`, unless a list has numbers above 1e150 among
   others below 1e-100.
7. A step that's refused leaves my running summary exactly as it was.
8. I get the same bits in every build, on any processor and any number of cores. That's so of the same
   list, by each call that takes a whole list, and of the same steps in a running summary, whose bits
   may differ from the whole list's.

## Other rules
- A negative mean that rounds to zero may be negative zero.
- A running summary's step with any frequency takes at most a few times as long as a single number.
