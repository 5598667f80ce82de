# Reviews

## 2027-01-06, at c85c402
No wrong answer, panic or hang was found. One promise about speed doesn't hold.

### Bug: lists of ten thousand can take seven times as long as `summarize`
This is minor, since the answers aren't at issue and the slow case still takes a fifth of a second.

- **Input:** twenty million numbers, one ordinary and the rest around 1e-157:
  `List.filled_by(20_000_000, i => if i == 0 { 1.0 } else { 1e-160 * F64(i % 1000) })`.
  Time `summarize(numbers)`, and then `for list in numbers.chunks(10_000) { summary.add_all(list) }`
  on a new running summary.
- **Right answer:** the lists take at most three times as long. The last rule in NOTES.md and the
  last line of README.md both say so, with no exception for the numbers' sizes.
- **What it did:** `summarize` took 27 to 32 ms, and the lists 190 to 196 ms, which is 6.1 to 7.1
  times as long. Each is the best of five in a plain `stet build`, on a Xeon, in two separate runs.
  With 1e-158 for 1e-160 it's 6.6 to 7.1 times, and with 1e-103 it's 0.9. It was the same at 33cdb94,
  so it isn't the slowdown that NOTES.md asks about.

### For the owner to decide
- **An overflow on the way can wipe out a tiny total, with no warning.** As README.md says, the total
  of `[1e308, 1e308, -1e308, -1e308, 1e-305]` is 0, which is within its bound.
- **A running summary's total can depend on how the numbers went in.** `[1e40, 1e20, 1, -1e40, -1e20]`
  gives 1 by `add`, and 0 by `add_all` or `total`. Both are within the bound, and you've accepted
  that heavy cancellation costs digits. But a calculator would show one total for a column that's
  typed in, and another for the same column pasted.
- **Some tiny numbers are far slower than README.md's table suggests.** Twenty million random numbers
  from 0 to 1e-153 take `summarize` about 0.45 s, against 0.03 s for ordinary ones, and
  `parallel_summarize` is slower still, at 0.6 s. That's well within a few seconds, and isn't new.

### What was tried
- About 760,000 generated cases against exact fractions, with README.md's bounds and its rules on
  overflow, equal numbers and negative zero. They had copies, neighboring floats, outliers, ties,
  canceling pairs and sorted lists, from subnormals to the largest F64, with sizes around each block
  and shortcut limit and up to about a million. No variance or standard deviation used over 56% of
  its bound, and every route for a whole list gave the same bits.
- Among those, about 290,000 mixes of running steps: lists, frequencies, joins and joining a summary
  to itself, with counts up to 10¹².
- 1,200 of the cases with and without AVX-512, on one core and as JavaScript. The bits were the same.
- Refused steps at the count's limit, the largest frequency, and an infinity at the end of long lists.
- The time for twenty million numbers in over twenty shapes. The slowest call took 0.64 s.
- The demo on odd words and extreme numbers, and README.md's two examples in a new project.
- `stet release` passes with no guard left, and `stet prove --thorough` catches a planted panic.
