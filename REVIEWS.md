# Reviews

## 2027-01-06, at c85c402
No wrong answer, panic or hang was found. One promise about speed doesn't hold.

### Bug: lists of ten thousand can take seven times as long as `summarize`
This is minor, since the answers aren't at issue and the slow case still takes a fifth of a second.

- **Input:** twenty million numbers, one ordinary and the rest around 1e-157:
  `List.filled_by(20_000_000, i => if i == 0 { 1.0 } else { 1e-160 * F64(i % 1000) })`.
  Time `summarize(numbers)`, and then `for list in numbers.chunks(10_000) { summary.add_all(list) }`
  on a new running summary.
- **Right answer:** the lists take at most three times as long. The last rule in NOTES.md and the
  last line of README.md both say so, with no exception for the numbers' sizes.
- **What it did:** `summarize` took 27 to 32 ms, and the lists 190 to 196 ms, which is 6.1 to 7.1
  times as long. Each is the best of five in a plain `stet build`, on a Xeon, in two separate runs.
  With 1e-158 for 1e-160 it's 6.6 to 7.1 times, and with 1e-103 it's 0.9. It was the same at 33cdb94,
  so it isn't the slowdown that NOTES.md asks about.

### For the owner to decide
- **An overflow on the way can wipe out a tiny total, with no warning.** As README.md says, the total
  of `[1e308, 1e308, -1e308, -1e308, 1e-305]` is 0, which is within its bound.
- **A running summary's total can depend on how the numbers went in.** `[1e40, 1e20, 1, -1e40, -1e20]`
  gives 1 by `add`, and 0 by `add_all` or `total`. Both are within the bound, and you've accepted
  that heavy cancellation costs digits. But a calculator would show one total for a column that's
  typed in, and another for the same column pasted.
- **Some tiny numbers are far slower than README.md's table suggests.** Twenty million random numbers
  from 0 to 1e-153 take `summarize` about 0.45 s, against 0.03 s for ordinary ones, and
  `parallel_summarize` is slower still, at 0.6 s. That's well within a few seconds, and isn't new.

### What was tried
- About 760,000 generated cases against exact fractions, with README.md's bounds and its rules on
  overflow, equal numbers and negative zero. They had copies, neighboring floats, outliers, ties,
  canceling pairs and sorted lists, from subnormals to the largest F64, with sizes around each block
  and shortcut limit and up to about a million. No variance or standard deviation used over 56% of
  its bound, and every route for a whole list gave the same bits.
- Among those, about 290,000 mixes of running steps: lists, frequencies, joins and joining a summary
  to itself, with counts up to 10¹².
- 1,200 of the cases with and without AVX-512, on one core and as JavaScript. The bits were the same.
- Refused steps at the count's limit, the largest frequency, and an infinity at the end of long lists.
- The time for twenty million numbers in over twenty shapes. The slowest call took 0.64 s.
- The demo on odd words and extreme numbers, and README.md's two examples in a new project.
- `stet release` passes with no guard left, and `stet prove --thorough` catches a planted panic.

## 2027-01-06, second review, at 0ae5e4e
No wrong answer, panic or hang was found. Three more promises about speed don't hold, and only the
first costs enough for a user to notice. The native times are from a Xeon, in a program that adds the
package. In bugs 2 and 3, each time is the best of seven, and a plain build and a release agree.

### Bug 1: as JavaScript, twenty million numbers take a minute one at a time
- **Input:** `for i in 0..20_000_000 { summary.add(1e9 + F64(i % 1000)) }` on a new running summary.
  Build it with `stet build FILE --js DIR`, and run it with Node 20.
- **Right answer:** under three seconds. NOTES.md's last rule and README.md's last line both say so,
  with no exception for JavaScript. README.md mentions that target, and it's what a calculator on a
  web page is built as.
- **What it did:** it gave the right answers after 60 s, against 0.46 s natively. The benchmark's
  numbers, from 1e-120 to 1e120, take 61 to 64 s, in a release too. In lists of ten they take 22 to
  26 s, where README.md says 0.5 s. In lists of ten thousand or by `summarize` they take under half a
  second, and as Wasm they take 1.4 s one at a time.

### Bug 2: a wasted shortcut can make a summary over fifteen times as slow
- **Input:** `List.filled(20_000_000, 1e-130)`. Call `summarize` on each of its `chunks(2048)`, and
  then on each of its `chunks(2049)`, which are too long for the shortcut.
- **Right answer:** README.md says that such a list takes up to 1.7 times as long as the full
  calculation alone, or twice if its numbers are subnormal. These are far from subnormal.
- **What it did:** lists of 2,048 took 334 to 345 ms, and lists of 2,049 took 18 to 22 ms, which is
  15 to 19 times as long. Copies of 1e-120, which is in the benchmark's range, take 6 times as long.
  Copies of 0.1, 1e-100 and 1e-140 take about what README.md says. It was as slow at 33cdb94, and
  lists of both sizes took about 33 ms at 337b0a1, before the shortcut.

### Bug 3: a list that starts with a long run of its own mean has become slower
- **Input:** twenty million zeros, with the last two changed to 1e-160 and -1e-160. Time `summarize`,
  now and at 33cdb94. Then do the same with 1 and -1.
- **Right answer:** README.md allows about 1.7 times as long for deviations that small. For ordinary
  ones, TICKET.md says that today's calls keep their speed, and NOTES.md's question doesn't cover them.
- **What it did:** the first took 26 to 28 ms against 10 to 11 ms, or about 2.6 times as long. The
  second took 13 to 17 ms, or 1.3 to 1.6 times as long.

### What was tried
- Five million lists whose sizes of number sit at each threshold of overflow, underflow and
  rescaling. Totals, means and variances had the same bits as at 33cdb94, from a list and from a
  running summary. A whole list's also had the same bits as at 337b0a1.
- Two million of those as Wasm and 300,000 as JavaScript, where a fused multiply-add is emulated. All
  six answers had the native bits. The first 200,000 were also checked against exact fractions, and
  met README.md's bounds and its rules on overflow, equal numbers and negative zero.
- Eighteen lists of 600 million numbers, from 3e-308 to 1.7e308, that were all equal or had one odd
  number. They met the bounds on one core, on several and in a running summary.
- `parallel_summarize` from sixty tasks at once, from inside a parallel loop, and just after a call
  that a CPU limit had stopped. It always gave `summarize`'s bits.
- The time of a variance, a standard deviation and `add_all` on over 600 mixes of shape, magnitude and
  length, with the variance and `add_all` compared against 33cdb94.
- `exact_sum`, which README.md recommends, gives the true totals of its two examples that lose digits.
- Not tried: a real browser, or an ARM processor.
