# Reviews

## 2027-01-08, at f0596fd: no bug found

### What I tried
- About ten million results from a built caller, against a separate model in exact fractions. All agreed. They covered histories, ratings, offsets, scaling, codes and summaries under random policies, by way of text and bytes, with ties, stages at and beside a cutoff, missing, limit and rejected shifts, and positions near 2^56.
- By hand: products and quotients of limits, refused histories, odd numbers and line ends, byte-order marks, JSON, CSV and damaged bytes.
- 100 million readings with a known mean and total, through a cutoff, to text and back, in 1.3 s.

### For the owner to decide
I saw each of these, and none breaks a rule of README.md or NOTES.md. The rating is TICKET.md's A, with a cutoff of 2, and coverage is 3 out of 4.

1. **A flood can drop out of a summary of days.** If `ice` is rejected, the flows `missing:rejected ice, 2.00, 2.00, missing:outside_rating` make a day `missing:indeterminate ice incomplete`. With three days of `2.00`, the maximum is then an exact `2.00 ice incomplete`, though the flood had no ice. A day of `900` and three gaps drops out too, as `too_few`, and so does `48.00 extrapolated` if that warning is rejected.
2. **Damage can give a clean, wrong reading.** One flipped bit turns a stored `>=9.50` into `9.50`. Text that has lost its start reads `<=0.05` as `0.05`. The `csv` package accepts a last cell that's cut to `12.3`, and skips a blank line in a file of one column, which moves every later reading.
3. **A logger's code becomes no flow, with no warning.** A stage of `-9999` that wasn't named gives `0.00`. README.md doesn't say that shifts need the same care: with `0` at 0 and `-9999` at 4, a stage of `1.50` gives `0.00` from position 1 on.
4. **An "at most" above the cutoff still depends on the shifts,** though the ticket says that they make no difference there. This is NOTES.md's open question. `<=2.90` is `missing:indeterminate` if the shift is missing, which costs its day a mean. With a rejected shift of `1.00 suspect` it's `missing:rejected suspect`, a plain gap.
5. **Such a limit can rest on a shift that's rejected.** With a rejected `-0.10 suspect`, `<=2.05` gives a plain `<=12.90`, which is false if the shift was really 0.10 and the stage 2. That follows the ticket, but a missing shift gives no flow there.
6. **A dry spell raises a mean.** `missing:dry, 4.00, 4.00, 4.00` has a mean of `4.00 incomplete`, where no flow for that quarter would make it 3.00.
7. **Rounding can turn a trickle into an exact zero.** A stage of `0.201` gives `0.00`, and scaling that by 86,400 gives a day's volume of `0`, not 216. The mean of `0, 0, 0, 1` is `0`. At the other end, `12000` scaled by 86,400 is `missing:too_large`.
8. **Some histories take over ten times as long as one rating.** Besides the case in README.md, fifty years on four cores took about 14 times with ratings of 10,000 points, 20 with a period a day, 22 if every stage is an "at least" below a rating that starts above zero flow, and 100 with a shift at every reading. The slowest was 80 ms.
