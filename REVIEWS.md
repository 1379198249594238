# Reviews

## 2027-01-08, at f0596fd: no bug found

### What I tried
- About ten million results from a built caller, against a separate model in exact fractions. All agreed. They covered histories, ratings, offsets, scaling, codes and summaries under random policies, by way of text and bytes, with ties, stages at and beside a cutoff, missing, limit and rejected shifts, and positions near 2^56.
- By hand: products and quotients of limits, refused histories, odd numbers and line ends, byte-order marks, JSON, CSV and damaged bytes.
- 100 million readings with a known mean and total, through a cutoff, to text and back, in 1.3 s.

### For the owner to decide
I saw each of these, and none breaks a rule of README.md or NOTES.md. The rating is TICKET.md's A, with a cutoff of 2, and coverage is 3 out of 4.

1. **A flood can drop out of a summary of days.** If `ice` is rejected, the flows `missing:rejected ice, 2.00, 2.00, missing:outside_rating` make a day `missing:indeterminate ice incomplete`. With three days of `2.00`, the maximum is then an exact `2.00 ice incomplete`, though the flood had no ice. A day of `900` and three gaps drops out too, as `too_few`, and so does `48.00 extrapolated` if that warning is rejected.
2. **Damage can give a clean, wrong reading.** One flipped bit turns a stored `>=9.50` into `9.50`. Text that has lost its start reads `<=0.05` as `0.05`. The `csv` package accepts a last cell that's cut to `12.3`, and skips a blank line in a file of one column, which moves every later reading.
3. **A logger's code becomes no flow, with no warning.** A stage of `-9999` that wasn't named gives `0.00`. README.md doesn't say that shifts need the same care: with `0` at 0 and `-9999` at 4, a stage of `1.50` gives `0.00` from position 1 on.
4. **An "at most" above the cutoff still depends on the shifts,** though the ticket says that they make no difference there. This is NOTES.md's open question. `<=2.90` is `missing:indeterminate` if the shift is missing, which costs its day a mean. With a rejected shift of `1.00 suspect` it's `missing:rejected suspect`, a plain gap.
5. **Such a limit can rest on a shift that's rejected.** With a rejected `-0.10 suspect`, `<=2.05` gives a plain `<=12.90`, which is false if the shift was really 0.10 and the stage 2. That follows the ticket, but a missing shift gives no flow there.
6. **A dry spell raises a mean.** `missing:dry, 4.00, 4.00, 4.00` has a mean of `4.00 incomplete`, where no flow for that quarter would make it 3.00.
7. **Rounding can turn a trickle into an exact zero.** A stage of `0.201` gives `0.00`, and scaling that by 86,400 gives a day's volume of `0`, not 216. The mean of `0, 0, 0, 1` is `0`. At the other end, `12000` scaled by 86,400 is `missing:too_large`.
8. **Some histories take over ten times as long as one rating.** Besides the case in README.md, fifty years on four cores took about 14 times with ratings of 10,000 points, 20 with a period a day, 22 if every stage is an "at least" below a rating that starts above zero flow, and 100 with a shift at every reading. The slowest was 80 ms.

## 2027-01-08, at 5bb5a4b: a second review, and no bug found

### What I tried
- The package as a user gets it: `stet add` to a new project, README.md's four examples that show their answers, and a release.
- The parser against a separate model, on every text of up to six characters from `019.-+e<=` and a space, 500,000 random numbers with long zeros and exponents, and 60,000 short series with up to two slips each. Every reading, refusal and line number agreed.
- Whether answers are the closest true ones, by trying the values that the limits could stand for. They were, for the minimum, maximum and total of 22,620 days, and for 18,144 flows by a history, at and around cutoffs and a rating's ends.
- All of those inputs again, and test/any_cores.stet, in builds with `--dev`, `--min` and `--no-avx512`. Then 16 gauges that share one history, from a caller's own parallel loop and from tasks. No answer changed.
- A line of 50 MB, 26 million blank lines, an empty history, a day of 2^56 readings, and fifty years in pieces as small as one reading. Each took under a second.

### For the owner to decide
I saw each of these too, and none breaks a rule of README.md or NOTES.md. The rating, cutoff and coverage are as above.

9. **Arithmetic can drop a flood from a summary.** `900` plus an offset of `missing:equipment` is a plain gap, and so is `900` divided by `0`. With three readings of `2.00`, the maximum is then an exact `2.00 incomplete`. Yet `900` divided by `<=0.05` stops the summary, as a missing shift does.
10. **Bytes in another format can decode with no complaint.** All the readings from `0.01` to `10.00` are still valid if they're stored big-endian, and `1.20` becomes `<=-517984`. So are 717 of those 1,000 values as 32-bit floats. A read of `1.20, 1.21, 1.22` that starts one byte late gives three readings of `>=-520192`, with made-up warnings.
11. **Appending to cut text hides the cut.** If a logger stops after the `1` of `1.21`, and writes the line `1.22` when it restarts, `parse_lines` gives a clean `11.22`, and every later reading is one position early.
12. **Rounding can move a stage across the cutoff.** With a shift of `0.10`, 6.57 feet scaled to meters at two places is `2.00`, and gives an exact `13.80`. At four places it's `2.0025`, and gives `12.04`.
13. **One missing shift costs the time on both sides of it.** With shifts of `0.10`, `missing` and `0.10` thirty days apart, a steady stage of `1.50` has no daily mean for 60 days.
14. **A refusal of a long text is costly.** 26 million lines parse in 0.05 s and 224 MB, but with a last line that's bad or cut off, the refusal takes about 2.5 s and 624 MB. Fifty years of readings on one line, with commas between them, give an error message of 8.75 MB.
15. **Adding the package is slow.** `stet add` took over five minutes on four cores, and README.md doesn't warn of it. A build or a release then took a second or two.
