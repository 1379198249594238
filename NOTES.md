# Notes

## Open questions
None.

## Rules that must always hold
1. A missing reading is never treated as zero.
2. A value known only as a limit never becomes exact, and a limit that's worked out from others is still true.
3. A summary, a sum or a flow carries every warning from its inputs, even from those that it couldn't use. A flow's inputs include its period and the shifts that count.
4. A day with too few usable readings gets no average.
5. A reading takes four bytes, and what I stored is what I get back.
6. I get the plain code's answers whether I pass a series whole, in pieces or one reading at a time, on any number of cores.
7. A reading that was measured but can't be stated never drops out of a summary, or a summary of summaries, unless my policy rejects one of the warnings carried with it.
8. A code that I've named never gets a value, and naming it changes no other reading.
9. If I cut a printed series anywhere, it's refused, or gives just the first readings of that series, unchanged.
10. A history never turns a measured stage into a plain gap, unless my policy rejects one of the warnings carried with it.
11. A flow is true of its period's rating, cutoff and shift, whatever its limits stand for.
12. A flood that I know was above the cutoff gets the same flow, whatever its period's shifts are.
13. A shift's number can only change a flow if my policy doesn't reject that shift, and the flow then has all of its warnings.
14. A refusal's message stays short, however long the text is.

## Other rules
- No policy can leave a reading out for being a limit, or put half the limit in its place.
- There's no bit left for an agency's own warning. Nothing holds a billion, so a day's volume at 12,000 a second is `missing:too_large` unless it's in larger units.
- A mean has its readings' places, so the mean of 0, 0, 0 and 1 is exactly 0. A caller can scale the readings to more places first.
- A limit includes its own value, so `<0.05` is read as `<=0.05`.
- Blank text is read as `missing:unrecorded`. A number that doesn't fit, or an unknown warning, is refused and never rounded or dropped.
- In a series of lines, a blank line is a missing reading and is never skipped. One line that can't be read refuses them all. The `csv` package does skip blank lines, so write a gap in a CSV file of one column as `missing`.
- A `dry` reading is missing like any other. To record no flow, write an exact zero.
- A sum or a summary has the places of its most precise input. Products, quotients and flows have the places that the caller asks for.
- A result that needs more than six digits gives up places, with no warning. If it doesn't fit in thousands either, it's `missing:too_large`.
- If both inputs of arithmetic are unusable, the result has the first one's reason, unless only the second is `indeterminate`, `outside_rating` or `too_large`. Then it has the second's, even if the policy rejects either input.
- A summary with too many plain gaps says `too_few`, whatever their reasons were.
- If only the sign of a quotient is known, it's a limit of zero, so `>=1` over `>=3` is `>=0`.
- A limit times zero is still a limit, and a missing reading times zero is still missing.
- A refused rating names its point by an index from 0.
- A mean gives each usable reading the same weight, so readings should be evenly spaced. It doesn't matter whether a day's gaps are together or apart.
- A minimum or a maximum can be exact on a day with limits, if no limit could be beyond it.
- `estimated_when` only marks results that have a value. A policy that also rejects `estimated` will refuse those results as inputs to the next step.
- A shift between two others keeps four places, however many digits that takes. It's rounded by its own kind, so two exact shifts follow the policy's ties even if the stage is a limit.
- A limit that reaches across a cutoff keeps the flow of its number, unless the flow from the cutoff's other side is beyond that, or can't be stated. Then it gets that one.
