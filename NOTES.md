# Notes

## Open questions
None.

## Rules that must always hold
1. A missing reading is never treated as zero.
2. A value known only as a limit never becomes exact, and a limit that's worked out from others is still true.
3. A summary, a sum or a flow carries every warning from its inputs, even from those that it couldn't use. A flow's inputs include its period and the shifts that count.
4. A day with too few usable readings gets no average.
5. A reading takes four bytes, and what I stored is what I get back.
6. I get the plain code's answers whether I pass a series whole, in pieces or one reading at a time, on any number of cores.
7. A reading that was measured but can't be stated never drops out of a summary, or a summary of summaries, unless my policy rejects one of the warnings carried with it.
8. A code that I've named never gets a value, and naming it changes no other reading.
9. If I cut a printed series anywhere, it's refused, or gives just the first readings of that series, unchanged.
10. A history never turns a measured stage into a plain gap, unless my policy rejects one of the warnings carried with it.
11. A flow is true of its period's rating, cutoff and shift, whatever its limits stand for.
12. A flood that I know was above the cutoff gets the same flow, whatever its period's shifts are.
13. A shift's number can only change a flow if my policy doesn't reject that shift, and the flow then has all of its warnings.
14. A refusal's message stays short, however long the text is.

## Other rules
### Text and storage
- There's no bit left for an agency's own warning.
- `<0.05` is read as `<=0.05`. Blank text and a word of zeros are both `missing:unrecorded`.
- A number that doesn't fit, or an unknown warning, is refused and never rounded or dropped.
- `parse_lines` never skips a blank line. The first line that can't be read refuses them all, and a last line with no line feed is refused as `no_line_feed`, whatever it holds.
- A refusal's message shows the first 40 code points of its word, and then `...` if there were more. The `Unreadable` has the whole word.
- A logger's code matches a reading's value, whatever its places.

### Arithmetic and ratings
- A sum or a summary has the places of its most precise usable input. Products, quotients and flows have the places that the caller asks for.
- A result that needs more than six digits gives up places with no warning.
- If both inputs of arithmetic are unusable, the result has the first one's reason, unless only the second is `indeterminate`, `outside_rating` or `too_large`. Then it has the second's, even if the policy rejects either input.
- A result that could be anything, such as `<=1` plus `>=1`, is `missing:indeterminate`. Dividing by an exact zero gives `missing:zero_divisor`.
- If only the sign of a quotient is known, it's a limit of zero, so `>=1` over `>=3` is `>=0`.
- A limit times zero is still a limit, and a missing reading times zero is still missing.
- `estimated_when` only marks results that have a value. A policy that also rejects `estimated` will refuse those results as inputs to the next step.
- A refused rating names its point by an index from 0, and a refused history its period.

### Summaries
- No policy can leave a reading out for being a limit, or put half the limit in its place.
- A summary with too many plain gaps says `too_few`, whatever their reasons were.
- A mean gives each usable reading the same weight. It doesn't matter whether a day's gaps are together or apart.
- A minimum or a maximum can be exact on a day with limits, if no limit could be beyond it.

### Histories
- A period has its start and not its end. Only its own shifts matter, though they may lie outside it.
- At a shift's own position it alone counts, and between two, both count. A flood doesn't interrupt the line between them.
- A shift between two others keeps four places, however many digits that takes. It's rounded by its own kind, so two exact shifts follow the policy's ties even if the stage is a limit. Its sum with the stage is never rounded.
- A missing flow has the first reason that applies: the stage's own; `rejected`; `outside_rating` if no period has its position; and `indeterminate` if a shift that counts is missing, or the stage and those shifts have limits in both directions.
- A cutoff needn't lie within the rating. A stage is compared with it before any shift is added, and there's no blending. No shift is added to the number of an "at most" above it.
- A limit that reaches across a cutoff keeps the flow of its number, unless the flow from the cutoff's other side is beyond that, or can't be stated. Then it gets that one.
