# Notes

## Open questions
SPEC.md is a brief, so these were decided here. The owner may want them otherwise.
- **How few usable readings are too few?** The agency says, as a share of those that were due. If it doesn't, they all have to be usable.
- **Is a reading that's known only as a limit usable?** Yes, and the mean and total are then limits too. No policy can leave limits out or put half the limit in their place, since either would give an exact answer that nobody measured.
- **Does a day with a gap have a total?** No, even if it has a mean. Adding up the rest would count the gap as zero.
- **How are the 32 bits shared?** Six digits, eight choices of decimal places, four kinds and six warnings. No bit is left for a warning of an agency's own.

## Rules that must always hold
1. A missing reading is never treated as zero.
2. A value known only as a limit never becomes exact, and a limit that's worked out from others is still true.
3. A summary, a sum or a flow carries every warning from its inputs, even from those that it couldn't use.
4. A day with too few usable readings gets no average.
5. A reading takes four bytes, and what I stored is what I get back.
6. The fast path gives the same answers as taking the readings one at a time.
