# readings
A 32-bit measurement for stream gauges. It packs a value, its decimal places and its quality marks into one word, so that warnings survive conversion, totals and daily averages.

Add it to a Stet project with `stet add PATH/TO/THIS/FOLDER gauge/readings`, and then:

```stet
import gauge/readings { Coverage, Point, Policy, Rating, Reading, Warnings }

fn main() {
  policy = Policy {
    estimated_when: Warnings.of([:ice]),
    coverage: Coverage { usable: 3, out_of: 4 },
  }

  rating = Rating.new([Point { stage: 0.2, flow: 0 }, Point { stage: 2.2, flow: 10 }], 2)
  stages = ["1.20", "1.40 ice", "missing:equipment", "<0.30"].map(text => Reading.parse(text))
  day = readings.summarize(rating.flows(stages, policy), 4, policy)  // Four readings were due.
  Console.print("{day.mean}")  // <=3.84 estimated ice incomplete

  match day.mean.value() {
    :exact(flow) => Console.print("The mean flow was {flow}.")
    :at_most(_) | :at_least(_) => Console.print("Only a limit is known.")
    :missing(reason) => Console.print("There's no mean: {reason.name}.")
  }
}
```

demo/main.stet is a longer program, which `stet build demo/main.stet -o tmp/demo` builds.

## A reading
| Part | What it can be |
|-|-|
| Number | Up to six digits, of either sign |
| Places | From 4 (ten-thousandths) to -3 (thousands), so values run from 0.0001 to 999,999,000 |
| Kind | `exact`, `at_most`, `at_least`, or `missing` with a reason such as `equipment`, `frozen` or `dry` |
| Warnings | Any of `estimated`, `ice`, `provisional`, `suspect`, `extrapolated` and `incomplete` |

The bits are laid out at the top of word.stet. A word of zeros is a missing reading. A series is a `List<Reading>`, which takes four bytes a reading in memory too. It has no timestamps: a reading's position gives its time.

| To | Call |
|-|-|
| Make one | `Reading.exact(125, 2)` for 1.25, `Reading.at_most`, `Reading.at_least`, `Reading.missing(:dry)`, `Reading.parse(text)` |
| Look at one | `value()`, `kind()`, `places()`, `warnings()`, or print it. JSON uses the same text |
| Change its warnings | `marked(:ice)`, `unmarked(:provisional)` |
| Calculate | `plus`, `minus`, `negated`, `times`, `divided_by`, `scaled` |
| Make a logger's codes for no data missing | `make_codes_missing` |
| Correct or scale a series in place | `add_to_each`, `scale_each` |
| Convert stage to flow | `Rating.new(points, places)`, and then `flow` for one reading, `flows` for a series, or `convert_each` to change one in place |
| Convert by the ratings and shifts of the time | `History.new(periods)`, and then `flow` for one reading, or `convert_each` for a series in place |
| Get a mean, minimum, maximum and total | `summarize` for one period, `summarize_days` for a series |
| Store | `encode` and `decode`, or `bits()` and `Reading.from_bits` |
| Read or print a series, a reading to a line | `parse_lines`, which says which line it couldn't read, and `to_lines` |

A result that can't be worked out is a missing reading that says why, such as `missing:indeterminate` for "at most 1" plus "at least 1". Arithmetic keeps the reason of an input that's `indeterminate`, `outside_rating` or `too_large`, whichever side it's on. The only calls that panic are a caller's mistakes: more readings than were due, no readings per day, a denominator below 1, a series that runs past position 2^56, or a number outside its type's range.

## A gauge's history
A riverbed moves, so a gauge gets a new rating every few years, and a shift at each visit in between. Describe those once, and convert the record by them. A position counts readings from the start of the record, from 0 to 2^56.

```stet
history = History.new([
  Period { start: 0, end: 2, rating },  // The rating of the first example.
  Period {
    start: 3,  // The last period needn't end.
    rating,
    warnings: Warnings.of([:provisional]),
    shifts: [
      Shift { position: 3, reading: Reading.parse("0.10") },
      Shift { position: 7, reading: Reading.parse("-0.10 estimated") },
    ],
  },
])

var series = readings.parse_lines("1.20\n1.20\n1.20\n1.20\n")
history.convert_each(edit series, 1, policy)  // Its first reading is at position 1.
// 5.00, missing:outside_rating, 5.50 provisional, 5.25 estimated provisional

later = history.flow(Reading.parse("1.20"), 9, policy)  // 4.50 estimated provisional
```

A period has its start and not its end. `History.new` refuses the first period that `ends_too_soon`, `starts_too_soon` or has `shifts_not_rising`, and gives its index from 0.

Only the shifts of a position's own period matter, though they may lie outside it. **There's no shift before the first, and the last holds from then on.** At a shift's own position it alone counts. Between two, both count, and the straight line between them is rounded to four places. Its sum with the stage is never rounded, and is a limit if the stage or a shift that counts is.

A flow has every warning of its stage, its period and the shifts that count. The first of these that applies makes it missing:

| If | The reason is |
|-|-|
| The stage is missing | The stage's |
| The policy rejects one of those warnings | `rejected` |
| No period has the position | `outside_rating` |
| A shift that counts is missing, or the stage and those shifts have limits in both directions | `indeterminate` |

### A cutoff
Weed or gravel changes the flow at low water, but a flood drowns it out. So a period can have a `cutoff`, the highest stage at which its shifts apply. It needn't lie within the rating.

```stet
shifts: List<Shift> = [Shift { position: 0, reading: Reading.parse("0.10 estimated") }]
history = History.new([Period { start: 0, rating, shifts, cutoff: 1.5 }])

var series = readings.parse_lines("1.50\n2.00\n<=2.00\n<=1.55\n>=1.45\n")
history.convert_each(edit series, 0, policy)
// 7.00 estimated, 9.00, <=9.00 estimated, <=7.00 estimated, >=6.50 estimated
```

If an exact stage or an "at least" is above the cutoff before any shift is added, no shift counts, even one that's missing, a limit or rejected. The flow is the rating's for the stage alone, with the warnings of the stage and the period. There's no blending, and a flood doesn't interrupt the line between two shifts.

**An "at most" above the cutoff may have been low water, so the shifts at its position always count.** They aren't added to its number, but its flow has their warnings, and is missing for the same reasons as at low water. So it gets no flow if a shift is rejected, is missing or is an "at least".

**A limit that reaches across the cutoff gets a flow that's true on both sides.** Above, `<=1.55` could be 1.50, whose flow is 7.00, so it doesn't get its number's `<=6.75`. And `>=1.45` could be just over 1.50, whose flow is just over 6.50. Where its number's flow could be false like that, it gets the limit from the other side, or is missing if there's none.

## Damaged files
Every line of a series needs its line feed. If the last has none, it may be cut off, so `parse_lines` refuses it with the problem `:no_line_feed`, unless an earlier line can't be read. **A cut between two lines can't be seen,** and just gives a shorter series.

A refusal's message shows at most the first 40 characters (Unicode code points) of the word that it names, and then `...` if there were more. The `Unreadable` itself still has the whole word.

**There's no checksum, so keep your own** with each file, whether it's text or bytes. Most flipped bits in a stored reading give another valid one, and can make a limit exact.

## A logger's codes
**Parsing reads a code for no data, such as `-9999`, as a number.** Left in, it's averaged like any other, and a rating can give it a flow of exactly zero. So name your logger's codes as soon as a series is parsed or decoded, before any offset or scaling changes them:

```stet
var stages = readings.parse_lines("1.20\n-9999 ice\n")
readings.make_codes_missing(edit stages, [-9999, 999.9])  // 1.20, missing:unrecorded ice
readings.add_to_each(edit stages, datum_offset, policy)
```

**Shifts and offsets need their codes named too, before they're used.** An offset of `-9999` is added to every stage. With shifts of `0` at position 0 and `-9999` at 4, a stage of `1.50` gets a clean `0.00` from position 1 on. So pass their readings through `make_codes_missing` first. Then the sums are `missing:unrecorded`, and those flows are `missing:indeterminate`.

```stet
var visits = readings.parse_lines("0\n-9999\n")
readings.make_codes_missing(edit visits, [-9999])
shifts = List.filled_by(visits.size, i => Shift { position: 4 * i, reading: visits[i] })
```

A code matches an exact reading of that value, whatever its places. A limit is never a code. One that doesn't fit in a reading, such as `-9999.999`, is refused by the parser, so replace it with `missing` in the text.

## A policy
| Field | What it decides | Default |
|-|-|-|
| `rejects` | The warnings that make a reading unusable | None |
| `estimated_when` | The warnings that also mark a result as `estimated` | None |
| `coverage` | The share of a period's readings that must be usable for a mean | All of them |
| `extrapolates` | Whether a stage above the rating gets an `extrapolated` flow, and not a limit | No |
| `ties` | Whether a half rounds `to_even` or `away_from_zero` | `to_even` |

## Gaps in a summary
A reading that's `missing:indeterminate`, `missing:outside_rating` or `missing:too_large` was measured but can't be stated, and may be the flood that matters most. If a period has one, its mean, minimum, maximum and total are all `missing:indeterminate`, however many readings are usable. So are those of a summary of such results.

That rule has three limits. Each leaves a plain gap, which only counts against `coverage`:
- Every other reason is a plain gap, `too_few` included. So a day with too few readings can drop out of a summary of days, however high those readings were.
- So is a reading with a warning that the policy rejects, whatever its kind or reason. A summary's results carry all of their period's warnings, and `incomplete` if it had a gap, so rejecting any of those makes them plain gaps in the next summary.
- Arithmetic can't tell which input was the flood, so `900` plus `missing:equipment` is `missing:equipment`, and `900` divided by `0` is `missing:zero_divisor`. If 3 readings out of 4 are enough, the maximum of either and `2, 2, 2` is `2 incomplete`. **Only full coverage rules these out.** That's the default, and gives `missing:too_few incomplete`.

### Summaries of summaries
**Summarize results by a policy that rejects nothing.** The first summary has already left out the readings that you reject, but its results still carry their warnings, and a daily mean can't be told from any other reading. Here the ice breaks up, and the day's mean uses no icy reading:

```stet
strict = Policy { rejects: Warnings.of([:ice]), coverage: Coverage { usable: 3, out_of: 4 } }
flood = readings.summarize(readings.parse_lines("2 ice\n900\n900\n900\n"), 4, strict)
low = Reading.parse("2")
means = [flood.mean, low, low, low]  // 900 ice incomplete, 2, 2, 2

lenient = Policy { ..strict, rejects: readings.no_warnings }
highest = readings.summarize(means, 4, lenient).maximum  // 900 ice incomplete
without_flood = readings.summarize(means, 4, strict).maximum  // 2 ice incomplete
```

## Speed
For a long series, use the calls that take all of it. They give the same answers as a loop over its readings, but use all the cores, or as many as `STET_CORES` allows, and most use vector code.

```stet
var series = readings.decode(stored)  // Or readings.parse_lines(text)
readings.make_codes_missing(edit series, [-9999])
readings.add_to_each(edit series, datum_offset, policy)
readings.scale_each(edit series, 3048, 10_000, 3, policy)  // From feet to meters
rating.convert_each(edit series, policy)
days = readings.summarize_days(series, 96, policy)
```

bench/archive.stet times that, apart from the codes, on 100 gauges of fifty years each, 175 million readings in all. One gauge in ten arrives as text and is printed. These times are from four cores, and a busy machine took up to 60% longer.

| | Whole series | A caller's own loops | Before tuning |
|-|-:|-:|-:|
| Decode | 42 ms | 39 ms | 276 ms |
| Parse | 32 ms | 337 ms | 1,151 ms |
| Add an offset | 24 ms | 302 ms | 2,313 ms |
| Convert to meters | 38 ms | 388 ms | 2,859 ms |
| Convert to flows | 69 ms | 100 ms | 713 ms |
| Summarize by day | 57 ms | 55 ms | 332 ms |
| Encode | 35 ms | 32 ms | 154 ms |
| Print | 32 ms | 375 ms | 711 ms |
| **In all** | **0.33 s** | **1.6 s** | **8.5 s** |
| Peak memory | 33 MB | 54 MB | 64 MB |

On one core, the first column comes to 0.83 s. Most of its memory is the gauge's own series, bytes and text.

The fast paths are for exact readings with the same places, whatever their gaps and warnings. bench/unusual.stet times input that misses them. Tuning made a call on a tiny series some 20 to 40 ns slower, and adding to, parsing or printing a limit about a fifth slower. On one core, `flows` takes up to 2.5 times as long as it did for a series that's all limits, or whose stages are few and far apart.

Scaling multiplies by a fixed-point ratio, which a loop works out once. So `scaled` takes about 1 ns in a loop, and about 10 ns if its ratio changes at every call. It takes the plain code's time for a tie, for a ratio that's over two million or has a term over four trillion, and increasingly for readings over ten million.

bench/history.stet converts fifty years at 96 a day by twenty periods, with a shift each month. **That takes 3.5 ms on four cores, against 0.7 ms by one rating,** or 13 ms against 2.2 ms on one core. It's the same with a cutoff in each period, even if the shifts are missing. Its other records take up to about seven times as long as by one rating, or nine without AVX-512. The exception is one in which every stage is a limit that reaches just across the cutoff, which takes 11 to 13 times. A history's `flow` takes about 100 ns, so a loop of your own is some fifty times slower than `convert_each`, except on a piece with fewer readings than its rating has points.

## What's proved
For arithmetic (`plus`, `minus`, `times`, `divided_by` and `scaled`) and for a rating's `flow`, under every policy:
- A missing or rejected input gives a missing result, and a limit never gives an exact one.
- The result has every warning of its inputs. It gains `estimated` just when `estimated_when` says so, `extrapolated` just when the rating was extended, and no other.
- The result is true, whatever values the inputs' limits stand for. A limit holds, and an exact result is right to its last place.
- For a flow, that's by the rating's straight lines. Below the first point, it's true of any flow from zero up to that point's. Above the last, unless the policy extrapolates, it's true of any flow from that point's up.
- Exact, usable inputs get an exact result, unless the divisor is zero or the stage is outside the rating. It only gives up places if it needs more than six digits, and is only `too_large` beyond 999,999,000.
- Arithmetic on usable limits gets a limit in the same way, unless the true result could be anything or the divisor could be zero. So does a usable limit that's converted within the rating. Rounding loosens it by less than one in its last place.
- An exact, usable stage outside the rating gets the nearest point's flow as a limit, unless it's extrapolated. Below a point of no flow, it gets exactly zero.

Arithmetic also keeps the reason of an input that was measured but can't be stated, and the first one's if both were.

For a history, under every policy:
- It's refused just when a period `ends_too_soon`, `starts_too_soon` or has `shifts_not_rising`, and the refusal names the first such fault.
- A stage that was measured gets a flow with a value, or one that's `indeterminate`, `outside_rating` or `too_large`, unless the policy rejects one of that flow's warnings.
- A flow is true, whatever values the limits stand for. The true flow is the rating's for the stage plus its shift, or for the stage alone if that's really above the cutoff. Between two shifts, the shift follows a straight line, rounded to four places by the policy's ties.
- A flow has every warning of its stage, its period and the shifts that count, and is only exact if the stage and those shifts are. It gains `estimated` as above, `extrapolated` only if the policy extrapolates, and no other.
- If a row of the table in "A gauge's history" applies, the flow is missing, for the first such reason.
- An exact stage or an "at least" above the cutoff gets the rating's own flow, with the period's warnings, whatever the shifts are. For every other stage, including an "at most" there, the shifts at its position count.
- A flow never depends on the value of a shift that the policy rejects. If a shift's value could change a flow, that flow has all of the shift's warnings.
- A missing stage gets just the flow that it would with no cutoff. So does an exact stage or an "at most" that's at or below the cutoff.
- If the stage and the shifts that count are exact, and their sum is within the rating, they get an exact flow, with as many of its places as fit, unless the policy rejects one of their warnings or the period's.
- Its `convert_each` gives each reading just what its `flow` does at its position, so a record gets the same flows whole or in pieces.

For `summarize`, and for each day of `summarize_days`:
- All four results have every warning of every reading, used or not, and `incomplete` if any that was due wasn't usable. They gain `estimated` as above, and no other.
- All four are `missing:indeterminate` together just when a reading that isn't rejected was measured but can't be stated. A summary that takes in one of those results is the same, unless the policy rejects one of that result's warnings.
- There's no mean, minimum or maximum if too few readings are usable, and no total unless every reading that was due is.
- All four are true of the usable readings, whatever their limits stand for. A usable limit makes the mean and the total limits in the same direction, or missing.
- With enough readings, and only plain gaps, there's a minimum and a maximum, and they're exact if all the usable readings are. There's a mean too, and with no gap a total, unless there are limits in both directions or the total is too large. Each has the places of the most precise usable reading, or as many as fit.

For whole series and text:
- `add_to_each`, `scale_each`, `flows`, `convert_each`, `parse_lines` and `to_lines` give just what the plain code does one reading at a time, and so do the shortcuts in `plus`, `scaled`, `summarize`, printing and parsing. `parse_lines` also refuses the same line for the same reason.
- `make_codes_missing` makes each exact reading that equals a code `missing:unrecorded`, with the same warnings, and leaves every other bit for bit in its place.
- A printed reading or series parses back to the same words, with every gap, limit and warning.
- If a printed series loses its end, `parse_lines` refuses it, or gives just its first readings, unchanged. It always refuses a last line that has no line feed.
- Text that parses has just the warnings that were written. It's a limit if it starts with `<` or `>`, and missing if it's blank or says so. The reader that JSON and CSV call gives what `Reading.parse` does.
- The message of a refusal by `Reading.parse` or `parse_lines` is at most 260 bytes, however long the text is.
- `decode` gives back what `encode` was given, at four bytes a reading.

Also, a new reading or set of warnings holds just what it was given. `Rating.new` accepts a table just when it has two or more points, none is `out_of_range`, its stages rise and its flows never fall. Every word that the package makes is a valid reading, and no index or sum in it can go out of range.

The claims are on the functions themselves, and in proved.stet, rating_proof.stet, history_proof.stet, summary_proof.stet and text_proof.stet.

## Where the proofs stop
- **One step at a time.** Most of the rules are about one call. If a step turns a limit into a plain gap, as by rejecting it or adding a missing reading to it, a later summary only sees that gap, and a policy that allows gaps can give it an exact answer that's marked `incomplete`.
- **Inputs are taken at their word.** That includes one that an earlier step rounded, so a flow of 0.0025 that became `0.00` scales to a day's volume of exactly zero.
- **Other damage.** Text that has lost its start can be misread, as when `<=0.05` becomes `0.05`. So can a CSV file that's cut off in its last cell.
- **Threads.** A proof takes a parallel loop's passes in order. That real threads give the same answers is tested, by test/any_cores.sh, on 1, 2, 3, 4, 7 and 16 cores.
- **Checks at run time.** `to_lines` and `parse_lines` check their own measurements on every call, and would panic if one were wrong. Their proofs are of the calls that don't, and it's only tested that none does.

These are only tested:
- Which way a tie rounds, and which reason a missing result of arithmetic or a rating's `flow` gives, other than as above.
- On a day with limits, when a minimum or a maximum is exact, and that it's the closest limit when it isn't.
- Which flow a limit outside the rating gets, if it isn't extrapolated. It's only proved to be true, as a missing one would be.
- That a history's flow is the closest limit, and not a looser one or missing, if the stage or a shift is a limit or their sum is outside the rating.
- That a limit which reaches across a cutoff keeps its number's flow, unless the other side's is beyond it or missing.
- That a history marks a flow `extrapolated` whenever it extends the rating, and only then.
- Which points of a rating are `out_of_range`: those with a negative flow, or a value too large for a reading.
- Which number is read from text that the package doesn't print, such as `.5` or `1.5E-3`, which text is refused, the line, problem and word that a refusal names, and how much of that word its message shows.
- That ordinary readings really take the fast paths.

Each fast path is also compared with the plain code on generated series, and summaries and a history's flows with models in test/model.tests. test/decades.stet takes 26 million readings from storage to daily means and through a history with and without cutoffs, and test/every_number.stet prints, parses, corrects and scales every number that a reading can have.
