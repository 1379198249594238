# readings
This Stet package turns a stream gauge's water levels into daily flows without losing the doubts about them. A measurement may be estimated, affected by ice, beyond the instrument's range or missing. The package keeps those marks with the number, in four bytes, and carries them through arithmetic, conversion and daily summaries.

## The words that it uses
- A **reading** is one measurement. It's exact, a limit, or missing for a reason, as in `missing:frozen`.
- A **limit** only says that the true value is at most or at least some number, as in `<=0.05` or `>=9.50`. The value may be that number itself.
- A **warning** is a doubt that any reading can carry, as in `1.40 ice`. The six are `estimated`, `ice`, `provisional`, `suspect`, `extrapolated` and `incomplete`.
- A **series** is a list of evenly spaced readings. It has no timestamps, so a reading's **position** gives its time.
- A **stage** is the height of the water, which is what a gauge measures. A **flow** is how much water passes in a second.
- A **rating** is a table of stages and their flows, which is read along straight lines between its points.
- A **shift** is a correction that's added to the stage before the rating is read, because weed or gravel has changed the channel.
- A **policy** holds your agency's choices, such as which warnings make it reject a reading. A reading is **usable** if it's neither missing nor rejected.

## From a logger's lines to daily flows
Run `stet add PATH/TO/THIS/FOLDER gauge/readings` in your project. **Adding the package takes minutes,** though later builds take seconds. Then put this in src/main.stet, and run it with `stet run`.

```stet
import gauge/readings { Coverage, Point, Policy, Rating, Warnings }

fn main() {
  // The logger writes a stage every six hours, or the code -9999 if it has none.
  logged = "1.20\n1.20\n1.40\n1.40\n"
    + "1.20\n1.40 ice\n-9999\n<0.30\n"
    + "-9999\n-9999\n1.20\n1.20\n"
  var stages = readings.parse_lines(logged)
  readings.make_codes_missing(edit stages, [-9999])

  policy = Policy {
    estimated_when: Warnings.of([:ice]),
    coverage: Coverage { usable: 3, out_of: 4 },
  }

  // The flows get two decimal places.
  rating = Rating.new([Point { stage: 0.2, flow: 0 }, Point { stage: 2.2, flow: 10 }], 2)
  flows = rating.flows(stages, policy)
  for i, day in readings.summarize_days(flows, 4, policy) {
    Console.print("day {i + 1}: {day.mean}")
  }
}
```

It prints each day's mean flow. The second is a limit because one of its stages was, and the third day has too few readings for a mean.

```text
day 1: 5.50
day 2: <=3.84 estimated ice incomplete
day 3: missing:too_few incomplete
```

demo/main.stet is a longer program, which compares two agencies' policies. A policy has these fields:

| Field | What it decides | Default |
|-|-|-|
| `rejects` | The warnings that make a reading unusable | None |
| `estimated_when` | The warnings that also mark a result as `estimated` | None |
| `coverage` | The share of the readings due that must be usable for a mean, minimum or maximum | All of them |
| `extrapolates` | Whether a stage above the rating gets an `extrapolated` flow from its last line, and not a limit | No |
| `ties` | Whether a half rounds `to_even` or `away_from_zero` | `to_even` |

## When the riverbed moves
A gauge gets a new rating every few years, and a shift at each visit in between. A **history** lists the **periods** for which its ratings served, each with its own shifts and warnings. Between two shifts, the correction follows a straight line. A flood drowns out weed and gravel, so a period can have a **cutoff**, which is the highest stage at which its shifts apply.

```stet
import gauge/readings { History, Period, Point, Policy, Rating, Reading, Shift }

fn main() {
  rating = Rating.new([Point { stage: 0.2, flow: 0 }, Point { stage: 2.2, flow: 10 }], 2)
  visit = Shift { position: 2, reading: Reading.parse("0.10 estimated") }
  history = History.new([
    Period { start: 0, end: 1, rating },
    Period { start: 2, rating, shifts: [visit], cutoff: 1.5 },  // The last period needn't end.
  ])

  var series = readings.parse_lines("1.50\n1.50\n1.50\n2.00\n<=1.55\n")
  history.convert_each(edit series, 0, Policy {})  // Its first reading is at position 0.
  for flow in series { Console.print("{flow}") }
}
```

No period has the second stage's position. The third stage is shifted, and the fourth is above the cutoff. The last could really be 1.50, so its flow has to allow for 7.00.

```text
6.50
missing:outside_rating
7.00 estimated
9.00
<=7.00 estimated
```

## What to watch out for
### A logger's codes
- **A code for no data, such as `-9999`, is parsed as a number.** Left in, it's averaged like any other, and can get a flow of exactly zero. Call `make_codes_missing` as soon as a series is parsed or decoded, before any offset or scaling.
- **Shifts and offsets need their codes named too.** An offset of `-9999` is added to every stage, and such a shift can give a clean `0.00` on both sides of it. Pass their readings through `make_codes_missing` first. Then the sums are `missing:unrecorded`, and the flows are `missing:indeterminate`.
- **A code that doesn't fit in a reading is refused.** Replace one such as `-9999.999` with `missing` in the text.

### Damaged files
- **There's no checksum, so keep your own** with each file, whether it's text or bytes. Most flipped bits give another valid reading, and can make a limit exact.
- **Bytes in another format can read as valid.** Stored big-endian, `1.20` decodes as `<=-517984`. Floats can pass too, and so can a read that starts a byte late.
- **Some cuts in text can't be seen.** `parse_lines` refuses a last line that has no line feed, but a cut between two lines just gives a shorter series. Text that has lost its start can read `<=0.05` as `0.05`.
- **Text that's appended to a cut line can read as valid.** If a logger stops after the `1` of `1.21`, and restarts with `1.22`, you get a clean `11.22`, and every later reading is one position early.
- **The `csv` package accepts a last cell that's cut off, and skips blank lines.** In a file of one column, write a gap as `missing`, or every later reading will move.

### Gaps in a summary
A reading that's `missing:indeterminate`, `missing:outside_rating` or `missing:too_large` was **measured but can't be stated**, and may be the flood that matters most. One of those makes all of a summary's results `missing:indeterminate`, however many readings are usable. Any other unusable reading is a **plain gap**, which only counts against `coverage`. So if your policy allows gaps, a flood or a limit can drop out, and leave an exact answer that's marked `incomplete`. **Only full coverage, which is the default, rules these out:**

- **A day with too few readings is a plain gap** in a summary of days, however high those readings were.
- **A reading with a rejected warning is a plain gap,** whatever its kind or reason.
- **A summary's results carry the warnings of the readings that it left out,** and `incomplete`. If ice is rejected, the mean of `2 ice, 900, 900, 900` is `900 ice incomplete`, which the next summary would reject in turn. So summarize results by a policy that rejects nothing, such as `Policy { ..strict, rejects: readings.no_warnings }`.
- **Arithmetic can't tell which input was the flood.** `900` plus `missing:equipment` is a plain gap, and so is `900` divided by `0`.
- **A dry river is a gap, and isn't zero.** The mean of `missing:dry, 4.00, 4.00, 4.00` is `4.00 incomplete`. To record no flow, write an exact zero.

### Shifts and cutoffs
- **There's no shift before a period's first, and its last holds from then on.**
- **A missing shift costs the time on both sides of it.** Between the shift before it and the one after, only a stage that's surely above the cutoff gets a flow. With visits thirty days apart, that's sixty days.
- **An "at most" above the cutoff may have been low water, so the shifts still count.** Its flow has their warnings, and it gets none if a shift is rejected, is missing or is an "at least".
- **A limit that reaches across the cutoff gets a flow that's true on both sides.** That may be looser than its number's flow, or missing.

### Rounding and range
- **Rounding can move a stage across a cutoff.** 6.57 feet is `2.00` meters at two places, which a cutoff of 2 shifts. At four places it's `2.0025`, which isn't shifted.
- **A rounded result is taken at its word by the next step.** A flow of 0.0025 that became `0.00` scales to a day's volume of exactly zero.
- **A mean has its readings' places,** so that of `0, 0, 0, 1` is exactly `0`. Scale the readings to more places first.
- **A reading has six digits, and from 4 to -3 decimal places,** so it runs from 0.0001 to 999,999,000, of either sign. A day's volume at 12,000 a second is `missing:too_large`, unless it's in larger units.

### Panics
A result that can't be worked out is a missing reading that says why. The only calls that panic are a caller's mistakes: more readings than were due, no readings per day, a denominator below 1, a series that runs past position 2^56, or a number outside its type's range.

## The calls
NOTES.md has their finer rules, and word.stet lays out a reading's bits.

| To | Call |
|-|-|
| Make a reading | `Reading.exact(125, 2)` for 1.25, `Reading.at_most`, `Reading.at_least`, `Reading.missing(:dry)`, `Reading.parse(text)` |
| Look at one | `value()`, `kind()`, `places()`, `warnings()`, or print it. JSON uses the same text |
| Change its warnings | `marked(:ice)`, `unmarked(:provisional)` |
| Calculate | `plus`, `minus`, `negated`, `times`, `divided_by`, `scaled` |
| Clean, correct or scale a series in place | `make_codes_missing`, `add_to_each`, `scale_each` |
| Convert by a rating | `Rating.new`, and then `flow` for one stage, `flows` for a series, or `convert_each` in place |
| Convert by a history | `History.new`, and then `flow` or `convert_each` |
| Get a mean, minimum, maximum and total | `summarize`, or `summarize_days` for each day |
| Store | `encode` and `decode`, or `bits()` and `Reading.from_bits` |
| Read or print a reading to a line | `parse_lines`, which says which line it couldn't read, and `to_lines` |

## Speed
For a long series, use the calls that take all of it. They use all the cores, or as many as `STET_CORES` allows. bench/archive.stet times 100 gauges of fifty years each, or 175 million readings, of which a tenth are parsed and printed. These times are from four cores, and a busy machine can take 60% longer.

| | Whole series | Your own loops |
|-|-:|-:|
| Decode | 53 ms | 44 ms |
| Parse | 31 ms | 341 ms |
| Add an offset | 27 ms | 292 ms |
| Convert to meters | 40 ms | 350 ms |
| Convert to flows | 67 ms | 102 ms |
| Summarize by day | 57 ms | 58 ms |
| Encode | 44 ms | 35 ms |
| Print | 30 ms | 352 ms |
| **In all** | **0.35 s** | **1.6 s** |
| Peak memory | 34 MB | 55 MB |

On one core, the first column comes to about a second. The fast paths are for exact readings with the same places, whatever their gaps and warnings, and bench/unusual.stet times input that misses them. Scaling is also slower for a tie, for readings over ten million, and for a ratio that keeps changing, is over two million or has a term over four trillion. Refusing a long text is slow: 26 million lines parse in 0.03 s, but take about 2 s and three times the memory if the last is bad.

In bench/history.stet, a history with a shift each month converts fifty years in 3 ms, against 0.7 ms for one rating. It takes 10 to 15 ms if every stage is a limit that reaches across the cutoff or has no flow in the rating, or if the ratings have 10,000 points. A period a day takes 40 ms, and a shift at every reading 80 ms. A history's `flow` takes about 100 ns, so your own loop is some fifty times slower than `convert_each`, except on a piece with fewer readings than its rating has points.

## What's proved
The compiler proves these for every input and policy. proved.stet says where each claim is. A result is **true** if, whatever values its inputs' limits stand for, a limit holds and an exact result is right to its last place.

**Arithmetic and ratings** (`plus`, `minus`, `times`, `divided_by`, `scaled` and a rating's `flow`)
- The result is true. A missing or rejected input gives a missing result, and a limit never gives an exact one.
- The result has every warning of its inputs. It gains `estimated` just when `estimated_when` says so, `extrapolated` just when the rating was extended, and no other.
- Usable inputs get an answer, unless the true result could be anything, the divisor could be zero or the stage is outside the rating. It's exact if they are, and off by less than one in its last place. It only gives up places, or is `too_large`, if it has to.
- Below a rating, a flow is true of any from zero up to the first point's. Above it, unless the policy extrapolates, it's true of any from the last point's up.
- An exact, usable stage outside the rating gets the nearest point's flow as a limit, unless it's extrapolated. Below a point of no flow, it gets exactly zero.
- Arithmetic on two readings keeps the reason of one that was measured but can't be stated.

**Histories**
- A history is refused just when its periods or shifts are out of order, or a period is empty or overlaps another. The refusal names the first fault.
- A flow is true of the rating at the stage plus its shift, or at the stage alone if that's really above the cutoff. A shift between two others is first rounded to four places.
- An exact stage or an "at least" above the cutoff gets the rating's own flow, with the period's warnings. For every other stage, the shifts at its position count. A cutoff changes nothing for a stage that's missing, or surely not above it.
- A flow has every warning of its stage, its period and the shifts that count, and only gains those that the policy asks for. It's only exact if the stage and those shifts are. It's missing if one of them is, if a warning of theirs or the period's is rejected, or if no period has its position.
- A flow never depends on the value of a rejected shift, and has all the warnings of any shift whose value could change it.
- A measured stage never becomes a plain gap, unless the policy rejects one of its flow's warnings. If nothing is rejected, an exact stage and exact shifts whose sum is within the rating get an exact flow.

**Summaries** (`summarize`, and each day of `summarize_days`)
- All four results are true of the usable readings. A usable limit makes the mean and the total limits in the same direction, or missing.
- They have every warning of every reading, used or not, and `incomplete` if any that was due wasn't usable. They gain `estimated` as above, and no other.
- All four are `missing:indeterminate` together just when a reading that isn't rejected was measured but can't be stated. That holds for summaries of summaries too.
- There's no mean, minimum or maximum if too few readings are usable, and no total unless every reading that was due is.
- Otherwise each has a value, except a mean or total of limits in both directions, or a total that's too large. They're exact if all the usable readings are.

**Series, text and storage**
- The calls on a whole series give just what simple code does one reading at a time, so a record gets the same flows whole or in pieces.
- `make_codes_missing` makes each exact reading that equals a code `missing:unrecorded`, with the same warnings, and changes no other.
- A printed reading or series parses back unchanged, and `decode` gives back what `encode` was given, at four bytes a reading.
- If a printed series loses its end, `parse_lines` refuses it, or gives just its first readings, unchanged.
- Text that parses has just the warnings that were written. It's a limit if it starts with `<` or `>`, and missing if it's blank or says so. A refusal's message is at most 260 bytes.
- A new reading holds just what it was given, and every reading that the package makes is valid. No index or sum in the package can go out of range.
- `Rating.new` accepts a table just when it has two or more points, none is `out_of_range`, its stages rise and its flows never fall.

Most of these are about one call, and take its inputs at their word. That's why the traps above remain.

## What's only tested
- Real threads give the same answers, on 1, 2, 3, 4, 7 and 16 cores. A proof takes a parallel loop's passes in order.
- `to_lines` and `parse_lines` don't panic. They check their own measurements on every call, and their proofs are of the calls that pass.
- Ties round as the policy says, and a missing result of arithmetic or a rating has the right reason, other than as above.
- A limit is as close as it can be, and isn't needlessly missing, in three cases. They're a minimum or maximum among limits, a limit outside the rating, and a history's flow that involves a limit or lies outside the rating. Such a minimum or maximum is exact when it can be.
- A history marks a flow `extrapolated` just when it extends the rating.
- A rating's point is `out_of_range` just when its flow is negative, or a value is too large for a reading.
- Text that the package doesn't print, such as `.5` or `1.5E-3`, gives the right number or is refused. A refusal of text, bytes or a rating names the right place and problem.
- Ordinary readings really take the fast paths.

The tests also compare summaries and a history's flows with a separate model, take 26 million readings from storage to daily means, and try every number that a reading can have.
