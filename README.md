# readings
A 32-bit measurement for stream gauges. It packs a value, its decimal places and its quality marks into one word, so that warnings survive conversion, totals and daily averages.

Add it to a Stet project with `stet add PATH/TO/THIS/FOLDER gauge/readings`, and then:

```stet
import gauge/readings { Coverage, Point, Policy, Rating, Reading, Warnings }

fn main() {
  policy = Policy {
    estimated_when: Warnings.of([:ice]),
    coverage: Coverage { usable: 3, out_of: 4 },
  }

  rating = Rating.new([Point { stage: 0.2, flow: 0 }, Point { stage: 2.2, flow: 10 }], 2)
  stages = ["1.20", "1.40 ice", "missing:equipment", "<0.30"].map(text => Reading.parse(text))
  day = readings.summarize(rating.flows(stages, policy), 4, policy)  // Four readings were due.
  Console.print("{day.mean}")  // <=3.84 estimated ice incomplete

  match day.mean.value() {
    :exact(flow) => Console.print("The mean flow was {flow}.")
    :at_most(_) | :at_least(_) => Console.print("Only a limit is known.")
    :missing(reason) => Console.print("There's no mean: {reason.name}.")
  }
}
```

demo/main.stet is a longer program, which `stet build demo/main.stet -o tmp/demo` builds.

## A reading
| Part | What it can be |
|-|-|
| Number | Up to six digits, of either sign |
| Places | From 4 (ten-thousandths) to -3 (thousands), so values run from 0.0001 to 999,999,000 |
| Kind | `exact`, `at_most`, `at_least`, or `missing` with a reason such as `equipment`, `frozen` or `dry` |
| Warnings | Any of `estimated`, `ice`, `provisional`, `suspect`, `extrapolated` and `incomplete` |

The bits are laid out at the top of word.stet. A word of zeros is a missing reading. A series is a `List<Reading>`, which takes four bytes a reading in memory too. It has no timestamps: a reading's position gives its time.

| To | Call |
|-|-|
| Make one | `Reading.exact(125, 2)` for 1.25, `Reading.at_most`, `Reading.at_least`, `Reading.missing(:dry)`, `Reading.parse(text)` |
| Look at one | `value()`, `kind()`, `places()`, `warnings()`, or print it. JSON uses the same text |
| Change its warnings | `marked(:ice)`, `unmarked(:provisional)` |
| Calculate | `plus`, `minus`, `negated`, `times`, `divided_by`, `scaled` |
| Correct or scale a series in place | `add_to_each`, `scale_each` |
| Convert stage to flow | `Rating.new(points, places)`, and then `flow` for one reading, `flows` for a series, or `convert_each` to change one in place |
| Get a mean, minimum, maximum and total | `summarize` for one period, `summarize_days` for a series |
| Store | `encode` and `decode`, or `bits()` and `Reading.from_bits` |
| Read or print a series, a reading to a line | `parse_lines`, which says which line it couldn't read, and `to_lines` |

A result that can't be worked out is a missing reading that says why, such as `missing:indeterminate` for "at most 1" plus "at least 1". The only calls that panic are a caller's mistakes: more readings than were due, no readings per day, a denominator below 1, or a number outside its type's range.

## A policy
| Field | What it decides | Default |
|-|-|-|
| `rejects` | The warnings that make a reading unusable | None |
| `estimated_when` | The warnings that also mark a result as `estimated` | None |
| `coverage` | The share of a period's readings that must be usable for a mean | All of them |
| `extrapolates` | Whether a stage above the rating gets an `extrapolated` flow, and not a limit | No |
| `ties` | Whether a half rounds `to_even` or `away_from_zero` | `to_even` |

## Speed
For a long series, use the calls that take all of it. They give the same answers as a loop over its readings, but use vector code and all the cores, or as many as `STET_CORES` allows.

```stet
var series = readings.decode(stored)  // Or readings.parse_lines(text)
readings.add_to_each(edit series, datum_offset, policy)
readings.scale_each(edit series, 3048, 10_000, 3, policy)  // From feet to meters
rating.convert_each(edit series, policy)
days = readings.summarize_days(series, 96, policy)
```

bench/archive.stet times that on 100 gauges of fifty years each, 175 million readings in all. One gauge in ten arrives as text and is printed. These times are from four cores, and a busy machine took up to 60% longer.

| | Whole series | A caller's own loops | Before tuning |
|-|-:|-:|-:|
| Decode | 42 ms | 39 ms | 276 ms |
| Parse | 32 ms | 337 ms | 1,151 ms |
| Add an offset | 24 ms | 302 ms | 2,313 ms |
| Convert to meters | 38 ms | 388 ms | 2,859 ms |
| Convert to flows | 69 ms | 100 ms | 713 ms |
| Summarize by day | 57 ms | 55 ms | 332 ms |
| Encode | 35 ms | 32 ms | 154 ms |
| Print | 32 ms | 375 ms | 711 ms |
| **In all** | **0.33 s** | **1.6 s** | **8.5 s** |
| Peak memory | 33 MB | 54 MB | 64 MB |

On one core, the first column comes to 0.83 s. Most of its memory is the gauge's own series, bytes and text.

The fast paths are for exact readings with the same places, whatever their gaps and warnings. bench/unusual.stet times input that misses them. Tuning made a call on a tiny series some 20 to 40 ns slower, and adding to, parsing or printing a limit about a fifth slower. On one core, `flows` takes up to 2.5 times as long as it did for a series that's all limits, or whose stages are few and far apart.

## What's proved
For arithmetic (`plus`, `minus`, `times`, `divided_by` and `scaled`) and for `flow`, under every policy:
- A missing or rejected input gives a missing result, a limit never gives an exact one, and the result has every warning of its inputs.
- The result is true, whatever values the inputs' limits stand for. A limit holds, and an exact result is right to its last place. For a flow, that's by the rating's straight lines, for a true stage at or above its first point. For `scaled`, it's proved only without the shortcut that most exact readings take.
- Exact, usable inputs get an exact result or `missing:too_large`, unless the divisor is zero or the stage is outside the rating. For `scaled` that's only tested.

For a summary that takes its readings one at a time:
- All four results have every warning of every reading, used or not, and `incomplete` if any that was due wasn't usable.
- There's no mean if too few readings are usable. Otherwise there is one, unless they have limits in both directions.
- The mean is that of the usable readings alone, and there's no total unless every reading that was due is usable.
- A usable limit makes the mean and the total limits in the same direction, or missing, and they're rounded so as to stay true.

Also, `decode` gives back what `encode` was given, at four bytes a reading, and every word that the package makes is a valid reading. No index or sum in it can go out of range, though the fast paths for summaries and lines rely for that on a few checks of their own counts, which run on every call.

## What's only tested
- **That the fast path for summaries gives the same answers as one reading at a time.** `summarize` and `summarize_days` use it, so the proofs above reach them only through that test.
- **That the calls on a whole series give the same answers as one reading at a time:** `flows`, `convert_each`, `add_to_each`, `scale_each`, `parse_lines` and `to_lines`.
- **That the shortcut in `scaled` is right to the last place.** It uses floats, and leaves any result near a tie to exact arithmetic.
- The values of minimums and maximums, and cutting a series into days.
- Which places a result gets, how ties round, that a limit is as tight as its places allow, that `too_large` is only said of what doesn't fit, and `estimated_when`.
- Flows below a rating's first point, and which tables `Rating.new` accepts.
- Printing and parsing.

Each fast path is compared with the plain code on generated series, and summaries also with a model in tests/model.tests. test/decades.stet takes 26 million readings from storage to daily means, and test/every_number.stet prints, parses, corrects and scales every number that a reading can have.
