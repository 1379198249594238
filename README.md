# readings
A 32-bit measurement for stream gauges. It packs a value, its decimal places and its quality marks into one word, so that warnings survive conversion, totals and daily averages.

Add it to a Stet project with `stet add PATH/TO/THIS/FOLDER gauge/readings`, and then:

```stet
import gauge/readings { Coverage, Point, Policy, Rating, Reading, Warnings }

fn main() {
  policy = Policy {
    estimated_when: Warnings.of([:ice]),
    coverage: Coverage { usable: 3, out_of: 4 },
  }

  rating = Rating.new([Point { stage: 0.2, flow: 0 }, Point { stage: 2.2, flow: 10 }], 2)
  stages = ["1.20", "1.40 ice", "missing:equipment", "<0.30"].map(text => Reading.parse(text))
  day = readings.summarize(rating.flows(stages, policy), 4, policy)  // Four readings were due.
  Console.print("{day.mean}")  // <=3.84 estimated ice incomplete

  match day.mean.value() {
    :exact(flow) => Console.print("The mean flow was {flow}.")
    :at_most(_) | :at_least(_) => Console.print("Only a limit is known.")
    :missing(reason) => Console.print("There's no mean: {reason.name}.")
  }
}
```

demo/main.stet is a longer program, which `stet build demo/main.stet -o tmp/demo` builds.

## A reading
| Part | What it can be |
|-|-|
| Number | Up to six digits, of either sign |
| Places | From 4 (ten-thousandths) to -3 (thousands), so values run from 0.0001 to 999,999,000 |
| Kind | `exact`, `at_most`, `at_least`, or `missing` with a reason such as `equipment`, `frozen` or `dry` |
| Warnings | Any of `estimated`, `ice`, `provisional`, `suspect`, `extrapolated` and `incomplete` |

The bits are laid out at the top of word.stet. A word of zeros is a missing reading. A series is a `List<Reading>`, which takes four bytes a reading in memory too. It has no timestamps: a reading's position gives its time.

| To | Call |
|-|-|
| Make one | `Reading.exact(125, 2)` for 1.25, `Reading.at_most`, `Reading.at_least`, `Reading.missing(:dry)`, `Reading.parse(text)` |
| Look at one | `value()`, `kind()`, `places()`, `warnings()`, or print it. JSON uses the same text |
| Change its warnings | `marked(:ice)`, `unmarked(:provisional)` |
| Calculate | `plus`, `minus`, `negated`, `times`, `divided_by`, `scaled` |
| Convert stage to flow | `Rating.new(points, places)`, and then `flow` for one reading or `flows` for a series |
| Get a mean, minimum, maximum and total | `summarize` for one period, `summarize_days` for a series |
| Store | `encode` and `decode`, or `bits()` and `Reading.from_bits` |

A result that can't be worked out is a missing reading that says why, such as `missing:indeterminate` for "at most 1" plus "at least 1". The only calls that panic are a caller's mistakes: more readings than were due, no readings per day, a denominator below 1, or a number outside its type's range.

## A policy
| Field | What it decides | Default |
|-|-|-|
| `rejects` | The warnings that make a reading unusable | None |
| `estimated_when` | The warnings that also mark a result as `estimated` | None |
| `coverage` | The share of a period's readings that must be usable for a mean | All of them |
| `extrapolates` | Whether a stage above the rating gets an `extrapolated` flow, and not a limit | No |
| `ties` | Whether a half rounds `to_even` or `away_from_zero` | `to_even` |

## Speed
A summary takes 32 readings at a time, in vector code, if they're all exact and usable and have the same places. `flows` remembers the stages that it has converted. These times are from bench/main.stet on one core, for fifty years at 15-minute intervals: 1,752,000 readings in 7 MB. A busy machine took up to twice as long.

| | Clean | A gap in 1,000 | A gap in 10 | Clean, without the fast path |
|-|-:|-:|-:|-:|
| Daily summaries | 1.3 ms | 1.6 ms | 8 ms | 8.5 ms |
| Flows | 1.8 ms | 1.8 ms | 2 ms | 87 ms |

## What's proved
For arithmetic (`plus`, `minus`, `times`, `divided_by` and `scaled`) and for flows, under every policy:
- A missing or rejected input gives a missing result, a limit never gives an exact one, and the result has every warning of its inputs.
- The result is true, whatever values the inputs' limits stand for. A limit holds, and an exact result is right to its last place. For a flow, that's by the rating's straight lines, for a true stage at or above its first point.
- Exact, usable inputs get an exact result or `missing:too_large`, unless the divisor is zero or the stage is outside the rating. For `scaled` that's only tested.
- `flows` gives what `flow` gives for each stage.

For a summary that takes its readings one at a time:
- All four results have every warning of every reading, used or not, and `incomplete` if any that was due wasn't usable.
- There's no mean if too few readings are usable. Otherwise there is one, unless they have limits in both directions.
- The mean is that of the usable readings alone, and there's no total unless every reading that was due is usable.
- A usable limit makes the mean and the total limits in the same direction, or missing, and they're rounded so as to stay true.

Also, `decode` gives back what `encode` was given, at four bytes a reading, and no index or sum in the package can go out of range.

## What's only tested
- **That the fast path for summaries gives the same answers as one reading at a time.** `summarize` and `summarize_days` use it, so the proofs above reach them only through that test. It checks on each block that the numbers it found are in range.
- The values of minimums and maximums, and cutting a series into days.
- Which places a result gets, how ties round, that a limit is as tight as its places allow, that `too_large` is only said of what doesn't fit, and `estimated_when`.
- Flows below a rating's first point, and which tables `Rating.new` accepts.
- Printing and parsing.

Summaries are compared with a plain model in tests/model.tests, and test/decades.stet takes 26 million readings from storage to daily means.
