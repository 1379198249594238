// Times what gaps cost, on fifty years of readings at 15-minute intervals, or as many as you ask.
// No other benchmark varies how many readings are missing, or summarizes a whole record at once.
import random
import readings { Amount, Coverage, Point, Policy, Rating, Reading, Warnings }
import extra/timing

const per_day = 96

// A stage that wanders between 0 and 10 m. One reading in `odds` is missing, if that's given.
fn stages(years: Size, odds: Int?) -> List<Reading> {
  var rng = random.new(1), millimeters = 2000
  List.filled_by(years * 365 * per_day, _ => {
    millimeters = (millimeters + rng.below(21) - 10).clamp(0, 10_000)
    is_lost = odds is some(n) and rng.below(n) == 0
    if is_lost { Reading.missing(:equipment) } else { Reading.exact(millimeters, 3) }
  })
}

fn years_asked() -> Size? {
  match Env.args() {
    [] => 50
    [text] => Size.of(try text.to_int())
    else => none
  }
}

fn main() -> u8 {
  years = years_asked() else {
    Log.line("usage: gaps [YEARS]")
    return 2
  }

  policy = Policy {
    estimated_when: Warnings.of([:ice]),
    coverage: Coverage { usable: 80, out_of: 100 },
  }

  points =
    List.filled_by(1001, i => Point { stage: Amount.units(100 * i), flow: Amount.units(9 * i * i) })
  rating = Rating.new(points, 2)
  records: List<(Str, Int?)> = [("clean", none), ("a gap in 1,000", 1000), ("a gap in 10", 10)]
  for (name, odds) in records {
    record = stages(years, odds)
    stored = readings.encode(record)
    inputs = timing.inputs_with_size([record], "reading", series => series.size)
    report = timing.run(timing.Options { rounds: 5 }, (edit bench) => {
      bench.time(
        "daily summaries",
        inputs,
        series => readings.summarize_days(series, per_day, policy),
      )
      bench.time("one summary", inputs, series => readings.summarize(series, series.size, policy))
      bench.time("flows", inputs, series => rating.flows(series, policy))
      bench.time("encode", inputs, series => readings.encode(series))
      bench.time("decode", inputs, _ => readings.decode(stored))
    })

    Console.print("{name}: {record.size} readings in {stored.size} bytes\n{report.text()}")
  }

  0
}
