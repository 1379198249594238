// Times tiny series, and long ones that miss the fast paths, since tuning can make those slower.
import random
import readings { Amount, Point, Policy, Rating, Reading, Warning }
import extra/timing

fn jumble(edit rng: random.Rng) -> Reading {
  (number, places) = (rng.below(200_000) - 1000, rng.below(8) - 3)
  reading = match rng.below(4) {
    0 => Reading.missing(:dry)
    1 => Reading.at_most(number, places)
    2 => Reading.at_least(number, places)
    else => Reading.exact(number, places)
  }

  reading.marked(Warning.all[rng.below(6)])
}

fn main() {
  var rng = random.new(1)
  records: List<(Str, List<Reading>)> = [
    ("four readings", List.filled_by(4, i => Reading.exact(120 + i, 2))),
    ("a month", List.filled_by(2880, i => Reading.exact(120 + i / 10, 2))),
    ("a jumble of kinds and places", List.filled_by(200_000, _ => jumble(edit rng))),
    ("nothing but limits", List.filled_by(200_000, i => Reading.at_most(i / 1000, 2))),
    (
      "a few stages, far apart",
      List.filled_by(200_000, _ => Reading.exact(31 * rng.below(3000), 4)),
    ),
  ]

  points =
    List.filled_by(1001, i => Point { stage: Amount.units(100 * i), flow: Amount.units(9 * i * i) })
  (rating, policy, offset) = (Rating.new(points, 2), Policy {}, Reading.exact(7, 2))
  for (name, record) in records {
    (stored, lines) = (readings.encode(record), record.map(reading => "{reading}"))
    inputs = timing.inputs_with_size([record], "reading", series => series.size)
    report = timing.run(timing.Options { rounds: 5 }, (edit bench) => {
      bench.time("plus", inputs, series => series.map(stage => stage.plus(offset, policy)))
      bench.time("halved", inputs, series => series.map(stage => stage.scaled(1, 2, 2, policy)))
      bench.time("flows", inputs, series => rating.flows(series, policy))
      bench.time("days of 4", inputs, series => readings.summarize_days(series, 4, policy))
      bench.time("days of 96", inputs, series => readings.summarize_days(series, 96, policy))
      bench.time("encode", inputs, series => readings.encode(series))
      bench.time("decode", inputs, _ => readings.decode(stored))
      bench.time("parse", inputs, _ => lines.map(line => Reading.parse(line)))
      bench.time("print", inputs, series => series.map(reading => "{reading}"))
    })

    Console.print("{name}\n{report.text()}")
  }
}
