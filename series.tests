import random
import ./samples

test "a series is corrected and converted to meters" {
  cells = ["10.00", "missing:frozen ice", "<=0.50", "9.999 provisional"].repeat(20)
  var stages = cells.map(cell => Reading.parse(cell))
  add_to_each(edit stages, Reading.parse("0.25"), Policy {})
  scale_each(edit stages, 3048, 10_000, 3, Policy {})
  expect stages.map(stage => "{stage}").join(", ")
    == ["3.124, missing:frozen ice, <=0.229, 3.124 provisional"].repeat(20).join(", ")
}

test "adding to a series agrees with the plain version" (seed: Int) {
  var rng = random.new(seed)
  for other in samples.any_series(edit rng, 3) {
    (before, policy) = (samples.any_series(edit rng, 70), samples.any_policy(edit rng))
    var after = copy before
    add_to_each(edit after, other, policy)
    expect after == before.map(reading => reading.plain_plus(other, policy))
  }
}

test "scaling a series agrees with the plain version" (seed: Int) {
  var rng = random.new(seed)
  (before, policy) = (samples.any_series(edit rng, 100), samples.any_policy(edit rng))
  (numerator, denominator) = samples.any_ratio(edit rng)
  for places in [usual_places(before) else 0, samples.any_places(edit rng)] {
    var after = copy before
    scale_each(edit after, numerator, denominator, places, policy)
    expect after
      == before.map(reading => reading.plain_scaled(numerator, denominator, places, policy))
  }
}

test "every chunk of a long series is changed once" {
  size = each(0, 1, 2 * chunk_size + 33)
  var series = List.filled_by(size, i => Reading.exact(i, 2))
  add_to_each(edit series, Reading.exact(1, 1), Policy {})
  scale_each(edit series, 3, 1, 2, Policy {})
  expect series == List.filled_by(size, i => Reading.exact(3 * (i + 10), 2))
}

fn series_of(text: Str) -> List<Reading> { text.split(',').map(cell => Reading.parse(cell)) }

test "a logger's code for no data isn't taken for no flow" {
  policy = Policy { coverage: Coverage { usable: 3, out_of: 4 } }
  rating = Rating.new([Point { stage: 0.2, flow: 0 }, Point { stage: 2.2, flow: 10 }], 2)
  parsed = parse_lines("1.20\n-9999\n1.20\n1.20\n")
  stages = each(parsed, decode(encode(parsed)))
  day = summarize(rating.flows(stages, policy), 4, policy)
  expect "{day.mean}, {day.minimum}, {day.maximum}, {day.total}"
    == "5.00 incomplete, ".repeat(3) + "missing:too_few incomplete"
  expect stages == series_of("1.20, missing:unrecorded, 1.20, 1.20")
}
