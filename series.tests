import random
import ./helpers { rating_of, series_of }
import ./samples

test "a series is corrected and converted to meters" {
  cells = ["10.00", "missing:frozen ice", "<=0.50", "9.999 provisional"].repeat(20)
  var stages = cells.map(cell => Reading.parse(cell))
  add_to_each(edit stages, Reading.parse("0.25"), Policy {})
  scale_each(edit stages, 3048, 10_000, 3, Policy {})
  expect stages.map(stage => "{stage}").join(", ")
    == ["3.124, missing:frozen ice, <=0.229, 3.124 provisional"].repeat(20).join(", ")
}

test "adding to a series agrees with the plain version" (seed: Int) {
  var rng = random.new(seed)
  for other in samples.any_series(edit rng, 3) {
    (before, policy) = (samples.any_series(edit rng, 70), samples.any_policy(edit rng))
    var after = copy before
    add_to_each(edit after, other, policy)
    expect after == before.map(reading => reading.plain_plus(other, policy))
  }
}

test "scaling a series agrees with the plain version" (seed: Int) {
  var rng = random.new(seed)
  (before, policy) = (samples.any_series(edit rng, 100), samples.any_policy(edit rng))
  (numerator, denominator) = samples.any_ratio(edit rng)
  for places in [usual_places(before) else 0, samples.any_places(edit rng)] {
    var after = copy before
    scale_each(edit after, numerator, denominator, places, policy)
    expect after
      == before.map(reading => reading.plain_scaled(numerator, denominator, places, policy))
  }
}

test "every chunk of a long series is changed once" {
  size = each(0, 1, 2 * chunk_size + 33)
  var series = List.filled_by(size, i => Reading.exact(i, 2))
  add_to_each(edit series, Reading.exact(1, 1), Policy {})
  scale_each(edit series, 3, 1, 2, Policy {})
  expect series == List.filled_by(size, i => Reading.exact(3 * (i + 10), 2))
}

test "a logger's code for no data isn't taken for no flow" {
  policy = Policy { coverage: Coverage { usable: 3, out_of: 4 } }
  rating = rating_of([(0.2, 0), (2.2, 10)])
  parsed = parse_lines("1.20\n-9999\n1.20\n1.20\n")
  var stages = each(parsed, decode(encode(parsed)))
  make_codes_missing(edit stages, [-9999])
  day = summarize(rating.flows(stages, policy), 4, policy)
  expect "{day.mean}, {day.minimum}, {day.maximum}, {day.total}"
    == "5.00 incomplete, ".repeat(3) + "missing:too_few incomplete"
  expect stages == series_of("1.20, missing:unrecorded, 1.20, 1.20")
}

fn with_codes(text: Str, codes: [Amount]) -> List<Reading> {
  var series = series_of(text)
  make_codes_missing(edit series, codes)
  series
}

test "a code is an exact reading of that value, and keeps its warnings" {
  others = "9999, -9998.99, <=-9999, missing:frozen"
  logged = "-9999.00 ice, 999.90, {others}, 0"
  expect with_codes(logged, [-9999, 999.9])
    == series_of("missing:unrecorded ice, missing:unrecorded, {others}, 0")
  expect with_codes(logged, []) == series_of(logged)
  expect with_codes(logged, [0]) == series_of("-9999.00 ice, 999.90, {others}, missing:unrecorded")
}

test "a code matches at any places, and its digits alone don't" {
  expect with_codes("9e3, 90e2, 9000, 9000.00, 9, 0.9000, >=9000", [9000, 9000])
    == series_of("missing, missing, missing, missing, 9, 0.9000, >=9000")
}

test "a code that no reading can hold matches nothing, and isn't rounded" {
  logged = "-9999.99, -10000.0, 999999000, -999999000"
  expect with_codes(logged, [-9999.999, 999_999_999, Amount.units(Int.min_value())])
    == series_of(logged)
  expect parse_lines("-9999.999\n") fails UnreadableLine { problem: :does_not_fit(_), .. }
}

test "codes are found in every chunk of a long series" {
  count = chunk_size + 11
  var series = series_of("-9999, 1.20, 999.9 ice").repeat(count)
  make_codes_missing(edit series, [999.9, -9999])
  expect series == series_of("missing, 1.20, missing ice").repeat(count)
}
