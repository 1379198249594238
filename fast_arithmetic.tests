import random
import ./samples

// The plain versions give the same answers, so no other test would notice if these never ran.
test "ordinary readings take the shortcuts" {
  stage = Reading.parse(each("12.34", "12.345 ice", "-0.5 provisional"))
  expect stage.quick_plus(Reading.parse("-0.07"), Policy {}) is not none
  expect stage.quick_scaled(3048, 10_000, 3, Policy {}) is not none
}

test "sums agree with the plain version" (seed: Int) {
  var rng = random.new(seed)
  policy = samples.any_policy(edit rng)
  others = samples.any_series(edit rng, 5)
  for a in samples.any_series(edit rng, 20) {
    for b in others { expect a.plus(b, policy) == a.plain_plus(b, policy) }
  }
}

test "a sum at the edge of six digits" {
  a = Reading.exact(each(1, -1) * each(999_989, 999_990, 999_998, 999_999), 2)
  b = Reading.exact(each(-1, 0, 1), each(1, 2))
  expect a.plus(b, Policy {}) == a.plain_plus(b, Policy {})
  expect b.plus(a, Policy {}) == a.plain_plus(b, Policy {})
}

test "scaling agrees with the plain version" (seed: Int) {
  var rng = random.new(seed)
  policy = samples.any_policy(edit rng)
  for a in samples.any_series(edit rng, 100) {
    (numerator, denominator) = samples.any_ratio(edit rng)
    places = if rng.below(2) == 0 { a.places() else 0 } else { samples.any_places(edit rng) }
    expect a.scaled(numerator, denominator, places, policy)
      == a.plain_scaled(numerator, denominator, places, policy)
  }
}

test "a ratio that a float can't tell from a half" {
  (one, half) = (Reading.exact(1, 0), 1 << 60)
  expect one.scaled(half + 1, 2 * half, 0, Policy {}) == one
  expect one.scaled(half, 2 * half, 0, Policy {}) == Reading.exact(0, 0)
  expect one.scaled(half - 1, 2 * half, 0, Policy { ties: :away_from_zero }) == Reading.exact(0, 0)
}
