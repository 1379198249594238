import random
import ./samples

// The plain version gives the same answers, so no other test would notice if this never ran.
test "ordinary readings take the shortcut" {
  stage = Reading.parse(each("12.34", "12.345 ice", "-0.5 provisional", "0", "2500"))
  expect stage.quick_scaled(3048, 10_000, 3, Policy {}) is not none
  expect stage.quick_scaled(-28_316_846_592, 1_000_000_000_000, 4, Policy {}) is not none
  expect stage.quick_scaled(86_400, 1, -3, Policy {}) is not none
}

test "scaling agrees with the plain version" (seed: Int) {
  var rng = random.new(seed)
  policy = samples.any_policy(edit rng)
  for a in samples.any_series(edit rng, 100) {
    (numerator, denominator) = samples.any_ratio(edit rng)
    places = if rng.below(2) == 0 { a.places() else 0 } else { samples.any_places(edit rng) }
    expect a.scaled(numerator, denominator, places, policy)
      == a.plain_scaled(numerator, denominator, places, policy)
  }
}

test "a ratio that a float can't tell from a half" {
  (one, half) = (Reading.exact(1, 0), 1 << 60)
  expect one.scaled(half + 1, 2 * half, 0, Policy {}) == one
  expect one.scaled(half, 2 * half, 0, Policy {}) == Reading.exact(0, 0)
  expect one.scaled(half - 1, 2 * half, 0, Policy { ties: :away_from_zero }) == Reading.exact(0, 0)
}

test "a ratio at the edge of what the shortcut takes" {
  terms = [1, 2, 1 << 21, fixed_one / 2 - 1, fixed_one - 1, fixed_one, Int.max_value()]
  (numerator, denominator) = (each(1, -1) * each(terms), each(terms))
  for cell in ["0", "0.0001", "-0.0003", "99.9999", "-999999000"] {
    a = Reading.parse(cell)
    for places in [-3, 4] {
      expect a.scaled(numerator, denominator, places, Policy {})
        == a.plain_scaled(numerator, denominator, places, Policy {})
    }
  }
}
