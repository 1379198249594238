import random
import ./samples

// The plain version gives the same answers, so no other test would notice if this never ran.
test "ordinary readings take the shortcut" {
  stage = Reading.parse(each("12.34", "12.345 ice", "-0.5 provisional"))
  expect stage.quick_plus(Reading.parse("-0.07"), Policy {}) is not none
}

test "sums agree with the plain version" (seed: Int) {
  var rng = random.new(seed)
  policy = samples.any_policy(edit rng)
  others = samples.any_series(edit rng, 5)
  for a in samples.any_series(edit rng, 20) {
    for b in others { expect a.plus(b, policy) == a.plain_plus(b, policy) }
  }
}

test "a sum at the edge of six digits" {
  a = Reading.exact(each(1, -1) * each(999_989, 999_990, 999_998, 999_999), 2)
  b = Reading.exact(each(-1, 0, 1), each(1, 2))
  expect a.plus(b, Policy {}) == a.plain_plus(b, Policy {})
  expect b.plus(a, Policy {}) == a.plain_plus(b, Policy {})
}
