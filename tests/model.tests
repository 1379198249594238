// A plain version of summaries, written from the rules. It treats each reading as the range of
// values that it allows, and shares none of the package's arithmetic.
import random
import readings {
  Amount, Coverage, Kind, Places, Policy, Reading, Reason, Ties, Value, Warning, Warnings,
}

// In ten-thousandths. An end that's none is unbounded.
data Range { low: Int?, high: Int? }

data Expected { value: Value, places: Int?, warnings: List<Warning> }

fn is_rejected(reading: Reading, policy: Policy) -> Bool {
  reading.warnings().list().any(warning => policy.rejects.has(warning))
}

fn range_of(reading: Reading, policy: Policy) -> Range? {
  if is_rejected(reading, policy) { return none }
  match reading.value() {
    :missing(_) => none
    :exact(amount) => Range { low: amount.units, high: amount.units }
    :at_most(amount) => Range { low: none, high: amount.units }
    :at_least(amount) => Range { low: amount.units, high: none }
  }
}

fn divide(numerator: Int, divisor: Int, kind: Kind, ties: Ties) -> Int {
  (down, rest) = (numerator.floor_div(divisor), numerator.floor_mod(divisor))
  if rest == 0 or kind == :at_least { return down }
  if kind == :at_most or 2 * rest > divisor { return down + 1 }
  if 2 * rest < divisor { return down }
  goes_up = if ties == :to_even { down % 2 != 0 } else { numerator > 0 }
  if goes_up { down + 1 } else { down }
}

fn absent(reason: Reason, warnings: [Warning]) -> Expected {
  Expected { value: :missing(reason), places: none, warnings: copy warnings }
}

fn present(
  kind: Kind,
  sum: Int,
  count: Int,
  most_places: Int,
  warnings: [Warning],
  policy: Policy,
) -> Expected {
  is_estimated = warnings.any(warning => policy.estimated_when.has(warning))
  marks =
    Warning.all.filter(warning => warnings.has(warning) or (warning == :estimated and is_estimated))
  for places in reverse -3..=most_places {
    step = 10.pow(4 - places)
    number = divide(sum, count * step, kind, policy.ties)
    if number.abs() >= 1_000_000 { continue }
    amount = Amount.units(number * step)
    value: Value = match kind {
      :at_most => :at_most(amount)
      :at_least => :at_least(amount)
      else => :exact(amount)
    }

    return Expected { value, places, warnings: marks }
  }

  absent(:too_large, warnings)
}

// The mean, minimum, maximum and total.
fn plain_summary(period: [Reading], due: Int, policy: Policy) -> List<Expected> {
  usable = period.filter(reading => range_of(reading, policy) is not none)
  warnings = Warning.all.filter(
    warning => period.any(reading => reading.warnings().has(warning))
      or (warning == :incomplete and usable.size < due)
  )
  for reading in period {
    if reading.value() is :missing(:indeterminate | :outside_rating | :too_large)
        and not is_rejected(reading, policy) {
      return List.filled(4, absent(:indeterminate, warnings))
    }
  }

  too_few = absent(:too_few, warnings)
  if usable.is_empty() or usable.size * policy.coverage.out_of < due * policy.coverage.usable {
    return List.filled(4, too_few)
  }

  places = usable.filter_map(reading => reading.places()).max() else panic("one is usable")
  ranges = usable.filter_map(reading => range_of(reading, policy))
  (lows, highs) = (ranges.filter_map(range => range.low), ranges.filter_map(range => range.high))
  all_low = lows.size == ranges.size
  all_high = highs.size == ranges.size
  sum = Range {
    low: if all_low { lows.sum() } else { none },
    high: if all_high { highs.sum() } else { none },
  }

  least = Range { low: if all_low { lows.min() } else { none }, high: highs.min() }
  most = Range { low: lows.max(), high: if all_high { highs.max() } else { none } }

  // An extreme may have two ends, and a reading can only give one. It gives the farther.
  parts = [
    (sum, usable.size, Kind.at_least),
    (least, 1, Kind.at_least),
    (most, 1, Kind.at_most),
    (sum, 1, Kind.at_least),
  ]
  var expected = parts.map(((range, count, farther)) => match (range.low, range.high) {
    (some(low), some(high)) if low == high => present(:exact, low, count, places, warnings, policy)
    (some(low), high) if high is none or farther == :at_least =>
      present(:at_least, low, count, places, warnings, policy)
    (_, some(high)) => present(:at_most, high, count, places, warnings, policy)
    else => absent(:indeterminate, warnings)
  })

  if usable.size < due { expected[3] = too_few }
  expected
}

fn expect_agreement(period: [Reading], due: Size, policy: Policy) {
  summary = readings.summarize(period, due, policy)
  found = [summary.mean, summary.minimum, summary.maximum, summary.total].map(reading => Expected {
    value: reading.value(),
    places: reading.places(),
    warnings: reading.warnings().list(),
  })

  expect found == plain_summary(period, due, policy)
  expect summary.usable == period.count(reading => range_of(reading, policy) is not none)
}

fn any_policy(edit rng: random.Rng) -> Policy {
  Policy {
    rejects: Warnings.of(Warning.all.filter(_ => rng.below(6) == 0)),
    estimated_when: Warnings.of(Warning.all.filter(_ => rng.below(6) == 0)),
    ties: Ties.all[rng.below(2)],
    coverage: Coverage { usable: 1 + rng.below(10), out_of: 10 },
  }
}

// A gauge's record: mostly alike, with a few readings that are odd in one way each.
fn any_period(edit rng: random.Rng, size: Size) -> List<Reading> {
  places: Places = rng.below(8) - 3
  spread = [2, 500, 999_999][rng.below(3)]
  center = [0, 999_999 - spread, spread - 999_999][rng.below(3)]
  odds = [2, 20, 200, 20_000][rng.below(4)]
  is_provisional = rng.below(4) == 0
  List.filled_by(size, _ => {
    number = center - spread + rng.below(2 * spread + 1)
    reading = match if rng.below(odds) == 0 { rng.below(6) } else { 6 } {
      0 => Reading.missing(Reason.all[rng.below(Reason.all.size)])
      1 => Reading.at_most(number, places)
      2 => Reading.at_least(number, places)
      3 => Reading.exact(number, rng.below(8) - 3)
      4 | 5 => Reading.exact(number, places).marked(Warning.all[rng.below(6)])
      else => Reading.exact(number, places)
    }

    if is_provisional { reading.marked(:provisional) } else { reading }
  })
}

test "summaries of any readings agree with the plain version" (period: List<Reading>, seed: Int) {
  var rng = random.new(seed)
  expect_agreement(period, period.size + rng.below(2), any_policy(edit rng))
}

test "summaries of a gauge's days agree with the plain version" (seed: Int) {
  var rng = random.new(seed)
  for size in [1, 2, 4, rng.below(40), 96, rng.below(600)] {
    expect_agreement(any_period(edit rng, size), size + rng.below(3) / 2, any_policy(edit rng))
  }
}

test "every short day of a few readings agrees with the plain version" {
  cells = ["1", "2.0", "<=1", "<=2", ">=1", ">=2", "3 ice", "missing ice"].map(
    cell => Reading.parse(cell)
  )
  for rejects in [readings.no_warnings, Warnings.of([:ice])] {
    policy = Policy { rejects, coverage: Coverage { usable: 2, out_of: 3 } }
    for n in 0..512 {
      expect_agreement([cells[n % 8], cells[n / 8 % 8], cells[n / 64]], 3, policy)
    }
  }
}

test "a missing reading of every reason agrees with the plain version, wherever it is" {
  odd = Reading.missing(each(Reason.all)).marked(each(Warning.ice, Warning.suspect))
  policy = Policy { rejects: Warnings.of([:suspect]), coverage: Coverage { usable: 1, out_of: 2 } }
  for (size, at) in [(1, 0), (4, 3), (96, 0), (96, 70), (99, 98), (2100, 5), (2100, 2099)] {
    var period = List.filled(size, Reading.exact(125, 2))
    period[at] = odd
    expect_agreement(period, size, policy)
  }
}
