// A model of summaries and of a history's flows, written from the rules. It treats each reading as
// the range of values that it allows, and shares none of the package's arithmetic. From this
// folder, it can only see what a user can.
import random
import readings {
  Amount, Coverage, History, Kind, Period, Places, Policy, Rating, Reading, Reason, Shift, Ties,
  Value, Warning, Warnings,
}
import ../samples

// In ten-thousandths. An end that's none is unbounded.
data Range { low: Int?, high: Int? }

data Expected { value: Value, places: Int?, warnings: List<Warning> }

fn is_rejected(reading: Reading, policy: Policy) -> Bool {
  reading.warnings().list().any(warning => policy.rejects.has(warning))
}

fn range_of(reading: Reading, policy: Policy) -> Range? {
  if is_rejected(reading, policy) { return none }
  match reading.value() {
    :missing(_) => none
    :exact(amount) => Range { low: amount.units, high: amount.units }
    :at_most(amount) => Range { low: none, high: amount.units }
    :at_least(amount) => Range { low: amount.units, high: none }
  }
}

fn divide(numerator: i128, divisor: i128, kind: Kind, ties: Ties) -> i128 {
  rest = (numerator % divisor + divisor) % divisor
  down = (numerator - rest) / divisor
  if rest == 0 or kind == :at_least { return down }
  if kind == :at_most or 2 * rest > divisor { return down + 1 }
  if 2 * rest < divisor { return down }
  goes_up = if ties == :to_even { down % 2 != 0 } else { numerator > 0 }
  if goes_up { down + 1 } else { down }
}

fn absent(reason: Reason, warnings: [Warning]) -> Expected {
  Expected { value: :missing(reason), places: none, warnings: copy warnings }
}

fn present(
  kind: Kind,
  sum: i128,
  count: i128,
  most_places: Int,
  warnings: [Warning],
  policy: Policy,
) -> Expected {
  is_estimated = warnings.any(warning => policy.estimated_when.has(warning))
  marks =
    Warning.all.filter(warning => warnings.has(warning) or (warning == :estimated and is_estimated))
  for places in reverse -3..=most_places {
    step = 10.pow(4 - places)
    number = divide(sum, count * step, kind, policy.ties)
    if number.abs() >= 1_000_000 { continue }
    amount = Amount.units(Int(number) * step)
    value: Value = match kind {
      :at_most => :at_most(amount)
      :at_least => :at_least(amount)
      else => :exact(amount)
    }

    return Expected { value, places, warnings: marks }
  }

  absent(:too_large, warnings)
}

// The mean, minimum, maximum and total.
fn model_summary(period: [Reading], due: Int, policy: Policy) -> List<Expected> {
  usable = period.filter(reading => range_of(reading, policy) is not none)
  warnings = Warning.all.filter(
    warning => period.any(reading => reading.warnings().has(warning))
      or (warning == :incomplete and usable.size < due)
  )
  for reading in period {
    if reading.value() is :missing(:indeterminate | :outside_rating | :too_large)
        and not is_rejected(reading, policy) {
      return List.filled(4, absent(:indeterminate, warnings))
    }
  }

  too_few = absent(:too_few, warnings)
  if usable.is_empty() or usable.size * policy.coverage.out_of < due * policy.coverage.usable {
    return List.filled(4, too_few)
  }

  places = usable.filter_map(reading => reading.places()).max() else panic("one is usable")
  ranges = usable.filter_map(reading => range_of(reading, policy))
  (lows, highs) = (ranges.filter_map(range => range.low), ranges.filter_map(range => range.high))
  all_low = lows.size == ranges.size
  all_high = highs.size == ranges.size
  sum = Range {
    low: if all_low { lows.sum() } else { none },
    high: if all_high { highs.sum() } else { none },
  }

  least = Range { low: if all_low { lows.min() } else { none }, high: highs.min() }
  most = Range { low: lows.max(), high: if all_high { highs.max() } else { none } }

  // An extreme may have two ends, and a reading can only give one. It gives the farther.
  parts = [
    (sum, usable.size, Kind.at_least),
    (least, 1, Kind.at_least),
    (most, 1, Kind.at_most),
    (sum, 1, Kind.at_least),
  ]
  var expected = parts.map(((range, count, farther)) => match (range.low, range.high) {
    (some(low), some(high)) if low == high => present(:exact, low, count, places, warnings, policy)
    (some(low), high) if high is none or farther == :at_least =>
      present(:at_least, low, count, places, warnings, policy)
    (_, some(high)) => present(:at_most, high, count, places, warnings, policy)
    else => absent(:indeterminate, warnings)
  })

  if usable.size < due { expected[3] = too_few }
  expected
}

fn described(reading: Reading) -> Expected {
  Expected { value: reading.value(), places: reading.places(), warnings: reading.warnings().list() }
}

fn expect_agreement(period: [Reading], due: Size, policy: Policy) {
  summary = readings.summarize(period, due, policy)
  found = [summary.mean, summary.minimum, summary.maximum, summary.total].map(described)
  expect found == model_summary(period, due, policy)
  expect summary.usable == period.count(reading => range_of(reading, policy) is not none)
}

test "summaries of any readings agree with the model" (period: List<Reading>, seed: Int) {
  var rng = random.new(seed)
  expect_agreement(period, period.size + rng.below(2), samples.any_policy(edit rng))
}

test "summaries of a gauge's days agree with the model" (seed: Int) {
  var rng = random.new(seed)
  for size in [1, 2, 4, rng.below(40), 96, rng.below(600)] {
    expect_agreement(
      samples.any_series(edit rng, size),
      size + rng.below(3) / 2,
      samples.any_policy(edit rng),
    )
  }
}

test "every short day of a few readings agrees with the model" {
  cells = ["1", "2.0", "<=1", "<=2", ">=1", ">=2", "3 ice", "missing ice"].map(
    cell => Reading.parse(cell)
  )
  for rejects in [readings.no_warnings, Warnings.of([:ice])] {
    policy = Policy { rejects, coverage: Coverage { usable: 2, out_of: 3 } }
    for n in 0..512 {
      expect_agreement([cells[n % 8], cells[n / 8 % 8], cells[n / 64]], 3, policy)
    }
  }
}

test "a missing reading of every reason agrees with the model, wherever it is" {
  odd = Reading.missing(each(Reason.all)).marked(each(Warning.ice, Warning.suspect))
  policy = Policy { rejects: Warnings.of([:suspect]), coverage: Coverage { usable: 1, out_of: 2 } }
  for (size, at) in [(1, 0), (4, 3), (96, 0), (96, 70), (99, 98), (2100, 5), (2100, 2099)] {
    var period = List.filled(size, Reading.exact(125, 2))
    period[at] = odd
    expect_agreement(period, size, policy)
  }
}

fn shifts_that_count(shifts: [Shift], position: Int) -> List<Shift> {
  before = shifts.last_where(shift => shift.position <= position) else return []
  after = shifts.first_where(shift => shift.position > position) else return [before]
  if before.position == position { [before] } else { [before, after] }
}

fn units_of(reading: Reading) -> i128 {
  match reading.value() {
    :exact(amount) | :at_most(amount) | :at_least(amount) => amount.units
    :missing(_) => panic("it has a value")
  }
}

fn limit_among(parts: [Reading]) -> Kind {
  parts.map(reading => reading.kind()).first_where(kind => kind != :exact) else :exact
}

fn model_shift(shifts: [Shift], position: Int, ties: Ties) -> i128 {
  match shifts {
    [only] => units_of(only.reading)
    [a, b] => {
      (span, change) = (b.position - a.position, units_of(b.reading) - units_of(a.reading))
      times_span = units_of(a.reading) * span + change * (position - a.position)
      divide(times_span, span, limit_among([a.reading, b.reading]), ties)
    }
    else => 0
  }
}

fn model_rated(
  rating: Rating,
  kind: Kind,
  height: i128,
  warnings: [Warning],
  policy: Policy,
) -> Expected {
  (points, places) = (rating.points, rating.places)
  (bottom, top) = (points[0], points[points.size - 1])
  if height < bottom.stage.units {
    if bottom.flow == 0 { return present(kind, 0, 1, places, warnings, policy) }
    if kind == :at_least { return absent(:outside_rating, warnings) }
    return present(:at_most, bottom.flow.units, 1, places, warnings, policy)
  }

  is_above = height > top.stage.units
  if is_above and not policy.extrapolates {
    if kind == :at_most { return absent(:outside_rating, warnings) }
    return present(:at_least, top.flow.units, 1, places, warnings, policy)
  }

  upper = points.find_where(point => point.stage.units > height) else (points.size - 1)
  (low, high) = (points[upper - 1], points[upper])
  times_run =
    low.flow.units * (high.stage.units - height) + high.flow.units * (height - low.stage.units)
  marks =
    Warning.all.filter(warning => warnings.has(warning) or (warning == :extrapolated and is_above))
  present(kind, times_run, high.stage.units - low.stage.units, places, marks, policy)
}

// The flow if the period had no cutoff.
fn model_shifted(
  period: Period,
  stage: Reading,
  units: i128,
  position: Int,
  policy: Policy,
) -> Expected {
  shifts = shifts_that_count(period.shifts, position)
  parts = [stage] + shifts.map(shift => shift.reading)
  warnings = model_warnings(period, stage, position)
  if warnings.any(warning => policy.rejects.has(warning)) { return absent(:rejected, warnings) }
  kinds = parts.map(reading => reading.kind())
  if kinds.has(:missing) or (kinds.has(:at_most) and kinds.has(:at_least)) {
    return absent(:indeterminate, warnings)
  }

  height = units + model_shift(shifts, position, policy.ties)
  model_rated(period.rating, limit_among(parts), height, warnings, policy)
}

fn model_warnings(period: Period, stage: Reading, position: Int) -> List<Warning> {
  parts = [stage] + shifts_that_count(period.shifts, position).map(shift => shift.reading)
  Warning.all.filter(
    warning => period.warnings.has(warning) or parts.any(reading => reading.warnings().has(warning))
  )
}

// The least and the most that a flow could be.
fn ends_of(flow: Expected) -> (Int, Int) {
  match flow.value {
    :missing(:too_large) => (Int.max_value(), Int.max_value())
    :missing(_) => (0, Int.max_value())
    :exact(amount) => (amount.units, amount.units)
    :at_most(amount) => (0, amount.units)
    :at_least(amount) => (amount.units, Int.max_value())
  }
}

fn looser(own: Expected, other: Expected) -> Expected {
  covers = ends_of(own).0 <= ends_of(other).0 and ends_of(other).1 <= ends_of(own).1
  if own.value is :missing(_) or covers { own } else { other }
}

fn model_in_period(period: Period, stage: Reading, position: Int, policy: Policy) -> Expected {
  warnings = model_warnings(period, stage, position)
  if stage.value() is :missing(reason) { return absent(reason, warnings) }
  units = units_of(stage)
  shifted = model_shifted(period, stage, units, position, policy)
  cutoff = period.cutoff?.units else return shifted
  match stage.kind() {
    :at_most if units > cutoff => {
      low_water = model_shifted(period, stage, cutoff, position, policy)
      if low_water.value is :missing(:rejected | :indeterminate) { return low_water }
      looser(model_rated(period.rating, :at_most, units, warnings, policy), low_water)
    }
    :at_least if units <= cutoff =>
      looser(shifted, model_rated(period.rating, :at_least, cutoff, warnings, policy))
    _ if units > cutoff =>
      model_shifted(Period { ..period, shifts: [] }, stage, units, position, policy)
    else => shifted
  }
}

fn model_flow(history: History, stage: Reading, position: Int, policy: Policy) -> Expected {
  found = history.periods.first_where(
    period => period.start <= position < (period.end else Int.max_value())
  )
  if found is some(period) { return model_in_period(period, stage, position, policy) }
  warnings = stage.warnings().list()
  if stage.value() is :missing(reason) { return absent(reason, warnings) }
  absent(if is_rejected(stage, policy) { :rejected } else { :outside_rating }, warnings)
}

test "a history's flows agree with the model" (seed: Int) {
  var rng = random.new(seed)
  for first in [0, 7, 1_000_000_000_000] {
    (stages, policy) = (samples.any_series(edit rng, 40), samples.any_policy(edit rng))
    history = samples.any_history(edit rng, stages, first)
    for i, stage in stages {
      expect described(history.flow(stage, first + i, policy))
        == model_flow(history, stage, first + i, policy)
    }
  }
}

test "the flows of limits around a cutoff agree with the model" (seed: Int) {
  var rng = random.new(seed)
  exact = samples.any_series(edit rng, 200)
  (history, policy) = (samples.any_history(edit rng, exact, 0), samples.any_policy(edit rng))
  for i, stage in samples.as_limits(edit rng, exact) {
    expect described(history.flow(stage, i, policy)) == model_flow(history, stage, i, policy)
  }
}

// This knows nothing of which shifts count. It changes each one's number, and sees what follows.
test "a shift whose number changes a flow isn't rejected, and gives it its warnings" (seed: Int) {
  var rng = random.new(seed)
  exact = samples.any_series(edit rng, 40)
  (history, policy) = (samples.any_history(edit rng, exact, 0), samples.any_policy(edit rng))
  stages = if rng.below(2) == 0 { exact } else { samples.as_limits(edit rng, exact) }
  for i, period in history.periods {
    for j, shift in period.shifts {
      warnings = shift.reading.warnings()
      var other = Reading.exact(rng.below(2001) - 1000, samples.any_places(edit rng))
      for warning in warnings.list() { other = other.marked(warning) }
      var periods = copy history.periods
      periods[i].shifts[j].reading = other
      revised = History.new(periods)
      for position, stage in stages {
        flow = history.flow(stage, position, policy)
        if revised.flow(stage, position, policy) != flow {
          expect not warnings.has_any(policy.rejects)
          expect flow.warnings().has_all(warnings)
        }
      }
    }
  }
}
