// What a summary needs to know about its readings. Nothing here is rounded.

part of readings

type Span { low: Units, high: Units }

// The first two fields are from all the readings, and the rest are from the usable ones.
type Tally {
  warnings: Warnings = no_warnings,
  has_unstated: Bool = false,
  usable: Size = 0,
  sum: i128 = 0,
  places: Places = min_places,
  exact: Span? = none,
  at_most: Span? = none,
  at_least: Span? = none,
}

fn tally_one_by_one(readings: [Reading], policy: Policy) -> Tally {
  claim result.describes(readings, policy) and result.is_within(readings.size)

  var tally = Tally {}
  for at, reading in readings {
    invariant tally.describes(readings[..at], policy)

    // This is why the count and the sum can't overflow.
    invariant tally.is_within(at)

    tally.add(reading, policy)
  }

  tally
}

fn Tally.add(edit self, reading: Reading, policy: Policy) {
  proved require @has_room_for(1)
  claim never panics

  @warnings = @warnings.union(reading.warnings())
  if policy.is_unstated(reading) { @has_unstated = true }
  if not policy.can_use(reading) { return }
  units = reading.units()
  @usable += 1
  @sum += units
  @places = max(@places, reading.known_places())
  span = Span { low: units, high: units }
  match reading.kind() {
    :exact => @exact = widened(@exact, span)
    :at_most => @at_most = widened(@at_most, span)
    :at_least => @at_least = widened(@at_least, span)
    :missing => never
  }
}

fn widened(so_far: Span?, span: Span) -> Span {
  before = so_far else return span
  Span { low: min(before.low, span.low), high: max(before.high, span.high) }
}

// What's known of the sum, or none if there are limits in both directions.
fn Tally.kind(self) -> Kind? {
  kind_of_sum(
    if @at_most is none { :exact } else { :at_most },
    if @at_least is none { :exact } else { :at_least },
  )
}

spec fn Tally.has_span(self) -> Bool {
  @exact is not none or @at_most is not none or @at_least is not none
}

// What holds of any tally of `count` readings, and keeps its arithmetic from overflowing.
spec fn Tally.is_within(self, count: Int) -> Bool {
  @usable <= count
    and -max_units * @usable <= @sum <= max_units * @usable
    and (@usable == 0 or @has_span())
}

spec fn Tally.has_room_for(self, more: Int) -> Bool { @is_within((1 << 56) - more) }

// Only one tally describes any readings.
spec fn Tally.describes(self, readings: [Reading], policy: Policy) -> Bool {
  @warnings == all_warnings(readings)
    and @has_unstated == any_unstated(readings, policy)
    and @usable == usable_count(readings, policy)
    and @sum == usable_sum(readings, policy)
    and @bounds(readings, reading => is_usable(reading, policy))
}

// Whether the places and the spans are those of the readings that count.
spec fn Tally.bounds(self, readings: [Reading], counts: fn(Reading) -> Bool) -> Bool {
  is_finest(@places, readings, counts)
    and is_span(@exact, readings, :exact, counts)
    and is_span(@at_most, readings, :at_most, counts)
    and is_span(@at_least, readings, :at_least, counts)
}

spec fn is_finest(places: Places, readings: [Reading], counts: fn(Reading) -> Bool) -> Bool {
  (every reading in readings {
    if counts(reading) { places_or_least(reading) <= places }
  })
    and (places == min_places
      or any reading in readings { counts(reading) and places_or_least(reading) == places })
}

spec fn is_span(span: Span?, readings: [Reading], kind: Kind, counts: fn(Reading) -> Bool) -> Bool {
  (every reading in readings {
    if counts(reading) and reading.kind() == kind {
      span is some(known) and known.low <= units_or_zero(reading) <= known.high
    }
  })
    and if span is some(known) {
      has_units(readings, kind, known.low, counts) and has_units(readings, kind, known.high, counts)
    }
}

spec fn has_units(
  readings: [Reading],
  kind: Kind,
  units: Int,
  counts: fn(Reading) -> Bool,
) -> Bool {
  any reading in readings {
    counts(reading) and reading.kind() == kind and units_or_zero(reading) == units
  }
}

// A missing reading never counts, so these two can give it anything.
spec fn units_or_zero(reading: Reading) -> Int {
  opaque
  if reading.kind() == :missing { 0 } else { reading.units() }
}

spec fn places_or_least(reading: Reading) -> Int { reading.places() else min_places }

spec fn all_warnings(readings: [Reading]) -> Warnings {
  claim every reading in readings { result.has_all(reading.warnings()) }

  last = readings.last() else return no_warnings
  all_warnings(readings[..readings.size - 1]).union(last.warnings())
}

spec fn is_usable(reading: Reading, policy: Policy) -> Bool {
  reading.value() is not :missing(_) and not reading.warnings().has_any(policy.rejects)
}

spec fn usable_count(readings: [Reading], policy: Policy) -> Int {
  readings.count(reading => is_usable(reading, policy))
}

spec fn usable_sum(readings: [Reading], policy: Policy) -> Int {
  readings.sum(reading => if is_usable(reading, policy) { reading.units() } else { 0 })
}

spec fn any_unstated(readings: [Reading], policy: Policy) -> Bool {
  any reading in readings { policy.is_unstated(reading) }
}

spec fn has_usable(readings: [Reading], kind: Kind, policy: Policy) -> Bool {
  any reading in readings { is_usable(reading, policy) and reading.kind() == kind }
}
