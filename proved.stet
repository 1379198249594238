// The promises that can be stated with public names alone, as a user would. Nothing imports this
// file, which is only here to be proved. The others are in promises/, or on the functions
// themselves.
//
// This is where each rule of NOTES.md is claimed. A name with no file after it is in this one.
//
//    1  Missing isn't zero       sums_keep_doubts, products_keep_doubts, flows_keep_doubts,
//                                scaling_is_true_and_keeps_doubts, summarize (summary.stet),
//                                shifted_flows_keep_doubts (promises/histories.stet)
//    2  Limits stay true limits  The same, and sums_are_true, products_are_true,
//                                quotients_are_true and each `_are_true` in promises/
//    3  Warnings are carried     The same as 1, and results_are_marked, flows_are_marked,
//                                summaries_are_marked (promises/summaries.stet)
//    4  Too few for a mean       summarize (summary.stet)
//    5  Storage                  what_was_stored_comes_back, encode (storage.stet)
//    6  The plain answers        pieces_get_the_same_flows, and each call that has a fast path.
//                                Real threads are only tested, by test/any_cores.sh.
//    7  Unstated readings        measurements_stay_in_summaries, and the two after it
//    8  A logger's codes         make_codes_missing (series.stet)
//    9  Cut text                 cut_lines_are_never_misread (promises/texts.stet)
//   10  No gaps from a history   measurements_stay_in_flows
//   11  A history's flows        shifted_flows_are_true (promises/histories.stet)
//   12  Floods                   floods_ignore_shifts
//   13  Rejected shifts          flows_never_hide_a_shift (promises/histories.stet)
//   14  Short messages           Unreadable (text.stet), UnreadableLine (parse_lines.stet)
import ./readings {
  History, Kind, Number, Period, Places, Policy, Rating, Reading, Reason, Shift, Summary, Warning,
  decode, encode, summarize,
}

// The other claims go by a reading's `value`, so this ties that to what the reading was made from.
pub proof fn readings_keep_their_values(number: Number, places: Places) {
  spec units = number * 10.power(4 - places)
  claim Reading.exact(number, places).value() is :exact(amount) and amount.units == units
  claim Reading.at_most(number, places).value() is :at_most(amount) and amount.units == units
  claim Reading.at_least(number, places).value() is :at_least(amount) and amount.units == units
}

// They go by its places and its warnings too.
pub proof fn readings_start_as_given(number: Number, places: Places, reason: Reason) {
  claim is_plain(Reading.exact(number, places), places)
  claim is_plain(Reading.at_most(number, places), places)
  claim is_plain(Reading.at_least(number, places), places)
  claim Reading.missing(reason).value() == :missing(reason)
    and is_plain(Reading.missing(reason), none)
}

spec fn is_plain(reading: Reading, places: Places?) -> Bool {
  reading.places() == places and every warning: Warning { not reading.warnings().has(warning) }
}

pub fn what_was_stored_comes_back(series: [Reading]) -> List<Reading> {
  claim succeeds and result == series

  decode(encode(series))
}

pub fn what_was_printed_comes_back(reading: Reading) -> Reading {
  claim succeeds and result == reading

  Reading.parse("{reading}")
}

pub fn printed_lines_come_back(series: [Reading]) -> List<Reading> {
  claim succeeds and result == series

  readings.parse_lines(readings.to_lines(series))
}

// Wherever a record is cut, its pieces get the flows that it gets whole.
pub fn pieces_get_the_same_flows(
  history: History,
  stages: [Reading],
  first: Size,
  cut: Size,
  policy: Policy,
) -> Bool {
  require cut <= stages.size, first + stages.size <= Size.largest()
  claim result

  var whole = copy stages, pieces = copy stages
  history.convert_each(edit whole, first, policy)
  history.convert_each(edit pieces[..cut], first, policy)
  history.convert_each(edit pieces[cut..], first + cut, policy)
  pieces == whole
}

// A reading that was measured but can't be stated leaves its period with no number, however many of
// the others are usable. No other reading makes all four results indeterminate.
pub proof fn measurements_stay_in_summaries(period: [Reading], due: Size, policy: Policy) {
  require period.size <= due, period.size <= Size.max_items()

  claim is_indeterminate(summarize(period, due, policy)) == any reading in period {
    was_measured_but_not_stated(reading) and not reading.warnings().has_any(policy.rejects)
  }
}

// Each result of that summary is such a reading itself, so this goes on to any depth.
pub proof fn measurements_stay_in_summaries_of_summaries(
  day: [Reading],
  per_day: Size,
  month: [Reading],
  per_month: Size,
  at: Size,
  policy: Policy,
) {
  require day.size <= per_day, day.size <= Size.max_items()
  require at < month.size <= per_month, month.size <= Size.max_items()
  require any reading in day { was_measured_but_not_stated(reading) }

  spec daily = summarize(day, per_day, policy)
  claim if [daily.mean, daily.minimum, daily.maximum, daily.total].has(month[at]) {
    is_indeterminate(summarize(month, per_month, policy))
      or month[at].warnings().has_any(policy.rejects)
  }

  measurements_stay_in_summaries(day, per_day, policy)
  measurements_stay_in_summaries(month, per_month, policy)
}

// Arithmetic keeps such a reading's reason, whichever side it's on, and the first's if both are.
pub proof fn measurements_stay_in_arithmetic(
  a: Reading,
  b: Reading,
  places: Places,
  policy: Policy,
) {
  require was_measured_but_not_stated(a) or was_measured_but_not_stated(b)

  spec kept = if was_measured_but_not_stated(a) { a.value() } else { b.value() }
  claim a.plus(b, policy).value() == kept and a.minus(b, policy).value() == kept
  claim a.times(b, places, policy).value() == kept
  claim a.divided_by(b, places, policy).value() == kept
}

// A history gives a measured stage a flow that's measured too, so it stays in the summaries.
pub proof fn measurements_stay_in_flows(
  history: History,
  stage: Reading,
  position: Size,
  policy: Policy,
) {
  require stage.value() is not :missing(_) or was_measured_but_not_stated(stage)

  spec flow = history.flow(stage, position, policy)
  claim flow.value() is not :missing(_)
    or was_measured_but_not_stated(flow)
    or flow.warnings().has_any(policy.rejects)
}

// A flood that's known to be above the cutoff gets the same flow, whatever its period's shifts are.
pub proof fn floods_ignore_shifts(
  history: History,
  other: History,
  period: Period,
  other_shifts: List<Shift>,
  stage: Reading,
  position: Size,
  policy: Policy,
) {
  spec other_period = Period { ..period, shifts: other_shifts }

  require history.applies(period, position), other.applies(other_period, position)
  require period.cutoff is some(cutoff)
    and stage.value() is :exact(amount) | :at_least(amount)
    and amount > cutoff

  claim history.flow(stage, position, policy) == other.flow(stage, position, policy)

  // Both are the rating's own flow.
  readings.floods_are_not_shifted(history, period, stage, position, policy)
  readings.floods_are_not_shifted(other, other_period, stage, position, policy)
}

spec fn was_measured_but_not_stated(reading: Reading) -> Bool {
  reading.value() is :missing(:indeterminate | :outside_rating | :too_large)
}

spec fn is_indeterminate(summary: Summary) -> Bool {
  summary.mean.value() == :missing(:indeterminate)
    and summary.minimum.value() == :missing(:indeterminate)
    and summary.maximum.value() == :missing(:indeterminate)
    and summary.total.value() == :missing(:indeterminate)
}

// What every operation on two readings owes its user.
spec fn keeps_doubts(a: Reading, b: Reading, outcome: Reading, policy: Policy) -> Bool {
  keeps_doubts_of(a, outcome, policy) and keeps_doubts_of(b, outcome, policy)
}

spec fn keeps_doubts_of(input: Reading, outcome: Reading, policy: Policy) -> Bool {
  outcome.warnings().has_all(input.warnings())
    and (if input.value() is :missing(_) { outcome.value() is :missing(_) })
    and (if input.warnings().has_any(policy.rejects) { outcome.value() is :missing(_) })
    and (if outcome.value() is :exact(_) { input.value() is :exact(_) })
}

pub proof fn sums_keep_doubts(a: Reading, b: Reading, policy: Policy) {
  claim keeps_doubts(a, b, a.plus(b, policy), policy)
  claim keeps_doubts(a, b, a.minus(b, policy), policy)
}

pub proof fn sums_are_true(a: Reading, b: Reading, true_a: Int, true_b: Int, policy: Policy) {
  require a.could_be(true_a), b.could_be(true_b)

  claim a.plus(b, policy).is_true_of(true_a + true_b, 1)
  claim a.minus(b, policy).is_true_of(true_a - true_b, 1)
}

pub proof fn products_keep_doubts(a: Reading, b: Reading, places: Places, policy: Policy) {
  claim keeps_doubts(a, b, a.times(b, places, policy), policy)
  claim keeps_doubts(a, b, a.divided_by(b, places, policy), policy)
}

pub proof fn products_are_true(
  a: Reading,
  b: Reading,
  true_a: Int,
  true_b: Int,
  places: Places,
  policy: Policy,
) {
  require a.could_be(true_a), b.could_be(true_b)

  claim a.times(b, places, policy).is_true_of(true_a * true_b, 10_000)
}

pub proof fn quotients_are_true(
  a: Reading,
  b: Reading,
  true_a: Int,
  true_b: Int,
  places: Places,
  policy: Policy,
) {
  require a.could_be(true_a), b.could_be(true_b)

  claim if true_b > 0 {
    a.divided_by(b, places, policy).is_true_of(10_000 * true_a, true_b)
  }

  claim if true_b < 0 {
    a.divided_by(b, places, policy).is_true_of(-10_000 * true_a, -true_b)
  }

  claim if true_b == 0 { a.divided_by(b, places, policy).value() is :missing(_) }
}

pub proof fn scaling_is_true_and_keeps_doubts(
  a: Reading,
  true_a: Int,
  numerator: Int,
  denominator: Int,
  places: Places,
  policy: Policy,
) {
  require a.could_be(true_a), denominator >= 1

  spec outcome = a.scaled(numerator, denominator, places, policy)
  claim keeps_doubts_of(a, outcome, policy)
  claim outcome.is_marked_for(a.warnings(), policy)
  claim outcome.is_true_of(true_a * numerator, denominator)
}

pub proof fn flows_keep_doubts(rating: Rating, stage: Reading, policy: Policy) {
  claim keeps_doubts_of(stage, rating.flow(stage, policy), policy)
}

// A result is `estimated` if an input is or `estimated_when` says so, and gains no other warning.
pub proof fn results_are_marked(a: Reading, b: Reading, places: Places, policy: Policy) {
  spec both = a.warnings().union(b.warnings())
  claim a.plus(b, policy).is_marked_for(both, policy)
  claim a.minus(b, policy).is_marked_for(both, policy)
  claim a.times(b, places, policy).is_marked_for(both, policy)
  claim a.divided_by(b, places, policy).is_marked_for(both, policy)
}

// The same goes for a flow, though it's also `extrapolated` if it's from above the table.
pub proof fn flows_are_marked(rating: Rating, stage: Reading, policy: Policy) {
  spec is_extrapolated = policy.extrapolates
    and is_usable(stage, policy)
    and face_value(stage) > rating.points[rating.points.size - 1].stage.units
  spec warnings = if is_extrapolated {
    stage.warnings().including(:extrapolated)
  } else {
    stage.warnings()
  }

  claim rating.flow(stage, policy).is_marked_for(warnings, policy)
}

// Calling everything missing, or rounding it to thousands, would keep all the rules above.
pub proof fn good_readings_get_answers(
  a: Reading,
  b: Reading,
  true_a: Int,
  true_b: Int,
  places: Places,
  policy: Policy,
) {
  require is_good(a, policy), is_good(b, policy), a.could_be(true_a), b.could_be(true_b)

  spec finest = max(a.places() else never, b.places() else never)
  claim a.plus(b, policy).answers(:exact, true_a + true_b, 1, finest)
  claim a.minus(b, policy).answers(:exact, true_a - true_b, 1, finest)
  claim a.times(b, places, policy).answers(:exact, true_a * true_b, 10_000, places)

  spec quotient = a.divided_by(b, places, policy)
  claim if true_b > 0 { quotient.answers(:exact, 10_000 * true_a, true_b, places) }
  claim if true_b < 0 { quotient.answers(:exact, -10_000 * true_a, -true_b, places) } by {
    // Dividing by a negative reading is the same as turning both around.
    prove quotient == a.negated().divided_by(b.negated(), places, policy)
    prove face_value(a.negated()) == -true_a and face_value(b.negated()) == -true_b
    quotients_get_answers(a.negated(), b.negated(), places, policy)
  }
}

// A limit gets a limit, which a negative ratio turns around.
pub proof fn usable_readings_get_scaled(
  a: Reading,
  numerator: Int,
  denominator: Int,
  places: Places,
  policy: Policy,
) {
  require is_usable(a, policy), denominator >= 1

  spec kind = if numerator < 0 { turned_around(a.kind()) } else { a.kind() }
  spec outcome = a.scaled(numerator, denominator, places, policy)
  claim outcome.answers(kind, face_value(a) * numerator, denominator, places)
}

pub proof fn limits_get_corrected(limit: Reading, offset: Reading, policy: Policy) {
  require is_usable(limit, policy), is_good(offset, policy)

  spec finest = max(limit.places() else never, offset.places() else never)
  spec sum = face_value(limit) + face_value(offset)
  claim limit.plus(offset, policy).answers(limit.kind(), sum, 1, finest)
}

// Arithmetic on limits only gives up where the true result could be anything at all. Giving up
// sooner would leave a summary with no number, where it could have had a limit.
pub proof fn limits_get_answers(a: Reading, b: Reading, places: Places, policy: Policy) {
  require is_usable(a, policy), is_usable(b, policy)

  spec (x, y) = (face_value(a), face_value(b))
  spec finest = max(a.places() else never, b.places() else never)
  spec has_exact = a.kind() == :exact or b.kind() == :exact
  claim if has_exact or a.kind() == b.kind() { is_near(a.plus(b, policy), x + y, 1, finest) }
  claim if has_exact or a.kind() != b.kind() { is_near(a.minus(b, policy), x - y, 1, finest) }
  claim if has_exact or has_known_sign(a) and has_known_sign(b) {
    is_near(a.times(b, places, policy), x * y, 10_000, places)
  }

  // Dividing by a negative reading is the same as turning both around.
  spec quotient = a.divided_by(b, places, policy)
  claim if not b.could_be(0) and y > 0 { is_near_quotient(quotient, a, b, places) }

  claim if not b.could_be(0) and y < 0 {
    is_near_quotient(quotient, a.negated(), b.negated(), places)
  } by {
    quotients_get_answers(a.negated(), b.negated(), places, policy)
  }
}

proof fn quotients_get_answers(a: Reading, b: Reading, places: Places, policy: Policy) {
  require is_usable(a, policy), is_usable(b, policy), not b.could_be(0), face_value(b) > 0

  claim is_near_quotient(a.divided_by(b, places, policy), a, b, places)
}

// "At least 1" over "at least 3" could be any number above zero, so its limit is zero.
spec fn is_near_quotient(outcome: Reading, a: Reading, b: Reading, places: Places) -> Bool {
  require a.value() is not :missing(_), b.value() is not :missing(_)

  has_only_a_sign = a.kind() != :exact and b.kind() != :exact and has_known_sign(a)
  is_near(outcome, if has_only_a_sign { 0 } else { 10_000 * face_value(a) }, face_value(b), places)
}

// A true limit can only be of one kind, so this leaves the kind to the claims that it's true.
spec fn is_near(outcome: Reading, numerator: Int, denominator: Int, places: Places) -> Bool {
  outcome.answers(outcome.kind(), numerator, denominator, places)
}

spec fn has_known_sign(reading: Reading) -> Bool {
  not (reading.could_be(-1) and reading.could_be(1))
}

spec fn is_usable(reading: Reading, policy: Policy) -> Bool {
  reading.value() is not :missing(_) and not reading.warnings().has_any(policy.rejects)
}

spec fn is_good(reading: Reading, policy: Policy) -> Bool {
  reading.value() is :exact(_) and not reading.warnings().has_any(policy.rejects)
}

spec fn face_value(reading: Reading) -> Int {
  require reading.value() is not :missing(_)

  match reading.value() {
    :exact(amount) | :at_most(amount) | :at_least(amount) => amount.units
    :missing(_) => never
  }
}

spec fn turned_around(kind: Kind) -> Kind {
  match kind {
    :at_most => :at_least
    :at_least => :at_most
    else => kind
  }
}
