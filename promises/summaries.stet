// A summary is true, and says all that it can. `summarize` has more claims, and tally.stet defines
// the counts and sums. The lemmas are in proofs/summary_proof.stet. None of this is compiled.

part of readings

// Whatever the limits stand for, the minimum and the maximum are true of the usable readings.
pub proof fn extremes_are_true(
  readings: [Reading],
  truths: [Int],
  at: Size,
  due: Size,
  policy: Policy,
) {
  require readings.size <= due, could_all_be(readings, truths)
  require at < readings.size <= Size.max_items(), is_usable(readings[at], policy)

  spec summary = summarize(readings, due, policy)
  claim if every i, reading in readings {
    not is_usable(reading, policy) or truths[at] <= truths[i]
  } {
    summary.minimum.is_true_of(truths[at], 1)
  }

  claim if every i, reading in readings {
    not is_usable(reading, policy) or truths[at] >= truths[i]
  } {
    summary.maximum.is_true_of(truths[at], 1)
  }

  tally = tally_one_by_one(readings, policy)
  prove every i, reading in readings {
    (reading.kind() is :missing | :at_most or truths[i] >= units_or_zero(reading))
      and (reading.kind() is :missing | :at_least or truths[i] <= units_or_zero(reading))
  }

  // Any usable reading's true value is one that the tally allows.
  prove tally.allows(truths[at])

  // The least true value is no more than any reading, unless that's only an "at least".
  if every i, reading in readings { not is_usable(reading, policy) or truths[at] <= truths[i] } {
    prove if tally.exact is some(span) { truths[at] <= span.low }
    prove if tally.at_most is some(span) { truths[at] <= span.low }
    minimum_is_true(tally, truths[at], due, policy)
  }

  // The greatest is no less than any, unless that's only an "at most".
  if every i, reading in readings { not is_usable(reading, policy) or truths[at] >= truths[i] } {
    prove if tally.exact is some(span) { truths[at] >= span.high }
    prove if tally.at_least is some(span) { truths[at] >= span.high }
    maximum_is_true(tally, truths[at], due, policy)
  }
}

// So are the mean and the total.
pub proof fn means_are_true(readings: [Reading], truths: [Int], due: Size, policy: Policy) {
  require readings.size <= due, could_all_be(readings, truths)

  spec summary = summarize(readings, due, policy)
  spec sum = true_sum(readings, truths, readings.size, policy)
  claim summary.mean.is_true_of(sum, usable_count(readings, policy))
  claim summary.total.is_true_of(sum, 1)

  limits_bound_the_sum(readings, truths, readings.size, policy)
}

// A summary that was always missing, or always a loose limit, would be true too.
pub proof fn enough_readings_get_answers(
  readings: [Reading],
  due: Size,
  places: Places,
  policy: Policy,
) {
  spec (usable, sum) = (usable_count(readings, policy), usable_sum(readings, policy))

  require readings.size <= due, usable > 0, not any_unstated(readings, policy)
  require usable * policy.coverage.out_of >= due * policy.coverage.usable
  require is_finest(places, readings, reading => is_usable(reading, policy))

  spec summary = summarize(readings, due, policy)
  spec has_at_most = has_usable(readings, :at_most, policy)
  spec has_at_least = has_usable(readings, :at_least, policy)
  spec kind = if has_at_most {
    Kind.at_most
  } else if has_at_least {
    Kind.at_least
  } else {
    Kind.exact
  }

  claim if not (has_at_most and has_at_least) { summary.mean.answers(kind, sum, usable, places) }
  claim if not (has_at_most and has_at_least) and usable == due {
    summary.total.answers(kind, sum, 1, places)
  }

  claim is_one_of(summary.minimum, readings, places, policy)
  claim is_one_of(summary.maximum, readings, places, policy)
  claim if kind == :exact {
    summary.minimum.kind() == :exact and summary.maximum.kind() == :exact
  }
}

// Each result has every reading's warnings, and `incomplete` if any that was due wasn't usable.
pub proof fn summaries_are_marked(readings: [Reading], due: Size, policy: Policy) {
  require readings.size <= due

  spec (summary, found) = (summarize(readings, due, policy), all_warnings(readings))
  spec warnings = if usable_count(readings, policy) < due {
    found.including(:incomplete)
  } else {
    found
  }

  claim summary.mean.is_marked_for(warnings, policy)
  claim summary.minimum.is_marked_for(warnings, policy)
  claim summary.maximum.is_marked_for(warnings, policy)
  claim summary.total.is_marked_for(warnings, policy)
}

// The rest of this file defines the terms that those promises use.

spec fn could_all_be(readings: [Reading], truths: [Int]) -> Bool {
  truths.size == readings.size and every i, reading in readings { reading.could_be(truths[i]) }
}

spec fn true_sum(readings: [Reading], truths: [Int], count: Int, policy: Policy) -> Int {
  require 0 <= count <= readings.size, truths.size == readings.size

  range_list(0, count).sum(i => if is_usable(readings[i], policy) { truths[i] } else { 0 })
}

// Whether an extreme has the value of a usable reading, as nearly as these places allow.
spec fn is_one_of(extreme: Reading, readings: [Reading], places: Places, policy: Policy) -> Bool {
  extreme.kind() != :missing and any reading in readings {
    is_usable(reading, policy)
      and extreme.answers(extreme.kind(), units_or_zero(reading), 1, places)
  }
}
