// Summaries of a day, or of any other period.

part of readings

// Each reading here has every warning from the period, and `incomplete` too unless all the readings
// that were due were usable. They have the places of the usable reading that has most.
//
// All four are `missing:indeterminate` if a reading was measured but can't be stated. That's one
// that's `indeterminate`, `too_large` or `outside_rating`, and that the policy doesn't reject.
pub data Summary {
  // Of the usable readings, if the policy finds that there are enough.
  mean: Reading,
  minimum: Reading,
  maximum: Reading,
  // This needs every reading, since leaving one out would count it as zero.
  total: Reading,
  usable: Size,
}

// `due` is how many readings the period should have, so any that never arrived count as missing.
pub simd fn summarize(readings: [Reading], due: Size, policy: Policy) -> Summary {
  require readings.size <= due

  spec usable = usable_count(readings, policy)
  spec has_enough = usable > 0 and usable * policy.coverage.out_of >= due * policy.coverage.usable
  spec has_unstated = any_unstated(readings, policy)
  spec reason = if has_unstated { Reason.indeterminate } else { Reason.too_few }
  spec has_at_most = has_usable(readings, :at_most, policy)
  spec has_at_least = has_usable(readings, :at_least, policy)

  claim same as summarize_one_by_one
  claim never panics
  claim terminates
  claim result.usable == usable
  claim every reading in readings { result.carries(reading.warnings()) }
  claim if usable < due { result.carries(no_warnings.including(:incomplete)) }
  claim if usable < due { result.total.value() == :missing(reason) }
  claim if has_unstated or not has_enough { result.mean.value() == :missing(reason) }
  claim if has_unstated or not has_enough {
    result.minimum == result.mean and result.maximum == result.mean
  }

  claim if has_enough and not has_unstated and not (has_at_most and has_at_least) {
    result.mean.kind() != :missing
  }

  claim if has_at_most {
    result.mean.kind() is :at_most | :missing and result.total.kind() is :at_most | :missing
  }

  claim if has_at_least {
    result.mean.kind() is :at_least | :missing and result.total.kind() is :at_least | :missing
  }

  claim if has_at_most { result.minimum.kind() != :exact }
  claim if has_at_least { result.maximum.kind() != :exact }
  claim result.mean.is_true_of(usable_sum(readings, policy), usable)
  claim result.total.is_true_of(usable_sum(readings, policy), 1)

  summarize_by_blocks(readings, due, policy)
}

// The plain version, which has no fast path.
fn summarize_one_by_one(readings: [Reading], due: Size, policy: Policy) -> Summary {
  require readings.size <= due

  tally_one_by_one(readings, policy).summary(due, policy)
}

spec fn Summary.carries(self, warnings: Warnings) -> Bool {
  @mean.warnings().has_all(warnings)
    and @minimum.warnings().has_all(warnings)
    and @maximum.warnings().has_all(warnings)
    and @total.warnings().has_all(warnings)
}

// Summarizes each day of a series that starts at midnight and has a reading, perhaps a missing one,
// for every interval. If the last day is cut short, the rest of it counts as missing.
pub fn summarize_days(readings: [Reading], per_day: Size, policy: Policy) -> List<Summary> {
  require per_day >= 1
  claim result.size == readings.size.ceil_div(per_day)
  claim every day, summary in result {
    summary == summarize(day_of(readings, day, per_day), per_day, policy)
  }

  unset = Summary { mean: blank, minimum: blank, maximum: blank, total: blank, usable: 0 }
  var days = List.filled(readings.size.ceil_div(per_day), unset)
  days.parallel_chunks(chunk_size.ceil_div(per_day), (first, edit chunk) => {
    invariant every day in 0..min(first, days.size) {
      is_summary_of(days[day], readings, day, per_day, policy)
    }

    summarize_into(edit chunk, readings, first, per_day, policy)
  })

  days
}

pub spec fn day_of(readings: [Reading], day: Int, per_day: Size) -> [Reading] {
  require day >= 0
  claim result.size <= per_day

  start = min(day * per_day, readings.size)
  readings[start..min(start + per_day, readings.size)]
}

spec fn is_summary_of(
  summary: Summary,
  readings: [Reading],
  day: Int,
  per_day: Size,
  policy: Policy,
) -> Bool {
  opaque

  require day >= 0, readings.size <= Size.max_items()

  summary == tally_one_by_one(day_of(readings, day, per_day), policy).summary(per_day, policy)
}

simd fn summarize_into(
  edit days: [Summary],
  readings: [Reading],
  first: Size,
  per_day: Size,
  policy: Policy,
) {
  require first * per_day <= readings.size
  claim every i, summary in days { is_summary_of(summary, readings, first + i, per_day, policy) }

  var start: Size = first * per_day
  for done, edit day in days {
    invariant start == min((first + done) * per_day, readings.size)

    end = min(start + per_day, readings.size)
    day = summarize_by_blocks(readings[start..end], per_day, policy)
    start = end
  }
}

fn Tally.summary(self, due: Size, policy: Policy) -> Summary {
  proved require @usable == 0 or @has_span()

  is_complete = @usable == due
  warnings = if is_complete { @warnings } else { @warnings.including(:incomplete) }
  if @has_unstated or not policy.is_enough(@usable, due) {
    absent = pack_missing(if @has_unstated { :indeterminate } else { :too_few }, warnings)
    return Summary {
      mean: absent,
      minimum: absent,
      maximum: absent,
      total: absent,
      usable: @usable,
    }
  }

  Summary {
    mean: @sum_over(@usable, warnings, policy),
    minimum: @minimum(warnings, policy),
    maximum: @maximum(warnings, policy),
    total: if is_complete {
      @sum_over(1, warnings, policy)
    } else {
      pack_missing(:too_few, warnings)
    },
    usable: @usable,
  }
}

fn Tally.sum_over(self, divisor: Size, warnings: Warnings, policy: Policy) -> Reading {
  require divisor >= 1

  kind = @kind() else return pack_missing(:indeterminate, warnings)
  policy.finish(kind, Fraction { numerator: @sum, denominator: divisor }, @places, warnings)
}

fn Tally.minimum(self, warnings: Warnings, policy: Policy) -> Reading {
  proved require @has_span()

  (kind, units) = lowest(@exact?.low, @at_most?.low, @at_least?.low)
  policy.finish(kind, Fraction { numerator: units }, @places, warnings)
}

// The maximum is the opposite of the minimum of the readings' opposites.
fn Tally.maximum(self, warnings: Warnings, policy: Policy) -> Reading {
  proved require @has_span()

  (kind, units) = lowest(
    @exact.map(span => -span.high),
    @at_least.map(span => -span.high),
    @at_most.map(span => -span.high),
  )
  policy.finish(opposite(kind), Fraction { numerator: -units }, @places, warnings)
}

// What's known of the lowest true value, given the lowest reading of each kind.
fn lowest(exact: Units?, at_most: Units?, at_least: Units?) -> (Kind, Units) {
  proved require exact is not none or at_most is not none or at_least is not none

  match (exact, at_most, at_least) {
    (some(value), some(limit), _) => (:at_most, min(value, limit))
    (none, some(limit), _) => (:at_most, limit)
    (some(value), none, some(limit)) if limit < value => (:at_least, limit)
    (some(value), none, _) => (:exact, value)
    (none, none, some(limit)) => (:at_least, limit)
    (none, none, none) => never
  }
}
