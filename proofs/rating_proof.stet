// The lemmas behind promises/ratings.stet. None of this is compiled.

part of readings

spec fn could_stand_for(kind: Kind, units: Int, truth: Int) -> Bool {
  (kind == :at_least or truth <= units) and (kind == :at_most or truth >= units)
}

// These four are about a height and not a reading, so that they serve for a shifted stage too.
proof fn holds_on_a_line(
  rating: Rating,
  kind: Kind,
  height: Height,
  warnings: Warnings,
  true_height: Int,
  line: Int,
  policy: Policy,
) {
  require could_stand_for(kind, height, true_height), rating.covers(line, true_height)

  spec flow = rating.flow_at(kind, height, warnings, policy)
  spec (numerator, run) = (rating.flow_times_run(line, true_height), rating.run(line))
  claim flow.is_true_of(numerator, run)

  if flow.kind() == :missing { return }
  (bottom, top) = (rating.points[0], rating.points[rating.points.size - 1])
  if height < bottom.stage.units {
    // No flow in the table is less than its first.
    stays_between_its_points(rating, line, true_height)

    // So what's true of the first flow is true of this one.
    holds_for_another(flow, bottom.flow.units, 1, numerator, run)
  } else if height > top.stage.units and not policy.extrapolates {
    holds_for_another(flow, top.flow.units, 1, numerator, run)
  } else {
    used = rating.line_for(height)

    // The true flow is on the same side of the reading's as the true stage is.
    if true_height <= height { never_falls(rating, line, true_height, used, height) }
    if height <= true_height { never_falls(rating, used, height, line, true_height) }
    holds_for_another(flow, rating.flow_times_run(used, height), rating.run(used), numerator, run)
  }
}

proof fn holds_below_the_table(
  rating: Rating,
  kind: Kind,
  height: Height,
  warnings: Warnings,
  true_height: Int,
  true_flow: Int,
  policy: Policy,
) {
  spec bottom = rating.points[0]

  require could_stand_for(kind, height, true_height), true_height < bottom.stage.units
  require 0 <= true_flow <= bottom.flow.units

  spec flow = rating.flow_at(kind, height, warnings, policy)
  claim flow.is_true_of(true_flow, 1)

  if flow.kind() != :missing and height >= bottom.stage.units {
    holds_on_a_line(rating, kind, height, warnings, bottom.stage.units, 0, policy)

    // A limit that holds for the first point's flow holds for any less.
    holds_for_another(
      flow,
      rating.flow_times_run(0, bottom.stage.units),
      rating.run(0),
      true_flow,
      1,
    )
  }
}

proof fn holds_above_the_table(
  rating: Rating,
  kind: Kind,
  height: Height,
  warnings: Warnings,
  true_height: Int,
  true_flow: Int,
  policy: Policy,
) {
  spec (line, top) = (rating.points.size - 2, rating.points[rating.points.size - 1])

  require could_stand_for(kind, height, true_height), true_height > top.stage.units
  require true_flow >= top.flow.units, not policy.extrapolates

  spec flow = rating.flow_at(kind, height, warnings, policy)
  claim flow.is_true_of(true_flow, 1)

  if flow.kind() != :missing and height <= top.stage.units {
    holds_on_a_line(rating, kind, height, warnings, top.stage.units, line, policy)
    holds_for_another(
      flow,
      rating.flow_times_run(line, top.stage.units),
      rating.run(line),
      true_flow,
      1,
    )
  }
}

proof fn heights_get_flows(
  rating: Rating,
  kind: Kind,
  height: Height,
  warnings: Warnings,
  line: Int,
  policy: Policy,
) {
  require kind != :missing, rating.covers(line, height)
  require policy.extrapolates or height <= rating.points[line + 1].stage.units

  spec flow = rating.flow_at(kind, height, warnings, policy)
  spec (numerator, run) = (rating.flow_times_run(line, height), rating.run(line))
  claim flow.answers(kind, numerator, run, rating.places)

  used = rating.line_for(height)

  // At a point, two lines give the same flow.
  never_falls(rating, line, height, used, height)
  (used_numerator, used_run) = (rating.flow_times_run(used, height), rating.run(used))
  answers_another(flow, kind, used_numerator, used_run, numerator, run, rating.places)
}

proof fn answers_another(
  flow: Reading,
  kind: Kind,
  a: Int,
  a_run: Int,
  b: Int,
  b_run: Int,
  places: Places,
) {
  require a_run >= 1, b_run >= 1, b * a_run == a * b_run, flow.answers(kind, a, a_run, places)

  claim flow.answers(kind, b, b_run, places)

  prove every other: Places {
    has_six_digits(a, a_run, other) == has_six_digits(b, b_run, other)
  } by {
    compare_alike(a, a_run, b, b_run, 999_999 * step(other))
  }

  if flow.kind() != :missing {
    compare_alike(a, a_run, b, b_run, flow.units() + step(flow.known_places()))
    compare_alike(a, a_run, b, b_run, flow.units() - step(flow.known_places()))
  }
}

proof fn compare_alike(a: Int, a_run: Int, b: Int, b_run: Int, bound: Int) {
  require a_run >= 1, b_run >= 1, b * a_run == a * b_run

  claim (a < bound * a_run) == (b < bound * b_run) and (a > bound * a_run) == (b > bound * b_run)
}

proof fn stays_between_its_points(rating: Rating, line: Int, height: Int) {
  require rating.covers(line, height)

  claim rating.flow_times_run(line, height) >= rating.points[line].flow.units * rating.run(line)
  claim if height <= rating.points[line + 1].stage.units {
    rating.flow_times_run(line, height) <= rating.points[line + 1].flow.units * rating.run(line)
  }
}

proof fn never_falls(rating: Rating, line_a: Int, a: Int, line_b: Int, b: Int) {
  require rating.covers(line_a, a), rating.covers(line_b, b), a <= b

  claim rating.flow_times_run(line_a, a) * rating.run(line_b)
    <= rating.flow_times_run(line_b, b) * rating.run(line_a)

  stays_between_its_points(rating, line_a, a)
  stays_between_its_points(rating, line_b, b)
}

// What's true of a / a_run is true of b / b_run, if that's equal or on the safe side of a limit.
proof fn holds_for_another(flow: Reading, a: Int, a_run: Int, b: Int, b_run: Int) {
  require a_run >= 1, b_run >= 1, flow.is_true_of(a, a_run)
  require flow.kind() == :at_least or b * a_run <= a * b_run
  require flow.kind() == :at_most or b * a_run >= a * b_run

  claim flow.is_true_of(b, b_run)
}
