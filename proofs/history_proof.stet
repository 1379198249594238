// The lemmas behind promises/histories.stet. None of this is compiled.

part of readings

proof fn holds_on_both_sides(
  period: Period,
  stage: Reading,
  ramp: Ramp,
  position: Size,
  truth: Truth,
  line: Int,
  true_flow: Int,
  policy: Policy,
) {
  require ramp.start <= position < ramp.end, stage.could_be(truth.stage)
  require if ramp.kind() != :missing {
    could_stand_for(ramp.kind(), ramp.units_at(position, policy), truth.shift)
  }

  spec (rating, true_height) = (period.rating, period.true_height(truth))
  spec flow = period.flow(stage, ramp, position, policy)
  claim rating.is_true_at(flow, true_height, line, true_flow, policy)

  if flow.kind() == :missing { return }
  standing = period.standing_of(stage)
  counted = if standing.shifts_count { ramp } else { no_shift }
  warnings = stage.warnings().union(period.warnings_along(counted))
  own = period.flow_of_number(stage, standing, ramp, position, policy)
  prove own.kind() != :missing
  kind = kind_of_sum(stage.kind(), counted.kind()) else never
  height = stage.units() + if standing.adds_shift { ramp.units_at(position, policy) } else { 0 }

  // One of the two heights is a true limit, and the flow is no tighter than that one's.
  if could_stand_for(kind, height, true_height) {
    holds_at(rating, kind, height, warnings, true_height, line, true_flow, policy)
    if flow != own {
      holds_if_looser(rating, flow, own, true_height, line, true_flow, policy)
    }
  } else {
    prove standing.reaches_across and kind_of_sum(stage.kind(), ramp.kind()) == kind
    across = period.height_across_cutoff(stage, ramp.units_at(position, policy)) else never
    holds_at(rating, kind, across, warnings, true_height, line, true_flow, policy)
    other = rating.flow_at(kind, across, warnings, policy)
    holds_if_looser(rating, flow, other, true_height, line, true_flow, policy)
  }
}

proof fn holds_at(
  rating: Rating,
  kind: Kind,
  height: Height,
  warnings: Warnings,
  true_height: Int,
  line: Int,
  true_flow: Int,
  policy: Policy,
) {
  require kind != :missing, could_stand_for(kind, height, true_height)

  spec flow = rating.flow_at(kind, height, warnings, policy)
  claim rating.is_true_at(flow, true_height, line, true_flow, policy)

  (bottom, top) = (rating.points[0], rating.points[rating.points.size - 1])
  if rating.covers(line, true_height) {
    holds_on_a_line(rating, kind, height, warnings, true_height, line, policy)
  }

  if true_height < bottom.stage.units and 0 <= true_flow <= bottom.flow.units {
    holds_below_the_table(rating, kind, height, warnings, true_height, true_flow, policy)
  }

  if true_height > top.stage.units and true_flow >= top.flow.units and not policy.extrapolates {
    holds_above_the_table(rating, kind, height, warnings, true_height, true_flow, policy)
  }
}

proof fn holds_if_looser(
  rating: Rating,
  loose: Reading,
  tight: Reading,
  true_height: Int,
  line: Int,
  true_flow: Int,
  policy: Policy,
) {
  require loose.kind() is :at_most | :at_least,
    tight.kind() == loose.kind() or tight.kind() == :missing
  require loose.allows(tight), rating.is_true_at(tight, true_height, line, true_flow, policy)

  claim rating.is_true_at(loose, true_height, line, true_flow, policy)

  // No flow is negative, which is why "at least zero" allows even a missing one.
  if rating.covers(line, true_height) { stays_between_its_points(rating, line, true_height) }
}

proof fn revisions_show_in_ramps(period: Period, revised: Period, index: Size, position: Size) {
  require are_rising(period.shifts), are_rising(revised.shifts)
  require period.differs_in_shift(revised, index)

  spec (ramp, revised_ramp) = (period.ramp_at(position), revised.ramp_at(position))
  claim revised_ramp.warnings() == ramp.warnings()
  claim revised_ramp == ramp or ramp.warnings().has_all(period.shifts[index].reading.warnings())
}

proof fn flows_never_hide_a_ramp(
  period: Period,
  revised: Period,
  ramp: Ramp,
  revised_ramp: Ramp,
  stage: Reading,
  position: Size,
  policy: Policy,
) {
  require ramp.start <= position < ramp.end, revised_ramp.start <= position < revised_ramp.end
  require identical(revised, Period { ..period, shifts: revised.shifts })
  require revised_ramp.warnings() == ramp.warnings()

  spec flow = period.flow(stage, ramp, position, policy)
  claim if revised.flow(stage, revised_ramp, position, policy) != flow {
    revised_ramp != ramp
      and not ramp.warnings().has_any(policy.rejects)
      and flow.warnings().has_all(ramp.warnings())
  }
}

proof fn no_shift_adds_nothing(
  period: Period,
  stage: Reading,
  ramp: Ramp,
  position: Size,
  policy: Policy,
) {
  require stage.kind() != :missing, ramp.start <= position < ramp.end

  claim period.flow_of_number(stage, :flood, ramp, position, policy)
    == period.unshifted_flow(stage, policy)

  marked = stage.with_warnings(stage.warnings().union(period.warnings))
  prove marked.warnings() == stage.warnings().union(period.warnings_along(no_shift))
  prove marked.kind() == stage.kind()
  prove marked.number() == stage.number() and marked.known_places() == stage.known_places()
}

proof fn periods_are_found(
  history: History,
  period: Period,
  stage: Reading,
  position: Size,
  policy: Policy,
) {
  require history.applies(period, position)

  claim are_rising(period.shifts)
  claim history.flow(stage, position, policy)
    == period.flow(stage, period.ramp_at(position), position, policy)
}

proof fn ramps_join_the_shifts(period: Period, position: Size) {
  require are_rising(period.shifts)

  spec ramp = period.ramp_at(position)
  claim match period.shifts_at(position) {
    (none, second) => second is none and ramp.from == Reading.exact(0, 0) and ramp.to == ramp.from
    (some(only), none) => ramp.from == only.reading and ramp.to == only.reading
    (some(a), some(b)) =>
      (ramp.start, ramp.from, ramp.end, ramp.to) == (a.position, a.reading, b.position, b.reading)
  }
}

proof fn shifts_are_true(period: Period, position: Size, truth: Truth, policy: Policy) {
  spec ramp = period.ramp_at(position)

  require are_rising(period.shifts), ramp.kind() != :missing
  require period.could_shift_by(truth, position, policy)

  claim could_stand_for(ramp.kind(), ramp.units_at(position, policy), truth.shift)

  ramps_join_the_shifts(period, position)
  if period.shifts_at(position) is (some(_), some(_)) {
    ramps_are_true(ramp, position, truth, policy)
  }
}

proof fn ramps_are_true(ramp: Ramp, position: Size, truth: Truth, policy: Policy) {
  spec weighted =
    truth.first_shift * (ramp.end - position) + truth.second_shift * (position - ramp.start)

  require ramp.kind() != :missing, ramp.start <= position < ramp.end
  require ramp.from.could_be(truth.first_shift), ramp.to.could_be(truth.second_shift)
  require policy.rounds_to(truth.shift, weighted, ramp.end - ramp.start)

  claim could_stand_for(ramp.kind(), ramp.units_at(position, policy), truth.shift)

  // Both true ends are on the limit's side, so the line between them is too.
  prove could_stand_for(ramp.kind(), ramp.from.units(), truth.first_shift)
    and could_stand_for(ramp.kind(), ramp.to.units(), truth.second_shift)
  prove could_stand_for(ramp.kind(), ramp.units_times_run(position), weighted)
}
