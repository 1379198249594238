// What a history's flows are, in terms of its periods and shifts. The lemmas are in
// proofs/history_proof.stet. None of this is compiled.

part of readings

// Whatever the limits stand for, a flow is true of its period's rating at the true stage, plus the
// true shift unless the true stage is above the cutoff.
pub proof fn shifted_flows_are_true(
  history: History,
  period: Period,
  stage: Reading,
  position: Size,
  truth: Truth,
  line: Int,
  true_flow: Int,
  policy: Policy,
) {
  require history.applies(period, position), stage.could_be(truth.stage)
  require period.could_shift_by(truth, position, policy)

  spec flow = history.flow(stage, position, policy)
  claim period.rating.is_true_at(flow, period.true_height(truth), line, true_flow, policy)

  periods_are_found(history, period, stage, position, policy)
  ramp = period.ramp_at(position)
  if ramp.kind() != :missing { shifts_are_true(period, position, truth, policy) }
  holds_on_both_sides(period, stage, ramp, position, truth, line, true_flow, policy)
}

// A flow keeps the doubts of its stage, its period and the shifts that count.
pub proof fn shifted_flows_keep_doubts(
  history: History,
  period: Period,
  stage: Reading,
  position: Size,
  policy: Policy,
) {
  require history.applies(period, position)

  spec flow = history.flow(stage, position, policy)
  claim period.keeps_doubts(flow, stage, period.shifts_for(stage, position), policy)

  periods_are_found(history, period, stage, position, policy)
  ramps_join_the_shifts(period, position)
  (ramp, (a, b)) = (period.ramp_at(position), period.shifts_at(position))
  prove ramp.warnings() == or_zero(a).warnings().union(or_zero(b).warnings())
  standing = period.standing_of(stage)
  own = period.flow_of_number(stage, standing, ramp, position, policy)
  if standing == :flood {
    no_shift_adds_nothing(period, stage, ramp, position, policy)
    prove period.keeps_doubts(own, stage, (none, none), policy)
  } else {
    prove period.keeps_doubts(own, stage, (a, b), policy)
    prove period.keeps_doubts(flow, stage, (a, b), policy)
  }
}

// A flow never depends on the value of a shift that's rejected, and has all the warnings of any
// shift whose value could change it.
pub proof fn flows_never_hide_a_shift(
  history: History,
  revised: History,
  period: Period,
  revised_period: Period,
  index: Size,
  stage: Reading,
  position: Size,
  policy: Policy,
) {
  require history.applies(period, position), revised.applies(revised_period, position)
  require period.differs_in_shift(revised_period, index)

  spec flow = history.flow(stage, position, policy)
  spec revised_flow = revised.flow(stage, position, policy)
  spec warnings = period.shifts[index].reading.warnings()
  claim if warnings.has_any(policy.rejects) { revised_flow == flow }
  claim if revised_flow != flow { flow.warnings().has_all(warnings) }

  periods_are_found(history, period, stage, position, policy)
  periods_are_found(revised, revised_period, stage, position, policy)
  revisions_show_in_ramps(period, revised_period, index, position)
  (ramp, revised_ramp) = (period.ramp_at(position), revised_period.ramp_at(position))
  flows_never_hide_a_ramp(period, revised_period, ramp, revised_ramp, stage, position, policy)
}

// A stage that's known to be above the cutoff gets the rating's own flow.
pub proof fn floods_are_not_shifted(
  history: History,
  period: Period,
  stage: Reading,
  position: Size,
  policy: Policy,
) {
  require history.applies(period, position)
  require stage.value() is :exact(amount) | :at_least(amount) and period.is_flood(amount.units)

  claim history.flow(stage, position, policy) == period.unshifted_flow(stage, policy)

  no_shift_adds_nothing(period, stage, period.ramp_at(position), position, policy)
}

// A cutoff changes nothing for a stage that's missing, or is known not to be above it.
pub proof fn cutoffs_leave_low_water_alone(
  history: History,
  uncut: History,
  period: Period,
  stage: Reading,
  position: Size,
  policy: Policy,
) {
  spec uncut_period = Period { ..period, cutoff: none }

  require history.applies(period, position), uncut.applies(uncut_period, position)
  require stage.kind() == :missing
    or stage.kind() != :at_least and not period.is_flood(stage.units())

  claim history.flow(stage, position, policy) == uncut.flow(stage, position, policy)
}

// Calling every flow missing would keep the rules above. Exact, usable inputs get the rating's own
// flow, even if their sum doesn't fit in a reading.
pub proof fn shifted_stages_get_flows(
  history: History,
  period: Period,
  stage: Reading,
  position: Size,
  truth: Truth,
  line: Int,
  policy: Policy,
) {
  require history.applies(period, position), stage.could_be(truth.stage)
  require period.could_shift_by(truth, position, policy)

  spec shifts = period.shifts_for(stage, position)
  spec (a, b) = (or_zero(shifts.0), or_zero(shifts.1))
  spec warnings = stage.warnings().union(period.warnings.union(a.warnings().union(b.warnings())))
  spec (rating, height) = (period.rating, period.true_height(truth))

  require stage.kind() == :exact, a.kind() == :exact, b.kind() == :exact
  require not warnings.has_any(policy.rejects), rating.covers(line, height)
  require policy.extrapolates or height <= rating.points[line + 1].stage.units

  spec flow = history.flow(stage, position, policy)
  claim flow.answers(:exact, rating.flow_times_run(line, height), rating.run(line), rating.places)

  ramps_join_the_shifts(period, position)
  standing = period.standing_of(stage)
  if standing.adds_shift { shifts_are_true(period, position, truth, policy) }
  ramp = if standing.shifts_count { period.ramp_at(position) } else { no_shift }
  prove ramp.kind() == :exact and ramp.warnings() == a.warnings().union(b.warnings())
  heights_get_flows(rating, :exact, height, warnings, line, policy)
}

// A position that no period has gets no flow, and keeps its stage's warnings.
pub proof fn gaps_have_no_flows(history: History, stage: Reading, position: Size, policy: Policy) {
  require every period in history.periods { not period.has(position) }

  spec flow = history.flow(stage, position, policy)
  claim flow.warnings() == stage.warnings()
  claim flow.value()
    == if stage.kind() == :missing {
      stage.value()
    } else {
      :missing(if stage.warnings().has_any(policy.rejects) { :rejected } else { :outside_rating })
    }
}

// The rest of this file defines the terms that those promises use.

pub spec fn Period.has(self, position: Int) -> Bool {
  @start <= position and if @end is some(end) { position < end }
}

// Whether a period is the history's at this position.
pub spec fn History.applies(self, period: Period, position: Int) -> Bool {
  period.has(position) and any other in @periods { identical(other, period) }
}

// The shifts that count at a position: none, one, or the two on either side of it.
pub spec fn Period.shifts_at(self, position: Int) -> (Shift?, Shift?) {
  last = @shifts.find_last_where(shift => shift.position <= position) else return (none, none)
  (@shifts[last], if @shifts[last].position == position { none } else { @shifts.get(last + 1) })
}

// Whether water that truly stands this high is a flood. Of a limit's number, that only makes the
// stage a flood if it's an "at least".
pub spec fn Period.is_flood(self, units: Int) -> Bool {
  @cutoff is some(cutoff) and units > cutoff.units
}

// None count for a stage that's known to be above the cutoff.
pub spec fn Period.shifts_for(self, stage: Reading, position: Int) -> (Shift?, Shift?) {
  if stage.kind() is :exact | :at_least and @is_flood(stage.units()) {
    (none, none)
  } else {
    @shifts_at(position)
  }
}

// What a stage and its shift truly are, in ten-thousandths, and so the shifts on either side of it.
pub spec data Truth { stage: Int, shift: Int, first_shift: Int, second_shift: Int }

pub spec fn Period.could_shift_by(self, truth: Truth, position: Int, policy: Policy) -> Bool {
  match @shifts_at(position) {
    (none, _) => truth.shift == 0
    (some(only), none) => only.reading.could_be(truth.shift)
    (some(a), some(b)) => {
      weighted =
        truth.first_shift * (b.position - position) + truth.second_shift * (position - a.position)
      a.reading.could_be(truth.first_shift)
        and b.reading.could_be(truth.second_shift)
        and policy.rounds_to(truth.shift, weighted, b.position - a.position)
    }
  }
}

pub spec fn Period.true_height(self, truth: Truth) -> Int {
  if @is_flood(truth.stage) { truth.stage } else { truth.stage + truth.shift }
}

// On a line, below the table and above it, this means what it does in ratings.stet.
pub spec fn Rating.is_true_at(
  self,
  flow: Reading,
  true_height: Int,
  line: Int,
  true_flow: Int,
  policy: Policy,
) -> Bool {
  (bottom, top) = (@points[0], @points[@points.size - 1])
  is_below = true_height < bottom.stage.units and 0 <= true_flow <= bottom.flow.units
  is_above = true_height > top.stage.units and true_flow >= top.flow.units
  (if @covers(line, true_height) {
    flow.is_true_of(@flow_times_run(line, true_height), @run(line))
  }) and if is_below or is_above and not policy.extrapolates { flow.is_true_of(true_flow, 1) }
}

// Where fewer than two shifts count, a plain zero adds no doubts.
pub spec fn or_zero(shift: Shift?) -> Reading { shift?.reading else Reading.exact(0, 0) }

// Whether a flow has its inputs' warnings and limits, and is missing for the first reason that
// applies.
pub spec fn Period.keeps_doubts(
  self,
  flow: Reading,
  stage: Reading,
  shifts: (Shift?, Shift?),
  policy: Policy,
) -> Bool {
  (a, b) = (or_zero(shifts.0), or_zero(shifts.1))
  warnings = stage.warnings().union(@warnings.union(a.warnings().union(b.warnings())))
  kinds = [stage.kind(), a.kind(), b.kind()]
  has_warnings = flow.is_marked_for(warnings, policy)
    or policy.extrapolates and flow.is_marked_for(warnings.including(:extrapolated), policy)
  has_limits = flow.kind() != :exact or kinds.all(kind => kind == :exact)
  has_warnings
    and has_limits
    and if stage.kind() == :missing {
      flow.value() == stage.value()
    } else if warnings.has_any(policy.rejects) {
      flow.value() == :missing(:rejected)
    } else if kinds.has(:missing) or kinds.has(:at_most) and kinds.has(:at_least) {
      flow.value() == :missing(:indeterminate)
    }
}

// The rating's flow for the stage alone, with its period's warnings.
pub spec fn Period.unshifted_flow(self, stage: Reading, policy: Policy) -> Reading {
  @rating.flow(stage.with_warnings(stage.warnings().union(@warnings)), policy)
}

// Whether two periods are the same, but for the value of one shift.
pub spec fn Period.differs_in_shift(self, other: Period, index: Size) -> Bool {
  identical(other, Period { ..self, shifts: other.shifts })
    and index < @shifts.size
    and other.shifts.size == @shifts.size
    and every i, shift in @shifts {
      other.shifts[i].position == shift.position
        and other.shifts[i].reading.warnings() == shift.reading.warnings()
        and (i == index or other.shifts[i].reading == shift.reading)
    }
}

// The claims on History and on `History.new` use these three.
pub spec fn are_rising(shifts: [Shift]) -> Bool {
  every j in 0..shifts.size {
    every i in 0..j { shifts[i].position < shifts[j].position }
  }
}

pub spec fn fault_at(periods: [Period], i: Size) -> BadHistory? {
  require i < periods.size

  start = periods[i].start
  if periods[i].end is some(end) and end <= start { return :ends_too_soon(i) }
  if i > 0 and not (periods[i - 1].end is some(end) and end <= start) { return :starts_too_soon(i) }
  if are_rising(periods[i].shifts) { none } else { :shifts_not_rising(i) }
}

pub spec fn is_first_fault(fault: BadHistory, periods: [Period]) -> Bool {
  match fault {
    :ends_too_soon(i) | :starts_too_soon(i) | :shifts_not_rising(i) => i < periods.size
      and fault_at(periods, i) == fault
      and every j in 0..i { fault_at(periods, j) is none }
  }
}
