// A gauge's ratings and shifts over time. A position counts readings from the start of its record.

part of readings

// A correction that's added to the stage before the rating is read.
pub data Shift { position: Size, reading: Reading }

// The time for which a rating served. Its start is in it, and its end isn't.
pub data Period {
  start: Size,
  // Only the last period can go on for ever.
  end: Size? = none,
  rating: Rating,
  // Every flow in the period gets these.
  warnings: Warnings = no_warnings,
  // They may lie outside the period, and still only apply within it.
  shifts: List<Shift> = [],
  // The highest stage at which the shifts apply. With none, they apply at every stage.
  cutoff: Amount? = none,
}

pub type History { pub readonly periods: List<Period> }
  claim every period in @periods {
    period.ends_after(period.start) and are_rising(period.shifts)
  }
  claim every j in 0..@periods.size {
    every i in 0..j { not @periods[i].ends_after(@periods[j].start) }
  }

// Each case has the index of the period that's at fault.
pub type BadHistory = ends_too_soon(Size) | starts_too_soon(Size) | shifts_not_rising(Size)

pub BadHistory is Shown {
  fn text(self) -> Text {
    match self {
      :ends_too_soon(i) => "period {i} doesn't end after it starts"
      :starts_too_soon(i) => "period {i} starts before the previous one has ended"
      :shifts_not_rising(i) => "period {i} has shifts whose positions don't rise"
    }
  }
}

// The periods go from earliest to latest, and there may be gaps between them.
pub fn History.new(periods: [Period]) -> History fails BadHistory {
  claim succeeds == every i in 0..periods.size { fault_at(periods, i) is none }
  claim if succeeds { result.periods == periods }
  claim if fails BadHistory(fault) { is_first_fault(fault, periods) }

  for i, period in periods {
    if not period.ends_after(period.start) { fail :ends_too_soon(i) }
    if i > 0 and periods[i - 1].ends_after(period.start) { fail :starts_too_soon(i) }
    if not period.has_rising_shifts() { fail :shifts_not_rising(i) }
  }

  History { periods: copy periods }
}

fn Period.ends_after(self, position: Size) -> Bool {
  end = @end else return true
  position < end
}

fn Period.has_rising_shifts(self) -> Bool {
  claim result == are_rising(@shifts)

  for i in 1..@shifts.size {
    if @shifts[i].position <= @shifts[i - 1].position { return false }
  }

  true
}

// The flow for the stage plus its shift, by the rating of the period that has this position. A
// stage that's known to be above that period's cutoff has no shift.
pub fn History.flow(self, stage: Reading, position: Size, policy: Policy) -> Reading {
  index = @periods_ended_by(position)
  if index == @periods.size or position < @periods[index].start { return unrated(stage, policy) }
  period = @periods[index]
  period.flow(stage, period.ramp_at(position), position, policy)
}

fn History.periods_ended_by(self, position: Size) -> Size {
  claim result <= @periods.size
  claim every i, period in @periods { period.ends_after(position) == (i >= result) }

  @periods.partition_point(period => not period.ends_after(position))
}

// The flow at a position that no period has.
fn unrated(stage: Reading, policy: Policy) -> Reading {
  pack_missing(policy.refusal(stage) else :outside_rating, stage.warnings())
}

fn Period.flow(self, stage: Reading, ramp: Ramp, position: Size, policy: Policy) -> Reading {
  proved require ramp.start <= position < ramp.end

  flow = @shifted_flow(stage, @ramp_for(stage, ramp), position, policy)
  if flow.kind() == :missing or not @reaches_across_cutoff(stage) { return flow }
  @loosened(flow, stage, ramp, position, policy)
}

fn Period.ramp_for(self, stage: Reading, ramp: Ramp) -> Ramp {
  if @is_surely_above_cutoff(stage) { no_shift } else { ramp }
}

// An "at most" may have been low water, so the shifts count for it whatever its number.
fn Period.is_surely_above_cutoff(self, stage: Reading) -> Bool {
  stage.kind() != :at_most and @is_above_cutoff(stage)
}

// A limit is compared by its number.
fn Period.is_above_cutoff(self, stage: Reading) -> Bool {
  stage.kind() != :missing and stage.units() > @cutoff_units()
}

// Whether a stage is a limit whose true value could be on either side of the cutoff.
inline fn Period.reaches_across_cutoff(self, stage: Reading) -> Bool {
  stage.kind() != :exact
    and @cutoff is not none
    and stage.kind() == if @is_above_cutoff(stage) { :at_most } else { :at_least }
}

// With no cutoff, no stage is above this.
fn Period.cutoff_units(self) -> Int { @cutoff?.units else Int.max_value() }

fn Period.shifted_flow(
  self,
  stage: Reading,
  ramp: Ramp,
  position: Size,
  policy: Policy,
) -> Reading {
  proved require ramp.start <= position < ramp.end

  warnings = @warnings_with(stage, ramp)
  if stage.kind() == :missing { return pack_missing(stage.reason(), warnings) }
  if warnings.has_any(policy.rejects) { return pack_missing(:rejected, warnings) }
  kind = kind_of_sum(stage.kind(), ramp.kind()) else return pack_missing(:indeterminate, warnings)
  shift = if @is_above_cutoff(stage) { 0 } else { ramp.units_at(position, policy) }
  @rating.flow_at(kind, stage.units() + shift, warnings, policy)
}

fn Period.warnings_with(self, stage: Reading, ramp: Ramp) -> Warnings {
  stage.warnings().union(@warnings.union(ramp.warnings()))
}

// The flow can fall as the stage rises past the cutoff. So if the stage is a limit that reaches
// across it, the flow of its number may be false, and then gives way to the one from the other
// side.
fn Period.loosened(
  self,
  flow: Reading,
  stage: Reading,
  ramp: Ramp,
  position: Size,
  policy: Policy,
) -> Reading {
  proved require ramp.start <= position < ramp.end, @reaches_across_cutoff(stage)
  proved require flow.kind() != :missing, ramp.kind() != :missing

  height = @height_across_cutoff(stage, ramp.units_at(position, policy)) else return flow
  looser(flow, @rating.flow_at(stage.kind(), height, @warnings_with(stage, ramp), policy))
}

// The farthest height that a limit reaches across the cutoff, if that's beyond its own.
inline fn Period.height_across_cutoff(self, stage: Reading, shift: Units) -> Height? {
  proved require @reaches_across_cutoff(stage)

  cutoff = @cutoff_units()
  if not (stage.units() - shift < cutoff < stage.units() + shift) { return none }
  if stage.kind() == :at_most { cutoff + shift } else { cutoff }
}

inline fn looser(flow: Reading, other: Reading) -> Reading {
  proved require flow.kind() != :missing

  if flow.allows(other) { flow } else { other }
}

// Whether a flow that's a limit is true of all that another in the same direction could be.
inline fn Reading.allows(self, other: Reading) -> Bool {
  proved require @kind() != :missing

  if other.kind() == :missing { return @kind() == :at_least and @units() == 0 }
  if @kind() == :at_most { other.units() <= @units() } else { other.units() >= @units() }
}

// The straight line between the two shifts that count at a position. It's level if only one counts,
// and level at zero if none does. From its end on, others count.
type Ramp { start: Size, from: Reading, end: Int, to: Reading } where start < end <= endless

// The end of what goes on for ever, which is past every position.
const endless = Size.largest() + 1

fn Ramp.level(start: Size, end: Int, shift: Reading) -> Ramp {
  proved require start < end <= endless

  Ramp { start, from: shift, end, to: shift }
}

const no_shift = Ramp.level(0, endless, Reading.exact(0, 0))

fn Period.ramp_at(self, position: Size) -> Ramp {
  claim result.start <= position < result.end

  reached = @shifts.partition_point(shift => shift.position <= position)
  end = if reached < @shifts.size { @shifts[reached].position } else { endless }
  if reached == 0 { return Ramp.level(0, end, Reading.exact(0, 0)) }
  (start, from) = (@shifts[reached - 1].position, @shifts[reached - 1].reading)
  if reached == @shifts.size { return Ramp.level(start, end, from) }
  if position == start { return Ramp.level(start, start + 1, from) }
  Ramp { start, from, end, to: @shifts[reached].reading }
}

fn Ramp.warnings(self) -> Warnings { @from.warnings().union(@to.warnings()) }

// It's missing if either shift is, or if they're limits in both directions.
fn Ramp.kind(self) -> Kind { kind_of_sum(@from.kind(), @to.kind()) else :missing }

// The shift at a position, which isn't a Reading since it may need more than six digits.
fn Ramp.units_at(self, position: Size, policy: Policy) -> Units {
  proved require @kind() != :missing, @start <= position < @end
  claim policy.is_rounded(result, @kind(), @units_times_run(position), @run())
  claim if @from == @to { result == @from.units() }

  Int(@units_times_run(position).div_round(@run(), policy.rounding(@kind())) else never)
}

type Run = Int where 1 <= it <= endless

fn Ramp.run(self) -> Run { @end - @start }

fn Ramp.units_times_run(self, position: Size) -> i128 {
  proved require @kind() != :missing, @start <= position < @end
  claim -max_units * @run() <= result <= max_units * @run()

  i128(@from.units()) * (@end - position) + i128(@to.units()) * (position - @start)
}
