// A gauge's ratings and shifts over time. A position counts readings from the start of its record.

part of readings

// A correction that's added to the stage before the rating is read.
pub data Shift { position: Size, reading: Reading }

// The time for which a rating served. Its start is in it, and its end isn't.
pub data Period {
  start: Size,
  // Only the last period can go on for ever.
  end: Size? = none,
  rating: Rating,
  // Every flow in the period gets these.
  warnings: Warnings = no_warnings,
  // They may lie outside the period, and still only apply within it.
  shifts: List<Shift> = [],
  // The highest stage at which the shifts apply. With none, they apply at every stage.
  cutoff: Amount? = none,
}

pub type History { pub readonly periods: List<Period> }
  claim every period in @periods {
    period.ends_after(period.start) and are_rising(period.shifts)
  }
  claim every j in 0..@periods.size {
    every i in 0..j { not @periods[i].ends_after(@periods[j].start) }
  }

// Each case has the index of the period that's at fault.
pub type BadHistory = ends_too_soon(Size) | starts_too_soon(Size) | shifts_not_rising(Size)

pub BadHistory is Shown {
  fn text(self) -> Text {
    match self {
      :ends_too_soon(i) => "period {i} doesn't end after it starts"
      :starts_too_soon(i) => "period {i} starts before the previous one has ended"
      :shifts_not_rising(i) => "period {i} has shifts whose positions don't rise"
    }
  }
}

// The periods go from earliest to latest, and there may be gaps between them.
pub fn History.new(periods: [Period]) -> History fails BadHistory {
  claim succeeds == every i in 0..periods.size { fault_at(periods, i) is none }
  claim if succeeds { result.periods == periods }
  claim if fails BadHistory(fault) { is_first_fault(fault, periods) }

  for i, period in periods {
    if not period.ends_after(period.start) { fail :ends_too_soon(i) }
    if i > 0 and periods[i - 1].ends_after(period.start) { fail :starts_too_soon(i) }
    if not period.has_rising_shifts() { fail :shifts_not_rising(i) }
  }

  History { periods: copy periods }
}

fn Period.ends_after(self, position: Size) -> Bool {
  end = @end else return true
  position < end
}

fn Period.has_rising_shifts(self) -> Bool {
  claim result == are_rising(@shifts)

  for i in 1..@shifts.size {
    if @shifts[i].position <= @shifts[i - 1].position { return false }
  }

  true
}

// The flow for the stage plus its shift, by the rating of the period that has this position. A
// stage that's known to be above that period's cutoff has no shift.
pub fn History.flow(self, stage: Reading, position: Size, policy: Policy) -> Reading {
  index = @periods_ended_by(position)
  if index == @periods.size or position < @periods[index].start { return unrated(stage, policy) }
  period = @periods[index]
  period.flow(stage, period.ramp_at(position), position, policy)
}

fn History.periods_ended_by(self, position: Size) -> Size {
  claim result <= @periods.size
  claim every i, period in @periods { period.ends_after(position) == (i >= result) }

  @periods.partition_point(period => not period.ends_after(position))
}

// The flow at a position that no period has.
fn unrated(stage: Reading, policy: Policy) -> Reading {
  pack_missing(policy.refusal(stage) else :outside_rating, stage.warnings())
}

// How a stage stands to its period's cutoff, and all that follows from that. Water at or below the
// cutoff is low water, and above it is a flood. The first and last rows are surely so, and the two
// between are limits whose number is on one side, and that point to the other.
//
// If the shifts count, the flow has their warnings and limits, and is missing if they can't be
// used. They count for any stage that may have been low water, but are never added to a number
// above the cutoff. A limit that reaches across could be on either side, so its flow is `loosened`.
table Standing       | shifts_count: Bool | adds_shift: Bool | reaches_across: Bool {
  low_water          | true               | true             | false
  at_least_low_water | true               | true             | true
  at_most_flood      | true               | false            | true
  flood              | false              | false            | false
}

// A missing stage is treated as low water, and so is every stage if there's no cutoff.
inline fn Period.standing_of(self, stage: Reading) -> Standing {
  cutoff = @cutoff else return :low_water
  if stage.kind() != :missing and stage.units() > cutoff.units {
    if stage.kind() == :at_most { :at_most_flood } else { :flood }
  } else {
    if stage.kind() == :at_least { :at_least_low_water } else { :low_water }
  }
}

fn Period.flow(self, stage: Reading, ramp: Ramp, position: Size, policy: Policy) -> Reading {
  proved require ramp.start <= position < ramp.end

  standing = @standing_of(stage)
  flow = @flow_of_number(stage, standing, ramp, position, policy)
  if flow.kind() == :missing or not standing.reaches_across { return flow }
  @loosened(flow, stage, ramp, position, policy)
}

// The flow of the stage's own number, which may yet be false on the other side of the cutoff.
fn Period.flow_of_number(
  self,
  stage: Reading,
  standing: Standing,
  ramp: Ramp,
  position: Size,
  policy: Policy,
) -> Reading {
  proved require ramp.start <= position < ramp.end

  counted = if standing.shifts_count { ramp } else { no_shift }
  warnings = stage.warnings().union(@warnings_along(counted))
  if stage.kind() == :missing { return pack_missing(stage.reason(), warnings) }
  if warnings.has_any(policy.rejects) { return pack_missing(:rejected, warnings) }
  kind =
    kind_of_sum(stage.kind(), counted.kind()) else return pack_missing(:indeterminate, warnings)
  shift = if standing.adds_shift { counted.units_at(position, policy) } else { 0 }
  @rating.flow_at(kind, stage.units() + shift, warnings, policy)
}

// The warnings that a flow gets from its period and from the shifts that count.
inline fn Period.warnings_along(self, ramp: Ramp) -> Warnings { @warnings.union(ramp.warnings()) }

// The flow can fall as the stage rises past the cutoff. So if the stage is a limit that reaches
// across it, the flow of its number may be false, and then gives way to the one from the other
// side.
fn Period.loosened(
  self,
  flow: Reading,
  stage: Reading,
  ramp: Ramp,
  position: Size,
  policy: Policy,
) -> Reading {
  proved require ramp.start <= position < ramp.end, @standing_of(stage).reaches_across
  proved require flow.kind() != :missing, ramp.kind() != :missing

  height = @height_across_cutoff(stage, ramp.units_at(position, policy)) else return flow
  warnings = stage.warnings().union(@warnings_along(ramp))
  looser(flow, @rating.flow_at(stage.kind(), height, warnings, policy))
}

// The farthest height that a limit reaches across the cutoff, if that's beyond its own. An "at
// most" could be at the cutoff, and shifted. An "at least" could be just above it, and not.
inline fn Period.height_across_cutoff(self, stage: Reading, shift: Units) -> Height? {
  proved require @standing_of(stage).reaches_across

  cutoff = @cutoff?.units else never
  if not (stage.units() - shift < cutoff < stage.units() + shift) { return none }
  if stage.kind() == :at_most { cutoff + shift } else { cutoff }
}

inline fn looser(flow: Reading, other: Reading) -> Reading {
  proved require flow.kind() != :missing

  if flow.allows(other) { flow } else { other }
}

// Whether a flow that's a limit is true of all that another in the same direction could be.
inline fn Reading.allows(self, other: Reading) -> Bool {
  proved require @kind() != :missing

  if other.kind() == :missing { return @kind() == :at_least and @units() == 0 }
  if @kind() == :at_most { other.units() <= @units() } else { other.units() >= @units() }
}

// The straight line between the two shifts that count at a position. It's level if only one counts,
// and level at zero if none does. From its end on, others count.
type Ramp { start: Size, from: Reading, end: Int, to: Reading } where start < end <= endless

// The end of what goes on for ever, which is past every position.
const endless = Size.largest() + 1

fn Ramp.level(start: Size, end: Int, shift: Reading) -> Ramp {
  proved require start < end <= endless

  Ramp { start, from: shift, end, to: shift }
}

const no_shift = Ramp.level(0, endless, Reading.exact(0, 0))

fn Period.ramp_at(self, position: Size) -> Ramp {
  claim result.start <= position < result.end

  reached = @shifts.partition_point(shift => shift.position <= position)
  end = if reached < @shifts.size { @shifts[reached].position } else { endless }
  if reached == 0 { return Ramp.level(0, end, Reading.exact(0, 0)) }
  (start, from) = (@shifts[reached - 1].position, @shifts[reached - 1].reading)
  if reached == @shifts.size { return Ramp.level(start, end, from) }
  if position == start { return Ramp.level(start, start + 1, from) }
  Ramp { start, from, end, to: @shifts[reached].reading }
}

fn Ramp.warnings(self) -> Warnings { @from.warnings().union(@to.warnings()) }

// It's missing if either shift is, or if they're limits in both directions.
fn Ramp.kind(self) -> Kind { kind_of_sum(@from.kind(), @to.kind()) else :missing }

// The shift at a position, which isn't a Reading since it may need more than six digits.
fn Ramp.units_at(self, position: Size, policy: Policy) -> Units {
  proved require @kind() != :missing, @start <= position < @end
  claim policy.is_rounded(result, @kind(), @units_times_run(position), @run())
  claim if @from == @to { result == @from.units() }

  Int(@units_times_run(position).div_round(@run(), policy.rounding(@kind())) else never)
}

type Run = Int where 1 <= it <= endless

fn Ramp.run(self) -> Run { @end - @start }

fn Ramp.units_times_run(self, position: Size) -> i128 {
  proved require @kind() != :missing, @start <= position < @end
  claim -max_units * @run() <= result <= max_units * @run()

  i128(@from.units()) * (@end - position) + i128(@to.units()) * (position - @start)
}
