// A cutoff in a history's fast path: which stages get the shifts, and which flows are loosened.

part of readings

// A cutoff for vector code, which can't branch on a Standing. It has what's added to a stage's
// marks if the shifts count, and if they don't.
type Sides { cutoff: Int, with_shifts: Marks, without_shifts: Marks }

inline fn Period.sides(self, ramp: Ramp) -> Sides {
  Sides {
    cutoff: @cutoff?.units else Int.max_value(),
    with_shifts: Marks.new(ramp.kind(), @warnings_along(ramp)),
    without_shifts: Marks.new(:exact, @warnings),
  }
}

// These two are Standing's columns of the same names, as `sides_follow_standing` proves.
inline fn Sides.adds_shift(self, units: Int) -> Bool { units <= @cutoff }

inline fn Sides.shifts_count(self, stage: u32, units: Int) -> Bool {
  @adds_shift(units) | (stage & exact_kind == 0)  // A gap and an "at most" lack this bit.
}

inline fn Sides.marks(self, shifts_count: Bool) -> Marks {
  if shifts_count { @with_shifts } else { @without_shifts }
}

// Loosens the flows of the limits that reach across the cutoff. Most batches have no limit at all.
inline fn Period.loosen_each(
  self,
  edit flows: [u32; batch_size],
  stages: [Reading],
  ramp: Ramp,
  first: Size,
  start: Halves,
  drift: Drift,
  index: BandIndex,
  policy: Policy,
) {
  require stages.size <= batch_size, stages.size <= drift.counts.size
  proved require ramp.start <= first, first + stages.size <= ramp.end
  proved require every band in index.bands { @rating.has_band(band, policy) }
  proved require every k in 0..stages.size {
    drift.shift_at(start, k, policy.ties) == ramp.line().units_at(first + k, policy)
  }

  proved require every k, stage in stages {
    is_blank_or(flows[k], @flow_of_number(stage, @standing_of(stage), ramp, first + k, policy))
  }

  claim every k, stage in stages { is_blank_or(flows[k], @flow(stage, ramp, first + k, policy)) }

  if not stages.any(stage => stage.kind() is :at_most | :at_least) { return }
  for k, stage in stages {
    invariant every j in 0..k {
      is_blank_or(flows[j], @flow(stages[j], ramp, first + j, policy))
    }

    invariant every j in k..stages.size { flows[j] == (old flows)[j] }

    if flows[k] & kind_mask == 0 or not @standing_of(stage).reaches_across { continue }
    (flow, shift) = (Reading { word: flows[k] }, drift.shift_at(start, k, policy.ties))
    flows[k] = @quick_loosened(flow, stage, ramp, first + k, shift, index, policy).word
  }
}

// Does what `loosened` does, or returns blank to leave that to the plain code.
inline fn Period.quick_loosened(
  self,
  flow: Reading,
  stage: Reading,
  ramp: Ramp,
  position: Size,
  shift: Units,
  index: BandIndex,
  policy: Policy,
) -> Reading {
  proved require ramp.start <= position < ramp.end, shift == ramp.line().units_at(position, policy)
  proved require every band in index.bands { @rating.has_band(band, policy) }
  proved require @standing_of(stage).reaches_across,
    flow.kind() != :missing,
    ramp.kind() != :missing
  claim is_blank_or(result.word, @loosened(flow, stage, ramp, position, policy))

  height = @height_across_cutoff(stage, shift) else return flow
  other = quick_flow(stage.word, @sides(ramp).with_shifts, height, index, policy)
  if other == blank.word { return blank }
  spec warnings = stage.warnings().union(@warnings_along(ramp))
  prove other == @rating.flow_at(stage.kind(), height, warnings, policy).word by {
    quick_flows_are_plain(@rating, stage, ramp.kind(), @warnings_along(ramp), height, index, policy)
  }

  looser(flow, Reading { word: other })
}
