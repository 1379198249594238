// Conversion of a whole series by a history. A shift that keeps changing seldom gives the same
// height twice, so each flow is worked out from a band, and isn't looked up in a table.

part of readings

// Replaces each stage with its `flow`. The series starts at the position `first`.
pub fn History.convert_each(self, edit series: [Reading], first: Size, policy: Policy) {
  require first + series.size <= endless
  claim every i, stage in old series { series[i] == @flow(stage, first + i, policy) }

  series.parallel_chunks(conversion_chunk_size(series.size), (start, edit chunk) => {
    @convert_chunk(edit chunk, first + start, policy)
  })
}

fn History.convert_chunk(self, edit stages: [Reading], first: Size, policy: Policy) {
  proved require first + stages.size <= endless
  claim every i, stage in old stages { stages[i] == @flow(stage, first + i, policy) }

  var at: Size = 0
  while at < stages.size {
    invariant every i in 0..at { stages[i] == @flow((old stages)[i], first + i, policy) }
    invariant every i in at..stages.size { stages[i] == (old stages)[i] }

    ended = @periods_ended_by(first + at)
    start = if ended < @periods.size { @periods[ended].start } else { endless }
    if first + at < start {
      end = min(start - first, stages.size)

      // These positions are all in one gap.
      prove every i in at..end { @periods_ended_by(first + i) == ended }

      for edit stage in stages[at..end] { stage = unrated(stage, policy) }
      at = end
    } else {
      end = min((@periods[ended].end else endless) - first, stages.size)

      // These positions are all in one period.
      prove every i in at..end { @periods_ended_by(first + i) == ended }

      @periods[ended].convert_each(edit stages[at..end], first + at, policy)
      at = end
    }
  }
}

fn Period.convert_each(self, edit stages: [Reading], first: Size, policy: Policy) {
  proved require first + stages.size <= endless
  proved require are_rising(@shifts)
  claim every i, stage in old stages {
    stages[i] == @flow(stage, @ramp_at(first + i), first + i, policy)
  }

  index = @rating.band_index(stages.size, policy)
  var at: Size = 0
  while at < stages.size {
    invariant every i in 0..at {
      stages[i] == @flow((old stages)[i], @ramp_at(first + i), first + i, policy)
    }

    invariant every i in at..stages.size { stages[i] == (old stages)[i] }

    ramp = @ramp_at(first + at)
    end = min(ramp.end - first, stages.size)
    @convert_along(edit stages[at..end], ramp, first + at, index, policy)
    at = end
  }
}

const batch_size = 128

fn Period.convert_along(
  self,
  edit stages: [Reading],
  ramp: Ramp,
  first: Size,
  index: BandIndex,
  policy: Policy,
) {
  proved require ramp.start <= first, first + stages.size <= ramp.end
  proved require every band in index.bands { @rating.has_band(band, policy) }
  claim every i, stage in old stages { stages[i] == @flow(stage, ramp, first + i, policy) }

  if @cutoff is none and not @sides(ramp).with_shifts.are_usable(policy) {
    for i, edit stage in stages {
      stage = @flow_of_number(stage, :low_water, ramp, first + i, policy)
    }

    return
  }

  drift = ramp.line().drift(min(batch_size, stages.size))
  var at: Size = 0
  while at < stages.size {
    invariant every i in at..stages.size { stages[i] == (old stages)[i] }

    end = min(at + batch_size, stages.size)
    @convert_batch(edit stages[at..end], ramp, first + at, drift, index, policy)
    at = end
  }
}

simd fn Period.convert_batch(
  self,
  edit stages: [Reading],
  ramp: Ramp,
  first: Size,
  drift: Drift,
  index: BandIndex,
  policy: Policy,
) {
  require stages.size <= batch_size, stages.size <= drift.counts.size
  proved require ramp.start <= first < ramp.end, first + stages.size <= ramp.end
  proved require drift.follows(ramp.line())
  proved require every band in index.bands { @rating.has_band(band, policy) }
  claim every i, stage in old stages { stages[i] == @flow(stage, ramp, first + i, policy) }

  start = ramp.line().halves_at(first)
  var flows = quick_flows(stages, start, drift, @sides(ramp), index, policy)
  prove every k in 0..stages.size {
    drift.shift_at(start, k, policy.ties) == ramp.line().units_at(first + k, policy)
  } by {
    drifts_give_shifts(ramp.line(), first, start, drift, k, policy)
  }

  prove every k, stage in stages {
    if flows[k] != blank.word {
      flows[k] == @flow_of_number(stage, @standing_of(stage), ramp, first + k, policy).word
    }
  } by {
    lane_flows_are_plain(self, stage, ramp, first + k, index, policy)
  }

  if @cutoff is not none {
    @loosen_each(edit flows, stages, ramp, first, start, drift, index, policy)
  }

  @put_flows(edit stages, flows, ramp, first, policy)
}

// Replaces each stage with its flow, which the plain code works out if it's blank.
inline fn Period.put_flows(
  self,
  edit stages: [Reading],
  flows: [u32; batch_size],
  ramp: Ramp,
  first: Size,
  policy: Policy,
) {
  require stages.size <= batch_size
  proved require ramp.start <= first, first + stages.size <= ramp.end
  proved require every k, stage in stages {
    is_blank_or(flows[k], @flow(stage, ramp, first + k, policy))
  }

  claim every k, stage in old stages { stages[k] == @flow(stage, ramp, first + k, policy) }

  for k, edit stage in stages {
    stage = if flows[k] != blank.word {
      Reading { word: flows[k] }
    } else {
      @flow(stage, ramp, first + k, policy)
    }
  }
}

// Loosens the flows of the limits that reach across the cutoff. Most batches have no limit at all.
inline fn Period.loosen_each(
  self,
  edit flows: [u32; batch_size],
  stages: [Reading],
  ramp: Ramp,
  first: Size,
  start: Halves,
  drift: Drift,
  index: BandIndex,
  policy: Policy,
) {
  require stages.size <= batch_size, stages.size <= drift.counts.size
  proved require ramp.start <= first, first + stages.size <= ramp.end
  proved require every band in index.bands { @rating.has_band(band, policy) }
  proved require every k in 0..stages.size {
    drift.shift_at(start, k, policy.ties) == ramp.line().units_at(first + k, policy)
  }

  proved require every k, stage in stages {
    is_blank_or(flows[k], @flow_of_number(stage, @standing_of(stage), ramp, first + k, policy))
  }

  claim every k, stage in stages { is_blank_or(flows[k], @flow(stage, ramp, first + k, policy)) }

  if not stages.any(stage => stage.kind() is :at_most | :at_least) { return }
  for k, stage in stages {
    invariant every j in 0..k {
      is_blank_or(flows[j], @flow(stages[j], ramp, first + j, policy))
    }

    invariant every j in k..stages.size { flows[j] == (old flows)[j] }

    if flows[k] & kind_mask == 0 or not @standing_of(stage).reaches_across { continue }
    (flow, shift) = (Reading { word: flows[k] }, drift.shift_at(start, k, policy.ties))
    flows[k] = @quick_loosened(flow, stage, ramp, first + k, shift, index, policy).word
  }
}

// Does what `loosened` does, or returns blank to leave that to the plain code.
inline fn Period.quick_loosened(
  self,
  flow: Reading,
  stage: Reading,
  ramp: Ramp,
  position: Size,
  shift: Units,
  index: BandIndex,
  policy: Policy,
) -> Reading {
  proved require ramp.start <= position < ramp.end, shift == ramp.line().units_at(position, policy)
  proved require every band in index.bands { @rating.has_band(band, policy) }
  proved require @standing_of(stage).reaches_across,
    flow.kind() != :missing,
    ramp.kind() != :missing
  claim is_blank_or(result.word, @loosened(flow, stage, ramp, position, policy))

  height = @height_across_cutoff(stage, shift) else return flow
  other = quick_flow(stage.word, @sides(ramp).with_shifts, height, index, policy)
  if other == blank.word { return blank }
  spec warnings = stage.warnings().union(@warnings_along(ramp))
  prove other == @rating.flow_at(stage.kind(), height, warnings, policy).word by {
    quick_flows_are_plain(@rating, stage, ramp.kind(), @warnings_along(ramp), height, index, policy)
  }

  looser(flow, Reading { word: other })
}

// Vector code needs a line even where a shift is missing. No flow is ever taken from that one.
fn Ramp.line(self) -> Ramp {
  if @kind() == :missing { no_shift } else { self }
}

fn Ramp.halves_at(self, position: Size) -> Halves {
  proved require @kind() != :missing, @start <= position < @end
  claim result.are_of(@units_times_run(position), @run())

  doubled = 2 * @units_times_run(position)
  count = doubled.div_round(@run(), :floor) else never
  proof quotients_are_bounded(count, doubled, @run(), 2 * max_units)
  Halves { count: Int(count), rest: Int(doubled - count * @run()) }
}

// How far a ramp's shift moves in 0, 1, 2 and more positions. They're Halves over its run, with a
// list for each field to suit vectors.
type Drift { kind: Kind, run: Run, counts: List<HalfCount>, rests: List<Size> }
  where counts.size == rests.size

fn Ramp.drift(self, size: Size) -> Drift {
  proved require @kind() != :missing, size <= batch_size
  claim result.follows(self) and result.counts.size == size

  (run, doubled) = (@run(), 2 * (@to.units() - @from.units()))
  counts = List<HalfCount>.filled_by(size, k => (k * doubled).floor_div(run))
  rests = List<Size>.filled_by(size, k => k * doubled - counts[k] * run)
  Drift { kind: @kind(), run, counts, rests }
}

inline fn Drift.after(self, positions: Size) -> Halves {
  require positions < @counts.size

  Halves { count: @counts[positions], rest: @rests[positions] }
}

inline fn Drift.shift_at(self, start: Halves, positions: Size, ties: Ties) -> Int {
  require positions < @counts.size

  round_quarters(quarters_of_sum(start, @after(positions), @run), kind_bits(@kind), ties)
}

// The kind of a shift, and the warnings that it and its period add, as their bits in a word.
type Marks { kind: u32, warnings: u32 }

inline fn Marks.new(kind: Kind, warnings: Warnings) -> Marks {
  Marks { kind: kind_bits(kind), warnings: warnings.bits }
}

inline fn Marks.are_usable(self, policy: Policy) -> Bool {
  (@kind != 0) & (@warnings & u32(policy.rejects.bits) == 0)
}

// A cutoff for vector code, which can't branch on a Standing. It has what's added to a stage's
// marks if the shifts count, and if they don't.
type Sides { cutoff: Int, with_shifts: Marks, without_shifts: Marks }

inline fn Period.sides(self, ramp: Ramp) -> Sides {
  Sides {
    cutoff: @cutoff?.units else Int.max_value(),
    with_shifts: Marks.new(ramp.kind(), @warnings_along(ramp)),
    without_shifts: Marks.new(:exact, @warnings),
  }
}

// These two are Standing's columns of the same names, as `sides_follow_standing` proves.
inline fn Sides.adds_shift(self, units: Int) -> Bool { units <= @cutoff }

inline fn Sides.shifts_count(self, stage: u32, units: Int) -> Bool {
  @adds_shift(units) | (stage & exact_kind == 0)  // A gap and an "at most" lack this bit.
}

inline fn Sides.marks(self, shifts_count: Bool) -> Marks {
  if shifts_count { @with_shifts } else { @without_shifts }
}

// Gives the word of each stage's flow, before it's loosened, or blank for one that's left to the
// plain code. `start` is the first stage's shift. Each step has its own loop, so that all but
// `look_up` are vector code.
inline fn quick_flows(
  stages: [Reading],
  start: Halves,
  drift: Drift,
  sides: Sides,
  index: BandIndex,
  policy: Policy,
) -> [u32; batch_size] {
  require stages.size <= batch_size, stages.size <= drift.counts.size
  claim every k, stage in stages {
    result[k] == lane_flow(stage.word, drift.shift_at(start, k, policy.ties), sides, index, policy)
  }

  var scales = [u32(0); batch_size], zeros = [u32(0); batch_size]
  var quarters = [u32(0); batch_size], words = [u32(0); batch_size]
  var heights: [LaneHeight; batch_size] = [0; batch_size]
  var shifts_count = [u32(0); batch_size]
  var cells: [Size; batch_size] = [0; batch_size]
  var dividends: [Dividend; batch_size] = [0; batch_size]
  var divisors: [Divisor; batch_size] = [1; batch_size]
  for k, stage in stages { scales[k] = steps[Int((stage.word >> places_shift) & 7)] }
  for k, stage in stages {
    invariant every j in 0..k {
      (shifts_count[j] != 0)
        == sides.shifts_count(stages[j].word, number_in(stages[j].word) * scales[j])
    }

    invariant every j in 0..k {
      heights[j] == sides.height(
        number_in(stages[j].word) * scales[j],
        drift.shift_at(start, j, policy.ties),
      )
    }

    invariant every j in 0..k { cells[j] == index.cell_of(heights[j]) }

    (units, shift) = (number_in(stage.word) * scales[k], drift.shift_at(start, k, policy.ties))
    shifts_count[k] = u32(Int(sides.shifts_count(stage.word, units)))
    heights[k] = units + if sides.adds_shift(units) { shift } else { 0 }
    cells[k] = index.cell_of(heights[k])
  }

  for k in 0..stages.size {
    (zeros[k], dividends[k], divisors[k]) = index.look_up(heights[k], cells[k])
  }

  for k in 0..stages.size {
    invariant every j in 0..k { quarters[j] == quarters_of(dividends[j], divisors[j]) }

    quarters[k] = quarters_of(dividends[k], divisors[k])
  }

  for k, stage in stages {
    invariant every j in 0..k {
      words[j] == flow_word(
        stages[j].word,
        sides.marks(shifts_count[j] != 0),
        zeros[j],
        quarters[j],
        policy,
      )
    }

    words[k] =
      flow_word(stage.word, sides.marks(shifts_count[k] != 0), zeros[k], quarters[k], policy)
  }

  // `flow_word` doesn't test the added warnings, and would leave every refusal to the plain code.
  if not sides.with_shifts.are_usable(policy) {
    for k, stage in stages {
      marks = sides.marks(shifts_count[k] != 0)
      if not marks.are_usable(policy) { words[k] = refused_word(stage.word, marks, policy) }
    }
  }

  words
}

// Does the same for one stage, once it has its height.
inline fn quick_flow(
  stage: u32,
  marks: Marks,
  height: LaneHeight,
  index: BandIndex,
  policy: Policy,
) -> u32 {
  (zero, dividend, divisor) = index.look_up(height, index.cell_of(height))
  flow_word(stage, marks, zero, quarters_of(dividend, divisor), policy)
}

// The flow of a stage whose shift or period isn't usable.
inline fn refused_word(stage: u32, added: Marks, policy: Policy) -> u32 {
  warnings = (stage & warnings_mask) | added.warnings
  reason = if warnings & u32(policy.rejects.bits) != 0 { rejected.word } else { indeterminate.word }
  (if stage & kind_mask == 0 { stage } else { reason }) | warnings
}

// Puts a flow together from its band's `zero`, its number's quarters and its inputs' marks.
inline fn flow_word(stage: u32, added: Marks, zero: u32, quarters: u32, policy: Policy) -> u32 {
  kind = kind_bits_of_sum(kind_bits_of_sum(stage & kind_mask, added.kind), zero & kind_mask)
  number = u32(round_quarters(quarters, kind, policy.ties))
  warnings = (stage & warnings_mask) | added.warnings
  word = (zero & ~kind_mask) | (number <<% payload_shift) | kind | warnings
  is_found = (kind != 0) & (number <= max_number) & (stage & u32(policy.rejects.bits) == 0)
  if is_found { policy.carry_in(word) } else { blank.word }
}
