// Conversion of a whole series by a history. A shift that keeps changing seldom gives the same
// height twice, so each flow is worked out from a band, and isn't looked up in a table.

part of readings

// Replaces each stage with its `flow`. The series starts at the position `first`.
pub fn History.convert_each(self, edit series: [Reading], first: Size, policy: Policy) {
  require first + series.size <= endless
  claim every i, stage in old series { series[i] == @flow(stage, first + i, policy) }

  series.parallel_chunks(conversion_chunk_size(series.size), (start, edit chunk) => {
    @convert_chunk(edit chunk, first + start, policy)
  })
}

fn History.convert_chunk(self, edit stages: [Reading], first: Size, policy: Policy) {
  proved require first + stages.size <= endless
  claim every i, stage in old stages { stages[i] == @flow(stage, first + i, policy) }

  var at: Size = 0
  while at < stages.size {
    invariant every i in 0..at { stages[i] == @flow((old stages)[i], first + i, policy) }
    invariant every i in at..stages.size { stages[i] == (old stages)[i] }

    ended = @periods_ended_by(first + at)
    start = if ended < @periods.size { @periods[ended].start } else { endless }
    if first + at < start {
      end = min(start - first, stages.size)
      prove every i in at..end { @periods_ended_by(first + i) == ended }

      for edit stage in stages[at..end] { stage = unrated(stage, policy) }
      at = end
    } else {
      end = min((@periods[ended].end else endless) - first, stages.size)
      prove every i in at..end { @periods_ended_by(first + i) == ended }

      @periods[ended].convert_each(edit stages[at..end], first + at, policy)
      at = end
    }
  }
}

fn Period.convert_each(self, edit stages: [Reading], first: Size, policy: Policy) {
  proved require first + stages.size <= endless
  proved require are_rising(@shifts)
  claim every i, stage in old stages {
    stages[i] == @flow(stage, @ramp_at(first + i), first + i, policy)
  }

  index = @rating.band_index(stages.size, policy)
  var at: Size = 0
  while at < stages.size {
    invariant every i in 0..at {
      stages[i] == @flow((old stages)[i], @ramp_at(first + i), first + i, policy)
    }

    invariant every i in at..stages.size { stages[i] == (old stages)[i] }

    ramp = @ramp_at(first + at)
    end = min(ramp.end - first, stages.size)
    @convert_along(edit stages[at..end], ramp, first + at, index, policy)
    at = end
  }
}

const batch_size = 128

fn Period.convert_along(
  self,
  edit stages: [Reading],
  ramp: Ramp,
  first: Size,
  index: BandIndex,
  policy: Policy,
) {
  proved require ramp.start <= first, first + stages.size <= ramp.end
  proved require every band in index.bands { @rating.has_band(band, policy) }
  claim every i, stage in old stages { stages[i] == @flow(stage, ramp, first + i, policy) }

  if @cutoff is not none
      or ramp.kind() == :missing
      or @warnings.union(ramp.warnings()).has_any(policy.rejects) {
    for i, edit stage in stages { stage = @flow(stage, ramp, first + i, policy) }
    return
  }

  drift = ramp.drift(min(batch_size, stages.size))
  var at: Size = 0
  while at < stages.size {
    invariant every i in at..stages.size { stages[i] == (old stages)[i] }

    end = min(at + batch_size, stages.size)
    @convert_batch(edit stages[at..end], ramp, first + at, drift, index, policy)
    at = end
  }
}

simd fn Period.convert_batch(
  self,
  edit stages: [Reading],
  ramp: Ramp,
  first: Size,
  drift: Drift,
  index: BandIndex,
  policy: Policy,
) {
  require stages.size <= batch_size, stages.size <= drift.counts.size
  proved require ramp.start <= first < ramp.end, first + stages.size <= ramp.end
  proved require ramp.kind() != :missing and drift.follows(ramp)
  proved require not @warnings.union(ramp.warnings()).has_any(policy.rejects)
  proved require every band in index.bands { @rating.has_band(band, policy) }
  claim every i, stage in old stages { stages[i] == @flow(stage, ramp, first + i, policy) }

  (start, added) = (ramp.halves_at(first), @warnings.union(ramp.warnings()))
  flows = quick_flows(stages, start, drift, added, index, policy)
  prove every k in 0..stages.size {
    if flows[k] != blank.word { flows[k] == @flow(stages[k], ramp, first + k, policy).word }
  } by {
    drifts_give_shifts(ramp, first, start, drift, k, policy)
    quick_flows_are_plain(self, stages[k], ramp, first + k, index, policy)
  }

  for k, edit stage in stages {
    stage = if flows[k] != blank.word {
      Reading { word: flows[k] }
    } else {
      @flow(stage, ramp, first + k, policy)
    }
  }
}

fn Ramp.halves_at(self, position: Size) -> Halves {
  proved require @kind() != :missing, @start <= position < @end
  claim result.are_of(@units_times_run(position), @run())

  doubled = 2 * @units_times_run(position)
  count = doubled.div_round(@run(), :floor) else never
  proof quotients_are_bounded(count, doubled, @run(), 2 * max_units)
  Halves { count: Int(count), rest: Int(doubled - count * @run()) }
}

// How far a ramp's shift moves in 0, 1, 2 and more positions. They're Halves over its run, with a
// list for each field to suit vectors.
type Drift { kind: Kind, run: Run, counts: List<HalfCount>, rests: List<Size> }
  where counts.size == rests.size

fn Ramp.drift(self, size: Size) -> Drift {
  proved require @kind() != :missing, size <= batch_size
  claim result.follows(self) and result.counts.size == size

  (run, doubled) = (@run(), 2 * (@to.units() - @from.units()))
  counts = List<HalfCount>.filled_by(size, k => (k * doubled).floor_div(run))
  rests = List<Size>.filled_by(size, k => k * doubled - counts[k] * run)
  Drift { kind: @kind(), run, counts, rests }
}

inline fn Drift.after(self, positions: Size) -> Halves {
  require positions < @counts.size

  Halves { count: @counts[positions], rest: @rests[positions] }
}

inline fn Drift.shift_at(self, start: Halves, positions: Size, ties: Ties) -> Int {
  require positions < @counts.size

  round_quarters(quarters_of_sum(start, @after(positions), @run), kind_bits(@kind), ties)
}

// Gives the word of each stage's flow, or blank for one that's left to the plain code. `start` is
// the first stage's shift. Each step has its own loop, so that all but `look_up` are vector code.
inline fn quick_flows(
  stages: [Reading],
  start: Halves,
  drift: Drift,
  added: Warnings,
  index: BandIndex,
  policy: Policy,
) -> [u32; batch_size] {
  require stages.size <= batch_size, stages.size <= drift.counts.size
  claim every k, stage in stages {
    result[k]
      == quick_flow(stage, drift.kind, drift.shift_at(start, k, policy.ties), added, index, policy)
  }

  var scales = [u32(0); batch_size], zeros = [u32(0); batch_size]
  var quarters = [u32(0); batch_size], words = [u32(0); batch_size]
  var heights: [LaneHeight; batch_size] = [0; batch_size]
  var cells: [Size; batch_size] = [0; batch_size]
  var dividends: [Dividend; batch_size] = [0; batch_size]
  var divisors: [Divisor; batch_size] = [1; batch_size]
  for k, stage in stages { scales[k] = steps[Int((stage.word >> places_shift) & 7)] }
  for k, stage in stages {
    invariant every j in 0..k {
      heights[j] == number_in(stages[j].word) * scales[j] + drift.shift_at(start, j, policy.ties)
    }

    invariant every j in 0..k { cells[j] == index.cell_of(heights[j]) }

    heights[k] = number_in(stage.word) * scales[k] + drift.shift_at(start, k, policy.ties)
    cells[k] = index.cell_of(heights[k])
  }

  for k in 0..stages.size {
    (zeros[k], dividends[k], divisors[k]) = index.look_up(heights[k], cells[k])
  }

  for k in 0..stages.size {
    invariant every j in 0..k { quarters[j] == quarters_of(dividends[j], divisors[j]) }

    quarters[k] = quarters_of(dividends[k], divisors[k])
  }

  for k, stage in stages {
    invariant every j in 0..k {
      words[j] == flow_word(stages[j].word, drift.kind, zeros[j], quarters[j], added, policy)
    }

    words[k] = flow_word(stage.word, drift.kind, zeros[k], quarters[k], added, policy)
  }

  words
}

// Puts a flow together from its band's `zero`, its number's quarters and its inputs' marks.
inline fn flow_word(
  stage: u32,
  shift: Kind,
  zero: u32,
  quarters: u32,
  added: Warnings,
  policy: Policy,
) -> u32 {
  kind = kind_bits_of_sum(kind_bits_of_sum(stage & kind_mask, kind_bits(shift)), zero & kind_mask)
  number = u32(round_quarters(quarters, kind, policy.ties))
  warnings = (stage & warnings_mask) | u32(added.bits)
  word = (zero & ~kind_mask) | (number <<% payload_shift) | kind | warnings
  is_found = (kind != 0) & (number <= max_number) & (stage & u32(policy.rejects.bits) == 0)
  if is_found { policy.carry_in(word) } else { blank.word }
}
