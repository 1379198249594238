// Conversion of a whole series by a history. A shift that keeps changing seldom gives the same
// height twice, so each flow is worked out from a band, and isn't looked up in a table.

part of readings

// Replaces each stage with its `flow`. The series starts at the position `first`.
pub fn History.convert_each(self, edit series: [Reading], first: Size, policy: Policy) {
  require first + series.size <= endless

  series.parallel_chunks(conversion_chunk_size(series.size), (start, edit chunk) => {
    @convert_chunk(edit chunk, first + start, policy)
  })
}

fn History.convert_chunk(self, edit stages: [Reading], first: Size, policy: Policy) {
  proved require first + stages.size <= endless

  var at: Size = 0
  while at < stages.size {
    ended = @periods_ended_by(first + at)
    start = if ended < @periods.size { @periods[ended].start } else { endless }
    if first + at < start {
      end = min(start - first, stages.size)
      for edit stage in stages[at..end] { stage = unrated(stage, policy) }
      at = end
    } else {
      end = min((@periods[ended].end else endless) - first, stages.size)
      @periods[ended].convert_each(edit stages[at..end], first + at, policy)
      at = end
    }
  }
}

fn Period.convert_each(self, edit stages: [Reading], first: Size, policy: Policy) {
  proved require first + stages.size <= endless

  index = @rating.band_index(stages.size, policy)
  var at: Size = 0
  while at < stages.size {
    ramp = @ramp_at(first + at)
    end = min(ramp.end - first, stages.size)
    @convert_along(edit stages[at..end], ramp, first + at, index, policy)
    at = end
  }
}

const batch_size = 128

simd fn Period.convert_along(
  self,
  edit stages: [Reading],
  ramp: Ramp,
  first: Size,
  index: BandIndex,
  policy: Policy,
) {
  proved require ramp.start <= first, first + stages.size <= ramp.end

  added = @warnings.union(ramp.warnings())
  if ramp.kind() == :missing or added.has_any(policy.rejects) {
    for i, edit stage in stages { stage = @flow(stage, ramp, first + i, policy) }
    return
  }

  drift = ramp.drift(min(batch_size, stages.size))
  var at: Size = 0
  while at < stages.size {
    edit batch = stages[at..min(at + batch_size, stages.size)]
    flows = quick_flows(batch, ramp.halves_at(first + at), drift, added, index, policy)
    for k, edit stage in batch {
      stage = if flows[k] != blank.word {
        Reading { word: flows[k] }
      } else {
        @flow(stage, ramp, first + at + k, policy)
      }
    }

    at += batch.size
  }
}

fn Ramp.halves_at(self, position: Size) -> Halves {
  proved require @kind() != :missing, @start <= position < @end

  doubled = 2 * @units_times_run(position)
  count = doubled.div_round(@run(), :floor) else never
  Halves { count: Int(count), rest: Int(doubled - count * @run()) }
}

// How far a ramp's shift moves in 0, 1, 2 and more positions. They're Halves over its run, with a
// list for each field to suit vectors.
type Drift { kind: Kind, run: Int, counts: List<HalfCount>, rests: List<Size> }
  where counts.size == rests.size

fn Ramp.drift(self, size: Size) -> Drift {
  proved require @kind() != :missing, size <= batch_size

  (run, doubled) = (@run(), 2 * (@to.units() - @from.units()))
  counts = List<HalfCount>.filled_by(size, k => (k * doubled).floor_div(run))
  rests = List<Size>.filled_by(size, k => k * doubled - counts[k] * run)
  Drift { kind: @kind(), run, counts, rests }
}

// Gives the word of each stage's flow, or blank for one that's left to the plain code. `start` is
// the first stage's shift. Each step has its own loop, so that all but `look_up` are vector code.
inline fn quick_flows(
  stages: [Reading],
  start: Halves,
  drift: Drift,
  added: Warnings,
  index: BandIndex,
  policy: Policy,
) -> [u32; batch_size] {
  require stages.size <= batch_size, stages.size <= drift.counts.size

  var scales = [u32(0); batch_size], words = [u32(0); batch_size], quarters = [u32(0); batch_size]
  var heights: [LaneHeight; batch_size] = [0; batch_size]
  var cells: [Size; batch_size] = [0; batch_size]
  var dividends: [Dividend; batch_size] = [0; batch_size]
  var divisors: [Divisor; batch_size] = [1; batch_size]
  for k, stage in stages { scales[k] = steps[Int((stage.word >> places_shift) & 7)] }
  for k, stage in stages {
    shift =
      quarters_of_sum(start, Halves { count: drift.counts[k], rest: drift.rests[k] }, drift.run)
    heights[k] =
      number_in(stage.word) * scales[k] + round_quarters(shift, kind_bits(drift.kind), policy.ties)
    cells[k] = index.cell_of(heights[k])
  }

  for k in 0..stages.size {
    (words[k], dividends[k], divisors[k]) = index.look_up(heights[k], cells[k])
  }

  for k in 0..stages.size { quarters[k] = quarters_of(dividends[k], divisors[k]) }
  for k, stage in stages {
    words[k] = flow_word(stage.word, drift.kind, words[k], quarters[k], added, policy)
  }

  words
}

// Puts a flow together from its band's `zero`, its number's quarters and its inputs' marks.
inline fn flow_word(
  stage: u32,
  shift: Kind,
  zero: u32,
  quarters: u32,
  added: Warnings,
  policy: Policy,
) -> u32 {
  kind = kind_bits_of_sum(kind_bits_of_sum(stage & kind_mask, kind_bits(shift)), zero & kind_mask)
  number = u32(round_quarters(quarters, kind, policy.ties))
  warnings = (stage & warnings_mask) | u32(added.bits)
  word = (zero & ~kind_mask) | (number <<% payload_shift) | kind | warnings
  is_found = (kind != 0) & (number <= max_number) & (stage & u32(policy.rejects.bits) == 0)
  if is_found { policy.carry_in(word) } else { blank.word }
}
