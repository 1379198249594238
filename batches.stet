// Conversion of a batch of stages on one ramp, in vector code. A shift that keeps changing seldom
// gives the same height twice, so each flow is worked out from a band, and not looked up in a
// table.

part of readings

const batch_size = 128

simd fn Period.convert_batch(
  self,
  edit stages: [Reading],
  ramp: Ramp,
  first: Size,
  drift: Drift,
  index: BandIndex,
  policy: Policy,
) {
  require stages.size <= batch_size, stages.size <= drift.counts.size
  proved require ramp.start <= first < ramp.end, first + stages.size <= ramp.end
  proved require drift.follows(ramp.line())
  proved require every band in index.bands { @rating.has_band(band, policy) }
  claim every i, stage in old stages { stages[i] == @flow(stage, ramp, first + i, policy) }

  start = ramp.line().halves_at(first)
  var flows = quick_flows(stages, start, drift, @sides(ramp), index, policy)
  prove every k in 0..stages.size {
    drift.shift_at(start, k, policy.ties) == ramp.line().units_at(first + k, policy)
  } by {
    drifts_give_shifts(ramp.line(), first, start, drift, k, policy)
  }

  prove every k, stage in stages {
    if flows[k] != blank.word {
      flows[k] == @flow_of_number(stage, @standing_of(stage), ramp, first + k, policy).word
    }
  } by {
    lane_flows_are_plain(self, stage, ramp, first + k, index, policy)
  }

  if @cutoff is not none {
    @loosen_each(edit flows, stages, ramp, first, start, drift, index, policy)
  }

  @put_flows(edit stages, flows, ramp, first, policy)
}

// Gives the word of each stage's flow, before it's loosened, or blank for one that's left to the
// plain code. `start` is the first stage's shift.
inline fn quick_flows(
  stages: [Reading],
  start: Halves,
  drift: Drift,
  sides: Sides,
  index: BandIndex,
  policy: Policy,
) -> [u32; batch_size] {
  require stages.size <= batch_size, stages.size <= drift.counts.size
  claim every k, stage in stages {
    result[k] == lane_flow(stage.word, drift.shift_at(start, k, policy.ties), sides, index, policy)
  }

  // Each step fills its arrays and then makes its record. Filling a record's fields is slower.
  shifted = shift_each(stages, start, drift, sides, index, policy.ties)
  rated = rate_each(shifted, stages.size, index)
  pack_each(stages, shifted, rated, sides, policy)
}

// For each stage, its height, that height's cell in the BandIndex, and 1 if the shifts count.
type Shifted {
  heights: [LaneHeight; batch_size],
  cells: [Size; batch_size],
  shifts_count: [u32; batch_size],
}

inline fn shift_each(
  stages: [Reading],
  start: Halves,
  drift: Drift,
  sides: Sides,
  index: BandIndex,
  ties: Ties,
) -> Shifted {
  require stages.size <= batch_size, stages.size <= drift.counts.size
  claim every k, stage in stages {
    result.has_lane(k, stage.word, drift.shift_at(start, k, ties), sides, index)
  }

  // A lookup has a loop of its own, so that the loop beside it can be vector code.
  var scales = [u32(0); batch_size]
  for k, stage in stages { scales[k] = steps[Int((stage.word >> places_shift) & 7)] }

  var heights: [LaneHeight; batch_size] = [0; batch_size]
  var cells: [Size; batch_size] = [0; batch_size], shifts_count = [u32(0); batch_size]
  for k, stage in stages {
    invariant every j in 0..k {
      Shifted { heights, cells, shifts_count }.has_lane(
        j,
        stages[j].word,
        drift.shift_at(start, j, ties),
        sides,
        index,
      )
    }

    (units, shift) = (number_in(stage.word) * scales[k], drift.shift_at(start, k, ties))
    shifts_count[k] = u32(Int(sides.shifts_count(stage.word, units)))
    heights[k] = units + if sides.adds_shift(units) { shift } else { 0 }
    cells[k] = index.cell_of(heights[k])
  }

  Shifted { heights, cells, shifts_count }
}

// For each height, its band's `zero` and the quarters of its flow's number.
type Rated { zeros: [u32; batch_size], quarters: [u32; batch_size] }

inline fn rate_each(shifted: Shifted, size: Size, index: BandIndex) -> Rated {
  require size <= batch_size
  proved require every k in 0..size { shifted.cells[k] < index.guesses.size }
  claim every k in 0..size {
    found = index.look_up(shifted.heights[k], shifted.cells[k])
    result.zeros[k] == found.0 and result.quarters[k] == quarters_of(found.1, found.2)
  }

  var zeros = [u32(0); batch_size], quarters = [u32(0); batch_size]
  var dividends: [Dividend; batch_size] = [0; batch_size]
  var divisors: [Divisor; batch_size] = [1; batch_size]
  for k in 0..size {
    (zeros[k], dividends[k], divisors[k]) = index.look_up(shifted.heights[k], shifted.cells[k])
  }

  // The divisions can only be vector code in a loop that has no lookups.
  for k in 0..size { quarters[k] = quarters_of(dividends[k], divisors[k]) }

  Rated { zeros, quarters }
}

inline fn pack_each(
  stages: [Reading],
  shifted: Shifted,
  rated: Rated,
  sides: Sides,
  policy: Policy,
) -> [u32; batch_size] {
  require stages.size <= batch_size
  claim every k, stage in stages {
    marks = sides.marks(shifted.shifts_count[k] != 0)
    result[k] == flow_or_refusal(stage.word, marks, rated.zeros[k], rated.quarters[k], policy)
  }

  // Most batches have usable shifts, and would take about 4% longer if they looked for refusals.
  var words = [u32(0); batch_size]
  if sides.with_shifts.are_usable(policy) and sides.without_shifts.are_usable(policy) {
    for k, stage in stages {
      marks = sides.marks(shifted.shifts_count[k] != 0)
      words[k] = flow_word(stage.word, marks, rated.zeros[k], rated.quarters[k], policy)
    }
  } else {
    for k, stage in stages {
      marks = sides.marks(shifted.shifts_count[k] != 0)
      words[k] = flow_or_refusal(stage.word, marks, rated.zeros[k], rated.quarters[k], policy)
    }
  }

  words
}

// Does what `rate_each` and `pack_each` do, for one stage whose added marks are usable.
inline fn quick_flow(
  stage: u32,
  marks: Marks,
  height: LaneHeight,
  index: BandIndex,
  policy: Policy,
) -> u32 {
  (zero, dividend, divisor) = index.look_up(height, index.cell_of(height))
  flow_word(stage, marks, zero, quarters_of(dividend, divisor), policy)
}

// Replaces each stage with its flow, which the plain code works out if it's blank.
inline fn Period.put_flows(
  self,
  edit stages: [Reading],
  flows: [u32; batch_size],
  ramp: Ramp,
  first: Size,
  policy: Policy,
) {
  require stages.size <= batch_size
  proved require ramp.start <= first, first + stages.size <= ramp.end
  proved require every k, stage in stages {
    is_blank_or(flows[k], @flow(stage, ramp, first + k, policy))
  }

  claim every k, stage in old stages { stages[k] == @flow(stage, ramp, first + k, policy) }

  for k, edit stage in stages {
    stage = if flows[k] != blank.word {
      Reading { word: flows[k] }
    } else {
      @flow(stage, ramp, first + k, policy)
    }
  }
}
