// Conversion of a batch of stages on one ramp, in vector code. A shift that keeps changing seldom
// gives the same height twice, so each flow is worked out from a band, and not looked up in a
// table.

part of readings

const batch_size = 128

simd fn Period.convert_batch(
  self,
  edit stages: [Reading],
  ramp: Ramp,
  first: Size,
  drift: Drift,
  index: BandIndex,
  policy: Policy,
) {
  require stages.size <= batch_size, stages.size <= drift.counts.size
  proved require ramp.start <= first < ramp.end, first + stages.size <= ramp.end
  proved require drift.follows(ramp.line())
  proved require every band in index.bands { @rating.has_band(band, policy) }
  claim every i, stage in old stages { stages[i] == @flow(stage, ramp, first + i, policy) }

  start = ramp.line().halves_at(first)
  var flows = quick_flows(stages, start, drift, @sides(ramp), index, policy)
  prove every k in 0..stages.size {
    drift.shift_at(start, k, policy.ties) == ramp.line().units_at(first + k, policy)
  } by {
    drifts_give_shifts(ramp.line(), first, start, drift, k, policy)
  }

  prove every k, stage in stages {
    if flows[k] != blank.word {
      flows[k] == @flow_of_number(stage, @standing_of(stage), ramp, first + k, policy).word
    }
  } by {
    lane_flows_are_plain(self, stage, ramp, first + k, index, policy)
  }

  if @cutoff is not none {
    @loosen_each(edit flows, stages, ramp, first, start, drift, index, policy)
  }

  @put_flows(edit stages, flows, ramp, first, policy)
}

// Gives the word of each stage's flow, before it's loosened, or blank for one that's left to the
// plain code. `start` is the first stage's shift. Each step has its own loop, so that all but
// `look_up` are vector code.
inline fn quick_flows(
  stages: [Reading],
  start: Halves,
  drift: Drift,
  sides: Sides,
  index: BandIndex,
  policy: Policy,
) -> [u32; batch_size] {
  require stages.size <= batch_size, stages.size <= drift.counts.size
  claim every k, stage in stages {
    result[k] == lane_flow(stage.word, drift.shift_at(start, k, policy.ties), sides, index, policy)
  }

  var scales = [u32(0); batch_size], zeros = [u32(0); batch_size]
  var quarters = [u32(0); batch_size], words = [u32(0); batch_size]
  var heights: [LaneHeight; batch_size] = [0; batch_size]
  var shifts_count = [u32(0); batch_size]
  var cells: [Size; batch_size] = [0; batch_size]
  var dividends: [Dividend; batch_size] = [0; batch_size]
  var divisors: [Divisor; batch_size] = [1; batch_size]
  for k, stage in stages { scales[k] = steps[Int((stage.word >> places_shift) & 7)] }
  for k, stage in stages {
    invariant every j in 0..k {
      (shifts_count[j] != 0)
        == sides.shifts_count(stages[j].word, number_in(stages[j].word) * scales[j])
    }

    invariant every j in 0..k {
      heights[j] == sides.height(
        number_in(stages[j].word) * scales[j],
        drift.shift_at(start, j, policy.ties),
      )
    }

    invariant every j in 0..k { cells[j] == index.cell_of(heights[j]) }

    (units, shift) = (number_in(stage.word) * scales[k], drift.shift_at(start, k, policy.ties))
    shifts_count[k] = u32(Int(sides.shifts_count(stage.word, units)))
    heights[k] = units + if sides.adds_shift(units) { shift } else { 0 }
    cells[k] = index.cell_of(heights[k])
  }

  for k in 0..stages.size {
    (zeros[k], dividends[k], divisors[k]) = index.look_up(heights[k], cells[k])
  }

  for k in 0..stages.size {
    invariant every j in 0..k { quarters[j] == quarters_of(dividends[j], divisors[j]) }

    quarters[k] = quarters_of(dividends[k], divisors[k])
  }

  for k, stage in stages {
    invariant every j in 0..k {
      words[j] == flow_word(
        stages[j].word,
        sides.marks(shifts_count[j] != 0),
        zeros[j],
        quarters[j],
        policy,
      )
    }

    words[k] =
      flow_word(stage.word, sides.marks(shifts_count[k] != 0), zeros[k], quarters[k], policy)
  }

  // `flow_word` doesn't test the added warnings, and would leave every refusal to the plain code.
  if not sides.with_shifts.are_usable(policy) {
    for k, stage in stages {
      marks = sides.marks(shifts_count[k] != 0)
      if not marks.are_usable(policy) { words[k] = refused_word(stage.word, marks, policy) }
    }
  }

  words
}

// Does the same for one stage, once it has its height.
inline fn quick_flow(
  stage: u32,
  marks: Marks,
  height: LaneHeight,
  index: BandIndex,
  policy: Policy,
) -> u32 {
  (zero, dividend, divisor) = index.look_up(height, index.cell_of(height))
  flow_word(stage, marks, zero, quarters_of(dividend, divisor), policy)
}

// Replaces each stage with its flow, which the plain code works out if it's blank.
inline fn Period.put_flows(
  self,
  edit stages: [Reading],
  flows: [u32; batch_size],
  ramp: Ramp,
  first: Size,
  policy: Policy,
) {
  require stages.size <= batch_size
  proved require ramp.start <= first, first + stages.size <= ramp.end
  proved require every k, stage in stages {
    is_blank_or(flows[k], @flow(stage, ramp, first + k, policy))
  }

  claim every k, stage in old stages { stages[k] == @flow(stage, ramp, first + k, policy) }

  for k, edit stage in stages {
    stage = if flows[k] != blank.word {
      Reading { word: flows[k] }
    } else {
      @flow(stage, ramp, first + k, policy)
    }
  }
}
