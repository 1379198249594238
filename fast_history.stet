// Conversion of a whole series by a history. This file cuts it into chunks, periods, ramps and then
// batches, and batches.stet converts those.

part of readings

// Replaces each stage with its `flow`. The series starts at the position `first`.
pub fn History.convert_each(self, edit series: [Reading], first: Size, policy: Policy) {
  require first + series.size <= endless
  claim every i, stage in old series { series[i] == @flow(stage, first + i, policy) }

  series.parallel_chunks(conversion_chunk_size(series.size), (start, edit chunk) => {
    @convert_chunk(edit chunk, first + start, policy)
  })
}

fn History.convert_chunk(self, edit stages: [Reading], first: Size, policy: Policy) {
  proved require first + stages.size <= endless
  claim every i, stage in old stages { stages[i] == @flow(stage, first + i, policy) }

  var at: Size = 0
  while at < stages.size {
    invariant every i in 0..at { stages[i] == @flow((old stages)[i], first + i, policy) }
    invariant every i in at..stages.size { stages[i] == (old stages)[i] }

    ended = @periods_ended_by(first + at)
    start = if ended < @periods.size { @periods[ended].start } else { endless }
    if first + at < start {
      end = min(start - first, stages.size)

      // These positions are all in one gap.
      prove every i in at..end { @periods_ended_by(first + i) == ended }

      for edit stage in stages[at..end] { stage = unrated(stage, policy) }
      at = end
    } else {
      end = min((@periods[ended].end else endless) - first, stages.size)

      // These positions are all in one period.
      prove every i in at..end { @periods_ended_by(first + i) == ended }

      @periods[ended].convert_each(edit stages[at..end], first + at, policy)
      at = end
    }
  }
}

fn Period.convert_each(self, edit stages: [Reading], first: Size, policy: Policy) {
  proved require first + stages.size <= endless
  proved require are_rising(@shifts)
  claim every i, stage in old stages {
    stages[i] == @flow(stage, @ramp_at(first + i), first + i, policy)
  }

  index = @rating.band_index(stages.size, policy)
  var at: Size = 0
  while at < stages.size {
    invariant every i in 0..at {
      stages[i] == @flow((old stages)[i], @ramp_at(first + i), first + i, policy)
    }

    invariant every i in at..stages.size { stages[i] == (old stages)[i] }

    ramp = @ramp_at(first + at)
    end = min(ramp.end - first, stages.size)
    @convert_along(edit stages[at..end], ramp, first + at, index, policy)
    at = end
  }
}

fn Period.convert_along(
  self,
  edit stages: [Reading],
  ramp: Ramp,
  first: Size,
  index: BandIndex,
  policy: Policy,
) {
  proved require ramp.start <= first, first + stages.size <= ramp.end
  proved require every band in index.bands { @rating.has_band(band, policy) }
  claim every i, stage in old stages { stages[i] == @flow(stage, ramp, first + i, policy) }

  // With no cutoff, an unusable shift leaves no stage a flow. A batch would refuse them in the same
  // way, but only after working out heights and numbers that it didn't need.
  marks = @sides(ramp).with_shifts
  if @cutoff is none and not marks.are_usable(policy) {
    for i, edit stage in stages {
      proof refusals_are_plain(self, stage, :low_water, ramp, first + i, policy)
      stage = Reading { word: refused_word(stage.word, marks, policy) }
    }

    return
  }

  drift = ramp.line().drift(min(batch_size, stages.size))
  var at: Size = 0
  while at < stages.size {
    invariant every i in at..stages.size { stages[i] == (old stages)[i] }

    end = min(at + batch_size, stages.size)
    @convert_batch(edit stages[at..end], ramp, first + at, drift, index, policy)
    at = end
  }
}
