// A ramp's shifts for a whole batch. Only the first needs a division, since the others are at the
// same distances from it in every batch.

part of readings

// Vector code needs a line even where a shift is missing. No flow is ever taken from that one.
fn Ramp.line(self) -> Ramp {
  if @kind() == :missing { no_shift } else { self }
}

fn Ramp.halves_at(self, position: Size) -> Halves {
  proved require @kind() != :missing, @start <= position < @end
  claim result.are_of(@units_times_run(position), @run())

  doubled = 2 * @units_times_run(position)
  count = doubled.div_round(@run(), :floor) else never
  proof quotients_are_bounded(count, doubled, @run(), 2 * max_units)
  Halves { count: Int(count), rest: Int(doubled - count * @run()) }
}

// How far a ramp's shift moves in 0, 1, 2 and more positions. They're Halves over its run, with a
// list for each field to suit vectors.
type Drift { kind: Kind, run: Run, counts: List<HalfCount>, rests: List<Size> }
  where counts.size == rests.size

fn Ramp.drift(self, size: Size) -> Drift {
  proved require @kind() != :missing, size <= batch_size
  claim result.follows(self) and result.counts.size == size

  (run, doubled) = (@run(), 2 * (@to.units() - @from.units()))
  counts = List<HalfCount>.filled_by(size, k => (k * doubled).floor_div(run))
  rests = List<Size>.filled_by(size, k => k * doubled - counts[k] * run)
  Drift { kind: @kind(), run, counts, rests }
}

inline fn Drift.after(self, positions: Size) -> Halves {
  require positions < @counts.size

  Halves { count: @counts[positions], rest: @rests[positions] }
}

inline fn Drift.shift_at(self, start: Halves, positions: Size, ties: Ties) -> Int {
  require positions < @counts.size

  round_quarters(quarters_of_sum(start, @after(positions), @run), kind_bits(@kind), ties)
}
