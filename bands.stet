// A rating in a form that gives the flow at any height in 64 bits, and mostly with no search.

part of readings

// Heights whose flows lie on one straight line, and have the same places. Before it's rounded, a
// flow's number is `(base + (height - low) * rise) / divisor`.
type Band {
  low: Height,
  high: Height,
  base: Dividend,
  rise: Dividend,
  divisor: Divisor,
  // A flow of zero, with the kind, places and warnings that the rating gives these flows.
  zero: Reading,
} where base + (high - low) * rise <= 1 << 60

// Returns none if the flows from here on are too large for a reading, or for 64 bits.
fn Rating.band_from(self, low: Height, policy: Policy) -> Band? {
  claim if result is some(band) { @has_band(band, policy) and band.high >= low }

  (kind, flow) = @table_at(low, policy)
  (last, rise) = @straight_from(low, policy)
  base = try Dividend.of(flow.numerator)
  for places in reverse min_places..=@places {
    divisor = try Divisor.of(i128(flow.denominator) * step(places))
    most = divisor * (max_number + 1) - 1
    if base > most { continue }
    high = if rise == 0 { last } else { min(last, low + (most - base) / rise) }
    zero = pack(kind, 0, places, @warnings_at(low, no_warnings, policy))
    prove every height in low..=high {
      @gives(height, zero.word, base + (height - low) * rise, divisor, policy)
    } by {
      lines_are_straight(self, low, height, policy)
    }

    return Band { low, high, base, rise, divisor, zero }
  }

  none
}

// The last height that's on the same straight line as this one, and that line's rise in flow.
fn Rating.straight_from(self, height: Height, policy: Policy) -> (Height, Dividend) {
  claim result.0 >= height

  (bottom, top) = (@points[0].stage.units, @points[@points.size - 1].stage.units)
  if height < bottom { return (bottom - 1, 0) }
  if height > top and not policy.extrapolates { return (max_height, 0) }
  line = @line_for(height)
  (low, high) = (@points[line], @points[line + 1])
  (if height > top { max_height } else { high.stage.units }, high.flow.units - low.flow.units)
}

// A height in vector code, where even a missing stage gets one. This range needs no guards.
type LaneHeight = Int where -(1 << 60) <= it <= 1 << 60

// Heights are cut into cells of `1 << bits` from `first` on, and each cell has a guess at its band.
// A wrong guess or a missing band only costs time.
type BandIndex {
  bands: List<Band>,
  first: LaneHeight,
  bits: Int where 0 <= it < 64,
  guesses: List<Size>,
} where guesses.size >= 1

// With this many cells, few of them have the end of a band in them.
const cells_per_point = 16
const least_cells = 1024

// Makes an index that's no larger than this many stages are worth.
fn Rating.band_index(self, stages: Size, policy: Policy) -> BandIndex {
  claim every band in result.bands { @has_band(band, policy) }

  if stages < @points.size {
    return BandIndex { bands: [], first: 0, bits: 0, guesses: [0] }
  }

  (bottom, top) = (@points[0].stage.units, @points[@points.size - 1].stage.units)
  cells = min(max(cells_per_point * @points.size, least_cells), stages)
  bits = ((top - bottom) / cells).bit_width()

  // The first cell is for all that's below the table, and the last for all that's above it.
  (first, last) = (bottom - (1 << bits), top + (1 << bits))
  var bands = List<Band>(), guesses: List<Size> = [0], low = -max_height
  while low <= max_height and @band_from(low, policy) is some(band) {
    decreases max_height - low

    guesses.grow_to(max(min(band.high, last) - first, 0) / (1 << bits) + 1, bands.size)
    bands.push(band)
    low = band.high + 1
  }

  BandIndex { bands, first, bits, guesses }
}

inline fn BandIndex.cell_of(self, height: LaneHeight) -> Size {
  min(max((height - @first) >> @bits, 0), @guesses.size - 1)
}

// Returns the `zero` of the height's band, and the dividend and divisor of its flow's number. The
// first is blank if there's no band.
inline fn BandIndex.look_up(self, height: LaneHeight, cell: Size) -> (u32, Dividend, Divisor) {
  proved require cell < @guesses.size

  var at = @guesses[cell]
  if at + 1 < @bands.size and @bands[at].high < height {
    at = if height <= @bands[at + 1].high {
      at + 1
    } else {
      @bands.partition_point(band => band.high < height)
    }
  }

  if @bands.get(at) is some(band) and band.low <= height <= band.high {
    (band.zero.word, band.base + (height - band.low) * band.rise, band.divisor)
  } else {
    (blank.word, 0, 1)
  }
}
